package flow

import (
	"go/ast"
	"go/token"
	"go/types"
	"slices"
)

// handovers finds each place where the service hands a reference on, for fates to go back along.
type handovers struct {
	*reader
	calls       []*ast.CallExpr
	called      ast.Expr        // the function of the latest call, which isn't used as a value
	isDeclared  map[string]bool // whether a function has this name, which saves looking up the rest
	isParameter map[*types.Var]bool
	hasFunction map[*types.Signature]bool  // whether any of the service's is used as a value
	signatures  map[int][]*types.Signature // one of each, by its number of parameters
}

// A slot stands for one parameter of all the functions with a signature that are used as values.
type slot struct {
	signature *types.Signature
	index     int
}

// A libraryMethod stands for the methods of this name that a library's values have in the service's interfaces.
type libraryMethod string

func (r *reader) findFates() {
	h := &handovers{
		reader: r, isDeclared: map[string]bool{}, isParameter: map[*types.Var]bool{},
		hasFunction: map[*types.Signature]bool{}, signatures: map[int][]*types.Signature{},
	}
	for object := range r.functions {
		h.isDeclared[object.Name()] = true
	}
	r.eachFunction(func(_ *goPackage, decl *ast.FuncDecl, object *types.Func) {
		h.read(decl, object.Signature(), decl.Body)
	})
	r.eachDeclaration(func(_ *goPackage, decl ast.Decl) {
		for _, spec := range varSpecs(decl) {
			h.read(spec, new(types.Signature), spec)
		}
	})
	for _, call := range h.calls {
		h.call(call)
	}
	r.sources = nil
}

func (h *handovers) read(function ast.Node, signature *types.Signature, body ast.Node) {
	results := variablesOf(signature.Results())
	for _, v := range results {
		h.befall(v, returned)
	}
	for _, v := range variablesOf(signature.Params()) {
		h.isParameter[v] = true
	}
	var visit func(ast.Node) bool
	visit = func(node ast.Node) bool {
		switch node := node.(type) {
		case *ast.AssignStmt:
			h.assign(function, node.Lhs, node.Rhs...)
		case *ast.ValueSpec:
			h.assign(function, mapped(node.Names, func(name *ast.Ident) ast.Expr { return name }), node.Values...)
		case *ast.RangeStmt:
			h.assign(function, []ast.Expr{node.Key, node.Value}, h.anyElement(node.X))
		case *ast.SendStmt:
			h.assign(function, []ast.Expr{h.anyElement(node.Chan)}, node.Value)
		case *ast.TypeSwitchStmt:
			for _, clause := range node.Body.List {
				if v, ok := h.info.Implicits[clause].(*types.Var); ok {
					h.handOn(v, node.Assign.(*ast.AssignStmt).Rhs[0])
				}
			}
		case *ast.CompositeLit:
			h.compositeLiteral(node)
		case *ast.ReturnStmt:
			for i := 0; i < len(results) && len(node.Results) > 0; i++ {
				h.handOn(results[i], node.Results[min(i, len(node.Results)-1)])
			}
		case *ast.UnaryExpr:
			if place := ast.Unparen(node.X); node.Op == token.AND && h.isAnyElement(place) {
				h.befall(place.(*ast.IndexExpr).X, edited)
			}
		case *ast.GoStmt:
			h.befallValues(kept, append([]ast.Expr{node.Call.Fun}, node.Call.Args...)...)
		case *ast.CallExpr:
			h.calls, h.called = append(h.calls, node), withoutTypeArguments(ast.Unparen(node.Fun))
		case *ast.SelectorExpr:
			if h.isDeclared[node.Sel.Name] {
				h.useAsValue(node)
			}
			ast.Inspect(node.X, visit)
			return false
		case *ast.Ident:
			if h.isDeclared[node.Name] {
				h.useAsValue(node)
			}
		case *ast.FuncLit:
			if signature, ok := h.typeOf(node).(*types.Signature); ok {
				h.useAsValue(node)
				h.read(node, signature, node.Body)
			}
			return false
		}
		return true
	}
	ast.Inspect(body, visit)
}

func (h *handovers) handOn(to *types.Var, expr ast.Expr) {
	if isReference(to.Type()) && h.refers(expr) {
		h.noteLibraryValue(to.Type(), expr)
		if h.connect(to.Origin(), expr); isStorage(to) {
			h.befall(expr, kept)
		}
	}
}

// noteLibraryValue is told of an expression that's stored as type t. If it's a library's, then a call of a
// function value or of an interface's method may run that library.
func (h *handovers) noteLibraryValue(t types.Type, expr ast.Expr) {
	switch t := t.Underlying().(type) {
	case *types.Signature:
		for i := 0; i < t.Params().Len() && isUnknown(h.typeOf(expr)); i++ {
			h.befall(h.slotOf(t, i), h.libraryFate(expr, i))
		}
	case *types.Interface:
		for i := 0; i < t.NumMethods() && t != errorInterface && isUnknown(h.typeOf(expr)); i++ {
			h.befall(libraryMethod(t.Method(i).Name()), h.libraryFate(ast.NewIdent(t.Method(i).Name()), 0))
		}
	}
}

// assign is given a value for each target, or one for them all.
func (h *handovers) assign(function ast.Node, targets []ast.Expr, exprs ...ast.Expr) {
	for i := 0; i < len(targets) && len(exprs) > 0; i++ {
		target, expr := ast.Unparen(targets[i]), exprs[min(i, len(exprs)-1)]
		if name, ok := target.(*ast.Ident); target == nil || ok && name.Name == "_" {
			continue
		}
		if h.isAnyElement(target) {
			h.befall(target.(*ast.IndexExpr).X, edited)
		}
		if star, ok := target.(*ast.StarExpr); ok {
			h.storeThrough(star.X, h.typeOf(star))
		}
		if !h.refers(expr) {
			continue
		}
		if v, ok := h.objectOf(target).(*types.Var); ok && !isOutside(v, function) {
			h.befall(expr, renamed)
		} else {
			h.befall(expr, kept)
			h.noteLibraryValue(h.typeOf(target), expr)
		}
		for index, ok := target.(*ast.IndexExpr); ok; index, ok = target.(*ast.IndexExpr) {
			target, expr = ast.Unparen(index.X), &ast.CompositeLit{Elts: []ast.Expr{expr}}
		}
		if v, ok := h.objectOf(target).(*types.Var); ok {
			h.handOn(v, expr)
		}
	}
}

// storeThrough is told of `*pointer = …`. Where the graph doesn't follow that, it counts as overwriting.
func (h *handovers) storeThrough(pointer ast.Expr, t types.Type) {
	if isErrorByValue(t) && !h.isList(t) {
		h.isReplaced[namedOf(t)] = true
		h.befall(pointer, overwritten|decodedInto)
	} else if isTypeParameter(t) {
		h.befall(pointer, overwritten|decodedInto)
	}
}

// isAnyElement reports whether an expression may be an element of a []any.
func (p *program) isAnyElement(expr ast.Expr) bool {
	_, ok := expr.(*ast.IndexExpr)
	return ok && types.IsInterface(p.typeOf(expr))
}

// anyElement stands for what a loop gets from a collection, or a send puts in it.
func (p *program) anyElement(collection ast.Expr) ast.Expr {
	element := &ast.IndexExpr{X: collection}
	p.info.Types[element] = types.TypeAndValue{Type: elementType(p.typeOf(collection))}
	return element
}

func (h *handovers) compositeLiteral(literal *ast.CompositeLit) {
	t := h.typeOf(literal)
	if hasInfo(elementType(t), types.IsConstType) {
		return
	}
	for i, element := range literal.Elts {
		field := h.fieldOf(pointee(t), element, i)
		if pair, ok := element.(*ast.KeyValueExpr); ok {
			element = pair.Value
		}
		if field != nil {
			h.handOn(field, element)
		} else {
			h.noteLibraryValue(elementType(t), element)
		}
	}
}

// useAsValue is told of each expression that may name a function.
func (h *handovers) useAsValue(expr ast.Expr) {
	if expr == h.called || !h.isFunction(expr) {
		return
	}
	h.passReceiver(nil, expr)
	signature, ok := h.typeOf(expr).(*types.Signature)
	if !ok {
		return
	}
	for _, callee := range h.signaturesOf(expr) {
		for i, v := range h.parametersOf(expr, callee) {
			if isReference(v.Type()) {
				slot := h.slotOf(signature, i)
				h.connect(v, slot)
				h.hasFunction[slot.signature] = true
			}
		}
	}
}

func (h *handovers) slotOf(signature *types.Signature, index int) slot {
	count := signature.Params().Len()
	at := slices.IndexFunc(h.signatures[count], func(other *types.Signature) bool { return types.Identical(other, signature) })
	if at < 0 {
		at, h.signatures[count] = len(h.signatures[count]), append(h.signatures[count], signature)
	}
	return slot{h.signatures[count][at], min(index, count-1)}
}

// What each of these does to its first argument.
var builtinFates = map[string]fate{"append": appendedTo, "clear": edited, "copy": edited}

func (h *handovers) call(call *ast.CallExpr) {
	if name := h.builtinName(call); name != "" || h.info.Types[call.Fun].IsType() {
		h.befallValues(builtinFates[name], call.Args[:min(1, len(call.Args))]...)
		return
	}
	h.passReceiver(call, call.Fun)
	if !slices.ContainsFunc(call.Args, h.refers) {
		return
	}
	functions := h.functionsHeldBy(call.Fun)
	for i, expr := range call.Args {
		if !h.refers(expr) {
			continue
		}
		passed := argument{call: call, expr: expr, isElement: h.isElementOf(call, i)}
		h.noteLibraryValue(h.parameterType(call, i), expr)
		for _, function := range functions {
			h.pass(passed, i, function)
		}
		if signature, ok := h.typeOf(call.Fun).Underlying().(*types.Signature); ok && functions == nil {
			slot := h.slotOf(signature, i)
			if h.connect(slot, passed); !h.hasFunction[slot.signature] {
				h.befall(passed, h.libraryFate(call.Fun, i))
			}
		} else if functions == nil {
			h.befall(passed, h.libraryFate(call.Fun, i))
		}
	}
}

// pass hands argument i on to a function, which is a name or a literal.
func (h *handovers) pass(passed argument, i int, function ast.Expr) {
	callees := h.signaturesOf(function)
	for _, callee := range callees {
		parameters := h.parametersOf(function, callee)
		if at := min(i, len(parameters)-1); at >= 0 && isReference(parameters[at].Type()) {
			h.connect(parameters[at], passed)
		}
	}
	if len(callees) == 0 || h.isLibraryMember(function) {
		h.befall(passed, h.libraryFate(function, i))
	} else if receiver := h.receiverOf(function); receiver != nil && types.IsInterface(h.typeOf(receiver)) {
		h.connect(libraryMethod(h.objectOf(function).Name()), passed)
	}
}

// passReceiver is given a nil call for a method that's used as a value.
func (h *handovers) passReceiver(call *ast.CallExpr, method ast.Expr) {
	if receiver := h.receiverOf(method); receiver != nil {
		for _, callee := range h.signaturesOf(method) {
			if isReference(callee.Recv().Type()) {
				h.connect(callee.Recv(), argument{call: call, expr: receiver})
			}
		}
	}
}

// isElementOf reports whether a call puts argument i in a slice, for a variadic parameter.
func (p *program) isElementOf(call *ast.CallExpr, i int) bool {
	signature, ok := p.typeOf(call.Fun).Underlying().(*types.Signature)
	return ok && signature.Variadic() && i >= signature.Params().Len()-1 && !call.Ellipsis.IsValid()
}

// functionsHeldBy returns the name or the literal of each function that an expression may be, or nil if
// that isn't plain to see.
func (h *handovers) functionsHeldBy(expr ast.Expr) (functions []ast.Expr) {
	v, isVariable := h.objectOf(expr).(*types.Var)
	if h.isFunction(expr) {
		return []ast.Expr{expr}
	} else if !isVariable || h.isParameter[v] {
		return nil
	}
	for _, source := range h.sources[v.Origin()] {
		function, ok := source.(ast.Expr)
		if !ok || !h.isFunction(function) {
			return nil
		}
		functions = append(functions, function)
	}
	return functions
}

// signaturesOf returns those of the service's functions that a name or a literal may run.
func (h *handovers) signaturesOf(function ast.Expr) []*types.Signature {
	if literal, ok := ast.Unparen(function).(*ast.FuncLit); ok {
		if signature, ok := h.typeOf(literal).(*types.Signature); ok {
			return []*types.Signature{signature}
		}
	}
	callees, _ := h.callees(function)
	return mapped(callees, func(f callee) *types.Signature { return f.signature })
}

// parametersOf returns the variables that get the arguments, when an expression is called.
func (p *program) parametersOf(function ast.Expr, callee *types.Signature) []*types.Var {
	if p.isMethodExpression(function) {
		return append([]*types.Var{callee.Recv()}, variablesOf(callee.Params())...)
	}
	return variablesOf(callee.Params())
}
