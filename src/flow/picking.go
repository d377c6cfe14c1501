package flow

import (
	"go/ast"
	"go/token"
	"go/types"
	"slices"
)

// picking follows the errors that errors.As picks out.
type picking struct {
	picks            map[any]pick // by the call, or by the variable that has its result
	isLibraryPointer map[*types.Var]bool
	isPlaceholder    map[ID]bool // whether an error is empty, as a target is at first
}

func newPicking() picking {
	return picking{
		picks:            map[any]pick{},
		isLibraryPointer: map[*types.Var]bool{},
		isPlaceholder:    map[ID]bool{},
	}
}

// A pick is what errors.As did to a local variable.
type pick struct {
	target               *types.Var
	before, found, after ID
}

// forwardedTo returns errors.As for a function of the service's that only passes its two arguments on
// to that, and any other function as it is.
func (r *reader) forwardedTo(fun ast.Expr) ast.Expr {
	object, _ := r.objectOf(fun).(*types.Func)
	f := r.functions[object]
	if f == nil || f.signature.Params().Len() != 2 || len(f.syntax.(*ast.FuncDecl).Body.List) != 1 {
		return fun
	}
	ret, ok := f.syntax.(*ast.FuncDecl).Body.List[0].(*ast.ReturnStmt)
	if !ok || len(ret.Results) != 1 {
		return fun
	}
	call, ok := ret.Results[0].(*ast.CallExpr)
	isOwn := func(argument ast.Expr, v *types.Var) bool { return r.objectOf(argument) == v }
	if ok && r.libraryName(call.Fun) == "errors.As" && slices.EqualFunc(call.Args, variablesOf(f.signature.Params()), isOwn) {
		return call.Fun
	}
	return fun
}

// errorsAs reads errors.As(err, &target).
func (b *body) errorsAs(call *ast.CallExpr) bool {
	address, ok := ast.Unparen(call.Args[1]).(*ast.UnaryExpr)
	if !ok || address.Op != token.AND {
		return false
	}
	t, v := b.typeOf(address.X), b.local(address.X)
	found := b.picked(call, t, b.isLibraryPointer[v])
	if v == nil {
		b.insert(address.X, found)
		return true
	}
	before := b.get(v)
	b.set(v, b.oneOf(before, found))
	b.picks[call] = pick{v, before, found, b.state.vars[v]}
	return true
}

// exposeTarget is told of a place that errors.As may set, where that call isn't followed. An empty error
// that was only there to be replaced is dropped, as a pointer's nil is.
func (b *body) exposeTarget(place ast.Expr, isKept bool) {
	if v := b.local(place); v != nil {
		before, rest := b.get(v), b.newCell()
		b.set(v, rest)
		b.onceRead.do(func() {
			for _, choice := range b.choices(before) {
				if !b.isPlaceholder[choice] {
					b.include(rest, choice)
				}
			}
		})
	}
	b.expose(place, isKept)
}

func (r *reader) placeholder(value ID) ID {
	r.isPlaceholder[value] = true
	return value
}

// errorsAsType returns the error from errors.AsType[T](err).
func (b *body) errorsAsType(call *ast.CallExpr, typeName ast.Expr) ID {
	_, isPointer := typeName.(*ast.StarExpr)
	return b.picked(call, b.typeOf(typeName), isPointer)
}

// picked returns the error of type t that errors.As finds in a call's first argument.
func (b *body) picked(call *ast.CallExpr, t types.Type, isPointer bool) ID {
	value := b.value(call.Args[0])
	id := b.add(Picked{Value: value})
	b.onceComplete.do(func() {
		picked := Picked{Value: value}
		for i, candidate := range b.numbered {
			if may, must := b.isTakenFor(i, candidate.named, t, isPointer); must {
				picked.Types = append(picked.Types, i)
			} else if may {
				picked.PossibleTypes = append(picked.PossibleTypes, i)
			}
		}
		b.graph.Values[id] = picked
	})
	if b.isList(t) {
		return b.obtain(call, t, b.add(OneOf{id}), none)
	}
	return id
}

// isTakenFor reports whether errors.As may take an error of this type for a target, and whether it must.
func (r *reader) isTakenFor(id int, named *types.Named, target types.Type, isPointer bool) (may, must bool) {
	iface, isInterface := target.Underlying().(*types.Interface)
	switch {
	case isUnknown(target):
		return id == libraryType || named != nil && !isPointer && hasRareMethod(types.NewPointer(named)), false
	case !isInterface:
		return false, named != nil && isError(target) && id == r.typeID(target)
	case named == nil:
		may = id == libraryType || !hasRareMethod(iface)
	default:
		may = r.implements(named, target)
	}
	return may, may && !isGeneric(target) && (named != nil || types.Identical(iface, errorInterface))
}

// hasRareMethod reports whether a type has more methods than the errors of fmt.Errorf do.
func hasRareMethod(t types.Type) bool {
	methods := types.NewMethodSet(t)
	for i := range methods.Len() {
		if name := methods.At(i).Obj().Name(); name != "Error" && name != "Unwrap" {
			return true
		}
	}
	return false
}

// keepPick is told of each assignment, since a variable may be given the result of errors.As.
func (b *body) keepPick(targets, exprs []ast.Expr) {
	for _, target := range targets {
		delete(b.picks, b.objectOf(target))
	}
	if pick, ok := b.picks[ast.Unparen(exprs[0])]; ok && b.objectOf(targets[0]) != nil {
		b.picks[b.objectOf(targets[0])] = pick
	}
}

// splitPick is told of each condition. If it's the result of errors.As, then the target has what was
// found where it's true, and its old value where it's false.
func (b *body) splitPick(condition ast.Expr, ifTrue, ifFalse *state) {
	pick, ok := b.picks[ast.Unparen(condition)]
	if !ok {
		pick, ok = b.picks[b.objectOf(condition)]
	}
	if ok && ifTrue.vars[pick.target] == pick.after {
		ifTrue.vars[pick.target], ifFalse.vars[pick.target] = pick.found, pick.before
		ifTrue.notNil[pick.target] = true
	}
}

// unwrapped returns what errors.As looks at next, inside an error of type t that has these fields.
// Without them, it may be any error of that type.
func (b *body) unwrapped(expr ast.Expr, t types.Type, fields []ID) ID {
	wrapped := none
	if hasMethod(t, "As") {
		wrapped = b.blank(expr.Pos(), code(expr)+".As")
	}
	method, embedded := findMethod(t, nil, "Unwrap")
	if method == nil {
		return wrapped
	}
	if len(embedded) > 0 && embedded[0] < len(fields) && isError(fieldsOf(t)[embedded[0]].Type()) {
		return b.oneOf(wrapped, fields[embedded[0]])
	}
	f := b.functions[method.Origin()]
	if f == nil {
		return wrapped
	}
	if i := b.returnedField(f); len(embedded) == 0 && 0 <= i && i < len(fields) {
		return b.oneOf(wrapped, fields[i])
	}
	target := b.add(FunctionValue(f.id))
	if len(fields) == 1 && b.isList(t) {
		target = b.add(Method{target, b.add(Typed{TypeID: b.typeID(t), Contents: fields[0]})})
	}
	return b.oneOf(wrapped, b.add(Call{Site: b.site(expr.Pos()), Name: code(expr), Target: target, IsImplicit: true}))
}

// returnedField returns the position of the one field of its receiver that a method returns, apart from
// nil. That's -1 if it returns anything else.
func (p *program) returnedField(method *function) int {
	var fields []int
	ast.Inspect(method.syntax, func(node ast.Node) bool {
		if ret, ok := node.(*ast.ReturnStmt); ok && len(ret.Results) != 1 {
			fields = append(fields, -1)
		} else if ok && !p.isNil(ret.Results[0]) {
			fields = append(fields, p.receiverField(method, ret.Results[0]))
		}
		return true
	})
	if fields = slices.Compact(fields); len(fields) != 1 {
		return -1
	}
	return fields[0]
}
