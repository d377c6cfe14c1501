package flow

import (
	"go/ast"
	"go/types"
)

// call returns the n results of a call.
func (b *body) call(call *ast.CallExpr, n int) []ID {
	results := make([]ID, n)
	if value, ok := b.knownCall(call); ok {
		results[0] = value
		return results
	}
	target, isInService := b.target(call)
	values := b.argumentValues(call, isInService)
	if isInService {
		b.serviceCall(call, target, values, results)
	} else {
		b.unknownCall(call, values, results)
	}
	results[0] = b.loggerCall(call, target, values, results[0])
	return results
}

// knownCall returns the first result of a call that has a rule of its own, and so needs no function to be followed.
func (b *body) knownCall(call *ast.CallExpr) (ID, bool) {
	if value, ok := b.libraryCall(call); ok {
		return value, true
	}
	if parameter := b.receiverPart(call); parameter != none {
		return parameter, true
	}
	if b.info.Types[call.Fun].IsType() && len(call.Args) == 1 {
		return b.conversion(call.Args[0], b.typeOf(call.Fun)), true
	}
	if selector, ok := ast.Unparen(call.Fun).(*ast.SelectorExpr); ok && b.isErrorText(call) && !b.startsEvent(call) {
		return b.add(Joined{b.value(selector.X)}), true
	}
	if builtin, ok := b.objectOf(call.Fun).(*types.Builtin); ok {
		return b.builtinCall(builtin.Name(), call), true
	}
	return none, false
}

// conversion returns the value of T(x).
func (b *body) conversion(x ast.Expr, t types.Type) ID {
	b.share(x)
	if isUnknown(b.typeOf(x)) && isConcreteError(t) {
		return b.fromLibrary(x, b.value(x), t)
	}
	return b.asType(x, b.value(x), t)
}

// serviceCall fills in the results of a call that may run the service's own functions.
func (b *body) serviceCall(call *ast.CallExpr, target ID, values, results []ID) {
	arguments := b.passArguments(call, values)
	b.noteCall(call.Lparen, target, arguments)
	b.noteYields(call, target, arguments)
	b.takeOutputs(call, target, arguments)
	for i := range results {
		if t := b.resultType(call, i); b.isFollowed(t) {
			result := b.result(call, t, b.callStep(call, target, arguments, i))
			results[i] = b.obtain(call, t, result, b.handedBackLists(call, target, values))
		}
	}
}

// unknownCall fills in the results of a call that isn't followed, such as most of a library's. They're blanks, and
// the last may also be the error of a function that it's passed.
func (b *body) unknownCall(call *ast.CallExpr, values, results []ID) {
	b.lend(call, values)
	for i := range results {
		results[i] = b.unknownOf(call, b.resultType(call, i))
	}
	last := len(results) - 1
	if t := b.resultType(call, last); isError(t) || isUnknown(t) {
		for i, argument := range call.Args {
			results[last] = b.oneOf(results[last], b.callbackError(call, argument, values[i]))
		}
	}
}

// callStep returns one result of a call, which a chain shows as a step.
func (b *body) callStep(call *ast.CallExpr, target ID, arguments []ID, result int) Call {
	return Call{Site: b.site(call.Lparen), Name: code(call), Target: target, Arguments: arguments, Result: result}
}

// result returns one result of a call, which has type t. A string isn't followed out of its function.
func (b *body) result(expr ast.Expr, t types.Type, call Call) ID {
	if !b.isFollowed(t) || isString(t) {
		return b.unknownOf(expr, t)
	}
	return b.add(call)
}

func (b *body) argumentValues(call *ast.CallExpr, isInService bool) []ID {
	signature, ok := b.typeOf(call.Fun).Underlying().(*types.Signature)
	if ok && len(call.Args) == 1 && signature.Params().Len() > 1 && !signature.Variadic() {
		// In f(g()), each of g's results is an argument.
		return b.values(call.Args, mapped(variablesOf(signature.Params()), (*types.Var).Type))
	}
	values := make([]ID, len(call.Args))
	for i, argument := range call.Args {
		if i == 0 && isInService && b.isMethodExpression(call.Fun) {
			continue // It has been read as the target's receiver.
		}
		if address, ok := ast.Unparen(argument).(*ast.UnaryExpr); ok {
			b.isLibraryArgument[address] = !isInService
		}
		if literal, ok := ast.Unparen(argument).(*ast.FuncLit); ok {
			values[i] = b.literal(literal, b.fateOf[argument].has(kept|handedBack))
		} else if v := b.pointedTo(call, i); v != nil && isInService {
			values[i] = b.get(v)
			if !b.isDeferred && b.keeps(call, i, map[*types.Var]bool{}) {
				b.expose(b.standIn(argument, v), true)
			}
		} else {
			values[i] = b.valueAs(argument, b.parameterType(call, i))
		}
	}
	return values
}

// passArguments returns a value for each of the parameters that a call supplies.
func (b *body) passArguments(call *ast.CallExpr, values []ID) []ID {
	arguments, exprs := b.byParameter(call, values), call.Args
	if b.isMethodExpression(call.Fun) && len(arguments) > 0 {
		arguments, exprs = arguments[1:], exprs[1:]
	}
	callees, _ := b.callees(call.Fun)
	for _, callee := range callees {
		params := callee.signature.Params()
		for i := range min(params.Len(), len(exprs), len(arguments)) {
			// A generic type's fields are shared by all of its instances, and a string isn't an error.
			if isTypeParameter(params.At(i).Type()) && b.isText(exprs[i]) {
				arguments[i] = none
			}
		}
	}
	return arguments
}

func (b *body) builtinCall(name string, call *ast.CallExpr) ID {
	t := b.typeOf(call)
	if (name == "append" || name == "make") && len(call.Args) > 0 {
		t = b.typeOf(call.Args[0]) // The call has no type if an argument is from a library.
	}
	if name == "copy" && len(call.Args) == 2 && b.isCollection(b.typeOf(call.Args[0]).Underlying()) {
		b.mutate(b.inside(call.Args[0]), b.element(call.Args[1], elementType(b.typeOf(call.Args[0]))))
		return none
	}
	if name == "append" && isArgumentList(t) {
		return b.appended(call)
	}
	list, elements := none, none
	for i, argument := range call.Args {
		if name == "append" && i == 0 && isError(t) {
			list = b.value(argument)
		} else if name == "append" && i == 0 {
			elements = b.value(argument)
		} else if name == "append" && call.Ellipsis.IsValid() {
			elements = b.oneOf(elements, b.element(argument, elementType(t)))
		} else if name == "append" {
			elements = b.oneOf(elements, b.valueAs(argument, elementType(t)))
		} else {
			b.visit(argument)
		}
	}
	if b.isCollection(t) && name == "make" && isChannel(t) {
		return b.makeChannel(t)
	}
	if b.isCollection(t) && isUnknown(b.typeOf(call)) {
		elements = b.add(OneOf{elements})
		b.isErrorValue[elements] = false
	}
	if b.isCollection(t) {
		return elements
	}
	if name == "append" && b.isList(t) {
		return b.appendedList(call, t, list, elements)
	}
	if name == "new" || name == "make" {
		return b.placeholder(b.fresh(call, t))
	}
	return b.fresh(call, t)
}

// isErrorText reports whether a call is err.Error().
func (b *body) isErrorText(call *ast.CallExpr) bool {
	selector, ok := ast.Unparen(call.Fun).(*ast.SelectorExpr)
	return ok && selector.Sel.Name == "Error" && len(call.Args) == 0 &&
		(isError(b.typeOf(selector.X)) || isUnknown(b.typeOf(selector.X)))
}

func (b *body) resultType(call *ast.CallExpr, i int) types.Type {
	if signature, ok := b.typeOf(call.Fun).Underlying().(*types.Signature); ok && !b.info.Types[call.Fun].IsType() {
		if i < signature.Results().Len() {
			return signature.Results().At(i).Type()
		}
		return types.NewTuple()
	}
	return b.typeOf(call)
}

// target returns the functions that a call can run, if any of them may be in the service. For a
// method of a library's logger, it returns that logger.
func (b *body) target(call *ast.CallExpr) (ID, bool) {
	if functions, ok := b.functionsNamed(call.Fun, call.Args); ok {
		return functions, true
	}
	_, isMethod := b.objectOf(call.Fun).(*types.Func)
	_, isVariable := b.objectOf(call.Fun).(*types.Var)
	if !isMethod && (isVariable || b.isCarrier(b.typeOf(call.Fun).Underlying())) {
		return b.value(b.inside(call.Fun)), true
	}
	if selector, ok := ast.Unparen(call.Fun).(*ast.SelectorExpr); ok && b.loggerCalled(call) != noLogger {
		return b.value(selector.X), false
	}
	b.visit(call.Fun)
	return none, false
}

// functionsNamed returns the callees of an expression as a value, if it has any. It's being called
// with these arguments, if there are any.
func (b *body) functionsNamed(expr ast.Expr, args []ast.Expr) (ID, bool) {
	callees, isDynamic := b.callees(expr)
	if len(callees) == 0 {
		return none, false
	}
	functions, operand := b.newCell(), b.operand(expr, args)
	for _, callee := range callees {
		value := b.withReceiver(callee, expr, operand)
		if callee.assumed.named == nil {
			b.include(functions, value)
			continue
		}
		b.onceRead.do(func() {
			if b.holds(callee.assumed) {
				b.include(functions, value)
			}
		})
	}
	if isDynamic {
		selector := withoutTypeArguments(ast.Unparen(expr)).(*ast.SelectorExpr)
		method, isDeclared := selector.Sel.Name, b.objectOf(selector) != nil
		b.onceLinked.do(func() {
			// What's stored in an interface isn't known to have the methods that it embeds from a library.
			if b.openMethods[method] || b.isEmpty(functions) || !isDeclared {
				b.include(functions, b.blank(expr.Pos(), code(expr)))
			}
		})
	}
	return functions, true
}

// A callee is a function that an expression may name.
type callee struct {
	*function
	boxed    *types.Named // its receiver's type, if that's in an interface
	embedded *types.Var   // the field that its receiver is in, if an interface holds a struct with one
	assumed  assumption   // what must hold for it to be run, if anything
}

// callees returns the service's function that an expression names, or all those that it may be if
// it's an interface's method.
func (r *reader) callees(expr ast.Expr) (callees []callee, isDynamic bool) {
	expr = withoutTypeArguments(ast.Unparen(expr))
	if literal, ok := expr.(*ast.FuncLit); ok && r.literals[literal] != nil {
		return []callee{{function: r.literals[literal]}}, false
	}
	object, isFunc := r.objectOf(expr).(*types.Func)
	if isFunc && r.functions[object.Origin()] != nil {
		return []callee{{function: r.functions[object.Origin()]}}, false
	}
	selector, ok := expr.(*ast.SelectorExpr)
	if !ok {
		return nil, false
	}
	// A method that an interface embeds from a library, such as io.Closer's, has no object.
	receiver := r.typeOf(selector.X)
	if selection := r.info.Selections[selector]; isFunc && selection != nil && len(selection.Index()) > 1 {
		receiver = embeddedField(selection.Recv(), selection.Index()[:len(selection.Index())-1]).Type()
	}
	if !types.IsInterface(receiver) {
		return nil, false
	}
	return r.implementations(receiver, selector.Sel.Name), true
}

// parameterType returns the type that a call's argument is passed as.
func (p *program) parameterType(call *ast.CallExpr, i int) types.Type {
	signature, ok := p.typeOf(call.Fun).Underlying().(*types.Signature)
	if !ok {
		return types.Typ[types.Invalid]
	}
	params := signature.Params()
	if p.isElementOf(call, i) {
		return elementType(params.At(params.Len() - 1).Type())
	}
	if i >= params.Len() {
		return types.Typ[types.Invalid]
	}
	return params.At(i).Type()
}
