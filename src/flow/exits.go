package flow

import (
	"go/ast"
	"go/token"
	"go/types"
	"slices"
)

// An exit has a cell for each of a function's outputs. A return sends them either to the function's
// results, or to the latest deferred call, which may change them and sends them on in turn.
type exit struct{ cells []ID }

// outputsOf returns a function's results, and then its *error parameters, which work like results.
func outputsOf(signature *types.Signature) []*types.Var {
	outputs := variablesOf(signature.Results())
	for _, v := range variablesOf(signature.Params()) {
		if isErrorPointer(v.Type()) {
			outputs = append(outputs, v)
		}
	}
	return outputs
}

func takesErrorPointer(signature *types.Signature) bool {
	return len(outputsOf(signature)) > signature.Results().Len()
}

// An *error is followed as if it were the error that it points to.
func isErrorPointer(t types.Type) bool {
	return pointee(t) != t && types.IsInterface(pointee(t)) && isError(pointee(t))
}

func joinExits(a, b []*exit) []*exit {
	joined := slices.Clone(a)
	for _, exit := range b {
		if !slices.Contains(a, exit) {
			joined = append(joined, exit)
		}
	}
	return joined
}

func (b *body) leave() {
	if b.state == nil {
		return
	}
	for i, v := range outputsOf(b.signature) {
		for _, exit := range b.state.exits {
			b.include(exit.cells[i], b.get(v))
		}
	}
	b.state = nil
}

// deferStatement reads a deferred call once, with outputs that the returns after it will fill in.
func (b *body) deferStatement(call *ast.CallExpr) {
	outputs := outputsOf(b.signature)
	// Nothing has to wait for the returns if the call can't see what they return. If it did wait, then a logging call
	// would be listed with errors that are only made after it has got its arguments.
	if !b.mentions(call, outputs) || b.isReadAtDefer(call) {
		b.visit(call)
		return
	}
	deferred, entry := b.newBody(b.function), &exit{}
	deferred.isDeferred, deferred.state.exits = true, b.state.exits
	for _, v := range outputs {
		entry.cells = append(entry.cells, b.newCell())
		deferred.set(v, entry.cells[len(entry.cells)-1])
	}
	literal, isLiteral := ast.Unparen(call.Fun).(*ast.FuncLit)
	if signature, ok := b.typeOf(call.Fun).(*types.Signature); ok && isLiteral && !takesErrorPointer(signature) {
		arguments := b.byParameter(call, b.argumentValues(call, true))
		for i, v := range variablesOf(signature.Params()) {
			if i < len(arguments) {
				deferred.set(v, arguments[i])
			} else {
				deferred.set(v, b.unknownVariable(v))
			}
		}
		b.literalCount++
		deferred.statement(literal.Body)
	} else {
		deferred.visit(call)
	}
	deferred.leave()
	b.locals = append(b.locals, deferred.locals...)
	b.state.exits = []*exit{entry}
}

// onlyCopies reports whether a deferred call has no literal and no pointer by which to see an error that's set later.
func (p *program) onlyCopies(call *ast.CallExpr) bool {
	isLater := false
	ast.Inspect(call, func(node ast.Node) bool {
		if _, isLiteral := node.(*ast.FuncLit); isLiteral {
			isLater = true
		} else if expr, ok := node.(ast.Expr); ok {
			t := p.typeOf(expr)
			isLater = isLater || pointee(t) != t && (isError(t) || isError(pointee(t)))
		}
		return !isLater
	})
	return !isLater
}

// pointedTo returns the local variable that's passed as an *error, as in wrap(&err), or else nil.
func (b *body) pointedTo(call *ast.CallExpr, i int) *types.Var {
	if !isErrorPointer(b.parameterType(call, i)) {
		return nil
	}
	if address, ok := ast.Unparen(call.Args[i]).(*ast.UnaryExpr); ok && address.Op == token.AND {
		return b.local(address.X)
	}
	return b.local(call.Args[i])
}

// takeOutputs sets each variable that a call was given the address of to what the callee leaves there.
func (b *body) takeOutputs(call *ast.CallExpr, target ID, arguments []ID) {
	signature, ok := b.typeOf(call.Fun).Underlying().(*types.Signature)
	if !ok {
		return
	}
	output := signature.Results().Len()
	for i := range call.Args {
		if v := b.pointedTo(call, i); v != nil {
			b.set(v, b.add(b.callStep(call, target, arguments, output)))
		}
		if isErrorPointer(b.parameterType(call, i)) {
			output++
		}
	}
}
