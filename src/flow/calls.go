package flow

import (
	"go/ast"
	"go/types"
)

// call returns the n results of a call.
func (b *body) call(call *ast.CallExpr, n int) []ID {
	results := make([]ID, n)
	if value, ok := b.libraryCall(call); ok {
		results[0] = value
		return results
	}
	if b.info.Types[call.Fun].IsType() && len(call.Args) == 1 {
		results[0] = b.asType(call.Args[0], b.value(call.Args[0]), b.typeOf(call.Fun))
		return results
	}
	if selector, ok := ast.Unparen(call.Fun).(*ast.SelectorExpr); ok && b.isErrorText(call) {
		results[0] = b.add(Joined{b.value(selector.X)})
		return results
	}
	target, isInService := b.target(call.Fun)
	for _, argument := range call.Args {
		b.visit(argument)
	}
	for i := range results {
		if t := b.resultType(call, i); isInService && isFollowed(t) && !isString(t) {
			results[i] = b.add(Call{b.site(call.Lparen), target, i})
		} else {
			results[i] = b.unknownOf(call, t)
		}
	}
	return results
}

// isErrorText reports whether a call is err.Error().
func (b *body) isErrorText(call *ast.CallExpr) bool {
	selector, ok := ast.Unparen(call.Fun).(*ast.SelectorExpr)
	return ok && selector.Sel.Name == "Error" && len(call.Args) == 0 &&
		(isError(b.typeOf(selector.X)) || isUnknown(b.typeOf(selector.X)))
}

func (b *body) resultType(call *ast.CallExpr, i int) types.Type {
	if signature, ok := b.typeOf(call.Fun).Underlying().(*types.Signature); ok {
		if i < signature.Results().Len() {
			return signature.Results().At(i).Type()
		}
		return types.NewTuple()
	}
	return b.typeOf(call)
}

// target returns the functions that a call of fun can run, if any of them may be in the service.
func (b *body) target(fun ast.Expr) (ID, bool) {
	b.visit(fun)
	if callee := b.declared(fun); callee != nil {
		return b.add(FunctionValue(callee.id)), true
	}
	return none, false
}

// declared returns the service's function or method that an expression names, or else nil.
func (b *body) declared(expr ast.Expr) *function {
	if object, ok := b.objectOf(withoutTypeArguments(ast.Unparen(expr))).(*types.Func); ok {
		return b.functions[object.Origin()]
	}
	return nil
}

// objectOf returns what x or x.y refers to, or else nil.
func (p *program) objectOf(expr ast.Expr) types.Object {
	switch expr := ast.Unparen(expr).(type) {
	case *ast.Ident:
		return p.info.ObjectOf(expr)
	case *ast.SelectorExpr:
		return p.info.Uses[expr.Sel]
	}
	return nil
}
