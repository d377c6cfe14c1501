package flow

import (
	"go/ast"
	"go/types"
)

// call returns the n results of a call.
func (b *body) call(call *ast.CallExpr, n int) []ID {
	results := make([]ID, n)
	if value, ok := b.libraryCall(call); ok {
		results[0] = value
		return results
	}
	target, isFollowed := b.target(call.Fun)
	signature, hasSignature := b.typeOf(call.Fun).Underlying().(*types.Signature)
	for i := range results {
		if isFollowed && hasSignature && i < signature.Results().Len() && isError(signature.Results().At(i).Type()) {
			results[i] = b.add(Call{b.site(call.Lparen), target, i})
		} else {
			results[i] = b.unknown(call)
		}
	}
	return results
}

// target returns the functions that a call of fun can run, if any of them may be in the service.
func (b *body) target(fun ast.Expr) (ID, bool) {
	if callee := b.declared(fun); callee != nil {
		return b.add(FunctionValue(callee.id)), true
	}
	return none, false
}

// declared returns the service's function or method that an expression names, or else nil.
func (b *body) declared(expr ast.Expr) *function {
	if object, ok := b.objectOf(withoutTypeArguments(ast.Unparen(expr))).(*types.Func); ok {
		return b.functions[object.Origin()]
	}
	return nil
}

// objectOf returns what x or x.y refers to, or else nil.
func (p *program) objectOf(expr ast.Expr) types.Object {
	switch expr := ast.Unparen(expr).(type) {
	case *ast.Ident:
		return p.info.ObjectOf(expr)
	case *ast.SelectorExpr:
		return p.info.Uses[expr.Sel]
	}
	return nil
}
