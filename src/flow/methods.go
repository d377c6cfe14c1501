package flow

import (
	"go/ast"
	"go/types"
)

// hasFollowedReceiver reports whether a type's methods take their receiver as a parameter. An error
// that's also a collection isn't followed, since its value may stand for its elements.
func hasFollowedReceiver(t types.Type) bool {
	return isError(t) != (isCollection(t) || returnsError(t))
}

// isMethodExpression reports whether an expression is T.Method, whose first argument is its receiver.
func (p *program) isMethodExpression(expr ast.Expr) bool {
	selector, ok := ast.Unparen(expr).(*ast.SelectorExpr)
	return ok && p.info.Types[selector.X].IsType()
}

// operand reads an expression that names a function. If that's a method, it returns the value that
// has the method, which is x in x.Method and in T.Method(x).
func (b *body) operand(expr ast.Expr, args []ast.Expr) ID {
	selector, ok := ast.Unparen(expr).(*ast.SelectorExpr)
	if !ok {
		b.visit(expr)
		return none
	}
	x := selector.X
	if b.isMethodExpression(expr) && len(args) > 0 {
		x = args[0]
	}
	if selection := b.info.Selections[selector]; selection != nil && len(selection.Index()) > 1 {
		b.visit(x)
		field := embeddedField(selection.Recv(), selection.Index()[:len(selection.Index())-1])
		return b.load(&ast.Ident{NamePos: selector.Pos(), Name: field.Name()}, field, field.Type())
	}
	if t := b.typeOf(x); isUnknown(t) || !isFollowed(t) {
		b.visit(x)
		return none
	}
	return b.value(x)
}

// embeddedField returns the field that a path of embedded fields leads to, or nil if it's empty.
func embeddedField(t types.Type, path []int) (field *types.Var) {
	for _, i := range path {
		field = pointee(t).Underlying().(*types.Struct).Field(i)
		t = field.Type()
	}
	return field
}

// withReceiver returns a callee as a value, along with its receiver if that's followed.
func (b *body) withReceiver(callee *function, expr ast.Expr, operand ID, isDynamic bool) ID {
	function := b.add(FunctionValue(callee.id))
	if callee.receiver == none {
		return function
	}
	if isDynamic {
		operand = b.unknownOf(expr, callee.signature.Recv().Type())
	}
	b.pass(callee.receiver, operand)
	return b.add(Method{function, operand})
}
