package flow

import (
	"go/ast"
	"go/types"
)

// hasFollowedReceiver reports whether a type's methods take their receiver as a parameter.
func (r *reader) hasFollowedReceiver(t types.Type) bool { return isError(t) || r.isCarrier(t) }

// isMethodExpression reports whether an expression is T.Method, whose first argument is its receiver.
func (p *program) isMethodExpression(expr ast.Expr) bool {
	selector, ok := ast.Unparen(expr).(*ast.SelectorExpr)
	return ok && p.info.Types[selector.X].IsType()
}

// operand reads an expression that names a function. If that's a method, it returns the value that
// has the method, which is x in x.Method and in T.Method(x).
func (b *body) operand(expr ast.Expr, args []ast.Expr) ID {
	selector, ok := ast.Unparen(expr).(*ast.SelectorExpr)
	if !ok {
		b.visit(expr)
		return none
	}
	x := selector.X
	if b.isMethodExpression(expr) && len(args) > 0 {
		x = args[0]
	}
	if selection := b.info.Selections[selector]; selection != nil && len(selection.Index()) > 1 {
		b.visit(x)
		return b.loadEmbedded(expr, embeddedField(selection.Recv(), selection.Index()[:len(selection.Index())-1]))
	}
	if !b.hasFollowedReceiver(b.typeOf(x)) {
		b.visit(x)
		return b.lostOperand(x, b.typeOf(x))
	}
	if b.isCarrier(b.typeOf(x)) && !types.IsInterface(b.typeOf(x)) {
		b.shareVariable(x)
	}
	b.mayFill(x)
	return b.value(x)
}

// withReceiver returns a callee as a value, along with its receiver if that's followed.
func (b *body) withReceiver(callee callee, expr ast.Expr, operand ID) ID {
	function := b.add(FunctionValue(callee.id))
	if callee.receiver == none {
		return function
	}
	if callee.embedded != nil {
		operand = b.loadEmbedded(expr, callee.embedded)
	}
	switch {
	case callee.boxed == nil:
		b.pass(callee.receiver, operand)
	case b.isList(callee.boxed):
		operand = b.unknownWith(expr, callee.boxed, []ID{b.contentsOf(expr, operand, callee.boxed)})
		b.pass(callee.receiver, operand)
	case isError(callee.boxed):
		operand = b.unknownOf(expr, callee.boxed)
		b.pass(callee.receiver, operand)
	default:
		anyBoxed := b.orElse(b.boxesOf(callee.boxed), func() ID { return b.unknownOf(expr, callee.boxed) })
		operand = b.add(Unboxed{operand, b.typeID(callee.boxed), anyBoxed})
	}
	return b.add(Method{function, operand})
}

func (b *body) loadEmbedded(expr ast.Expr, field *types.Var) ID {
	if !b.hasFollowedReceiver(field.Type()) {
		return b.lostOperand(expr, field.Type())
	}
	return b.load(&ast.Ident{NamePos: expr.Pos(), Name: field.Name()}, field, field.Type())
}

// An interface whose methods are all from a library isn't followed, though it may hold a carrier.
func (b *body) lostOperand(expr ast.Expr, t types.Type) ID {
	if iface, ok := t.Underlying().(*types.Interface); ok && iface.NumMethods() == 0 {
		return b.blank(expr.Pos(), code(expr))
	}
	return none
}
