package flow

import (
	"go/ast"
	"go/constant"
	"go/token"
)

// value returns what an expression can hold.
func (b *body) value(expr ast.Expr) ID {
	expr = ast.Unparen(expr)
	if known := b.info.Types[expr]; known.IsNil() {
		return none
	} else if known.Value != nil && known.Value.Kind() == constant.String {
		return b.text(constant.StringVal(known.Value))
	}
	switch expr := expr.(type) {
	case *ast.CallExpr:
		return b.call(expr, 1)[0]
	case *ast.BinaryExpr:
		if b.isConcatenation(expr) {
			return b.add(Joined{b.printed(expr.X), b.printed(expr.Y)})
		}
	}
	return b.unknown(expr)
}

// values returns the n values of a return or an assignment, which may all come from one call.
func (b *body) values(exprs []ast.Expr, n int) []ID {
	if call, ok := ast.Unparen(exprs[0]).(*ast.CallExpr); ok && len(exprs) == 1 {
		return b.call(call, n)
	}
	ids := make([]ID, n)
	for i, expr := range exprs[:min(n, len(exprs))] {
		ids[i] = b.value(expr)
	}
	return ids
}

// isConcatenation looks at the operands, since a sum has no type if one of them is from a library.
func (b *body) isConcatenation(expr ast.Expr) bool {
	sum, ok := ast.Unparen(expr).(*ast.BinaryExpr)
	return ok && sum.Op == token.ADD && (isString(b.typeOf(sum.Y)) || isString(b.typeOf(sum.X)) || b.isConcatenation(sum.X))
}

// printed returns the value of a string that becomes part of a message.
func (b *body) printed(expr ast.Expr) ID { return b.named(expr, b.value(expr)) }

func (b *body) named(expr ast.Expr, value ID) ID {
	if b.info.Types[expr].Value != nil {
		return value
	}
	return b.add(Named{code(expr), value})
}
