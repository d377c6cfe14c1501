package flow

import (
	"fmt"
	"go/ast"
	"go/types"
)

// closures follows the variables that function literals share with the functions around them. A
// literal may run at any time, so it sees all that such a variable is ever set to.
type closures struct {
	literals      map[*ast.FuncLit]*function
	writes        map[*types.Var]ID   // a cell of what literals set each variable to
	isShared      map[*types.Var]bool // whether that can happen after the statement that has the literal
	isOverwritten map[*types.Var]bool // whether a literal hands its errors to a library
}

func newClosures() closures {
	return closures{
		literals:      map[*ast.FuncLit]*function{},
		writes:        map[*types.Var]ID{},
		isShared:      map[*types.Var]bool{},
		isOverwritten: map[*types.Var]bool{},
	}
}

// literal reads a function literal. Unless it's kept, it's done when the call that it's passed to is.
func (b *body) literal(literal *ast.FuncLit, isKept bool) ID {
	signature, ok := b.typeOf(literal).(*types.Signature)
	if !ok {
		return b.unknown(literal)
	}
	b.literalCount++
	f := b.declare(fmt.Sprintf("%s.func%d", b.name, b.literalCount), signature, literal)
	b.literals[literal] = f
	inner := b.readBody(f, literal.Body)
	for _, v := range inner.locals {
		if inner.isCaptured(v) {
			b.isShared[v] = b.isShared[v] || isKept
			b.set(v, b.oneOf(b.get(v), b.writes[v]))
		}
	}
	return b.use(b.add(FunctionValue(f.id)))
}

func (b *body) isCaptured(v *types.Var) bool {
	_, isLiteral := b.syntax.(*ast.FuncLit)
	return isLiteral && isOutside(v, b.syntax)
}

func (b *body) noteWrite(v *types.Var, value ID) {
	if _, ok := b.writes[v]; !ok {
		b.writes[v] = b.newCell()
	}
	b.include(b.writes[v], value)
}

// lend notes the functions among a library's arguments, since it may call them with anything.
func (b *body) lend(call *ast.CallExpr, values []ID) {
	for i, argument := range call.Args {
		t := b.typeOf(argument)
		if _, isFunction := t.Underlying().(*types.Signature); isFunction && b.isCarrier(t) {
			b.lent = append(b.lent, values[i])
			blanks := mapped(yieldedBy(t), func(t types.Type) ID { return b.unknownOf(call, t) })
			b.yielded = append(b.yielded, yielding{values[i], blanks})
		}
	}
}

// callbackError returns the error of a function that's passed to a library, which may call it and
// return that error, as filepath.WalkDir does.
func (b *body) callbackError(call *ast.CallExpr, callback ast.Expr, value ID) ID {
	signature, ok := b.typeOf(callback).Underlying().(*types.Signature)
	if !ok || value == none {
		return none
	}
	last := signature.Results().Len() - 1
	if last < 0 || !isError(signature.Results().At(last).Type()) {
		return none
	}
	return b.add(Call{Site: b.site(call.Lparen), Name: code(callback), Target: value, Result: last})
}
