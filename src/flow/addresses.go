package flow

import (
	"go/ast"
	"go/token"
	"go/types"
	"slices"
)

// address returns the value of &x, and changes x as whoever gets that address may.
func (b *body) address(expr *ast.UnaryExpr) ID {
	x, f := expr.X, b.fateOf[expr]
	if literal, ok := ast.Unparen(x).(*ast.CompositeLit); ok {
		return b.compositeLiteral(literal, types.NewPointer(b.typeOf(literal)))
	}
	switch {
	case b.addressedCarrier(expr) != nil:
		// The pointer is a second name for x, and what's stored through it is traced back there.
		b.shareVariable(x)
		return b.value(x)
	case f.isOnlyOverwritten() && b.pointsToError(x):
		// A decoder fills in the error that's there, and x still points to that.
	case !isErrorByValue(b.typeOf(x)):
		// The pointer isn't an error itself, and isn't followed.
		b.expose(x, !b.isLibraryArgument[expr])
	case f.has(target):
		// errors.As may replace the error.
		b.exposeTarget(x, f.isShared())
		return b.placeholder(b.retyped(expr, x))
	default:
		// It's a pointer to the same error, which may be filled through it.
		b.mayFill(x)
		if f.has(overwritten) && b.isList(b.typeOf(expr)) {
			b.fillByLibrary(x, b.value(x))
		}
	}
	return b.retyped(expr, x)
}

// expose is told of a place whose address is taken, and isn't followed from there. Whoever has it may
// store anything, and if they keep it, they may do that at any time.
func (b *body) expose(place ast.Expr, isKept bool) {
	anything := b.unknown(place)
	for {
		index, ok := ast.Unparen(place).(*ast.IndexExpr)
		if !ok || !b.isCollection(b.typeOf(index.X).Underlying()) {
			break
		}
		place = b.inside(index.X)
	}
	if v := b.local(place); v != nil && isKept {
		b.isShared[v] = true
		b.noteWrite(v, anything)
	}
	if b.isCollection(b.typeOf(place)) {
		b.mutate(place, anything)
	} else {
		b.insert(place, anything)
	}
}

// keeps reports whether a call may store through argument i, an *error, after it has returned.
func (b *body) keeps(call *ast.CallExpr, i int, seen map[*types.Var]bool) bool {
	callees, _ := b.callees(call.Fun)
	return slices.ContainsFunc(callees, func(f callee) bool {
		params := f.signature.Params()
		if i >= params.Len() || seen[params.At(i)] {
			return false
		}
		seen[params.At(i)] = true
		return b.escapes(f.syntax, params.At(i), seen)
	})
}

// escapes reports whether a function does more with a pointer than compare it, pass it to one that doesn't
// keep it, read through it, and store through it outside any literal.
func (b *body) escapes(function ast.Node, pointer *types.Var, seen map[*types.Var]bool) (found bool) {
	isHarmless, literalEnd := map[ast.Expr]bool{}, token.NoPos
	ast.Inspect(function, func(node ast.Node) bool {
		switch node := node.(type) {
		case *ast.FuncLit:
			if node != function {
				literalEnd = max(literalEnd, node.End())
			}
		case *ast.AssignStmt:
			found = found || node.Pos() < literalEnd &&
				slices.ContainsFunc(node.Lhs, func(target ast.Expr) bool { return b.local(target) == pointer })
		case *ast.StarExpr:
			isHarmless[node.X] = true
		case *ast.BinaryExpr:
			isHarmless[node.X], isHarmless[node.Y] = true, true
		case *ast.CallExpr:
			for i, argument := range node.Args {
				isHarmless[argument] = b.objectOf(argument) == pointer && !b.keeps(node, i, seen)
			}
		case *ast.Ident:
			found = found || b.info.Uses[node] == pointer && !isHarmless[node]
		}
		return !found
	})
	return found
}
