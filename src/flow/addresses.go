package flow

import (
	"go/ast"
	"go/token"
	"go/types"
	"slices"
)

// expose is told of a place whose address is taken, and isn't followed from there. Whoever has it may
// store anything, and if they keep it, they may do that at any time.
func (b *body) expose(place ast.Expr, isKept bool) {
	anything := b.unknown(place)
	for {
		index, ok := ast.Unparen(place).(*ast.IndexExpr)
		if !ok || !b.isCollection(b.typeOf(index.X).Underlying()) {
			break
		}
		place = b.inside(index.X)
	}
	if v := b.local(place); v != nil && isKept {
		b.isShared[v] = true
		b.noteWrite(v, anything)
	}
	if b.isCollection(b.typeOf(place)) {
		b.mutate(place, anything)
	} else {
		b.insert(place, anything)
	}
}

// standIn returns a name for a variable, which is shown as this expression.
func (p *program) standIn(expr ast.Expr, v *types.Var) ast.Expr {
	name := &ast.Ident{NamePos: expr.Pos(), Name: code(expr)}
	p.info.Uses[name] = v
	return name
}

// keeps reports whether a call may store through argument i, an *error, after it has returned.
func (b *body) keeps(call *ast.CallExpr, i int, seen map[*types.Var]bool) bool {
	callees, _ := b.callees(call.Fun)
	return slices.ContainsFunc(callees, func(f callee) bool {
		params := f.signature.Params()
		if i >= params.Len() || seen[params.At(i)] {
			return false
		}
		seen[params.At(i)] = true
		return b.escapes(f.syntax, params.At(i), seen)
	})
}

// escapes reports whether a function does more with a pointer than compare it, pass it to one that doesn't
// keep it, read through it, and store through it outside any literal.
func (b *body) escapes(function ast.Node, pointer *types.Var, seen map[*types.Var]bool) (found bool) {
	isHarmless, literalEnd := map[ast.Expr]bool{}, token.NoPos
	ast.Inspect(function, func(node ast.Node) bool {
		switch node := node.(type) {
		case *ast.FuncLit:
			if node != function {
				literalEnd = max(literalEnd, node.End())
			}
		case *ast.AssignStmt:
			found = found || node.Pos() < literalEnd &&
				slices.ContainsFunc(node.Lhs, func(target ast.Expr) bool { return b.local(target) == pointer })
		case *ast.StarExpr:
			isHarmless[node.X] = true
		case *ast.BinaryExpr:
			isHarmless[node.X], isHarmless[node.Y] = true, true
		case *ast.CallExpr:
			for i, argument := range node.Args {
				isHarmless[argument] = b.objectOf(argument) == pointer && !b.keeps(node, i, seen)
			}
		case *ast.Ident:
			found = found || b.info.Uses[node] == pointer && !isHarmless[node]
		}
		return !found
	})
	return found
}
