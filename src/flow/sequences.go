package flow

import (
	"go/ast"
	"go/types"
	"slices"
)

// spellOutIterators rewrites iter.Seq[V] and iter.Seq2[K, V] as the function types that they stand
// for. Declaring them wouldn't do, since go/types gives up on one that has a library's type in it.
func spellOutIterators(file *ast.File) {
	at := slices.IndexFunc(file.Imports, func(spec *ast.ImportSpec) bool { return spec.Path.Value == `"iter"` })
	if at < 0 {
		return
	}
	name := "iter"
	if alias := file.Imports[at].Name; alias != nil {
		name = alias.Name
	}
	ast.Inspect(file, func(node ast.Node) bool {
		if t := typeIn(node); t != nil {
			if yielded := sequenceArguments(*t, name); yielded != nil {
				*t = functionType((*t).Pos(), []ast.Expr{functionType((*t).Pos(), yielded, ast.NewIdent("bool"))})
			}
		}
		return true
	})
}

// typeIn returns the place in a node where a type may be written, or else nil.
func typeIn(node ast.Node) *ast.Expr {
	switch node := node.(type) {
	case *ast.Field:
		return &node.Type
	case *ast.ValueSpec:
		return &node.Type
	case *ast.TypeSpec:
		return &node.Type
	case *ast.TypeAssertExpr:
		return &node.Type
	case *ast.ArrayType:
		return &node.Elt
	case *ast.Ellipsis:
		return &node.Elt
	case *ast.MapType:
		return &node.Value
	case *ast.ChanType:
		return &node.Value
	case *ast.CallExpr:
		return &node.Fun
	}
	return nil
}

func sequenceArguments(t ast.Expr, iter string) []ast.Expr {
	switch t := t.(type) {
	case *ast.IndexExpr:
		if types.ExprString(t.X) == iter+".Seq" {
			return []ast.Expr{t.Index}
		}
	case *ast.IndexListExpr:
		if types.ExprString(t.X) == iter+".Seq2" {
			return t.Indices
		}
	}
	return nil
}
