package flow

import (
	"go/ast"
	"go/types"
)

// libraryName returns a name such as "database/sql.Open" for a member of an imported package, or
// else "".
func (p *program) libraryName(expr ast.Expr) string {
	if selector, ok := ast.Unparen(expr).(*ast.SelectorExpr); ok {
		if imported, ok := p.objectOf(selector.X).(*types.PkgName); ok {
			return imported.Imported().Path() + "." + selector.Sel.Name
		}
	}
	return ""
}

// libraryCall returns the result of a call to a library function whose text is known.
func (b *body) libraryCall(call *ast.CallExpr) (ID, bool) {
	if b.libraryName(call.Fun) == "errors.New" && len(call.Args) == 1 {
		return b.made(call, b.printed(call.Args[0])), true
	}
	return none, false
}

func (b *body) made(expr ast.Expr, text ID) ID { return b.add(Made{b.site(expr.Pos()), text}) }
