package flow

import (
	"go/ast"
	"go/types"
)

// A reader builds the Graph of one program.
type reader struct {
	*program
	graph Graph
}

// Read returns the graph of the service that has these files.
func Read(files []File, tags []string) Graph {
	r := &reader{program: load(files, tags)}
	r.graph.Warnings = r.warnings
	r.eachDeclaration(func(pkg *goPackage, decl ast.Decl) {
		if decl, ok := decl.(*ast.FuncDecl); ok {
			r.graph.Functions = append(r.graph.Functions, Function{Name: functionName(pkg, decl)})
		}
	})
	return r.graph
}

func (r *reader) eachDeclaration(visit func(*goPackage, ast.Decl)) {
	for _, pkg := range r.packages {
		for _, file := range pkg.files {
			for _, decl := range file.Decls {
				visit(pkg, decl)
			}
		}
	}
}

// functionName returns a name such as store.Open or store.DB.Get.
func functionName(pkg *goPackage, decl *ast.FuncDecl) string {
	if decl.Recv == nil || len(decl.Recv.List) == 0 {
		return pkg.name + "." + decl.Name.Name
	}
	receiver := ast.Unparen(decl.Recv.List[0].Type)
	if pointer, ok := receiver.(*ast.StarExpr); ok {
		receiver = pointer.X
	}
	return pkg.name + "." + types.ExprString(withoutTypeArguments(receiver)) + "." + decl.Name.Name
}

func withoutTypeArguments(expr ast.Expr) ast.Expr {
	switch expr := expr.(type) {
	case *ast.IndexExpr:
		return expr.X
	case *ast.IndexListExpr:
		return expr.X
	}
	return expr
}
