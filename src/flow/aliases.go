package flow

import (
	"go/ast"
	"go/token"
	"go/types"
)

// findAliases returns what each package variable is declared with, if that's just another name and
// it's never changed, as with `var New = errors.New`.
func (p *program) findAliases() map[types.Object]ast.Expr {
	aliases := map[types.Object]ast.Expr{}
	p.eachDeclaration(func(_ *goPackage, decl ast.Decl) {
		for _, spec := range varSpecs(decl) {
			for i, value := range spec.Values[:min(len(spec.Names), len(spec.Values))] {
				if p.libraryName(value) != "" || p.storageOf(value) != nil {
					aliases[p.objectOf(spec.Names[i])] = value
				}
			}
		}
	})
	p.eachDeclaration(func(_ *goPackage, decl ast.Decl) {
		ast.Inspect(decl, func(node ast.Node) bool {
			if assignment, ok := node.(*ast.AssignStmt); ok {
				for _, target := range assignment.Lhs {
					delete(aliases, p.objectOf(target))
				}
			} else if address, ok := node.(*ast.UnaryExpr); ok && address.Op == token.AND {
				delete(aliases, p.objectOf(address.X))
			}
			return true
		})
	})
	delete(aliases, nil)
	return aliases
}

// unaliased returns the name that an alias stands for, and any other expression as it is.
func (r *reader) unaliased(expr ast.Expr) ast.Expr {
	// Aliases can only form a cycle in code that doesn't compile.
	for range len(r.aliases) {
		next, ok := r.aliases[r.objectOf(expr)]
		if !ok {
			break
		}
		expr = next
	}
	return expr
}
