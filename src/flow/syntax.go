package flow

import (
	"go/ast"
	"go/token"
	"go/types"
	"slices"
)

// General questions about the service's syntax. Those about its types are in kinds.go.

// eachFunction leaves out those with no body, which are treated like a library's.
func (p *program) eachFunction(visit func(*goPackage, *ast.FuncDecl, *types.Func)) {
	p.eachDeclaration(func(pkg *goPackage, decl ast.Decl) {
		if decl, ok := decl.(*ast.FuncDecl); ok && decl.Body != nil {
			if object, ok := p.info.Defs[decl.Name].(*types.Func); ok {
				visit(pkg, decl, object)
			}
		}
	})
}

func (p *program) eachDeclaration(visit func(*goPackage, ast.Decl)) {
	for _, pkg := range p.packages {
		for _, file := range pkg.files {
			for _, decl := range file.Decls {
				visit(pkg, decl)
			}
		}
	}
}

func varSpecs(decl ast.Decl) []*ast.ValueSpec {
	general, ok := decl.(*ast.GenDecl)
	if !ok || general.Tok != token.VAR {
		return nil
	}
	return mapped(general.Specs, func(spec ast.Spec) *ast.ValueSpec { return spec.(*ast.ValueSpec) })
}

func withoutTypeArguments(expr ast.Expr) ast.Expr {
	switch expr := expr.(type) {
	case *ast.IndexExpr:
		return expr.X
	case *ast.IndexListExpr:
		return expr.X
	}
	return expr
}

// lastName returns the name in f or x.f, or else "".
func lastName(expr ast.Expr) string {
	switch expr := withoutTypeArguments(ast.Unparen(expr)).(type) {
	case *ast.Ident:
		return expr.Name
	case *ast.SelectorExpr:
		return expr.Sel.Name
	}
	return ""
}

// code returns an expression as a report shows it, with the arguments of a call left out.
func code(expr ast.Expr) string {
	if call, ok := ast.Unparen(expr).(*ast.CallExpr); ok && len(call.Args) > 0 {
		if _, isIdent := call.Args[0].(*ast.Ident); len(call.Args) > 1 || !isIdent {
			return code(call.Fun) + "(…)"
		}
	}
	return validText(types.ExprString(expr))
}

func isKeyed(element ast.Expr) bool {
	_, ok := element.(*ast.KeyValueExpr)
	return ok
}

// objectOf returns what x or x.y refers to, or else nil.
func (p *program) objectOf(expr ast.Expr) types.Object {
	switch expr := ast.Unparen(expr).(type) {
	case *ast.Ident:
		return p.info.ObjectOf(expr)
	case *ast.SelectorExpr:
		return p.info.Uses[expr.Sel]
	}
	return nil
}

func (p *program) isNil(expr ast.Expr) bool {
	_, isNil := p.objectOf(expr).(*types.Nil)
	return isNil
}

func (p *program) builtinName(call *ast.CallExpr) string {
	if builtin, ok := p.objectOf(call.Fun).(*types.Builtin); ok {
		return builtin.Name()
	}
	return ""
}

// receiverOf returns x if an expression is x.Method, and otherwise nil.
func (p *program) receiverOf(expr ast.Expr) ast.Expr {
	selector, _ := ast.Unparen(expr).(*ast.SelectorExpr)
	if selection := p.info.Selections[selector]; selection != nil && selection.Kind() == types.MethodVal {
		return selector.X
	}
	return nil
}

func (p *program) isFunction(expr ast.Expr) bool {
	_, isLiteral := ast.Unparen(expr).(*ast.FuncLit)
	_, isNamed := p.objectOf(withoutTypeArguments(ast.Unparen(expr))).(*types.Func)
	return isLiteral || isNamed || p.isLibraryMember(expr)
}

// isLibraryMember reports whether an expression is x.Name, for a name that a library declares.
func (p *program) isLibraryMember(expr ast.Expr) bool {
	selector, ok := withoutTypeArguments(ast.Unparen(expr)).(*ast.SelectorExpr)
	return ok && p.info.Uses[selector.Sel] == nil
}

func (p *program) mentions(syntax ast.Node, vars []*types.Var) (found bool) {
	ast.Inspect(syntax, func(node ast.Node) bool {
		if ident, ok := node.(*ast.Ident); ok {
			v, _ := p.info.Uses[ident].(*types.Var)
			found = found || slices.Contains(vars, v)
		}
		return !found
	})
	return found
}

func isOutside(v *types.Var, syntax ast.Node) bool {
	return v.Pos() < syntax.Pos() || v.Pos() >= syntax.End()
}

func identOf(v *types.Var) ast.Expr { return &ast.Ident{NamePos: v.Pos(), Name: v.Name()} }

// standIn returns a name for a variable, which is shown as this expression.
func (p *program) standIn(expr ast.Expr, v *types.Var) ast.Expr {
	name := &ast.Ident{NamePos: expr.Pos(), Name: code(expr)}
	p.info.Uses[name] = v
	return name
}

func functionType(pos token.Pos, params []ast.Expr, results ...ast.Expr) *ast.FuncType {
	fields := func(list []ast.Expr) *ast.FieldList {
		return &ast.FieldList{List: mapped(list, func(t ast.Expr) *ast.Field { return &ast.Field{Type: t} })}
	}
	return &ast.FuncType{Func: pos, Params: fields(params), Results: fields(results)}
}
