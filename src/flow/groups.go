package flow

import (
	"go/ast"
	"go/types"
	"slices"
)

const errgroup = "golang.org/x/sync/errgroup."

// group returns the variable that one of these methods is called on, if it may be an errgroup.Group,
// or else nil.
func (b *body) group(call *ast.CallExpr, methods ...string) *types.Var {
	selector, ok := ast.Unparen(call.Fun).(*ast.SelectorExpr)
	if !ok || !slices.Contains(methods, selector.Sel.Name) || !isUnknown(b.typeOf(selector.X)) {
		return nil
	}
	v, _ := b.objectOf(selector.X).(*types.Var)
	return v
}

func (b *body) groupGo(call *ast.CallExpr) bool {
	group := b.group(call, "Go", "TryGo")
	if group != nil {
		task := b.callbackError(call, call.Args[0], b.value(call.Args[0]))
		b.tasks[group] = append(b.tasks[group], task)
	}
	return group != nil
}

// groupWait returns the error of any of the group's tasks, or a blank for those it may get elsewhere.
func (b *body) groupWait(call *ast.CallExpr) (ID, bool) {
	group := b.group(call, "Wait")
	if group == nil {
		return none, false
	}
	cell, declaration := b.newCell(), b.topLevel
	b.onceLinked.do(func() {
		for _, task := range b.tasks[group] {
			b.include(cell, task)
		}
		if len(b.tasks[group]) == 0 || isStorage(group) || !b.isPrivateGroup(group, declaration) {
			b.include(cell, b.unknown(call))
		}
	})
	return cell, true
}

// isPrivateGroup reports whether a local variable only holds new errgroups, and is only used to call
// their methods. Otherwise a group may have another name, by which it's given more tasks.
func (p *program) isPrivateGroup(group *types.Var, declaration ast.Node) bool {
	isPrivate, isHarmless := true, map[ast.Expr]bool{}
	ast.Inspect(declaration, func(node ast.Node) bool {
		switch node := node.(type) {
		case *ast.CallExpr:
			if selector, ok := node.Fun.(*ast.SelectorExpr); ok {
				isHarmless[selector.X] = true
			}
		case *ast.AssignStmt:
			for i, value := range node.Rhs[:min(len(node.Lhs), len(node.Rhs))] {
				isHarmless[node.Lhs[i]] = p.isNewGroup(value)
			}
		case *ast.ValueSpec:
			for i, name := range node.Names {
				isHarmless[name] = len(node.Values) == 0 && p.isGroupType(node.Type) ||
					i < len(node.Values) && p.isNewGroup(node.Values[i])
			}
		case *ast.Ident:
			isPrivate = isPrivate && (isHarmless[node] || p.info.ObjectOf(node) != group)
		}
		return isPrivate
	})
	return isPrivate
}

func (p *program) isNewGroup(expr ast.Expr) bool {
	switch expr := ast.Unparen(expr).(type) {
	case *ast.CompositeLit:
		return p.isGroupType(expr.Type)
	case *ast.UnaryExpr:
		return p.isNewGroup(expr.X)
	case *ast.CallExpr:
		return p.objectOf(expr.Fun) == types.Universe.Lookup("new") && slices.ContainsFunc(expr.Args, p.isGroupType) ||
			p.libraryName(expr.Fun) == errgroup+"WithContext"
	}
	return false
}

func (p *program) isGroupType(t ast.Expr) bool {
	if pointer, ok := t.(*ast.StarExpr); ok {
		t = pointer.X
	}
	return p.libraryName(t) == errgroup+"Group"
}
