package flow

import (
	"go/ast"
	"go/types"
	"slices"
)

// errorFields follows the text that a function assigns to a field of an error that it has made itself, as
// in `e := new(E); e.Msg = m`. What's assigned anywhere else is only a blank.
type errorFields struct {
	makings     map[ID]making
	earlierText map[ast.Expr]ID // what each e.Msg had before the statement that both reads and assigns it
}

func newErrorFields() errorFields {
	return errorFields{
		makings:     map[ID]making{},
		earlierText: map[ast.Expr]ID{},
	}
}

// A making is one place that makes an error. It has a cell for each field that's followed from there.
type making struct {
	maker  ast.Decl
	fields map[*types.Var]ID
}

// emptyError is newError for one whose fields aren't known, though its maker may go on to assign their text.
func (b *body) emptyError(expr ast.Expr, t types.Type) (ID, bool) {
	method := b.errorMethod(t)
	if method == nil {
		return none, false
	}
	cells, arguments := map[*types.Var]ID{}, []ID{}
	for i, field := range fieldsOf(method.signature.Recv().Type()) {
		if parameter, ok := b.graph.Values[method.parameters[i]].(Parameter); ok && !parameter.IsString {
			arguments = append(arguments, b.detach(parameter.Fallback))
		} else {
			cells[field] = b.newCell()
			arguments = append(arguments, cells[field])
		}
	}
	value := b.typed(expr, t, b.add(Made{b.site(expr.Pos()), b.errorText(expr, t, arguments), none}), nil)
	b.makings[value] = making{b.topLevel, cells}
	return value, true
}

// assignText is told of each assignment to a field.
func (b *body) assignText(target ast.Expr, value ID) {
	b.eachTextCell(target, func(cell ID) {
		b.include(cell, value)
		b.include(cell, b.add(AnyText{}))
	})
}

// noteEarlierText is told of a statement's target, and of an expression that may build on it.
func (b *body) noteEarlierText(target, built ast.Expr) {
	if !b.isErrorsText(target) {
		return
	}
	earlier := b.newCell()
	ast.Inspect(built, func(node ast.Node) bool {
		if read, ok := node.(*ast.SelectorExpr); ok && code(read) == code(target) {
			b.earlierText[read] = earlier
		}
		return true
	})
	// The cell itself would also have what's assigned later, and so make a loop.
	b.eachTextCell(target, func(cell ID) { b.include(earlier, b.add(slices.Clone(b.graph.Values[cell].(OneOf)))) })
}

// isErrorsText reports whether an expression is a string that's a field of an error.
func (p *program) isErrorsText(expr ast.Expr) bool {
	selector, ok := ast.Unparen(expr).(*ast.SelectorExpr)
	return ok && isString(p.typeOf(expr)) && isError(p.typeOf(selector.X))
}

// eachTextCell visits a target's cell in each error that this function makes and that it may be a field of.
// That waits until every value is known, and then goes in the order of the statements.
func (b *body) eachTextCell(target ast.Expr, visit func(cell ID)) {
	if b.isErrorsText(target) {
		root, path := b.pathTo(target)
		maker := b.topLevel
		b.onceComplete.do(func() { b.eachCellAt(maker, root, path, visit) })
	}
}

// pathTo returns what the outermost error around a place may be, and the fields that lead from there.
func (b *body) pathTo(place ast.Expr) (root ID, path []*types.Var) {
	if v := b.local(place); v != nil {
		return b.get(v), nil
	}
	switch place := ast.Unparen(place).(type) {
	case *ast.StarExpr:
		return b.pathTo(place.X)
	case *ast.IndexExpr:
		return b.pathTo(place.X)
	case *ast.TypeAssertExpr:
		return b.pathTo(place.X)
	case *ast.SelectorExpr:
		if selection := b.info.Selections[place]; selection != nil && selection.Kind() == types.FieldVal && isError(selection.Recv()) {
			root, path = b.pathTo(place.X)
			for i := range selection.Index() {
				path = append(path, embeddedField(selection.Recv(), selection.Index()[:i+1]).Origin())
			}
			return root, path
		}
	}
	if v := b.storageOf(place); v != nil {
		return b.cellOf(v), nil
	}
	return none, nil
}

func (r *reader) eachCellAt(maker ast.Decl, value ID, path []*types.Var, visit func(cell ID)) {
	r.walk(value, func(id ID) bool {
		made, isMade := r.makings[id]
		// An empty error only has the fields of the embedded one whose Error method it uses.
		at := slices.IndexFunc(path, func(field *types.Var) bool { return made.fields[field] != none || !field.Embedded() })
		switch {
		case !isMade:
			_, isCall := r.graph.Values[id].(Call)
			_, isParameter := r.graph.Values[id].(Parameter)
			return !isCall && !isParameter
		case made.maker != maker || at < 0 || made.fields[path[at]] == none:
		case at == len(path)-1:
			visit(made.fields[path[at]])
		default:
			r.eachCellAt(maker, made.fields[path[at]], path[at+1:], visit)
		}
		return false
	})
}
