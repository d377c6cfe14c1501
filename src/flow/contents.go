package flow

import (
	"go/ast"
	"go/types"
)

// An error whose type is a collection or a function stands for its own text, like any other. It's read
// as if it were a struct, with one field for its contents.

// contentsField returns that field, or nil for any other type.
func (r *reader) contentsField(t types.Type) *types.Var {
	named := namedOf(t)
	if named == nil || types.IsInterface(named) || !r.isCarrier(named.Underlying()) || !isError(t) {
		return nil
	}
	if r.contentsFields[named] == nil {
		r.contentsFields[named] = types.NewField(named.Obj().Pos(), named.Obj().Pkg(), "", named.Underlying(), false)
	}
	return r.contentsFields[named]
}

// inside is given an expression that's used as a collection or a function. It returns one for the
// contents if that's such an error, and otherwise the same one.
func (b *body) inside(expr ast.Expr) ast.Expr {
	field := b.contentsField(b.typeOf(expr))
	if field == nil {
		return expr
	}
	b.visit(expr)
	return b.standIn(expr, field)
}

// standIn returns a name for a variable or a field, which is shown as this expression.
func (p *program) standIn(expr ast.Expr, v *types.Var) ast.Expr {
	name := &ast.Ident{NamePos: expr.Pos(), Name: code(expr)}
	p.info.Uses[name] = v
	return name
}

// reshaped returns a value that changes its type, if that makes an error or takes out its contents.
func (b *body) reshaped(expr ast.Expr, value ID, from, to types.Type) ID {
	isConcrete := func(t types.Type) bool { return !types.IsInterface(t) && !isUnknown(t) }
	if !isConcrete(from) || isString(from) || b.isNil(expr) || namedOf(from) != nil && namedOf(from) == namedOf(to) {
		return value
	}
	if !isConcrete(to) {
		if (isError(to) || isUnknown(to)) && !isError(from) && embedsLibrary(from) {
			return b.blank(expr.Pos(), code(expr)) // Its Error method is the library's.
		}
		return value
	}
	if field := b.contentsField(from); field != nil {
		value = b.value(b.standIn(expr, field))
	}
	if field := b.contentsField(to); field != nil {
		b.store(field, value)
	}
	if isError(to) {
		return b.fresh(expr, to)
	}
	return value
}

// fillLiteral gives an error that's a literal its elements. If it has an Unwrap method, and no statement
// sets an element, then those are all that it wraps.
func (b *body) fillLiteral(literal ID, t types.Type, elements ID) {
	field := b.contentsField(t)
	if field == nil || elements == none {
		return
	}
	b.store(field, elements)
	b.lastly = append(b.lastly, func() {
		if _, isReassigned := b.reassignments[field]; !isReassigned && hasMethod(t, "Unwrap") {
			list := b.graph.Values[literal].(Typed)
			list.Wrapped = elements
			b.graph.Values[literal] = list
		}
	})
}

// mayFill is told of a place that's about to be used by its address. An error there needn't stay nil.
func (b *body) mayFill(place ast.Expr) {
	if v := b.local(place); v != nil && isErrorByValue(v.Type()) && b.get(v) == none {
		b.set(v, b.fresh(place, v.Type()))
	}
}
