package flow

import (
	"go/ast"
	"go/token"
	"go/types"
)

// none is the value of nil, and of anything that can't be part of a message.
const none ID = 0

func (r *reader) add(value Value) ID {
	r.graph.Values = append(r.graph.Values, value)
	return len(r.graph.Values) - 1
}

// newCell returns a value that's empty at first, to which include adds whatever it may hold.
func (r *reader) newCell() ID { return r.add(OneOf{}) }

func (r *reader) include(cell, value ID) {
	if value != none && value != cell {
		r.graph.Values[cell] = append(r.graph.Values[cell].(OneOf), value)
	}
}

// orElse returns what a cell holds once calls have been linked, or another value if that's nothing.
func (r *reader) orElse(cell ID, otherwise func() ID) ID {
	either := r.add(OneOf{cell})
	r.onceLinked.do(func() {
		if r.isEmpty(cell) {
			r.include(either, otherwise())
		}
	})
	return either
}

func (r *reader) isEmpty(cell ID) bool {
	for _, id := range r.graph.Values[cell].(OneOf) {
		if _, isChoice := r.graph.Values[id].(OneOf); !isChoice {
			return false
		}
	}
	return len(r.choices(cell)) == 0
}

func (r *reader) oneOf(a, b ID) ID {
	if a == none || a == b {
		return b
	}
	if b == none {
		return a
	}
	return r.add(OneOf{a, b})
}

func (r *reader) text(s string) ID { return r.add(Text(validText(s))) }

func (b *body) site(pos token.Pos) int {
	position := b.fset.PositionFor(pos, false)
	b.graph.Sites = append(b.graph.Sites, Site{b.name, position.Filename, position.Line, position.Column})
	return len(b.graph.Sites) - 1
}

// unknown returns the value of an expression that can't be followed.
func (b *body) unknown(expr ast.Expr) ID { return b.unknownOf(expr, b.typeOf(expr)) }

// unknownOf returns a value of type t that comes out of an expression, such as one of its results.
func (b *body) unknownOf(expr ast.Expr, t types.Type) ID {
	if !b.isFollowed(t) {
		return none
	}
	if b.isList(t) {
		return b.unknownWith(expr, t, []ID{b.newContainer(t, b.blank(expr.Pos(), code(expr)))})
	}
	return b.unknownWith(expr, t, nil)
}

// unknownWith is unknownOf for an error that has these values for its Error method's parameters.
func (b *body) unknownWith(expr ast.Expr, t types.Type, arguments []ID) ID {
	if text := b.errorText(expr, t, arguments); text != none {
		return b.typed(expr, t, b.add(Unknown{b.site(expr.Pos()), code(expr), text}), arguments)
	}
	return b.blank(expr.Pos(), code(expr))
}

func (b *body) blank(pos token.Pos, name string) ID { return b.add(Unknown{b.site(pos), name, none}) }

// fresh is unknownOf for an expression that makes its value, such as a constant or a conversion.
func (b *body) fresh(expr ast.Expr, t types.Type) ID {
	if b.isList(t) {
		return b.newList(expr, t, none, none)
	}
	if value, ok := b.emptyError(expr, t); ok {
		return value
	}
	return b.unknownOf(expr, t)
}

func (b *body) unknownVariable(v *types.Var) ID { return b.unknownOf(identOf(v), v.Type()) }
