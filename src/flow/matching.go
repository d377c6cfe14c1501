package flow

import (
	"go/types"
	"slices"
)

// A match has what each type parameter must stand for, if a type is to have an interface's methods.
type match map[typeVariable]sided

// A generic type may be matched with an interface that's written with its own type parameters. So each has a
// side, which is 0 for the interface that's called, 1 for a type in that, and 2 for a type in one that it embeds.
type typeVariable struct {
	parameter *types.TypeParam
	side      int
}

type sided struct {
	shape
	side int
}

// unify reports whether two types can be the same, and adds what that takes to the match.
func (m match) unify(a, b sided) bool {
	a, b = m.resolved(a), m.resolved(b)
	x, isVariable := a.variable()
	y, isOtherVariable := b.variable()
	switch {
	case a.head == nil || b.head == nil || isVariable && x == y:
		return true
	case isVariable:
		return m.bind(x, b)
	case isOtherVariable:
		return m.bind(y, a)
	}
	return a.head == b.head && slices.EqualFunc(a.parts, b.parts, func(p, q shape) bool {
		return m.unify(sided{p, a.side}, sided{q, b.side})
	})
}

func (s sided) variable() (typeVariable, bool) {
	parameter, ok := s.head.(*types.TypeParam)
	return typeVariable{parameter, s.side}, ok
}

func (m match) resolved(s sided) sided {
	v, _ := s.variable()
	if bound, ok := m[v]; ok {
		return m.resolved(bound)
	}
	return s
}

func (m match) bind(v typeVariable, to sided) bool {
	if m.occursIn(v, to) {
		return false
	}
	m[v] = to
	return true
}

func (m match) occursIn(v typeVariable, s sided) bool {
	s = m.resolved(s)
	other, _ := s.variable()
	return other == v || slices.ContainsFunc(s.parts, func(part shape) bool { return m.occursIn(v, sided{part, s.side}) })
}

// isWithinConstraints reports whether each type parameter may stand for what it has been matched with.
func (r *reader) isWithinConstraints(m match) bool {
	for v, bound := range m {
		bound = m.resolved(bound)
		if _, isVariable := bound.variable(); !isVariable && bound.head != nil && !r.allows(v.parameter.Constraint(), bound.shape) {
			return false
		}
	}
	return true
}

// allows only looks at the names of a constraint's methods, and at the heads of the types that it lists.
// types.Satisfies would take one that lists a library's types for one that lists none.
func (r *reader) allows(constraint types.Type, s shape) bool {
	switch listed := constraint.Underlying().(type) {
	case *types.Interface:
		if r.isOpen[constraint] {
			return true
		}
		r.isOpen[constraint] = true
		defer delete(r.isOpen, constraint)
		for i := range listed.NumMethods() {
			if !s.mayHave(listed.Method(i)) {
				return false
			}
		}
		for i := range listed.NumEmbeddeds() {
			if !r.allows(listed.EmbeddedType(i), s) {
				return false
			}
		}
		return true
	case *types.Union:
		for i := range listed.Len() {
			if term := listed.Term(i); r.allows(term.Type(), s) || term.Tilde() && r.allows(term.Type(), r.underlying(s)) {
				return true
			}
		}
		return false
	}
	return isUnknown(constraint) || s.head == nil || s.head == r.shapeOf(constraint, nil).head
}

// A library's type may have any method, and so may one that embeds it.
func (s shape) mayHave(wanted *types.Func) bool {
	if s.of == nil || isUnknown(s.of) || embedsLibrary(s.of) || types.IsInterface(s.of) {
		return true
	}
	method, _ := findMethod(s.of, wanted.Pkg(), wanted.Name())
	return method != nil
}

// A library's type may be anything underneath.
func (r *reader) underlying(s shape) shape {
	if s.of == nil {
		return shape{}
	}
	return r.shapeOf(s.of.Underlying(), nil)
}
