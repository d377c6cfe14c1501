package flow

import (
	"cmp"
	"go/ast"
	"go/token"
	"go/types"
	"maps"
	"slices"
)

// A state is what the local variables can hold at one point in a function. Go code reuses err for
// one call after another, and this is what ties each use of it to the right calls. A nil state is
// a point that can't be reached.
type state struct {
	vars   map[*types.Var]ID
	notNil map[*types.Var]bool
	exits  []*exit // where a return from here can go
}

func newState() *state { return &state{vars: map[*types.Var]ID{}, notNil: map[*types.Var]bool{}} }

func (s *state) clone() *state {
	if s == nil {
		return nil
	}
	return &state{maps.Clone(s.vars), maps.Clone(s.notNil), s.exits}
}

// variables are sorted, so that the same source always gives the same graph.
func (s *state) variables() []*types.Var {
	return slices.SortedFunc(maps.Keys(s.vars), func(a, b *types.Var) int { return cmp.Compare(a.Pos(), b.Pos()) })
}

// merge returns the state where two paths meet.
func (r *reader) merge(a, b *state) *state {
	if a == nil || b == nil {
		return cmp.Or(a, b).clone()
	}
	merged := newState()
	merged.exits = joinExits(a.exits, b.exits)
	for _, v := range a.variables() {
		if other, ok := b.vars[v]; ok {
			merged.vars[v] = r.oneOf(a.vars[v], other)
			merged.notNil[v] = a.notNil[v] && b.notNil[v]
		}
	}
	return merged
}

// loopHead gives each variable a cell, and returns them for jumpBack to add to. So the body of a
// loop is only read once.
func (b *body) loopHead() *state {
	for _, v := range b.state.variables() {
		cell := b.newCell()
		b.include(cell, b.state.vars[v])
		b.state.vars[v] = cell
	}
	clear(b.state.notNil)
	return b.state.clone()
}

func (b *body) jumpBack(head *state) {
	if b.state != nil {
		for _, v := range head.variables() {
			b.include(head.vars[v], b.state.vars[v])
		}
	}
	b.state = nil
}

// local returns the local variable that an expression names, if its value is followed.
func (b *body) local(expr ast.Expr) *types.Var {
	if star, ok := ast.Unparen(expr).(*ast.StarExpr); ok && isErrorPointer(b.typeOf(star.X)) {
		expr = star.X
	}
	ident, _ := ast.Unparen(expr).(*ast.Ident)
	if ident == nil {
		return nil
	}
	v, _ := b.info.ObjectOf(ident).(*types.Var)
	if v == nil || isStorage(v) || !b.isFollowed(v.Type()) {
		return nil
	}
	return v
}

func (b *body) set(v *types.Var, value ID) {
	if !b.isFollowed(v.Type()) {
		return
	}
	b.store(v, value)
	if b.isCaptured(v) {
		b.noteWrite(v, value)
	}
	if !slices.Contains(b.locals, v) {
		b.locals = append(b.locals, v)
	}
	b.state.vars[v] = value
	delete(b.state.notNil, v)
}

func (b *body) get(v *types.Var) ID {
	value, isSet := b.state.vars[v]
	switch {
	case !isSet && b.isFollowed(v.Type()):
		value = b.cellOf(v) // It's captured.
	case b.isShared[v]:
		value = b.oneOf(value, b.writes[v])
	}
	if b.isOverwritten[v] {
		return b.overwritten(value, v.Type())
	}
	return value
}

// branch returns the states in which a condition is true and false. Only comparisons with nil
// tell it anything.
func (b *body) branch(condition ast.Expr) (ifTrue, ifFalse *state) {
	switch condition := ast.Unparen(condition).(type) {
	case *ast.UnaryExpr:
		if condition.Op == token.NOT {
			ifFalse, ifTrue = b.branch(condition.X)
			return ifTrue, ifFalse
		}
	case *ast.BinaryExpr:
		switch condition.Op {
		case token.LAND:
			b.state, ifFalse = b.branch(condition.X)
			both, onlyFirst := b.branch(condition.Y)
			return both, b.merge(ifFalse, onlyFirst)
		case token.LOR:
			ifTrue, b.state = b.branch(condition.X)
			onlySecond, neither := b.branch(condition.Y)
			return b.merge(ifTrue, onlySecond), neither
		case token.EQL, token.NEQ:
			b.visit(condition)
			equal, unequal := b.compare(condition.X, condition.Y)
			if condition.Op == token.EQL {
				return equal, unequal
			}
			return unequal, equal
		}
	}
	b.visit(condition)
	ifTrue, ifFalse = b.state.clone(), b.state.clone()
	b.splitPick(condition, ifTrue, ifFalse)
	return ifTrue, ifFalse
}

func (b *body) compare(x, y ast.Expr) (equal, unequal *state) {
	equal, unequal = b.state.clone(), b.state.clone()
	if b.isNil(x) {
		x, y = y, x
	}
	if v := b.local(x); v != nil && b.isNil(y) {
		equal.vars[v] = none
		unequal.notNil[v] = true
	}
	return equal, unequal
}
