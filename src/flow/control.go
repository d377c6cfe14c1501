package flow

import (
	"go/ast"
	"go/token"
	"go/types"
	"slices"
)

// jumps has the states that break, continue, goto and fallthrough have carried away.
type jumps struct {
	enclosing []*breakable
	forward   map[string]*state // at each goto whose label is still to come
	backward  map[string]*state // the loop head at each label that has been passed
	fallen    *state
}

// A breakable is a for, a switch or a select.
type breakable struct {
	label             string
	isLoop            bool
	broken, continued *state
}

// control reads a statement that branches or jumps, and returns false for any other.
func (b *body) control(stmt ast.Stmt, label string) bool {
	switch stmt := stmt.(type) {
	case *ast.IfStmt:
		b.statement(stmt.Init)
		var otherwise *state
		b.state, otherwise = b.branch(stmt.Cond)
		b.statement(stmt.Body)
		then := b.state
		b.state = otherwise
		b.statement(stmt.Else)
		b.state = b.merge(then, b.state)
	case *ast.ForStmt:
		b.statement(stmt.Init)
		b.loop(label, stmt.Body, stmt.Post, func() (done *state) {
			if stmt.Cond != nil {
				b.state, done = b.branch(stmt.Cond)
			}
			return done
		})
	case *ast.RangeStmt:
		b.rangeLoop(stmt, label)
	case *ast.SwitchStmt:
		b.statement(stmt.Init)
		b.valueSwitch(stmt, label)
	case *ast.TypeSwitchStmt:
		b.statement(stmt.Init)
		b.typeSwitch(stmt, label)
	case *ast.SelectStmt:
		b.selectStatement(stmt, label)
	case *ast.BranchStmt:
		b.jump(stmt)
	default:
		return false
	}
	return true
}

// within reads the inside of a breakable statement, and then goes on from wherever that's left.
func (b *body) within(label string, isLoop bool, read func(*breakable)) {
	statement := &breakable{label: label, isLoop: isLoop}
	b.jumps.enclosing = append(b.jumps.enclosing, statement)
	read(statement)
	b.jumps.enclosing = b.jumps.enclosing[:len(b.jumps.enclosing)-1]
	b.state = statement.broken
}

// loop calls begin at the start of an iteration. That returns the state if the loop ends there.
func (b *body) loop(label string, block *ast.BlockStmt, post ast.Stmt, begin func() *state) {
	b.within(label, true, func(loop *breakable) {
		head := b.loopHead()
		loop.broken = begin()
		b.statement(block)
		b.state = b.merge(b.state, loop.continued)
		b.statement(post)
		if b.state != nil && loop.broken != nil {
			loop.broken.exits = joinExits(loop.broken.exits, b.state.exits) // The body may defer a call.
		}
		b.jumpBack(head)
	})
}

func (b *body) rangeLoop(stmt *ast.RangeStmt, label string) {
	values := b.rangeValues(stmt)
	b.loop(label, stmt.Body, nil, func() *state {
		done := b.state.clone()
		for i, target := range []ast.Expr{stmt.Key, stmt.Value} {
			if target != nil {
				b.assign(target, values[i])
			}
		}
		return done
	})
}

// rangeValues returns what a loop gives each of its two variables.
func (b *body) rangeValues(stmt *ast.RangeStmt) []ID {
	t := b.typeOf(stmt.X).Underlying()
	if b.isCarrier(t) && len(iteratedBy(t)) > 0 {
		return b.iterate(stmt)
	}
	element, elementName := b.element(stmt.X, elementType(t)), stmt.Value
	if isChannel(t) {
		elementName = stmt.Key
	}
	return mapped([]ast.Expr{stmt.Key, stmt.Value}, func(target ast.Expr) ID {
		switch {
		case target == nil:
			return none
		case target == elementName && b.isCollection(t):
			return element
		}
		return b.unknown(target)
	})
}

func (b *body) clause(statement *breakable, entry *state, list []ast.Stmt) {
	b.state = entry
	b.statements(list)
	statement.broken = b.merge(statement.broken, b.state)
}

func (b *body) valueSwitch(stmt *ast.SwitchStmt, label string) {
	if stmt.Tag != nil {
		b.visit(stmt.Tag)
	}
	// Every case is tried before the default is taken, wherever that stands.
	entries := make([]*state, len(stmt.Body.List))
	for i, clause := range stmt.Body.List {
		for _, expr := range clause.(*ast.CaseClause).List {
			var matched *state
			if stmt.Tag == nil {
				matched, b.state = b.branch(expr)
			} else {
				b.visit(expr)
				matched, b.state = b.compare(stmt.Tag, expr)
			}
			entries[i] = b.merge(entries[i], matched)
		}
	}
	b.within(label, false, func(statement *breakable) {
		if i := slices.IndexFunc(stmt.Body.List, isDefault); i >= 0 {
			entries[i] = b.state
		} else {
			statement.broken = b.state
		}
		for i, clause := range stmt.Body.List {
			entry := b.merge(entries[i], b.jumps.fallen)
			b.jumps.fallen = nil
			b.clause(statement, entry, clause.(*ast.CaseClause).Body)
		}
	})
}

func isDefault(clause ast.Stmt) bool { return clause.(*ast.CaseClause).List == nil }

func (b *body) typeSwitch(stmt *ast.TypeSwitchStmt, label string) {
	var assertion ast.Expr
	switch guard := stmt.Assign.(type) {
	case *ast.AssignStmt:
		assertion = guard.Rhs[0]
	case *ast.ExprStmt:
		assertion = guard.X
	}
	subject := assertion.(*ast.TypeAssertExpr).X
	value, before := b.value(subject), b.state
	b.within(label, false, func(statement *breakable) {
		if !slices.ContainsFunc(stmt.Body.List, isDefault) {
			statement.broken = before
		}
		for _, clause := range stmt.Body.List {
			b.state = before.clone()
			if v, ok := b.info.Implicits[clause].(*types.Var); ok {
				b.set(v, b.asType(subject, value, v.Type()))
			}
			b.clause(statement, b.state, clause.(*ast.CaseClause).Body)
		}
	})
}

func (b *body) selectStatement(stmt *ast.SelectStmt, label string) {
	before := b.state
	b.within(label, false, func(statement *breakable) {
		for _, clause := range stmt.Body.List {
			clause := clause.(*ast.CommClause)
			b.clause(statement, before.clone(), append([]ast.Stmt{clause.Comm}, clause.Body...))
		}
	})
}

func (b *body) labeled(stmt *ast.LabeledStmt) {
	label := stmt.Label.Name
	b.state = b.merge(b.state, b.jumps.forward[label])
	if b.state == nil {
		// Only a goto further down can get here, and it brings all that the variables hold.
		b.state = b.emptyState()
	}
	b.jumps.backward[label] = b.loopHead()
	if !b.control(stmt.Stmt, label) {
		b.statement(stmt.Stmt)
	}
}

func (b *body) emptyState() *state {
	empty := newState()
	empty.exits = []*exit{{b.results}}
	for _, v := range b.locals {
		empty.vars[v] = none
	}
	return empty
}

func (b *body) jump(stmt *ast.BranchStmt) {
	switch {
	case stmt.Tok == token.FALLTHROUGH:
		b.jumps.fallen = b.state
	case stmt.Tok == token.GOTO && stmt.Label != nil:
		if head, ok := b.jumps.backward[stmt.Label.Name]; ok {
			b.jumpBack(head)
		} else {
			b.jumps.forward[stmt.Label.Name] = b.merge(b.jumps.forward[stmt.Label.Name], b.state)
		}
	default:
		for _, target := range slices.Backward(b.jumps.enclosing) {
			if stmt.Label != nil && stmt.Label.Name != target.label {
				continue
			}
			if stmt.Tok == token.BREAK {
				target.broken = b.merge(target.broken, b.state)
				break
			}
			if target.isLoop {
				target.continued = b.merge(target.continued, b.state)
				break
			}
		}
	}
	b.state = nil
}
