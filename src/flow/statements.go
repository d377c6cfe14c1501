package flow

import (
	"go/ast"
	"go/token"
	"go/types"
)

// A body is a function whose statements are being read, in order.
type body struct {
	*reader
	*function
	state  *state
	jumps  jumps
	locals []*types.Var // those that have been set so far

	// A deferred literal is read as part of its function, but its returns don't set the results.
	isDeferred bool
}

func (r *reader) newBody(f *function) *body {
	return &body{
		reader: r, function: f, state: newState(),
		jumps: jumps{forward: map[string]*state{}, backward: map[string]*state{}},
	}
}

func (r *reader) readBody(f *function, block *ast.BlockStmt) *body {
	b := r.newBody(f)
	b.state.exits = []*exit{{f.results}}
	if receiver := f.signature.Recv(); f.receiver != none {
		b.set(receiver, f.receiver)
	} else if f.isErrorMethod && b.isList(receiver.Type()) {
		b.set(receiver, b.unknownWith(identOf(receiver), receiver.Type(), f.parameters))
	} else if receiver != nil {
		b.set(receiver, b.unknownVariable(receiver))
	}
	for i, v := range variablesOf(f.signature.Params()) {
		if f.parameters[i] != none {
			b.set(v, f.parameters[i])
		} else {
			b.set(v, b.unknownVariable(v))
		}
	}
	for _, v := range variablesOf(f.signature.Results()) {
		b.set(v, b.zero(v))
	}
	b.statement(block)
	b.leave()
	return b
}

func (b *body) statements(list []ast.Stmt) {
	for _, stmt := range list {
		b.statement(stmt)
		if call, ok := stmt.(*ast.ExprStmt); ok && b.neverReturns(call.X) {
			b.state = nil
		}
	}
}

func (b *body) statement(stmt ast.Stmt) {
	if labeled, ok := stmt.(*ast.LabeledStmt); ok {
		b.labeled(labeled)
		return
	}
	if b.state == nil || b.control(stmt, "") {
		return
	}
	switch stmt := stmt.(type) {
	case *ast.BlockStmt:
		b.statements(stmt.List)
	case *ast.AssignStmt:
		b.assignment(stmt)
	case *ast.DeclStmt:
		b.declaration(stmt.Decl)
	case *ast.ReturnStmt:
		b.returnStatement(stmt)
	case *ast.ExprStmt:
		b.visit(stmt.X)
	case *ast.GoStmt:
		b.visit(stmt.Call)
	case *ast.DeferStmt:
		b.deferStatement(stmt.Call)
	case *ast.SendStmt:
		b.send(stmt)
	}
}

func (b *body) assignment(stmt *ast.AssignStmt) {
	switch sum := (&ast.BinaryExpr{X: stmt.Lhs[0], Op: token.ADD, Y: stmt.Rhs[0]}); {
	case stmt.Tok == token.ASSIGN || stmt.Tok == token.DEFINE:
		b.assignAll(stmt.Lhs, stmt.Rhs)
	case stmt.Tok == token.ADD_ASSIGN && b.isConcatenation(sum):
		b.noteEarlierText(sum.X, sum)
		b.assign(sum.X, b.value(sum))
	default:
		b.visit(sum.Y)
		b.assign(sum.X, b.unknown(sum.X))
	}
}

func (b *body) assignAll(targets, exprs []ast.Expr) {
	for i, expr := range exprs[:min(len(targets), len(exprs))] {
		b.noteEarlierText(targets[i], expr)
	}
	for i, value := range b.values(exprs, mapped(targets, b.typeOf)) {
		b.assign(targets[i], value)
		if i < len(exprs) {
			b.noteEntry(targets[i], exprs[i], value)
		}
	}
	b.keepPick(targets, exprs)
}

func (b *body) assign(target ast.Expr, value ID) {
	if v := b.local(target); v != nil {
		b.set(v, value)
	} else if v := b.storageOf(target); v != nil {
		b.reassign(v, value)
		b.assignText(target, value)
	} else if index, ok := ast.Unparen(target).(*ast.IndexExpr); ok && b.isCollection(b.typeOf(index.X).Underlying()) {
		b.mutate(b.inside(index.X), value)
	} else if ok && b.fateOf[index.X].has(edited) {
		b.visit(index.X)
	} else if star, ok := ast.Unparen(target).(*ast.StarExpr); ok && b.isCarrier(b.typeOf(star.X)) {
		b.mutate(star.X, value)
	} else if ok && b.isList(b.typeOf(star.X)) {
		t := b.typeOf(star.X)
		b.fillList(star.X, b.value(star.X), t, b.contentsOf(target, value, t))
	}
}

func (b *body) declaration(decl ast.Decl) {
	for _, spec := range varSpecs(decl) {
		if len(spec.Values) > 0 {
			b.assignAll(mapped(spec.Names, func(name *ast.Ident) ast.Expr { return name }), spec.Values)
			continue
		}
		for _, name := range spec.Names {
			if v := b.local(name); v != nil {
				b.set(v, b.zero(v))
				if _, isPointer := spec.Type.(*ast.StarExpr); isPointer && isUnknown(v.Type()) {
					b.isLibraryPointer[v] = true
				}
			}
		}
	}
}

func (b *body) zero(v *types.Var) ID {
	switch {
	case isString(v.Type()):
		return b.text("")
	case isUnknown(v.Type()) || isErrorByValue(v.Type()):
		return b.placeholder(b.fresh(identOf(v), v.Type()))
	}
	return none
}

func (b *body) returnStatement(stmt *ast.ReturnStmt) {
	results := variablesOf(b.signature.Results())
	if len(stmt.Results) > 0 && len(results) > 0 && !b.isDeferred {
		for i, value := range b.values(stmt.Results, mapped(results, (*types.Var).Type)) {
			if b.isErrorMethod {
				value = b.add(Joined{b.named(stmt.Results[0], value)})
			}
			b.set(results[i], value)
		}
	}
	b.leave()
}

func (b *body) neverReturns(expr ast.Expr) bool {
	call, ok := ast.Unparen(expr).(*ast.CallExpr)
	if !ok {
		return false
	}
	switch b.libraryName(call.Fun) {
	case "os.Exit", "log.Fatal", "log.Fatalf", "log.Fatalln":
		return true
	}
	// An error that a logger's Fatal has stopped at mustn't get to a later logging call. Loggers are only told apart
	// if logs are read, so in the first reading, an error does go on past one.
	return b.objectOf(call.Fun) == types.Universe.Lookup("panic") || b.isFatal(call)
}
