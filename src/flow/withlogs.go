package flow

import (
	"go/ast"
	"go/types"
	"slices"
)

// With --log, the service is read a second time, with readsLogs set. That reading follows more, so that it can tell
// what gets to each logging call. The first one finds the chains of returned errors, which mustn't depend on any of
// that, and it saves the time. Every difference between the two starts in this file.

// prepareForLogs runs before anything is declared, since a list of a log's fields is then a carrier.
func (r *reader) prepareForLogs() {
	if r.readsLogs {
		r.findLoggers()
	}
}

// loggerCalled returns the logger or the package whose method or function a call may run. In the first reading
// there's none, so a logger's call is like any other library's.
func (r *reader) loggerCalled(call *ast.CallExpr) logger {
	if !r.readsLogs {
		return noLogger
	}
	return r.loggerBehind(call)
}

// isFollowedForLogs reports whether a parameter that has no part in its function's errors may have one in a log line.
func (r *reader) isFollowedForLogs(v *types.Var) bool {
	return r.readsLogs && (isString(v.Type()) || isUnknown(v.Type()) && r.declaredLogger(v) > noLogger)
}

// mayLogForCaller reports whether a function value is followed because it takes a message, and returns nothing.
func (r *reader) mayLogForCaller(signature *types.Signature) bool {
	return r.readsLogs && signature.Results().Len() == 0 &&
		slices.ContainsFunc(variablesOf(signature.Params()), func(v *types.Var) bool {
			return isString(v.Type()) || isArgumentList(v.Type())
		})
}

// declareUses lets the calls of a function be followed to what it logs.
func (r *reader) declareUses(f *function) {
	if !r.readsLogs {
		return
	}
	f.uses = r.newCell()
	r.onceLinked.do(func() {
		b, declared := r.newBody(f), &r.graph.Functions[f.id]
		blanks := mapped(variablesOf(f.signature.Params()), b.unknownVariable)
		declared.OutsideCall = b.add(Call{Site: b.site(f.syntax.Pos()), Target: b.add(FunctionValue(f.id)), Arguments: blanks})
		declared.IsLent = r.isLent[f.id]
	})
}

// useCall returns a value for a call itself, by which a logging helper's callers are found, or else none.
func (b *body) useCall(call *link) ID {
	if !b.readsLogs {
		return none
	}
	return b.use(b.add(Call{Site: call.site, Target: call.target, Arguments: call.arguments}))
}

// spreadOperands returns the text of fmt.Sprint(args...), as a logging helper makes it. In an error, that's a blank.
func (b *body) spreadOperands(list ast.Expr, isLine bool) (ID, bool) {
	if !b.readsLogs {
		return none, false
	}
	return b.add(Operands{Arguments: b.value(list), IsLine: isLine}), true
}

// logFieldsLiteral returns the value of a literal that may be a log's fields, such as a logrus.Fields or a slog.Attr.
func (b *body) logFieldsLiteral(literal *ast.CompositeLit) (ID, bool) {
	if !b.readsLogs {
		return none, false
	}
	if b.isFieldMap(literal) {
		return b.oneOf(b.unknown(literal), b.fieldMap(literal)), true
	}
	if field, ok := b.attr(literal); ok {
		return b.oneOf(b.unknown(literal), field), true
	}
	return none, false
}

// noteEntry is told of each assignment, since it may be `fields["error"] = err`.
func (b *body) noteEntry(target, value ast.Expr, valueID ID) {
	index, ok := target.(*ast.IndexExpr)
	if !ok || !b.readsLogs {
		return
	}
	if v := b.local(index.X); v != nil && b.loggerOf(index.X) == logrusLogger {
		b.set(v, b.withEntry(b.get(v), index.Index, value, valueID))
	}
}

// isReadAtDefer reports whether a deferred call that mentions a result is read where it stands, and not at the
// returns. Go evaluates the arguments at the defer, so `defer log.Print(err)` can't log an error that's returned
// later. The first reading is looser, and lets every such call see the returned error.
func (b *body) isReadAtDefer(call *ast.CallExpr) bool { return b.readsLogs && b.onlyCopies(call) }
