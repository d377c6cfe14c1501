package flow

import (
	"go/ast"
	"go/types"
)

// iterators follows what a function passes to a parameter such as yield. Those values work like more
// results, and a loop over the function is a call that gets them.
type iterators struct {
	yields  map[ID][]ID // the results for each such parameter
	yielded []yielding
}

func newIterators() iterators { return iterators{yields: map[ID][]ID{}} }

// A yielding passes values to whichever parameter `to` holds.
type yielding struct {
	to     ID
	values []ID
}

// yieldedBy returns the types that a function such as yield takes, and nil for any other type.
func yieldedBy(t types.Type) []types.Type {
	signature, ok := t.Underlying().(*types.Signature)
	if !ok || signature.Results().Len() != 1 || !hasInfo(signature.Results().At(0).Type(), types.IsBoolean) {
		return nil
	}
	return mapped(variablesOf(signature.Params()), (*types.Var).Type)
}

// iteratedBy returns the types that a loop over an iterator gets, and nil for any other type.
func iteratedBy(t types.Type) []types.Type {
	signature, ok := t.Underlying().(*types.Signature)
	if !ok || signature.Params().Len() != 1 || signature.Results().Len() != 0 {
		return nil
	}
	return yieldedBy(signature.Params().At(0).Type())
}

// declareYields adds those results to f, and returns the ones that are errors.
func (r *reader) declareYields(f *function) (errors []ID) {
	for i, parameter := range f.parameters {
		for _, t := range yieldedBy(f.signature.Params().At(i).Type()) {
			cell := r.newCell()
			f.results = append(f.results, cell)
			if parameter != none {
				r.yields[parameter] = append(r.yields[parameter], cell)
			}
			if isError(t) {
				errors = append(errors, cell)
			}
		}
	}
	return errors
}

// iterate returns what a loop over an iterator gives each of its variables.
func (b *body) iterate(stmt *ast.RangeStmt) []ID {
	iterator, values := b.value(b.inside(stmt.X)), make([]ID, 2)
	yielded := iteratedBy(b.typeOf(stmt.X))
	for i, v := range []ast.Expr{stmt.Key, stmt.Value} {
		if v != nil && i < len(yielded) {
			values[i] = b.result(v, yielded[i], Call{Site: b.site(v.Pos()), Name: code(v), Target: iterator, Result: i})
		}
	}
	return values
}

// noteYields is told of each call in the service. It may be to yield, or pass yield on.
func (b *body) noteYields(call *ast.CallExpr, target ID, arguments []ID) {
	t := b.typeOf(call.Fun)
	if !b.isCarrier(t) {
		return
	}
	if len(yieldedBy(t)) > 0 {
		b.yielded = append(b.yielded, yielding{target, arguments})
	}
	signature, ok := t.Underlying().(*types.Signature)
	if !ok {
		return
	}
	result, params := len(outputsOf(signature)), variablesOf(signature.Params())
	if b.isMethodExpression(call.Fun) && len(params) > 0 {
		params = params[1:]
	}
	for i, parameter := range params[:min(len(params), len(arguments))] {
		var values []ID
		for _, t := range yieldedBy(parameter.Type()) {
			values = append(values, b.result(call, t, b.callStep(call, target, arguments, result)))
			result++
		}
		if len(values) > 0 {
			b.yielded = append(b.yielded, yielding{arguments[i], values})
			b.bindLoopBody(call, values)
		}
	}
}

// bindLoopBody treats a literal that's passed straight to an iterator as the body of a loop over it.
func (b *body) bindLoopBody(call *ast.CallExpr, values []ID) {
	literal, ok := ast.Unparen(call.Args[0]).(*ast.FuncLit)
	if !ok || b.literals[literal] == nil || len(iteratedBy(b.typeOf(call.Fun))) == 0 {
		return
	}
	parameters := b.literals[literal].parameters
	for i, id := range parameters[:min(len(parameters), len(values))] {
		if parameter, ok := b.graph.Values[id].(Parameter); ok && !parameter.IsString {
			b.graph.Values[id] = OneOf{values[i]}
		}
	}
}

// traceYields adds what's yielded to the results of the function whose parameter it's passed to.
func (r *reader) traceYields() {
	var trace func(to ID, values []ID, seen map[ID]bool)
	trace = func(to ID, values []ID, seen map[ID]bool) {
		for _, id := range r.choices(to) {
			if cells, isYield := r.yields[id]; isYield {
				for i, cell := range cells[:min(len(cells), len(values))] {
					if values[i] != none && r.isNew(cell, values[i]) {
						r.include(cell, values[i])
					}
				}
			} else if !seen[id] {
				seen[id] = true
				for _, source := range r.sourcesOf(id) {
					trace(source, mapped(values, r.detach), seen)
				}
			}
		}
	}
	for _, each := range r.yielded {
		trace(each.to, each.values, map[ID]bool{})
	}
}
