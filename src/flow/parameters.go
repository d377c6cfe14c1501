package flow

import (
	"go/ast"
	"go/types"
	"slices"
)

// declareParameters gives f a value for each parameter, which is none unless calls are followed into it.
func (r *reader) declareParameters(f *function) {
	if v := f.signature.Recv(); v != nil && r.hasFollowedReceiver(v.Type()) {
		f.receiver = r.newParameter(f, v, Parameter{})
	}
	followsStrings := r.isHelper(f)
	for _, v := range variablesOf(f.signature.Params()) {
		t, parameter := v.Type(), none
		if isString(t) && followsStrings || r.isFollowed(t) && !isString(t) && !isUnknown(t) {
			parameter = r.newParameter(f, v, Parameter{IsWording: isWording(t) || r.isFieldList[t]})
		} else if r.isFollowedForLogs(v) {
			parameter = r.newParameter(f, v, Parameter{IsWording: isString(t), IsForLogs: true})
		}
		f.parameters = append(f.parameters, parameter)
	}
}

// newParameter is given a Parameter that says what v is for, and fills in the rest.
func (r *reader) newParameter(f *function, v *types.Var, parameter Parameter) ID {
	fallback := r.newCell()
	r.onceLinked.do(func() {
		if r.isEmpty(fallback) || r.isLent[f.id] && v != f.signature.Recv() {
			r.include(fallback, r.newBody(f).unknownVariable(v))
		}
	})
	parameter.Fallback, parameter.IsString = fallback, isString(v.Type())
	return r.add(parameter)
}

// isWording reports whether a caller that passes this type has a share in its callee's messages.
func isWording(t types.Type) bool {
	if pointee(t) != t {
		return isError(t) || isErrorPointer(t)
	}
	if isChannel(t) {
		return false
	}
	isOrReturnsError := func(t types.Type) bool { return isError(t) || returnsError(t) }
	return isString(t) || isArgumentList(t) || isOrReturnsError(t) || isOrReturnsError(elementType(t))
}

// isHelper reports whether a function's job is to word an error, as with wrap(op, err). Its callers'
// strings are then part of the message. Any other function's are values, whoever calls it.
func (p *program) isHelper(f *function) bool {
	takes := func(test func(types.Type) bool) bool {
		return slices.ContainsFunc(variablesOf(f.signature.Params()), func(v *types.Var) bool { return test(v.Type()) })
	}
	if takes(isArgumentList) || takes(isErrorPointer) {
		return true
	}
	results := f.signature.Results()
	return results.Len() == 1 && isError(results.At(0).Type()) && (takes(isError) || !p.returnsNil(f.syntax))
}

func (p *program) returnsNil(syntax ast.Node) (found bool) {
	ast.Inspect(syntax, func(node ast.Node) bool {
		if ret, ok := node.(*ast.ReturnStmt); ok && len(ret.Results) == 1 && p.isNil(ret.Results[0]) {
			found = true
		}
		return !found
	})
	return found
}

// byParameter turns the values of a call's arguments into one for each parameter.
func (b *body) byParameter(call *ast.CallExpr, values []ID) []ID {
	signature, ok := b.typeOf(call.Fun).Underlying().(*types.Signature)
	if !ok || call.Ellipsis.IsValid() {
		return values
	}
	if len(values) == 1 {
		if _, isSpread := b.typeOf(call.Args[0]).(*types.Tuple); isSpread {
			return nil // In f(g()), the arguments aren't followed if f is variadic.
		}
	}
	last := signature.Params().Len() - 1
	if !signature.Variadic() || len(values) < last {
		return values
	}
	rest := none
	if isArgumentList(signature.Params().At(last).Type()) {
		rest = b.arguments(call.Args[last:], values[last:])
	} else {
		for _, value := range values[last:] {
			rest = b.oneOf(rest, value)
		}
	}
	return append(values[:last:last], rest)
}

// pass adds an argument to what a parameter may hold when no call is known.
func (r *reader) pass(id, argument ID) {
	if parameter, ok := r.graph.Values[id].(Parameter); ok && !parameter.IsString {
		r.include(parameter.Fallback, argument)
	}
}
