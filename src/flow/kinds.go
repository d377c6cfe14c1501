package flow

import (
	"go/ast"
	"go/types"
	"slices"
)

// General questions about the service's types. Those about its syntax are in syntax.go.

func (p *program) typeOf(expr ast.Expr) types.Type {
	switch t := p.info.TypeOf(expr).(type) {
	case nil:
		return types.Typ[types.Invalid]
	case *types.Tuple:
		if _, isCall := ast.Unparen(expr).(*ast.CallExpr); !isCall {
			return t.At(0).Type() // as in v, ok := m[k]
		}
		return t
	default:
		return t
	}
}

// isUnknown reports whether a type comes from a library.
func isUnknown(t types.Type) bool { return pointee(t).Underlying() == types.Typ[types.Invalid] }

// pointee returns what a pointer points to, and any other type as it is.
func pointee(t types.Type) types.Type {
	if pointer, ok := t.Underlying().(*types.Pointer); ok {
		return pointer.Elem()
	}
	return t
}

// namedOf returns the declaration of a type or of what it points to, or else nil.
func namedOf(t types.Type) *types.Named {
	if named, ok := types.Unalias(pointee(t)).(*types.Named); ok {
		return named.Origin()
	}
	return nil
}

// embedsLibrary reports whether a struct may have methods from a library, which aren't known.
func embedsLibrary(t types.Type) bool {
	seen := map[*types.Var]bool{}
	for pending := fieldsOf(t); len(pending) > 0; pending = pending[1:] {
		if field := pending[0]; field.Embedded() && !seen[field] {
			if seen[field] = true; isUnknown(field.Type()) {
				return true
			}
			pending = append(pending, fieldsOf(field.Type())...)
		}
	}
	return false
}

func hasInfo(t types.Type, info types.BasicInfo) bool {
	basic, ok := t.Underlying().(*types.Basic)
	return ok && basic.Info()&info != 0
}

func isString(t types.Type) bool { return hasInfo(t, types.IsString) && !isError(t) }

// findMethod returns the method of t or *t that has this name, and the embedded fields that lead to
// it. It's used in place of types.Implements, which says yes for a struct that embeds a library's type.
func findMethod(t types.Type, pkg *types.Package, name string) (method *types.Func, embedded []int) {
	object, index, _ := types.LookupFieldOrMethod(t, true, pkg, name)
	if method, ok := object.(*types.Func); ok {
		return method, index[:len(index)-1]
	}
	return nil, nil
}

func isError(t types.Type) bool {
	method, _ := findMethod(t, nil, "Error")
	return method != nil && method.Signature().Params().Len() == 0 &&
		method.Signature().Results().Len() == 1 && hasInfo(method.Signature().Results().At(0).Type(), types.IsString)
}

// isFollowed reports whether a value of this type could end up in a message as more than a blank.
func (r *reader) isFollowed(t types.Type) bool {
	return isString(t) || isUnknown(t) || isError(t) || r.isCarrier(t) || isArgumentList(t) || isErrorPointer(t)
}

// isArgumentList reports whether t is []any, as a format's arguments are.
func isArgumentList(t types.Type) bool {
	slice, ok := t.(*types.Slice)
	return ok && types.Identical(slice.Elem(), anyType)
}

var anyType = types.NewInterfaceType(nil, nil).Complete()

var errorInterface = types.Universe.Lookup("error").Type().Underlying()

// returnsError reports whether t is a function that returns an error, or returns one that does.
func returnsError(t types.Type) bool {
	return hasResult(t, func(result types.Type) bool { return isError(result) || hasResult(result, isError) })
}

func hasResult(t types.Type, test func(types.Type) bool) bool {
	signature, ok := t.Underlying().(*types.Signature)
	return ok && slices.ContainsFunc(mapped(variablesOf(signature.Results()), (*types.Var).Type), test)
}

// isCollection reports whether t is a slice, an array, a map or a channel of errors or of carriers, or
// is a list of a log's fields.
func (r *reader) isCollection(t types.Type) bool {
	return (isError(elementType(t)) || r.isCarrier(elementType(t))) && !isError(t) || r.isFieldList[t]
}

// isCarrier reports whether an error can get into or out of a value of type t, by any number of calls
// and lookups. That leaves out a struct and an error, since what they hold is storage. If logs are read,
// it's also so of a list of fields, and of a function that could log a message for its caller.
func (r *reader) isCarrier(t types.Type) bool {
	if _, ok := r.carriers[t]; !ok {
		r.carriers[t] = r.leadsToError(t, map[types.Type]bool{})
	}
	return r.carriers[t]
}

func (r *reader) leadsToError(t types.Type, seen map[types.Type]bool) bool {
	if seen[t] || isError(t) {
		return false
	}
	seen[t] = true
	if isTypeParameter(t) {
		return true // It may stand for an error, or for any carrier.
	}
	if r.isFieldList[t] {
		return true
	}
	var next []types.Type
	switch shape := pointee(t).Underlying().(type) {
	case *types.Signature:
		if takesErrorPointer(shape) || r.mayLogForCaller(shape) {
			return true
		}
		next = mapped(append(variablesOf(shape.Results()), variablesOf(shape.Params())...), (*types.Var).Type)
	case *types.Interface:
		if shape.NumMethods() > 0 && pointee(t) == t {
			return slices.ContainsFunc(r.typesByMethod[shape.Method(0).Name()], func(named *types.Named) bool {
				_, isStruct := named.Underlying().(*types.Struct)
				return !isStruct && r.implements(named, t) && r.leadsToError(named.Underlying(), seen)
			})
		}
	case *types.Slice, *types.Array, *types.Map, *types.Chan:
		next = []types.Type{elementType(t)}
	}
	return slices.ContainsFunc(next, func(t types.Type) bool { return isError(t) || r.leadsToError(t, seen) })
}

func isTypeParameter(t types.Type) bool {
	_, ok := types.Unalias(t).(*types.TypeParam)
	return ok
}

func isChannel(t types.Type) bool {
	_, ok := t.Underlying().(*types.Chan)
	return ok
}

// elementType returns what a slice, an array, a map or a channel holds, or else an invalid type.
func elementType(t types.Type) types.Type {
	switch t := pointee(t).Underlying().(type) {
	case *types.Slice, *types.Array, *types.Map, *types.Chan:
		return t.(interface{ Elem() types.Type }).Elem()
	}
	return types.Typ[types.Invalid]
}

func variablesOf(tuple *types.Tuple) []*types.Var {
	vars := make([]*types.Var, tuple.Len())
	for i := range vars {
		vars[i] = tuple.At(i)
	}
	return vars
}

func fieldsOf(t types.Type) []*types.Var {
	var fields []*types.Var
	if record, ok := pointee(t).Underlying().(*types.Struct); ok {
		for i := range record.NumFields() {
			fields = append(fields, record.Field(i).Origin())
		}
	}
	return fields
}

// embeddedField returns the field that a path of embedded fields leads to, or nil if it's empty.
func embeddedField(t types.Type, path []int) (field *types.Var) {
	for _, i := range path {
		field = pointee(t).Underlying().(*types.Struct).Field(i)
		t = field.Type()
	}
	return field
}

func hasMethod(t types.Type, name string) bool {
	method, _ := findMethod(t, nil, name)
	return method != nil
}

func isGeneric(t types.Type) bool {
	switch t := types.Unalias(t).(type) {
	case *types.Pointer:
		return isGeneric(t.Elem())
	case *types.Named:
		return t.TypeParams().Len() > 0
	case *types.TypeParam:
		return true
	}
	return false
}

func isConcreteError(t types.Type) bool { return isError(t) && !types.IsInterface(t) }

// isErrorByValue reports whether a variable of type t holds an error even if it's never set.
func isErrorByValue(t types.Type) bool { return isConcreteError(t) && pointee(t) == t }
