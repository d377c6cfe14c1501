package flow

import (
	"go/ast"
	"go/types"
	"slices"
)

func (p *program) typeOf(expr ast.Expr) types.Type {
	if t := p.info.TypeOf(expr); t != nil {
		return t
	}
	return types.Typ[types.Invalid]
}

// isUnknown reports whether a type comes from a library.
func isUnknown(t types.Type) bool { return pointee(t).Underlying() == types.Typ[types.Invalid] }

// pointee returns what a pointer points to, and any other type as it is.
func pointee(t types.Type) types.Type {
	if pointer, ok := t.Underlying().(*types.Pointer); ok {
		return pointer.Elem()
	}
	return t
}

func hasInfo(t types.Type, info types.BasicInfo) bool {
	basic, ok := t.Underlying().(*types.Basic)
	return ok && basic.Info()&info != 0
}

func isString(t types.Type) bool { return hasInfo(t, types.IsString) && !isError(t) }

// findMethod returns the method of t or *t that has this name, and the embedded fields that lead to
// it. It's used in place of types.Implements, which says yes for a struct that embeds a library's type.
func findMethod(t types.Type, pkg *types.Package, name string) (method *types.Func, embedded []int) {
	object, index, _ := types.LookupFieldOrMethod(t, true, pkg, name)
	if method, ok := object.(*types.Func); ok {
		return method, index[:len(index)-1]
	}
	return nil, nil
}

func isError(t types.Type) bool {
	method, _ := findMethod(t, nil, "Error")
	return method != nil && method.Signature().Params().Len() == 0 &&
		method.Signature().Results().Len() == 1 && hasInfo(method.Signature().Results().At(0).Type(), types.IsString)
}

// isFollowed reports whether a value of this type could end up in a message as more than a blank.
func isFollowed(t types.Type) bool {
	return isString(t) || isUnknown(t) || isError(t) || isCollection(t) || returnsError(t) || isArgumentList(t) ||
		isErrorPointer(t)
}

// isArgumentList reports whether t is []any, as a format's arguments are.
func isArgumentList(t types.Type) bool {
	slice, ok := t.(*types.Slice)
	return ok && types.Identical(slice.Elem(), types.NewInterfaceType(nil, nil))
}

// returnsError reports whether t is a function that returns an error, or returns one that does.
func returnsError(t types.Type) bool {
	return hasResult(t, func(result types.Type) bool { return isError(result) || hasResult(result, isError) })
}

func hasResult(t types.Type, test func(types.Type) bool) bool {
	signature, ok := t.Underlying().(*types.Signature)
	return ok && slices.ContainsFunc(mapped(variablesOf(signature.Results()), (*types.Var).Type), test)
}

// isCollection reports whether t is a slice, an array, a map or a channel of errors, or of
// functions that return them.
func isCollection(t types.Type) bool { return isError(elementType(t)) || returnsError(elementType(t)) }

func isChannel(t types.Type) bool {
	_, ok := t.Underlying().(*types.Chan)
	return ok
}

// elementType returns what a slice, an array, a map or a channel holds, or else an invalid type.
func elementType(t types.Type) types.Type {
	switch t := t.Underlying().(type) {
	case *types.Slice, *types.Array, *types.Map, *types.Chan:
		return t.(interface{ Elem() types.Type }).Elem()
	}
	return types.Typ[types.Invalid]
}
