package flow

import (
	"go/ast"
	"go/types"
	"regexp"
	"slices"
)

// A library that's handed an error's address may overwrite its fields, as a decoder does. Libraries aren't
// read, so those that only print, log, wrap or compare it are told by their names.
var (
	readingPackage = regexp.MustCompile(`^(cmp|fmt|[gks]?log|logr|logrus|maps|multierr(or)?|slices|sort|status|x?errors|zap|zerolog)$`)
	readingName    = regexp.MustCompile(`^(?i:([fs]?print|log|msg|trace|debug|info|warn(ing)?|err(or)?|fatal|panic|wrap)(f|ln|w|s|attrs|context)?)$|` +
		`^(Is|Encode|Marshal)([A-Z]|$)|^With(Cause|Error|Fields?|Messagef?|Stack)?$|Equals?$|` +
		`^(AnErr|Any|CaptureException|Cause|Compare|Diff|Dump|Interface|RecordError|TypeOf|Unwrap)$`)

	// A function with such a name stores through its arguments even in a readingPackage, as fmt.Sscan does.
	storingName = regexp.MustCompile(`^([FS]?[sS]can|Decode|Unmarshal)`)

	// Only a function with such a name is taken to overwrite a value of the plain type error.
	plainErrorDecoderName = regexp.MustCompile(`^(Decode|Scan|Unmarshal)`)
)

// onlyReads reports whether a library's function leaves its arguments as they are.
func (p *program) onlyReads(function ast.Expr) bool {
	switch function := withoutTypeArguments(ast.Unparen(function)).(type) {
	case *ast.Ident:
		return readingName.MatchString(function.Name)
	case *ast.SelectorExpr:
		name := function.Sel.Name
		imported, ok := p.objectOf(function.X).(*types.PkgName)
		return readingName.MatchString(name) ||
			ok && readingPackage.MatchString(imported.Imported().Name()) && !storingName.MatchString(name)
	}
	return false
}

// isPlainError reports whether t is Go's own type error, or a collection of those.
func (r *reader) isPlainError(t types.Type) bool {
	return pointee(t) == t && types.Unalias(r.heldError(t)) == types.Universe.Lookup("error").Type()
}

// heldError returns the type of the errors that a value of type t is or has as its elements, or else nil.
func (r *reader) heldError(t types.Type) types.Type {
	for r.isCollection(t) && !isChannel(t) {
		t = elementType(t)
	}
	if !isError(t) && !isTypeParameter(t) {
		return nil
	}
	return t
}

// overwritten returns a value of type t, once a library has had its address.
func (r *reader) overwritten(value ID, t types.Type) ID {
	held := r.heldError(t)
	if value == none || held == nil {
		return value
	}
	return r.add(Overwritten{value, types.IsInterface(held)})
}

// asStored returns a value as it may be once it's in a field or a package variable.
func (r *reader) asStored(value ID, v *types.Var) ID {
	if !r.fateOf[v].has(overwritten) {
		return value
	}
	return r.overwritten(value, v.Type())
}

// overwrite leaves a variable with the same errors, and no more nil than it was.
func (b *body) overwrite(v *types.Var) {
	if b.isCaptured(v) {
		b.isOverwritten[v] = true
		return
	}
	isNotNil := b.state.notNil[v]
	b.set(v, b.overwritten(b.get(v), v.Type()))
	b.state.notNil[v] = isNotNil
}

// overwrittenText is errorText for an error that a library has had, or none if it can set nothing. It can
// only set an unexported field by a method that replaces the whole error.
func (b *body) overwrittenText(expr ast.Expr, t types.Type, arguments []ID) ID {
	if b.isList(t) {
		return none
	}
	fields, changed := fieldsOf(t), slices.Clone(arguments)
	for i, value := range arguments {
		switch {
		case fields == nil:
			changed[i] = b.oneOf(value, b.add(AnyText{}))
		case !fields[i].Exported() && !b.isReplaced[namedOf(t)]:
		case isString(fields[i].Type()):
			changed[i] = b.oneOf(value, b.add(AnyText{}))
		case isError(fields[i].Type()) && !types.IsInterface(fields[i].Type()) && b.isEmpty(value):
			made := b.unknownOf(&ast.Ident{NamePos: expr.Pos(), Name: fields[i].Name()}, fields[i].Type())
			changed[i] = b.oneOf(b.overwritten(value, fields[i].Type()), made)
		default:
			changed[i] = b.overwritten(value, fields[i].Type())
		}
	}
	if slices.Equal(changed, arguments) {
		return none
	}
	return b.errorText(expr, t, changed)
}

// befallFields is told of a type whose value a library may overwrite, along with what its fields refer to.
// An error's own fields are left to overwrittenText, which tells one instance from another.
func (r *reader) befallFields(t types.Type, f fate) {
	if f&^r.fateOf[t] == 0 || isError(t) {
		return
	}
	r.fateOf[t] |= f
	if container, ok := t.Underlying().(interface{ Elem() types.Type }); ok {
		r.befallFields(container.Elem(), f)
		return
	}
	for _, field := range fieldsOf(t) {
		if iface, ok := field.Type().Underlying().(*types.Interface); (field.Exported() || field.Embedded()) && (!ok || iface.Empty()) {
			r.befall(field, f)
			r.befallFields(field.Type(), f)
		}
	}
}

// pointsToError reports whether an expression is a local pointer to an error, which can't be nil.
func (b *body) pointsToError(expr ast.Expr) bool {
	v := b.local(expr)
	return v != nil && pointee(v.Type()) != v.Type() && isError(v.Type()) && !b.mayBeNil(b.get(v))
}
