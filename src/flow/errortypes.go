package flow

import (
	"go/ast"
	"go/types"
)

// The service's own error types are followed by treating a literal such as &QueryError{table, err}
// as a call of its Error method, whose parameters are the receiver's fields. If the type is a
// string, the receiver itself is the one parameter, and if it's a list, its contents are.

func isErrorMethod(f *function) bool {
	decl, ok := f.syntax.(*ast.FuncDecl)
	return ok && decl.Name.Name == "Error" && f.signature.Recv() != nil && isError(f.signature.Recv().Type())
}

// declareFields gives an Error method its parameters. Whoever makes the error supplies them, and so has a share
// in its wording.
func (r *reader) declareFields(f *function) {
	b, receiver := r.newBody(f), f.signature.Recv()
	blank := func(v *types.Var) ID { return b.blank(f.syntax.Pos(), v.Name()) }
	if hasInfo(receiver.Type(), types.IsString) {
		f.parameters = []ID{r.add(Parameter{Fallback: blank(receiver), IsString: true, IsWording: true})}
	}
	if r.isList(receiver.Type()) {
		f.parameters = []ID{r.add(Parameter{Fallback: blank(receiver), IsWording: true})}
	}
	for _, field := range fieldsOf(receiver.Type()) {
		parameter := none
		if isString(field.Type()) {
			parameter = r.add(Parameter{Fallback: blank(field), IsString: true, IsWording: true})
		} else if isError(field.Type()) {
			name := &ast.Ident{NamePos: f.syntax.Pos(), Name: field.Name()}
			parameter = r.add(Parameter{Fallback: b.contents(name, field, field.Type()), IsWording: true})
		}
		f.parameters = append(f.parameters, parameter)
	}
}

// receiverPart returns the parameter for e.Field or string(e) in an Error method, or else none.
func (b *body) receiverPart(expr ast.Expr) ID {
	if !b.isErrorMethod || len(b.parameters) == 0 {
		return none
	}
	receiver := b.signature.Recv()
	switch expr := expr.(type) {
	case *ast.SelectorExpr:
		if i := b.receiverField(b.function, expr); i >= 0 {
			return b.parameters[i]
		}
	case *ast.CallExpr:
		if b.info.Types[expr.Fun].IsType() && len(expr.Args) == 1 && b.objectOf(expr.Args[0]) == receiver &&
			hasInfo(receiver.Type(), types.IsString) && isString(b.typeOf(expr)) {
			return b.parameters[0]
		}
	}
	return none
}

// receiverField returns the position of the field if an expression is one of the receiver's, or else -1.
func (p *program) receiverField(method *function, expr ast.Expr) int {
	selector, _ := ast.Unparen(expr).(*ast.SelectorExpr)
	selection := p.info.Selections[selector]
	if selection == nil || selection.Kind() != types.FieldVal || len(selection.Index()) > 1 ||
		p.objectOf(selector.X) != method.signature.Recv() {
		return -1
	}
	return selection.Index()[0]
}

// newError returns an error of type t, which has these values for its Error method's parameters.
// It returns false if t isn't one of the service's error types.
func (b *body) newError(expr ast.Expr, t types.Type, arguments []ID) (ID, bool) {
	if _, embedded := findMethod(t, nil, "Error"); isError(t) && len(embedded) > 0 && embedded[0] < len(arguments) {
		return b.typed(expr, t, arguments[embedded[0]], arguments), true
	}
	if text := b.errorText(expr, t, arguments); text != none {
		made := b.add(Made{b.site(expr.Pos()), text, b.overwrittenText(expr, t, arguments)})
		return b.typed(expr, t, made, arguments), true
	}
	return none, false
}

// fromLibrary returns an error of type t that's converted from a value with a library's type.
func (b *body) fromLibrary(expr ast.Expr, value ID, t types.Type) ID {
	switch {
	case hasInfo(t, types.IsString):
		return b.fromString(expr, value, t)
	case b.isList(t):
		return b.newList(expr, t, none, value)
	}
	return b.fresh(expr, t)
}

// mayBeLibraryConstant reports whether an expression names a constant, or a member of a library. If that's
// assigned to one of the service's own types, it's converted too.
func (p *program) mayBeLibraryConstant(expr ast.Expr) bool {
	_, isConstant := p.objectOf(expr).(*types.Const)
	return isConstant || p.objectOf(expr) == nil && p.libraryName(expr) != ""
}

// errorMethod returns t's Error method, or nil if the service doesn't have one.
func (r *reader) errorMethod(t types.Type) *function {
	if !isError(t) {
		return nil
	}
	method, _ := findMethod(t, nil, "Error")
	return r.functions[method.Origin()]
}

// errorText returns a call of that method, or else none.
func (b *body) errorText(expr ast.Expr, t types.Type, arguments []ID) ID {
	method := b.errorMethod(t)
	if method == nil {
		return none
	}
	target := b.add(FunctionValue(method.id))
	return b.add(Call{Site: b.site(expr.Pos()), Name: code(expr), Target: target, Arguments: arguments, IsImplicit: true})
}

// typed returns an error with its type, for errors.As. It has these fields, if they're known.
func (b *body) typed(expr ast.Expr, t types.Type, value ID, fields []ID) ID {
	isPointer := pointee(t) != t || !types.Implements(t, errorInterface.(*types.Interface))
	typed := Typed{TypeID: b.typeID(t), Value: value, Wrapped: b.unwrapped(expr, t, fields), IsPointer: isPointer}
	if len(fields) == 1 && b.isList(t) {
		typed.Contents = fields[0]
	}
	return b.add(typed)
}

// retyped returns the value of &x or *x, which errors.As tells from x if both are errors.
func (b *body) retyped(expr, x ast.Expr) ID {
	from, to := b.typeOf(x), b.typeOf(expr)
	if !isError(from) || !isError(to) || b.typeID(from) == b.typeID(to) {
		return b.value(x)
	}
	value := b.value(x)
	if b.isList(to) {
		return b.typed(expr, to, value, []ID{b.contentsOf(x, value, to)})
	}
	return b.typed(expr, to, value, nil)
}

// errorLiteral is newError for a literal that has these fields or elements. Statements may set them again.
func (b *body) errorLiteral(literal *ast.CompositeLit, t types.Type, set map[*types.Var]ID, elements ID) (ID, bool) {
	if b.isList(t) {
		return b.newList(literal, t, none, elements), true
	}
	if !isError(t) {
		return none, false
	}
	cells := map[*types.Var]ID{}
	made, ok := b.newError(literal, t, mapped(fieldsOf(t), func(field *types.Var) ID {
		cell := b.newCell()
		cells[field] = cell
		if value, isSet := set[field]; isSet {
			b.include(cell, b.asStored(value, field))
		} else if isErrorByValue(field.Type()) && b.isList(field.Type()) {
			b.include(cell, b.newList(literal, field.Type(), none, b.startingContents(field)))
		} else if isErrorByValue(field.Type()) {
			b.include(cell, b.fresh(literal, field.Type()))
		}
		b.onceLinked.do(func() {
			later, isReassigned := b.reassignments[field]
			if isReassigned && isString(field.Type()) {
				b.include(cell, b.add(AnyText{}))
			} else if isReassigned {
				b.include(cell, b.add(Stored{Site: b.site(literal.Pos()), Name: field.Name(), Value: later}))
			}
		})
		return cell
	}))
	if ok {
		b.makings[made] = making{b.topLevel, cells}
	}
	return made, ok
}
