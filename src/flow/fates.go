package flow

import (
	"go/ast"
	"go/token"
	"go/types"
)

// fates tells what may be done with a reference, such as a function or a pointer, once it's handed on.
// It's worked out before any body is read, by going back from each deed to all that the reference may
// have come from. Unlike the graph, that goes through any type, and ignores the order of statements.
type fates struct {
	fateOf     map[holder]fate
	sources    map[holder][]holder   // those that hand their reference on to each one
	isReplaced map[*types.Named]bool // whether a statement sets all of an error's fields at once
}

func newFates() fates {
	return fates{
		fateOf:     map[holder]fate{},
		sources:    map[holder][]holder{},
		isReplaced: map[*types.Named]bool{},
	}
}

// A holder is an expression, a variable, a type, an argument, a slot or a libraryMethod.
type holder any

// An argument is what a call passes for a parameter or a receiver.
type argument struct {
	call      *ast.CallExpr
	expr      ast.Expr
	isElement bool // whether it's one of several that a variadic parameter gets
}

// A fate is a set of the things below.
type fate uint

const (
	kept        fate = 1 << iota // It's stored, or a goroutine has it.
	returned                     // Its own function returns it.
	handedBack                   // It's an argument that the callee returns.
	renamed                      // It's an expression that's assigned, so that what it refers to has a second name.
	edited                       // It's a slice, and an element is replaced.
	appendedTo                   // It's a slice, and what's beyond its end may be replaced.
	target                       // It's a pointer that errors.As stores through.
	overwritten                  // A library may store through it.
	decodedInto                  // It's overwritten, and would be even if it were a plain error.

	// What happens to a slice doesn't happen to its elements, or to a slice that it's in.
	shallow = edited | appendedTo
)

// has reports whether f has any of these things.
func (f fate) has(things fate) bool { return f&things != 0 }

// isOnlyOverwritten reports whether a library may store through a reference, and nothing else is done with it.
func (f fate) isOnlyOverwritten() bool { return f == overwritten || f == overwritten|decodedInto }

// isShared reports whether an expression's reference has another name from then on.
func (f fate) isShared() bool { return f.has(renamed | kept) }

// despitePlainError is the fate of x, if it's &x or x.(T) that's handed over. That isn't a plain error, even if x is.
func (f fate) despitePlainError() fate {
	if f.has(overwritten) {
		return f | decodedInto
	}
	return f
}

// isReference reports whether a copy of a value may share an error or a function with it.
func isReference(t types.Type) bool {
	switch t := t.Underlying().(type) {
	case *types.Basic:
		return t.Kind() == types.Invalid
	case *types.Slice:
		return !hasInfo(t.Elem(), types.IsConstType)
	case *types.Struct:
		return false
	}
	return true
}

// refers reports whether an expression's value is a reference.
func (p *program) refers(expr ast.Expr) bool {
	switch expr.(type) {
	case *ast.BasicLit, *ast.BinaryExpr:
		return false
	}
	return isReference(p.typeOf(expr))
}

func (r *reader) connect(to, from holder) {
	r.sources[to] = append(r.sources[to], from)
	r.befall(from, r.fateOf[to])
}

// befall adds to a holder's fate, and to those of all that it comes from.
func (r *reader) befall(h holder, f fate) {
	if v, ok := h.(*types.Var); ok {
		if f &^= renamed; isStorage(v) {
			f &^= returned // The function that returns it isn't the one that stored it.
		}
	}
	if expr, ok := h.(ast.Expr); ok && f.has(overwritten) && !f.has(decodedInto) && r.isPlainError(r.typeOf(expr)) {
		f &^= overwritten
	}
	if f == 0 || f&^r.fateOf[h] == 0 {
		return
	}
	r.fateOf[h] |= f
	for _, source := range r.sources[h] {
		r.befall(source, f)
	}
	switch h := h.(type) {
	case argument:
		if f.has(returned) {
			f = f&^returned | handedBack | r.fateOf[h.call]
		}
		if h.isElement {
			f &^= shallow
		}
		r.befall(h.expr, f)
	case ast.Expr:
		if f.has(overwritten) {
			t := r.typeOf(h)
			if _, isFunction := t.Underlying().(*types.Signature); isFunction {
				f &^= overwritten
			}
			r.befallFields(t, f&(overwritten|decodedInto))
		}
		r.befallParts(h, f&^handedBack)
	}
}

// befallParts passes an expression's fate on to wherever it gets its reference.
func (r *reader) befallParts(expr ast.Expr, f fate) {
	switch expr := expr.(type) {
	case *ast.Ident, *ast.SelectorExpr:
		if v, ok := r.objectOf(expr).(*types.Var); ok {
			r.befall(v.Origin(), f)
		} else if receiver := r.receiverOf(expr); receiver != nil {
			r.befallValues(f&(kept|returned), receiver)
		}
	case *ast.ParenExpr:
		r.befall(expr.X, f)
	case *ast.StarExpr:
		r.befall(expr.X, f)
	case *ast.UnaryExpr:
		if expr.Op == token.ARROW {
			f &^= shallow
		} else {
			f &^= target // If x is a pointer too, nothing is stored through that.
		}
		if expr.Op == token.AND && r.isPlainError(r.typeOf(expr.X)) {
			f = f.despitePlainError()
		}
		r.befall(expr.X, f)
	case *ast.TypeAssertExpr:
		r.befall(expr.X, f.despitePlainError())
	case *ast.SliceExpr:
		if f.has(appendedTo) && expr.High != nil && !expr.Slice3 {
			f |= edited
		} else if expr.Slice3 {
			f &^= appendedTo
		}
		r.befall(expr.X, f)
	case *ast.IndexExpr:
		r.befall(expr.X, f&^shallow)
	case *ast.KeyValueExpr:
		r.befallValues(f, expr.Value)
	case *ast.CompositeLit:
		if fieldsOf(r.typeOf(expr)) == nil {
			r.befallValues(f&^shallow, expr.Elts...)
		}
	case *ast.FuncLit:
		r.befallCaptured(expr, f&(kept|returned))
	case *ast.CallExpr:
		r.befallArguments(expr, f)
	}
}

func (r *reader) befallValues(f fate, exprs ...ast.Expr) {
	for _, expr := range exprs {
		if r.refers(expr) {
			r.befall(expr, f)
		}
	}
}

func (r *reader) befallCaptured(literal *ast.FuncLit, f fate) {
	ast.Inspect(literal, func(node ast.Node) bool {
		if ident, ok := node.(*ast.Ident); ok {
			if v, ok := r.info.Uses[ident].(*types.Var); ok && isOutside(v, literal) {
				r.befall(v.Origin(), f)
			}
		}
		return f != 0
	})
}

// befallArguments passes the fate of a call's result on to the arguments that it may be.
func (r *reader) befallArguments(call *ast.CallExpr, f fate) {
	if len(call.Args) > 0 && (r.info.Types[call.Fun].IsType() || r.builtinName(call) == "append") {
		r.befallValues(f, call.Args[0])
		r.befallValues(f&^shallow, call.Args[1:]...)
		return
	}
	for _, expr := range append([]ast.Expr{r.receiverOf(call.Fun)}, call.Args...) {
		if r.fateOf[expr].has(handedBack) {
			r.befall(expr, f)
		}
	}
}

// handOver reads a local variable, and then changes it as whoever gets it from this expression may.
func (b *body) handOver(expr ast.Expr, v *types.Var) ID {
	before, f := b.get(v), b.fateOf[expr]
	if f.isShared() {
		f |= b.fateOf[v] // The new name sees what's done under this one.
	}
	switch {
	case f.has(target) && isErrorByValue(pointee(v.Type())):
		b.exposeTarget(expr, false)
	case f.has(edited) && isArgumentList(v.Type()):
		if b.set(v, b.oneOf(before, b.unknown(expr))); !f.isShared() {
			return before // A callee may print them before it replaces any.
		}
	case f.has(overwritten) && b.heldError(v.Type()) != nil:
		if pointee(v.Type()) != v.Type() {
			b.fillByLibrary(expr, before)
		}
		if b.overwrite(v); !f.isShared() && !f.has(handedBack) {
			return before
		}
	default:
		return before
	}
	return b.get(v)
}
