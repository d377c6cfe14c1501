package flow

import (
	"go/ast"
	"go/constant"
	"go/types"
	"regexp"
	"strings"
)

// formatted returns the text that fmt makes of a call's format, which is argument `at`, and the rest.
func (b *body) formatted(call *ast.CallExpr, at int) ID {
	format := b.printed(call.Args[at])
	return b.add(Format{format, b.lastArguments(call, mapped(call.Args[at+1:], b.value))})
}

// lastArguments returns a list of the arguments that end a call, which have these values.
func (b *body) lastArguments(call *ast.CallExpr, values []ID) ID {
	if call.Ellipsis.IsValid() && len(values) == 1 {
		return values[0]
	}
	return b.arguments(call.Args[len(call.Args)-len(values):], values)
}

// sprinted returns the text of fmt.Sprint, which has a space between two operands if neither is a string,
// or of fmt.Sprintln, which always has one.
func (b *body) sprinted(operands []ast.Expr, valueOf func(ast.Expr) ID, isLine bool) ID {
	isText := func(expr ast.Expr) bool { return b.isText(expr) || hasInfo(b.typeOf(expr), types.IsString) }
	mayBeText := func(expr ast.Expr) bool { return isUnknown(b.typeOf(expr)) || types.IsInterface(b.typeOf(expr)) }
	format, printed := Joined{}, []ast.Expr{}
	for i, operand := range operands {
		switch {
		case i == 0 || !isLine && (isText(operands[i-1]) || isText(operand)):
		case !isLine && (mayBeText(operands[i-1]) || mayBeText(operand)):
			format = append(format, b.add(Named{"space", b.oneOf(b.text(" "), b.text(""))}))
		default:
			format = append(format, b.text(" "))
		}
		if known := b.info.Types[operand].Value; known != nil && known.Kind() == constant.String && b.kindOf(operand) == KindText {
			format = append(format, b.text(strings.ReplaceAll(constant.StringVal(known), "%", "%%")))
		} else {
			format, printed = append(format, b.text("%v")), append(printed, operand)
		}
	}
	if isLine {
		format = append(format, b.text("\n"))
	}
	return b.add(Format{b.add(format), b.arguments(printed, mapped(printed, valueOf))})
}

func (b *body) arguments(exprs []ast.Expr, values []ID) ID {
	arguments := make(Arguments, len(exprs))
	for i, expr := range exprs {
		kind, value := b.kindOf(expr), values[i]
		switch known := b.info.Types[expr].Value; {
		case known == nil || known.Kind() == constant.Unknown:
		case kind == KindInteger:
			value = b.text(constant.ToInt(known).ExactString())
		case kind == KindBoolean:
			value = b.text(known.ExactString())
		}
		arguments[i] = Argument{code(expr), kind, value, !b.state.notNil[b.local(expr)] && !isErrorByValue(b.typeOf(expr))}
		b.onceComplete.do(func() {
			if kind == KindUnknown && b.holdsError(value) {
				arguments[i].Kind = KindError
			}
			arguments[i].MayBeNil = arguments[i].MayBeNil && b.mayBeNil(value)
		})
	}
	return b.add(arguments)
}

// appended returns the result of append, for a list of arguments.
func (b *body) appended(call *ast.CallExpr) ID {
	list, rest := b.value(call.Args[0]), call.Args[1:]
	if call.Ellipsis.IsValid() && len(rest) == 1 {
		return b.add(Appended{list, b.value(rest[0])})
	}
	return b.add(Appended{list, b.argumentList(rest)})
}

func (b *body) argumentList(exprs []ast.Expr) ID {
	return b.arguments(exprs, mapped(exprs, func(expr ast.Expr) ID { return b.valueAs(expr, anyType) }))
}

// A library's types aren't known, so the errors that it makes are told from its other values by their names.
var errorName = regexp.MustCompile(`(^|\.)(e|cause|[eE]rr([A-Z0-9]\w*|\(\))?|\w+Err|EOF)$`)

func (b *body) kindOf(expr ast.Expr) Kind {
	t := b.typeOf(expr)
	switch {
	case hasMethod(t, "Format") && !isError(t):
		return KindOther
	case isError(t) || b.isNil(expr) || isUnknown(t) && errorName.MatchString(code(expr)):
		return KindError
	case hasMethod(t, "String"):
		return KindOther
	case b.isText(expr):
		return KindText
	case isUnknown(t):
		return KindUnknown
	case hasInfo(t, types.IsInteger):
		return KindInteger
	case hasInfo(t, types.IsBoolean):
		return KindBoolean
	}
	return KindOther
}

// holdsError reports whether a value with a library's type is known to be an error, by where it's from.
func (r *reader) holdsError(value ID) (found bool) {
	r.walk(value, func(id ID) bool {
		isError, isKnown := r.isErrorValue[id]
		switch r.graph.Values[id].(type) {
		case Made, Picked:
			isError = true
		case Call, Parameter:
			isKnown = true // It has the type that it was declared with.
		}
		found = found || isError
		return !found && !isKnown
	})
	return found
}

func (r *reader) mayBeNil(value ID) bool {
	switch value := r.graph.Values[value].(type) {
	case Made, Typed:
		return false
	case Overwritten:
		return r.mayBeNil(value.Value)
	case Stored:
		return !value.IsSentinel
	}
	return true
}
