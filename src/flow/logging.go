package flow

import (
	"go/ast"
	"go/types"
	"regexp"
	"slices"
)

// A logging call's name is a level, and then a suffix that says how it takes its message.
var loggingName = regexp.MustCompile(`^(Print|Log|Trace|Debug|Info|Warn|Warning|Error|DPanic|Panic|Fatal|Msg)(|f|ln|w|Context|Attrs)$`)

// A style is how a call makes its message from its arguments.
type style int

const (
	notLogging style = iota
	structured       // The message is followed by keys, values and fields.
	likePrintf
	likePrint
	likePrintln
)

// loggerCall is told of each call, its target, and the values of its arguments and its first result. It
// returns that result, with the fields that it has if it's a logger or a field.
func (b *body) loggerCall(call *ast.CallExpr, target ID, values []ID, result ID) ID {
	library := b.loggerCalled(call)
	if library == noLogger || len(values) != len(call.Args) {
		return result
	}
	name := lastName(b.unaliased(call.Fun))
	style, at := b.styleOf(call, library, name)
	if style == notLogging {
		return b.withFields(call, library, name, target, values, result)
	}
	if at >= len(values) {
		return result
	}
	logged := LoggingCall{b.site(call.Lparen), b.message(call, style, at, values), target}
	if style == structured {
		logged.Fields = b.add(Fields{Earlier: target, Added: b.lastArguments(call, values[at+1:])})
	}
	id, isInterface := b.use(b.newCell()), types.IsInterface(b.typeOf(b.receiverOf(call.Fun)))
	callees, _ := b.callees(call.Fun)
	b.onceRead.do(func() {
		// The service's own interface only runs a library's method if it may hold a library's value.
		if !isInterface || len(callees) == 0 || b.openMethods[name] {
			b.graph.Values[id] = logged
		}
	})
	return result
}

// styleOf also returns the position of the argument that the message starts at.
func (b *body) styleOf(call *ast.CallExpr, library logger, name string) (_ style, at int) {
	parts := loggingName.FindStringSubmatch(name)
	if name == "Output" && library == logLogger {
		return structured, 1
	} else if parts == nil {
		return notLogging, 0
	}
	level, suffix := parts[1], parts[2]
	if level == "Log" && library == slogLogger || suffix == "Attrs" {
		at = 2 // after a context and a level
	} else if level == "Log" || suffix == "Context" {
		at = 1
	}
	switch {
	case library == zerologLogger && level != "Msg" && level != "Print" || len(call.Args) == 0:
		return notLogging, 0 // It starts one of zerolog's events.
	case b.knownName(b.unaliased(call.Fun)) == zapError:
		return notLogging, 0
	case suffix == "f":
		return likePrintf, at
	case suffix == "ln":
		return likePrintln, at
	case suffix != "" || level == "Msg":
		return structured, at
	case level != "Print" && (library.hasMessageFirst() || library == anyLogger && b.looksStructured(call, at)):
		return structured, at
	}
	return likePrint, at
}

// startsEvent tells zerolog's logger.Error() from err.Error().
func (b *body) startsEvent(call *ast.CallExpr) bool {
	return b.loggerCalled(call) == zerologLogger
}

var fatalName = regexp.MustCompile(`^(Fatal|Panic)(f|ln|w)?$`)

// isFatal reports whether a call is to a library's logger, which then exits or panics.
func (b *body) isFatal(call *ast.CallExpr) bool {
	library, name := b.loggerCalled(call), lastName(call.Fun)
	if library != zerologLogger {
		return library > anyLogger && fatalName.MatchString(name)
	}
	// One of zerolog's events has its level from the start, and ends when it's sent.
	isSent := name == "Msg" || name == "Msgf" || name == "Send"
	for ok := isSent; ok; {
		selector, isMethod := ast.Unparen(call.Fun).(*ast.SelectorExpr)
		if !isMethod || fatalName.MatchString(selector.Sel.Name) {
			return isMethod
		}
		call, ok = ast.Unparen(selector.X).(*ast.CallExpr)
	}
	return false
}

// looksStructured reports whether a message is followed by nothing, or by a field, or by a key and its value.
func (b *body) looksStructured(call *ast.CallExpr, at int) bool {
	args := call.Args[min(at, len(call.Args)):]
	if signature, ok := b.typeOf(call.Fun).(*types.Signature); ok {
		return signature.Params().Len() > at+1
	}
	return len(args) > 0 && b.isText(args[0]) &&
		(len(args) == 1 || call.Ellipsis.IsValid() || b.kindOf(args[1]) == KindUnknown || len(args) > 2 && b.isText(args[1]))
}

func (b *body) message(call *ast.CallExpr, style style, at int, values []ID) ID {
	switch {
	case style == structured:
		return b.named(call.Args[at], values[at])
	case style == likePrintf:
		return b.add(Format{b.named(call.Args[at], values[at]), b.lastArguments(call, values[at+1:])})
	case call.Ellipsis.IsValid():
		return b.add(Operands{values[len(values)-1], style == likePrintln})
	}
	valueOf := func(operand ast.Expr) ID { return values[slices.Index(call.Args, operand)] }
	return b.sprinted(call.Args[at:], valueOf, style == likePrintln)
}

// use is told of a value that may log the function's parameters, or hand them on, and returns it.
func (b *body) use(value ID) ID {
	if b.uses != none {
		b.include(b.uses, value)
	}
	return value
}
