package flow

import (
	"go/ast"
	"regexp"
	"slices"
	"strings"
)

// A logging call's name is a level, and then a suffix that says how it takes its message.
var loggingName = regexp.MustCompile(`^(Print|Panic|Fatal)(|f|ln)$`)

// noteLogging is told of each call, and the values of its arguments.
func (b *body) noteLogging(call *ast.CallExpr, values []ID) {
	name, isStandard := strings.CutPrefix(b.libraryName(b.unaliased(call.Fun)), "log.")
	parts := loggingName.FindStringSubmatch(name)
	if !isStandard || parts == nil || len(values) == 0 || len(values) != len(call.Args) {
		return
	}
	var message ID
	if suffix := parts[2]; suffix == "f" {
		message = b.add(Format{b.named(call.Args[0], values[0]), b.lastArguments(call, values[1:])})
	} else if !call.Ellipsis.IsValid() {
		valueOf := func(operand ast.Expr) ID { return values[slices.Index(call.Args, operand)] }
		message = b.sprinted(call.Args, valueOf, suffix == "ln")
	}
	b.add(LoggingCall{b.site(call.Lparen), message})
}
