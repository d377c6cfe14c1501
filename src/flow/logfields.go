package flow

import (
	"cmp"
	"go/ast"
	"go/constant"
	"go/types"
)

// The fields of a log line, such as slog.Any("err", err), are followed from where they're made to the logging call.

const zapError = "go.uber.org/zap.Error"

// withFields is loggerCall for a call that writes no line.
func (b *body) withFields(call *ast.CallExpr, library logger, name string, receiver ID, values []ID, result ID) ID {
	fields := Fields{Earlier: receiver}
	switch name {
	case "Err", "Error", "WithError":
		if len(values) == 1 {
			key := b.constantText("error")
			fields.Added = b.pair(library, key, call.Args[0], b.value(key), values[0])
		}
	case "AnErr", "Any", "Interface", "NamedError", "Reflect", "Str", "String", "Stringer", "WithField":
		if len(values) == 2 {
			fields.Added = b.pair(library, call.Args[0], call.Args[1], values[0], values[1])
		}
	case "Fields", "With", "WithFields", "WithLazy":
		fields.Added = b.lastArguments(call, values)
	case "Namespace", "WithGroup":
		fields.OpensGroup = true
	case "AnyValue", "StringValue":
		if b.heldBy(call) != nil && values[0] != none {
			return values[0]
		}
	}
	if fields.Added == none && !fields.OpensGroup {
		return b.oneOf(result, b.add(fields)) // It may be an error, as from Sync.
	}
	return b.add(fields)
}

// pair returns a list of one key and its value.
func (b *body) pair(library logger, key, value ast.Expr, keyID, valueID ID) ID {
	if b.libraryName(key) == "github.com/sirupsen/logrus.ErrorKey" {
		keyID = b.text("error")
	}
	value = cmp.Or(b.heldBy(value), value)
	id := b.arguments([]ast.Expr{key, value}, []ID{keyID, valueID})
	list := b.graph.Values[id].(Arguments)
	list[0].Kind = KindText
	if library == zapLogger || library == zerologLogger {
		list[1].MayBeNil = false // They write no text for a nil error.
	}
	return id
}

func (p *program) constantText(text string) ast.Expr {
	name := ast.NewIdent(text)
	p.info.Types[name] = types.TypeAndValue{Type: types.Typ[types.String], Value: constant.MakeString(text)}
	return name
}

// valueMaker returns the name in a call such as slog.IntValue(n), or else "".
func (r *reader) valueMaker(expr ast.Expr) string {
	call, ok := ast.Unparen(expr).(*ast.CallExpr)
	if !ok || r.loggerCalled(call) != slogLogger || r.libraryName(r.unaliased(call.Fun)) == "" {
		return ""
	}
	return lastName(r.unaliased(call.Fun))
}

// heldBy returns x if an expression is slog.AnyValue(x) or slog.StringValue(x), which are logged as x is.
func (r *reader) heldBy(expr ast.Expr) ast.Expr {
	if name := r.valueMaker(expr); name == "AnyValue" || name == "StringValue" {
		if args := ast.Unparen(expr).(*ast.CallExpr).Args; len(args) == 1 {
			return args[0]
		}
	}
	return nil
}

// attr returns the field that a slog.Attr literal makes. In a list's literal, its type may be left out.
func (b *body) attr(literal *ast.CompositeLit) (ID, bool) {
	if len(literal.Elts) != 2 || !isUnknown(b.typeOf(literal)) || literal.Type != nil && b.loggerOf(literal.Type) != slogLogger {
		return none, false
	}
	parts := map[string]ast.Expr{}
	for i, element := range literal.Elts {
		if entry, ok := element.(*ast.KeyValueExpr); ok {
			parts[lastName(entry.Key)] = entry.Value
		} else {
			parts[[]string{"Key", "Value"}[i]] = element
		}
	}
	// Any other kind of value, such as a group, isn't an error.
	key, value := parts["Key"], parts["Value"]
	if key == nil || value == nil || b.valueMaker(value) != "" && b.heldBy(value) == nil {
		return none, false
	}
	return b.add(Fields{Added: b.pair(slogLogger, key, value, b.value(key), b.value(value))}), true
}

// isFieldMap reports whether a literal may be a logrus.Fields, or a map[string]any.
func (r *reader) isFieldMap(literal *ast.CompositeLit) bool {
	return lastName(literal.Type) == "Fields" && isUnknown(r.typeOf(literal)) ||
		types.Identical(r.typeOf(literal), types.NewMap(types.Typ[types.String], anyType))
}

func (b *body) fieldMap(literal *ast.CompositeLit) ID {
	fields := none
	for _, element := range literal.Elts {
		if entry, ok := element.(*ast.KeyValueExpr); ok {
			fields = b.withEntry(fields, entry.Key, entry.Value, b.valueAs(entry.Value, anyType))
		}
	}
	return fields
}

func (b *body) withEntry(fields ID, key, value ast.Expr, valueID ID) ID {
	return b.add(Fields{Earlier: fields, Added: b.pair(logrusLogger, key, value, b.value(key), valueID)})
}
