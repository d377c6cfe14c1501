package flow

import (
	"go/ast"
	"go/constant"
	"go/token"
	"go/types"
	"slices"
)

// value returns what an expression can hold.
func (b *body) value(expr ast.Expr) ID {
	expr = ast.Unparen(expr)
	if value, ok := b.constantValue(expr); ok {
		return value
	}
	if value, ok := b.nameValue(expr); ok {
		return value
	}
	if value, ok := b.operationValue(expr); ok {
		return value
	}
	b.visitParts(expr)
	return b.unknown(expr)
}

// constantValue is value for nil or a constant.
func (b *body) constantValue(expr ast.Expr) (ID, bool) {
	if b.isNil(expr) {
		return none, true
	}
	switch known := b.info.Types[expr].Value; {
	case known == nil:
		return none, false
	case known.Kind() == constant.String:
		return b.fromString(expr, b.text(constant.StringVal(known)), b.typeOf(expr)), true
	}
	return b.fresh(expr, b.typeOf(expr)), true
}

// nameValue is value for a variable, a field, a library's sentinel or a function.
func (b *body) nameValue(expr ast.Expr) (ID, bool) {
	if contents, ok := b.insides[expr]; ok {
		return contents, true
	}
	if parameter := b.receiverPart(expr); parameter != none {
		return parameter, true
	}
	if v := b.local(expr); v != nil {
		return b.handOver(expr, v), true
	}
	if v := b.storageOf(expr); v != nil {
		b.visitParts(expr)
		return b.oneOf(b.load(expr, v, b.typeOf(expr)), b.earlierText[expr]), true
	}
	if text, ok := librarySentinels[b.libraryName(expr)]; ok {
		return b.librarySentinel(expr, text), true
	}
	if literal, ok := expr.(*ast.FuncLit); ok {
		return b.literal(literal, true), true
	}
	return b.functionsNamed(expr, nil)
}

// operationValue is value for an expression that's worked out from others. If it isn't one that's followed, its
// parts are still to be visited.
func (b *body) operationValue(expr ast.Expr) (ID, bool) {
	switch expr := expr.(type) {
	case *ast.IndexExpr:
		if x := b.inside(expr.X); b.isCollection(b.typeOf(x)) {
			b.visit(expr.Index)
			return b.elementOf(b.value(x), b.typeOf(x)), true
		}
	case *ast.SliceExpr:
		if isError(b.typeOf(expr)) && !hasInfo(b.typeOf(expr), types.IsString) {
			return b.value(expr.X), true
		}
		if x := b.inside(expr.X); b.isCollection(b.typeOf(x)) {
			return b.value(x), true
		}
	case *ast.StarExpr:
		if b.isCarrier(b.typeOf(expr.X)) || isError(b.typeOf(expr.X)) {
			return b.retyped(expr, expr.X), true
		}
	case *ast.CallExpr:
		return b.call(expr, 1)[0], true
	case *ast.BinaryExpr:
		if b.isConcatenation(expr) {
			return b.add(Joined{b.printed(expr.X), b.printed(expr.Y)}), true
		}
	case *ast.CompositeLit:
		return b.compositeLiteral(expr, b.typeOf(expr)), true
	case *ast.TypeAssertExpr:
		if expr.Type != nil {
			return b.asType(expr.X, b.value(expr.X), b.typeOf(expr.Type)), true
		}
	case *ast.UnaryExpr:
		if expr.Op == token.ARROW {
			return b.element(expr.X, elementType(b.typeOf(expr.X))), true
		} else if expr.Op == token.AND {
			return b.address(expr), true
		}
	}
	return none, false
}

// compositeLiteral returns a literal as its own type, or as a pointer to that.
func (b *body) compositeLiteral(literal *ast.CompositeLit, as types.Type) ID {
	t := pointee(as)
	if isArgumentList(as) && !slices.ContainsFunc(literal.Elts, isKeyed) {
		return b.argumentList(literal.Elts)
	}
	if value, ok := b.logFieldsLiteral(literal); ok {
		return value
	}
	elements, fields := none, map[*types.Var]ID{}
	for i, element := range literal.Elts {
		field := b.fieldOf(t, element, i)
		if pair, ok := element.(*ast.KeyValueExpr); ok {
			element = pair.Value
		}
		if field != nil {
			fields[field.Origin()] = b.valueAs(element, field.Type())
			b.store(field, fields[field.Origin()])
		} else if value := b.valueAs(element, elementType(t)); b.isCollection(t.Underlying()) {
			elements = b.oneOf(elements, value)
		}
	}
	if value, ok := b.errorLiteral(literal, as, fields, elements); ok {
		if len(literal.Elts) == 0 {
			return b.placeholder(value)
		}
		return value
	}
	if b.isCollection(t) {
		return elements
	}
	return b.unknown(literal)
}

// fieldOf returns the field that element i of a literal sets, or nil if t isn't a struct.
func (p *program) fieldOf(t types.Type, element ast.Expr, i int) *types.Var {
	fields, ok := t.Underlying().(*types.Struct)
	if !ok || i >= fields.NumFields() {
		return nil
	}
	if pair, ok := element.(*ast.KeyValueExpr); ok {
		field, _ := p.objectOf(pair.Key).(*types.Var)
		return field
	}
	return fields.Field(i)
}

// visit reads an expression whose value isn't needed, for what it does to variables.
func (b *body) visit(expr ast.Expr) {
	switch expr := ast.Unparen(expr).(type) {
	case *ast.CallExpr, *ast.CompositeLit, *ast.FuncLit, *ast.TypeAssertExpr, *ast.UnaryExpr:
		b.value(expr)
	case *ast.Ident:
		if b.fateOf[expr] != 0 && b.local(expr) != nil {
			b.value(expr)
		}
	default:
		b.visitParts(expr)
	}
}

func (b *body) visitParts(expr ast.Expr) {
	ast.Inspect(expr, func(node ast.Node) bool {
		part, isExpr := node.(ast.Expr)
		if isExpr && part != expr {
			b.visit(part)
		}
		return part == expr
	})
}

// asType returns the value of an expression once it has been converted or asserted to type t.
func (b *body) asType(expr ast.Expr, value ID, t types.Type) ID {
	from := b.typeOf(expr)
	if value = b.converted(expr, value, from, t); b.isNil(expr) {
		return none
	}
	if isString(from) && hasInfo(t, types.IsString) {
		return b.fromString(expr, value, t)
	}
	if !b.isFollowed(from) || isString(from) != isString(t) {
		if types.IsInterface(from) {
			return b.unknownOf(expr, t)
		}
		return b.fresh(expr, t)
	}
	return value
}

// fromString returns a string as type t, which may be one of the service's error types.
func (b *body) fromString(expr ast.Expr, text ID, t types.Type) ID {
	if value, ok := b.newError(expr, t, []ID{text}); ok {
		return value
	}
	return text
}

// values returns the values of a return or an assignment, which may all come from one call. They're
// to be stored as these types.
func (b *body) values(exprs []ast.Expr, to []types.Type) []ID {
	if call, ok := ast.Unparen(exprs[0]).(*ast.CallExpr); ok && len(exprs) == 1 {
		results := b.call(call, len(to))
		for i := range to {
			results[i] = b.converted(call, results[i], b.resultType(call, i), to[i])
		}
		return results
	}
	ids := make([]ID, len(to))
	for i, expr := range exprs[:min(len(to), len(exprs))] {
		ids[i] = b.valueAs(expr, to[i])
	}
	return ids
}

func (b *body) valueAs(expr ast.Expr, to types.Type) ID {
	if b.isCarrier(to) || b.isList(to) {
		b.share(expr)
	} else if x := b.addressedCarrier(expr); x != nil {
		b.insert(x, b.unknown(x)) // The pointer isn't followed from here, so anything may be stored there.
	}
	return b.converted(expr, b.value(expr), b.typeOf(expr), to)
}

// isConcatenation looks at the operands, since a sum has no type if one of them is from a library.
func (b *body) isConcatenation(expr ast.Expr) bool {
	sum, ok := ast.Unparen(expr).(*ast.BinaryExpr)
	return ok && sum.Op == token.ADD && (b.isText(sum.Y) || b.isText(sum.X))
}

func (b *body) isText(expr ast.Expr) bool {
	call, isCall := ast.Unparen(expr).(*ast.CallExpr)
	return isString(b.typeOf(expr)) || b.isConcatenation(expr) ||
		isCall && (b.isErrorText(call) || b.libraryName(call.Fun) == "fmt.Sprintf")
}

// printed returns the value of a string that becomes part of a message.
func (b *body) printed(expr ast.Expr) ID { return b.named(expr, b.value(expr)) }

func (b *body) named(expr ast.Expr, value ID) ID {
	if b.info.Types[expr].Value != nil {
		return value
	}
	return b.add(Named{code(expr), value})
}
