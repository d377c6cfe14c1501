package flow

import (
	"cmp"
	"go/ast"
	"go/types"
	"regexp"
	"slices"
)

// loggers tells which expressions are loggers. A library's types aren't known, so that goes by how
// each variable was declared.
type loggers struct {
	declarations map[types.Object]ast.Expr // each one's type, or else its first value
	loggersOf    map[types.Object]logger
	isFieldList  map[types.Type]bool // whether each slice type was written as one of zap's or slog's values
}

func newLoggers() loggers {
	return loggers{
		declarations: map[types.Object]ast.Expr{},
		loggersOf:    map[types.Object]logger{},
		isFieldList:  map[types.Type]bool{},
	}
}

// A logger says which library a package, a type or a value is from.
type logger int

const (
	untold    logger = iota // Its declaration doesn't show what it is.
	noLogger                // It has a type from some other library.
	anyLogger               // It's untold, but is named or used as a logger.
	logLogger
	logrusLogger
	zerologLogger
	sugaredLogger // zap's other one
	zapLogger
	slogLogger
)

var loggingPackages = map[string]logger{
	"log":                        logLogger,
	"log/slog":                   slogLogger,
	"golang.org/x/exp/slog":      slogLogger,
	"go.uber.org/zap":            zapLogger,
	"go.uber.org/zap/zapcore":    zapLogger,
	"github.com/sirupsen/logrus": logrusLogger,
	"github.com/rs/zerolog":      zerologLogger,
	"github.com/rs/zerolog/hlog": zerologLogger,
	"github.com/rs/zerolog/log":  zerologLogger,
}

// member returns what a package's or a logger's member of this name is, or what it returns.
func (l logger) member(name string) logger {
	switch {
	case name == "WithError" || name == "WithField" || name == "WithFields":
		return logrusLogger
	case l == untold:
		return untold
	case name == "S" || name == "Sugar" || name == "SugaredLogger":
		return sugaredLogger
	case name == "Desugar":
		return zapLogger
	case name == "NewStdLog" || name == "NewLogLogger":
		return logLogger
	}
	return l
}

// hasMessageFirst reports whether a library's calls take a message and then fields, and not what fmt.Print does.
func (l logger) hasMessageFirst() bool { return l == slogLogger || l == zapLogger }

var (
	loggerName = regexp.MustCompile(`(^log|Log)(ger)?$`)
	eventName  = regexp.MustCompile(`^(Debug|Info|Warn|Error|Fatal)$`)
)

func (r *reader) findLoggers() {
	var lists []ast.Expr
	r.eachDeclaration(func(pkg *goPackage, decl ast.Decl) {
		ast.Inspect(decl, func(node ast.Node) bool {
			switch node := node.(type) {
			case *ast.Field:
				r.declarations[r.info.Implicits[node]] = node.Type
				r.declareAs(node.Names, node.Type)
				if selector, ok := cmp.Or(innerPart(node.Type), node.Type).(*ast.SelectorExpr); ok && node.Names == nil {
					r.declareAs([]*ast.Ident{selector.Sel}, node.Type) // It's embedded.
				}
			case *ast.ArrayType, *ast.Ellipsis:
				lists = append(lists, node.(ast.Expr))
			case *ast.TypeSpec:
				r.declareAs([]*ast.Ident{node.Name}, node.Type)
			case *ast.ValueSpec:
				r.declareWith(mapped(node.Names, func(name *ast.Ident) ast.Expr { return name }), node.Values)
				r.declareAs(node.Names, node.Type)
			case *ast.AssignStmt:
				r.declareWith(node.Lhs, node.Rhs)
			case *ast.RangeStmt:
				r.declareWith([]ast.Expr{node.Value}, []ast.Expr{node.X})
			case *ast.TypeAssertExpr:
				if node.Type != nil && isUnknown(r.typeOf(node.X)) {
					r.checkSkipped(pkg.types, node.Type, &types.Info{Uses: r.info.Uses})
				}
			case *ast.CompositeLit:
				for _, element := range node.Elts {
					if pair, ok := element.(*ast.KeyValueExpr); ok && r.isFieldMap(node) {
						r.checkSkipped(pkg.types, pair.Key, r.info)
					}
				}
			}
			return true
		})
	})
	delete(r.declarations, nil)
	for _, syntax := range lists {
		if t, ok := r.typeOf(syntax).(*types.Slice); ok && isUnknown(t.Elem()) && r.loggerOf(syntax).hasMessageFirst() {
			r.isFieldList[t] = true
		}
	}
}

func (r *reader) declareAs(names []*ast.Ident, syntax ast.Expr) {
	for _, name := range names {
		if syntax != nil {
			r.declarations[r.info.Defs[name]] = syntax
		}
	}
}

// declareWith is given a value for each target, or one call for them all.
func (r *reader) declareWith(targets, values []ast.Expr) {
	for i, target := range targets {
		name, isName := target.(*ast.Ident)
		if !isName || len(values) == 0 {
			continue
		}
		if call, ok := ast.Unparen(values[0]).(*ast.CallExpr); i < len(values) {
			r.declarations[r.info.Defs[name]] = values[i]
		} else if ok && r.resultVariable(call, i) != nil {
			r.declarations[r.info.Defs[name]] = r.standIn(name, r.resultVariable(call, i))
		}
	}
}

// resultVariable returns one result of the service's function that's called, or else nil.
func (p *program) resultVariable(call *ast.CallExpr, i int) *types.Var {
	if signature, ok := p.typeOf(call.Fun).Underlying().(*types.Signature); ok && i < signature.Results().Len() {
		return signature.Results().At(i).Origin()
	}
	return nil
}

// loggerBehind works out the answer for loggerCalled.
func (r *reader) loggerBehind(call *ast.CallExpr) logger {
	function := r.unaliased(call.Fun)
	selector, ok := ast.Unparen(function).(*ast.SelectorExpr)
	if !ok || !r.isLibraryMember(function) && !types.IsInterface(r.typeOf(selector.X)) {
		return noLogger
	}
	if found := r.receiverLogger(selector.X); found != untold {
		return found
	}
	if slices.ContainsFunc(call.Args, func(argument ast.Expr) bool { return r.loggerOf(argument).hasMessageFirst() }) {
		return anyLogger
	}
	return max(untold.member(selector.Sel.Name), noLogger)
}

// receiverLogger is loggerOf for a value whose method is called.
func (r *reader) receiverLogger(expr ast.Expr) logger {
	found, name := r.loggerOf(expr), lastName(expr)
	if call, ok := ast.Unparen(expr).(*ast.CallExpr); ok {
		if name = lastName(call.Fun); found == untold && len(call.Args) == 0 && eventName.MatchString(name) {
			return zerologLogger
		}
	}
	if found == untold && loggerName.MatchString(name) {
		return anyLogger
	}
	return found
}

// loggerOf is given a package, a type or a value. A collection counts as its elements.
func (r *reader) loggerOf(expr ast.Expr) logger {
	if named := namedOf(r.typeOf(expr)); named != nil {
		return r.declaredLogger(named.Obj())
	}
	switch expr := expr.(type) {
	case *ast.Ident:
		return r.declaredLogger(r.objectOf(expr))
	case *ast.SelectorExpr:
		if !r.isLibraryMember(expr) {
			return r.declaredLogger(r.objectOf(expr))
		}
		// A member of another library's value may be anything.
		if found := r.receiverLogger(expr.X); found != noLogger {
			return found.member(expr.Sel.Name)
		} else if r.libraryName(expr) != "" {
			return noLogger
		}
	case *ast.CallExpr:
		if result := r.resultVariable(expr, 0); result != nil {
			return r.declaredLogger(result)
		} else if r.builtinName(expr) != "" && len(expr.Args) > 0 {
			return r.loggerOf(expr.Args[0])
		} else if found := r.loggerOf(expr.Fun); found != noLogger {
			return found
		}
	case *ast.StructType:
		return r.embeddedLogger(expr.Fields)
	case *ast.InterfaceType:
		return r.embeddedLogger(expr.Methods)
	default:
		if inner := innerPart(expr); inner != nil {
			return r.loggerOf(inner)
		}
	}
	return untold
}

// innerPart returns the part of an expression that says what it is or holds, or else nil.
func innerPart(expr ast.Expr) ast.Expr {
	switch expr := expr.(type) {
	case *ast.ParenExpr:
		return expr.X
	case *ast.StarExpr:
		return expr.X
	case *ast.UnaryExpr:
		return expr.X
	case *ast.IndexExpr:
		return expr.X
	case *ast.TypeAssertExpr:
		return expr.Type
	case *ast.CompositeLit:
		return expr.Type
	case *ast.ArrayType:
		return expr.Elt
	case *ast.Ellipsis:
		return expr.Elt
	case *ast.MapType:
		return expr.Value
	}
	return nil
}

func (r *reader) declaredLogger(object types.Object) logger {
	if imported, ok := object.(*types.PkgName); ok {
		return max(loggingPackages[imported.Imported().Path()], noLogger)
	}
	if v, ok := object.(*types.Var); ok {
		object = v.Origin()
	}
	if _, isKnown := r.loggersOf[object]; !isKnown && r.declarations[object] != nil {
		r.loggersOf[object] = untold // in case it's declared in terms of itself
		r.loggersOf[object] = r.loggerOf(r.declarations[object])
		if _, isType := object.(*types.TypeName); isType && types.IsInterface(object.Type()) && loggerName.MatchString(object.Name()) {
			r.loggersOf[object] = max(r.loggersOf[object], anyLogger)
		}
	}
	return r.loggersOf[object]
}

func (r *reader) embeddedLogger(fields *ast.FieldList) (found logger) {
	for _, field := range fields.List {
		if len(field.Names) == 0 {
			found = max(found, r.loggerOf(field.Type))
		}
	}
	return found
}
