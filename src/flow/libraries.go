package flow

import (
	"go/ast"
	"go/types"
	"slices"
	"strings"
)

// libraryName returns a name such as "database/sql.Open" for a member of an imported package, or
// else "".
func (p *program) libraryName(expr ast.Expr) string {
	if selector, ok := ast.Unparen(expr).(*ast.SelectorExpr); ok {
		if imported, ok := p.objectOf(selector.X).(*types.PkgName); ok {
			return imported.Imported().Path() + "." + selector.Sel.Name
		}
	}
	return ""
}

// knownName is libraryName, with one name for the packages that work alike.
func (p *program) knownName(expr ast.Expr) string {
	name := p.libraryName(expr)
	if member, ok := strings.CutPrefix(name, "github.com/cockroachdb/errors."); ok {
		return pkgErrors + member
	}
	return name
}

func isErrorsAs(name string) bool {
	return name == "errors.As" || name == pkgErrors+"As" || name == xerrors+"As"
}

// libraryFate returns what a library's function may do with argument i.
func (r *reader) libraryFate(function ast.Expr, i int) fate {
	switch function = r.unaliased(function); {
	case i == 1 && isErrorsAs(r.knownName(function)):
		return target
	case r.onlyReads(function):
		return 0
	case plainErrorDecoderName.MatchString(lastName(function)):
		return overwritten | decodedInto
	}
	return overwritten
}

// libraryCall returns the result of a call to a library function whose text is known.
func (b *body) libraryCall(call *ast.CallExpr) (ID, bool) {
	name, args := b.knownName(b.forwardedTo(b.unaliased(call.Fun))), call.Args
	switch len(args) {
	case 0:
		return b.groupWait(call)
	case 1:
		if b.groupGo(call) {
			return b.unknown(call), true
		}
		if generic, ok := call.Fun.(*ast.IndexExpr); ok && b.libraryName(generic.X) == "errors.AsType" {
			return b.errorsAsType(call, generic.Index), true
		}
	default:
		if isErrorsAs(name) {
			return none, b.errorsAs(call)
		}
		switch name {
		case "maps.Copy", "golang.org/x/exp/maps.Copy":
			return b.builtinCall("copy", call), true
		case pkgErrors + "Wrap", pkgErrors + "WithMessage":
			return b.wrapped(call, b.printed(args[1])), true
		case pkgErrors + "Wrapf", pkgErrors + "WithMessagef":
			return b.wrapped(call, b.formatted(call, 1)), true
		case grpcStatus + "Error":
			return b.status(call, b.printed(args[1])), true
		case grpcStatus + "Errorf":
			return b.status(call, b.formatted(call, 1)), true
		}
	}
	switch name {
	case "errors.New":
		return b.made(call, b.printed(args[0])), true
	case pkgErrors + "New", xerrors + "New":
		return b.libraryError(b.made(call, b.printed(args[0])), none), true
	case "fmt.Errorf":
		return b.made(call, b.formatted(call, 0)), true
	case pkgErrors + "Errorf", pkgErrors + "Newf", xerrors + "Errorf":
		made := b.made(call, b.formatted(call, 0))
		return b.libraryError(made, made), true
	case "fmt.Sprintf":
		return b.formatted(call, 0), true
	case "fmt.Sprint", "fmt.Sprintln":
		if !call.Ellipsis.IsValid() {
			return b.sprinted(args, b.value, name == "fmt.Sprintln"), true
		}
		return b.spreadOperands(args[0], name == "fmt.Sprintln")
	case "errors.Join":
		return b.join(call), true
	case pkgErrors + "WithStack":
		return b.asError(args[0]), true
	}
	return none, false
}

const (
	pkgErrors  = "github.com/pkg/errors."
	xerrors    = "golang.org/x/xerrors."
	grpcStatus = "google.golang.org/grpc/status."
)

// wrapped returns an error that has this text in front of the call's first argument.
func (b *body) wrapped(call *ast.CallExpr, text ID) ID {
	inner := b.asError(call.Args[0])
	return b.libraryError(b.made(call, b.add(Joined{text, b.text(": "), inner})), inner)
}

func (b *body) asError(expr ast.Expr) ID {
	return b.valueAs(expr, types.Universe.Lookup("error").Type())
}

func (r *reader) libraryError(value, wrapped ID) ID {
	return r.add(Typed{TypeID: libraryType, Value: value, Wrapped: wrapped})
}

func (b *body) status(call *ast.CallExpr, text ID) ID {
	statusCode := b.add(Named{code(call.Args[0]), none})
	text = b.add(Joined{b.text("rpc error: code = "), statusCode, b.text(" desc = "), text})
	return b.libraryError(b.made(call, text), none)
}

// join returns errors.Join's error, which has a line for each argument that isn't nil.
func (b *body) join(call *ast.CallExpr) ID {
	lines := func(first, rest ID) ID {
		return b.add(Typed{TypeID: plainType, Value: b.made(call, b.add(Joined{first, b.text("\n"), rest})), Wrapped: b.oneOf(first, rest)})
	}
	if call.Ellipsis.IsValid() {
		list, element := b.newCell(), b.value(b.inside(call.Args[0]))
		b.include(list, element)
		b.include(list, lines(element, list))
		return list
	}
	values := mapped(call.Args, b.asError)
	rest := values[len(values)-1]
	for _, value := range slices.Backward(values[:len(values)-1]) {
		rest = b.add(OneOf{value, lines(value, rest), rest})
	}
	return rest
}

func (b *body) made(expr ast.Expr, text ID) ID { return b.add(Made{b.site(expr.Pos()), text, none}) }

func (b *body) librarySentinel(expr ast.Expr, text string) ID {
	value := b.text(text)
	b.isErrorValue[value] = true
	if name := b.libraryName(expr); name == "context.DeadlineExceeded" || name == "net.ErrClosed" {
		value = b.libraryError(value, none) // It's a net.Error, and the rest are plain.
	}
	return b.add(Stored{Site: b.site(expr.Pos()), Name: code(expr), IsSentinel: true, Value: value})
}

// librarySentinels has the texts of the standard library's best-known errors.
var librarySentinels = map[string]string{
	"context.Canceled":         "context canceled",
	"context.DeadlineExceeded": "context deadline exceeded",
	"database/sql.ErrNoRows":   "sql: no rows in result set",
	"database/sql.ErrTxDone":   "sql: transaction has already been committed or rolled back",
	"errors.ErrUnsupported":    "unsupported operation",
	"io.EOF":                   "EOF",
	"io.ErrClosedPipe":         "io: read/write on closed pipe",
	"io.ErrShortWrite":         "short write",
	"io.ErrUnexpectedEOF":      "unexpected EOF",
	"io/fs.ErrExist":           "file already exists",
	"io/fs.ErrNotExist":        "file does not exist",
	"io/fs.ErrPermission":      "permission denied",
	"net.ErrClosed":            "use of closed network connection",
	"os.ErrExist":              "file already exists",
	"os.ErrNotExist":           "file does not exist",
	"os.ErrPermission":         "permission denied",
}
