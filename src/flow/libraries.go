package flow

import (
	"go/ast"
	"go/types"
)

// libraryName returns a name such as "database/sql.Open" for a member of an imported package, or
// else "".
func (p *program) libraryName(expr ast.Expr) string {
	if selector, ok := ast.Unparen(expr).(*ast.SelectorExpr); ok {
		if imported, ok := p.objectOf(selector.X).(*types.PkgName); ok {
			return imported.Imported().Path() + "." + selector.Sel.Name
		}
	}
	return ""
}

// libraryCall returns the result of a call to a library function whose text is known.
func (b *body) libraryCall(call *ast.CallExpr) (ID, bool) {
	if len(call.Args) == 0 {
		return none, false
	}
	switch b.libraryName(call.Fun) {
	case "errors.New":
		return b.made(call, b.printed(call.Args[0])), true
	case "fmt.Errorf":
		return b.made(call, b.formatted(call, 0)), true
	case "fmt.Sprintf":
		return b.formatted(call, 0), true
	}
	return none, false
}

func (b *body) made(expr ast.Expr, text ID) ID { return b.add(Made{b.site(expr.Pos()), text}) }

// librarySentinels has the texts of the standard library's best-known errors.
var librarySentinels = map[string]string{
	"context.Canceled":         "context canceled",
	"context.DeadlineExceeded": "context deadline exceeded",
	"database/sql.ErrNoRows":   "sql: no rows in result set",
	"database/sql.ErrTxDone":   "sql: transaction has already been committed or rolled back",
	"errors.ErrUnsupported":    "unsupported operation",
	"io.EOF":                   "EOF",
	"io.ErrClosedPipe":         "io: read/write on closed pipe",
	"io.ErrShortWrite":         "short write",
	"io.ErrUnexpectedEOF":      "unexpected EOF",
	"io/fs.ErrExist":           "file already exists",
	"io/fs.ErrNotExist":        "file does not exist",
	"io/fs.ErrPermission":      "permission denied",
	"net.ErrClosed":            "use of closed network connection",
	"os.ErrExist":              "file already exists",
	"os.ErrNotExist":           "file does not exist",
	"os.ErrPermission":         "permission denied",
}
