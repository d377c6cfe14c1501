package flow

import (
	"bytes"
	"cmp"
	"errors"
	"fmt"
	"go/ast"
	"go/build"
	"go/parser"
	"go/token"
	"go/types"
	"io"
	"path"
	"regexp"
	"slices"
	"strings"
)

// A program is the service's packages, parsed and type-checked. Its libraries aren't read, so that
// no Go installation or module cache is needed. Whatever comes from one has an invalid type.
type program struct {
	fset     *token.FileSet
	info     *types.Info
	packages []*goPackage
	byPath   map[string][]*goPackage
	warnings []string
}

type goPackage struct {
	name       string
	importPath string
	moduleDir  string // or "" if there's no go.mod above it
	files      []*ast.File
	types      *types.Package // nil until it has been checked
	isChecking bool
}

func load(files []File, tags []string) *program {
	p := &program{
		fset:   token.NewFileSet(),
		byPath: map[string][]*goPackage{},
		info: &types.Info{
			Types:      map[ast.Expr]types.TypeAndValue{},
			Defs:       map[*ast.Ident]types.Object{},
			Uses:       map[*ast.Ident]types.Object{},
			Implicits:  map[ast.Node]types.Object{},
			Selections: map[*ast.SelectorExpr]*types.Selection{},
		},
	}
	modules := findModules(files)
	for _, file := range files {
		if !isBuilt(file, tags) {
			continue
		}
		syntax, err := parser.ParseFile(p.fset, file.Path, file.Contents, parser.SkipObjectResolution)
		if err != nil {
			p.warnings = append(p.warnings, validText(fmt.Sprintf("skipped a file: %v", err)))
			continue
		}
		spellOutIterators(syntax)
		pkg := p.packageFor(path.Dir(file.Path), syntax.Name.Name, modules)
		pkg.files = append(pkg.files, syntax)
	}
	if len(p.packages) > 1 && slices.ContainsFunc(p.packages, hasNoModule) {
		p.warnings = append(p.warnings, "some packages have no go.mod, so calls to them aren't followed")
	}
	for _, pkg := range p.packages {
		p.check(pkg)
	}
	return p
}

func hasNoModule(pkg *goPackage) bool { return pkg.moduleDir == "" }

var moduleLine = regexp.MustCompile(`(?m)^\s*module\s+"?([^\s"]+)`)

// findModules returns the module path for each folder that has a go.mod.
func findModules(files []File) map[string]string {
	modules := map[string]string{}
	for _, file := range files {
		if path.Base(file.Path) != "go.mod" {
			continue
		}
		if match := moduleLine.FindSubmatch(file.Contents); match != nil {
			modules[path.Dir(file.Path)] = string(match[1])
		}
	}
	return modules
}

func isBuilt(file File, tags []string) bool {
	if !strings.HasSuffix(file.Path, ".go") {
		return false
	}
	context := build.Context{
		GOOS: "linux", GOARCH: "amd64", Compiler: "gc", CgoEnabled: true,
		BuildTags: tags, ReleaseTags: build.Default.ReleaseTags,
		OpenFile: func(string) (io.ReadCloser, error) {
			return io.NopCloser(bytes.NewReader(file.Contents)), nil
		},
	}
	matches, err := context.MatchFile(path.Split(file.Path))
	return matches || err != nil // The parser reports a damaged file.
}

func (p *program) packageFor(dir, name string, modules map[string]string) *goPackage {
	// No import can name a path that begins with a slash.
	importPath, moduleDir := "/"+dir, ""
	for above, below := dir, ""; ; above, below = path.Dir(above), path.Join(path.Base(above), below) {
		if module, ok := modules[above]; ok {
			importPath, moduleDir = path.Join(module, below), above
			break
		}
		if above == path.Dir(above) {
			break
		}
	}
	for _, pkg := range p.byPath[importPath] {
		if pkg.name == name && pkg.moduleDir == moduleDir {
			return pkg
		}
	}
	pkg := &goPackage{name: name, importPath: importPath, moduleDir: moduleDir}
	p.packages = append(p.packages, pkg)
	p.byPath[importPath] = append(p.byPath[importPath], pkg)
	return pkg
}

type importerFunc func(importPath string) (*types.Package, error)

func (f importerFunc) Import(importPath string) (*types.Package, error) { return f(importPath) }

func (p *program) check(pkg *goPackage) {
	if pkg.types != nil || pkg.isChecking {
		return
	}
	pkg.isChecking = true
	config := types.Config{
		Importer:    importerFunc(func(path string) (*types.Package, error) { return p.imported(pkg, path) }),
		FakeImportC: true,
		Error:       func(error) {}, // With the libraries missing, type errors are expected.
	}
	// Where go/types gives up too much for a library's value, the code is checked again in disguise.
	var restorers []func()
	for {
		pkg.types, _ = config.Check(pkg.importPath, p.fset, pkg.files, p.info)
		more := p.disguise(pkg)
		if len(more) == 0 {
			break
		}
		restorers = append(restorers, more...)
	}
	for _, restore := range restorers {
		restore()
	}
}

// checkSkipped checks an expression that go/types skips, because the one around it has a library's type.
func (p *program) checkSkipped(pkg *types.Package, expr ast.Expr, info *types.Info) {
	_ = types.CheckExpr(p.fset, pkg, expr.Pos(), expr, info) // With the libraries missing, it may fail.
}

// disguise returns a function to undo each of its changes.
func (p *program) disguise(pkg *goPackage) (restorers []func()) {
	replace := func(place *ast.Expr, with ast.Expr) {
		original := *place
		*place, restorers = with, append(restorers, func() { *place = original })
	}
	for _, file := range pkg.files {
		ast.Inspect(file, func(node ast.Node) bool {
			switch node := node.(type) {
			case *ast.CallExpr:
				// The arguments are skipped in a call of a value of an unknown type, though not if the callee
				// itself is unknown. So f(x) becomes f._(x).
				if callee := p.info.Types[node.Fun]; len(node.Args) > 0 && callee.IsValue() && isUnknown(callee.Type) {
					replace(&node.Fun, &ast.SelectorExpr{X: node.Fun, Sel: ast.NewIdent("_")})
				}
				// A call has its result's type whatever it's passed, so E(x) becomes func(any) E {}(x).
				if t := p.lostErrorType(node); t != nil {
					signature := functionType(t.Pos(), []ast.Expr{&ast.InterfaceType{Methods: &ast.FieldList{}}}, t)
					replace(&node.Fun, &ast.FuncLit{Type: signature, Body: &ast.BlockStmt{}})
				}
			case *ast.GenDecl:
				if node.Tok != token.CONST {
					break
				}
				// That wouldn't be a constant, so `const C = E(x)` becomes `const C E = E(x)`.
				for _, spec := range node.Specs {
					if spec := spec.(*ast.ValueSpec); spec.Type == nil && p.lostErrorType(spec.Values...) != nil {
						replace(&spec.Type, p.lostErrorType(spec.Values...))
					}
				}
				return false
			}
			return true
		})
	}
	return restorers
}

// lostErrorType returns E if each expression is E(x), for one of the service's error types, and one of them
// has no type because x is from a library. Otherwise it returns nil.
func (p *program) lostErrorType(exprs ...ast.Expr) (lost ast.Expr) {
	var first types.Type
	for _, expr := range exprs {
		call, ok := ast.Unparen(expr).(*ast.CallExpr)
		if !ok || len(call.Args) != 1 || !p.info.Types[call.Fun].IsType() {
			return nil
		}
		t := p.typeOf(call.Fun)
		if first = cmp.Or(first, t); !types.Identical(first, t) {
			return nil
		}
		if p.typeOf(call) == types.Typ[types.Invalid] && isConcreteError(t) {
			lost = call.Fun
		}
	}
	return lost
}

func (p *program) imported(from *goPackage, importPath string) (*types.Package, error) {
	var found *goPackage
	for _, pkg := range p.byPath[importPath] {
		if pkg.name != "main" && (found == nil || pkg.moduleDir == from.moduleDir) {
			found = pkg
		}
	}
	if found != nil {
		// It still has no types if it's in an import cycle.
		if p.check(found); found.types != nil {
			return found.types, nil
		}
	}
	// Given a package and an error, go/types keeps the package's name and knows none of its members.
	return types.NewPackage(importPath, guessName(importPath)), errors.New("not in the service")
}

var versionSuffix = regexp.MustCompile(`[./]v[0-9]+$`)

func guessName(importPath string) string {
	name := path.Base(versionSuffix.ReplaceAllString(importPath, ""))
	return strings.TrimSuffix(strings.TrimPrefix(name, "go-"), "-go")
}
