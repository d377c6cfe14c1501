package flow

import (
	"go/ast"
	"go/types"
)

// A reader builds the Graph of one program. Each of its parts is described in the file that declares it, beside
// its constructor.
type reader struct {
	*program
	channels
	closures
	dispatch
	errorFields
	fates
	iterators
	links
	lists
	loggers
	numbering
	picking
	shapes
	sharing
	stages
	storage
	readsLogs         bool // withlogs.go has all that this changes.
	graph             Graph
	functions         map[*types.Func]*function
	aliases           map[types.Object]ast.Expr
	carriers          map[types.Type]bool     // the answers of isCarrier
	isErrorValue      map[ID]bool             // whether each value is an error, for those that go on to lose their type
	isLibraryArgument map[*ast.UnaryExpr]bool // A library is taken to be done with an address when it returns.
	tasks             map[*types.Var][]ID     // the errors of the functions that each errgroup.Group runs
	topLevel          ast.Decl                // the declaration that's being read
}

func newReader(p *program, readsLogs bool) *reader {
	return &reader{
		program:     p,
		channels:    newChannels(),
		closures:    newClosures(),
		dispatch:    newDispatch(p),
		errorFields: newErrorFields(),
		fates:       newFates(),
		iterators:   newIterators(),
		links:       newLinks(),
		lists:       newLists(),
		loggers:     newLoggers(),
		numbering:   newNumbering(),
		picking:     newPicking(),
		shapes:      newShapes(p),
		sharing:     newSharing(),
		storage:     newStorage(),

		readsLogs:         readsLogs,
		graph:             Graph{Values: []Value{none: OneOf{}}, Warnings: p.warnings},
		functions:         map[*types.Func]*function{},
		aliases:           p.findAliases(),
		carriers:          map[types.Type]bool{},
		isErrorValue:      map[ID]bool{},
		isLibraryArgument: map[*ast.UnaryExpr]bool{},
		tasks:             map[*types.Var][]ID{},
	}
}

// A function is one that the service declares.
type function struct {
	id            int
	name          string
	syntax        ast.Node
	isErrorMethod bool
	literalCount  int
	signature     *types.Signature
	receiver      ID
	parameters    []ID
	results       []ID // a cell for each of outputsOf, and then for each value that it yields
	uses          ID   // a cell, if logs are read
}

// Read returns the graph of the service that has these files.
func Read(files []File, tags []string, readsLogs bool) Graph {
	r := newReader(load(files, tags), readsLogs)
	r.prepareForLogs()
	r.declareFunctions() // so that a body can call those that come after it
	r.findFates()        // so that a body knows what will become of a reference that it hands on
	r.readBodies()
	r.onceRead.run()
	r.link()
	r.onceLinked.run()
	r.onceComplete.run()
	return r.graph
}

func (r *reader) declareFunctions() {
	r.eachFunction(func(pkg *goPackage, decl *ast.FuncDecl, object *types.Func) {
		r.functions[object] = r.declare(functionName(pkg, decl), object.Signature(), decl)
	})
}

// readBodies reads the functions, and then the values that package variables are declared with.
func (r *reader) readBodies() {
	r.eachFunction(func(_ *goPackage, decl *ast.FuncDecl, object *types.Func) {
		r.topLevel = decl
		r.readBody(r.functions[object], decl.Body)
	})
	r.eachDeclaration(func(pkg *goPackage, decl ast.Decl) {
		r.topLevel = decl
		r.readGlobals(pkg, decl)
	})
}

func (r *reader) declare(name string, signature *types.Signature, syntax ast.Node) *function {
	f := &function{id: len(r.graph.Functions), name: name, syntax: syntax, signature: signature}
	if f.isErrorMethod = isErrorMethod(f); f.isErrorMethod {
		r.declareFields(f)
	} else {
		r.declareParameters(f)
	}
	var errors []ID
	for i, v := range outputsOf(signature) {
		f.results = append(f.results, r.newCell())
		if isError(v.Type()) || isErrorPointer(v.Type()) {
			errors = append(errors, f.results[i])
		}
	}
	if !f.isErrorMethod {
		errors = append(errors, r.declareYields(f)...)
	}
	r.declareUses(f)
	r.graph.Functions = append(r.graph.Functions, Function{
		Name: name, Receiver: f.receiver, Parameters: f.parameters, Results: f.results, Errors: errors, Uses: f.uses,
	})
	return f
}

// functionName returns a name such as store.Open or store.DB.Get.
func functionName(pkg *goPackage, decl *ast.FuncDecl) string {
	if decl.Recv == nil || len(decl.Recv.List) == 0 {
		return pkg.name + "." + decl.Name.Name
	}
	receiver := ast.Unparen(decl.Recv.List[0].Type)
	if pointer, ok := receiver.(*ast.StarExpr); ok {
		receiver = pointer.X
	}
	return pkg.name + "." + types.ExprString(withoutTypeArguments(receiver)) + "." + decl.Name.Name
}
