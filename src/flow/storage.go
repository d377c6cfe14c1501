package flow

import (
	"go/ast"
	"go/types"
)

// storage follows errors through package variables and fields. Any function may use one
// at any time, so a read can give whatever is ever stored there, in any instance of a struct.
type storage struct {
	stores        map[*types.Var]ID
	reassignments map[*types.Var]ID // what statements store, as against declarations and literals
	isTied        map[twin]bool
}

func newStorage() storage {
	return storage{
		stores:        map[*types.Var]ID{},
		reassignments: map[*types.Var]ID{},
		isTied:        map[twin]bool{},
	}
}

func isGlobal(v *types.Var) bool { return v.Pkg() != nil && v.Parent() == v.Pkg().Scope() }

func isStorage(v *types.Var) bool { return v.IsField() || isGlobal(v) }

// storageOf returns the package variable or field that an expression names, or else nil.
func (p *program) storageOf(expr ast.Expr) *types.Var {
	if v, ok := p.objectOf(expr).(*types.Var); ok && isStorage(v) {
		return v.Origin()
	}
	return nil
}

// cellOf returns all that's ever stored in a variable.
func (r *reader) cellOf(v *types.Var) ID {
	if _, ok := r.stores[v]; !ok {
		r.stores[v] = r.newCell()
	}
	return r.stores[v]
}

func (r *reader) store(v *types.Var, value ID) {
	if value != none {
		r.include(r.cellOf(v.Origin()), value)
	}
}

func (r *reader) reassign(v *types.Var, value ID) {
	if _, ok := r.reassignments[v]; !ok {
		r.reassignments[v] = r.newCell()
	}
	r.include(r.reassignments[v], value)
	r.store(v, value)
}

// contents is cellOf for an expression that reads v. If the service stores nothing there, then
// something else must, such as a decoder.
func (b *body) contents(expr ast.Expr, v *types.Var, t types.Type) ID {
	return b.orElse(b.cellOf(v), func() ID {
		if b.isList(v.Type()) && !b.isEmpty(b.startingContents(v)) {
			return b.unknownWith(expr, t, []ID{b.startingContents(v)})
		}
		return b.unknownOf(expr, t)
	})
}

// load returns the value of an expression that reads v as type t.
func (b *body) load(expr ast.Expr, v *types.Var, t types.Type) ID {
	v = v.Origin()
	if isString(v.Type()) || !b.isFollowed(t) {
		return b.unknownOf(expr, t)
	}
	stored := Stored{Site: b.site(expr.Pos()), Name: code(expr), Value: b.contents(expr, v, t)}
	if isGlobal(v) {
		stored.Name = v.Pkg().Name() + "." + v.Name()
	}
	id := b.add(stored)
	if b.isCarrier(v.Type()) || b.isList(v.Type()) {
		b.storedIn[id] = v
	}
	b.onceLinked.do(func() {
		_, isReassigned := b.reassignments[v]
		stored.IsSentinel = isGlobal(v) && !isReassigned && b.isEmpty(b.addedTo[v]) && !isChannel(v.Type())
		b.graph.Values[id] = stored
	})
	return b.asStored(id, v)
}

// insert adds a value to a slice, a map or a channel, which stands for all of its elements.
func (b *body) insert(collection ast.Expr, value ID) {
	if v := b.local(collection); v != nil {
		b.set(v, b.oneOf(b.get(v), value))
	} else if v := b.storageOf(collection); v != nil {
		b.reassign(v, value)
	} else if contents := b.insides[collection]; contents != none {
		b.noteInsertion(contents, value, b.typeOf(collection))
	} else if outer, ok := ast.Unparen(collection).(*ast.IndexExpr); ok {
		b.insert(b.inside(outer.X), value)
	} else if pointer, ok := ast.Unparen(collection).(*ast.StarExpr); ok {
		b.insert(pointer.X, value)
	}
}

// element returns what can come out of a collection, as type t.
func (b *body) element(collection ast.Expr, t types.Type) ID {
	collection = b.inside(collection)
	from := b.typeOf(collection)
	if !b.isCollection(from) {
		b.visit(collection)
		return b.unknownOf(collection, t)
	}
	if isChannel(from) {
		return b.receive(collection, t)
	}
	return b.elementOf(b.value(collection), from)
}

// readGlobals reads a package's var declarations. Each is a function of its own, named like the variable.
func (r *reader) readGlobals(pkg *goPackage, decl ast.Decl) {
	for _, spec := range varSpecs(decl) {
		if len(spec.Values) == 0 {
			continue
		}
		b := r.newBody(&function{name: pkg.name + "." + spec.Names[0].Name})
		to := mapped(spec.Names, func(name *ast.Ident) types.Type { return b.typeOf(name) })
		for i, value := range b.values(spec.Values, to) {
			if v := b.storageOf(spec.Names[i]); v != nil {
				b.store(v, value)
			}
		}
	}
}
