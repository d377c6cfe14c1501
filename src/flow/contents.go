package flow

import (
	"go/ast"
	"go/types"
)

// lists follows the errors whose type is a collection or a function, such as `type List []error`. Each
// stands for its own text, like any other error, and is read as if it were a struct with one field for its
// contents. Unlike a real field, that's a container of its own for each place that makes a list.
type lists struct {
	insides    map[ast.Expr]ID // the value of each name that inside has made up
	contentsBy map[listOfType]ID
	addedTo    map[*types.Var]ID // a container for the lists that a field or a package variable starts as
	listsIn    map[*types.Var]ID // one value for all of its lists, which each append shares
	backing    map[ID]ID         // the collection that each container was appended to or converted from
	obtained   map[ID]obtainedList
	otherNames map[ID]ID // what each of those was before it was remade
}

func newLists() lists {
	return lists{
		insides:    map[ast.Expr]ID{},
		contentsBy: map[listOfType]ID{},
		addedTo:    map[*types.Var]ID{},
		listsIn:    map[*types.Var]ID{},
		backing:    map[ID]ID{},
		obtained:   map[ID]obtainedList{},
		otherNames: map[ID]ID{},
	}
}

type listOfType struct {
	list  ID
	named *types.Named
}

// An obtainedList is a value from a call, which may be a list that each caller goes on to fill differently.
type obtainedList struct {
	function string
	expr     ast.Expr
	declared types.Type // If that isn't the list's, it may be any other error too.
	sameAs   ID         // the lists that the call was passed, and may have returned
}

func (r *reader) isList(t types.Type) bool {
	named := namedOf(t)
	return named != nil && !types.IsInterface(named) && r.isCarrier(named.Underlying()) && isError(t)
}

func (r *reader) newContainer(list types.Type, elements ID) ID {
	container, shape := r.newCell(), pointee(list).Underlying()
	r.containers[container], r.isMadeChannel[container] = r.depthOf(shape), isChannel(shape)
	r.include(container, elements)
	return container
}

// newList makes a list with the elements of a collection, whose memory it may share, and then these others.
func (b *body) newList(expr ast.Expr, t types.Type, backing, others ID) ID {
	container := b.newContainer(t, b.oneOf(backing, others))
	b.backing[container] = backing
	if list, ok := b.newError(expr, t, []ID{container}); ok {
		return list
	}
	return b.blank(expr.Pos(), code(expr))
}

// contentsOf returns what's in those of a value's errors that are lists of type t.
func (b *body) contentsOf(expr ast.Expr, list ID, t types.Type) ID {
	typeIDs := []int{b.typeID(namedOf(t)), b.typeID(types.NewPointer(namedOf(t)))}
	return b.contentsLike(Contents{Types: typeIDs, Otherwise: b.blank(expr.Pos(), code(expr))}, list)
}

// contentsLike always gives the same value for a list, so that its own contents aren't put in it again.
func (r *reader) contentsLike(contents Contents, list ID) ID {
	key := listOfType{list, r.numbered[contents.Types[0]].named}
	if _, ok := r.contentsBy[key]; !ok && list != none {
		contents.List = list
		r.contentsBy[key] = r.add(contents)
	}
	return r.contentsBy[key]
}

// contentsIn returns a value's contents if it's a list with this type, or a pointer to one.
func (r *reader) contentsIn(id ID, typeID int) (ID, bool) {
	list, ok := r.graph.Values[id].(Typed)
	return list.Contents, ok && list.Contents != none && r.numbered[list.TypeID].named == r.numbered[typeID].named
}

// inside is given an expression that's used as a collection or a function. It returns one for the
// contents if that's a list, and otherwise the same one.
func (b *body) inside(expr ast.Expr) ast.Expr {
	t := b.typeOf(expr)
	if !b.isList(t) {
		return expr
	}
	name := &ast.Ident{NamePos: expr.Pos(), Name: code(expr)}
	b.info.Types[name] = types.TypeAndValue{Type: pointee(t).Underlying()}
	b.insides[name] = b.contentsOf(expr, b.value(expr), t)
	return name
}

// appendedList returns the result of append, for a list that gets these elements.
func (b *body) appendedList(call *ast.CallExpr, t types.Type, list, elements ID) ID {
	// A field has all of its lists' elements already, so reading it again would only make a second chain.
	if v := b.storedIn[list]; v != nil {
		if b.listsIn[v] == none {
			b.listsIn[v] = b.detach(b.graph.Values[list].(Stored).Value)
		}
		list = b.listsIn[v]
	}
	return b.newList(call, t, b.contentsOf(call.Args[0], list, t), elements)
}

// reshaped returns a value that changes its type, if that makes an error or takes out its contents.
func (b *body) reshaped(expr ast.Expr, value ID, from, to types.Type) ID {
	isConcrete := func(t types.Type) bool { return !types.IsInterface(t) && !isUnknown(t) }
	if from == types.Typ[types.Invalid] && b.mayBeLibraryConstant(expr) && isErrorByValue(to) {
		return b.fromLibrary(expr, value, to)
	}
	if !isConcrete(from) || isString(from) || b.isNil(expr) || namedOf(from) != nil && namedOf(from) == namedOf(to) {
		return value
	}
	if !isConcrete(to) {
		if (isError(to) || isUnknown(to)) && !isError(from) && embedsLibrary(from) {
			return b.blank(expr.Pos(), code(expr)) // Its Error method is the library's.
		}
		return value
	}
	if b.isList(from) {
		value = b.contentsOf(expr, value, from)
	}
	if b.isList(to) {
		return b.newList(expr, to, value, none)
	}
	if isError(to) {
		return b.fresh(expr, to)
	}
	return value
}

// mayFill is told of a place that's about to be used by its address. An error there needn't stay nil.
func (b *body) mayFill(place ast.Expr) {
	if v := b.local(place); v != nil && isErrorByValue(v.Type()) && len(b.choices(b.get(v))) == 0 {
		b.set(v, b.oneOf(b.get(v), b.fresh(place, v.Type())))
	}
}

// fillByLibrary is told of an expression whose address a library may store through.
func (b *body) fillByLibrary(expr ast.Expr, value ID) {
	if t := b.typeOf(expr); b.isList(t) {
		b.fillList(expr, value, t, b.blank(expr.Pos(), code(expr)))
	}
}

// fillList is told of a store through a pointer to a list, which then has these contents.
func (b *body) fillList(expr ast.Expr, list ID, t types.Type, contents ID) {
	into, depth := b.contentsOf(expr, list, t), b.depthOf(pointee(t).Underlying())
	b.insertions = append(b.insertions, insertion{into: into, value: contents, depth: depth, isWhole: true})
}

// startingContents returns the container for the empty lists that a field or a package variable starts as.
func (r *reader) startingContents(v *types.Var) ID {
	if _, ok := r.addedTo[v]; !ok {
		r.addedTo[v] = r.newContainer(v.Type(), none)
	}
	return r.addedTo[v]
}

// obtain is told of an error that a function gets from a call, and returns it.
func (b *body) obtain(expr ast.Expr, t types.Type, value, sameAs ID) ID {
	if isError(t) {
		b.obtained[value] = obtainedList{b.name, expr, t, sameAs}
	}
	return value
}

// handedBackLists returns those of a call's receiver and arguments that are lists, and that it may return.
func (b *body) handedBackLists(call *ast.CallExpr, target ID, values []ID) (lists ID) {
	isHandedBack := func(expr ast.Expr) bool { return b.fateOf[expr].has(handedBack) && b.isList(b.typeOf(expr)) }
	if targets, ok := b.graph.Values[target].(OneOf); ok && isHandedBack(b.receiverOf(call.Fun)) {
		for _, id := range targets {
			if method, ok := b.graph.Values[id].(Method); ok {
				lists = b.oneOf(lists, method.Receiver)
			}
		}
	}
	for i, argument := range call.Args {
		if isHandedBack(argument) {
			lists = b.oneOf(lists, values[i])
		}
	}
	return lists
}

// remake is told of an insertion into a list, which may be an obtained value. The caller then makes a list of
// its own, as it would by append, so that no other caller's gets that too. It returns the list's other names.
func (r *reader) remake(id ID, in insertion) ID {
	obtained, ok := r.obtained[id]
	if !ok || in.isReturned {
		return r.otherNames[id]
	}
	t := obtained.declared
	r.walk(id, func(source ID) bool {
		if _, ok := r.contentsIn(source, in.boxedAs); ok && types.IsInterface(t) {
			t = r.typeNumbered(r.graph.Values[source].(Typed).TypeID)
		}
		return types.IsInterface(t)
	})
	if namedOf(t) != r.numbered[in.boxedAs].named {
		return none
	}
	delete(r.obtained, id)
	b, original := r.newBody(&function{name: obtained.function}), r.add(r.graph.Values[id])
	remade := b.newList(obtained.expr, t, none, b.contentsOf(obtained.expr, original, t))
	if r.graph.Values[id], r.isChanged = (OneOf{remade}), true; types.IsInterface(obtained.declared) {
		r.include(id, original)
	}
	r.otherNames[id] = r.oneOf(original, obtained.sameAs)
	return r.otherNames[id]
}
