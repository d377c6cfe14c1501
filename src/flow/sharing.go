package flow

import (
	"go/ast"
	"go/token"
	"go/types"
	"slices"
)

// sharing follows what's put in a collection through a second name for it, such as a method's receiver.
// A local collection is given a container when it gets a second name. Each insertion is then traced
// back to the containers, fields and package variables that its collection may have come from.
type sharing struct {
	insertions  []insertion
	containers  map[ID]int        // the depth of each one's collection
	isElement   map[ID]bool       // An element isn't a name for the collection that it's read from.
	storedIn    map[ID]*types.Var // what each Stored value reads
	detached    map[ID]ID
	isAdded     map[[2]ID]bool
	added       map[addition]ID
	callsBehind map[ID]int // how many calls each of those values has been traced back through
}

func newSharing() sharing {
	return sharing{
		containers:  map[ID]int{},
		isElement:   map[ID]bool{},
		storedIn:    map[ID]*types.Var{},
		detached:    map[ID]ID{},
		isAdded:     map[[2]ID]bool{},
		added:       map[addition]ID{},
		callsBehind: map[ID]int{},
	}
}

type insertion struct {
	into, value ID
	depth       int  // that of the collection, so that a table's row isn't taken for the table
	boxedAs     int  // the collection's type, if `into` is an interface or a list
	isSend      bool // whether the collection is a channel
	isReturned  bool // whether `into` is a function's result, whose containers are new at each call
	isWhole     bool // whether a list is replaced through a pointer, so that none of its elements is set
}

// An addition is a value that one call puts in a collection that it's passed.
type addition struct {
	call  *passing
	value ID
}

// Beyond this many calls, what's added may be made from any caller's arguments.
const maxCallsBehind = 3

// depthOf returns how many collections a carrier has, one inside another.
func (r *reader) depthOf(t types.Type) (depth int) {
	for ; r.isCollection(t); t = elementType(t) {
		depth++
	}
	return depth
}

// share is told of an expression whose value is about to get another name.
func (b *body) share(expr ast.Expr) {
	if b.isCollection(b.typeOf(expr)) {
		b.shareVariable(expr)
	}
}

func (b *body) shareVariable(expr ast.Expr) {
	switch expr := ast.Unparen(expr).(type) {
	case *ast.IndexExpr:
		b.shareVariable(expr.X)
	case *ast.SliceExpr:
		b.shareVariable(expr.X)
	}
	if v := b.local(expr); v != nil {
		container := b.newCell()
		b.containers[container] = b.depthOf(v.Type())
		b.set(v, b.oneOf(b.get(v), container))
	}
}

// addressedCarrier returns x if an expression is &x, and that's a carrier. Otherwise it returns nil.
func (b *body) addressedCarrier(expr ast.Expr) ast.Expr {
	if address, ok := ast.Unparen(expr).(*ast.UnaryExpr); ok && address.Op == token.AND && b.isCarrier(b.typeOf(expr)) {
		return address.X
	}
	return nil
}

// elementOf returns what's read from a collection of type t.
func (r *reader) elementOf(collection ID, t types.Type) ID {
	if collection == none || r.isCollection(elementType(t)) {
		return collection
	}
	element := r.add(OneOf{collection})
	r.isElement[element] = true
	return element
}

// mutate adds a value to a collection, or stores it through a pointer, under all of its names.
func (b *body) mutate(collection ast.Expr, value ID) {
	b.noteInsertion(b.value(collection), value, b.typeOf(collection))
	b.insert(collection, value)
}

func (r *reader) noteInsertion(into, value ID, t types.Type) {
	if into != none && value != none {
		r.insertions = append(r.insertions, insertion{into: into, value: value, depth: r.depthOf(t), isSend: isChannel(t)})
	}
}

// traceInsertions goes as far as the calls that have been linked.
func (r *reader) traceInsertions() {
	seen := map[insertion]bool{}
	var trace func(insertion)
	trace = func(in insertion) {
		for _, leaf := range r.insertedBy(in.value) {
			if in.value = leaf; !seen[in] {
				seen[in] = true
				r.walk(in.into, func(id ID) bool { return r.traceStep(in, id, trace) })
			}
		}
	}
	for _, in := range r.insertions {
		// A list isn't given its own contents, as in `*l = append(*l, err)`, since its other names may differ.
		var own []ID
		if _, isList := r.graph.Values[in.into].(Contents); isList {
			own = r.insertedBy(in.into)
		}
		for _, in.value = range r.insertedBy(in.value) {
			if _, isContents := r.graph.Values[in.value].(Contents); !isContents || !slices.Contains(own, in.value) {
				trace(in)
			}
		}
	}
}

// insertedBy returns the choices of a value. A channel is kept whole, so that sends can find it.
func (r *reader) insertedBy(value ID) (leaves []ID) {
	seen := map[ID]bool{}
	for pending := []ID{value}; len(pending) > 0; pending = pending[1:] {
		if id := pending[0]; !seen[id] {
			seen[id] = true
			if parts, ok := r.partsOf(id); ok {
				pending = append(pending, parts...)
			} else {
				leaves = append(leaves, id)
			}
		}
	}
	return leaves
}

// partsOf returns the values that a value is one of, if there's a choice within its function.
func (r *reader) partsOf(id ID) (parts []ID, ok bool) {
	switch value := r.graph.Values[id].(type) {
	case OneOf:
		return value, !r.isMadeChannel[id]
	case Contents:
		for _, list := range r.choices(value.List) {
			if contents, ok := r.contentsIn(list, value.Types[0]); ok {
				parts = append(parts, contents)
			} else {
				parts = append(parts, r.contentsLike(value, list))
			}
		}
		return parts, !slices.Equal(parts, []ID{id})
	}
	return nil, false
}

// traceStep makes an insertion at one value that its collection may come from. It returns true if the
// value is a choice among others in the same function.
func (r *reader) traceStep(in insertion, id ID, trace func(insertion)) bool {
	next, isList := in, in.boxedAs != 0 && r.isList(r.typeNumbered(in.boxedAs))
	if isList {
		next.into = r.remake(id, in)
	} else if next.into = none; in.boxedAs == 0 && !in.isWhole {
		next.into = r.backing[id]
	}
	if next.into != none {
		trace(next)
	}
	switch value := r.graph.Values[id].(type) {
	case OneOf:
		depth, isContainer := r.containers[id]
		// The function that made a channel may still be receiving from it.
		if isContainer && (!in.isReturned || r.isMadeChannel[id]) && in.fits(depth) && r.isNew(id, in.value) {
			r.include(id, in.value)
		}
		mayHoldChannel := in.isSend && depth > in.depth
		return in.boxedAs != 0 || mayHoldChannel || !isContainer && !r.isElement[id]
	case Overwritten, Picked:
		return true
	case Contents:
		if in.boxedAs != 0 {
			return true
		}
		next.into, next.boxedAs = value.List, value.Types[0]
		trace(next)
	case Stored:
		next.into, next.value, next.isReturned = value.Value, r.detach(in.value), false
		if v := r.storedIn[id]; v != nil && r.isList(v.Type()) {
			if isList && namedOf(v.Type()) == r.numbered[in.boxedAs].named && r.isNew(r.startingContents(v), next.value) {
				r.include(r.startingContents(v), next.value)
			}
		} else if v != nil && in.fits(r.depthOf(v.Type())) && r.isNew(r.cellOf(v), next.value) {
			r.reassign(v, next.value)
		}
		trace(next)
	case Call:
		for _, result := range r.sourcesOf(id) {
			next.into, next.value, next.isReturned = result, r.detach(in.value), true
			trace(next)
		}
	case Parameter:
		if isList && in.isReturned {
			break // Just the call that returned it passed that list, as its obtainedList says.
		}
		if in.isSend && r.detached[id] == id {
			next.into, next.value = value.Fallback, r.detach(in.value)
			trace(next)
		}
		// If what's added is a parameter too, then each caller only gets its own.
		for _, passed := range r.passings[id] {
			argument, isPassed := r.argumentFor(passed, in.value)
			if next.into, next.value = passed.values[id], argument; !isPassed {
				next.value = r.addedBy(passed, in.value)
			}
			trace(next)
		}
	case Unboxed:
		next.into, next.boxedAs = value.Interface, value.TypeID
		trace(next)
	case Typed:
		next.into, next.boxedAs = value.Value, 0
		if contents, ok := r.contentsIn(id, in.boxedAs); ok {
			next.into = contents
			trace(next)
		} else if value.TypeID == in.boxedAs {
			trace(next)
		}
	}
	return false
}

// argumentFor returns what a call passes for a value, if that's a parameter or a parameter's contents.
func (r *reader) argumentFor(call *passing, value ID) (ID, bool) {
	if contents, ok := r.graph.Values[value].(Contents); ok {
		list, isPassed := call.values[contents.List]
		return r.contentsLike(contents, list), isPassed
	}
	argument, isPassed := call.values[value]
	return argument, isPassed
}

// addedBy returns an addition as the caller sees it. It may be made from the call's other arguments, as
// in `out <- f()` or `m[k] = f()`, so it works like one more result.
func (r *reader) addedBy(call *passing, value ID) ID {
	if len(call.values) == 1 || r.isMadeChannel[value] || r.detached[value] == value || r.callsBehind[value] == maxCallsBehind {
		return r.detach(value)
	}
	key := addition{call, value}
	if _, ok := r.added[key]; !ok {
		f := &r.graph.Functions[r.functionID(call.callee)]
		result := slices.Index(f.Results, value)
		if result < 0 {
			result, f.Results = len(f.Results), append(slices.Clip(f.Results), value)
		}
		r.added[key] = r.add(Call{Site: call.site, Target: call.callee, Arguments: call.arguments, Result: result, IsImplicit: true})
		r.callsBehind[r.added[key]] = r.callsBehind[value] + 1
	}
	return r.added[key]
}

func (in insertion) fits(depth int) bool { return in.boxedAs == 0 && depth >= in.depth }

func (r *reader) isNew(cell, value ID) bool {
	if r.isAdded[[2]ID{cell, value}] {
		return false
	}
	r.isAdded[[2]ID{cell, value}], r.isChanged = true, true
	return true
}

// detach returns a value for use outside its function, as a parameter that no call supplies.
func (r *reader) detach(value ID) ID {
	if _, ok := r.detached[value]; !ok && value != none {
		id := r.add(Parameter{Fallback: value})
		r.detached[value], r.detached[id] = id, id
	}
	return r.detached[value]
}
