package flow

import (
	"go/ast"
	"go/token"
	"go/types"
	"slices"
)

// sharing follows what's put in a collection through a second name for it, such as a method's receiver.
// A local collection is given a container when it gets a second name. Each insertion is then traced
// back to the containers, fields and package variables that its collection may have come from.
type sharing struct {
	insertions  []insertion
	containers  map[ID]int        // the depth of each one's collection
	isElement   map[ID]bool       // An element isn't a name for the collection that it's read from.
	storedIn    map[ID]*types.Var // what each Stored value reads
	detached    map[ID]ID
	isAdded     map[[2]ID]bool
	added       map[addition]ID
	callsBehind map[ID]int // how many calls each of those values has been traced back through
}

func newSharing() sharing {
	return sharing{
		containers:  map[ID]int{},
		isElement:   map[ID]bool{},
		storedIn:    map[ID]*types.Var{},
		detached:    map[ID]ID{},
		isAdded:     map[[2]ID]bool{},
		added:       map[addition]ID{},
		callsBehind: map[ID]int{},
	}
}

type insertion struct {
	into, value ID
	depth       int  // that of the collection, so that a table's row isn't taken for the table
	boxedAs     int  // the collection's type, if `into` is an interface or a list
	isSend      bool // whether the collection is a channel
	isReturned  bool // whether `into` is a function's result, whose containers are new at each call
	isWhole     bool // whether a list is replaced through a pointer, so that none of its elements is set
}

func (in insertion) isBoxed() bool { return in.boxedAs != 0 }

func (in insertion) fits(depth int) bool { return !in.isBoxed() && depth >= in.depth }

// at returns the same insertion, into another value.
func (in insertion) at(into ID) insertion {
	in.into = into
	return in
}

// inBox returns the same insertion, into whatever has this type in an interface or a list.
func (in insertion) inBox(box ID, typeID int) insertion {
	in.into, in.boxedAs = box, typeID
	return in
}

// unboxed returns the same insertion, into the collection that was found in its box.
func (in insertion) unboxed(collection ID) insertion { return in.inBox(collection, 0) }

// An addition is a value that one call puts in a collection that it's passed.
type addition struct {
	call  *passing
	value ID
}

// Beyond this many calls, what's added may be made from any caller's arguments.
const maxCallsBehind = 3

// depthOf returns how many collections a carrier has, one inside another.
func (r *reader) depthOf(t types.Type) (depth int) {
	for ; r.isCollection(t); t = elementType(t) {
		depth++
	}
	return depth
}

// share is told of an expression whose value is about to get another name.
func (b *body) share(expr ast.Expr) {
	if b.isCollection(b.typeOf(expr)) {
		b.shareVariable(expr)
	}
}

func (b *body) shareVariable(expr ast.Expr) {
	switch expr := ast.Unparen(expr).(type) {
	case *ast.IndexExpr:
		b.shareVariable(expr.X)
	case *ast.SliceExpr:
		b.shareVariable(expr.X)
	}
	if v := b.local(expr); v != nil {
		container := b.newCell()
		b.containers[container] = b.depthOf(v.Type())
		b.set(v, b.oneOf(b.get(v), container))
	}
}

// addressedCarrier returns x if an expression is &x, and that's a carrier. Otherwise it returns nil.
func (b *body) addressedCarrier(expr ast.Expr) ast.Expr {
	if address, ok := ast.Unparen(expr).(*ast.UnaryExpr); ok && address.Op == token.AND && b.isCarrier(b.typeOf(expr)) {
		return address.X
	}
	return nil
}

// elementOf returns what's read from a collection of type t.
func (r *reader) elementOf(collection ID, t types.Type) ID {
	if collection == none || r.isCollection(elementType(t)) {
		return collection
	}
	element := r.add(OneOf{collection})
	r.isElement[element] = true
	return element
}

// mutate adds a value to a collection, or stores it through a pointer, under all of its names.
func (b *body) mutate(collection ast.Expr, value ID) {
	b.noteInsertion(b.value(collection), value, b.typeOf(collection))
	b.insert(collection, value)
}

func (r *reader) noteInsertion(into, value ID, t types.Type) {
	if into != none && value != none {
		r.insertions = append(r.insertions, insertion{into: into, value: value, depth: r.depthOf(t), isSend: isChannel(t)})
	}
}

// A tracer takes insertions back to where their collections come from, as far as the calls that have been linked.
type tracer struct {
	*reader
	seen map[insertion]bool
}

func (r *reader) traceInsertions() {
	t := tracer{r, map[insertion]bool{}}
	for _, in := range r.insertions {
		// A list isn't given its own contents, as in `*l = append(*l, err)`, since its other names may differ.
		var own []ID
		if _, isList := r.graph.Values[in.into].(Contents); isList {
			own = r.insertedBy(in.into)
		}
		for _, in.value = range r.insertedBy(in.value) {
			if _, isContents := r.graph.Values[in.value].(Contents); !isContents || !slices.Contains(own, in.value) {
				t.trace(in)
			}
		}
	}
}

func (t tracer) trace(in insertion) {
	for _, leaf := range t.insertedBy(in.value) {
		if in.value = leaf; !t.seen[in] {
			t.seen[in] = true
			t.walk(in.into, func(id ID) bool { return t.traceStep(in, id) })
		}
	}
}

// insertedBy returns the choices of a value. A channel is kept whole, so that sends can find it.
func (r *reader) insertedBy(value ID) (leaves []ID) {
	seen := map[ID]bool{}
	for pending := []ID{value}; len(pending) > 0; pending = pending[1:] {
		if id := pending[0]; !seen[id] {
			seen[id] = true
			if parts, ok := r.partsOf(id); ok {
				pending = append(pending, parts...)
			} else {
				leaves = append(leaves, id)
			}
		}
	}
	return leaves
}

// partsOf returns the values that a value is one of, if there's a choice within its function.
func (r *reader) partsOf(id ID) (parts []ID, ok bool) {
	switch value := r.graph.Values[id].(type) {
	case OneOf:
		return value, !r.isMadeChannel[id]
	case Contents:
		for _, list := range r.choices(value.List) {
			if contents, ok := r.contentsIn(list, value.Types[0]); ok {
				parts = append(parts, contents)
			} else {
				parts = append(parts, r.contentsLike(value, list))
			}
		}
		return parts, !slices.Equal(parts, []ID{id})
	}
	return nil, false
}

// traceStep makes an insertion at one value that its collection may come from. It returns true if the
// value is a choice among others in the same function.
func (t tracer) traceStep(in insertion, id ID) bool {
	isList := in.isBoxed() && t.isList(t.typeNumbered(in.boxedAs))
	if other := t.otherName(in, id, isList); other != none {
		t.trace(in.at(other))
	}
	switch value := t.graph.Values[id].(type) {
	case OneOf:
		return t.insertInChoice(in, id)
	case Overwritten, Picked:
		return true
	case Contents:
		if in.isBoxed() {
			return true
		}
		t.trace(in.inBox(value.List, value.Types[0]))
	case Unboxed:
		t.trace(in.inBox(value.Interface, value.TypeID))
	case Typed:
		if contents, ok := t.contentsIn(id, in.boxedAs); ok {
			t.trace(in.unboxed(contents))
		} else if value.TypeID == in.boxedAs {
			t.trace(in.unboxed(value.Value))
		}
	case Stored:
		in.value, in.isReturned = t.detach(in.value), false
		t.insertInStorage(in, t.storedIn[id], isList)
		t.trace(in.at(value.Value))
	case Call:
		t.traceIntoCallees(in, id)
	case Parameter:
		// If a call returned the list, then just that call passed it, as its obtainedList says.
		if !isList || !in.isReturned {
			t.traceToCallers(in, id, value)
		}
	}
	return false
}

// otherName returns a value that shares its elements with this one, or else none.
func (t tracer) otherName(in insertion, id ID, isList bool) ID {
	switch {
	case isList:
		return t.remake(id, in)
	case in.isBoxed() || in.isWhole:
		return none
	}
	return t.backing[id]
}

// insertInChoice adds to a choice if it's a container. It returns whether the collection may be one of its options.
func (t tracer) insertInChoice(in insertion, id ID) bool {
	depth, isContainer := t.containers[id]
	// The function that made a channel may still be receiving from it.
	isInUse := !in.isReturned || t.isMadeChannel[id]
	if isContainer && isInUse && in.fits(depth) && t.isNew(id, in.value) {
		t.include(id, in.value)
	}
	mayHoldChannel := in.isSend && depth > in.depth
	return in.isBoxed() || mayHoldChannel || !isContainer && !t.isElement[id]
}

// insertInStorage adds to the field or package variable v, which is nil if it can't hold a collection.
func (t tracer) insertInStorage(in insertion, v *types.Var, isList bool) {
	switch {
	case v == nil:
	case t.isList(v.Type()):
		isSameType := isList && namedOf(v.Type()) == t.numbered[in.boxedAs].named
		if isSameType && t.isNew(t.startingContents(v), in.value) {
			t.include(t.startingContents(v), in.value)
		}
	case in.fits(t.depthOf(v.Type())) && t.isNew(t.cellOf(v), in.value):
		t.reassign(v, in.value)
	}
}

func (t tracer) traceIntoCallees(in insertion, call ID) {
	for _, result := range t.sourcesOf(call) {
		next := in.at(result)
		next.value, next.isReturned = t.detach(in.value), true
		t.trace(next)
	}
}

func (t tracer) traceToCallers(in insertion, id ID, parameter Parameter) {
	// No call supplies a detached parameter, but a send still has to get to the channel that it stands for.
	if in.isSend && t.detached[id] == id {
		next := in.at(parameter.Fallback)
		next.value = t.detach(in.value)
		t.trace(next)
	}
	// If what's added is a parameter too, then each caller only gets its own.
	for _, passed := range t.passings[id] {
		argument, isPassed := t.argumentFor(passed, in.value)
		if !isPassed {
			argument = t.addedBy(passed, in.value)
		}
		next := in.at(passed.values[id])
		next.value = argument
		t.trace(next)
	}
}

// argumentFor returns what a call passes for a value, if that's a parameter or a parameter's contents.
func (r *reader) argumentFor(call *passing, value ID) (ID, bool) {
	if contents, ok := r.graph.Values[value].(Contents); ok {
		list, isPassed := call.values[contents.List]
		return r.contentsLike(contents, list), isPassed
	}
	argument, isPassed := call.values[value]
	return argument, isPassed
}

// addedBy returns an addition as the caller sees it. It may be made from the call's other arguments, as
// in `out <- f()` or `m[k] = f()`, so it works like one more result.
func (r *reader) addedBy(call *passing, value ID) ID {
	if len(call.values) == 1 || r.isMadeChannel[value] || r.detached[value] == value || r.callsBehind[value] == maxCallsBehind {
		return r.detach(value)
	}
	key := addition{call, value}
	if _, ok := r.added[key]; !ok {
		f := &r.graph.Functions[r.functionID(call.callee)]
		result := slices.Index(f.Results, value)
		if result < 0 {
			result, f.Results = len(f.Results), append(slices.Clip(f.Results), value)
		}
		r.added[key] = r.add(Call{Site: call.site, Target: call.callee, Arguments: call.arguments, Result: result, IsImplicit: true})
		r.callsBehind[r.added[key]] = r.callsBehind[value] + 1
	}
	return r.added[key]
}

func (r *reader) isNew(cell, value ID) bool {
	if r.isAdded[[2]ID{cell, value}] {
		return false
	}
	r.isAdded[[2]ID{cell, value}], r.isChanged = true, true
	return true
}

// detach returns a value for use outside its function, as a parameter that no call supplies.
func (r *reader) detach(value ID) ID {
	if _, ok := r.detached[value]; !ok && value != none {
		id := r.add(Parameter{Fallback: value})
		r.detached[value], r.detached[id] = id, id
	}
	return r.detached[value]
}
