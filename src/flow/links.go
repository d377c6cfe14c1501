package flow

import (
	"go/token"
	"slices"
)

// links finds the functions that each call can run, once every body has been read. Their parameters'
// fallbacks then have what's passed through a function value too, as in h = middleware(h). Unlike the
// resolver, this doesn't tell one call of a function from another.
type links struct {
	calls     []*link
	lent      []ID              // the values that are passed to libraries
	isLent    map[int]bool      // whether a library may call each function
	calleesOf map[ID][]ID       // the functions that have been found so far for each target
	isFresh   map[ID]bool       // whether this round has looked for them
	passings  map[ID][]*passing // the calls that supply each parameter
	isOpening map[ID]bool       // the contents whose lists are being looked for
	isChanged bool
}

func newLinks() links {
	return links{
		isLent:    map[int]bool{},
		calleesOf: map[ID][]ID{},
		isFresh:   map[ID]bool{},
		passings:  map[ID][]*passing{},
		isOpening: map[ID]bool{},
	}
}

type link struct {
	site      int
	target    ID
	arguments []ID
	value     ID  // the call itself, if logs are read
	linked    int // how many of its callees have been told of the arguments
}

// A passing is one call of one function.
type passing struct {
	site      int
	callee    ID
	arguments []ID
	values    map[ID]ID // the argument for each parameter, and for the receiver
}

// noteCall leaves out a call that passes nothing which is followed.
func (b *body) noteCall(pos token.Pos, target ID, arguments []ID) {
	isMethod := func(id ID) bool { _, ok := b.graph.Values[id].(Method); return ok }
	targets, _ := b.graph.Values[target].(OneOf)
	if slices.ContainsFunc(targets, isMethod) || slices.ContainsFunc(arguments, func(id ID) bool { return id != none }) {
		call := &link{site: b.site(pos), target: target, arguments: arguments}
		call.value = b.useCall(call)
		b.calls = append(b.calls, call)
	}
}

// link goes round until nothing changes, since a function that's passed may be called in its turn.
func (r *reader) link() {
	for r.isChanged = true; r.isChanged; {
		r.isChanged, r.isFresh = false, map[ID]bool{}
		for _, call := range r.calls {
			for _, callee := range r.functionsIn(call.target)[call.linked:] {
				r.linkCall(call, callee)
				call.linked++
			}
		}
		for _, value := range r.lent {
			for _, callee := range r.functionsIn(value) {
				r.isLent[r.functionID(callee)] = true
			}
		}
		r.traceInsertions()
		r.traceYields()
	}
}

func (r *reader) linkCall(call *link, callee ID) {
	f, passed := &r.graph.Functions[r.functionID(callee)], &passing{call.site, callee, call.arguments, map[ID]ID{}}
	if call.value != none {
		f.Callers = append(f.Callers, call.value)
	}
	for i, parameter := range f.Parameters[:min(len(call.arguments), len(f.Parameters))] {
		if parameter != none {
			r.pass(parameter, call.arguments[i])
			passed.values[parameter] = call.arguments[i]
		}
	}
	if method, ok := r.graph.Values[callee].(Method); ok {
		passed.values[f.Receiver] = method.Receiver
	}
	for parameter := range passed.values {
		r.passings[parameter] = append(r.passings[parameter], passed)
	}
}

// functionsIn returns the function and method values that a value can hold, as far as that's known yet.
func (r *reader) functionsIn(target ID) []ID {
	if !r.isFresh[target] {
		r.isFresh[target] = true
		r.walk(target, func(id ID) bool {
			if r.functionID(id) >= 0 && !slices.Contains(r.calleesOf[target], id) {
				r.calleesOf[target] = append(r.calleesOf[target], id)
				r.isChanged = true
			}
			return true
		})
	}
	return r.calleesOf[target]
}

// functionID returns -1 if a value isn't a function or a method.
func (r *reader) functionID(id ID) int {
	switch value := r.graph.Values[id].(type) {
	case FunctionValue:
		return int(value)
	case Method:
		return r.functionID(value.Function)
	}
	return -1
}

// choices returns the values that a value is one of, none of which is itself a choice.
func (r *reader) choices(value ID) (choices []ID) {
	r.walk(value, func(id ID) bool {
		_, isChoice := r.graph.Values[id].(OneOf)
		if !isChoice {
			choices = append(choices, id)
		}
		return isChoice
	})
	return choices
}

// walk visits a value, and then the values that it may come from if visit returns true.
func (r *reader) walk(value ID, visit func(ID) bool) {
	seen := map[ID]bool{}
	for pending := []ID{value}; len(pending) > 0; {
		id := pending[0]
		if pending = pending[1:]; !seen[id] && visit(id) {
			pending = append(pending, r.sourcesOf(id)...)
		}
		seen[id] = true
	}
}

func (r *reader) sourcesOf(id ID) (sources []ID) {
	switch value := r.graph.Values[id].(type) {
	case OneOf:
		return value
	case Stored:
		return []ID{value.Value}
	case Typed:
		return []ID{value.Value}
	case Overwritten:
		return []ID{value.Value}
	case Picked:
		return []ID{value.Value}
	case Contents:
		if !r.isOpening[id] {
			r.isOpening[id] = true
			r.walk(value.List, func(list ID) bool {
				contents, ok := r.contentsIn(list, value.Types[0])
				if ok {
					sources = append(sources, contents)
				}
				return !ok
			})
			delete(r.isOpening, id)
		}
	case Parameter:
		return []ID{value.Fallback}
	case Call:
		for _, callee := range r.functionsIn(value.Target) {
			if results := r.graph.Functions[r.functionID(callee)].Results; value.Result < len(results) {
				sources = append(sources, results[value.Result])
			}
		}
	}
	return sources
}
