package flow

import "slices"

// links finds the functions that each call can run, once every body has been read. Their parameters'
// fallbacks then have what's passed through a function value too, as in h = middleware(h). Unlike the
// resolver, this doesn't tell one call of a function from another.
type links struct {
	calls     []*link
	lent      []ID         // the values that are passed to libraries
	isLent    map[int]bool // whether a library may call each function
	calleesOf map[ID][]int // the functions that have been found so far for each target
	isFresh   map[ID]bool  // whether this round has looked for them
	isChanged bool
}

type link struct {
	target    ID
	arguments []ID
	linked    int // how many of its callees have been told of the arguments
}

func (r *reader) noteCall(target ID, arguments []ID) {
	if slices.ContainsFunc(arguments, func(id ID) bool { return id != none }) {
		r.calls = append(r.calls, &link{target: target, arguments: arguments})
	}
}

// link goes round until nothing changes, since a function that's passed may be called in its turn.
func (r *reader) link() {
	r.calleesOf, r.isLent = map[ID][]int{}, map[int]bool{}
	for r.isChanged = true; r.isChanged; {
		r.isChanged, r.isFresh = false, map[ID]bool{}
		for _, call := range r.calls {
			for _, id := range r.functionsIn(call.target)[call.linked:] {
				r.notePassed(r.graph.Functions[id], call.arguments)
				call.linked++
			}
		}
		for _, value := range r.lent {
			for _, id := range r.functionsIn(value) {
				r.isLent[id] = true
			}
		}
	}
}

// functionsIn returns the functions that a value can hold, as far as that's known yet.
func (r *reader) functionsIn(target ID) []int {
	if !r.isFresh[target] {
		r.isFresh[target] = true
		r.walk(target, func(id ID) bool {
			if f, ok := r.graph.Values[id].(FunctionValue); ok && !slices.Contains(r.calleesOf[target], int(f)) {
				r.calleesOf[target] = append(r.calleesOf[target], int(f))
				r.isChanged = true
			}
			return true
		})
	}
	return r.calleesOf[target]
}

// walk visits a value, and then the values that it may come from if visit returns true.
func (r *reader) walk(value ID, visit func(ID) bool) {
	seen := map[ID]bool{}
	for pending := []ID{value}; len(pending) > 0; {
		id := pending[0]
		if pending = pending[1:]; !seen[id] && visit(id) {
			pending = append(pending, r.sourcesOf(id)...)
		}
		seen[id] = true
	}
}

func (r *reader) sourcesOf(id ID) (sources []ID) {
	switch value := r.graph.Values[id].(type) {
	case OneOf:
		return value
	case Stored:
		return []ID{value.Value}
	case Typed:
		return []ID{value.Value}
	case Method:
		return []ID{value.Function}
	case Parameter:
		return []ID{value.Fallback}
	case Call:
		for _, f := range r.functionsIn(value.Target) {
			if results := r.graph.Functions[f].Results; value.Result < len(results) {
				sources = append(sources, results[value.Result])
			}
		}
	}
	return sources
}
