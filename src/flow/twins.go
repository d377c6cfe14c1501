package flow

import "go/types"

// A twin is a type that a value is stored as or converted to, along with the one that it had. Each
// place that spells out a struct declares its own fields, so theirs have to be tied together.
type twin struct {
	from, to types.Type
	isShared bool // whether the value is behind a pointer or the like, so that it keeps both types
}

// tieFields makes what's stored in a field under one type readable under the other.
func (r *reader) tieFields(t twin) {
	from, to := t.from.Underlying(), t.to.Underlying()
	if from == to || r.isTied[t] {
		return
	}
	switch from := from.(type) {
	case *types.Struct:
		if to, ok := to.(*types.Struct); ok && from.NumFields() == to.NumFields() {
			r.isTied[t] = true
			for i := range from.NumFields() {
				r.tieField(from.Field(i), to.Field(i), t.isShared)
			}
		}
	case interface{ Elem() types.Type }:
		if to, ok := to.(interface{ Elem() types.Type }); ok {
			r.isTied[t] = true
			r.tieFields(twin{from: from.Elem(), to: to.Elem(), isShared: true})
		}
	case *types.Signature:
		if to, ok := to.(*types.Signature); ok {
			r.isTied[t] = true
			r.tieTuples(to.Params(), from.Params())
			r.tieTuples(from.Results(), to.Results())
		}
	}
}

func (r *reader) tieField(from, to *types.Var, isShared bool) {
	if from.Origin() == to.Origin() {
		return
	}
	r.store(to, r.cellOf(from.Origin()))
	if isShared {
		r.store(from, r.cellOf(to.Origin()))
	}
	r.tieFields(twin{from: from.Type(), to: to.Type(), isShared: isShared})
}

func (r *reader) tieTuples(from, to *types.Tuple) {
	for i := range min(from.Len(), to.Len()) {
		r.tieFields(twin{from: from.At(i).Type(), to: to.At(i).Type()})
	}
}
