package flow

import (
	"cmp"
	"go/types"
	"slices"
)

// dispatch works out which methods a call through an interface can run.
type dispatch struct {
	typesByMethod map[string][]*types.Named
	found         map[selection][]*function

	// The methods of the interfaces that a library's value is stored in somewhere.
	openMethods map[string]bool
}

type selection struct {
	iface  *types.Interface
	method string
}

func (p *program) newDispatch() dispatch {
	var all []*types.Named
	for _, object := range p.info.Defs {
		if name, ok := object.(*types.TypeName); ok && !name.IsAlias() {
			if named, ok := name.Type().(*types.Named); ok && !types.IsInterface(named) {
				all = append(all, named)
			}
		}
	}
	slices.SortFunc(all, func(a, b *types.Named) int { return cmp.Compare(a.Obj().Pos(), b.Obj().Pos()) })

	d := dispatch{map[string][]*types.Named{}, map[selection][]*function{}, map[string]bool{}}
	for _, named := range all {
		methods := types.NewMethodSet(types.NewPointer(named))
		for i := range methods.Len() {
			name := methods.At(i).Obj().Name()
			d.typesByMethod[name] = append(d.typesByMethod[name], named)
		}
	}
	return d
}

// implementations returns the method with this name of each type that implements an interface.
func (r *reader) implementations(receiver types.Type, name string) []*function {
	key := selection{receiver.Underlying().(*types.Interface), name}
	found, isKnown := r.found[key]
	if isKnown {
		return found
	}
	for _, named := range r.typesByMethod[name] {
		method, _ := findMethod(named, named.Obj().Pkg(), name)
		if method == nil || !implements(named, receiver) {
			continue
		}
		// One that's promoted from an embedded interface has no function, and adds nothing.
		if f := r.functions[method.Origin()]; f != nil && !slices.Contains(found, f) {
			found = append(found, f)
		}
	}
	r.found[key] = found
	return found
}

// implements only counts the parameters and results of a method that may have type parameters.
func implements(t, ifaceType types.Type) bool {
	iface := ifaceType.Underlying().(*types.Interface)
	isExact := !isGeneric(t) && !isGeneric(ifaceType)
	for i := range iface.NumMethods() {
		wanted := iface.Method(i)
		method, _ := findMethod(t, wanted.Pkg(), wanted.Name())
		if method == nil {
			return false
		}
		have, want := method.Signature(), wanted.Signature()
		if have.Params().Len() != want.Params().Len() || have.Results().Len() != want.Results().Len() ||
			isExact && !types.Identical(have, want) {
			return false
		}
	}
	return true
}

func isGeneric(t types.Type) bool {
	switch t := types.Unalias(t).(type) {
	case *types.Pointer:
		return isGeneric(t.Elem())
	case *types.Named:
		return t.TypeParams().Len() > 0
	case *types.TypeParam:
		return true
	}
	return false
}

// noteStore is told of each value that's assigned, passed or returned. If one gets into an
// interface without the service's own methods, then a call there may run a library's.
func (r *reader) noteStore(from, to types.Type) {
	iface, ok := to.Underlying().(*types.Interface)
	if !ok || iface.NumMethods() == 0 || from == types.Typ[types.UntypedNil] || isError(to) {
		return
	}
	if isUnknown(from) || !types.Identical(from, to) && !implements(from, to) {
		for i := range iface.NumMethods() {
			r.openMethods[iface.Method(i).Name()] = true
		}
	}
}
