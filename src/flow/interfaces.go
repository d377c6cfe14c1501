package flow

import (
	"cmp"
	"go/ast"
	"go/types"
	"slices"
)

// dispatch works out which methods a call through an interface can run.
type dispatch struct {
	typesByMethod map[string][]*types.Named
	found         map[selection][]callee

	// The methods of the interfaces that a library's value is stored in somewhere.
	openMethods map[string]bool

	// The methods that each type must get from a library's type that it embeds, as it's stored in an
	// interface that has them.
	borrowed map[borrowing]bool

	// A cell for each type, of all its values that are put in an interface.
	boxes map[*types.Named]ID
}

type borrowing struct {
	named  *types.Named
	method string
}

// An assumption is that a type which embeds a library's gets the rest of an interface's methods from that.
type assumption struct {
	named *types.Named
	iface types.Type
}

type selection struct {
	iface  *types.Interface
	method string
}

func (p *program) newDispatch() dispatch {
	var all []*types.Named
	for _, object := range p.info.Defs {
		if name, ok := object.(*types.TypeName); ok && !name.IsAlias() {
			if named, ok := name.Type().(*types.Named); ok && !types.IsInterface(named) {
				all = append(all, named)
			}
		}
	}
	slices.SortFunc(all, func(a, b *types.Named) int { return cmp.Compare(a.Obj().Pos(), b.Obj().Pos()) })

	d := dispatch{map[string][]*types.Named{}, map[selection][]callee{}, map[string]bool{}, map[borrowing]bool{}, map[*types.Named]ID{}}
	for _, named := range all {
		methods := types.NewMethodSet(types.NewPointer(named))
		for i := range methods.Len() {
			name := methods.At(i).Obj().Name()
			d.typesByMethod[name] = append(d.typesByMethod[name], named)
		}
	}
	return d
}

// implementations returns the method with this name of each type that implements an interface.
func (r *reader) implementations(receiver types.Type, name string) []callee {
	key := selection{receiver.Underlying().(*types.Interface), name}
	found, isKnown := r.found[key]
	if isKnown {
		return found
	}
	add := func(c callee) {
		if c.receiver == none {
			c = callee{function: c.function, assumed: c.assumed}
		}
		if !slices.Contains(found, c) {
			found = append(found, c)
		}
	}
	r.eachMethod(receiver, name, func(outer callee) {
		switch field := outer.embedded; {
		case outer.function != nil && field == nil:
			add(outer)
		case outer.function != nil:
			add(callee{outer.function, nil, field, outer.assumed})
		case field != nil && types.IsInterface(field.Type()):
			r.eachMethod(field.Type(), name, func(inner callee) {
				if inner.function != nil && inner.embedded == nil {
					add(callee{inner.function, inner.boxed, field, cmp.Or(inner.assumed, outer.assumed)})
				}
			})
		}
	})
	r.found[key] = found
	return found
}

// eachMethod visits the method of this name of each type that may implement an interface. Its function
// is nil unless the service has the body.
func (r *reader) eachMethod(iface types.Type, name string, visit func(callee)) {
	for _, named := range r.typesByMethod[name] {
		method, path := findMethod(named, named.Obj().Pkg(), name)
		missing, mayImplement := missingMethods(named, iface)
		if method == nil || !mayImplement {
			continue
		}
		found := callee{function: r.functions[method.Origin()], boxed: named, embedded: embeddedField(named, path)}
		if len(missing) > 0 {
			found.assumed = assumption{named, iface}
		}
		visit(found)
	}
}

// holds can only tell once every body has been read.
func (r *reader) holds(assumed assumption) bool {
	missing, _ := missingMethods(assumed.named, assumed.iface)
	return !slices.ContainsFunc(missing, func(name string) bool { return !r.borrowed[borrowing{assumed.named, name}] })
}

func implements(t, iface types.Type) bool {
	missing, mayImplement := missingMethods(t, iface)
	return mayImplement && len(missing) == 0
}

// missingMethods returns those of an interface's methods that a type could only get from a library. It
// only counts the parameters and results of a method that may have type parameters.
func missingMethods(t, ifaceType types.Type) (missing []string, mayImplement bool) {
	iface := ifaceType.Underlying().(*types.Interface)
	isExact := !isGeneric(t) && !isGeneric(ifaceType)
	for i := range iface.NumMethods() {
		wanted := iface.Method(i)
		method, _ := findMethod(t, wanted.Pkg(), wanted.Name())
		if method == nil && wanted.Exported() && embedsLibrary(t) {
			missing = append(missing, wanted.Name())
			continue
		} else if method == nil {
			return nil, false
		}
		have, want := method.Signature(), wanted.Signature()
		if have.Params().Len() != want.Params().Len() || have.Results().Len() != want.Results().Len() ||
			isExact && !types.Identical(have, want) {
			return nil, false
		}
	}
	return missing, true
}

func isGeneric(t types.Type) bool {
	switch t := types.Unalias(t).(type) {
	case *types.Pointer:
		return isGeneric(t.Elem())
	case *types.Named:
		return t.TypeParams().Len() > 0
	case *types.TypeParam:
		return true
	}
	return false
}

// converted returns a value once it has been assigned, passed or returned as another type. A carrier
// that's put in an interface keeps its type, so that it's only the receiver of its own methods.
func (b *body) converted(expr ast.Expr, value ID, from, to types.Type) ID {
	b.noteStore(from, to)
	b.tieFields(twin{from, to, false})
	value = b.reshaped(expr, value, from, to)
	if value != none && isUnknown(to) && isError(from) {
		b.isErrorValue[value] = true
	}
	named, ok := types.Unalias(pointee(from)).(*types.Named)
	isBoxed := ok && named.NumMethods() > 0 && !types.IsInterface(from) && (types.IsInterface(to) || isUnknown(to))
	if !isBoxed || value == none || !b.isCarrier(from) {
		return value
	}
	b.include(b.boxesOf(named), value)
	for i := range named.NumMethods() {
		if method := b.functions[named.Method(i).Origin()]; method != nil {
			b.pass(method.receiver, value)
		}
	}
	return b.add(Typed{TypeID: b.typeID(named), Value: value})
}

func (r *reader) boxesOf(named *types.Named) ID {
	if _, ok := r.boxes[named.Origin()]; !ok {
		r.boxes[named.Origin()] = r.newCell()
	}
	return r.boxes[named.Origin()]
}

// If a value gets into an interface without the service's own methods, a call there may run a library's.
func (r *reader) noteStore(from, to types.Type) {
	iface, ok := to.Underlying().(*types.Interface)
	if !ok || iface.NumMethods() == 0 || from == types.Typ[types.UntypedNil] || isError(to) {
		return
	}
	if types.Identical(from, to) {
		return
	}
	if missing, mayImplement := missingMethods(from, to); mayImplement && !isUnknown(from) {
		for _, name := range missing {
			r.openMethods[name], r.borrowed[borrowing{namedOf(from), name}] = true, true
		}
		return
	}
	for i := range iface.NumMethods() {
		r.openMethods[iface.Method(i).Name()] = true
	}
}
