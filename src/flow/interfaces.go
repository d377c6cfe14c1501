package flow

import (
	"cmp"
	"go/ast"
	"go/types"
	"maps"
	"slices"
)

// dispatch works out which methods a call through an interface can run.
type dispatch struct {
	typesByMethod map[string][]*types.Named
	found         map[selection][]callee

	// The methods of the interfaces that a library's value is stored in somewhere.
	openMethods map[string]bool

	// The methods that each type must get from a library's type that it embeds, as it's stored in an
	// interface that has them.
	borrowed map[borrowing]bool

	// A cell for each type, of all its values that are put in an interface.
	boxes map[*types.Named]ID
}

type borrowing struct {
	named  *types.Named
	method string
}

// An assumption is that a type which embeds a library's gets the rest of an interface's methods from that.
type assumption struct {
	named *types.Named
	iface types.Type
}

type selection struct {
	iface  *types.Interface
	method string
}

func newDispatch(p *program) dispatch {
	var all []*types.Named
	for _, object := range p.info.Defs {
		if name, ok := object.(*types.TypeName); ok && !name.IsAlias() {
			if named, ok := name.Type().(*types.Named); ok && !types.IsInterface(named) {
				all = append(all, named)
			}
		}
	}
	slices.SortFunc(all, func(a, b *types.Named) int { return cmp.Compare(a.Obj().Pos(), b.Obj().Pos()) })

	d := dispatch{
		typesByMethod: map[string][]*types.Named{},
		found:         map[selection][]callee{},
		openMethods:   map[string]bool{},
		borrowed:      map[borrowing]bool{},
		boxes:         map[*types.Named]ID{},
	}
	for _, named := range all {
		methods := types.NewMethodSet(types.NewPointer(named))
		for i := range methods.Len() {
			name := methods.At(i).Obj().Name()
			d.typesByMethod[name] = append(d.typesByMethod[name], named)
		}
	}
	return d
}

// implementations returns the method with this name of each type that implements an interface.
func (r *reader) implementations(receiver types.Type, name string) []callee {
	key := selection{receiver.Underlying().(*types.Interface), name}
	found, isKnown := r.found[key]
	if isKnown {
		return found
	}
	add := func(c callee) {
		if c.receiver == none {
			c = callee{function: c.function, assumed: c.assumed}
		}
		if !slices.Contains(found, c) {
			found = append(found, c)
		}
	}
	r.eachMethod(receiver, name, match{}, 0, func(outer callee, m match) {
		switch field := outer.embedded; {
		case outer.function != nil && field == nil:
			add(outer)
		case outer.function != nil:
			add(callee{outer.function, nil, field, outer.assumed})
		case field != nil && types.IsInterface(field.Type()):
			r.eachMethod(field.Type(), name, m, 1, func(inner callee, _ match) {
				if inner.function != nil && inner.embedded == nil {
					add(callee{inner.function, inner.boxed, field, cmp.Or(inner.assumed, outer.assumed)})
				}
			})
		}
	})
	r.found[key] = found
	return found
}

// eachMethod visits the method of this name of each type that may implement an interface, which is on this
// side of a match so far. Its function is nil unless the service has the body.
func (r *reader) eachMethod(iface types.Type, name string, soFar match, side int, visit func(callee, match)) {
	for _, named := range r.typesByMethod[name] {
		method, path := findMethod(named, named.Obj().Pkg(), name)
		m := maps.Clone(soFar)
		missing, mayImplement := r.matchMethods(named, iface, m, side)
		if method == nil || !mayImplement {
			continue
		}
		found := callee{function: r.functions[method.Origin()], boxed: named, embedded: embeddedField(named, path)}
		if len(missing) > 0 {
			found.assumed = assumption{named, iface}
		}
		visit(found, m)
	}
}

// holds can only tell once every body has been read.
func (r *reader) holds(assumed assumption) bool {
	missing, _ := r.missingMethods(assumed.named, assumed.iface)
	return !slices.ContainsFunc(missing, func(name string) bool { return !r.borrowed[borrowing{assumed.named, name}] })
}

func (r *reader) implements(t, iface types.Type) bool {
	missing, mayImplement := r.missingMethods(t, iface)
	return mayImplement && len(missing) == 0
}

// missingMethods returns those of an interface's methods that a type could only get from a library.
func (r *reader) missingMethods(t, iface types.Type) (missing []string, mayImplement bool) {
	return r.matchMethods(t, iface, match{}, 0)
}

func (r *reader) matchMethods(t, ifaceType types.Type, m match, side int) (missing []string, mayImplement bool) {
	iface := ifaceType.Underlying().(*types.Interface)
	for i := range iface.NumMethods() {
		wanted := iface.Method(i)
		method, _ := findMethod(t, wanted.Pkg(), wanted.Name())
		if method == nil && wanted.Exported() && embedsLibrary(t) {
			missing = append(missing, wanted.Name())
			continue
		} else if method == nil {
			return nil, false
		}
		if !m.unify(sided{r.methodShape(method), side + 1}, sided{r.methodShape(wanted), side}) {
			return nil, false
		}
	}
	return missing, r.isWithinConstraints(m)
}

// converted returns a value once it has been assigned, passed or returned as another type. A carrier
// that's put in an interface keeps its type, so that it's only the receiver of its own methods.
func (b *body) converted(expr ast.Expr, value ID, from, to types.Type) ID {
	b.noteStore(from, to)
	b.tieFields(twin{from: from, to: to})
	value = b.reshaped(expr, value, from, to)
	if value != none && isUnknown(to) && isError(from) {
		b.isErrorValue[value] = true
	}
	named, ok := types.Unalias(pointee(from)).(*types.Named)
	isBoxed := ok && named.NumMethods() > 0 && !types.IsInterface(from) && (types.IsInterface(to) || isUnknown(to))
	if !isBoxed || value == none || !b.isCarrier(from) {
		return value
	}
	b.include(b.boxesOf(named), value)
	for i := range named.NumMethods() {
		if method := b.functions[named.Method(i).Origin()]; method != nil {
			b.pass(method.receiver, value)
		}
	}
	return b.add(Typed{TypeID: b.typeID(named), Value: value})
}

func (r *reader) boxesOf(named *types.Named) ID {
	if _, ok := r.boxes[named.Origin()]; !ok {
		r.boxes[named.Origin()] = r.newCell()
	}
	return r.boxes[named.Origin()]
}

// If a value gets into an interface without the service's own methods, a call there may run a library's.
func (r *reader) noteStore(from, to types.Type) {
	iface, ok := to.Underlying().(*types.Interface)
	if !ok || iface.NumMethods() == 0 || from == types.Typ[types.UntypedNil] || isError(to) {
		return
	}
	if types.Identical(from, to) {
		return
	}
	if missing, mayImplement := r.missingMethods(from, to); mayImplement && !isUnknown(from) {
		for _, name := range missing {
			r.openMethods[name], r.borrowed[borrowing{namedOf(from), name}] = true, true
		}
		return
	}
	for i := range iface.NumMethods() {
		r.openMethods[iface.Method(i).Name()] = true
	}
}
