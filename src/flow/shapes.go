package flow

import (
	"go/ast"
	"go/types"
)

// shapes describes the types in a signature, so that they can be compared. go/types gives up on any that has a
// library's type in it, so those are read from the source.
type shapes struct {
	typeSyntax  map[types.Object]ast.Expr // the type that each parameter, field or alias is written with
	shapeOfFunc map[*types.Func]shape
	isOpen      map[any]bool // the aliases and interfaces that are being described, since one may hold itself
}

// Two types are the same if their heads are equal, and their parts are the same.
type shape struct {
	head  any // a word such as "*", a declared type, a type parameter, one of the types below, or nil for any type
	parts []shape
	of    types.Type // the type itself, unless it was read from the source
}

// A library's types are told apart by their names alone, since one may be an alias of another package's.
type libraryTypeName string

type arrayHead int64

type functionHead struct {
	parameters int
	isVariadic bool
}

func newShapes(p *program) shapes {
	syntax := map[types.Object]ast.Expr{}
	p.eachDeclaration(func(_ *goPackage, decl ast.Decl) {
		ast.Inspect(decl, func(node ast.Node) bool {
			if field, ok := node.(*ast.Field); ok {
				syntax[p.info.Implicits[field]] = field.Type
				for _, name := range field.Names {
					if v, ok := p.info.Defs[name].(*types.Var); ok {
						syntax[v] = field.Type
					}
				}
			} else if spec, ok := node.(*ast.TypeSpec); ok && spec.Assign.IsValid() {
				syntax[p.info.Defs[spec.Name]] = spec.Type
			}
			return true
		})
	})
	delete(syntax, nil)
	return shapes{typeSyntax: syntax, shapeOfFunc: map[*types.Func]shape{}, isOpen: map[any]bool{}}
}

// methodShape returns a method's signature, in terms of the type parameters of the type that it was found in.
func (r *reader) methodShape(method *types.Func) shape {
	if _, ok := r.shapeOfFunc[method]; !ok {
		r.shapeOfFunc[method] = r.signatureShape(method)
	}
	return r.shapeOfFunc[method]
}

func (r *reader) signatureShape(method *types.Func) shape {
	declared := method.Origin().Signature()
	if declared.Recv() == nil || namedOf(declared.Recv().Type()) == nil {
		return r.shapeOf(method.Signature(), nil)
	}
	// Each method of a generic type declares type parameters of its own.
	parameters, own := namedOf(declared.Recv().Type()).TypeParams(), declared.RecvTypeParams()
	var instance *types.TypeList
	if named, ok := types.Unalias(pointee(method.Signature().Recv().Type())).(*types.Named); ok && method != method.Origin() {
		instance = named.TypeArgs()
	}
	arguments := typeArguments{}
	for i := range parameters.Len() {
		argument := r.shapeOf(parameters.At(i), nil)
		if i < instance.Len() {
			argument = r.shapeOf(instance.At(i), nil)
		}
		if arguments[parameters.At(i)] = argument; i < own.Len() {
			arguments[own.At(i)] = argument
		}
	}
	return r.shapeOf(declared, arguments)
}

// typeArguments has what to put in place of some type parameters.
type typeArguments map[*types.TypeParam]shape

func (r *reader) shapeOf(t types.Type, arguments typeArguments) shape {
	made := func(head any, parts ...types.Type) shape {
		return shape{head, mapped(parts, func(part types.Type) shape { return r.shapeOf(part, arguments) }), t}
	}
	if alias, ok := t.(*types.Alias); ok && alias.TypeArgs().Len() == 0 && r.typeSyntax[alias.Obj()] != nil {
		return r.declaredShape(alias.Obj(), arguments)
	}
	switch t := types.Unalias(t).(type) {
	case *types.Basic:
		if t.Kind() != types.Invalid {
			return made(t.Kind())
		}
	case *types.Pointer:
		return made("*", t.Elem())
	case *types.Slice:
		return made("[]", t.Elem())
	case *types.Array:
		return made(arrayHead(t.Len()), t.Elem())
	case *types.Map:
		return made("map", t.Key(), t.Elem())
	case *types.Chan:
		return made(t.Dir(), t.Elem())
	case *types.TypeParam:
		if argument, ok := arguments[t]; ok {
			return argument
		}
		return made(t)
	case *types.Named:
		var parts []types.Type
		for i := range t.TypeArgs().Len() {
			parts = append(parts, t.TypeArgs().At(i))
		}
		return made(t.Obj(), parts...)
	case *types.Signature:
		variables := append(variablesOf(t.Params()), variablesOf(t.Results())...)
		return shape{functionHead{t.Params().Len(), t.Variadic()}, r.variableShapes(variables, arguments), t}
	case *types.Struct:
		var fields []*types.Var
		head := "struct"
		for i := range t.NumFields() {
			fields, head = append(fields, t.Field(i)), head+" "+t.Field(i).Id()
		}
		return shape{head, r.variableShapes(fields, arguments), t}
	case *types.Interface:
		if !r.isOpen[t] {
			r.isOpen[t] = true
			defer delete(r.isOpen, t)
			var methods []types.Type
			head := "interface"
			for i := range t.NumMethods() {
				methods, head = append(methods, t.Method(i).Type()), head+" "+t.Method(i).Id()
			}
			return made(head, methods...)
		}
	}
	return shape{}
}

func (r *reader) variableShapes(variables []*types.Var, arguments typeArguments) []shape {
	return mapped(variables, func(v *types.Var) shape { return r.declaredShape(v, arguments) })
}

// declaredShape returns the type of a variable or an alias. One that go/types has put type arguments in
// isn't as it was written.
func (r *reader) declaredShape(object types.Object, arguments typeArguments) shape {
	if r.typeSyntax[object] == nil {
		return r.shapeOf(object.Type(), arguments)
	} else if r.isOpen[object] {
		return shape{}
	}
	r.isOpen[object] = true
	defer delete(r.isOpen, object)
	return r.writtenShape(object.Pkg(), r.typeSyntax[object], arguments)
}

func (r *reader) writtenShape(pkg *types.Package, syntax ast.Expr, arguments typeArguments) shape {
	t := r.typeOf(syntax)
	written := func(head any, parts ...ast.Expr) shape {
		found := shape{head: head, parts: mapped(parts, func(part ast.Expr) shape { return r.writtenShape(pkg, part, arguments) })}
		if t != types.Typ[types.Invalid] {
			found.of = t
		}
		return found
	}
	instance := func(generic ast.Expr, indices ...ast.Expr) shape {
		name, ok := r.objectOf(generic).(*types.TypeName)
		if ok && name.IsAlias() {
			return r.shapeOf(t, arguments)
		} else if ok {
			return written(name, indices...)
		}
		for _, index := range indices {
			r.checkSkipped(pkg, index, r.info)
		}
		return written(libraryTypeName(lastName(generic)), indices...)
	}
	switch syntax := syntax.(type) {
	case *ast.ParenExpr:
		return r.writtenShape(pkg, syntax.X, arguments)
	case *ast.StarExpr:
		return written("*", syntax.X)
	case *ast.Ellipsis:
		return written("[]", syntax.Elt)
	case *ast.ArrayType:
		if syntax.Len == nil {
			return written("[]", syntax.Elt)
		} else if array, ok := t.(*types.Array); ok {
			return written(arrayHead(array.Len()), syntax.Elt)
		}
	case *ast.MapType:
		return written("map", syntax.Key, syntax.Value)
	case *ast.ChanType:
		if channel, ok := t.(*types.Chan); ok {
			return written(channel.Dir(), syntax.Value)
		}
	case *ast.IndexExpr:
		return instance(syntax.X, syntax.Index)
	case *ast.IndexListExpr:
		return instance(syntax.X, syntax.Indices...)
	case *ast.Ident, *ast.SelectorExpr:
		if name, ok := r.objectOf(syntax).(*types.TypeName); ok {
			return r.declaredShape(name, arguments)
		}
		return written(libraryTypeName(lastName(syntax)))
	}
	return r.shapeOf(t, arguments)
}
