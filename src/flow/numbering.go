package flow

import "go/types"

// numbering gives a number to each type that a Typed value has.
type numbering struct {
	numbered []dynamicType
	numbers  map[dynamicType]int
}

func newNumbering() numbering {
	return numbering{
		numbered: make([]dynamicType, libraryType+1),
		numbers:  map[dynamicType]int{},
	}
}

// A dynamicType is one of the service's types, or else one of the two below.
type dynamicType struct {
	named     *types.Named
	isPointer bool
}

const (
	plainType   = iota // that of errors.New, fmt.Errorf or errors.Join
	libraryType        // any other library's error, which may have more methods
)

func (n *numbering) typeNumbered(id int) types.Type {
	if n.numbered[id].isPointer {
		return types.NewPointer(n.numbered[id].named)
	}
	return n.numbered[id].named
}

// typeID only tells a pointer from its value if both are errors, since that matters to errors.As.
func (n *numbering) typeID(t types.Type) int {
	named, ok := types.Unalias(pointee(t)).(*types.Named)
	if !ok {
		return plainType
	}
	key := dynamicType{named: named.Origin()}
	if pointee(t) != t && isError(t) {
		method, _, _ := types.LookupFieldOrMethod(named, false, nil, "Error")
		key.isPointer = method != nil
	}
	if _, ok := n.numbers[key]; !ok {
		n.numbers[key] = len(n.numbered)
		n.numbered = append(n.numbered, key)
	}
	return n.numbers[key]
}
