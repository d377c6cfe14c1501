// Package flow reads a Go service, and works out where the errors that its functions return can
// come from.
package flow

// The types in this file mirror those in source.stet, which explains them.

type File struct {
	Path     string
	Contents []byte
}

type Graph struct {
	Functions []Function
	Sites     []Site
	Values    []Value
	Warnings  []string
}

type Function struct {
	Name        string
	Receiver    ID
	Parameters  []ID
	Results     []ID
	Errors      []ID
	Uses        ID
	Callers     []ID
	OutsideCall ID
	IsLent      bool
}

type Site struct {
	Function string
	File     string
	Line     int
	Column   int
}

// An ID is a position in Graph.Values.
type ID = int

// A Value is one of the types below.
type Value any

type OneOf []ID

type Unknown struct {
	Site int
	Name string
	Text ID
}

type Text string

type Joined []ID

type Named struct {
	Name  string
	Value ID
}

type Format struct {
	Format    ID
	Arguments ID
}

type Arguments []Argument

type Appended []ID

type Argument struct {
	Name     string
	Kind     Kind
	Value    ID
	MayBeNil bool
}

type Kind string

const (
	KindError   Kind = "error"
	KindText    Kind = "text"
	KindInteger Kind = "integer"
	KindBoolean Kind = "boolean"
	KindUnknown Kind = "unknown"
	KindOther   Kind = "other"
)

type Made struct {
	Site            int
	Text            ID
	OverwrittenText ID
}

type Overwritten struct {
	Value         ID
	IsInInterface bool
}

type AnyText struct{}

type Stored struct {
	Site       int
	Name       string
	IsSentinel bool
	IsLocal    bool
	Value      ID
}

type Call struct {
	Site       int
	Name       string
	Target     ID
	Arguments  []ID
	Result     int
	IsImplicit bool
}

type FunctionValue int

type Method struct {
	Function ID
	Receiver ID
}

type Typed struct {
	TypeID    int
	Value     ID
	Wrapped   ID
	Contents  ID
	IsPointer bool
}

type Contents struct {
	List      ID
	Types     []int
	Otherwise ID
}

type Picked struct {
	Value         ID
	Types         []int
	PossibleTypes []int
}

type Unboxed struct {
	Interface ID
	TypeID    int
	Otherwise ID
}

type Parameter struct {
	Fallback  ID
	IsString  bool
	IsWording bool
	IsForLogs bool
}

type Operands struct {
	Arguments ID
	IsLine    bool
}

type LoggingCall struct {
	Site    int
	Message ID
	Fields  ID
}

type Fields struct {
	Earlier    ID
	Added      ID
	OpensGroup bool
}
