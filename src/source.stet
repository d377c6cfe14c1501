// What Go's go/parser and go/types find in a service, which is a graph of where its errors can come
// from. source.go answers the port, with the Go package in flow/. It runs in a sandbox, and sees
// only the files that it's passed.

// A .go file or a go.mod, with its path below the service's folder.
pub data File { path: Text, contents: List<u8> }

// Index types can't cross to Go, so these are plain positions in a Source's lists.
pub type FunctionId = Size
pub type SiteId = Size
pub type ValueId = Size
pub type TypeId = Size  // Go numbers its types, and they're only compared here.

// The value that holds nothing.
pub const nil_value: ValueId = 0

pub data Source {
  functions: List<Function>,
  sites: List<Site>,
  values: List<Value>,
  warnings: List<Text>,  // about code that couldn't be read
}

pub data Function {
  name: Text,
  receiver: ValueId,          // a parameter, or nil
  parameters: List<ValueId>,  // Those that calls aren't followed into are nil.
  // and then what it leaves in each *error, yields, sends and puts in a collection
  results: List<ValueId>,
  errors: List<ValueId>,  // the results that are errors

  // These are only set if logs are read.
  uses: ValueId,           // its logging calls, its other calls and its literals
  callers: List<ValueId>,  // the calls that may run it
  outside_call: ValueId,   // one that passes it blanks
  is_lent: Bool,           // whether a library may call it
}

pub data Site { function: Text, file: Text, line: Int, column: Int = 0 }

// What a Go expression can hold. An error stands for its text. Values may form cycles.
pub type Value =
  | one_of(List<ValueId>)  // With none, it's nil.
  | unknown(Unknown)
  | text(Text)
  | joined(List<ValueId>)
  | named(Named)
  | format(Format)
  | arguments(List<Argument>)
  | appended(List<ValueId>)  // lists of arguments, one after another
  | made(Made)
  | overwritten(Overwritten)
  | any_text  // whatever a library, or an assignment, may store over an error's text
  | stored(Stored)
  | call(Call)
  | function(FunctionId)
  | method(Method)
  | typed(Typed)
  | unboxed(Unboxed)
  | picked(Picked)
  | contents(Contents)
  | parameter(Parameter)
  | operands(Operands)
  | logging_call(LoggingCall)
  | fields(Fields)

// Something that can't be followed, such as what a library returns. If it has one of the service's
// error types, then `text` is what that prints.
pub data Unknown { site: SiteId, name: Text, text: ValueId }

// A string that's printed in a message. If it can't be followed, it's a blank with this name.
pub data Named { name: Text, value: ValueId }

// What fmt.Sprintf makes of a string and a list of arguments.
pub data Format { format: ValueId, arguments: ValueId }

// The value of a constant integer or boolean is its text.
pub data Argument { name: Text, kind: Kind, value: ValueId, may_be_nil: Bool }

// An argument's type. One from a library is unknown, and one that prints itself is `other`.
pub type Kind = error | text | integer | boolean | unknown | other

// A new error. Its `overwritten_text` is nil unless it has a field that a library could set.
pub data Made { site: SiteId, text: ValueId, overwritten_text: ValueId }

// A value's errors, once a library has had their addresses. It only has that of one in an interface
// if that's a pointer.
pub data Overwritten { value: ValueId, is_in_interface: Bool }

// A read of a package variable, a field or a channel. A sentinel is a variable such as ErrNotFound,
// which keeps the value that it's declared with.
pub data Stored {
  site: SiteId,
  name: Text,
  is_sentinel: Bool,
  is_local: Bool,  // It's a channel that may be a different one in each call of its function.
  value: ValueId,
}

// One result of calling whichever function `target` holds.
pub data Call {
  site: SiteId,
  name: Text,
  target: ValueId,
  arguments: List<ValueId>,
  result: Size,

  // It isn't a step. An Error method gives a new error its text, or a function adds to a
  // collection.
  is_implicit: Bool,
}

// A function value with its receiver.
pub data Method { function: ValueId, receiver: ValueId }

// A value with the type that it has inside an interface. If it's an error, Unwrap gives `wrapped`.
pub data Typed {
  type_id: TypeId,
  value: ValueId,
  wrapped: ValueId,
  contents: ValueId,
  is_pointer: Bool,
}

// What's in those of a value's errors that have one of `types`, whose shape is a collection or a
// function. Where they can't be followed, it's `otherwise`.
pub data Contents { list: ValueId, types: List<TypeId>, otherwise: ValueId }

// The type of an error that isn't a `typed` value, as from errors.New or fmt.Errorf.
pub const plain_type: TypeId = 0

// What errors.As finds in a value, which is the outermost error that has one of `types`. It can't
// be told whether one of `possible_types` is taken or looked through.
pub data Picked { value: ValueId, types: List<TypeId>, possible_types: List<TypeId> }

// The receiver of a call through an interface, which is whatever has this type among the values
// that `interface` holds. Where they can't be followed, it's `otherwise`.
pub data Unboxed { interface: ValueId, type_id: TypeId, otherwise: ValueId }

// Whatever a call passes.
pub data Parameter {
  fallback: ValueId,  // what it may hold if the call isn't known
  is_string: Bool,
  is_wording: Bool,  // Its caller has a share in the message, so a chain starts there.
  // It's only followed to logging calls, and is a blank in the function's errors.
  is_for_logs: Bool,
}

// What fmt.Sprint or fmt.Sprintln makes of a list of arguments. It's only followed if logs are
// read.
pub data Operands { arguments: ValueId, is_line: Bool }

// A call that has a library write a line to the log.
pub data LoggingCall { site: SiteId, message: ValueId, fields: ValueId }

// A logger, or something that's passed to one, such as slog.Any("err", err). It has all that
// `earlier` has and then `added`, which is more fields or a list of keys, values and fields. If it
// opens a group, then whatever comes later isn't at the top of the line.
pub data Fields { earlier: ValueId, added: ValueId, opens_group: Bool }

pub port GoReader {
  // Reads the files that a build for Linux with these build tags would compile.
  read(files: [File], tags: [Text]) readonly -> Source

  // Also finds the logging calls, and follows what gets to them. That mustn't change the chains of
  // the errors that are returned, so those always come from `read`.
  read_logs(files: [File], tags: [Text]) readonly -> Source
}
