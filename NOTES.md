# Notes

## Open questions
None.

## Rules that must always hold
README.md's limits say where the program is known to fall short of these.
1. Joining the fragments and values of any explanation gives back exactly the line that I pasted. With `--log`,
   they give exactly the message and the error that are shown, or just the error if that's all it explains.
2. Every step in a chain is a call that the source allows. I'm never sent to a function or a logging call that the
   error couldn't have reached, nor told that a function writes text that it doesn't.
3. If several chains fit, I'm told so, even when they aren't all shown.
4. A chain that matches more fixed text is never ranked below, or left out for, one that matches less.
5. If the service really returned the line, the chain that it took is among those that fit, as far as
   the first library.
6. The service's code is only read. It's never run or changed.
7. With `--log`, some chain that fits matches as much of the error as the best for that error pasted alone.
8. A chain is marked if and only if it was logged at the line's caller. A caller never changes which chains fit, or
   their steps and values.

## Other rules
### The input
- The files are those that `go build ./...` compiles for Linux on amd64, so tests, vendor/ and testdata/ are left out.
  One that can't be read or parsed is skipped, with a warning.
- One line ending is dropped from the end of the message. An empty one, or one that isn't UTF-8, is refused.

### The report
- A chain starts at the outermost function that adds text. Callers above it that only pass the error on, or only supply a
  receiver, an interface or an iterator, aren't listed. Those in the middle of a chain are.
- Fixed text is counted in bytes. The text that fmt prints for a nil error counts. So does a constant that fills a blank,
  if it's a string, an integer or a boolean under a plain `%s`, `%v`, `%d` or `%t`, or printable ASCII under `%q`.
- Chains that tie on fixed text, and on the line's caller, are ranked by their number of steps, fewest first.
- Chains count as one if they have the same steps, at the same places and with the same text, or if they only differ in:
  - their route through recursive functions that pass the error on unchanged. The shortest is shown, and it's that route
    which is or isn't at the line's caller.
  - the rounds of a string that's built in a loop, or whether a string is read as a blank or as some known text. The
    reading with the most fixed text is shown. Each error that's printed in the string still counts.

  Two with the same steps may both be listed if only one is in such a recursion, or if their text is put together from
  different pieces.
- The likely origin is the innermost step. For a sentinel such as `ErrNotFound`, it's the function that chose it. Where an
  error wraps several, it's in the one with the most steps.

### An error's text
- The library functions whose text is known are in `errors`, `fmt`, github.com/pkg/errors, github.com/cockroachdb/errors,
  golang.org/x/xerrors and gRPC's `status`. A package variable that's never changed, as in `var New = errors.New`, is the
  function that it names.
- A format may be one of up to 16 constants. Any other string in it is spelled out if the rest of the format has a verb for
  every argument, and is otherwise a blank. A list of arguments is followed through `append` and `[]any{…}`, as long as
  it's always the same list. If any of the service's code can replace an element, under any name, each argument is a blank.
- A library's value that's printed with `%v` or `%s` counts as a wrapped error if it's known to come from one, or its name
  looks like one, as `err` and `ctx.Err()` do.
- A helper such as `wrap("load", err)` has its own messages for each caller, and its chain starts at that caller. Constants
  that are passed to it as a string or in `...any` count as fixed text. A function is a helper if it takes `...any` or an
  `*error`, or if it returns just an error, and either takes one or has no `return nil`. Any other function's strings are
  blanks in its errors, even if every caller passes a constant.
- The text of the service's own error type is shown at the place that makes the error, and not at its `Error` method. If
  that place can't be found, the step says where the error was got from, and its type's text still counts as fixed.
  Text that the method builds in a way that isn't followed, as with a `strings.Builder`, is a blank.
  - An error is also made where a library's value is converted to its type, as in `StatusError(r.StatusCode)`, or where a
    library's constant is assigned or passed as one. A constant that's declared so is made wherever it's used.
  - If its type is a slice, a map or the like, it's made by its literal, its declaration or its latest `append`. A function
    that adds to one that it got from a call makes it anew, at that call.
- An error's text may be overwritten in three ways. It's then also a blank, and the text that it was made with still counts
  as fixed.
  - A library that's handed its address may overwrite each exported string in it, and in the errors in its exported fields,
    or the whole of an error that's a string. A field of an interface type gets no new blank. One that prints, logs, wraps
    or compares doesn't, and those are told by the name of the package or the function, such as `log`, `zap`, `errors`,
    `Printf`, `WithError` and `Marshal`. A plain `error`, even in a slice or through `any`, is only overwritten by a function
    whose name begins with Decode, Unmarshal or Scan.
  - The service may replace it whole, as in `*e = E{…}`. The unexported fields of that type then count too, for a library as well.
  - The service may assign to a string field of its type, anywhere. Known text that's assigned by the function that makes
    the error also counts as fixed, as in `e := new(E); e.Msg = m` or `e.Msg += "!"`. Text that's assigned to an error from a
    call, a parameter or another function's variable doesn't.

### Where an error can go
- The source allows a call if the callee's error can reach that place in the caller. A loop over the service's own iterator
  is a call to it, at the loop's line, which gets what it yields.
- A call through an interface may also run a library's method, if none of the service's types implements it, if a value from
  outside gets into an interface with a method of that name, or if the interface has the method from a library, as from
  `io.Closer`. A struct that embeds a library's type gets from that whichever methods it needs for the interfaces that it's
  stored in.
- In telling what implements an interface, a library's type is never the same as one of Go's own or the service's. A type
  parameter, of the type or of the calling function, stands for one type throughout. Its constraint is judged by the names
  of its methods and by the types that it lists, and a library's type may have any method and be anything underneath.
- If the type is a function or a collection, its method runs on the values of that type that can reach the call. Where
  those can't be followed, it runs on any that the service puts in an interface.
- A field is shared by all of its struct's type arguments. If one struct type is assigned or converted to another, as
  `Job(wire)` is, the second's fields may hold whatever the first's do.
- What's added to a collection through a receiver, a parameter, a pointer or a copy of a slice is there under its other
  names too. If a function adds to one that it's passed, each caller only gets what's made from its own arguments, as in
  `out <- f()`.
  - A channel stands for all those that are made at the same place, and a receive may get whatever is ever sent to them.
  - An error that's a list holds only what's put in that list, at any time. Its steps are like those of a struct that wraps
    the element. If a list can't be followed, or a library or a generic function may store through its address, an element
    may be a blank.
- An errgroup's `Wait` returns the error of a function that's passed to `Go` or `TryGo` on the same variable, or a blank if
  the group may have another name too.
- `errors.As` and `errors.AsType` give the outermost error of the target's type, looking through `%w`, `errors.Join`,
  pkg/errors and `Unwrap` methods. A function whose wrapping is looked through is a call without its text.
  - A library's error may hold any type, so it's still listed, as a blank. A target that has a library's type and isn't
    declared as a pointer may be an interface, so it may get any of the service's errors with a method besides `Error` and `Unwrap`.
  - The target keeps its old value, except in a branch that's taken because the call returned true. Where the call isn't
    followed, the step gets an error from the target, and the old value is listed too, unless that's empty.
- A library is done with a literal or an address when it returns, and so is a function of the service's that only calls a
  literal. One that's stored or returned, or that a goroutine has, is kept. Once its address is kept, a variable or an
  element may also hold a blank. In telling what's done with an argument, a function value may be any of the service's with
  that signature, unless it's a variable or a field that's only ever set straight to a function's name or a literal.

### With `--log`
- After any date and time, the line is a JSON object, or else all `key=value` pairs, or else a level, a message and pairs
  that include an error, or else all message. Broken JSON is refused, as is a line with neither a message nor an error.
- The first message and the first error in the line that aren't empty count. A key may be quoted, as slog does. An escape
  that isn't UTF-8, such as `\xff`, is read as U+FFFD.
- The line's caller is the first value under `caller` or `source` that's a path, a colon and a line number, or in JSON a
  `source` object with a string `file` and an integer `line`. A path is any text that isn't empty, and a line number is
  digits alone. A later value isn't tried if the first has no chain. A line that's all message has no caller.
- A chain may start at a logging call if its message fits the line's, and has some fixed text of its own. That may be in its
  format, a string, a caller's constant, or an error that's made on the spot, so `log.Print(err)` has none if the error comes
  from a call. Newlines at its end are left out, unless the line's message ends with one.
- If the line has an error, the call must log one that fits, under the same key and outside any group. If it has none, the
  call's is ignored. A key that can't be followed may be the line's, if its value is an error. A value under the key that
  isn't an error is matched as `%v` prints it. A `slog.Attr` literal with any other of slog's kinds of value than `AnyValue`
  and `StringValue` logs no error.
- The chain of a function that logs what it's passed starts at the outermost caller that supplies an error, a list of
  arguments or fields, or known text for the message or the error. Those that only pass the error up to the call are listed.
- A deferred call logs the error that it's passed at the `defer`. Nothing is logged after a logger's `Fatal` or `Panic`.
- Fixed text is counted, and chains are ranked, over the message and the error together.
- If the line has only a message, the chains that return it as an error are all listed too. Only such a line may have an end
  that the report points to, and that end may fit a logging call.
