# Notes

## Open questions
None.

## Rules that must always hold
1. Joining the fragments and values of any explanation gives back exactly the line that I pasted. With `--log`,
   they give exactly the message and the error that are shown, or just the error if that's all it explains.
2. Every step in a chain is a call that the source allows. I'm never sent to a function whose error
   couldn't have got there, nor told that a function writes text that it doesn't.
3. If several chains fit, I'm told so, even when they aren't all shown.
4. A chain that matches more fixed text is never ranked below, or left out for, one that matches less.
5. If the service really returned the line, the chain that it took is among those that fit, as far as
   the first library.
6. The service's code is only read. It's never run or changed.
7. With `--log`, some chain that fits matches as much of the error as the best for that error pasted alone.
8. I'm never sent to a logging call that the error couldn't have reached.
9. A chain is marked if and only if it was logged at the line's caller.
10. A caller never changes which chains fit, or their steps and values.

## Other rules
- A chain starts at the outermost function that adds text. Callers above it, which only pass the error
  on, aren't listed. Those in the middle of a chain are.
- The source allows a call if the callee's error can reach that place in the caller. Conditions other
  than comparisons with nil aren't evaluated, so a chain may take a branch that no real input takes.
- Without `--log`, text that's only logged isn't part of a chain. The report points to the end of the line that is.
- The files are those that `go build ./...` compiles for Linux on amd64, so tests, vendor/ and testdata/
  are left out. One that can't be read or parsed is skipped, with a warning.
- One line ending is dropped from the end of the message. An empty one, or one that isn't UTF-8, is refused.
- Fixed text is counted in bytes. The text that fmt prints for a nil error counts. So does a constant that
  fills a blank, if it's a string, an integer or a boolean under a plain `%s`, `%v`, `%d` or `%t`, or printable
  ASCII under `%q`.
- Chains with the same amount of fixed text are ranked by their number of steps, fewest first. With `--log`, those
  of them that were logged at the line's caller come before the rest.
- Recursive functions that pass an error on unchanged could have gone round any number of times. That
  counts as one chain, which is shown by its shortest route.
- Chains with the same steps, at the same places in the source and with the same text, count as one. Both may
  be listed if only one of them is in such a recursion, or if their text is put together from different pieces.
- A string that's built in a loop could have gone round any number of times too. That counts as one chain,
  which is shown with the rounds that match the most fixed text. Each error that's printed in it still counts.
- A string that may be either a blank or some known text counts as one chain in the same way.
- A format may be one of up to 16 constants. Any other string in it is spelled out if the rest of the format has
  a verb for every argument, and is otherwise a blank. A list of arguments is followed through `append` and
  `[]any{…}`, as long as it's always the same list. If any of the service's code can replace an element, under
  any name, then each argument is a blank. A function that only reads the list changes nothing.
- A chain with no fixed text would fit any line, so it isn't listed.
- Libraries aren't read, so their types aren't known. A library's value that's printed with `%v` or
  `%s` counts as a wrapped error if it's known to come from one, or its name looks like one, as `err` and
  `ctx.Err()` do.
- A call through an interface may run the method of any of the service's types that implements it. It
  may also run a library's, if none does, or if a value from outside gets into an interface with a
  method of that name, or if the interface has the method from a library, as from `io.Closer`. A struct that
  embeds a library's type gets from that whichever methods it needs for the interfaces that it's stored in.
- In telling that, two library types are the same just if their names and their type arguments are, whatever their
  packages, and neither is the same as one of Go's own or the service's. Methods that the interface embeds from a library
  aren't checked. A type parameter, of the type or of the calling function, may be any one type that its constraint allows.
  That goes by the names of the constraint's methods and by the types that it lists, and a library's type may have any
  method and be anything underneath.
- If the type is a function or a collection, its method runs on the values of that type that can reach the
  call. Where those can't be followed, it runs on any that the service puts in an interface. A caller that
  only supplies a receiver, an interface or an iterator isn't where a chain starts.
- Middleware with no text that's applied in a loop isn't listed.
- A collection stands for all of its elements, at any depth, whatever their keys and their order. What's
  added through a receiver, a parameter, a pointer or a copy of a slice is there under its other names too.
  What's added through `any`, or by a library other than `maps.Copy`, isn't followed.
- `errors.As` and `errors.AsType` give the outermost error of the target's type, looking through `%w`,
  `errors.Join`, pkg/errors and `Unwrap` methods. A function whose wrapping is looked through is a call
  without its text. A library's error may hold any type, so it's still listed, as a blank. The target
  keeps its old value, except in a branch that's taken because the call returned true.
- Through a wrapper that does more than pass its arguments on, or a target that isn't written as `&x`, the step
  says that it gets an error from the target. The target's old value is listed too, unless that's empty.
- If a target has a library's type and isn't declared as a pointer, it may be an interface. Any of the
  service's errors with a method besides `Error` and `Unwrap` may then be picked.
- A type assertion is a condition, so it doesn't rule out the errors of other types.
- A loop over the service's own iterator is a call to it, at the loop's line, which gets what it yields.
- An error that's read from a field, a package variable or a channel may be any that's ever stored
  there, in any instance of the struct, and with any type arguments. If one struct type is assigned or
  converted to another, as `Job(wire)` is, the second's fields may hold whatever the first's do.
- A channel stands for all those that are made at the same place, under any of their names. A receive is also
  listed as a blank, since a sender may have got the channel in a way that can't be followed.
- If a function adds to a channel or a collection that it's passed, each caller only gets what's made from its
  own arguments, as in `out <- f()`. Beyond three nested calls, that may be made from any caller's.
- Once the address of a variable or an element has been kept, it may also hold a blank.
- A library is done with a literal or an address when it returns. So is a function of the service's that only
  calls a literal. If it stores or returns one, or a goroutine has it, the literal may run at any later time.
- In telling what's done with an argument, a function value may be any of the service's with that signature,
  unless it's a variable or a field that's only ever set straight to a function's name or a literal.
- The likely origin is the innermost step. For a sentinel such as `ErrNotFound`, it's the function that
  chose it. Where an error wraps several, it's in the one with the most steps.
- A function that's passed to a library, as to `filepath.WalkDir`, may be called by it, and its error
  returned. The chain shows that as a direct call.
- Inside a function literal, a variable of the function around it may hold anything that it's ever set to.
- A helper such as `wrap("load", err)` has its own messages for each caller, and its chain starts at that
  caller. Constants that are passed to it as a string or in `...any` count as fixed text.
  A function is a helper if it takes
  `...any` or an `*error`, or if it returns just an error, and either takes one or has no `return nil`.
  Any other function's strings are blanks, even if every caller passes a constant.
- Beyond eight nested helpers, or in a recursive one, an error parameter may hold what any caller passes.
  So may a handler or an iterator that's wrapped again in each of more than eight nested calls.
- The text of the service's own error type is shown at the place that makes the error, and not at its
  `Error` method. One that builds its text another way, as with a `strings.Builder`, is a blank.
- A library's value that's converted to such a type, as in `StatusError(r.StatusCode)`, makes an error there. So does a
  library's constant that's assigned or passed as one. A constant that's declared so is made wherever it's used.
- Once a library has been handed such an error's address, each exported string in it is also a blank, as is the
  whole of an error that's a string. Its first text still counts as fixed, in the same chain. The errors in its
  exported fields are treated alike. Unexported fields only count if the service replaces such an error whole,
  as in `*e = E{…}`, which is also taken to overwrite that one. A field of an interface type gets no new blank.
- If the service assigns to an error's string field anywhere, that field may also be a blank in every error of the type, in
  the same chain. The text that the error was made with still counts as fixed. So does known text that's assigned to that
  error by the function that makes it, at any time, as in `e := new(E); e.Msg = m` or `e.Msg += "!"`. Text that's assigned
  to an error from a call, a parameter or another function's variable is only a blank.
- A library that prints, logs, wraps or compares an error doesn't change it. Those are told by the name of the
  package or of the function, such as `log`, `zap`, `errors`, `Printf`, `WithError` and `Marshal`.
- A value of the plain type `error` isn't overwritten by a library that it's handed to, unless that function's name
  begins with Decode, Unmarshal or Scan. That's also so if it's handed over in a slice or through `any`.
- If an error's type is a slice, a map or the like, it's made by its literal, its declaration or its latest `append`.
  A function that adds to one that it got from a call makes it anew, at that call.
- Such a list holds only what's put in that list, at any time and under any of its names. Its steps are like those
  of a struct that wraps the element. If a list can't be followed, or a library or a generic function may store
  through its address, an element may be a blank.
- If one of the service's errors can't be followed to the place that makes it, the step says where it was got from, and
  its type's text still counts as fixed.
- The library functions whose text is known are in `errors`, `fmt`, github.com/pkg/errors,
  github.com/cockroachdb/errors, golang.org/x/xerrors and gRPC's `status`. An errgroup's `Wait` returns
  the error of a function that's passed to `Go` or `TryGo` on the same variable, or a blank if the group may
  have another name too. Any other library's error is a blank. A package variable that's never changed, as in
  `var New = errors.New`, is the function that it names.

## Other rules, with `--log`
- A leading date and time is dropped. The rest is a JSON object, or else all `key=value` pairs, or else a level, a
  message and pairs that include an error, or else all message. Broken JSON is refused, as is a line with neither
  a message nor an error.
- The message is under `msg` or `message`, and the error under `err` or `error`. The first of each in the line that
  isn't empty counts. A key may be quoted, as slog does. An escape that isn't UTF-8, such as `\xff`, is read as U+FFFD.
- A chain may start at a logging call, if its message has some fixed text and fits the line's. If the line has an
  error, the call must log one that fits, under the same key and outside any group. If it has none, the call's is ignored.
- A message's own fixed text may be in its format, a string, a caller's constant, or an error that's made on the spot.
  So `log.Print(err)` has none if the error comes from a call, and only the error's own chain is listed.
  Newlines at its end are left out, unless the line's message ends with one. Levels aren't compared.
- A key that can't be followed may be the line's, if its value is an error. A value under the key that isn't an error
  is matched as `%v` prints it.
- A `slog.Attr` literal is a key and its value. `slog.AnyValue(x)` and `slog.StringValue(x)` stand for x, and a literal with
  one of slog's other kinds of value, such as a group, logs no error.
- A function that logs what it's passed is a helper. Its chain starts at the outermost caller that supplies an error,
  a list of arguments or fields, or known text for the message or the error. Those that only pass the error up to
  the call are listed. Its strings are still blanks in the errors that it returns. One that's built on by more than three
  nested calls is a blank in the log too. The limit of eight nested helpers applies here as well.
- A deferred call logs the error that it's passed at the `defer`. Nothing comes after a logger's `Fatal` or `Panic`.
- A chain for the error by itself is listed too, unless some chain from a logging call matches at least as much fixed
  text within the error. If the line has only a message, all the chains that it has without `--log` are listed.
- Fixed text is counted, and chains are ranked, over the message and the error together.
- The report only points to an end of the line if there's no separate error. That end may fit a logging call.
- The line's caller is the first value under `caller` or `source` that's a path, a colon and a line number, or in JSON
  a `source` object with a string `file` and an integer `line`. A path is any text that isn't empty, and a line number
  is digits alone. A later value isn't tried if the first has no chain. A line that's all message has no caller.
- A chain was logged there if its `logs` step, or one that's numbered before it, has that line, and one of the two
  paths is the other or its end after a `/`. Its title then ends with ` (at the line's caller)`.
- The marked chains keep their order among themselves, as do the others, and `--top` counts from the new order.
- A chain that goes through recursive helpers is marked by the route that's shown, which is its shortest.
