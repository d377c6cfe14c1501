// Works out what a value can hold in one call of its function. A helper such as wrap("load", err)
// has different messages for each caller, and mixing those up would make chains that can't happen.
import ./source { Call, Contents, Function, FunctionId, Parameter, SiteId, Source, Value, ValueId }

// A value, with what's known about the parameters that it depends on.
pub data Term { value: ValueId, frame: FrameId }

pub type FrameId = index of Resolver.frames

// The frame in which no parameter is known.
pub const unbound = FrameId(0)

type Frame {
  bindings: List<Binding>,
  route: List<Hop>,              // the calls that first led to its wording, from the outermost in
  depth: Int = 0,                // how far the frames of its leaves, and of theirs, go on
  within: Set<ValueId> = Set(),  // the parameters that any of those frames binds, or this one does
}

type Binding { parameter: ValueId, leaves: List<Term> }
pub data Hop { site: SiteId, callee: FunctionId }

// Helpers that each call the next one twice have exponentially many frames. Beyond this many
// helpers, or in one that's recursive, a parameter may hold what any caller passes.
const max_route = 8

// That's also so of a parameter that isn't wording, if its value is built up through this many
// calls or by recursion. A value that's only passed on can go any distance.
const max_depth = 8

// A path that's added to at each call and then logged has exponentially many frames too, and is
// much commoner. Beyond this many calls that build on a string that's only for logs, it's a blank.
const max_logged_depth = 3

pub type Resolver {
  source: read Source,
  needs: List<List<ValueId>>,  // the parameters that each value depends on
  frames: List<Frame> = [Frame { bindings: [], route: [] }],
  frame_ids: Map<List<Binding>, FrameId> = Map(),
  known_origins: Map<(Term, View), List<Term>?> = Map(),

  // The parameters that get into a log line.
  pub logged: Set<ValueId> = Set(),
}

pub fn Resolver.new(source: Source) -> Resolver { Resolver { source, needs: find_needs(source) } }

// The values that are read in the same call as this one.
pub fn inputs_of(source: Source, value: Value) -> List<ValueId> {
  match value {
    :one_of(inputs) | :joined(inputs) | :appended(inputs) => inputs
    :named(named) => [named.value]
    :format(format) => [format.format, format.arguments]
    :arguments(arguments) => arguments.map(argument => argument.value)
    :made(made) => [made.text, made.overwritten_text]
    :overwritten(overwritten) => [overwritten.value]
    :call(call) => call.arguments + [call.target]
    :function(id) => source.functions[id].results + [source.functions[id].uses]
    :method(method) => [method.function, method.receiver]
    :typed(typed) => [typed.value, typed.wrapped, typed.contents]
    :contents(contents) => [contents.list]
    :unknown(unknown) => [unknown.text]
    :picked(picked) => [picked.value]
    :unboxed(unboxed) => [unboxed.interface]
    :stored(stored) => if stored.is_local { [stored.value] } else { [] }
    :operands(operands) => [operands.arguments]
    :logging_call(call) => [call.message, call.fields]
    :fields(fields) => [fields.earlier, fields.added]
    :text(_) | :any_text | :parameter(_) => []
  }
}

fn find_needs(source: Source) -> List<List<ValueId>> {
  var users = List.filled(source.values.size, List<ValueId>())
  for id, value in source.values {
    for input in inputs_of(source, value) { users[input].push(id) }
  }

  var needs = List.filled(source.values.size, List<ValueId>())
  for owner, function in source.functions {
    for parameter in function.parameters + [function.receiver] {
      if source.values[parameter] is not :parameter(_) { continue }
      var pending: List<ValueId> = [parameter]
      while pending.pop() is some(id) {
        if needs[id].last() == parameter { continue }

        // A function only needs the parameters that it captures, since a call supplies its own.
        if source.values[id] is :function(function_id) and function_id == owner { continue }
        needs[id].push(parameter)
        pending.extend(users[id])
      }
    }
  }

  needs
}

pub fn Resolver.needed(self, value: ValueId) -> [ValueId] { @needs[value] }

pub fn Resolver.binds(self, frame: FrameId, parameter: ValueId) -> Bool {
  @frames[frame].bindings.any(binding => binding.parameter == parameter)
}

fn Resolver.is_wording(self, parameter: ValueId) -> Bool {
  @source.values[parameter] is :parameter(declared) and declared.is_wording
}

pub fn Resolver.needs_wording(self, value: ValueId) -> Bool {
  @needs[value].any(parameter => @is_wording(parameter))
}

pub fn Resolver.route(self, frame: FrameId) -> [Hop] { @frames[frame].route }

// Drops the bindings that the value doesn't need, so that calls share whatever they can.
pub fn Resolver.term(edit self, value: ValueId, frame: FrameId) -> Term {
  Term { value, frame: @frame_for(@needed_by(value, frame), copy @frames[frame].route) }
}

fn Resolver.needed_by(self, value: ValueId, frame: FrameId) -> List<Binding> {
  @frames[frame].bindings.filter(binding => @needs[value].has(binding.parameter))
}

fn Resolver.frame_for(edit self, take bindings: List<Binding>, take route: List<Hop>) -> FrameId {
  if bindings.is_empty() { return unbound }
  if @frame_ids.get(bindings) is some(id) { return id }

  wording = bindings.filter(binding => @is_wording(binding.parameter))
  if wording.size < bindings.size {
    worded = @frame_for(wording, route)
    route = copy @frames[worded].route
  }

  var frame = Frame { bindings, route }
  for binding in bindings {
    _ = frame.within.add(binding.parameter)
    for leaf in binding.leaves {
      frame.depth = max(frame.depth, @frames[leaf.frame].depth + 1)
      frame.within.add_all(@frames[leaf.frame].within)
    }
  }

  id = FrameId(@frames.size)
  @frame_ids[bindings] = id
  @frames.push(frame)
  id
}

// Whether a typed value is a leaf, or is looked inside.
pub type View = with_types | without_types

// The terms that a value can turn out to be, none of which is itself a choice or a parameter.
pub fn Resolver.leaves(
  edit self,
  value: ValueId,
  frame: FrameId,
  view: View = :without_types,
) -> List<Term> {
  var leaves = List<Term>(), seen = Set<Term>()
  var pending: List<Term> = [@term(value, frame)]
  while pending.pop() is some(term) {
    if not seen.add(term) { continue }
    match @source.values[term.value] {
      :one_of(options) => for option in reverse options { pending.push(@term(option, term.frame)) }
      :named(named) => pending.push(@term(named.value, term.frame))
      :typed(typed) if view is :without_types => pending.push(@term(typed.value, term.frame))

      // A parameter needs only itself, so its frame has at most that one binding.
      :parameter(_) if @frames[term.frame].bindings is [binding] => {
        pending.append(binding.leaves.reversed())
      }
      :parameter(parameter) => pending.push(Term { value: parameter.fallback, frame: unbound })
      else => leaves.push(term)
    }
  }

  leaves
}

// Whether these are all the strings that something can hold.
pub fn Resolver.are_strings(self, leaves: [Term]) -> Bool {
  not leaves.is_empty()
    and leaves.all(
      leaf => @source.values[leaf.value] is :text(_) | :joined(_) | :format(_) | :operands(_)
    )
}

// Whether any other string may have been stored over these.
pub fn Resolver.may_be_any_text(self, leaves: [Term]) -> Bool {
  leaves.any(leaf => @source.values[leaf.value] is :any_text)
}

// The service's function that a call's target is.
pub fn Resolver.function_of(self, target: ValueId) -> FunctionId? {
  match @source.values[target] {
    :function(id) => id
    :method(method) => @function_of(method.function)
    else => none
  }
}

// What a call in `frame` returns if it runs `target`. That's none if it isn't one of the service's
// functions, or has no such result.
pub fn Resolver.result_of(edit self, call: Call, frame: FrameId, target: Term) -> Term? {
  callee = try @function_of(target.value)
  @enter(call, frame, target, try @source.functions[callee].results.get(call.result))
}

// One of the values of the service's function `target`, as it is when a call in `frame` runs that.
pub fn Resolver.enter(edit self, call: Call, frame: FrameId, target: Term, value: ValueId) -> Term {
  callee = @function_of(target.value) else panic("the target is a function")
  function = @source.functions[callee]

  // A literal keeps what it captures. A method captures nothing, and its frame is its receiver's.
  is_method = @source.values[target.value] is :method(_)
  var bindings = @needed_by(value, if is_method { unbound } else { target.frame })
  for index, parameter in function.parameters {
    argument = call.arguments.get(index) else break
    :parameter(declared) = @source.values[parameter] else continue
    if not @needs[value].has(parameter) { continue }
    if declared.is_for_logs and not @gets_to_log(parameter, declared, function, value) { continue }
    leaves = @leaves(argument, frame, :with_types)
    if declared.is_for_logs and leaves.any(leaf => @frames[leaf.frame].depth >= max_logged_depth) {
      continue
    }

    if not declared.is_string or @are_strings(leaves) {
      @bind(edit bindings, parameter, leaves)
    } else if @may_be_any_text(leaves) and leaves.any(leaf => @are_strings([leaf])) {
      // The one blank stands for whatever else can't be followed.
      known = leaves.filter(leaf => @are_strings([leaf]) or @may_be_any_text([leaf]))
      @bind(edit bindings, parameter, known)
    }
  }

  if @source.values[target.value] is :method(method) and @needs[value].has(function.receiver) {
    @bind(edit bindings, function.receiver, @receivers(method.receiver, target.frame))
  }

  route = copy @frames[frame].route
  is_too_deep = route.size == max_route or route.any(hop => hop.callee == callee)
  if is_too_deep and not @frame_ids.has(bindings.filter(each => @is_wording(each.parameter))) {
    bindings.retain(each => not @is_wording(each.parameter))
  }

  Term { value, frame: @frame_for(bindings, route + [Hop { site: call.site, callee }]) }
}

// Whether a parameter that's only for logs is followed into one of its function's values. A logger
// that's returned may be used anywhere.
fn Resolver.gets_to_log(
  self,
  id: ValueId,
  parameter: Parameter,
  function: Function,
  value: ValueId,
) -> Bool {
  is_returned_logger = not parameter.is_string and value != function.uses
  not function.errors.has(value) and (is_returned_logger or @logged.has(id))
}

fn Resolver.bind(self, edit bindings: List<Binding>, parameter: ValueId, take leaves: List<Term>) {
  is_too_deep = leaves.any(leaf => {
    @frames[leaf.frame].depth >= max_depth or @frames[leaf.frame].within.has(parameter)
  })

  if @is_wording(parameter) or not is_too_deep { bindings.push(Binding { parameter, leaves }) }
}

// The leaves of a method's receiver.
fn Resolver.receivers(edit self, receiver: ValueId, frame: FrameId) -> List<Term> {
  :unboxed(unboxed) = @source.values[receiver] else return @leaves(receiver, frame, :with_types)
  otherwise = Term { value: unboxed.otherwise, frame: unbound }
  origins = @origins(unboxed.interface, frame, :with_types) else return [otherwise]

  var receivers = Set<Term>()
  for origin in origins {
    match @source.values[origin.value] {
      :typed(typed) => if typed.type_id == unboxed.type_id {
        receivers.extend(@leaves(typed.value, origin.frame, :with_types))
      }
      :unknown(_) | :call(_) => _ = receivers.add(otherwise)
      else => _ = receivers.add(origin)
    }
  }

  receivers.keys()
}

pub fn Resolver.targets_of(edit self, call: Call, frame: FrameId) -> List<Term> {
  @origins_of(call.target, frame)
}

pub fn Resolver.origins_of(edit self, value: ValueId, frame: FrameId) -> List<Term> {
  @origins(value, frame, :without_types) else panic("no origins are being worked out")
}

// The leaves of a value, looking inside variables and the functions that return it. That's none
// while they're being worked out, as when a function is called to get itself.
fn Resolver.origins(edit self, value: ValueId, frame: FrameId, view: View) -> List<Term>? {
  key = (@term(value, frame), view)
  if @known_origins.get(key) is some(known) { return known }
  @known_origins[key] = none

  var origins = List<Term>(), seen = Set<Term>(), pending = @leaves(value, frame, view).reversed()
  var own_calls = List<Term>()  // those that call this very value, as in `state, err = state()`
  while pending.pop() is some(leaf) {
    if not seen.add(leaf) { continue }
    var next = List<Term>()
    match @source.values[leaf.value] {
      :stored(stored) => next = @leaves(stored.value, leaf.frame, view)
      :overwritten(overwritten) => next = @leaves(overwritten.value, leaf.frame, view)
      :contents(contents) => next = @contents_of(contents, leaf.frame, view)
      :call(inner) => if (@term(inner.target, leaf.frame), View.without_types) == key {
        own_calls.push(leaf)
        next = origins.flat_map(maker => @made_by(leaf, maker, view) else [])
      } else {
        // If the target is still being worked out, then the call stands for one that isn't known.
        for maker in @origins(inner.target, leaf.frame, :without_types) else [leaf] {
          match @made_by(leaf, maker, view) {
            some(results) => next.append(results)
            none => origins.push(leaf)
          }
        }
      }
      else => {
        origins.push(leaf)
        next = own_calls.flat_map(call => @made_by(call, leaf, view) else [])
      }
    }

    pending.append(next.reversed())
  }

  @known_origins[key] = origins
  origins
}

// The leaves of what's in a list.
fn Resolver.contents_of(edit self, contents: Contents, frame: FrameId, view: View) -> List<Term> {
  otherwise = Term { value: contents.otherwise, frame: unbound }
  var leaves = List<Term>()
  for list in @origins(contents.list, frame, :with_types) else [otherwise] {
    match @source.values[list.value] {
      :typed(typed) => if contents.types.has(typed.type_id) {
        leaves.append(@leaves(typed.contents, list.frame, view))
      }
      :unknown(_) | :call(_) | :picked(_) => leaves.push(otherwise)
      else => {}
    }
  }

  leaves
}

// The leaves of what a call returns if it runs `maker`.
fn Resolver.made_by(edit self, call: Term, maker: Term, view: View) -> List<Term>? {
  :call(inner) = @source.values[call.value] else panic("the term is a call")
  result = try @result_of(inner, call.frame, maker)
  @leaves(result.value, result.frame, view)
}
