// Works out what a value can hold in one call of its function. A helper such as wrap("load", err)
// has different messages for each caller, and mixing those up would make chains that can't happen.
import ./source { Call, FunctionId, SiteId, Source, Value, ValueId }

// A value, with what's known about the parameters that it depends on.
pub data Term { value: ValueId, frame: FrameId }

pub type FrameId = index of Resolver.frames

// The frame in which no parameter is known.
pub const unbound = FrameId(0)

// `route` has the calls that first led to these bindings, from the outermost in.
type Frame { bindings: List<Binding>, route: List<Hop> }
type Binding { parameter: ValueId, leaves: List<Term> }
pub data Hop { site: SiteId, callee: FunctionId }

// Helpers that each call the next one twice have exponentially many frames. Beyond this many
// helpers, or in one that's recursive, a parameter may hold what any caller passes.
const max_route = 8

pub type Resolver {
  source: read Source,
  needs: List<List<ValueId>>,  // the parameters that each value depends on
  frames: List<Frame> = [Frame { bindings: [], route: [] }],
  frame_ids: Map<List<Binding>, FrameId> = Map(),
  targets: Map<Term, List<Term>> = Map(),
}

pub fn Resolver.new(source: Source) -> Resolver { Resolver { source, needs: find_needs(source) } }

// The values that are read in the same call as this one.
fn inputs_of(source: Source, value: Value) -> List<ValueId> {
  match value {
    :one_of(inputs) | :joined(inputs) => inputs
    :named(named) => [named.value]
    :format(format) => [format.format, format.arguments]
    :arguments(arguments) => arguments.map(argument => argument.value)
    :made(made) => [made.text]
    :call(call) => call.arguments + [call.target]
    :function(id) => source.functions[id].results
    :unknown(_) | :text(_) | :stored(_) | :parameter(_) => []
  }
}

fn find_needs(source: Source) -> List<List<ValueId>> {
  var users = List.filled(source.values.size, List<ValueId>())
  for id, value in source.values {
    for input in inputs_of(source, value) { users[input].push(id) }
  }

  var needs = List.filled(source.values.size, List<ValueId>())
  for owner, function in source.functions {
    for parameter in function.parameters {
      if source.values[parameter] is not :parameter(_) { continue }
      var pending: List<ValueId> = [parameter]
      while pending.pop() is some(id) {
        if needs[id].last() == parameter { continue }

        // A function only needs the parameters that it captures, since a call supplies its own.
        if source.values[id] is :function(function_id) and function_id == owner { continue }
        needs[id].push(parameter)
        pending.extend(users[id])
      }
    }
  }

  needs
}

pub fn Resolver.needs_nothing(self, value: ValueId) -> Bool { @needs[value].is_empty() }

pub fn Resolver.route(self, frame: FrameId) -> [Hop] { @frames[frame].route }

// Drops the bindings that the value doesn't need, so that calls share whatever they can.
pub fn Resolver.term(edit self, value: ValueId, frame: FrameId) -> Term {
  Term { value, frame: @frame_for(@needed_by(value, frame), copy @frames[frame].route) }
}

fn Resolver.needed_by(self, value: ValueId, frame: FrameId) -> List<Binding> {
  @frames[frame].bindings.filter(binding => @needs[value].has(binding.parameter))
}

fn Resolver.frame_for(edit self, take bindings: List<Binding>, take route: List<Hop>) -> FrameId {
  if bindings.is_empty() { return unbound }
  if @frame_ids.get(bindings) is some(id) { return id }
  id = FrameId(@frames.size)
  @frame_ids[bindings] = id
  @frames.push(Frame { bindings, route })
  id
}

// The terms that a value can turn out to be, none of which is itself a choice or a parameter.
pub fn Resolver.leaves(edit self, value: ValueId, frame: FrameId) -> List<Term> {
  var leaves = List<Term>(), seen = Set<Term>()
  var pending: List<Term> = [@term(value, frame)]
  while pending.pop() is some(term) {
    if not seen.add(term) { continue }
    match @source.values[term.value] {
      :one_of(options) => for option in reverse options { pending.push(@term(option, term.frame)) }
      :named(named) => pending.push(@term(named.value, term.frame))

      // A parameter needs only itself, so its frame has at most that one binding.
      :parameter(_) if @frames[term.frame].bindings is [binding] => {
        pending.append(binding.leaves.reversed())
      }
      :parameter(parameter) => pending.push(Term { value: parameter.fallback, frame: unbound })
      else => leaves.push(term)
    }
  }

  leaves
}

// Whether these are all the strings that something can hold.
pub fn Resolver.are_strings(self, leaves: [Term]) -> Bool {
  not leaves.is_empty()
    and leaves.all(leaf => @source.values[leaf.value] is :text(_) | :joined(_) | :format(_))
}

// What a call in `frame` returns if it runs `target`. That's none if it isn't one of the service's
// functions, or has no such result.
pub fn Resolver.result_of(edit self, call: Call, frame: FrameId, target: Term) -> Term? {
  :function(callee) = @source.values[target.value] else return none
  function = @source.functions[callee]
  value = try function.results.get(call.result)

  var bindings = @needed_by(value, target.frame)
  for index, parameter in function.parameters {
    argument = call.arguments.get(index) else break
    :parameter(declared) = @source.values[parameter] else continue
    if not @needs[value].has(parameter) { continue }
    leaves = @leaves(argument, frame)
    if not declared.is_string or @are_strings(leaves) {
      bindings.push(Binding { parameter, leaves })
    }
  }

  route = copy @frames[frame].route
  is_too_deep = route.size == max_route or route.any(hop => hop.callee == callee)
  if is_too_deep and not @frame_ids.has(bindings) { return Term { value, frame: unbound } }
  Term { value, frame: @frame_for(bindings, route + [Hop { site: call.site, callee }]) }
}

// The leaves of a call's target, looking inside variables and the functions that return one.
pub fn Resolver.targets_of(edit self, call: Call, frame: FrameId) -> List<Term> {
  key = @term(call.target, frame)
  if @targets.get(key) is some(known) { return known }
  @targets[key] = []  // This ends the recursion, if a function is called to get itself.

  var targets = List<Term>(), seen = Set<Term>(), pending = @leaves(call.target, frame).reversed()
  while pending.pop() is some(leaf) {
    if not seen.add(leaf) { continue }
    match @source.values[leaf.value] {
      :stored(stored) => pending.append(@leaves(stored.value, unbound).reversed())
      :call(inner) => for maker in @targets_of(inner, leaf.frame) {
        match @result_of(inner, leaf.frame, maker) {
          some(result) => pending.append(@leaves(result.value, result.frame).reversed())
          none => targets.push(leaf)
        }
      }
      else => targets.push(leaf)
    }
  }

  @targets[key] = targets
  targets
}
