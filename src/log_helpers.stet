// A function that logs what it's passed has other lines for each caller. This goes up from a
// logging call to the callers that supply its text, and then down again with what each of them
// passes.
part of messages

// How a value gets into a line. One that's `in_call` is passed to a function whose result is
// logged, which for a string is too loose a link to make a helper.
type Role = printed | fields | in_call
type Share { value: ValueId, role: Role }

fn Share.makes_helper(self, source: Source) -> Bool {
  source.values[@value] is :parameter(declared)
    and declared.is_wording
    and not (declared.is_string and @role is :in_call)
}

// Some parameters that get into a line, and the ways into the innermost function that has them.
type Demand {
  shares: List<Share>,
  function: FunctionId?,
  calls: List<(ValueId, DemandId)> = [],  // the calls that pass them on, and what those are for
  entries: Set<Entry> = Set(),
}

type DemandId = index of Helpers.demands

// The demand of a function that isn't a helper.
const no_demand = DemandId(0)

// One way into a function. The chains that come this way go on with a production of `rule`.
type Entry { frame: FrameId, rule: RuleId }

type Helpers {
  source: read Source,
  key: Key?,
  owners: Map<ValueId, FunctionId>,  // the function of each parameter
  demands: List<Demand> = [Demand { shares: [], function: none }],
  ids: Map<List<Share>, DemandId> = Map(),
  rules: Map<(DemandId, FrameId), RuleId> = Map(),
}

fn Helpers.new(source: Source, key: Key?) -> Helpers {
  var owners = Map<ValueId, FunctionId>()
  for id, function in source.functions {
    for parameter in function.parameters { owners[parameter] = id }
  }

  Helpers { source, key, owners }
}

fn Helpers.demand_of(edit self, known: Resolver, id: ValueId, call: LoggingCall) -> DemandId {
  var parts: List<Share> = [Share { value: call.message, role: :printed }]
  if @key is not none { parts.push(Share { value: call.fields, role: :fields }) }
  @demand_for(known, id, parts)
}

// The demand for the parameters that get into these parts of a call.
fn Helpers.demand_for(
  edit self,
  known: Resolver,
  call: ValueId,
  take pending: List<Share>,
) -> DemandId {
  var shares = List<Share>(), seen = Set<Share>()
  while pending.pop() is some(share) {
    if known.needed(share.value).is_empty() or not seen.add(share) { continue }
    if @source.values[share.value] is not :parameter(_) {
      pending.append(@parts_of(share))
    } else if known.needed(call).has(share.value) {
      shares.push(share)
    }
  }

  // A literal is declared after the function around it.
  wording = shares.filter(share => share.makes_helper(@source))
  function = wording.filter_map(share => @owners.get(share.value)).max() else return no_demand
  shares.sort_by(share => (share.value, Int(share.role)))
  if @ids.get(shares) is some(id) { return id }
  id = DemandId(@demands.size)
  @ids[shares] = id
  @demands.push(Demand { shares, function })
  id
}

fn Helpers.parts_of(self, share: Share) -> List<Share> {
  value = @source.values[share.value]
  if share.role is :fields and value is :arguments(list) {
    return items_of(list).flat_map(item => @parts_of_item(item))
  }

  role: Role = if value is :call(Call { is_implicit: false, .. }) { :in_call } else { share.role }
  resolver.inputs_of(@source, value).map(input => Share { value: input, role })
}

// What's under another key has no share in the line's error.
fn Helpers.parts_of_item(self, item: Item) -> List<Share> {
  match item {
    :field(value) => [Share { value, role: :fields }]
    :pair(key, _) if @source.values[key] is :text(text) and Key.from_name(text) != @key => []
    :pair(key, passed) => [
      Share { value: key, role: :printed },
      Share { value: passed.value, role: :printed },
    ]
  }
}

// Finds the calls that meet each demand, which adds those of the functions that they're in.
fn Helpers.find_calls(edit self, known: Resolver) {
  var next = 0
  while next < @demands.size {
    id = DemandId(next)
    next += 1
    function = @source.functions[@demands[id].function else continue]
    var callers = Set.of(function.callers)
    if function.is_lent or callers.is_empty() { _ = callers.add(function.outside_call) }
    for call_id in callers {
      :call(call) = @source.values[call_id] else panic("a caller is a call")

      // A parameter that a literal captures is passed on by whoever made the literal.
      passed = @demands[id].shares.filter_map(share => {
        at = function.parameters.find(share.value) else return share
        Share { ..share, value: try call.arguments.get(at) }
      })

      caller = @demand_for(known, call_id, passed)
      @demands[caller].calls.push((call_id, id))
    }
  }
}

// Gives each demand its entries, and adds the calls that lead to them to the grammar.
fn Builder.enter_helpers(edit self, edit helpers: Helpers) {
  helpers.find_calls(@resolver)
  for demand in helpers.demands {
    @resolver.logged.extend(demand.shares.map(share => share.value))
  }

  _ = helpers.demands[no_demand].entries.add(@outermost())
  for (call, id) in copy helpers.demands[no_demand].calls {
    @enter_from_top(edit helpers, call, id)
  }

  // Recursive functions that only each other call must be called from outside too.
  calls = Graph.of_lists(helpers.demands.map(demand => demand.calls.map(((_, id)) => Int(id))))
  for index, cycle in calls.cycles() {
    id = DemandId(index)
    if cycle is none or not helpers.demands[id].entries.is_empty() { continue }
    function = helpers.demands[id].function else panic("a call is to a helper")
    @enter_from_top(edit helpers, @source.functions[function].outside_call, id)
  }
}

fn Builder.outermost(self) -> Entry { Entry { frame: unbound, rule: @grammar.start } }

// Follows a call whose own function isn't a helper, and all that it leads to.
fn Builder.enter_from_top(edit self, edit helpers: Helpers, first_call: ValueId, first: DemandId) {
  var pending = Deque<(Entry, ValueId, DemandId)>()
  pending.push_back((@outermost(), first_call, first))
  while pending.pop_front() is some((from, call, id)) {
    for entry in @entries_by(edit helpers, from, call, id) {
      if not helpers.demands[id].entries.add(entry) { continue }
      for (inner_call, inner) in helpers.demands[id].calls {
        pending.push_back((entry, inner_call, inner))
      }
    }
  }
}

// The ways into a helper by one call, which is a step if it supplies something that's demanded.
fn Builder.entries_by(
  edit self,
  edit helpers: Helpers,
  from: Entry,
  call_id: ValueId,
  id: DemandId,
) -> List<Entry> {
  :call(call) = @source.values[call_id] else panic("a caller is a call")
  callee = helpers.demands[id].function else panic("a call is to a helper")
  function = @source.functions[callee]
  var entries = List<Entry>()
  for target in @resolver.targets_of(call, from.frame) {
    if @resolver.function_of(target.value) != callee { continue }
    frame = @resolver.enter(call, from.frame, target, function.uses).frame
    is_supplied = helpers.demands[id].shares.any(share => {
      share.makes_helper(@source) and @resolver.binds(frame, share.value)
    })

    if not is_supplied {
      entries.push(@outermost())
    } else if call_id == function.outside_call {
      entries.push(Entry { ..from, frame })
    } else {
      rule = helpers.rules.get_or_insert_by((id, frame), () => @grammar.add_rule())
      step = @step_in(from, call.site, :calls(function.name))
      @grammar.add_to(from.rule, Production { step, symbols: [:rule(rule)] })
      entries.push(Entry { frame, rule })
    }
  }

  entries
}

fn Builder.step_in(self, entry: Entry, site: SiteId, take action: Action) -> Step {
  Step { site: @source.sites[site], action, is_in_helper: entry.rule != @grammar.start }
}
