// Builds the grammar of the messages that a service's functions can return, from the graph of its
// values.
import graph { Graph }
import ./formats { Progress, Verb }
import ./grammar { Action, Grammar, Production, ProductionId, RuleId, Step, Symbol }
import ./log_line { Key, Logged }
import ./pattern { Slot }
import ./resolver { FrameId, Resolver, Term, View, unbound }
import ./source {
  Argument, Call, Format, FunctionId, LoggingCall, Named, Operands, Overwritten, SiteId, Source,
  TypeId, ValueId, nil_value, plain_type,
}
import ./log_message

part known_or_blank, log_helpers, logging, overwriting, picking, printing

pub fn grammar_of(source: Source) -> Grammar {
  var builder = Builder { source, resolver: Resolver.new(source) }

  // Work goes from callers to callees, so that a helper only has the messages that they give it.
  // Whatever that doesn't reach is added last, with its parameters unknown.
  var is_mentioned = List.filled(source.functions.size, false)
  for value in source.values {
    if value is :function(id) { is_mentioned[id] = true }
  }

  for is_last_round in [false, true] {
    for id, value in source.values {
      if value is not :call(Call { is_implicit: false, .. }) { continue }
      if is_last_round or not builder.resolver.needs_wording(id) { builder.add_if_new(id) }
    }

    for id, function in source.functions {
      if is_mentioned[id] and not is_last_round { continue }
      for result in function.errors { builder.add_if_new(result) }
    }
  }

  starts = builder.starts.filter(((leaf, _)) => not leaf.is_covered_by(builder.started))
  builder.grammar.rules[builder.grammar.start] = starts.map(start => start.1).sorted()
  take builder.grammar
}

// Call chains are too long and cyclic to recurse along, so work waits in `unfilled` and
// `unstarted`.
type Builder {
  source: read Source,
  resolver: Resolver,
  grammar: Grammar = Grammar.new(),
  rules: Map<Sought, RuleId> = Map(),
  partly_known_rules: Map<(Text, List<Term>), RuleId> = Map(),
  productions: Map<Sought, List<ProductionId>> = Map(),
  starts: List<(Sought, ProductionId)> = [],
  reached: Set<ValueId> = Set(),  // the calls and results that are in the grammar
  started: Set<Sought> = Set(),
  unfilled: List<(RuleId, Sought)> = [],
  unstarted: List<Sought> = [],
}

// Adds the messages of a call or of a function's result, and all that they lead to.
fn Builder.add_if_new(edit self, value: ValueId) {
  if @reached.has(value) { return }
  @unstarted.push(Sought { term: Term { value, frame: unbound } })
  loop {
    @fill_rules()
    @add_starts(@unstarted.pop() else return)
  }
}

fn Builder.fill_rules(edit self) {
  while @unfilled.pop() is some((rule, sought)) {
    for leaf in @find(sought) {
      // This leaf is the blank of a string like those of `known_or_blank`, and the others are its
      // known text.
      if @source.values[leaf.term.value] is :any_text { @grammar.count_as_one_chain(rule) }
      productions = @productions_of(leaf)
      @grammar.rules[rule].append(productions)
    }
  }
}

// A chain starts where a returned error was made, or a sentinel was chosen. One that's only passed
// on starts further in.
fn Builder.add_starts(edit self, returned: Sought) {
  for leaf in @find(returned) {
    if not @started.add(leaf) { continue }
    term = leaf.term
    match @source.values[term.value] {
      :stored(stored) if not stored.is_sentinel => {
        @start_later(Sought { ..leaf, term: Term { ..term, value: stored.value } })
      }
      :unknown(unknown) if unknown.text == nil_value => {}
      :made(_) | :stored(_) | :unknown(_) => for production in @productions_of(leaf) {
        @starts.push((leaf, @after_route(production, term.frame)))
      }
      :call(call) => {
        _ = @productions_of(leaf)

        // What's picked out of a callee's error is returned here, though the callee wraps it. So is
        // what the callee only puts in a collection, and what's overwritten once it has returned.
        if leaf == Sought { term } and not call.is_implicit { continue }
        for target in @resolver.targets_of(call, term.frame) {
          result = @resolver.result_of(call, term.frame, target) else continue
          @start_later(Sought { ..leaf, term: result })
        }
      }
      else => {}
    }
  }
}

// Only a helper's chain says who called it, so any other's has to allow for every caller.
fn Builder.start_later(edit self, take result: Sought) {
  if not @is_helper(result.term.frame) { result.term.frame = unbound }
  @unstarted.push(result)
}

// A helper's message is partly its caller's, so its chain starts with the calls that led to it.
fn Builder.after_route(edit self, inner: ProductionId, frame: FrameId) -> ProductionId {
  var production = inner
  for index, hop in reverse copy @resolver.route(frame) {
    rule = @grammar.add_rule()
    @grammar.rules[rule].push(production)
    action = Action.calls(@source.functions[hop.callee].name)
    step = Step { site: @source.sites[hop.site], action, is_in_helper: index > 0 }
    production = @grammar.add_production(Production { step, symbols: [:rule(rule)] })
  }

  production
}

fn Builder.rule_for(edit self, value: ValueId, frame: FrameId) -> RuleId {
  @rule_of(Sought { term: Term { value, frame } })
}

fn Builder.rule_of(edit self, take sought: Sought) -> RuleId {
  sought.term = @resolver.term(sought.term.value, sought.term.frame)
  if @rules.get(sought) is some(rule) { return rule }
  rule = @grammar.add_rule()
  @rules[sought] = rule
  @unfilled.push((rule, sought))
  rule
}

fn Builder.productions_of(edit self, leaf: Sought) -> List<ProductionId> {
  if @productions.get(leaf) is some(known) { return known }
  Sought { term: Term { value, frame }, picks, overwrite } = leaf
  productions: List<Production> = match @source.values[value] {
    :unknown(unknown) if unknown.text != nil_value => {
      step = @step(unknown.site, frame, :receives(unknown.name))
      [Production { step, symbols: @symbols_of(unknown.text, frame) }]
    }
    :unknown(unknown) => [@received(unknown.site, frame, unknown.name)]
    :made(made) if not picks.is_empty() => [@received(made.site, frame, "%w")]
    :made(made) => {
      text = if overwrite is :all { made.overwritten_text } else { made.text }
      [Production { step: @step(made.site, frame, :writes), symbols: @symbols_of(text, frame) }]
    }
    :stored(stored) => {
      action: Action = if stored.is_sentinel { :uses(stored.name) } else { :reads(stored.name) }
      step = @step(stored.site, frame, action)
      rule = @rule_of(Sought { ..leaf, term: Term { value: stored.value, frame } })
      [Production { step, symbols: [:rule(rule)] }]
    }
    :call(call) => {
      _ = @reached.add(value)
      @calls(call, leaf)
    }
    :text(_) | :joined(_) | :format(_) | :operands(_) => {
      [Production { step: none, symbols: @symbols_of(value, frame) }]
    }
    :any_text => [Production { step: none, symbols: [:slot(Slot.blank("text"))] }]
    :one_of(_) | :named(_) | :parameter(_) | :arguments(_) | :appended(_) | :typed(_) => []
    :function(_)
      | :method(_)
      | :unboxed(_)
      | :picked(_)
      | :contents(_)
      | :overwritten(_)
      | :logging_call(_)
      | :fields(_) => []
  }

  ids = productions.map(production => @grammar.add_production(production))
  @productions[leaf] = ids
  ids
}

fn Builder.is_helper(self, frame: FrameId) -> Bool { not @resolver.route(frame).is_empty() }

fn Builder.step(self, site: SiteId, frame: FrameId, take action: Action) -> Step {
  Step { site: @source.sites[site], action, is_in_helper: @is_helper(frame) }
}

fn Builder.received(self, site: SiteId, frame: FrameId, name: Str) -> Production {
  Production { step: @step(site, frame, :receives(name)), symbols: [:slot(Slot.blank("error"))] }
}

// A production for each result that the call can have.
fn Builder.calls(edit self, call: Call, leaf: Sought) -> List<Production> {
  frame = leaf.term.frame
  var productions = List<Production>(), results = Set<Term>(), has_unknown_target = false
  for target in @resolver.targets_of(call, frame) {
    id = @resolver.function_of(target.value) else {
      // Anything else is an error, which only shares a generic type's field with the functions.
      if @source.values[target.value] is :unknown(_) | :call(_) { has_unknown_target = true }
      continue
    }

    result = @resolver.result_of(call, frame, target) else continue
    if not results.add(result) { continue }
    callee = @source.functions[id]
    if callee.errors.has(result.value) {
      _ = @reached.add(result.value)
      @start_later(Sought { term: result })
    }

    productions.push(Production {
      step: if call.is_implicit { none } else { @step(call.site, frame, :calls(callee.name)) },
      symbols: [:rule(@rule_of(Sought { ..leaf, term: result }))],
    })
  }

  if has_unknown_target { productions.push(@received(call.site, frame, call.name)) }
  productions
}
