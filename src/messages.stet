// Builds the grammar of the messages that a service's functions can return, from the graph of its
// values.
import ./formats { Progress, Verb }
import ./grammar { Action, Grammar, Production, ProductionId, RuleId, Step, Symbol }
import ./pattern { Slot }
import ./resolver { FrameId, Resolver, Term, unbound }
import ./source { Argument, Call, Format, Named, SiteId, Source, ValueId }

part printing

pub fn grammar_of(source: Source) -> Grammar {
  var builder = Builder { source, resolver: Resolver.new(source) }

  // Work goes from callers to callees, so that a helper only has the messages that they give it.
  // Whatever that doesn't reach is added last, with its parameters unknown.
  var is_mentioned = List.filled(source.functions.size, false)
  for value in source.values {
    if value is :function(id) { is_mentioned[id] = true }
  }

  for is_last_round in [false, true] {
    for id, value in source.values {
      if value is :call(_) and (is_last_round or not builder.resolver.needs_wording(id)) {
        builder.add_if_new(id)
      }
    }

    for id, function in source.functions {
      if is_mentioned[id] and not is_last_round { continue }
      for result in function.errors { builder.add_if_new(result) }
    }
  }

  builder.grammar.rules[builder.grammar.start] = builder.starts.sorted()
  take builder.grammar
}

// Call chains are too long and cyclic to recurse along, so work waits in `unfilled` and
// `unstarted`.
type Builder {
  source: read Source,
  resolver: Resolver,
  grammar: Grammar = Grammar.new(),
  rules: Map<Term, RuleId> = Map(),
  productions: Map<Term, List<ProductionId>> = Map(),
  starts: List<ProductionId> = [],
  reached: Set<ValueId> = Set(),  // the calls and results that are in the grammar
  started: Set<Term> = Set(),
  unfilled: List<(RuleId, Term)> = [],
  unstarted: List<Term> = [],
}

// Adds the messages of a call or of a function's result, and all that they lead to.
fn Builder.add_if_new(edit self, value: ValueId) {
  if @reached.has(value) { return }
  @unstarted.push(Term { value, frame: unbound })
  loop {
    if @unfilled.pop() is some((rule, term)) {
      for leaf in @resolver.leaves(term.value, term.frame) {
        productions = @productions_of(leaf)
        @grammar.rules[rule].append(productions)
      }
    } else {
      @add_starts(@unstarted.pop() else return)
    }
  }
}

// A chain starts where a returned error was made, or a sentinel was chosen. One that's only passed
// on starts further in.
fn Builder.add_starts(edit self, returned: Term) {
  for leaf in @resolver.leaves(returned.value, returned.frame) {
    if not @started.add(leaf) { continue }
    match @source.values[leaf.value] {
      :stored(stored) if not stored.is_sentinel => {
        @unstarted.push(Term { value: stored.value, frame: unbound })
      }
      :made(_) | :stored(_) => for production in @productions_of(leaf) {
        @starts.push(@after_route(production, leaf.frame))
      }
      :call(_) => _ = @productions_of(leaf)
      else => {}
    }
  }
}

// A helper's message is partly its caller's, so its chain starts with the calls that led to it.
fn Builder.after_route(edit self, inner: ProductionId, frame: FrameId) -> ProductionId {
  var production = inner
  for index, hop in reverse copy @resolver.route(frame) {
    rule = @grammar.add_rule()
    @grammar.rules[rule].push(production)
    action = Action.calls(@source.functions[hop.callee].name)
    step = Step { site: @source.sites[hop.site], action, is_in_helper: index > 0 }
    production = @grammar.add_production(Production { step, symbols: [:rule(rule)] })
  }

  production
}

fn Builder.rule_for(edit self, value: ValueId, frame: FrameId) -> RuleId {
  term = @resolver.term(value, frame)
  if @rules.get(term) is some(rule) { return rule }
  rule = @grammar.add_rule()
  @rules[term] = rule
  @unfilled.push((rule, term))
  rule
}

fn Builder.productions_of(edit self, leaf: Term) -> List<ProductionId> {
  if @productions.get(leaf) is some(known) { return known }
  frame = leaf.frame
  productions: List<Production> = match @source.values[leaf.value] {
    :unknown(unknown) => [@received(unknown.site, frame, unknown.name)]
    :made(made) => {
      [
        Production {
          step: @step(made.site, frame, :writes),
          symbols: @symbols_of(made.text, frame),
        },
      ]
    }
    :stored(stored) => {
      action: Action = if stored.is_sentinel { :uses(stored.name) } else { :reads(stored.name) }
      step = @step(stored.site, frame, action)
      [Production { step, symbols: @symbols_of(stored.value, unbound) }]
    }
    :call(call) => {
      _ = @reached.add(leaf.value)
      @calls(call, frame)
    }
    :text(_) | :joined(_) | :format(_) => {
      [Production { step: none, symbols: @symbols_of(leaf.value, frame) }]
    }
    :one_of(_) | :named(_) | :parameter(_) | :arguments(_) | :typed(_) => []
    :function(_) | :method(_) | :unboxed(_) => []
  }

  ids = productions.map(production => @grammar.add_production(production))
  @productions[leaf] = ids
  ids
}

fn Builder.is_helper(self, frame: FrameId) -> Bool { not @resolver.route(frame).is_empty() }

fn Builder.step(self, site: SiteId, frame: FrameId, take action: Action) -> Step {
  Step { site: @source.sites[site], action, is_in_helper: @is_helper(frame) }
}

fn Builder.received(self, site: SiteId, frame: FrameId, name: Str) -> Production {
  Production { step: @step(site, frame, :receives(name)), symbols: [:slot(Slot.blank("error"))] }
}

// A production for each result that the call can have.
fn Builder.calls(edit self, call: Call, frame: FrameId) -> List<Production> {
  var productions = List<Production>(), results = Set<Term>(), has_unknown_target = false
  for target in @resolver.targets_of(call, frame) {
    id = @resolver.function_of(target.value) else {
      has_unknown_target = true
      continue
    }

    result = @resolver.result_of(call, frame, target) else continue
    if not results.add(result) { continue }
    callee = @source.functions[id]
    if callee.errors.has(result.value) {
      _ = @reached.add(result.value)

      // Only a helper's chain says who called it, so any other's has to allow for every caller.
      @unstarted.push(
        if @is_helper(result.frame) { result } else { Term { ..result, frame: unbound } }
      )
    }

    productions.push(Production {
      step: if call.is_implicit { none } else { @step(call.site, frame, :calls(callee.name)) },
      symbols: [:rule(@rule_for(result.value, result.frame))],
    })
  }

  if has_unknown_target { productions.push(@received(call.site, frame, call.name)) }
  productions
}
