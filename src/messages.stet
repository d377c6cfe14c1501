// Builds the grammar of the messages that a service's functions can return, from the graph of its
// values.
import ./formats { Progress, Verb }
import ./grammar { Action, Grammar, Production, ProductionId, RuleId, Step, Symbol }
import ./pattern { Slot }
import ./source { Argument, Call, Format, Named, SiteId, Source, ValueId }

part printing

pub fn grammar_of(source: Source) -> Grammar {
  var builder = Builder { source }
  for function in source.functions {
    for result in function.errors { builder.add_starts(result) }
  }

  builder.fill_rules()
  builder.grammar.rules[builder.grammar.start] = builder.starts.keys()
  take builder.grammar
}

type Builder {
  source: read Source,
  grammar: Grammar = Grammar.new(),
  starts: Set<ProductionId> = Set(),
  started: Set<ValueId> = Set(),
  rules: Map<ValueId, RuleId> = Map(),
  productions: Map<ValueId, List<ProductionId>> = Map(),
  targets: Map<ValueId, List<ValueId>> = Map(),
  unfilled: List<(RuleId, ValueId)> = [],  // Call chains are too long and cyclic to recurse along.
}

// The values that one can turn out to be, none of which is itself a choice.
fn Builder.leaves(self, value: ValueId) -> List<ValueId> {
  var leaves = List<ValueId>(), seen = Set<ValueId>()
  var pending: List<ValueId> = [value]
  while pending.pop() is some(id) {
    if not seen.add(id) { continue }
    match @source.values[id] {
      :one_of(options) => pending.append(options.reversed())
      :named(named) => pending.push(named.value)
      else => leaves.push(id)
    }
  }

  leaves
}

// A chain starts where a returned error was made, or a sentinel was chosen. One that's only passed
// on starts further in.
fn Builder.add_starts(edit self, result: ValueId) {
  for leaf in @leaves(result) {
    if not @started.add(leaf) { continue }
    match @source.values[leaf] {
      :stored(stored) if not stored.is_sentinel => @add_starts(stored.value)
      :made(_) | :stored(_) => @starts.extend(@productions_of(leaf))
      else => {}
    }
  }
}

fn Builder.rule_for(edit self, value: ValueId) -> RuleId {
  if @rules.get(value) is some(rule) { return rule }
  rule = @grammar.add_rule()
  @rules[value] = rule
  @unfilled.push((rule, value))
  rule
}

fn Builder.fill_rules(edit self) {
  while @unfilled.pop() is some((rule, value)) {
    for leaf in @leaves(value) {
      productions = @productions_of(leaf)
      @grammar.rules[rule].append(productions)
    }
  }
}

fn Builder.productions_of(edit self, leaf: ValueId) -> List<ProductionId> {
  if @productions.get(leaf) is some(known) { return known }
  productions: List<Production> = match @source.values[leaf] {
    :unknown(unknown) => [@received(unknown.site, unknown.name)]
    :made(made) => [Production { step: @step(made.site, :writes), symbols: @symbols_of(made.text) }]
    :stored(stored) => {
      action: Action = if stored.is_sentinel { :uses(stored.name) } else { :reads(stored.name) }
      [Production { step: @step(stored.site, action), symbols: @symbols_of(stored.value) }]
    }
    :call(call) => @calls(call)
    :text(_) | :joined(_) | :format(_) => [Production { step: none, symbols: @symbols_of(leaf) }]
    :one_of(_) | :named(_) | :arguments(_) | :function(_) => []
  }

  ids = productions.map(production => @grammar.add_production(production))
  @productions[leaf] = ids
  ids
}

fn Builder.step(self, site: SiteId, take action: Action) -> Step {
  Step { site: @source.sites[site], action }
}

fn Builder.received(self, site: SiteId, name: Str) -> Production {
  Production { step: @step(site, :receives(name)), symbols: [:slot(Slot.blank("error"))] }
}

// A production for each function that the call can run.
fn Builder.calls(edit self, call: Call) -> List<Production> {
  var productions = List<Production>(), has_unknown_target = false
  for target in @targets_of(call.target) {
    :function(id) = @source.values[target] else {
      has_unknown_target = true
      continue
    }

    // Code that doesn't compile may call a function for a result that it doesn't have.
    callee = @source.functions[id]
    result = callee.results.get(call.result) else continue
    productions.push(Production {
      step: @step(call.site, :calls(callee.name)),
      symbols: [:rule(@rule_for(result))],
    })
  }

  if has_unknown_target { productions.push(@received(call.site, call.name)) }

  productions
}

// The leaves of a function value, looking inside variables and the functions that return one.
fn Builder.targets_of(edit self, value: ValueId) -> List<ValueId> {
  if @targets.get(value) is some(known) { return known }
  @targets[value] = []  // This ends the recursion, if a function is called to get itself.

  var targets = List<ValueId>(), seen = Set<ValueId>(), pending = @leaves(value).reversed()
  while pending.pop() is some(leaf) {
    if not seen.add(leaf) { continue }
    match @source.values[leaf] {
      :stored(stored) => pending.append(@leaves(stored.value).reversed())
      :call(call) => for maker in @targets_of(call.target) {
        if @source.values[maker] is :function(id)
            and @source.functions[id].results.get(call.result) is some(result) {
          pending.append(@leaves(result).reversed())
        } else {
          targets.push(maker)
        }
      }
      else => targets.push(leaf)
    }
  }

  @targets[value] = targets
  targets
}
