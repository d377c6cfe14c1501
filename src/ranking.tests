// Compares the chains that are listed with a slow model, on grammars that have loops, productions
// that look the same, and productions with no step. Such a grammar may have endless chains, so the
// model lists the short ones, and each of those has to be accounted for.
import random
import ./decoding
import ./explanation
import ./forest
import ./grammar { Chain, Grammar, Production, ProductionId, RuleId, Symbol }
import ./pattern { Slot }
import ./report
import ./search
import ./sketch { grammar_of }

const max_links = 6

// Two chains count as one if they have the same `identity`. The better has the lower `cost`.
type Summary { identity: Text, cost: (Int, Int) }

fn Summary.fixed_size(self) -> Int { -@cost.0 }

fn summary_of(grammar: Grammar, chain: Chain) -> Summary {
  var fixed_size = 0, steps = 0
  for id in chain {
    production = grammar.productions[id]
    if production.step is not none { steps += 1 }
    for symbol in production.symbols {
      if symbol is :slot(slot) and slot.shape is :exactly(text) { fixed_size += text.size }
    }
  }

  var rest = chain.reversed()
  Summary { identity: identity_of(grammar, grammar.start, edit rest), cost: (-fixed_size, steps) }
}

// A chain's steps and text, without the steps that pass an error on round a loop, and without the
// text that's built in one or goes into one of `varied_strings`.
fn identity_of(grammar: Grammar, rule: RuleId, edit rest: Chain) -> Text {
  production = grammar.productions[rest.pop() else panic("the chain is whole")]
  is_varied_text = production.step is none and goes_into_varied_string(grammar, rule)
  var parts = List<Text>()
  for symbol in production.symbols {
    match symbol {
      :slot(slot) => if not is_varied_text { parts.push("{slot}") }
      :rule(inner) => parts.push(identity_of(grammar, inner, edit rest))
    }
  }

  is_unseen = production.symbols is [:rule(inner)]
    and (production.step is none or passes_on(grammar, inner, rule))
  if is_varied_text or is_unseen { return parts.join("") }
  "({production.step.map(step => "{step.site}") else ""}: {parts.join(", ")})"
}

// Whether `outer` can pass on a message of `inner` unchanged.
fn passes_on(grammar: Grammar, outer: RuleId, inner: RuleId) -> Bool {
  var reached: List<RuleId> = [outer], next = 0
  while next < reached.size {
    for id in grammar.rules[reached[next]] {
      if grammar.productions[id].symbols is [:rule(rule)] { reached.push_unique(rule) }
    }

    next += 1
  }

  reached.has(inner)
}

fn goes_into_varied_string(grammar: Grammar, rule: RuleId) -> Bool {
  for index in 0..grammar.rules.size {
    parts = string_parts(grammar, RuleId(index))
    if parts.has(RuleId(index)) and parts.has(rule) { return true }
    if grammar.varied_strings.has(RuleId(index)) and (RuleId(index) == rule or parts.has(rule)) {
      return true
    }
  }

  false
}

// The rules whose text can get into that of `outer`, with no step on the way.
fn string_parts(grammar: Grammar, outer: RuleId) -> Set<RuleId> {
  var parts = Set<RuleId>(), pending: List<RuleId> = [outer]
  while pending.pop() is some(rule) {
    for id in grammar.rules[rule] {
      if grammar.productions[id].step is not none { continue }
      for symbol in grammar.productions[id].symbols {
        :rule(inner) = symbol else continue
        if parts.add(inner) { pending.push(inner) }
      }
    }
  }

  parts
}

// Every short way to finish a chain, which has yet to print `symbols` from one of these offsets.
fn endings(
  grammar: Grammar,
  line: Str,
  chain: Chain,
  symbols: [Symbol],
  offsets: [Int],
) -> List<Chain> {
  is_too_long = chain.size + symbols.count(symbol => symbol is :rule(_)) > max_links
  if offsets.is_empty() or is_too_long { return [] }
  match symbols.first() {
    none => if offsets.has(line.size) { [chain] } else { [] }
    some(:slot(slot)) => endings(grammar, line, chain, symbols[1..], ends_of(slot, line, offsets))
    some(:rule(rule)) => grammar.rules[rule].flat_map(id => {
      endings(grammar, line, chain + [id], grammar.productions[id].symbols + symbols[1..], offsets)
    })
  }
}

fn ends_of(slot: Slot, line: Str, offsets: [Int]) -> List<Int> {
  var ends = List<Int>()
  for end in 0..=line.size {
    if offsets.any(start => line.slice(start, end) is some(text) and slot.shape.accepts(text)) {
      ends.push(end)
    }
  }

  ends
}

fn fitting(grammar: Grammar, line: Str) -> List<Summary> {
  endings(grammar, line, [], [:rule(grammar.start)], [0]).map(chain => summary_of(grammar, chain))
}

// What's wrong with a list of the best chains, given some that fit.
fn fault_in(listed: [Summary], fits: [Summary], has_more: Bool) -> Text? {
  if Set.of(listed.map(each => each.identity)).size < listed.size { return "a chain is repeated" }
  if not listed.map(each => each.cost).is_sorted() { return "the order is wrong" }
  for other in fits {
    if listed.first_where(each => each.identity == other.identity) is some(same) {
      if other.cost < same.cost { return "{other.identity} isn't shown at its best" }
    } else if not has_more {
      return "{other.identity} is left out, with nothing to show it"
    } else if listed.all(each => each.cost <= other.cost) {
      continue
    } else {
      return "{other.identity} is left out for a worse chain"
    }
  }

  none
}

// The search is asked about each end of the line at once, as it is after a logger's text.
fn fault_in_search(grammar: Grammar, line: Str, limit: Int, max_plain_ways: Int) -> Text? {
  offsets = List.filled_by(line.size + 1, at => Size(at)).filter(at => line.is_boundary(at))
  for index, chains in search.best_chains(
    grammar,
    line,
    offsets,
    limit,
    max_plain_ways: max_plain_ways,
  ) {
    end = line[offsets[index]..]
    if chains.size > limit { return "there are too many chains for {end}" }
    if chains.any(chain => explanation.explain(grammar, chain, end) is none) {
      return "a chain doesn't fit {end}"
    }

    listed = chains.map(chain => summary_of(grammar, chain))
    fault = fault_in(listed, fitting(grammar, end), has_more: chains.size == limit) else continue
    return "{fault}, for {end}"
  }

  none
}

fn fault_in_report(grammar: Grammar, line: Str, top: decoding.Top) -> Text? {
  decoded = decoding.decode(grammar, line, top)
  listed = listed_in(grammar, decoded)
  text = report.report(decoded)
  if text.count("\nChain ") != listed.size { return "a chain isn't printed" }

  // The report only says that there are more if --top does show another.
  next = listed_in(grammar, decoding.decode(grammar, line, top + 1)).get(top)
  if decoded.left_out != next?.fixed_size() { return "what's left out isn't the next chain" }
  opening = match listed.size {
    _ if next is not none => "More than {top} "
    0 => "No chain fits"
    1 => "One chain fits"
    else => "{listed.size} chains fit"
  }

  if not text.starts_with(opening) { return "the report doesn't begin with {opening}" }
  fits = fitting(grammar, line).filter(each => each.fixed_size() > 0)
  fault_in(listed, fits, has_more: next is not none)
}

fn listed_in(grammar: Grammar, decoded: decoding.Decoding) -> List<Summary> {
  decoded.chains.map(chain => summary_of(grammar, chain.found.links.map(link => link.production)))
}

fn pick(edit rng: random.Rng, choices: Str) -> Char {
  rng.choice(choices.char_list()) else panic("there are choices")
}

// Half of the productions only pass a message on, so most grammars have loops. As in a service's
// grammar, those that start a chain have steps.
fn draw_sketches(edit rng: random.Rng) -> List<Text> {
  steps = if rng.below(3) == 0 { "=@~~~" } else { "=@@~" }
  var sketches = List<Text>()
  for rule in 0..4 {
    for _ in 0..=rng.below(4) {
      var sketch = "{rule}{pick(edit rng, if rule == 0 { "=@" } else { steps })}"
      if rng.below(2) == 0 {
        sketch.push_char(pick(edit rng, "0112233"))
      } else {
        for _ in 0..=rng.below(3) { sketch.push_char(pick(edit rng, "aaaaAé___#∅01123")) }
      }

      sketches.push(sketch)
    }
  }

  sketches
}

fn draw_line(edit rng: random.Rng) -> Text {
  var line = ""
  for _ in 0..=rng.below(4) { line.push_char(pick(edit rng, "aaaaaé7")) }
  line
}

test "no chain is left out unannounced or for a worse one, and none is listed twice" (seed: u64) {
  set_time_limit(120s)
  var rng = random.new(seed)
  sketches = draw_sketches(edit rng)
  var grammar = grammar_of(sketches.map(sketch => sketch[..]))
  if rng.below(3) == 0 { grammar.count_as_one_chain(RuleId(1 + rng.below(3))) }
  for limit in 1..=5 {
    line = draw_line(edit rng)
    fault = fault_in_search(grammar, line, limit, forest.max_plain_ways)
      else fault_in_search(grammar, line, limit, 0)
      else fault_in_report(grammar, line, limit)
    expect fault.map(
      what => "{sketches}, {grammar.varied_strings.map(rule => Int(rule))} varied, with {line} and a limit of {limit}: {what}"
    ) == none
  }
}
