// Everything that the report says about one line.
import ./explanation { Explanation }
import ./grammar { Grammar, ProductionId }
import ./search
import ./trace { Trace }

pub type Top = Int where it >= 1

// One chain in the report. Only a whole log line has any that start at a logging call.
pub data Listed {
  found: Explanation,
  trace: Trace,
  is_from_call: Bool = false,
  is_at_caller: Bool = false,
}

pub data Decoding {
  line_size: Size,  // how many bytes there are to explain
  chains: List<Listed>,
  left_out: Int?,                   // if other chains fit too, the fixed text of the best of them
  better_end: Explanation? = none,  // an end of the line that has more fixed text than any of them
}

// Explains the line in up to `top` ways. A chain that's all blanks would fit any line, so those are
// left out.
pub fn decode(grammar: Grammar, line: Str, top: Top) -> Decoding {
  claim every chain in result.chains { chain.found.line == line and chain.found.fixed_size() > 0 }
  claim every chain in result.chains { chain.found.is_allowed_by(grammar) }
  claim every i in 1..result.chains.size {
    result.chains[i - 1].found.fixed_size() >= result.chains[i].found.fixed_size()
  }

  // A chain is only said to be left out if there's no room, and it's no better than any that's
  // shown.
  claim result.chains.size <= top
  claim if result.left_out is some(fixed_size) {
    result.chains.size == top
      and fixed_size > 0
      and every chain in result.chains { chain.found.fixed_size() >= fixed_size }
  }

  // The end that's offered is one of this line, and is explained as strictly.
  claim if result.better_end is some(end) {
    line.ends_with(end.line) and end.is_allowed_by(grammar)
  }

  var chains = List<Listed>()
  for found in take candidates(grammar, line, top) {
    chains.push(Listed { trace: Trace.of(grammar, found), found })
  }

  var decoding = ranked(chains, top, line.size)
  decoding.look_for_better_end(grammar, line)
  decoding
}

// Puts the chains in the report's order, and keeps the first `top`.
pub inline fn ranked(take chains: List<Listed>, top: Top, line_size: Size) -> Decoding {
  // The caller only settles ties, since a chain is never ranked below one with less fixed text.
  chains.sort_by(chain => {
    (-chain.found.fixed_size(), not chain.is_at_caller, chain.trace.entries.size)
  })

  left_out = chains.get(top)?.found.fixed_size()
  chains.truncate(top)
  Decoding { line_size, chains, left_out }
}

// The best explanations that have some fixed text. One more than `top` is asked for, to learn
// whether any are left out. The best with a `favored` production are added, up to as many.
pub fn candidates(
  grammar: Grammar,
  line: Str,
  top: Top,
  favored: Set<ProductionId> = Set(),
) -> List<Explanation> {
  claim every found in result { found.line == line and found.fixed_size() > 0 }
  claim every found in result { found.is_allowed_by(grammar) }

  var explanations = List<Explanation>()
  for chain in search.best_chains(grammar, line, [0], top.saturating_add(1), favored: favored)[0] {
    found = explanation.explain(grammar, chain, line) else panic("the search's chains fit the line")
    if found.fixed_size() > 0 { explanations.push(found) }
  }

  explanations
}

// Offers an end of the line, if one has more fixed text than the first chain and any end that's
// offered already.
pub fn Decoding.look_for_better_end(edit self, grammar: Grammar, line: Str) {
  claim if @better_end is some(end) {
    @better_end == old @better_end or (line.ends_with(end.line) and end.is_allowed_by(grammar))
  }

  to_beat = @better_end?.fixed_size() else @chains.first()?.found.fixed_size() else 0
  if best_end(grammar, line, to_beat) is some(end) { @better_end = end }
}

// A line that's pasted from a log often begins with a time or a label that no error has. Looks for
// the error at each later word that some message begins with.
fn best_end(grammar: Grammar, line: Str, to_beat: Int) -> Explanation? {
  claim if result is some(end) { line.ends_with(end.line) and end.is_allowed_by(grammar) }

  var openings = Set<Text>()
  for production in grammar.productions {
    if production.symbols.first() is some(:slot(slot))
        and slot.shape is :exactly(text)
        and not text.is_empty()
        and line.contains(text) {
      _ = openings.add(text)
    }
  }

  var offsets = List<Size>()
  for at in 1..line.size {
    is_word = line[at - 1] is ' ' | '\t' | '=' | '"' | ']'
    if is_word and openings.any(text => line.bytes[at..].starts_with(text)) { offsets.push(at) }
  }

  var best: Explanation? = none, most = to_beat
  for index, chains in search.best_chains(grammar, line, offsets, 1) {
    chain = chains.first() else continue
    found = explanation.explain(grammar, chain, line[offsets[index]..])
      else panic("the search's chains fit the line")

    if found.fixed_size() > most {
      most = found.fixed_size()
      best = found
    }
  }

  best
}
