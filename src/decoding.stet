// Everything that the report says about one line.
import ./explanation { Explanation }
import ./grammar { Grammar, ProductionId }
import ./search

pub type Top = Int where it >= 1

pub data Decoding {
  explanations: List<Explanation>,
  left_out: Int?,            // if other chains fit too, the fixed text of the best of them
  better_end: Explanation?,  // an end of the line that has more fixed text than any of them
}

// Explains the line in up to `top` ways. A chain that's all blanks would fit any line, so those are
// left out.
pub fn decode(grammar: Grammar, line: Str, top: Top) -> Decoding {
  claim every found in result.explanations { found.line == line and found.fixed_size() > 0 }
  claim every found in result.explanations { found.is_allowed_by(grammar) }
  claim every i in 1..result.explanations.size {
    result.explanations[i - 1].fixed_size() >= result.explanations[i].fixed_size()
  }

  // A chain is only said to be left out if there's no room, and it's no better than any that's
  // shown.
  claim result.explanations.size <= top
  claim if result.left_out is some(fixed_size) {
    result.explanations.size == top
      and fixed_size > 0
      and every found in result.explanations { found.fixed_size() >= fixed_size }
  }

  // The end that's offered is one of this line, and is explained as strictly.
  claim if result.better_end is some(end) {
    line.ends_with(end.line) and end.is_allowed_by(grammar)
  }

  var explanations = candidates(grammar, line, top)

  // They're already in this order. Sorting proves it, with no proof about the search.
  explanations.sort_by(found => -found.fixed_size())
  left_out = explanations.get(top)?.fixed_size()
  explanations.truncate(top)
  to_beat = explanations.first()?.fixed_size() else 0
  Decoding { explanations, left_out, better_end: best_end(grammar, line, to_beat) }
}

// The best explanations that have some fixed text. One more than `top` is asked for, to learn
// whether any are left out. The best with a `favored` production are added, up to as many.
pub fn candidates(
  grammar: Grammar,
  line: Str,
  top: Top,
  favored: Set<ProductionId> = Set(),
) -> List<Explanation> {
  claim every found in result { found.line == line and found.fixed_size() > 0 }
  claim every found in result { found.is_allowed_by(grammar) }

  var explanations = List<Explanation>()
  for chain in search.best_chains(grammar, line, [0], top.saturating_add(1), favored: favored)[0] {
    found = explanation.explain(grammar, chain, line) else panic("the search's chains fit the line")
    if found.fixed_size() > 0 { explanations.push(found) }
  }

  explanations
}

// A line that's pasted from a log often begins with a time or a label that no error has. Looks for
// the error at each later word that some message begins with.
pub fn best_end(grammar: Grammar, line: Str, to_beat: Int) -> Explanation? {
  claim if result is some(end) { line.ends_with(end.line) and end.is_allowed_by(grammar) }

  var openings = Set<Text>()
  for production in grammar.productions {
    if production.symbols.first() is some(:slot(slot))
        and slot.shape is :exactly(text)
        and not text.is_empty()
        and line.contains(text) {
      _ = openings.add(text)
    }
  }

  var offsets = List<Size>()
  for at in 1..line.size {
    is_word = line[at - 1] is ' ' | '\t' | '=' | '"' | ']'
    if is_word and openings.any(text => line.bytes[at..].starts_with(text)) { offsets.push(at) }
  }

  var best: Explanation? = none, most = to_beat
  for index, chains in search.best_chains(grammar, line, offsets, 1) {
    chain = chains.first() else continue
    found = explanation.explain(grammar, chain, line[offsets[index]..])
      else panic("the search's chains fit the line")

    if found.fixed_size() > most {
      most = found.fixed_size()
      best = found
    }
  }

  best
}
