// Everything that the report says about a whole log line.
import ./callers
import ./decoding { Decoding, Listed, Top }
import ./explanation { Explanation }
import ./grammar { Grammar }
import ./log_line { Logged }
import ./pattern
import ./search
import ./trace { Trace }

// A service's messages. `logging` is made for one line, and has a boundary if that has an error.
pub data Grammars { returned: Grammar, logging: Grammar }

// A chain that starts at a logging call explains the whole line. Any other only explains its error,
// or its message if that's all it has.
pub fn decode(grammars: Grammars, logged: Logged, top: Top) -> Decoding {
  claim every chain in result.chains { explains(chain, grammars, logged) }
  claim every i in 1..result.chains.size {
    result.chains[i - 1].found.fixed_size() >= result.chains[i].found.fixed_size()
  }

  // A chain is marked just if it was logged at the line's caller, and then no unmarked chain that
  // ties with it comes first.
  claim every chain in result.chains { is_marked_rightly(chain, grammars, logged) }
  claim every i in 1..result.chains.size {
    if result.chains[i].is_at_caller and not result.chains[i - 1].is_at_caller {
      result.chains[i - 1].found.fixed_size() > result.chains[i].found.fixed_size()
    }
  }

  // A chain is only said to be left out if there's no room, and it's no better than any that's
  // shown.
  claim result.chains.size <= top
  claim if result.left_out is some(fixed_size) {
    result.chains.size == top
      and every chain in result.chains { chain.found.fixed_size() >= fixed_size }
  }

  claim if result.better_end is some(end) {
    logged.error is none and logged.message.ends_with(end.line)
  }

  var chains = List<Listed>()
  favored = logged.caller.map(caller => callers.productions_at(caller, grammars.logging)) else Set()
  for found in decoding.candidates(grammars.logging, logged.joined(), top, favored) {
    invariant every chain in chains { explains(chain, grammars, logged) }
    invariant every chain in chains { is_marked_rightly(chain, grammars, logged) }

    if logged.error is some(error) and not is_cut_between(found, logged.message, error.text) {
      panic("a logging call's chain has a boundary where the message ends")
    }

    is_at_caller =
      logged.caller is some(caller) and callers.was_logged_at(caller, grammars.logging, found)
    trace = Trace.of(grammars.logging, found)
    chains.push(Listed { found, trace, is_from_call: true, is_at_caller })
  }

  // A library may have logged the line, or handed the error to the call.
  matched = if chains.is_empty() { 0 } else { most_of_error(grammars.logging, logged) }
  for found in decoding.candidates(grammars.returned, logged.by_itself(), top) {
    invariant every chain in chains { explains(chain, grammars, logged) }
    invariant every chain in chains { is_marked_rightly(chain, grammars, logged) }

    if found.fixed_size() > matched {
      chains.push(Listed { found, trace: Trace.of(grammars.returned, found) })
    }
  }

  var decoded = decoding.ranked(chains, top, logged.joined().size)
  if logged.error is none {
    decoded.look_for_better_end(grammars.returned, logged.message)
    decoded.look_for_better_end(grammars.logging, logged.message)
  }

  decoded
}

// The pieces join into exactly the message and the error, or into the one that's explained.
spec fn explains(chain: Listed, grammars: Grammars, logged: Logged) -> Bool {
  whole = pattern.joined(chain.found.pieces)
  is_exact = match logged.error {
    none => whole == logged.message.bytes
    some(error) if not chain.is_from_call => whole == error.text.bytes
    some(error) => chain.found.boundary() is some(at)
      and pattern.joined(chain.found.pieces[..at]) == logged.message.bytes
      and pattern.joined(chain.found.pieces[at..]) == error.text.bytes
  }

  is_exact
    and chain.found.fixed_size() > 0
    and chain.found.is_allowed_by(
      if chain.is_from_call { grammars.logging } else { grammars.returned }
    )
}

spec fn is_marked_rightly(chain: Listed, grammars: Grammars, logged: Logged) -> Bool {
  chain.is_at_caller
    == (chain.is_from_call
      and logged.caller is some(caller)
      and callers.is_logged_there(caller, grammars.logging, chain.found.links))
}

fn is_cut_between(found: Explanation, message: Str, error: Str) -> Bool {
  at = found.boundary() else return false
  found.pieces[..at].flat_map(piece => piece.bytes) == message.bytes
    and found.pieces[at..].flat_map(piece => piece.bytes) == error.bytes
}

// The most fixed text that any chain from a logging call matches within the error. That chain may
// be far down the list, since the message counts there too.
fn most_of_error(logging: Grammar, logged: Logged) -> Int {
  if logged.error is none { return 0 }
  line = logged.joined()
  chain = search.best_chains(logging, line, [0], 1, logged.message.size)[0].first() else return 0
  found = explanation.explain(logging, chain, line) else panic("the search's chains fit the line")
  boundary = found.boundary() else panic("a logging call's chain has a boundary")
  found.slots[boundary..].sum(slot => slot.shape.fixed_size())
}
