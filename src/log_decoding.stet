// Everything that the report says about a whole log line.
import ./decoding { Decoding, Top }
import ./grammar { Grammar }
import ./log_line { Logged }

pub fn decode(returned: Grammar, logged: Logged, top: Top) -> Decoding {
  var explanations = decoding.candidates(returned, logged.by_itself(), top)
  left_out = explanations.get(top)?.fixed_size()
  explanations.truncate(top)
  if logged.error is not none { return Decoding { explanations, left_out, better_end: none } }

  to_beat = explanations.first()?.fixed_size() else 0
  Decoding {
    explanations,
    left_out,
    better_end: decoding.best_end(returned, logged.message, to_beat),
  }
}
