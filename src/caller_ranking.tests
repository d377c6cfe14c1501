// Compares the chains for a line that names a caller with those for the same line without one, on
// random grammars whose helpers call each other, and whose calls share their places and their
// errors.
import random
import ./decoding { Decoding, Listed }
import ./grammar { Step }
import ./log_decoding { Grammars }
import ./log_line { Caller, Logged, LoggedError }
import ./sketch { grammar_of }
import ./source { Site }

const places = 4

fn pick(edit rng: random.Rng, choices: [Str]) -> Text {
  rng.choice(choices) else panic("there are choices")
}

// Rules 1 to 3 are helpers, and 4 to 6 are errors. Each step is on one of a few lines, where only
// its column may tell it from another.
fn draw_grammars(edit rng: random.Rng, has_lookalikes: Bool) -> Grammars {
  var sketches = List<Text>()
  for rule in 0..4 {
    for _ in 0..=rng.below(4) {
      sketches.push(
        if rng.below(2) == 0 {
          "{rule}={1 + rng.below(3)}"
        } else {
          "{rule}>{pick(edit rng, ["mm", "mm", "m_"])}|{4 + rng.below(3)}"
        }
      )
    }
  }

  for rule in 4..7 {
    for _ in 0..=rng.below(3) {
      sketches.push("{rule}={pick(edit rng, ["ab", "ab", "a_", "_", "5", "6"])}")
    }
  }

  var grammar = grammar_of(sketches.map(sketch => sketch[..]), boundary: 2)
  for index, edit production in grammar.productions {
    if edit production.step is some(step) {
      column = if has_lookalikes { 0 } else { index }
      step.site = Site { function: "f", file: "f.go", line: rng.below(places), column }
    }
  }

  Grammars { returned: grammar_of(["0=ab", "0=a_"]), logging: grammar }
}

fn decoded(grammars: Grammars, line: Int?, top: Int) -> Decoding {
  caller = line.map(number => Caller { path: "f.go", line: number })
  logged = Logged { message: "mm", error: LoggedError { key: :err, text: "ab" }, caller }
  log_decoding.decode(grammars, logged, top)
}

// All that a reader sees of a chain.
data Shown { fixed_size: Int, steps: List<Step>, pieces: List<Text>, is_marked: Bool }

fn shown(chain: Listed) -> Shown {
  Shown {
    fixed_size: chain.found.fixed_size(),
    steps: chain.trace.entries.map(entry => entry.step),
    pieces: chain.found.pieces,
    is_marked: chain.is_at_caller,
  }
}

fn listed(grammars: Grammars, line: Int?, top: Int) -> List<Shown> {
  decoded(grammars, line, top).chains.map(chain => shown(chain))
}

// Marks and moves the chains as a person would by hand.
fn by_hand(grammars: Grammars, line: Int, top: Int) -> List<Shown> {
  var chains = listed(grammars, none, top)
  for edit chain in chains {
    chain.is_marked = chain.steps.find_where(step => step.action is :logs) is some(at)
      and chain.steps[..at + 1].any(step => step.site.line == line)
  }

  chains.sorted_by(chain => (-chain.fixed_size, not chain.is_marked))
}

fn Shown.rank(self) -> (Int, Bool, Int) { (@fixed_size, @is_marked, @steps.size) }

// Leaves out which calls lead to the logging call, but not how many.
fn Shown.without_route(self) -> (Size, List<Step>, List<Text>) {
  at = @steps.find_where(step => step.action is :logs) else 0
  (at, copy @steps[at..], @pieces)
}

fn are_in_step(a: [Shown], b: [Shown]) -> Bool { a.first_items(b.size) == b.first_items(a.size) }

const all_chains = 100_000

test "--top counts from the new order, and the chains are those that fit with no caller" (
  seed: u64,
) {
  var rng = random.new(seed)
  grammars = draw_grammars(edit rng, has_lookalikes: false)
  for line in 0..places {
    all = by_hand(grammars, line, all_chains)
    expect listed(grammars, line, all_chains) == all
    for top in 1..=3 {
      chains = listed(grammars, line, top)
      expect chains.all(chain => all.has(chain))
      expect chains.map(chain => chain.rank()) == all.first_items(top).map(chain => chain.rank())
      expect decoded(grammars, line, top).left_out == all.get(top)?.fixed_size
    }
  }
}

// Which of two equally short routes is shown may depend on --top, even with no caller.
test "the marked chains keep their order, as do the others, and none takes a longer route" (
  seed: u64,
) {
  var rng = random.new(seed)
  grammars = draw_grammars(edit rng, has_lookalikes: true)
  for line in 0..places {
    all = by_hand(grammars, line, all_chains).map(chain => chain.without_route())
    for top in 1..=3 {
      (chains, before) = (listed(grammars, line, top), by_hand(grammars, line, top))
      expect chains.size == before.size and chains.all(chain => all.has(chain.without_route()))
      for is_marked in [true, false] {
        expect are_in_step(
          chains.filter(chain => chain.is_marked == is_marked),
          before.filter(chain => chain.is_marked == is_marked),
        )
      }
    }
  }
}
