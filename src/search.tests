import ./grammar { RuleId }
import ./pattern { Slot }
import ./sketch { chain_of, grammar_of }

fn best(productions: [Str], line: Str, limit: Size = 9) -> List<Chain> {
  best_chains(grammar_of(productions), line, [0], limit)[0]
}

test "more fixed text comes first, and then fewer steps" {
  expect best(["0=a:1", "1=_", "1=2", "2=b", "1=b", "1=c"], "a:b")
    == [chain_of([0, 4]), chain_of([0, 2, 3]), chain_of([0, 1])]
}

test "a chain that can cut the line in many ways is found once" {
  expect best(["0=_:_:_:_:1", "1=_"], ":".repeat(100)) == [chain_of([0, 1])]
}

test "the best of a vast number of chains is found" {
  chains = best(["0=_:0", "0=a:0", "0=_", "0=b"], "a:".repeat(60) + "b", limit: 1)
  expect chains == [chain_of(List.filled(60, Size(1)) + [3])]
}

test "a rule may begin with itself" { expect best(["0=0!", "0=a"], "a!!") == [chain_of([0, 0, 1])] }

test "going round a loop doesn't make another chain" {
  expect best(["0=a1", "1=1", "1=2", "2=1", "2=b", "1=_"], "ab")
    == [chain_of([0, 2, 4]), chain_of([0, 5])]
}

test "the routes through a loop don't crowd out a worse chain" {
  routes: List<Str> = ["0=a1", "1=2", "1=3", "1=4", "2=5", "3=5", "4=5", "5=1", "5=b", "5=_"]
  expect best(routes, "ab", limit: 2).map(chain => chain.last())
    == [ProductionId(8), ProductionId(9)]
}

test "two routes that aren't in a loop are two chains" {
  expect best(["0=a1", "1=2", "1=3", "2=4", "3=4", "4=b"], "ab").size == 2
}

test "a recursive function that adds text is a step each time" {
  expect best(["0=a0", "0=0", "0=b"], "aab") == [chain_of([0, 0, 2])]
}

test "productions that look the same make one chain, on either side of another rule" {
  expect best(["0@1,2", "0@1,3", "1=a", "2@a", "3@a"], "a,a").size == 1
  expect best(["0@2,1", "0@3,1", "1=a", "2@a", "3@a"], "a,a").size == 1
}

test "a string that's built in a loop is one chain, however its errors are grouped" {
  expect best(["0=1", "1~11", "1~2", "2=a"], "aaaa").size == 1
  expect best(["0=1", "1~12", "1~a", "2~_", "2~b", "2=b"], "ab", limit: 2)
    == [chain_of([0, 1, 2, 4]), chain_of([0, 1, 2, 5])]
}

test "each offset has its own chains" {
  expect best_chains(grammar_of(["0=ab", "0=b"]), "xab", [0, 1, 2], 9)
    == [[], [chain_of([0])], [chain_of([1])]]
}

fn favoring(favored: Size, productions: [Str], line: Str) -> List<Chain> {
  best_chains(grammar_of(productions), line, [0], 1, favored: Set.of([ProductionId(favored)]))[0]
}

test "the best favored chain is found too, behind any number of others" {
  expect favoring(1, ["0=1", "0=2", "1=_:1", "1=a:1", "1=b", "2=_"], "a:".repeat(60) + "b")
    == [chain_of([Size(0)] + List.filled(60, Size(3)) + [4]), chain_of([1, 5])]
}

test "a favored production in a loop doesn't bring back a chain by a longer route" {
  loop_of_three: List<Str> = ["0=1", "1=2", "1=3", "3=2", "2=1", "2=a", "2=_"]
  expect favoring(2, loop_of_three, "a") == [chain_of([0, 1, 5])]

  // Here the shorter route leaves the loop by another production that looks the same.
  ways_out: List<Str> = ["0=1", "1=2", "1=3", "3=4", "2=1", "4=1", "2@a5", "4@a6"]
  expect favoring(2, ways_out + ["5=a", "5@_", "6@_"], "aa")
    .all(chain => not chain.has(ProductionId(2)))
}

// Random grammars have three rules, each of which only uses the next, so a model can list
// every chain.
type Letter = a | b
type Part = letter(Letter) | blank | next_rule
type Parts = List<Part> where it.size <= 3 and it.count(part => part is :next_rule) <= 2
type Productions = List<Parts> where 1 <= it.size <= 3
type Letters = List<Letter> where it.size <= 4
type Limit = Int where 1 <= it <= 6

fn Part.sketch(self, rule: Int) -> Text {
  match self {
    :letter(letter) => letter.name
    :next_rule if rule < 2 => "{rule + 1}"
    else => "_"
  }
}

type Expansion { chain: Chain, slots: List<Slot> }

fn Expansion.cost(self) -> (Int, Int) {
  (-@slots.sum(slot => slot.shape.fixed_size()), @chain.size)
}

// Lists every chain of a rule that has at most `room` bytes of fixed text.
fn expansions(grammar: Grammar, rule: RuleId, room: Int) -> List<Expansion> {
  var all = List<Expansion>()
  for production in grammar.rules[rule] {
    var partial: List<Expansion> = [Expansion { chain: [production], slots: [] }]
    for symbol in grammar.productions[production].symbols {
      endings: List<Expansion> = match symbol {
        :slot(slot) => [Expansion { chain: [], slots: [slot] }]
        :rule(inner) => expansions(grammar, inner, room)
      }

      partial = partial.flat_map(start => {
        endings.map(end => Expansion {
          chain: start.chain + end.chain,
          slots: start.slots + end.slots,
        })
      })

      partial.retain(each => -each.cost().0 <= room)
    }

    all.append(partial)
  }

  all
}

test "the chains are the best of all those that fit" (
  first: Productions,
  second: Productions,
  third: Productions,
  letters: Letters,
  limit: Limit,
) {
  var sketches = List<Text>()
  for rule, productions in [first, second, third] {
    for parts in productions {
      sketches.push("{rule}={parts.map(part => part.sketch(rule)).join("")}")
    }
  }

  grammar = grammar_of(sketches.map(sketch => sketch[..]))
  line = letters.map(letter => letter.name).join("")
  fitting = expansions(grammar, grammar.start, line.size)
    .filter(each => pattern.cut(each.slots, line, :later_blanks) is not none)
    .sorted_by(each => each.cost())

  chains = best_chains(grammar, line, [0], limit, max_plain_ways: each(0, forest.max_plain_ways))[0]
  expect chains.size == min(limit, fitting.size) and Set.of(chains).size == chains.size
  for rank, chain in chains {
    expect fitting.first_where(each => each.chain == chain)?.cost() == fitting[rank].cost()
  }
}
