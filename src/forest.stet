// Finds all the ways that a grammar can print a line. There can be exponentially many, so they're
// kept as a parse forest, in which they share their parts.
import ./grammar { Grammar, ProductionId, RuleId }
import ./pattern

pub type GoalId = index of Forest.goals

pub data Forest { goals: List<Goal>, ways: List<Way>, roots: List<GoalId> }

// To print the bytes `from..to` of the line with one part of the grammar.
pub data Goal { part: Part, from: Size, to: Size }

pub type Part =
  | nothing
  | rule(RuleId)
  | rest(ProductionId, position: Size)  // a production's symbols from this one on

// One way to meet a goal, which is to take the first move and then meet `rest`.
pub data Way { goal: GoalId, first: Move, rest: GoalId }

pub type Move = choose(ProductionId) | fill_blank(size: Size) | meet(GoalId)

// The goal that's left at the end of a production. It's the only one that needs no way.
pub const done = GoalId(0)

// The forest has a root for each offset, which is to print the line from there on.
pub fn parse(grammar: Grammar, line: Str, offsets: [Size]) -> Forest {
  var parser = Parser {
    line,
    is_usable: SideTable.filled_by(grammar.productions, production => {
      production.symbols.all(symbol => {
        if symbol is :slot(slot) and slot.shape is :exactly(text) {
          line.contains(text)
        } else {
          true
        }
      })
    }),
    forest: Forest { goals: [Goal { part: :nothing, from: 0, to: 0 }], ways: [], roots: [] },
  }

  roots =
    offsets.map(from => parser.id_of(Goal { part: :rule(grammar.start), from, to: line.size }))

  // Finding a goal's ways adds the goals that they need to the end of the list.
  var next = 0
  while next < parser.forest.goals.size {
    parser.find_ways(grammar, GoalId(next))
    next += 1
  }

  Forest { ..take parser.forest, roots }
}

type Parser {
  line: Str,
  is_usable: SideTable<ProductionId, Bool>,  // whether the line has all of its fixed text somewhere
  forest: Forest,
  ids: Map<Goal, GoalId> = Map(),
}

fn Parser.id_of(edit self, goal: Goal) -> GoalId {
  if @ids.get(goal) is some(id) { return id }
  id = GoalId(@forest.goals.size)
  @forest.goals.push(goal)
  @ids[goal] = id
  id
}

fn Parser.find_ways(edit self, grammar: Grammar, goal: GoalId) {
  Goal { part, from, to } = @forest.goals[goal]
  match part {
    :nothing => {}
    :rule(rule) => for production in grammar.rules[rule] {
      if not @is_usable[production] { continue }
      rest = @goal_for_rest(grammar, production, 0, from, to) else continue
      @forest.ways.push(Way { goal, first: :choose(production), rest })
    }
    :rest(production, position) => {
      symbols = grammar.productions[production].symbols
      first_end = if position + 1 == symbols.size { to } else { from }
      for end in first_end..=to {
        if not @line.is_boundary(end) { continue }
        if symbols[position] is :slot(slot) and not pattern.fits(slot.shape, @line, from, end) {
          continue
        }

        rest = @goal_for_rest(grammar, production, position + 1, end, to) else continue
        first: Move = match symbols[position] {
          :slot(_) => :fill_blank(end - from)
          :rule(rule) => :meet(@id_of(Goal { part: :rule(rule), from, to: end }))
        }

        @forest.ways.push(Way { goal, first, rest })
      }
    }
  }
}

// Matches the fixed text at a production's `position`, and returns the goal that's left after it.
fn Parser.goal_for_rest(
  edit self,
  grammar: Grammar,
  production: ProductionId,
  position: Size,
  from: Size,
  to: Size,
) -> GoalId? {
  symbols = grammar.productions[production].symbols
  var at = from
  for index in position..symbols.size {
    match symbols[index] {
      :slot(slot) if slot.shape is :exactly(text) => {
        if not @line.bytes[at..to].starts_with(text) { return none }
        at += text.size
      }
      :rule(rule) if index + 1 == symbols.size => {
        return @id_of(Goal { part: :rule(rule), from: at, to })
      }
      else => return @id_of(Goal { part: :rest(production, index), from: at, to })
    }
  }

  if at == to { done } else { none }
}
