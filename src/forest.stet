// Finds all the ways that a grammar can print a line. There can be exponentially many, so they're
// kept as a parse forest, in which they share their parts.
import ./edges { Edges, Side }
import ./grammar { Grammar, Production, ProductionId, RuleId, Symbol }
import ./pattern { Shape }

part tails

pub type GoalId = index of Forest.goals

pub data Forest { goals: List<Goal>, ways: List<Way>, roots: List<GoalId> }

// To print the bytes `from..to` of the line with one part of the grammar.
pub data Goal { part: Part, from: Size, to: Size }

pub type Part =
  | nothing
  | rule(RuleId)
  | rest(ProductionId, position: Size)  // a production's symbols from this one on
  | front(TailId, count: Size)  // a tail's head, and this many of its shapes
  | spelled(ProductionId)  // no text, but some of the choices that a tail makes for this production

// One way to meet a goal, which is to take the first move and then meet `rest`. `blank_bytes` are
// those that neither `rest` nor the move's own goal covers.
pub data Way { goal: GoalId, first: Move, rest: GoalId, blank_bytes: Int }

pub type Move = choose(ProductionId) | fill_blank | meet(GoalId)

// The goal that's left at the end of a production. It's the only one that needs no way.
pub const done = GoalId(0)

// Chains that tie come in the order that they're found. The shortcuts for long lines, which are
// tails and edges, would shuffle those. So they're only taken if the forest has more ways than
// this.
pub const max_plain_ways = 100_000

// The forest has a root for each offset, which is to print the line from there on.
pub fn parse(grammar: Grammar, line: Str, offsets: [Size], max_plain: Int) -> Forest {
  parse_plainly(grammar, line, offsets, max_plain) else parse_with_shortcuts(grammar, line, offsets)
}

// Gives up once the forest has more than `max_ways`.
fn parse_plainly(grammar: Grammar, line: Str, offsets: [Size], max_ways: Int) -> Forest? {
  var parser = Parser.new(grammar, line, offsets)
  while parser.expand_next_goal(grammar) {
    if parser.forest.ways.size > max_ways { return none }
  }

  take parser.forest
}

fn parse_with_shortcuts(grammar: Grammar, line: Str, offsets: [Size]) -> Forest {
  var parser = Parser.new(grammar, line, offsets)
  parser.edges = Edges.new(grammar)
  parser.uses_tails = true
  while parser.expand_next_goal(grammar) {}
  take parser.forest
}

type Parser {
  line: Str,
  is_usable: SideTable<ProductionId, Bool>,  // whether the line has all of its fixed text somewhere
  forest: Forest,
  next_goal: Size = 0,  // the first whose ways are still to be found
  ids: Map<Goal, GoalId> = Map(),
  occurrences: Map<Text, List<Size>> = Map(),

  // The shortcut in edges.stet, if it's taken.
  edges: Edges? = none,

  // The shortcut in tails.stet.
  uses_tails: Bool = false,
  first_ends: Map<(ProductionId, Size), Size> = Map(),  // the `to` of each rest's first goal
  tails: List<Tail> = [],
  tail_ids: Map<(ProductionId, Size), List<TailId>?> = Map(),
}

fn Parser.new(grammar: Grammar, line: Str, offsets: [Size]) -> Parser {
  var parser = Parser {
    line,
    is_usable: SideTable.filled_by(grammar.productions, production => {
      production.symbols.all(symbol => {
        if symbol is :slot(slot) and slot.shape is :exactly(text) {
          line.contains(text)
        } else {
          true
        }
      })
    }),
    forest: Forest { goals: [Goal { part: :nothing, from: 0, to: 0 }], ways: [], roots: [] },
  }

  for from in offsets {
    root = parser.id_of(Goal { part: :rule(grammar.start), from, to: line.size })
    parser.forest.roots.push(root)
  }

  parser
}

// Finding a goal's ways adds the goals that they need to the end of the list. Returns false if no
// goal was left.
fn Parser.expand_next_goal(edit self, grammar: Grammar) -> Bool {
  if @next_goal == @forest.goals.size { return false }
  @find_ways(grammar, GoalId(@next_goal))
  @next_goal += 1
  true
}

fn Parser.id_of(edit self, goal: Goal) -> GoalId {
  if @ids.get(goal) is some(id) { return id }
  id = GoalId(@forest.goals.size)
  @forest.goals.push(goal)
  @ids[goal] = id
  id
}

fn Parser.find_ways(edit self, grammar: Grammar, goal: GoalId) {
  Goal { part, from, to } = @forest.goals[goal]
  match part {
    :nothing | :spelled(_) => {}
    :rule(rule) => for production in grammar.rules[rule] {
      if not @is_usable[production] { continue }
      rest = @rest_of(grammar, production, 0, from, to) else continue
      @add_way(goal, :choose(production), rest)
    }
    :rest(production, position) => {
      if not @may_print(grammar, production, position, :start, from, to) { return }
      if @uses_tails and @find_ways_by_tail(grammar, goal, production, position) { return }
      @find_ways_past(grammar, goal, production, position)
    }
    :front(tail, count) => @find_ways_back(goal, tail, count)
  }
}

// Only a string's edges are looked at. An error's are mostly blanks, and take long to find.
fn Parser.may_print(
  edit self,
  grammar: Grammar,
  production: ProductionId,
  position: Size,
  side: Side,
  from: Size,
  to: Size,
) -> Bool {
  edit known = @edges else return true
  grammar.productions[production].step is not none
    or known.allow(grammar, production, position, side, @line.bytes[from..to])
}

fn Parser.add_way(edit self, goal: GoalId, first: Move, rest: Rest, blank_bytes: Int = 0) {
  @forest.ways.push(Way {
    goal,
    first,
    rest: rest.goal,
    blank_bytes: blank_bytes + rest.blank_bytes,
  })
}

// Finds the ways for a goal that begins with a blank or a rule, by trying where that can end.
fn Parser.find_ways_past(
  edit self,
  grammar: Grammar,
  goal: GoalId,
  production: ProductionId,
  position: Size,
) {
  Goal { from, to, .. } = @forest.goals[goal]
  symbols = grammar.productions[production].symbols

  // This blank either ends here, or takes a character and goes on. Trying each end for each start
  // would be quadratic, and "%s: %w" has as many of both as the line has colons.
  if is_open_blank(symbols[position]) {
    if @rest_of(grammar, production, position + 1, from, to) is some(rest) {
      @add_way(goal, :fill_blank, rest)
    }

    size = @line[from..to].first_chars(1).size
    if size > 0 and @rest_of(grammar, production, position, from + size, to) is some(rest) {
      @add_way(goal, :fill_blank, rest, size)
    }

    return
  }

  (first, last) = match symbols[position] {
    :slot(slot) => slot.shape.reach(@line, from) else return
    :rule(_) => (from, to)
  }

  var next = if position + 1 == symbols.size { to } else { first }
  while @next_start(grammar, production, position + 1, next, to) is some(end) and end <= last {
    next = end + 1
    may_fit = match symbols[position] {
      :slot(slot) => pattern.fits(slot.shape, @line, from, end)
      :rule(_) => @may_print(grammar, production, position, :end, from, end)
    }

    if not may_fit { continue }
    rest = @rest_of(grammar, production, position + 1, end, to) else continue
    match symbols[position] {
      :slot(_) => @add_way(goal, :fill_blank, rest, end - from)
      :rule(rule) => @add_way(goal, :meet(@id_of(Goal { part: :rule(rule), from, to: end })), rest)
    }
  }
}

fn is_open_blank(symbol: Symbol) -> Bool { symbol is :slot(slot) and slot.shape is :anything }

// The goal that's left of a production, and how many bytes a blank took on the way to it.
type Rest { goal: GoalId, blank_bytes: Int = 0 }

// Goes through a production from `position` for as long as there's no choice to make.
fn Parser.rest_of(
  edit self,
  grammar: Grammar,
  production: ProductionId,
  position: Size,
  from: Size,
  to: Size,
) -> Rest? {
  symbols = grammar.productions[production].symbols
  var at = from
  for index in position..symbols.size {
    is_last = index + 1 == symbols.size
    match symbols[index] {
      :slot(slot) if slot.shape is :exactly(text) => {
        if not @line.bytes[at..to].starts_with(text) { return none }
        at += text.size
      }
      :slot(slot) if slot.shape is :anything => {
        if is_last { return Rest { goal: done, blank_bytes: to - at } }
        end = try @next_start(grammar, production, index + 1, at, to)
        goal = @id_of(Goal { part: :rest(production, index), from: end, to })
        return Rest { goal, blank_bytes: end - at }
      }
      :rule(_) if not @may_print(grammar, production, index, :start, at, to) => return none
      :rule(rule) if is_last => return Rest {
        goal: @id_of(Goal { part: :rule(rule), from: at, to }),
      }
      else => return Rest { goal: @id_of(Goal { part: :rest(production, index), from: at, to }) }
    }
  }

  if at == to { Rest { goal: done } } else { none }
}

// The first offset in `from..=to` at which a production's symbols from `position` on could begin.
fn Parser.next_start(
  edit self,
  grammar: Grammar,
  production: ProductionId,
  position: Size,
  from: Size,
  to: Size,
) -> Size? {
  symbols = grammar.productions[production].symbols[position..]
  if symbols.first() is some(:slot(slot)) and slot.shape is :exactly(text) and not text.is_empty() {
    offsets = @occurrences.get_or_insert_by(text, () => find_all(@line, text))
    at = try offsets.get(offsets.partition_point(offset => offset < from))
    return if at + text.size <= to { at } else { none }
  }

  if symbols.first() is some(:slot(slot)) and slot.shape is :boundary(offset) {
    return if from <= offset <= to { offset } else { none }
  }

  for at in from..=to {
    if @line.is_boundary(at) and @may_print(grammar, production, position, :start, at, to) {
      return at
    }
  }

  none
}

fn find_all(line: Str, text: Str) -> List<Size> {
  var offsets = List<Size>(), from = 0
  while line.bytes[from..].find_bytes(text) is some(distance) {
    offsets.push(from + distance)
    from += distance + 1
  }

  offsets
}
