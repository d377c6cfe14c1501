// Parses a string that's built with += from its end.
//
// The parser takes a production's symbols from the left, so goals that end together share their
// work. Those for `s += " " + x` start together instead, and there's one for each place that a
// round can end at. Each would try all the earlier ones as the place where its last round begins.
// So what comes after a string's first rule is spelled out, and is taken off the end. That's also
// done for any other production, once it has goals with different ends.
part of forest

pub type TailId = index of Parser.tails

// One way for a production to go on. It prints `head`, if it has one, and then just these shapes.
// `goal` covers no text, and is met by choosing the productions that they're from.
type Tail { head: RuleId?, shapes: List<Shape>, goal: GoalId }

// A tail that takes more work than this to spell out is parsed from the left, as is an endless one.
const max_spelling_work = 256

// Returns false if the goal is left to be parsed from its start.
fn Parser.find_ways_by_tail(
  edit self,
  grammar: Grammar,
  goal: GoalId,
  production: ProductionId,
  position: Size,
) -> Bool {
  Goal { from, to, .. } = @forest.goals[goal]
  Production { step, symbols } = grammar.productions[production]
  is_built_on = step is none and symbols[position] is :rule(_)
  has_moved = @first_ends.get_or_insert((production, position), to) != to
  if not is_built_on and not has_moved { return false }
  for id in @tails_of(grammar, production, position) else return false {
    front = @front_of(id, @tails[id].shapes.size, from, to) else continue
    @add_way(goal, :meet(front.goal), Rest { goal: @tails[id].goal }, front.blank_bytes)
  }

  true
}

fn Parser.tails_of(
  edit self,
  grammar: Grammar,
  production: ProductionId,
  position: Size,
) -> List<TailId>? {
  if @tail_ids.get((production, position)) is some(known) { return known }
  head: RuleId? = if grammar.productions[production].symbols[position] is :rule(rule) {
    rule
  } else {
    none
  }

  var work = 0
  spelled =
    @spell(grammar, production, if head is none { position } else { position + 1 }, edit work)
  ids = spelled.map(tails => tails.map(tail => {
    @tails.push(Tail { ..tail, head })
    TailId(@tails.size - 1)
  }))

  @tail_ids[(production, position)] = ids
  ids
}

// All that a production can print from `position` on. Each goal has the tree that `rest_of` would
// lead to, so a chain is the same from whichever end it's parsed.
fn Parser.spell(
  edit self,
  grammar: Grammar,
  production: ProductionId,
  position: Size,
  edit work: Int,
) -> List<Tail>? {
  work += 1
  if work > max_spelling_work { return none }
  symbols = grammar.productions[production].symbols
  if position == symbols.size { return [Tail { head: none, shapes: [], goal: done }] }
  ends = try @spell(grammar, production, position + 1, edit work)
  rule = match symbols[position] {
    :slot(slot) if slot.shape is :boundary(_) => return none  // No way's blank may cross it.
    :slot(slot) => return ends.map(end => Tail { ..end, shapes: [slot.shape] + end.shapes })
    :rule(rule) => rule
  }

  var tails = List<Tail>()
  for id in grammar.rules[rule] {
    if not @is_usable[id] { continue }
    for start in try @spell(grammar, id, 0, edit work) {
      work += ends.size
      if work > max_spelling_work { return none }
      chosen = @spelled_goal(id, :choose(id), start.goal)
      for end in ends {
        is_last = position + 1 == symbols.size
        goal = if is_last { chosen } else { @spelled_goal(production, :meet(chosen), end.goal) }
        tails.push(Tail { head: none, shapes: start.shapes + end.shapes, goal })
      }
    }
  }

  tails
}

fn Parser.spelled_goal(edit self, production: ProductionId, first: Move, rest: GoalId) -> GoalId {
  goal = GoalId(@forest.goals.size)
  @forest.goals.push(Goal { part: :spelled(production), from: 0, to: 0 })
  @add_way(goal, first, Rest { goal: rest })
  goal
}

// Goes back through a tail's first `count` shapes for as long as there's no choice to make.
fn Parser.front_of(edit self, tail: TailId, count: Size, from: Size, to: Size) -> Rest? {
  var at = to
  for index in reverse 0..count {
    match @tails[tail].shapes[index] {
      :exactly(text) => {
        if not @line.bytes[from..at].ends_with(text) { return none }
        at -= text.size
      }
      :anything if index == 0 and @tails[tail].head is none => {
        return Rest { goal: done, blank_bytes: at - from }
      }
      shape => {
        end = if shape is :anything { try @previous_end(tail, index, from, at) } else { at }
        goal = @id_of(Goal { part: :front(tail, index + 1), from, to: end })
        return Rest { goal, blank_bytes: at - end }
      }
    }
  }

  match @tails[tail].head {
    some(rule) => Rest { goal: @id_of(Goal { part: :rule(rule), from, to: at }) }
    none => if at == from { Rest { goal: done } } else { none }
  }
}

// Finds the ways for a goal that ends with a blank, by trying where that can begin.
fn Parser.find_ways_back(edit self, goal: GoalId, tail: TailId, count: Size) {
  Goal { from, to, .. } = @forest.goals[goal]
  shape = @tails[tail].shapes[count - 1]

  // As from the left, this blank either stops here, or takes a character and goes on.
  if shape is :anything {
    if @front_of(tail, count - 1, from, to) is some(rest) { @add_way(goal, :fill_blank, rest) }
    size = @line[from..to].last_bytes(4).char_list().last()?.utf8_size() else 0
    if size > 0 and @front_of(tail, count, from, to - size) is some(rest) {
      @add_way(goal, :fill_blank, rest, size)
    }

    return
  }

  for start in to - shape.longest_at_end(@line.bytes[from..to])..=to {
    if pattern.fits(shape, @line, start, to)
        and @front_of(tail, count - 1, from, start) is some(rest) {
      @add_way(goal, :fill_blank, rest, to - start)
    }
  }
}

// The last offset in `from..=to` at which a tail's first `count` shapes could end.
fn Parser.previous_end(edit self, tail: TailId, count: Size, from: Size, to: Size) -> Size? {
  some(:exactly(text)) = @tails[tail].shapes.get(count - 1) else return to
  if text.is_empty() { return to }
  offsets = @occurrences.get_or_insert_by(text, () => find_all(@line, text))
  at = try offsets.get(offsets.partition_point(offset => offset + text.size <= to) - 1)
  if at >= from { at + text.size } else { none }
}
