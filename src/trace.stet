// An explanation as a reader wants it: a tree of steps, each with the text that it adds.
import ./explanation { Explanation }
import ./grammar { Grammar, Step }

// The entries go from the outermost in, and each comes before the ones that it wraps.
pub data Trace { entries: List<Entry> }

pub data Entry { step: Step, parent: Size?, parts: List<Part> }

// A position in the explanation's pieces, or in the trace's entries.
pub type Part = piece(Size) | entry(Size)

pub fn Trace.of(grammar: Grammar, found: Explanation) -> Trace {
  var walk = Walk { trace: Trace { entries: [] } }
  walk.add_link(grammar, found, none)
  take walk.trace
}

type Walk { trace: Trace, next_link: Size = 0, next_piece: Size = 0 }

// A link with no step gives its text to `outer`, which is the nearest entry around it.
fn Walk.add_link(edit self, grammar: Grammar, found: Explanation, outer: Size?) {
  production = grammar.productions[found.links[@next_link].production]
  @next_link += 1

  var owner = outer
  if production.step is some(step) {
    owner = @trace.entries.size
    if outer is some(parent) {
      @trace.entries[parent].parts.push(:entry(@trace.entries.size))
    }

    @trace.entries.push(Entry { step, parent: outer, parts: [] })
  }

  for symbol in production.symbols {
    if symbol is :rule(_) {
      @add_link(grammar, found, owner)
    } else {
      @trace.entries[owner else panic("a chain starts with a step")].parts.push(:piece(@next_piece))
      @next_piece += 1
    }
  }
}

// The entries that lead to the likely origin, which is the last of them. Where an error wraps
// several, that's the one that's most steps away, or the first of those.
//
// A sentinel comes from the function that chose it, and not from its declaration. Beside another
// error, as in "%w: %v", it's only a label for that one.
pub fn Trace.path_to_origin(self) -> List<Size> {
  var depths = List<Int?>(), origin: Size = 0, best = (0, false)
  for index, entry in @entries {
    is_sentinel = entry.step.action is :uses(_)
    depth = if entry.parent is some(parent) { depths[parent].map(above => above + 1) } else { 0 }
    depths.push(if is_sentinel { none } else { depth })
    if depth is some(steps) and (steps, not is_sentinel) > best {
      origin = index
      best = (steps, not is_sentinel)
    }
  }

  var path: List<Size> = [origin]
  while @entries[path[path.size - 1]].parent is some(parent) { path.push(parent) }
  path.reversed()
}

// The functions that the error came up through from its origin, from the outermost in.
pub fn Trace.functions(self) -> List<Text> {
  var names = List<Text>(), was_stored = false
  for index in @path_to_origin() {
    step = @entries[index].step

    // After a helper, the chain goes on in the function that passed it the error.
    match names.find_last_where(name => name == step.site.function) {
      some(caller) if not was_stored or caller + 1 == names.size => names.truncate(caller + 1)
      else => names.push(step.site.function)
    }

    was_stored = step.action is :reads(_)
    if step.action is :calls(callee) { names.push(callee) }
  }

  names
}
