// An explanation as a reader wants it: a tree of steps, each with the text that it adds.
import ./explanation { Explanation, Filler, Link }
import ./grammar { Grammar, Step }
import ./pattern

part proofs/trace

// The entries go from the outermost in, and each comes before the ones that it wraps.
pub data Trace { entries: List<Entry> }

pub data Entry { step: Step, parent: Size?, parts: List<Part> }

// A position in the explanation's pieces, or in the trace's entries.
pub type Part = piece(Size) | entry(Size)

pub fn Trace.of(grammar: Grammar, found: Explanation) -> Trace {
  // The entries are the links that have steps, each with its own text.
  claim shows(result.entries, grammar, found.links, found.links.size)

  // Every entry but the first is wrapped by its parent, and by no other.
  claim result.entries.size > 0 and result.entries[0].parent is none
  claim every i in 1..result.entries.size { is_part_of_its_parent(result.entries, i) }
  claim every i in 0..result.entries.size { is_parent_of_its_parts(result.entries, i) }

  // Starting from the first entry, and putting each part's text in its place, gives the line.
  claim text_of(result.entries, found.pieces, 0, result.entries[0].parts) == found.line.bytes

  owners = owners_of(grammar, found)
  var entries = List<Entry>()
  for index, link in found.links {
    // The other claims follow from this one, and from the links being a tree.
    invariant shows(entries, grammar, found.links, index)

    step = grammar.productions[link.production].step else continue
    var parts = List<Part>()
    add_parts(grammar, found, owners, index, edit parts)
    entries.push(Entry { step, parent: link.parent.map(spot => owners[spot.link]), parts })
  }

  proof entries_give_the_line(entries, grammar, found)
  proof entries_are_one_tree(entries, grammar, found)
  Trace { entries }
}

// The entry that has each link's text. A link with no step gives it to the nearest one around it.
fn owners_of(grammar: Grammar, found: Explanation) -> List<Size> {
  claim result.size == found.links.size and step_of(grammar, found.links[0]) is not none
  claim every i in 0..result.size { result[i] == owner_of(grammar, found.links, i) }

  var owners = List<Size>(), count: Size = 0
  for index, link in found.links {
    invariant owners.size == index and count == steps_before(grammar, found.links, index)

    if grammar.productions[link.production].step is none {
      owners.push(owners[link.parent?.link else panic("a chain starts with a step")])
    } else {
      owners.push(count)
      count += 1
    }
  }

  owners
}

fn add_parts(
  grammar: Grammar,
  found: Explanation,
  owners: [Size],
  link: Size,
  edit parts: List<Part>,
) {
  proved require link < found.links.size and owners.size == found.links.size
  proved require every i in 0..owners.size { owners[i] == owner_of(grammar, found.links, i) }
  claim parts == old parts + parts_of(grammar, found.links, link, found.links[link].fillers)

  fillers = found.links[link].fillers
  for filler in fillers {
    match filler {
      :piece(at) => parts.push(:piece(at))
      :link(inner) if grammar.productions[found.links[inner].production].step is none => {
        add_parts(grammar, found, owners, inner, edit parts)
      }
      :link(inner) => parts.push(:entry(owners[inner]))
    }
  }
}

// The entries that lead to the likely origin, which is the last of them. Where an error wraps
// several, that's the one that's most steps away, or the first of those.
//
// A sentinel comes from the function that chose it, and not from its declaration. Beside another
// error, as in "%w: %v", it's only a label for that one.
pub fn Trace.path_to_origin(self) -> List<Size> {
  var depths = List<Int?>(), origin: Size = 0, best = (0, false)
  for index, entry in @entries {
    is_sentinel = entry.step.action is :uses(_)
    depth = if entry.parent is some(parent) { depths[parent].map(above => above + 1) } else { 0 }
    depths.push(if is_sentinel { none } else { depth })
    if depth is some(steps) and (steps, not is_sentinel) > best {
      origin = index
      best = (steps, not is_sentinel)
    }
  }

  var path: List<Size> = [origin]
  while @entries[path[path.size - 1]].parent is some(parent) { path.push(parent) }
  path.reversed()
}

// The functions that the error came up through from its origin, from the outermost in.
pub fn Trace.functions(self) -> List<Text> {
  var names = List<Text>(), was_stored = false
  for index in @path_to_origin() {
    step = @entries[index].step

    // After a helper, the chain goes on in the function that passed it the error.
    match names.find_last_where(name => name == step.site.function) {
      some(caller) if not was_stored or caller + 1 == names.size => names.truncate(caller + 1)
      else => names.push(step.site.function)
    }

    was_stored = step.action is :reads(_)
    if step.action is :calls(callee) { names.push(callee) }
  }

  names
}

// What a reader gets from some of the parts of the entry `owner`, by following each to its text.
pub spec fn text_of(entries: [Entry], pieces: [Text], owner: Int, parts: [Part]) -> [u8] {
  decreases (max(entries.size - owner, 0), parts.size)

  last = parts.last() else return []
  before = text_of(entries, pieces, owner, parts[..parts.size - 1])
  match last {
    :piece(at) if at < pieces.size => before + pieces[at].bytes
    :entry(inner) if owner < inner < entries.size => {
      before + text_of(entries, pieces, inner, entries[inner].parts)
    }
    else => before
  }
}

pub spec fn is_part_of_its_parent(entries: [Entry], index: Size) -> Bool {
  entries.get(index)?.parent is some(parent)
    and parent < index
    and entries[parent].parts.has(:entry(index))
}

pub spec fn is_parent_of_its_parts(entries: [Entry], index: Int) -> Bool {
  entry = entries.get(index) else return false
  every part in entry.parts {
    if part is :entry(inner) {
      entries.get(inner)?.parent is some(parent) and parent == index
    }
  }
}

// Whether there's an entry for each of the first `count` links that has a step, and no other.
pub spec fn shows(entries: [Entry], grammar: Grammar, links: [Link], count: Int) -> Bool {
  0 <= count <= links.size
    and entries.size == steps_before(grammar, links, count)
    and every i in 0..count {
      if step_of(grammar, links[i]) is some(step) {
        entries.get(steps_before(grammar, links, i)) is some(entry)
          and entry.step == step
          and entry.parts == parts_of(grammar, links, i, links[i].fillers)
          and match links[i].parent {
            some(spot) => entry.parent is some(at) and at == owner_of(grammar, links, spot.link)
            none => entry.parent is none
          }
      }
    }
}

spec fn step_of(grammar: Grammar, link: Link) -> Step? {
  grammar.productions.get(Int(link.production))?.step
}

// For a link that has a step, this is the position of its entry.
spec fn steps_before(grammar: Grammar, links: [Link], end: Int) -> Int {
  claim 0 <= result <= max(end, 0)

  if end <= 0 or end > links.size { return 0 }
  steps_before(grammar, links, end - 1)
    + if step_of(grammar, links[end - 1]) is none { 0 } else { 1 }
}

// The entry of the nearest link that has a step, going outward from this one.
spec fn owner_of(grammar: Grammar, links: [Link], index: Int) -> Int {
  decreases max(index, 0)

  link = links.get(index) else return 0
  if step_of(grammar, link) is none and link.parent is some(spot) and spot.link < index {
    owner_of(grammar, links, spot.link)
  } else {
    steps_before(grammar, links, index)
  }
}

// The parts that some of the fillers of the link `owner` are shown as.
spec fn parts_of(grammar: Grammar, links: [Link], owner: Int, fillers: [Filler]) -> [Part] {
  decreases (max(links.size - owner, 0), fillers.size)

  last = fillers.last() else return []
  before = parts_of(grammar, links, owner, fillers[..fillers.size - 1])
  match last {
    :piece(at) => before + [:piece(at)]
    :link(inner) if not (owner < inner < links.size) => before
    :link(inner) if step_of(grammar, links[inner]) is none => {
      before + parts_of(grammar, links, inner, links[inner].fillers)
    }
    :link(inner) => before + [:entry(Size(steps_before(grammar, links, inner)))]
  }
}
