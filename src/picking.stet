// Follows the errors that errors.As picks out. It looks through those that wrap them, so their text
// isn't in the message, though the calls that they came up by are in the chain. A list's contents
// are picked out of it in the same way.
part of messages

// A term, and what's still to be done to its errors. The picks are from the first to the last.
type Sought { term: Term, picks: List<ValueId> = [], overwrite: Overwrite = :nothing }

// Picks that feed each other could be made in any number of orders. Beyond this many, one is left
// out, and those after it look at all that it was given. A list's contents are then a blank.
const max_picks = 3

// The leaves of a value, once every pick has been made that can be. The rest wait for a call or a
// variable to be looked inside.
fn Builder.find(edit self, sought: Sought) -> List<Sought> {
  var found = List<Sought>(), seen = Set<Sought>(), pending = @leaves_of(sought).reversed()
  while pending.pop() is some(leaf) {
    if not seen.add(leaf) { continue }
    if @look_inside(leaf) is some(inside) {
      for each_one in reverse inside { pending.append(@leaves_of(each_one).reversed()) }
    } else {
      found.push(leaf)
    }
  }

  if found.all(leaf => leaf.overwrite is :nothing) { return found }
  all = Set.of(found)
  found.filter(leaf => not leaf.is_covered_by(all))
}

fn Builder.leaves_of(edit self, sought: Sought) -> List<Sought> {
  needs_types = not sought.picks.is_empty() or sought.overwrite is :pointers
  view: View = if needs_types { :with_types } else { :without_types }
  leaves = @resolver.leaves(sought.term.value, sought.term.frame, view)
  leaves.map(term => Sought { ..sought, term })
}

// Where the search goes on from a leaf, or none if it stops there.
fn Builder.look_inside(edit self, leaf: Sought) -> List<Sought>? {
  Sought { term, picks, .. } = leaf
  value = @source.values[term.value]
  if value is :overwritten(overwritten) { return [leaf.inside(overwritten)] }
  if value is :contents(contents) {
    if picks.size == max_picks {
      return [Sought { term: Term { value: contents.otherwise, frame: unbound } }]
    }

    return [
      Sought { ..leaf, term: Term { ..term, value: contents.list }, picks: [term.value] + picks },
    ]
  }

  if value is :picked(picked) {
    is_left_out = picks.size == max_picks or picks.first() == term.value
    inner = Term { ..term, value: picked.value }
    return [
      Sought { ..leaf, term: inner, picks: if is_left_out { picks } else { [term.value] + picks } },
    ]
  }

  first = picks.first() else return [try @settle_overwrite(leaf)]
  if value is :call(_) | :stored(_) | :unknown(_) { return none }
  if @source.values[first] is :contents(contents) {
    :typed(list) = value else return []
    if not contents.types.has(list.type_id) { return [] }
    return [Sought { ..leaf, term: Term { ..term, value: list.contents }, picks: picks[1..] }]
  }

  :picked(wanted) =
    @source.values[first] else panic("a pick is a picked value or a list's contents")
  (type_id, wrapped): (TypeId, List<Term>) = match value {
    :typed(typed) => (typed.type_id, [Term { ..term, value: typed.wrapped }])
    :made(made) => (plain_type, try @wrapped_by(made.text, term.frame))
    else => (plain_type, [])
  }

  taken = Sought { ..leaf, picks: picks[1..] }
  if wanted.types.has(type_id) { return [taken] }
  inside = wrapped.map(inner => Sought { ..leaf, term: inner })
  if wanted.possible_types.has(type_id) { [taken] + inside } else { inside }
}

// The errors that a text wraps with %w, or none if it has some that aren't known.
fn Builder.wrapped_by(edit self, text: ValueId, frame: FrameId) -> List<Term>? {
  :format(format) = @source.values[text] else return []
  var positions = List<Size>(), is_known = true
  for parts in @formats_in(format.format, frame, []) {
    var progress = Progress {}
    for part in parts {
      :constant(fixed) = part else {
        is_known = false
        continue
      }

      for directive in formats.parse(fixed, edit progress) {
        if directive is :verb(verb) and verb.letter == 'w' and verb.argument is some(position) {
          positions.push(position)
        }
      }
    }
  }

  if is_known and positions.is_empty() { return [] }
  arguments = try @arguments_of(format.arguments, frame)
  var wrapped = List<Term>()
  for position, passed in arguments {
    // A part of the format that isn't known may have a %w for any error.
    if positions.has(position) or (not is_known and passed.argument.kind is :error) {
      wrapped.push(Term { value: passed.argument.value, frame: passed.frame })
    }
  }

  wrapped
}
