part of trace

spec fn is_trace(entries: [Entry], grammar: Grammar, found: Explanation) -> Bool {
  shows(entries, grammar, found.links, found.links.size)
    and step_of(grammar, found.links[0]) is not none
}

proof fn text_of_both(entries: [Entry], pieces: [Text], owner: Int, a: [Part], b: [Part]) {
  decreases b.size
  claim text_of(entries, pieces, owner, a + b)
    == text_of(entries, pieces, owner, a) + text_of(entries, pieces, owner, b)

  if b.size > 0 { text_of_both(entries, pieces, owner, a, b[..b.size - 1]) }
}

spec fn bytes_at(pieces: [Text], positions: [Int]) -> [u8] {
  positions.flat_map(at => if 0 <= at < pieces.size { pieces[at].bytes } else { [] })
}

// Following a link's parts through the entries gives the text of the pieces that it stands for.
proof fn parts_give_their_pieces(
  entries: [Entry],
  grammar: Grammar,
  found: Explanation,
  owner: Int,
  link: Int,
  fillers: [Filler],
) {
  decreases (found.links.size - link, fillers.size)
  require is_trace(entries, grammar, found)
  require 0 <= link < found.links.size, owner < steps_before(grammar, found.links, link + 1)
  claim text_of(entries, found.pieces, owner, parts_of(grammar, found.links, link, fillers))
    == bytes_at(found.pieces, explanation.pieces_in(found.links, link, fillers))

  last = fillers.last() else return
  earlier = fillers[..fillers.size - 1]
  parts_give_their_pieces(entries, grammar, found, owner, link, earlier)
  if last is :link(inner) and link < inner < found.links.size {
    inside = found.links[inner].fillers
    if step_of(grammar, found.links[inner]) is none {
      parts_give_their_pieces(entries, grammar, found, owner, inner, inside)
      text_of_both(
        entries,
        found.pieces,
        owner,
        parts_of(grammar, found.links, link, earlier),
        parts_of(grammar, found.links, inner, inside),
      )
    } else {
      parts_give_their_pieces(
        entries,
        grammar,
        found,
        steps_before(grammar, found.links, inner),
        inner,
        inside,
      )
    }
  }
}

proof fn range_is_joined(pieces: [Text], end: Int) {
  require 0 <= end <= pieces.size
  claim bytes_at(pieces, range_list(0, end)) == pattern.joined(pieces[..end])
}

proof fn entries_give_the_line(entries: [Entry], grammar: Grammar, found: Explanation) {
  require is_trace(entries, grammar, found)
  claim entries.size > 0 and text_of(entries, found.pieces, 0, entries[0].parts) == found.line.bytes

  parts_give_their_pieces(entries, grammar, found, 0, 0, found.links[0].fillers)
  range_is_joined(found.pieces, found.pieces.size)
}

// The link that an entry shows, among the first `count`.
spec fn link_of(grammar: Grammar, links: [Link], entry: Int, count: Int) -> Int {
  claim if count <= links.size and 0 <= entry < steps_before(grammar, links, count) {
    0 <= result < count
      and step_of(grammar, links[result]) is not none
      and steps_before(grammar, links, result) == entry
  }

  if count <= 0 { return 0 }
  is_last = steps_before(grammar, links, count - 1) <= entry
  if is_last { count - 1 } else { link_of(grammar, links, entry, count - 1) }
}

// The entries among a link's parts have that link's owner as their parent.
proof fn parts_have_their_parent(
  entries: [Entry],
  grammar: Grammar,
  found: Explanation,
  link: Int,
  count: Int,
) {
  decreases (found.links.size - link, count)
  require is_trace(entries, grammar, found)
  require 0 <= link < found.links.size, 0 <= count <= found.links[link].fillers.size
  claim every part in parts_of(grammar, found.links, link, found.links[link].fillers[..count]) {
    if part is :entry(inner) {
      entries.get(inner)?.parent is some(parent) and parent == owner_of(grammar, found.links, link)
    }
  }

  if count == 0 { return }
  parts_have_their_parent(entries, grammar, found, link, count - 1)
  if found.links[link].fillers[count - 1] is :link(inner) {
    parts_have_their_parent(entries, grammar, found, inner, found.links[inner].fillers.size)
  }
}

// A part that one filler is shown as is among those of all the fillers.
proof fn filler_is_shown(
  grammar: Grammar,
  links: [Link],
  link: Int,
  fillers: [Filler],
  position: Int,
  part: Part,
) {
  decreases fillers.size
  require 0 <= position < fillers.size
  require parts_of(grammar, links, link, [fillers[position]]).has(part)
  claim parts_of(grammar, links, link, fillers).has(part)

  if position + 1 < fillers.size {
    filler_is_shown(grammar, links, link, fillers[..fillers.size - 1], position, part)
  }
}

// A link's parts are among those of its owner.
proof fn owner_has_part(
  entries: [Entry],
  grammar: Grammar,
  found: Explanation,
  link: Int,
  part: Part,
) {
  decreases link
  require is_trace(entries, grammar, found), 0 <= link < found.links.size
  require parts_of(grammar, found.links, link, found.links[link].fillers).has(part)
  claim owner_of(grammar, found.links, link) < steps_before(grammar, found.links, link + 1)
  claim entries.get(owner_of(grammar, found.links, link)) is some(owner) and owner.parts.has(part)

  if step_of(grammar, found.links[link]) is not none { return }
  spot = found.links[link].parent else return
  fillers = found.links[spot.link].fillers
  filler_is_shown(grammar, found.links, spot.link, fillers, spot.position, part)
  owner_has_part(entries, grammar, found, spot.link, part)
}

proof fn entry_is_in_its_parent(entries: [Entry], grammar: Grammar, found: Explanation, at: Size) {
  require is_trace(entries, grammar, found), 0 < at < entries.size
  claim is_part_of_its_parent(entries, at)

  link = link_of(grammar, found.links, at, found.links.size)
  spot = found.links[link].parent else return
  fillers = found.links[spot.link].fillers
  filler_is_shown(grammar, found.links, spot.link, fillers, spot.position, :entry(at))
  owner_has_part(entries, grammar, found, spot.link, :entry(at))
}

proof fn entries_are_one_tree(entries: [Entry], grammar: Grammar, found: Explanation) {
  require is_trace(entries, grammar, found), entries.size <= 1 << 48
  claim every i in 1..entries.size { is_part_of_its_parent(entries, i) } by {
    entry_is_in_its_parent(entries, grammar, found, i)
  }

  claim every i in 0..entries.size { is_parent_of_its_parts(entries, i) } by {
    link = link_of(grammar, found.links, i, found.links.size)
    parts_have_their_parent(entries, grammar, found, link, found.links[link].fillers.size)
  }
}
