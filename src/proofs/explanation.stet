part of explanation

// All that's true of a link once `unfold` has returned from it.
spec fn is_unfolded(
  grammar: Grammar,
  chain: Chain,
  links: [Link],
  slots: [Slot],
  index: Int,
) -> Bool {
  links.get(index) is some(link)
    and chain.get(index) == link.production
    and is_allowed(grammar, links, link)
    and is_filled(grammar, slots, link)
    and is_parent_of_its_fillers(links, index)
}

// Whether the links after `outer` are all unfolded, and each has been put in its parent.
spec fn are_inner_links(
  grammar: Grammar,
  chain: Chain,
  links: [Link],
  slots: [Slot],
  outer: Int,
) -> Bool {
  every i in outer + 1..links.size {
    is_unfolded(grammar, chain, links, slots, i) and is_filler_of_its_parent(links, i)
  }
}

// What some fillers stand for doesn't change when their own link does, or when links are added.
proof fn pieces_are_kept(before: [Link], after: [Link], owner: Int, fillers: [Filler]) {
  decreases (before.size - owner, fillers.size)
  require 0 <= owner < before.size <= after.size
  require every i in owner + 1..before.size {
    after[i] == before[i] and is_parent_of_its_fillers(before, i)
  }

  require every filler in fillers {
    if filler is :link(inner) { inner < before.size }
  }

  claim pieces_in(after, owner, fillers) == pieces_in(before, owner, fillers)

  last = fillers.last() else return
  pieces_are_kept(before, after, owner, fillers[..fillers.size - 1])
  if last is :link(inner) and owner < inner {
    pieces_are_kept(before, after, inner, before[inner].fillers)
  }
}
