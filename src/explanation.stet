// Turns a chain that the search proposes into an explanation of a line. The search isn't proved, so
// nothing is reported unless it passes through here.
import ./grammar { Chain, Grammar, ProductionId, RuleId, Symbol }
import ./pattern { Slot }

part proofs/explanation

// One symbol of one link's production.
pub data Spot { link: Size, position: Size }

// A production in a chain, and the symbol that it stands in for. The first link has no parent.
pub data Link { production: ProductionId, parent: Spot?, fillers: List<Filler> }

// What stands in for one symbol, as a position in the explanation's pieces or in its links.
pub type Filler = piece(Size) | link(Size)

pub type Explanation {
  pub readonly line: Text,
  pub readonly links: List<Link>,   // in the chain's order
  pub readonly slots: List<Slot>,   // the links' fixed text and blanks, in the line's order
  pub readonly pieces: List<Text>,  // what's in each slot
}
  // Joining the fragments and values gives exactly the line.
  claim pattern.joined(@pieces) == @line.bytes

  // Each fragment is its slot's fixed text, and each value is one that its blank can print.
  claim @pieces.size == @slots.size
  claim every i in 0..@pieces.size { @slots[i].shape.accepts(@pieces[i]) }

  // The links make one tree, whose root is the first.
  claim @links.size > 0 and @links[0].parent is none
  claim every i in 0..@links.size { is_parent_of_its_fillers(@links, i) }
  claim every i in 1..@links.size { is_filler_of_its_parent(@links, i) }

  // Reading that tree from left to right meets each piece once, in the line's order.
  claim pieces_in(@links, 0, @links[0].fillers) == range_list(0, @pieces.size)

pub spec fn is_parent_of_its_fillers(links: [Link], index: Int) -> Bool {
  link = links.get(index) else return false
  every position in 0..link.fillers.size {
    if link.fillers[position] is :link(inner) {
      index < inner < links.size
        and links[inner].parent is some(spot)
        and spot.link == index
        and spot.position == position
    }
  }
}

pub spec fn is_filler_of_its_parent(links: [Link], index: Int) -> Bool {
  links.get(index) is some(link)
    and link.parent is some(spot)
    and spot.link < index
    and links[spot.link].fillers.get(spot.position) is some(:link(inner))
    and inner == index
}

// The pieces that some of the fillers of the link `owner` stand for, at any depth.
pub spec fn pieces_in(links: [Link], owner: Int, fillers: [Filler]) -> [Int] {
  decreases (max(links.size - owner, 0), fillers.size)

  last = fillers.last() else return []
  before = pieces_in(links, owner, fillers[..fillers.size - 1])
  match last {
    :piece(at) => before + [at]
    :link(inner) if owner < inner < links.size => {
      before + pieces_in(links, inner, links[inner].fillers)
    }
    :link(_) => before
  }
}

pub spec fn Explanation.is_allowed_by(self, grammar: Grammar) -> Bool {
  every link in @links {
    is_allowed(grammar, @links, link) and is_filled(grammar, @slots, link)
  }
}

// A link is filled if it has a piece with the same slot for each of its production's slots, and a
// link for each of its rules.
pub spec fn is_filled(grammar: Grammar, slots: [Slot], link: Link) -> Bool {
  grammar.productions.get(Int(link.production)) is some(production)
    and link.fillers.size == production.symbols.size
    and every i in 0..link.fillers.size { fills(slots, link.fillers[i], production.symbols[i]) }
}

pub spec fn fills(slots: [Slot], filler: Filler, symbol: Symbol) -> Bool {
  match symbol {
    :slot(slot) => filler is :piece(at) and at < slots.size and slots[at] == slot
    :rule(_) => filler is :link(_)
  }
}

// A link is allowed if it's one of the productions that the grammar lists for its place.
spec fn is_allowed(grammar: Grammar, links: [Link], link: Link) -> Bool {
  rule_at(grammar, links, link.parent) is some(rule)
    and grammar.rules.get(Int(rule)) is some(productions)
    and productions.has(link.production)
}

spec fn rule_at(grammar: Grammar, links: [Link], parent: Spot?) -> RuleId? {
  spot = parent else return grammar.start
  link = try links.get(spot.link)
  production = try grammar.productions.get(Int(link.production))
  if production.symbols.get(spot.position) is some(:rule(rule)) { rule } else { none }
}

// Returns none unless the grammar allows the chain, and the chain can print the line.
pub fn explain(grammar: Grammar, chain: Chain, line: Str) -> Explanation? {
  claim if result is some(found) { found.line == line }
  claim if result is some(found) { found.is_allowed_by(grammar) }
  claim if result is some(found) { found.links.map(link => link.production) == chain }

  var links = List<Link>(), slots = List<Slot>()
  is_whole = unfold(grammar, chain, grammar.start, none, edit links, edit slots)
  if not is_whole or links.size != chain.size { return none }
  pieces = try pattern.cut(slots, line, :later_blanks)
  Explanation { line, links, slots, pieces }
}

// Expands a rule by the chain's next production, and then the rules of that from left to right.
// Returns false if the chain runs out, or has a production that isn't one of its rule's.
fn unfold(
  grammar: Grammar,
  chain: Chain,
  rule: RuleId,
  parent: Spot?,
  edit links: List<Link>,
  edit slots: List<Slot>,
) -> Bool {
  proved require rule_at(grammar, links, parent) == rule
  claim (old links).is_prefix_of(links) and (old slots).is_prefix_of(slots)
  claim if result {
    links.size > old links.size and links[old links.size].parent == parent
  }

  claim if result { is_unfolded(grammar, chain, links, slots, old links.size) }
  claim if result {
    are_inner_links(grammar, chain, links, slots, old links.size)
  }

  claim if result {
    pieces_in(links, old links.size, links[old links.size].fillers)
      == range_list(old slots.size, slots.size)
  }

  index = links.size
  production = chain.get(index) else return false
  if not grammar.rules[rule].has(production) { return false }
  links.push(Link { production, parent, fillers: [] })
  symbols = grammar.productions[production].symbols
  for position, symbol in symbols {
    invariant (old links).is_prefix_of(links) and (old slots).is_prefix_of(slots)
    invariant links.size > index and links[index].fillers.size == position
    invariant links[index].parent == parent and links[index].production == production
    invariant every i in 0..position { fills(slots, links[index].fillers[i], symbols[i]) }
    invariant is_parent_of_its_fillers(links, index)
    invariant are_inner_links(grammar, chain, links, slots, index)
    invariant pieces_in(links, index, links[index].fillers)
      == range_list(old slots.size, slots.size)

    spec before = links
    match symbol {
      :slot(slot) => {
        links[index].fillers.push(:piece(slots.size))
        slots.push(slot)
        proof pieces_are_kept(before, links, index, before[index].fillers)
      }
      :rule(inner) => {
        links[index].fillers.push(:link(links.size))
        spot = Spot { link: index, position }
        spec from = slots.size
        if not unfold(grammar, chain, inner, spot, edit links, edit slots) { return false }
        proof pieces_are_kept(before, links, index, before[index].fillers)
        proof range_list_join(old slots.size, from, slots.size)
      }
    }
  }

  true
}

// How many bytes of the line are text that's fixed in the source.
pub fn Explanation.fixed_size(self) -> Int {
  claim result == range_list(0, @pieces.size).sum(i => {
    if @slots.get(i)?.shape is some(:exactly(_)) { @pieces.get(i)?.size else 0 } else { 0 }
  })

  @slots.sum(slot => slot.shape.fixed_size())
}

// The position of the slot that's between a log's message and its error, if it has both.
pub fn Explanation.boundary(self) -> Size? {
  claim if result is some(at) { at < @slots.size }

  @slots.find_where(slot => slot.shape is :boundary(_))
}

// The pieces with each blank as long as it can be, if that's another way to cut the line.
pub fn Explanation.other_pieces(self) -> List<Text>? {
  claim if result is some(other) { pattern.joined(other) == @line.bytes }

  other = pattern.cut(@slots, @line, :earlier_blanks) else panic("the slots fit the line")
  if other == @pieces { none } else { other }
}
