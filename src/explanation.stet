// Turns a chain that the search proposes into an explanation of a line. The search isn't proved, so
// nothing is reported unless it passes through here.
import ./grammar { Chain, Grammar, ProductionId, RuleId, Symbol }
import ./pattern { Slot }

// One symbol of one link's production.
pub data Spot { link: Size, position: Size }

// A production in a chain, and the symbol that it stands in for. The first link has no parent.
pub data Link { production: ProductionId, parent: Spot? }

pub type Explanation {
  pub readonly line: Text,
  pub readonly links: List<Link>,   // in the chain's order
  pub readonly slots: List<Slot>,   // the links' fixed text and blanks, in the line's order
  pub readonly pieces: List<Text>,  // what's in each slot
}
  // Joining the fragments and values gives exactly the line.
  claim pattern.joined(@pieces) == @line.bytes

  // Each fragment is its slot's fixed text, and each value is one that its blank can print.
  claim @pieces.size == @slots.size
  claim every i in 0..@pieces.size { @slots[i].shape.accepts(@pieces[i]) }

pub spec fn Explanation.is_allowed_by(self, grammar: Grammar) -> Bool {
  every link in @links { is_allowed(grammar, @links, link) }
}

// A link is allowed if it's one of the productions that the grammar lists for its place.
spec fn is_allowed(grammar: Grammar, links: [Link], link: Link) -> Bool {
  rule_at(grammar, links, link.parent) is some(rule)
    and grammar.rules.get(Int(rule)) is some(productions)
    and productions.has(link.production)
}

spec fn rule_at(grammar: Grammar, links: [Link], parent: Spot?) -> RuleId? {
  spot = parent else return grammar.start
  link = try links.get(spot.link)
  production = try grammar.productions.get(Int(link.production))
  if production.symbols.get(spot.position) is some(:rule(rule)) { rule } else { none }
}

// Returns none unless the grammar allows the chain, and the chain can print the line.
pub fn explain(grammar: Grammar, chain: Chain, line: Str) -> Explanation? {
  claim if result is some(found) { found.line == line }
  claim if result is some(found) { found.is_allowed_by(grammar) }

  (links, slots) = try unfold(grammar, chain)
  pieces = try pattern.cut(slots, line, :later_blanks)
  Explanation { line, links, slots, pieces }
}

// Expands the leftmost rule by each of the chain's productions in turn.
fn unfold(grammar: Grammar, chain: Chain) -> (List<Link>, List<Slot>)? {
  claim if result is some((links, _)) {
    every link in links { is_allowed(grammar, links, link) }
  }

  var links = List<Link>(), slots = List<Slot>(), pending = List<Spot>()
  var parent: Spot? = none
  for index, production in chain {
    if not grammar.rules[try rule_for(grammar, links, parent)].has(production) { return none }
    links.push(Link { production, parent })
    for position in reverse 0..grammar.productions[production].symbols.size {
      pending.push(Spot { link: index, position })
    }

    parent = take_slots(grammar, links, edit pending, edit slots)
    if parent is none {
      return if index + 1 == chain.size { (links, slots) } else { none }
    }
  }

  none
}

fn symbol_at(grammar: Grammar, links: [Link], spot: Spot) -> read Symbol {
  grammar.productions[links[spot.link].production].symbols[spot.position]
}

fn rule_for(grammar: Grammar, links: [Link], parent: Spot?) -> RuleId? {
  spot = parent else return grammar.start
  if symbol_at(grammar, links, spot) is :rule(rule) { rule } else { none }
}

// Moves pending symbols to `slots` as far as the next rule, and returns where that is.
fn take_slots(
  grammar: Grammar,
  links: [Link],
  edit pending: List<Spot>,
  edit slots: List<Slot>,
) -> Spot? {
  loop {
    spot = try pending.pop()
    :slot(slot) = symbol_at(grammar, links, spot) else return spot
    slots.push(slot)
  }
}

// How many bytes of the line are text that's fixed in the source.
pub fn Explanation.fixed_size(self) -> Int { @slots.sum(slot => slot.shape.fixed_size()) }

// The pieces with each blank as long as it can be, if that's another way to cut the line.
pub fn Explanation.other_pieces(self) -> List<Text>? {
  claim if result is some(other) { pattern.joined(other) == @line.bytes }

  other = pattern.cut(@slots, @line, :earlier_blanks) else panic("the slots fit the line")
  if other == @pieces { none } else { other }
}
