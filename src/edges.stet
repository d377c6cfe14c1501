// The fixed text that some symbols must begin or end with. Where a string is built from two others,
// that saves trying every byte as the place where they meet.
import ./grammar { Grammar, ProductionId, RuleId, Symbol }

pub type Side = start | end

pub type Edges {
  may_be_empty: Set<RuleId>,  // the rules that can print nothing, without a blank
  known: Map<(ProductionId, Size, Side), List<Text>?>,
}

pub fn Edges.new(grammar: Grammar) -> Edges {
  var edges = Edges { may_be_empty: Set(), known: Map() }
  loop {
    before = edges.may_be_empty.size
    for index, ids in reverse grammar.rules {
      if ids.any(id => grammar.productions[id].symbols.all(symbol => edges.is_passed(symbol))) {
        _ = edges.may_be_empty.add(RuleId(index))
      }
    }

    if edges.may_be_empty.size == before { return edges }
  }
}

// Whether a production's symbols from `position` on might print this text, judging by its start. Or
// else whether just the one at `position` might, judging by its end.
pub fn Edges.allow(
  edit self,
  grammar: Grammar,
  id: ProductionId,
  position: Size,
  side: Side,
  text: [u8],
) -> Bool {
  key = (id, position, side)
  if not @known.has(key) {
    symbols = grammar.productions[id].symbols[position..]
    @known[key] = @texts_at(grammar, if side is :start { symbols } else { symbols[..1] }, side)
  }

  some(some(edges)) = @known.get(key) else return true
  text.is_empty()
    or edges.any(edge => if side is :start { text.starts_with(edge) } else { text.ends_with(edge) })
}

// Whether the symbol beyond this one may be at the edge too.
fn Edges.is_passed(self, symbol: Symbol) -> Bool {
  match symbol {
    :slot(slot) => slot.shape == :exactly("")
    :rule(rule) => @may_be_empty.has(rule)
  }
}

// That's none if a blank may be there.
fn Edges.texts_at(self, grammar: Grammar, symbols: [Symbol], side: Side) -> List<Text>? {
  var texts = Set<Text>(), seen = Set<RuleId>(), pending = @outermost(symbols, side)
  while pending.pop() is some(symbol) {
    match symbol {
      :slot(slot) if slot.shape is :exactly(text) => if text != "" { _ = texts.add(text) }
      :slot(_) => return none
      :rule(rule) => if seen.add(rule) {
        for id in grammar.rules[rule] {
          pending.append(@outermost(grammar.productions[id].symbols, side))
        }
      }
    }
  }

  texts.keys()
}

// Those of the symbols whose text may be at one side of them all.
fn Edges.outermost(self, symbols: [Symbol], side: Side) -> List<Symbol> {
  match side {
    :start =>
      symbols.first_items((symbols.find_where(each => not @is_passed(each)) else symbols.size) + 1)
    :end => symbols[(symbols.find_last_where(each => not @is_passed(each)) else 0)..]
  }
}
