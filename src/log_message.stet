// Fits a logging call's text to what a log line's message can be. That has no newline at its end,
// and has to have some fixed text of its own, or else the call would fit any line.
import ./grammar { Grammar, Production, RuleId, Symbol }
import ./pattern { Slot }

type Change = drop_newlines | need_fixed_text

pub type Rewriter { changed: Map<(RuleId, Change), RuleId> }

pub fn Rewriter.new() -> Rewriter { Rewriter { changed: Map() } }

// The ways that some symbols may print a message such as this one. Their rules must be filled.
pub fn Rewriter.as_message(
  edit self,
  edit grammar: Grammar,
  symbols: [Symbol],
  message: Str,
) -> List<List<Symbol>> {
  if message.ends_with("\n") { return @with_fixed_text(edit grammar, symbols) }
  trimmed = @without_newlines(edit grammar, symbols)
  @with_fixed_text(edit grammar, trimmed)
}

fn Rewriter.without_newlines(edit self, edit grammar: Grammar, symbols: [Symbol]) -> List<Symbol> {
  var trimmed = copy symbols
  match trimmed.pop() else return [] {
    :rule(rule) => trimmed.push(:rule(@changed_rule(edit grammar, rule, :drop_newlines)))
    :slot(slot) if slot.shape is :exactly(text) and text.ends_with("\n") => {
      rest = text.trim_suffix("\n")
      if rest != "" { trimmed.push(:slot(Slot { ..slot, shape: :exactly(rest) })) }
      return @without_newlines(edit grammar, trimmed)
    }
    last => trimmed.push(last)
  }

  trimmed
}

fn Rewriter.with_fixed_text(
  edit self,
  edit grammar: Grammar,
  symbols: [Symbol],
) -> List<List<Symbol>> {
  if symbols.any(symbol => symbol is :slot(slot) and slot.shape.fixed_size() > 0) {
    return [symbols]
  }

  var options = List<List<Symbol>>()
  for at, symbol in symbols {
    :rule(rule) = symbol else continue
    var option = copy symbols
    option[at] = :rule(@changed_rule(edit grammar, rule, :need_fixed_text))
    options.push(option)
  }

  options
}

// A message's own text is in its strings, and in the errors that are made on the spot.
fn is_own_text(production: Production) -> Bool { production.step?.action is none | some(:writes) }

fn Rewriter.changed_rule(edit self, edit grammar: Grammar, rule: RuleId, change: Change) -> RuleId {
  if @changed.get((rule, change)) is some(known) { return known }
  changed = grammar.add_rule()
  @changed[(rule, change)] = changed

  // It may get several productions for one of the old rule's, and those mustn't be more chains.
  grammar.count_as_one_chain(changed)
  for id in copy grammar.rules[rule] {
    production = grammar.productions[id]
    options: List<List<Symbol>> = match change {
      :drop_newlines if is_own_text(production) => [
        @without_newlines(edit grammar, production.symbols),
      ]
      :drop_newlines => [production.symbols]
      :need_fixed_text if is_own_text(production) =>
        @with_fixed_text(edit grammar, production.symbols)
      :need_fixed_text => []
    }

    for symbols in options {
      grammar.add_to(changed, Production { ..production, symbols })
    }
  }

  changed
}
