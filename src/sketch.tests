// Small grammars for tests, written as text.
import ./grammar { Chain, Grammar, Production, ProductionId, RuleId, Step, Symbol }
import ./pattern { Slot }
import ./source { Site }

// Each production is a rule's digit, "=" and its symbols, as in "0=load _: 1". There a digit is a
// rule, "_" is a blank, and most else is fixed text. Rule 0 is the start. With "~" in place of "=",
// a production has no step, and all those with "@" have the same one.
// With ">", its step is a logging call, and "|" is a boundary at this offset.
pub fn grammar_of(productions: [Str], boundary: Size = 0) -> Grammar {
  var grammar = Grammar.new()
  for _ in 1..10 { _ = grammar.add_rule() }
  for index, text in productions {
    step: Step? = match text[1] {
      '~' => none
      '@' => writing("shared", 0)
      '>' => Step { ..writing("log", index), action: :logs }
      else => writing("f{text[..1]}", index)
    }

    symbols = text[2..].char_list().map(char => symbol_of(char, boundary))
    id = grammar.add_production(Production { step, symbols })
    grammar.rules[RuleId(text[0] - '0')].push(id)
  }

  grammar
}

fn writing(function: Str, line: Int) -> Step {
  Step { site: Site { function, file: "f.go", line }, action: :writes }
}

fn symbol_of(char: Char, boundary: Size) -> Symbol {
  if char.to_digit(10) is some(digit) { return :rule(RuleId(digit)) }
  :slot(match char {
    '_' => Slot.blank("x")
    '#' => Slot.blank("n", :integer)
    '|' => Slot { name: none, shape: :boundary(boundary) }
    '∅' => Slot.fixed("")
    'A' => Slot.fixed("aa")
    else => Slot.fixed("{char}")
  })
}

pub fn chain_of(productions: [Size]) -> Chain { productions.map(index => ProductionId(index)) }
