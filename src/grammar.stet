// The messages that a service can return, as a context-free grammar. A rule stands for a value,
// such as `err` at one place in a function, and each of its productions is one thing that it can
// hold.
import graph { Graph }
import ./pattern { Slot }
import ./source { Site }

pub type RuleId = index of Grammar.rules
pub type ProductionId = index of Grammar.productions

pub data Grammar {
  rules: List<List<ProductionId>>,
  productions: List<Production>,
  start: RuleId,  // the messages that a whole line can be

  // The strings that may print one text in several ways, which all count as one chain.
  varied_strings: List<RuleId> = [],
}

// A production that only builds a string has no step.
pub data Production { step: Step?, symbols: List<Symbol> }

pub type Symbol = slot(Slot) | rule(RuleId)

// One thing that a function does with an error, at one place in the source.
pub data Step {
  site: Site,
  action: Action,
  is_in_helper: Bool = false,  // whether it works with text or an error that its caller passed
}

pub type Action =
  | writes          // makes an error, which may wrap others
  | logs            // logs a message, and perhaps an error after a boundary
  | calls(Text)     // gets an error from this function of the service
  | uses(Text)      // takes this sentinel error
  | reads(Text)     // takes an error that was left in this variable, field or channel
  | receives(Text)  // gets an error from this code, which can't be followed

// The productions that derive one message, each followed by those of its rules, from left to right.
pub type Chain = List<ProductionId>

pub fn Grammar.new() -> Grammar { Grammar { rules: [[]], productions: [], start: RuleId(0) } }

pub fn Grammar.add_rule(edit self) -> RuleId {
  @rules.push([])
  RuleId.at(@rules, @rules.size - 1)
}

pub fn Grammar.add_production(edit self, take production: Production) -> ProductionId {
  @productions.push(production)
  ProductionId.at(@productions, @productions.size - 1)
}

pub fn Grammar.add_to(edit self, rule: RuleId, take production: Production) {
  id = @add_production(production)
  @rules[rule].push(id)
}

// From now on, chains that only differ in how they put this string together are the same chain.
pub fn Grammar.count_as_one_chain(edit self, string: RuleId) { @varied_strings.push(string) }

// The rule whose message a production passes on unchanged, as `return load()` does.
pub fn Production.passed_rule(self) -> RuleId? {
  if @symbols is [:rule(rule)] { rule } else { none }
}

// All that a reader sees of a production. One place in the source has a production for each value
// that gets there, and those differ only in their rules.
pub data Look { step: Step?, slots: List<Slot?> }

pub fn Production.look(self) -> Look {
  Look {
    step: @step,
    slots: @symbols.map(symbol => if symbol is :slot(slot) { slot } else { none }),
  }
}

// Recursive functions can pass an error round a loop of rules any number of times, and leave no
// mark on it. Gives each such rule a number that it shares with the others in its loop.
pub fn Grammar.loops(self) -> SideTable<RuleId, Int?> {
  passes = Graph.of_lists(@rules.map(productions => {
    productions.filter_map(id => @productions[id].passed_rule().map(rule => Int(rule)))
  }))

  SideTable { items: passes.cycles() }
}

// The rules that a production builds a string from, if it has no step.
fn Production.string_parts(self) -> List<RuleId> {
  if @step is not none { return [] }
  @symbols.filter_map(symbol => if symbol is :rule(rule) { rule } else { none })
}

// A string that's built in a loop, as by `text += separator + name`, may have gone round any number
// of times, and each of `varied_strings` may be read in more than one way. Marks the productions
// that build such a string, or any string that goes into it.
pub fn Grammar.varied_text(self) -> SideTable<ProductionId, Bool> {
  parts = Graph.of_lists(@rules.map(productions => {
    productions.flat_map(id => @productions[id].string_parts().map(rule => Int(rule)))
  }))

  var pending = copy @varied_strings
  for rule, cycle in parts.cycles() {
    if cycle is not none { pending.push(RuleId(rule)) }
  }

  var is_marked = SideTable<ProductionId, Bool>.filled(@productions, false)
  while pending.pop() is some(rule) {
    for id in @rules[rule] {
      if is_marked[id] or @productions[id].step is not none { continue }
      is_marked[id] = true
      pending.append(@productions[id].string_parts())
    }
  }

  is_marked
}
