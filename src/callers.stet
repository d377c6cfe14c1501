// Tells which chains were logged at the place that a log line names as its caller.
import ./explanation { Explanation }
import ./grammar { Grammar, ProductionId, RuleId }
import ./log_line { Caller }
import ./source { Site }

// The steps before a chain's logging call are the calls to its helpers. Those after it only hand
// up its error.
pub fn was_logged_at(caller: Caller, grammar: Grammar, found: Explanation) -> Bool {
  var has_been_there = false
  for link in found.links {
    step = grammar.productions[link.production].step else continue
    if is_at(caller, step.site) { has_been_there = true }
    if step.action is :logs { return has_been_there }
  }

  false
}

// The productions that make a chain one that was logged there. Each call to a helper passes on a
// rule that has only such calls and logging calls, and that nothing else uses.
pub fn productions_at(caller: Caller, logging: Grammar) -> Set<ProductionId> {
  var productions = Set<ProductionId>(), seen = Set<RuleId>()
  var pending: List<RuleId> = [logging.start]
  while pending.pop() is some(rule) {
    if not seen.add(rule) { continue }
    for id in logging.rules[rule] {
      production = logging.productions[id]
      step = production.step else panic("each call is a step")
      if is_at(caller, step.site) { _ = productions.add(id) }
      if step.action is not :logs {
        pending.push(production.passed_rule() else panic("a helper's caller adds no text"))
      }
    }
  }

  productions
}

// A logger may shorten a path, or give the whole of it on the machine that built the service.
fn is_at(caller: Caller, site: Site) -> Bool {
  caller.line == site.line and (is_end(caller.path, site.file) or is_end(site.file, caller.path))
}

fn is_end(end: Str, path: Str) -> Bool {
  before = path.strip_suffix(end) else return false
  before == "" or before.ends_with("/")
}
