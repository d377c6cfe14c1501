// Tells which chains were logged at the place that a log line names as its caller.
import ./explanation { Explanation, Link }
import ./grammar { Grammar, ProductionId, RuleId, Step }
import ./log_line { Caller }
import ./source { Site }

// The steps before a chain's logging call are the calls to its helpers. Those after it only hand
// up its error.
pub fn was_logged_at(caller: Caller, grammar: Grammar, found: Explanation) -> Bool {
  claim result == is_logged_there(caller, grammar, found.links)

  var has_been_there = false
  for index, link in found.links {
    invariant every i in 0..index { not logs(grammar, found.links[i]) }
    invariant has_been_there == any i in 0..index { is_there(caller, grammar, found.links[i]) }

    step = grammar.productions[link.production].step else continue
    if is_at(caller, step.site) { has_been_there = true }
    if step.action is :logs { return has_been_there }
  }

  false
}

// The productions that make a chain one that was logged there. Each call to a helper passes on a
// rule that has only such calls and logging calls, and that nothing else uses.
pub fn productions_at(caller: Caller, logging: Grammar) -> Set<ProductionId> {
  var productions = Set<ProductionId>(), seen = Set<RuleId>()
  var pending: List<RuleId> = [logging.start]
  while pending.pop() is some(rule) {
    if not seen.add(rule) { continue }
    for id in logging.rules[rule] {
      production = logging.productions[id]
      step = production.step else panic("each call is a step")
      if is_at(caller, step.site) { _ = productions.add(id) }
      if step.action is not :logs {
        pending.push(production.passed_rule() else panic("a helper's caller adds no text"))
      }
    }
  }

  productions
}

// A logger may shorten a path, or give the whole of it on the machine that built the service.
fn is_at(caller: Caller, site: Site) -> Bool {
  caller.line == site.line and (is_end(caller.path, site.file) or is_end(site.file, caller.path))
}

fn is_end(end: Str, path: Str) -> Bool {
  claim result == is_same_or_end(end.bytes, path.bytes)

  before = path.strip_suffix(end) else return false
  before == "" or before.ends_with("/")
}

// Whether a chain's logging call, or a step before that, is at the caller's place. The report
// numbers the steps in the order of their links.
pub spec fn is_logged_there(caller: Caller, grammar: Grammar, links: [Link]) -> Bool {
  any call in 0..links.size {
    logs(grammar, links[call])
      and (every i in 0..call { not logs(grammar, links[i]) })
      and (any i in 0..call + 1 { is_there(caller, grammar, links[i]) })
  }
}

spec fn logs(grammar: Grammar, link: Link) -> Bool {
  step_of(grammar, link) is some(step) and step.action is :logs
}

spec fn is_there(caller: Caller, grammar: Grammar, link: Link) -> Bool {
  step_of(grammar, link) is some(step)
    and step.site.line == caller.line
    and (is_same_or_end(caller.path.bytes, step.site.file.bytes)
      or is_same_or_end(step.site.file.bytes, caller.path.bytes))
}

spec fn is_same_or_end(end: [u8], path: [u8]) -> Bool {
  start = path.size - end.size
  end == path or (start > 0 and path[start - 1] == '/' and path[start..] == end)
}

spec fn step_of(grammar: Grammar, link: Link) -> Step? {
  grammar.productions.get(Int(link.production))?.step
}
