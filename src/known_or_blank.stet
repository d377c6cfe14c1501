// A string that can't be followed, or that may have been overwritten, is a blank. Whatever else
// it's known to hold is spelled out beside that, so that it counts as fixed text if the line has
// it. The blank fits that text too, and whichever way the string is read, it's one chain.
part of messages

// A rule for such a string. `readings` has the blank first, and then the known text. `built` has
// any strings with parts of their own, which are added when the rule is filled.
fn Builder.known_or_blank(edit self, readings: [List<Symbol>], built: [Term] = []) -> RuleId {
  rule = @choice_of(readings)
  @grammar.count_as_one_chain(rule)
  for term in built { @unfilled.push((rule, Sought { term })) }
  rule
}

// A string that's printed as it is, if some of its leaves can't be followed.
fn Builder.partly_known(edit self, name: Text, leaves: [Term]) -> Symbol {
  blank = Symbol.slot(Slot.blank(name))
  known = leaves.filter(leaf => @resolver.are_strings([leaf]))
  if known.is_empty() { return blank }
  if @partly_known_rules.get((name, known)) is some(rule) { return :rule(rule) }

  var readings: List<List<Symbol>> = [[blank]]
  for text in @constants_of(known) { readings.push([:slot(Slot { name, shape: :exactly(text) })]) }
  built = known.filter(leaf => @source.values[leaf.value] is not :text(_))
  rule = @known_or_blank(readings, built)
  @partly_known_rules[(name, known)] = rule
  :rule(rule)
}

// A format, or a value under a verb such as %q, only has its constants spelled out beside its
// blank, and only if they may have been overwritten.
fn Builder.overwritten_constants(self, leaves: [Term]) -> List<Text> {
  if @resolver.may_be_any_text(leaves) { @constants_of(leaves) } else { [] }
}

fn Builder.constants_of(self, leaves: [Term]) -> List<Text> {
  leaves.filter_map(leaf => if @source.values[leaf.value] is :text(text) { text } else { none })
}
