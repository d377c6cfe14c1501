// The symbols for the text of one message.
part of messages

// The symbols that print a value inside a message.
fn Builder.symbols_of(edit self, value: ValueId) -> List<Symbol> {
  match @source.values[value] {
    :text(text) => [:slot(Slot.fixed(text))]
    :joined(parts) => parts.flat_map(part => @symbols_of(part))
    :named(named) => [@string_symbol(named)]
    :format(format) => @format_symbols(format)
    else => [:rule(@rule_for(value))]
  }
}

// A string is only spelled out if all that it can hold is known. Otherwise its blank would fit
// whatever the known parts do, and one chain would be listed twice.
fn Builder.string_symbol(edit self, named: Named) -> Symbol {
  leaves = @leaves(named.value)
  if leaves.is_empty() or not leaves.all(leaf => @is_string(leaf)) {
    return :slot(Slot.blank(named.name))
  }

  if leaves is [only] and @source.values[only] is :text(text) {
    return :slot(Slot { name: named.name, shape: :exactly(text) })
  }

  :rule(@rule_for(named.value))
}

fn Builder.is_string(self, leaf: ValueId) -> Bool {
  @source.values[leaf] is :text(_) | :joined(_) | :format(_)
}

fn Builder.format_symbols(edit self, format: Format) -> List<Symbol> {
  arguments = @arguments_of(format.arguments)
  var symbols = List<Symbol>(), progress = Progress {}
  parts = @format_parts(format.format)
  for part in parts {
    :exactly(text) = part.shape else {
      symbols.push(:slot(part))
      continue
    }

    for directive in formats.parse(text, edit progress) {
      symbols.push(match directive {
        :text(fixed) => :slot(Slot.fixed(fixed))
        :verb(verb) => @verb_symbol(verb, arguments, progress)
      })
    }
  }

  // A part that isn't known may have had verbs for the arguments that are left.
  is_known = parts.all(part => part.shape is :exactly(_)) and not progress.has_indexes
  if is_known and arguments is some(all) and progress.next_argument < all.size {
    extra = [Slot.fixed("%!(EXTRA "), Slot.blank("unused arguments"), Slot.fixed(")")]
    for slot in extra { symbols.push(:slot(slot)) }
  }

  symbols
}

// A format as its constant parts, with a blank for each of the others.
fn Builder.format_parts(self, value: ValueId, name: Str = "format") -> List<Slot> {
  match @source.values[value] {
    :text(text) => [Slot.fixed(text)]
    :joined(parts) => parts.flat_map(part => @format_parts(part, name))

    // A part always comes before what's joined from it, unless a loop feeds it back.
    :named(named) if @leaves(value) is [only] and only < value => @format_parts(only, named.name)
    :named(named) => [Slot.blank(named.name)]
    else => [Slot.blank(name)]
  }
}

fn Builder.arguments_of(self, value: ValueId) -> List<Argument>? {
  if @leaves(value) is [only] and @source.values[only] is :arguments(all) { all } else { none }
}

fn Builder.verb_symbol(
  edit self,
  verb: Verb,
  arguments: List<Argument>?,
  progress: Progress,
) -> Symbol {
  all = arguments else return :slot(Slot.blank("%{verb.letter}"))
  argument =
    all.get(verb.argument else all.size) else return :slot(Slot.fixed(verb.missing_text(progress)))
  if not verb.prints_as_is(argument.kind) {
    :slot(Slot.blank(argument.name, verb.shape(argument.kind)))
  } else if argument.kind is :error or verb.letter == 'w' {
    :rule(@wrapped_rule(verb, argument))
  } else {
    @string_symbol(Named { name: argument.name, value: argument.value })
  }
}

// Wrapping an error that wasn't checked is a common bug, and fmt then prints that it's nil.
fn Builder.wrapped_rule(edit self, verb: Verb, argument: Argument) -> RuleId {
  wrapped = @rule_for(argument.value)
  if not argument.may_be_nil { return wrapped }

  rule = @grammar.add_rule()
  nil = Slot { name: argument.name, shape: :exactly(verb.nil_text()) }
  for symbol in [Symbol.rule(wrapped), Symbol.slot(nil)] {
    production = @grammar.add_production(Production { step: none, symbols: [symbol] })
    @grammar.rules[rule].push(production)
  }

  rule
}
