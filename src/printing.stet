// The symbols for the text of one message.
part of messages

// The symbols that print a value inside a message.
fn Builder.symbols_of(edit self, value: ValueId, frame: FrameId) -> List<Symbol> {
  match @source.values[value] {
    :text(text) => [:slot(Slot.fixed(text))]
    :joined(parts) => parts.flat_map(part => @symbols_of(part, frame))
    :named(named) => [@string_symbol(named, frame)]
    :format(format) => @format_symbols(format, frame)
    :operands(operands) => @operand_symbols(operands, frame)
    else => [:rule(@rule_for(value, frame))]
  }
}

fn Builder.string_symbol(edit self, named: Named, frame: FrameId) -> Symbol {
  leaves = @resolver.leaves(named.value, frame)
  if not @resolver.are_strings(leaves) { return @partly_known(named.name, leaves) }
  if @constant_in(named.value, frame) is some(text) {
    return :slot(Slot { name: named.name, shape: :exactly(text) })
  }

  :rule(@rule_for(named.value, frame))
}

// The text of a value that only ever holds one constant.
fn Builder.constant_in(edit self, value: ValueId, frame: FrameId) -> Text? {
  [only] = @resolver.leaves(value, frame) else return none
  if @source.values[only.value] is :text(text) { text } else { none }
}

// A rule that prints any one of these, with no step of its own.
fn Builder.choice_of(edit self, options: [List<Symbol>]) -> RuleId {
  rule = @grammar.add_rule()
  for symbols in options {
    production = @grammar.add_production(Production { step: none, symbols })
    @grammar.rules[rule].push(production)
  }

  rule
}

// One of a format's arguments, which a helper may have been passed by its caller.
type Passed { argument: Argument, frame: FrameId }

// A part of a format. Verbs are only looked for in those that are constant.
type FormatPart = constant(Text) | other(name: Text, Term)

// Each part that's one of several constants multiplies the formats. Beyond this many, it's `other`.
const max_formats = 16

fn Builder.format_symbols(edit self, format: Format, frame: FrameId) -> List<Symbol> {
  arguments = @arguments_of(format.arguments, frame)
  all = @formats_in(format.format, frame, [])
  options = all.map(parts => @symbols_of_parts(parts, arguments))
  if options is [only] { return only }

  // A part that may have been overwritten is there as a blank, and again as each of its constants.
  has_both = all[0].any(part => {
    part is :other(_, term) and @resolver.may_be_any_text(@resolver.leaves(term.value, term.frame))
  })

  [:rule(if has_both { @known_or_blank(options) } else { @choice_of(options) })]
}

fn Builder.symbols_of_parts(
  edit self,
  parts: [FormatPart],
  arguments: List<Passed>?,
) -> List<Symbol> {
  var at_end = Progress {}
  for part in parts {
    if part is :constant(text) { _ = formats.parse(text, edit at_end) }
  }

  // How many arguments the constant parts have no verb for, if that's known.
  unused = if at_end.has_indexes {
    none
  } else {
    arguments.map(all => all.size - at_end.next_argument)
  }

  var symbols = List<Symbol>(), progress = Progress {}
  for part in parts {
    match part {
      :constant(text) => for directive in formats.parse(text, edit progress) {
        symbols.push(match directive {
          :text(fixed) => :slot(Slot.fixed(fixed))
          :verb(verb) => @verb_symbol(verb, arguments, progress)
        })
      }
      :other(name, term) if unused == 0 => symbols.push(@printed_as_format(name, term))
      :other(name, _) => symbols.push(:slot(Slot.blank(name)))
    }
  }

  if unused is some(count) and count > 0 and parts.all(part => part is :constant(_)) {
    extra = [Slot.fixed("%!(EXTRA "), Slot.blank("unused arguments"), Slot.fixed(")")]
    for slot in extra { symbols.push(:slot(slot)) }
  }

  symbols
}

// A string in a format that has no argument for it is printed as it is, unless it has a %. fmt
// takes that for a verb, and marks the mistake with "%!".
fn Builder.printed_as_format(edit self, name: Text, term: Term) -> Symbol {
  blank = Symbol.slot(Slot.blank(name))
  symbols = @symbols_of(term.value, term.frame)
  if symbols == [blank] { return blank }
  :rule(@choice_of([symbols, [blank, :slot(Slot.fixed("%!")), blank]]))
}

// The formats that a string may be. `outer` has the strings that this one is a part of, in case a
// loop feeds one back into itself.
fn Builder.formats_in(
  edit self,
  value: ValueId,
  frame: FrameId,
  outer: [Term],
) -> List<List<FormatPart>> {
  match @source.values[value] {
    :text(text) => [[:constant(text)]]
    :joined(parts) => {
      var starts: List<List<FormatPart>> = [[]]
      for part in parts {
        var ends = @formats_in(part, frame, outer)
        if starts.size * ends.size > max_formats {
          ends = [[:other("format", Term { value: part, frame })]]
        }

        starts = starts.flat_map(start => ends.map(end => start + end))
      }

      starts
    }
    :named(named) => {
      leaves = @resolver.leaves(value, frame)
      is_known = if leaves is [only] and @source.values[only.value] is :joined(_) {
        not outer.has(only)
      } else {
        1 <= leaves.size <= max_formats
          and leaves.all(leaf => @source.values[leaf.value] is :text(_))
      }

      if is_known {
        return leaves.flat_map(leaf => @formats_in(leaf.value, leaf.frame, outer + [leaf]))
      }

      var formats: List<List<FormatPart>> = [[:other(named.name, Term { value, frame })]]
      for text in @overwritten_constants(leaves) { formats.push([:constant(text)]) }
      formats
    }
    else => [[:other("format", Term { value, frame })]]
  }
}

// A list of arguments, if it's always the same one. `outer` has the lists that it's a part of.
fn Builder.arguments_of(
  edit self,
  value: ValueId,
  frame: FrameId,
  outer: [Term] = [],
) -> List<Passed>? {
  [only] = @resolver.leaves(value, frame) else return none
  match @source.values[only.value] {
    :arguments(list) => list.map(argument => Passed { argument, frame: only.frame })
    :appended(lists) if not outer.has(only) => {
      var all = List<Passed>()
      for list in lists {
        all.append(try @arguments_of(list, only.frame, outer + [only]))
      }

      all
    }
    else => none
  }
}

fn Builder.verb_symbol(
  edit self,
  verb: Verb,
  arguments: List<Passed>?,
  progress: Progress,
) -> Symbol {
  all = arguments else return :slot(Slot.blank("%{verb.letter}"))
  Passed { argument, frame } =
    all.get(verb.argument else all.size) else return :slot(Slot.fixed(verb.missing_text(progress)))

  if not verb.prints_as_is(argument.kind) {
    @value_symbol(verb, argument, frame)
  } else if argument.kind is :error or verb.letter == 'w' {
    :rule(@wrapped_rule(verb, argument, frame))
  } else {
    @string_symbol(Named { name: argument.name, value: argument.value }, frame)
  }
}

// A value under a verb that doesn't print it as it is.
fn Builder.value_symbol(edit self, verb: Verb, argument: Argument, frame: FrameId) -> Symbol {
  if @constant_in(argument.value, frame) is some(text) { return printed_by(verb, argument, text) }
  blank = printed_by(verb, argument, none)
  var readings: List<List<Symbol>> = [[blank]]
  for text in @overwritten_constants(@resolver.leaves(argument.value, frame)) {
    readings.push_unique([printed_by(verb, argument, text)])
  }

  if readings.size == 1 { blank } else { :rule(@known_or_blank(readings)) }
}

fn printed_by(verb: Verb, argument: Argument, constant: Str?) -> Symbol {
  :slot(Slot { name: argument.name, shape: verb.shape(argument.kind, constant) })
}

// Wrapping an error that wasn't checked is a common bug, and fmt then prints that it's nil.
fn Builder.wrapped_rule(edit self, verb: Verb, argument: Argument, frame: FrameId) -> RuleId {
  wrapped = @rule_for(argument.value, frame)
  if not argument.may_be_nil { return wrapped }

  nil = Slot { name: argument.name, shape: :exactly(verb.nil_text()) }
  @choice_of([[:rule(wrapped)], [:slot(nil)]])
}
