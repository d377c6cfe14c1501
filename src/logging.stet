// The lines that a service's logging calls can write.
part of messages

// A logging call's symbols, before its message is fitted to the line.
type Draft { rule: RuleId, step: Step, message: List<Symbol>, error: List<Symbol> }

// The grammar of the logging calls that might have written this line.
pub fn logging_grammar(source: Source, logged: Logged) -> Grammar {
  var builder = Builder { source, resolver: Resolver.new(source) }
  var helpers = Helpers.new(source, logged.error?.key), calls = List<(LoggingCall, DemandId)>()
  for id, value in source.values {
    :logging_call(call) = value else continue
    if not builder.may_print(call.message, unbound, logged.message) { continue }
    calls.push((call, helpers.demand_of(builder.resolver, id, call)))
  }

  builder.enter_helpers(edit helpers)
  var drafts = List<Draft>()
  for (call, demand) in calls {
    for entry in helpers.demands[demand].entries {
      if not builder.may_print(call.message, entry.frame, logged.message) { continue }
      drafts.push(builder.draft(call, entry, logged) else continue)
    }
  }

  builder.fill_rules()
  var grammar = take builder.grammar, rewriter = log_message.Rewriter.new()
  for draft in drafts {
    for message in rewriter.as_message(edit grammar, draft.message, logged.message) {
      grammar.add_to(draft.rule, Production { step: draft.step, symbols: message + draft.error })
    }
  }

  grammar
}

// Most calls have a constant that isn't in the line's message, and this saves following the rest.
fn Builder.may_print(edit self, value: ValueId, frame: FrameId, message: Str) -> Bool {
  @resolver.leaves(value, frame).any(leaf => match @source.values[leaf.value] {
    :text(text) => is_in(message, text)
    :joined(parts) =>
      parts.all(part => @source.values[part] is not :text(text) or is_in(message, text))
    :format(format) => @formats_in(format.format, leaf.frame, []).any(parts => {
      parts.all(part => part is not :constant(text) or has_text_of(message, text))
    })
    else => true
  })
}

fn is_in(message: Str, text: Str) -> Bool { message.contains(text.trim_chars("\n")) }

fn has_text_of(message: Str, format: Str) -> Bool {
  var progress = Progress {}
  formats.parse(format, edit progress).all(part => part is not :text(text) or is_in(message, text))
}

// That's none if the line has an error, and the call logs nothing under its key.
fn Builder.draft(edit self, call: LoggingCall, entry: Entry, logged: Logged) -> Draft? {
  Entry { frame, rule } = entry
  var error = List<Symbol>()
  if logged.error?.key is some(key) {
    var search = FieldSearch { key }
    _ = @search_fields(edit search, call.fields, frame)
    if search.found.is_empty() { return none }
    boundary = Slot { name: none, shape: :boundary(logged.message.size) }
    error = [:slot(boundary), :rule(@choice_of(search.found.map(passed => [@printed(passed)])))]
  }

  Draft {
    rule,
    step: @step_in(entry, call.site, :logs),
    message: @symbols_of(call.message, frame),
    error,
  }
}

// Sprint has a space between two operands if neither is a string, and Sprintln always has one.
fn Builder.operand_symbols(edit self, operands: Operands, frame: FrameId) -> List<Symbol> {
  all = @arguments_of(operands.arguments, frame) else return [:slot(Slot.blank("arguments"))]
  space = Symbol.slot(Slot.fixed(" "))
  var symbols = List<Symbol>()
  for at, passed in all {
    if all.get(at - 1) is some(before) {
      kinds = [before.argument.kind, passed.argument.kind]
      if operands.is_line or kinds.all(kind => kind is :integer | :boolean) {
        symbols.push(space)
      } else if not kinds.has(:text) {
        symbols.push(:rule(@choice_of([[space], []])))
      }
    }

    symbols.push(@printed(passed))
  }

  if operands.is_line { symbols.push(:slot(Slot.fixed("\n"))) }
  symbols
}

// What %v prints.
fn Builder.printed(edit self, passed: Passed) -> Symbol {
  @verb_symbol(Verb { letter: 'v', argument: 0, modifiers: "" }, [passed], Progress {})
}

type FieldSearch {
  key: Key,
  found: List<Passed> = [],
  stays_at_top: Map<Term, Bool> = Map(),  // for each term that has been searched
}

// Finds what a logger, a field or a list has under the key. Returns whether any fields that come
// after it may be at the top of the line.
fn Builder.search_fields(
  edit self,
  edit search: FieldSearch,
  value: ValueId,
  frame: FrameId,
) -> Bool {
  origins = @resolver.origins_of(value, frame)
  var stays_at_top = origins.is_empty()
  for term in origins {
    if not search.stays_at_top.has(term) {
      search.stays_at_top[term] = true
      stays = @search_term(edit search, term)
      search.stays_at_top[term] = stays
    }

    if search.stays_at_top.get(term) == true { stays_at_top = true }
  }

  stays_at_top
}

fn Builder.search_term(edit self, edit search: FieldSearch, term: Term) -> Bool {
  match @source.values[term.value] {
    :fields(fields) => @search_fields(edit search, fields.earlier, term.frame)
      and @search_fields(edit search, fields.added, term.frame)
      and not fields.opens_group
    :appended(lists) => lists.all(list => @search_fields(edit search, list, term.frame))
    :arguments(list) => items_of(list).all(item => match item {
      :field(value) => @search_fields(edit search, value, term.frame)
      :pair(key, argument) => {
        @search_pair(edit search, key, Passed { argument, frame: term.frame })
        true
      }
    })
    else => true
  }
}

fn Builder.search_pair(edit self, edit search: FieldSearch, key: ValueId, take passed: Passed) {
  is_under_key = @resolver.leaves(key, passed.frame).any(leaf => match @source.values[leaf.value] {
    :text(text) => text == search.key.name
    else => passed.argument.kind is :error
  })

  // A library's value that's under this key is taken for an error.
  if passed.argument.kind is :unknown { passed.argument.kind = :error }
  if is_under_key { search.found.push(passed) }
}

// In a logger's arguments, a string is the key of the one after it. Any other is a field by itself.
type Item = pair(key: ValueId, Argument) | field(ValueId)

fn items_of(list: [Argument]) -> List<Item> {
  var items = List<Item>(), at = 0
  while at < list.size {
    if list[at].kind is :text and list.get(at + 1) is some(next) {
      items.push(:pair(list[at].value, next))
      at += 2
    } else {
      items.push(:field(list[at].value))
      at += 1
    }
  }

  items
}
