// The lines that a service's logging calls can write.
part of messages

// The grammar of the logging calls that might have written this line.
pub fn logging_grammar(source: Source, logged: Logged) -> Grammar {
  var builder = Builder { source, resolver: Resolver.new(source) }
  var calls = List<(Step, List<Symbol>)>()
  for value in source.values {
    :logging_call(call) = value else continue
    if logged.error is not none { continue }
    calls.push((builder.step(call.site, unbound, :logs), builder.symbols_of(call.message, unbound)))
  }

  builder.fill_rules()
  var grammar = take builder.grammar, rewriter = wording.Rewriter.new()
  for (step, message) in calls {
    for symbols in rewriter.as_message(edit grammar, message, logged.message) {
      grammar.add_to(grammar.start, Production { step, symbols })
    }
  }

  grammar
}
