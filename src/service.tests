// Small Go services for tests, and a short form of what they decode to.
import ./decoding { Listed, Top }
import ./grammar { Grammar }
import ./log_decoding { Grammars }
import ./log_line { Logged }
import ./messages
import ./report
import ./source { File, GoReader }

pub fn grammar_of_files(files: [(Str, Str)]) -> Grammar {
  source = GoReader.read(files.map(((path, text)) => File { path, contents: text.bytes }), [])
  expect source.warnings == []
  messages.grammar_of(source)
}

// The grammar of one package, which has these declarations.
pub fn package(declarations: Str) -> Grammar {
  header = `package p; import ("errors"; "fmt"; "io"; "os"; "sync")`
  grammar_of_files([("p.go", "{header}\n{declarations}")])
}

// Each chain that fits a line, in order. One is written as its steps, and then its values, as in
// "Load! Load>open open<os.Open(path) | path=a error=denied". There Load makes an error, and calls
// open, which gets an error that can't be followed. "=" uses a sentinel, and "~" reads a field.
pub fn chains(grammar: Grammar, line: Str) -> List<Text> {
  decoding.decode(grammar, line, 20).chains.map(chain => outline(chain))
}

// The report's line that begins with `label`, for the best chain.
pub fn reported(grammar: Grammar, line: Str, label: Str) -> Text {
  text = report.report(decoding.decode(grammar, line, 1))
  text.lines().first_where(each => each.starts_with(label))?.trim_prefix(label) else text
}

// The whole report, for a service that has just this file.
pub fn report_of(file: Str, line: Str) -> Text {
  grammar = grammar_of_files([("go.mod", "module m\n\ngo 1.23\n"), ("p.go", file)])
  report.report(decoding.decode(grammar, line, 5))
}

fn log_grammars(file: Str, logged: Logged) -> Grammars {
  files = [File { path: "p.go", contents: file.bytes }]
  source = GoReader.read(files, [])
  expect source.warnings == []
  logging = messages.logging_grammar(GoReader.read_logs(files, []), logged)
  Grammars { returned: messages.grammar_of(source), logging }
}

// As `chains`, for a whole log line and a service that has just this file. "#" is a logging call,
// and a chain that's marked as at the line's caller begins with "*".
pub fn log_chains(file: Str, line: Str, top: Top = 20) -> List<Text> {
  logged = log_line.read(line)
  grammars = log_grammars(file, logged)
  log_decoding.decode(grammars, logged, top).chains.map(chain => {
    (if chain.is_at_caller { "*" } else { "" }) + outline(chain)
  })
}

pub fn log_report_of(file: Str, line: Str) -> Text {
  logged = log_line.read(line)
  grammars = log_grammars(file, logged)
  report.report(log_decoding.decode(grammars, logged, 5), logged)
}

// A file in which a() and b() return their names, and that has these declarations too.
pub fn logging_file(declarations: Str) -> Text {
  `
    package p
    import ("context"; "errors"; "fmt"; "log"; "log/slog"; "net/http"; "os"; "testing"; "x/lib")
    import ("github.com/rs/zerolog"; zlog "github.com/rs/zerolog/log"; "github.com/sirupsen/logrus"; "go.uber.org/zap")
    func a() error { return errors.New("a") }
    func b() error { return errors.New("b") }

    `
    + declarations
}

fn outline(chain: Listed) -> Text {
  Listed { found, trace, .. } = chain
  var words = List<Text>()
  for step in trace.entries.map(entry => entry.step) {
    action = match step.action {
      :writes => "!"
      :logs => "#"
      :calls(callee) => ">{callee.trim_prefix("p.")}"
      :uses(name) => "={name.trim_prefix("p.")}"
      :reads(name) => "~{name}"
      :receives(name) => "<{name}"
    }

    words.push("{step.site.function.trim_prefix("p.")}{action}")
  }

  if found.slots.any(slot => slot.name is not none) { words.push("|") }
  for index, slot in found.slots {
    if slot.name is some(name) { words.push("{name}={found.pieces[index]}") }
  }

  words.join(" ")
}
