// errdecode [--log] [--top N] [--tags LIST] SERVICE [LINE]
//
// Exits with 0 if a chain fits the line, with 1 if none does, and with 2 if it couldn't find out.
import cli
import io
import system
import ./decoding { Top }
import ./log_decoding { Grammars }
import ./log_line
import ./messages
import ./report
import ./source { File, GoReader }

// Takes apart an error message, by working out which chain of Go functions could have written it.
data Options {
  service: cli.File,   // the folder with the service's go.mod
  line: cli.AnyText?,  // the error message, which is otherwise read from standard input
  log: Bool,           // read LINE as a whole log line, such as one in JSON
  top: Top = 5,        // how many chains to show
  tags: Text = "",     // Go build tags, with commas between them
}

Options is cli.Cli {
  service as "SERVICE", line as "LINE", top as "--top N", tags as "--tags LIST"
}

type Failure { message: Text }

fn read_line(argument: cli.AnyText?) -> Text {
  bytes = if argument is some(line) { system.raw_name_bytes(line.text()) } else { io.read_stdin() }
  text = bytes.utf8() else fail Failure { message: "the line isn't UTF-8" }
  line = text.strip_suffix("\r\n") else text.trim_suffix("\n")
  if line.is_empty() { fail Failure { message: "the line is empty" } }
  line
}

// As `go build ./...` does, this leaves out tests, vendored libraries and hidden names.
fn is_left_out(path: Str) -> Bool {
  name = path.split('/').last() else path
  name is "vendor" | "testdata"
    or name.starts_with(".")
    or name.starts_with("_")
    or name.ends_with("_test.go")
}

fn is_source(path: Str) -> Bool {
  not is_left_out(path) and (path.ends_with(".go") or path.split('/').last() == "go.mod")
}

fn read_service(folder: Path) -> List<File> {
  var files = List<File>()
  entries = io.walk(
    folder,
    enter: below => not is_left_out(below),
    on_failure: (_, e) => warn("skipped a folder: {e}"),
  )

  for entry in entries {
    if entry.stat.kind is :folder or not is_source(entry.name) { continue }
    contents = io.read(entry.path) catch e {
      warn("skipped a file: {e}")
      continue
    }

    files.push(File { path: entry.name, contents })
  }

  if not files.any(file => file.path.ends_with(".go")) {
    fail Failure { message: "there are no Go files in {folder}" }
  }

  files
}

fn warn(message: Str) {
  Log.line("errdecode: warning: {system.unquoted_line(message)}")
}

// Returns whether any chain fits.
fn run(options: Options) -> Bool {
  files = read_service(options.service.path())
  line = read_line(options.line)
  logged = if options.log { log_line.read(line) } else { none }
  tags = options.tags.split(',').filter(tag => tag != "").map(tag => "{tag}")
  found = GoReader.read(files, tags)
  for warning in found.warnings { warn(warning) }

  grammar = messages.grammar_of(found)
  decoded = if logged is some(whole) {
    logging = messages.logging_grammar(GoReader.read_logs(files, tags), whole)
    log_decoding.decode(Grammars { returned: grammar, logging }, whole, options.top)
  } else {
    decoding.decode(grammar, line, options.top)
  }

  io.write_stdout(report.report(decoded, logged))
  not decoded.chains.is_empty()
}

fn main() -> u8 {
  options = cli.read<Options>("errdecode") catch e { return cli.report(e) }
  has_chain = run(options) catch e {
    message = match e {
      Failure(failure) => failure.message
      log_line.Refusal(:broken_json(reason)) => "can't read the log line: {reason}"
      log_line.Refusal(:nothing_to_decode) => "the line has neither a message nor an error"
      io.Error(error) => "{error}"
    }

    return io.report(2, "errdecode: {system.unquoted_line(message)}")
  }

  if has_chain { 0 } else { 1 }
}
