// Reads the message, the error and the caller out of a whole log line.
import json
import scan

// The key that a line's error is under.
pub type Key = err | error

pub data LoggedError { key: Key, text: Text }

// The place in the source that a line says it was logged from.
pub data Caller { path: Text, line: Int }

// The message is empty if the line has none.
pub data Logged { message: Text, error: LoggedError?, caller: Caller? = none }

// The message and then the error, with nothing between them.
pub fn Logged.joined(self) -> Text { @message + (@error?.text else "") }

// What a chain explains if it doesn't start at a logging call.
pub fn Logged.by_itself(self) -> Text { @error?.text else @message }

pub type Refusal = broken_json(Text) | nothing_to_decode

type Pair { key: Text, value: Text }

pub fn read(line: Str) -> Logged {
  claim if succeeds { result.message != "" or result.error is not none }

  rest = without_time(line)
  logged = if rest.starts_with("\{") {
    from_pairs(json_strings(rest))
  } else if last_pairs(rest) is some((start, pairs)) and rest[..start].trim_chars(" ") == "" {
    from_pairs(pairs)
  } else {
    after_level(rest) else Logged { message: rest, error: none }
  }

  if logged.message == "" and logged.error is none { fail Refusal.nothing_to_decode }
  logged
}

// What Go's log package puts in front of a line, with a 0 for each digit.
const times: List<Text> = ["0000/00/00 00:00:00 ", "0000/00/00 00:00:00.000000 "]

fn without_time(line: Str) -> Str {
  for time in times {
    start = line.first_bytes(time.size)
    if start.bytes.map(byte => if byte.is_digit() { '0' } else { byte }) == time.bytes {
      return line[start.size..]
    }
  }

  line
}

fn from_pairs(pairs: [Pair]) -> Logged {
  filled = pairs.filter(pair => pair.value != "")
  message = filled.first_where(pair => pair.key is "msg" | "message")?.value else ""
  errors =
    filled.filter_map(pair => LoggedError { key: try Key.from_name(pair.key), text: pair.value })
  Logged { message, error: errors.first(), caller: filled.filter_map(caller_in).first() }
}

fn caller_in(pair: Pair) -> Caller? {
  if pair.key is not "caller" | "source" { return none }
  (path, digits) = pair.value.cut_last(':')
  if path == "" { return none }
  Caller { path, line: try (try digits).parse_digits(10) }
}

// The strings at the top of an object. Loggers repeat a key if they're given it twice. slog's
// object for a source counts as the string that its text handler would write.
fn json_strings(text: Str) -> List<Pair> {
  {
    object = json.parse_with(text, json.Options { allow_duplicates: true, keep_deeper_raw: true })
    var pairs = List<Pair>()
    for member in object.root().entries() {
      if member.value.as_text() is some(value) { pairs.push(Pair { key: member.name, value }) }
      if member.name == "source"
          and member.value.at("file").as_text() is some(file)
          and member.value.at("line").as_int() is some(line) {
        pairs.push(Pair { key: member.name, value: "{file}:{line}" })
      }
    }

    pairs
  } catch e {
    fail Refusal.broken_json("{e}")
  }
}

// Reads a line as slog's default logger writes it, if it has an error.
fn after_level(line: Str) -> Logged? {
  (level, after) = line.cut(' ')
  if level is not "DEBUG" | "INFO" | "WARN" | "ERROR" { return none }
  rest = try after
  (start, pairs) = try last_pairs(rest)
  logged = from_pairs(pairs)
  if logged.error is none { return none }
  Logged { ..logged, message: rest[..start].trim_suffix(" ") }
}

// The longest run of pairs that ends a text, and where it starts.
fn last_pairs(text: Str) -> (Size, List<Pair>)? {
  // Each word that starts such a run has its pair here, and the start of the next.
  var runs = Map<Size, (Pair, Size)>(), first: Size? = none
  for at in reverse 0..text.size {
    if text[at] == ' ' or (at > 0 and text[at - 1] != ' ') { continue }
    var input = scan.new(text[at..])
    pair = read_pair(edit input) else continue
    next = at + input.offset()
    if next == text.size or runs.has(next) {
      runs[at] = (pair, next)
      first = at
    }
  }

  var pairs = List<Pair>(), at = try first
  while runs.get(at) is some((pair, next)) {
    pairs.push(pair)
    at = next
  }

  (try first, pairs)
}

const key_ends = ascii_set(" =\"\n")

// Reads key=value, and the spaces after it.
fn read_pair(edit input: scan.Scanner) -> Pair? {
  key: Text = if input.eat("\"") {
    try read_quoted(edit input)
  } else {
    input.eat_until_one_of(key_ends)
  }

  if key == "" or not input.eat("=") { return none }
  value: Text = if input.eat("\"") { try read_quoted(edit input) } else { input.eat_until(' ') }
  if input.eat_while(" ") == "" and not input.is_at_end() { return none }
  Pair { key, value }
}

const plain_ends = ascii_set("\"\\\n")

// Reads the rest of a Go string, after its first quote.
fn read_quoted(edit input: scan.Scanner) -> Text? {
  var bytes = List<u8>()
  loop {
    bytes.extend(input.eat_until_one_of(plain_ends))
    if input.eat("\"") { return bytes.utf8_lossy() }
    if not input.eat("\\") { return none }
    bytes.append(try read_escape(edit input))
  }
}

// Reads what follows a backslash.
fn read_escape(edit input: scan.Scanner) -> List<u8>? {
  if input.peek() is some('0'..='7') { return [try u8.of(try read_digits(edit input, 3, 8))] }
  match try input.next() {
    'x' => [u8(try read_digits(edit input, 2, 16))]
    'u' => encoded(try read_digits(edit input, 4, 16))
    'U' => encoded(try read_digits(edit input, 8, 16))
    letter => [try escaped_byte(letter)]
  }
}

fn read_digits(edit input: scan.Scanner, count: Int, radix: Int) -> Int? {
  var number = 0
  for _ in 0..count {
    number = number * radix + try (try input.next()).to_digit(radix)
  }

  number
}

fn encoded(code: Int) -> List<u8>? { copy "{try Char.of(u32(code))}".bytes }

table escaped_byte(letter: Char) -> u8? {
  'a'  => 7
  'b'  => 8
  'f'  => 12
  'n'  => '\n'
  'r'  => '\r'
  't'  => '\t'
  'v'  => 11
  '\\' => '\\'
  '"'  => '"'
  else => none
}
