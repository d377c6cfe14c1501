import ./log_line { LoggedError }
import ./report
import ./sketch { grammar_of }

fn logged_as(message: Str, error: Str) -> Logged {
  Logged { message, error: if error == "" { none } else { LoggedError { key: :err, text: error } } }
}

fn grammars_of(returned: [Str], logging: [Str], logged: Logged) -> Grammars {
  Grammars { returned: grammar_of(returned), logging: grammar_of(logging, logged.message.size) }
}

// Each chain's fixed text, after a # if it starts at a logging call.
fn listed(returned: [Str], logging: [Str], logged: Logged, top: Top = 9) -> List<Text> {
  decode(grammars_of(returned, logging, logged), logged, top).chains
    .map(chain => "{if chain.is_from_call { "#" } else { "" }}{chain.found.fixed_size()}")
}

test "the message and the error each have to fit by themselves" {
  logging: List<Str> = ["0>a_|1", "1=b_"]
  expect listed([], logging, logged_as("ab", "bb")) == ["#2"]
  expect listed([], logging, logged_as("ab", "c")) == []
  expect listed([], ["0>ab|1", "1=_"], logged_as("a", "bc")) == []
}

test "an error's own chain is only listed if it matches more of the error than any call's" {
  returned: List<Str> = ["0=abc", "0=ab_", "0=a_"]
  expect listed(returned, ["0>m|1", "1=abc"], logged_as("m", "abc")) == ["#4"]
  expect listed(returned, ["0>mmm|1", "1=ab_"], logged_as("mmm", "abc")) == ["#5", "3"]
  expect listed(returned, ["0>m|1", "1=abc"], logged_as("x", "abc")) == ["3", "2", "1"]
}

test "a call's chain that isn't shown still stands in for the error's own" {
  logged = logged_as("mmmmm", "abc")
  logging: List<Str> = ["0>mmmmm|_", "0>mmmm_|_", "0>mmmm_|_", "0>m_|1", "1=abc"]
  expect listed(["0=abc"], logging, logged) == ["#5", "#4", "#4", "#4"]
  expect listed(["0=abc"], logging, logged, 2) == ["#5", "#4"]
  expect decode(grammars_of(["0=abc"], logging, logged), logged, 4).left_out is none
}

test "a message by itself has all of its own chains, and ties go to the fewest steps" {
  expect listed(["0=ab", "0=a1", "1=2", "2=b", "0=a_"], ["0>a1", "1=b"], logged_as("ab", ""))
    == ["2", "#2", "2", "1"]
}

test "an end is only offered if there's no separate error, and may fit a logging call" {
  (message, error, end) =
    each(("x ab", "", "ab"), ("x m ab", "", "m ab"), ("m ab", "", ""), ("x ab", "x ab", ""))

  logged = logged_as(message, error)
  grammars = grammars_of(["0=ab"], if error == "" { ["0>m 1", "1=ab"] } else { [] }, logged)
  expect (decode(grammars, logged, 5).better_end?.line else "") == end
}

test "the call's step shows its message, and then its error" {
  (error, shown) = each(("1", "\{#2}"), ("_", "\{x}"), ("a_", `"a{x}"`), ("ab", `"ab"`))
  logged = logged_as("m n", "ab")
  grammars = grammars_of([], ["0>m _|{error}", "1=ab"], logged)
  expect report.report(decode(grammars, logged, 5), logged)
    .contains("log logs \"m \{x}\" with {shown}\n")
}

// A pattern or a text, with few enough letters that many fit.
type Letter = a | b | blank
type Word = List<Letter> where 1 <= it.size <= 3
type Few = Int where 1 <= it <= 3

fn spelled(word: Word) -> Text {
  word.map(letter => if letter is :blank { "_" } else { letter.name }).join("")
}

// The fixed text of a pattern, if it fits.
fn score(pattern: Word, text: Word) -> Int? {
  decoding.decode(grammar_of(["0=x{spelled(pattern)}"]), "x{spelled(text)}", 1).chains
    .first()
    .map(chain => chain.found.fixed_size() - 1)
}

test "the chains are those of a model that tries the message and the error apart" (
  returned: [Word; 4],
  calls: [(Word, Word); 4],
  message: Word,
  error: Word,
  top: Few,
) {
  var sizes = List<Int>(), matched = 0
  for (format, passed) in calls {
    in_message = score(format, message) else continue
    in_error = score(passed, error) else continue
    sizes.push(1 + in_message + in_error)
    matched = max(matched, in_error)
  }

  sizes.append(returned.filter_map(each => score(each, error)).filter(size => size > matched))
  sizes.sort_by(size => -size)

  logged = logged_as("m{spelled(message)}", spelled(error))
  own = returned.map(each => "0={spelled(each)}")
  logging = calls.map(((format, passed)) => "0>m{spelled(format)}|{spelled(passed)}")
  grammars = grammars_of(own.map(each => each[..]), logging.map(each => each[..]), logged)
  decoded = decode(grammars, logged, top)
  expect decoded.chains.map(chain => chain.found.fixed_size()) == sizes.first_items(top)
  expect decoded.left_out == sizes.get(top)
}
