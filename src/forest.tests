// The work that a line takes is the size of its forest. For a string that's added to at its end,
// that mustn't grow with the square of the line's length.
import ./service { chains, package }

// Statements that build s, with the start of a line that they write and a part that it may repeat.
const builders: List<(Text, Text, Text)> = [
  (`s := "no:"; for p { s += " " + x }`, "no:", " ab"),
  (`s := "no:"; for p { s = s + " " + x }`, "no:", " ab"),
  (`s := "no:"; for p { s = fmt.Sprintf("%s %s", s, x) }`, "no:", " ab"),
  (`s := "no:"; for p { part := " " + x; s += part }`, "no:", " ab"),
  (`s := "no:"; for p { s += x + "," }`, "no:", "ab,"),
  (`s := "no:"; for p { s += x }`, "no:", "abé"),
  (`s := ""; for p { s += x; s += ", " }`, "", "ab, "),
  (`s := "no:"; for p { s += fmt.Sprintf(" %s=%d", x, n) }`, "no:", " a=-12"),
  (`s := "no:"; for p { s += fmt.Sprintf("%q%t", x, p) }`, "no:", `"a\"b"true`),
  (`s, sep := "no:", ""; for p { s += sep + x; sep = ", " }`, "no:", "ab, "),
  (`s := "no:"; for p { y := x; if p { y = "none" }; s += " " + y }`, "no:", " ab none"),
  (`s := "no:"; for p { s += "; " + cause().Error() }`, "no:", "; cause: ab"),
  (`s := "no"; if p { s += ": " + x }; if p { s += " (" + x + ")" }; s += x`, "no: ", "a: (b) "),
  (`s := "no"; if p { s += x }; if p { s += x }; if p { s += x }`, "no", "abc"),
  (`s := x + ": " + x; if p { s += " " + x }; if p { s += " " + x }`, "", `{"a": 1} `),
  (`s := fmt.Sprintf("%s %d", x, n); if p { s += " " + x }; s += " " + x`, "", "a 1 "),
  (`s := "no"; if p { s += ": " + x }; if p { s += "; " + deep().Error() }; s += x`, "no: ", "abc"),
]

fn size_of(grammar: Grammar, line: Str) -> Int {
  parsed = parse(grammar, line, [0], max_plain: 0)
  parsed.goals.size + parsed.ways.size
}

test "twice the line takes about twice the work, however its string is built and used" {
  (code, start, part) = builders[each(0..builders.size)]
  (use, before, after) = each(
    (`errors.New(s)`, "", ""),
    (`fmt.Errorf("F: %w", E{})`, "F: ", ""),
    (`fmt.Errorf("%w%s", E{}, x)`, "", "!"),
  )

  grammar = package("""
    var p bool; var x string; var n int
    type E struct\{}
    func (E) Error() string \{ {code}; return s }
    func cause() error \{ return fmt.Errorf("cause: %w", os.Remove(x)) }
    func deep() error \{ if p \{ return cause() }; return fmt.Errorf("deep: %w", deep()) }
    func F() error \{ {code}; return {use} }
    """)

  [short, long] = [150, 300].map(count => "{before}{start}{part.repeat(count)}{after}") else {
    panic("there are two lines")
  }

  expect 10 * size_of(grammar, long) <= 22 * size_of(grammar, short)
  expect chains(grammar, short).size > 0
}
