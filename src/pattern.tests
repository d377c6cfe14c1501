expect Shape.integer.accepts("-12") and Shape.integer.accepts("0")
expect not Shape.integer.accepts(each("", "-", "1.5", "1 2", "--1"))
expect Shape.boolean.accepts(each("true", "false")) and not Shape.boolean.accepts("yes")
expect Shape.quoted.accepts(each(`""`, `"a: b"`, `"a\"b"`, `"a\\"`))
expect not Shape.quoted.accepts(each("", `"`, `a"`, `"a`, `"a\"`, `"a": "b"`))

test "text that either of two blanks could hold goes to the preferred one" {
  pattern = [Slot.blank("path"), Slot.fixed(": "), Slot.blank("err")]
  expect cut(pattern, "a: b: c", :later_blanks) == ["a", ": ", "b: c"]
  expect cut(pattern, "a: b: c", :earlier_blanks) == ["a: b", ": ", "c"]
  expect cut(pattern, "abc", :later_blanks) is none
}

test "a character is never cut in two" {
  pattern = [Slot.blank("name"), Slot.blank("count", :integer)]
  expect cut(pattern, "é12", :later_blanks) == ["é", "12"]
  expect cut(pattern, "é12", :earlier_blanks) == ["é1", "2"]
}

table Word | text: Str {
  colon    | ":"
  one      | "1"
  quote    | "\""
  accent   | "é"
}

type Part = word(Word) | anything | integer | quoted
type Parts = List<Part> where it.size <= 4
type Words = List<Word> where it.size <= 6

fn Part.slot(self) -> Slot {
  match self {
    :word(word) => Slot.fixed(word.text)
    :anything => Slot.blank("x")
    :integer => Slot.blank("n", :integer)
    :quoted => Slot.blank("q", :quoted)
  }
}

// Every way to cut the line, from the shortest first piece to the longest.
fn all_cuts(pattern: [Slot], line: Str) -> List<List<Text>> {
  var cuts = List<List<Text>>()
  if pattern.is_empty() {
    if line.is_empty() { cuts.push([]) }
    return cuts
  }

  for end in 0..=line.size {
    piece = line.slice(0, end) else continue
    if not pattern[0].shape.accepts(piece) { continue }
    for rest in all_cuts(pattern[1..], line[end..]) {
      var pieces: List<Text> = [piece]
      cuts.push(pieces + rest)
    }
  }

  cuts
}

test "the two preferences give the first and the last of all possible cuts" (
  parts: Parts,
  words: Words,
) {
  pattern = parts.map(part => part.slot())
  line = words.map(word => word.text).join("")
  cuts = all_cuts(pattern, line)
  expect cut(pattern, line, :later_blanks) == cuts.first()
  expect cut(pattern, line, :earlier_blanks) == cuts.last()
}

const scraps: List<Text> = ["", "-", "7", "\"", "\\", "true", "false", "é"]

test "whatever a blank accepts is within its reach" {
  var text = ""
  for _ in 0..4 { text.add(scraps[each(0..scraps.size)]) }
  line = "x{text}"
  for shape in [Shape.anything, Shape.integer, Shape.boolean, Shape.quoted] {
    for end in 1..=line.size {
      if not fits(shape, line, 1, end) { continue }
      expect shape.reach(line, 1) is some((first, last)) and first <= end <= last
      expect shape.longest_at_end(line.bytes[..end]) >= end - 1
    }
  }
}
