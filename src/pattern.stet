// A pattern is the fixed text and the blanks of one whole message, in order. This module cuts a
// line into one piece for each of them.

// What one part of a message can print.
pub type Shape =
  | exactly(Text)  // text that's fixed in the source
  | anything
  | integer
  | boolean
  | quoted          // a string as %q prints it
  | boundary(Size)  // no text, at just this offset, where a log's message ends and its error begins

// `name` is the Go expression that's printed here. A format's own text has none.
pub data Slot { name: Text?, shape: Shape }

pub fn Slot.fixed(take text: Text) -> Slot { Slot { name: none, shape: :exactly(text) } }

pub fn Slot.blank(take name: Text, take shape: Shape = :anything) -> Slot { Slot { name, shape } }

pub fn Shape.accepts(self, text: Str) -> Bool {
  claim if self is :exactly(fixed) { result == (text == fixed) }

  match self {
    :exactly(fixed) => text == fixed
    :anything => true
    :integer => is_integer(text)
    :boolean => text == "true" or text == "false"
    :quoted => quoted_size(text.bytes) == text.size
    :boundary(_) => text == ""
  }
}

fn is_integer(text: Str) -> Bool {
  digits = text.trim_prefix("-")
  not digits.is_empty() and digits.bytes.all(byte => byte.is_digit())
}

// The size of the quoted string that a text begins with.
fn quoted_size(text: [u8]) -> Int? {
  if not text.starts_with("\"") { return none }
  var at = 1
  while at < text.size and text[at] != '"' {
    at += if text[at] == '\\' { 2 } else { 1 }
  }

  if at < text.size { at + 1 } else { none }
}

const decimal = ascii_set("0123456789")

// The first and the last offset at which a piece that starts at `from` might end. A long line has
// too many ends to try them all for each start.
pub fn Shape.reach(self, line: Str, from: Int) -> (Int, Int)? {
  rest = try line.slice(from, line.size)
  match self {
    :exactly(text) => (from + text.size, from + text.size)
    :anything => (from, line.size)
    :integer =>
      (from + 1, line.bytes.skip(from + if rest.starts_with("-") { 1 } else { 0 }, decimal))
    :boolean => (from + "true".size, from + "false".size)
    :quoted => quoted_size(rest.bytes).map(size => (from + size, from + size))
    :boundary(offset) => if from == offset { (from, from) } else { none }
  }
}

// The most bytes that a piece at the end of a text might have.
pub fn Shape.longest_at_end(self, text: [u8]) -> Int {
  before: Int? = match self {
    :exactly(fixed) => return min(fixed.size, text.size)
    :anything => none
    :integer => text.find_last_where(byte => not byte.is_digit())
    :boolean => return min("false".size, text.size)
    :quoted if text.ends_with("\"") => last_bare_quote(text[..text.size - 1])
    :quoted | :boundary(_) => return 0
  }

  text.size - (before else 0)
}

// One with no backslash in front of it can't be inside a quoted string.
fn last_bare_quote(text: [u8]) -> Int? {
  for at in reverse 0..text.size {
    if text[at] == '"' and not text[..at].ends_with("\\") { return at }
  }

  none
}

// How many of a piece's bytes count as fixed text.
pub fn Shape.fixed_size(self) -> Size {
  if self is :exactly(text) { text.size } else { 0 }
}

// Which blanks get the text that either of two could hold.
pub type Preference = later_blanks | earlier_blanks

pub spec fn joined(pieces: [Text]) -> [u8] { pieces.flat_map(piece => piece.bytes) }

// Cuts the line into a piece for each slot. Returns none if the pattern doesn't fit it.
pub fn cut(pattern: [Slot], line: Str, preference: Preference) -> List<Text>? {
  claim if result is some(pieces) { joined(pieces) == line.bytes }
  claim if result is some(pieces) {
    pieces.size == pattern.size
      and every i in 0..pieces.size { pattern[i].shape.accepts(pieces[i]) }
  }

  ends = possible_ends(pattern, line)
  var pieces = List<Text>(), at = 0
  for index, slot in pattern {
    invariant 0 <= at <= line.size and joined(pieces) == line.bytes[..at]
    invariant pieces.size == index and every i in 0..index { pattern[i].shape.accepts(pieces[i]) }

    near = within_reach(ends[index], slot.shape, line, at)
    end = try match preference {
      :later_blanks => near.first_where(end => fits(slot.shape, line, at, end))
      :earlier_blanks => near.last_where(end => fits(slot.shape, line, at, end))
    }

    pieces.push(line[at..end])
    at = end
  }

  if at == line.size { pieces } else { none }
}

pub fn fits(shape: Shape, line: Str, from: Int, to: Int) -> Bool {
  line.slice(from, to) is some(text) and shape.accepts(text)
}

// Those of the sorted ends that a piece which starts at `from` might have.
fn within_reach(ends: [Int], shape: Shape, line: Str, from: Int) -> [Int] {
  (first, last) = shape.reach(line, from) else return ends[..0]
  later = ends[ends.partition_point(end => end < first)..]
  later[..later.partition_point(end => end <= last)]
}

// For each slot, the offsets at which it can end with the later slots fitting the rest of the line.
fn possible_ends(pattern: [Slot], line: Str) -> List<List<Int>> {
  var all_ends = List<List<Int>>()
  var ends: List<Int> = [line.size]
  for index, slot in reverse pattern {
    var starts = List<Int>()
    if slot.shape is :exactly(text) {
      for end in ends {
        if fits(slot.shape, line, end - text.size, end) { starts.push(end - text.size) }
      }
    } else {
      before: Str = if pattern.get(index - 1)?.shape is some(:exactly(text)) { text } else { "" }
      for start in 0..=line.size {
        if line.bytes[..start].ends_with(before)
            and within_reach(ends, slot.shape, line, start)
              .any(end => fits(slot.shape, line, start, end)) {
          starts.push(start)
        }
      }
    }

    all_ends.push(replace(edit ends, starts))
  }

  all_ends.reverse()
  all_ends
}
