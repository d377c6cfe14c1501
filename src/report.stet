// Words a Decoding for the person who pasted the line.
import ./decoding { Decoding, Listed }
import ./explanation { Explanation }
import ./log_line { Logged }
import ./source { Site }
import ./trace { Entry, Part, Trace }

// With --log, the report begins with what was read from the line.
pub fn report(decoding: Decoding, logged: Logged? = none) -> Text {
  var lines = logged.map(whole => heading(whole)) else []
  lines.push(summary(decoding.chains.map(chain => chain.found.fixed_size()), decoding.left_out))
  if decoding.better_end is some(end) {
    lines.push(
      "The line may begin with a logger's text. Try again with just this end of it, of "
        + "which {end.fixed_size().with_noun("byte is", "bytes are")} fixed text:"
    )
    lines.push("  {escaped(end.line, "")}")
  }

  for index, chain in decoding.chains {
    Listed { found, trace, is_at_caller, .. } = chain
    mark = if is_at_caller { " (at the line's caller)" } else { "" }
    lines.push("")
    lines.push("Chain {index + 1}: {trace.functions().join(" → ")}{mark}")
    lines.push("Fixed text: {found.fixed_size()} of {decoding.line_size} bytes")
    lines.append(step_lines(trace, found))
    lines.push("Likely origin: {origin(trace)}")
  }

  lines.join("\n") + "\n"
}

fn heading(logged: Logged) -> List<Text> {
  var lines = List<Text>()
  if logged.message != "" { lines.push("Message: {quoted(logged.message)}") }
  if logged.error is some(error) { lines.push("Error: {quoted(error.text)}") }
  lines.push("")
  lines
}

// `all` has the fixed text of each chain that's shown.
fn summary(all: [Int], left_out: Int?) -> Text {
  best = all.first() else return "No chain fits this line."
  if all.size == 1 and left_out is none { return "One chain fits this line." }

  count = if left_out is not none {
    "More than {all.size.with_noun("chain fits", "chains fit")} this line, and --top shows more."
  } else {
    "{all.size} chains fit this line."
  }

  tied = all.count(size => size == best)
  tie = if left_out == best {
    " Some that aren't shown match as much as the first."
  } else if tied > 1 {
    " The first {tied} match equally much."
  } else {
    ""
  }

  "{count}\nThose that match more fixed text come first.{tie}"
}

fn step_lines(trace: Trace, found: Explanation) -> List<Text> {
  other_pieces = found.other_pieces()
  number_width = "#{trace.entries.size}".size
  place_width = trace.entries.map(entry => place(entry.step.site).char_count()).max() else 0
  indent = " ".repeat(number_width + place_width + 8)

  var lines = List<Text>()
  for index, entry in trace.entries {
    number = "#{index + 1}".pad_end(number_width)
    site = entry.step.site
    lines.push(
      "  {number}  {place(site).pad_end(place_width)}  {site.function} {action(entry, found)}"
    )
    for part in entry.parts {
      :piece(at) = part else continue
      name = found.slots[at].name else continue
      lines.push("{indent}{escaped(name, "")} = {quoted(found.pieces[at])}")
      if other_pieces is some(other) and other[at] != found.pieces[at] {
        lines.push("{indent}  or perhaps {quoted(other[at])}")
      }
    }
  }

  lines
}

fn action(entry: Entry, found: Explanation) -> Text {
  match entry.step.action {
    :writes => "writes {template(entry.parts, found)}"
    :logs => logs(entry.parts, found)
    :calls(callee) => "calls {callee}"
    :uses(name) if entry.parts is [:piece(_)] =>
      "uses {name}, which is {template(entry.parts, found)}"
    :uses(name) => "uses {name}"
    :reads(name) => "reads {escaped(name, "")}"
    :receives(name) => "gets an error from {escaped(name, "")}"
  }
}

fn logs(parts: [Part], found: Explanation) -> Text {
  boundary = found.boundary() else return "logs {template(parts, found)}"
  at = parts.find(:piece(boundary)) else panic("the logging call has the boundary")
  error = template(parts[at + 1..], found)
  is_bare = parts.size == at + 2 and error.starts_with("\"\{")
  "logs {template(parts[..at], found)} with {if is_bare { error[1..error.size - 1] } else { error }}"
}

// A step's text, with a blank's name or a wrapped step's number in braces.
fn template(parts: [Part], found: Explanation) -> Text {
  words = parts.map(part => match part {
    :entry(index) => "\{#{index + 1}}"
    :piece(at) if found.slots[at].name is some(name) => "\{{escaped(name, "\\}")}}"
    :piece(at) => escaped(found.pieces[at], "\\\"\{")
  })

  "\"{words.join("")}\""
}

fn origin(trace: Trace) -> Text {
  steps = trace.path_to_origin().map(index => trace.entries[index].step)
  step = steps[steps.size - 1]
  here = whereabouts(step.site)
  match step.action {
    :receives(name) | :uses(name) => "{escaped(name, "")}, in {here}"
    _ if step.is_in_helper and steps.last_where(each => not each.is_in_helper) is some(caller) => {
      "{here}, for {whereabouts(caller.site)}"
    }
    else => here
  }
}

fn whereabouts(site: Site) -> Text { "{site.function} at {place(site)}" }

fn place(site: Site) -> Text { "{escaped(site.file, "")}:{site.line}" }

// A value as a Go string, which is a raw one if that saves escaping its quotes or backslashes.
fn quoted(text: Str) -> Text {
  inside = escaped(text, "\\\"")
  is_clearer_raw = inside != text and escaped(text, "`") == text
  if is_clearer_raw { "`{text}`" } else { "\"{inside}\"" }
}

// A pasted line may hold anything, so what a terminal would act on is escaped as in Go. Each of the
// `special` characters gets a backslash too.
fn escaped(text: Str, special: Str) -> Text {
  var out = ""
  for char in text.chars {
    match char {
      '\n' => out.add("\\n")
      '\t' => out.add("\\t")
      _ if char.is_unsafe_to_print() and Int(char) <= 0xffff => out.add("\\u{Int(char).hex(4)}")
      _ if char.is_unsafe_to_print() => out.add("\\U{Int(char).hex(8)}")
      _ if special.char_list().has(char) => out.add("\\{char}")
      else => out.push_char(char)
    }
  }

  out
}
