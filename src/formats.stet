// Reads the format strings of Go's fmt package, and says what each verb can print.
import scan
import ./pattern { Shape }
import ./source { Kind }

pub type Directive = text(Text) | verb(Verb)

pub data Verb {
  letter: Char,
  argument: Size?,  // none if its index is bad
  modifiers: Text,  // its flags, width and precision
}

// How far a format has got through its arguments. It may be read in parts, as in `op + ": %w"`.
pub data Progress { next_argument: Size = 0, has_indexes: Bool = false }

const flags = ascii_set("+-# 0")
const digits = ascii_set("0123456789")

pub fn parse(format: Str, edit progress: Progress) -> List<Directive> {
  var directives = List<Directive>(), text = ""
  var input = scan.new(format)
  loop {
    text.add(input.eat_until('%'))
    if not input.eat("%") { break }
    match parse_verb(edit input, edit progress) {
      :text(printed) => text.add(printed)
      :verb(verb) => {
        if not text.is_empty() { directives.push(:text(replace(edit text, ""))) }
        directives.push(:verb(verb))
      }
    }
  }

  if not text.is_empty() { directives.push(:text(text)) }
  directives
}

// Reads what follows a %.
fn parse_verb(edit input: scan.Scanner, edit progress: Progress) -> Directive {
  var modifiers: Text = input.eat_while(flags)
  var is_good = parse_index(edit input, edit progress)
  modifiers.add(parse_number(edit input, edit progress))
  if input.eat(".") {
    is_good = parse_index(edit input, edit progress) and is_good
    modifiers.add(".{parse_number(edit input, edit progress)}")
  }

  is_good = parse_index(edit input, edit progress) and is_good
  letter = input.next() else return :text("%!(NOVERB)")
  if letter == '%' { return :text("%") }
  if not is_good { return :verb(Verb { letter, argument: none, modifiers }) }

  progress.next_argument += 1
  :verb(Verb { letter, argument: progress.next_argument - 1, modifiers })
}

// Reads a width or a precision. A * takes it from the next argument.
fn parse_number(edit input: scan.Scanner, edit progress: Progress) -> Text {
  if not input.eat("*") { return input.eat_while(digits) }
  progress.next_argument += 1
  "*"
}

// Reads an index such as [2], if there's one. Returns false if it's bad.
fn parse_index(edit input: scan.Scanner, edit progress: Progress) -> Bool {
  if not input.eat("[") { return true }
  progress.has_indexes = true
  number = input.eat_until(']').parse_digits(10)
  if not input.eat("]") { return false }

  // Go gives up on any number that's over a million.
  index = number else return false
  if not 1 <= index <= 1_000_000 { return false }
  progress.next_argument = index - 1
  true
}

// Whether the verb prints the argument's own text, with nothing changed.
pub fn Verb.prints_as_is(self, kind: Kind) -> Bool {
  has_no_effect = @modifiers == "" or @modifiers == "+"
  match kind {
    :error | :unknown => has_no_effect and @letter is 's' | 'v' | 'w'
    :text => has_no_effect and @letter is 's' | 'v'
    :integer | :boolean | :other => false
  }
}

// What the verb can print. `constant` is the argument's text, if it has only one.
pub fn Verb.shape(self, kind: Kind, constant: Str?) -> Shape {
  shape: Shape = if @modifiers == "" { plain_shape(@letter, kind) } else { :anything }
  text = constant else return shape
  match shape {
    :integer | :boolean => :exactly(text)

    // It takes Go's tables to say which other characters %q escapes.
    :quoted if text.bytes.all(byte => byte is ' '..='~') => {
      :exactly("\"" + text.replace(`\`, `\\`).replace(`"`, `\"`) + "\"")
    }
    else => shape
  }
}

table plain_shape(letter: Char, kind: Kind) -> Shape {
  'd' or 'v' | :integer => :integer
  't' or 'v' | :boolean => :boolean
  'q'        | :text    => :quoted
  _          | _        => :anything
}

// What the verb prints for a nil error.
pub fn Verb.nil_text(self) -> Text {
  if @letter == 'v' { "<nil>" } else { "%!{@letter}(<nil>)" }
}

// What the verb prints if there's no argument for it.
pub fn Verb.missing_text(self, progress: Progress) -> Text {
  "%!{@letter}({if progress.has_indexes { "BADINDEX" } else { "MISSING" }})"
}
