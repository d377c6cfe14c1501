// Errors whose text the service itself assigns, once they've been made.
import ./grammar { Grammar }
import ./service { chains, grammar_of_files, package, report_of, reported }

test "an assignment elsewhere leaves each error the text that it's made with" {
  file = `
    package p
    import "fmt"
    type E struct{ Msg string }
    func (e *E) Error() string { return e.Msg }
    func find() error { return &E{Msg: "no such user"} }
    func charge() error { return &E{Msg: "quota exceeded"} }
    func Translate(e *E, s string) { e.Msg = s }
    func order(known bool) error { if !known { return find() }; return charge() }
    func Run(known bool) error { return fmt.Errorf("order: %w", order(known)) }
    `

  expect report_of(file, "order: quota exceeded") == `
    2 chains fit this line.
    Those that match more fixed text come first.

    Chain 1: p.Run → p.order → p.charge
    Fixed text: 21 of 21 bytes
      #1  p.go:9  p.Run writes "order: {#2}"
      #2  p.go:9  p.Run calls p.order
      #3  p.go:8  p.order calls p.charge
      #4  p.go:6  p.charge writes "{e.Msg}"
                    e.Msg = "quota exceeded"
    Likely origin: p.charge at p.go:6

    Chain 2: p.Run → p.order → p.find
    Fixed text: 7 of 21 bytes
      #1  p.go:9  p.Run writes "order: {#2}"
      #2  p.go:9  p.Run calls p.order
      #3  p.go:8  p.order calls p.find
      #4  p.go:5  p.find writes "{e.Msg}"
                    e.Msg = "quota exceeded"
    Likely origin: p.find at p.go:5

    `

  expect reported(grammar_of_files([("p.go", file)]), "quota exceeded", "Chain 1: ") == "p.charge"
}

test "a constructor may assign its caller's text" {
  file = `
    package p
    type E struct{ Msg string }
    func (e *E) Error() string { return e.Msg }
    func newE(m string) error { e := new(E); e.Msg = m; return e }
    func find() error { return newE("no such user") }
    func charge() error { return newE("quota exceeded") }
    `

  expect report_of(file, "quota exceeded") == `
    One chain fits this line.

    Chain 1: p.charge → p.newE
    Fixed text: 14 of 14 bytes
      #1  p.go:6  p.charge calls p.newE
      #2  p.go:4  p.newE writes "{e.Msg}"
                    e.Msg = "quota exceeded"
    Likely origin: p.newE at p.go:4, for p.charge at p.go:6

    `
}

// A service in which F wraps the errors of `first` and `second`. Each has this body, with its own
// name for TEXT. E's Error method has the other body.
fn two_makers(body: Str, method: Str = "return e.Msg", declarations: Str = "") -> Grammar {
  makers = ["first", "second"].map(name => {
    "func {name}(s string, other *E) error \{ if p \{ return nil }; {body.replace("TEXT", name)} }"
  })

  package("""
    var p bool
    var kept struct\{ err *E }
    type E struct\{ Msg string; N int; Inner *E }
    func (e *E) Error() (text string) \{ {method} }
    type Embedding struct\{ E }
    type Holding struct\{ Cause E }
    func (h *Holding) Error() string \{ return h.Cause.Error() }
    func F(s string) error \{ err := first(s, nil); if p \{ err = second(s, nil) }; if err == nil \{ return nil }; return fmt.Errorf("F: %w", err) }
    {makers.join("\n")}
    {declarations}
    """)
}

// The function that wrote a text comes first, with all of it fixed. Either may have any other.
fn expect_own_text_or_blank(grammar: Grammar, printed: Str = "TEXT") {
  for name in ["first", "second"] {
    line = "F: {printed.replace("TEXT", name)}"
    expect reported(grammar, line, "Fixed text: ") == "{line.size} of {line.size} bytes"
    expect reported(grammar, line, "Chain 1: ") == "p.F → p.{name}"
    expect count_through_f(grammar, line) == 2
  }

  expect count_through_f(grammar, "F: {printed.replace("TEXT", "third")}") == 2
}

// A maker's own chain may fit too, with F's text in its blank.
fn count_through_f(grammar: Grammar, line: Str) -> Int {
  chains(grammar, line).count(chain => chain.starts_with("F! "))
}

test "an error keeps its first text, however its field is assigned and printed" {
  assignment = each(
    `func set(e *E, s string) { e.Msg = s }`,
    `func set(e *E) { e.Msg = "hidden" }`,
    `func (e *E) Add(s string) { e.Msg += s }`,
    `func set(all []E) { all[0].N, all[0].Msg = 1, "hidden" }`,
    `func set(e *E) { fmt.Scan(&e.Msg) }`,
    `func set(e *Embedding) { e.Msg = "hidden" }`,
  )

  (method, printed) = each(
    (`return e.Msg`, "TEXT"),
    (`return "api: " + e.Msg`, "api: TEXT"),
    (`text = e.Msg; return`, "TEXT"),
    (`return fmt.Sprintf("%v!", e.Msg)`, "TEXT!"),
    (`return fmt.Sprintf("%q", e.Msg)`, `"TEXT"`),
    (`return fmt.Sprintf(e.Msg)`, "TEXT"),
  )

  body = each(`return &E{Msg: "TEXT"}`, `return &Embedding{E{Msg: "TEXT"}}`)
  expect_own_text_or_blank(two_makers(body, method, assignment), printed)
}

test "a format keeps its text, though the field that it's in is assigned" {
  grammar = two_makers(
    `return &E{Msg: "TEXT %v"}`,
    each(`return fmt.Sprintf(e.Msg, "!")`, `return fmt.Sprintf("" + e.Msg, "!")`),
    `func set(e *E, s string) { e.Msg = s }`,
  )

  expect_own_text_or_blank(grammar, "TEXT !")
}

test "known text that an error's maker assigns to it is fixed text" {
  make = each(`e := new(E)`, `var e E`, `e := &E{}`, `e := E{Msg: "none"}`, `e := &E{Msg: s}`)
  assign = each(
    `e.Msg = "TEXT"`,
    `if p { e.Msg = "TEXT" } else { e.Msg = s }`,
    `for p { e.N, e.Msg = 1, "TEXT" }`,
    `text := "TEXT"; (e).Msg = text`,
    `func() { e.Msg = "TEXT" }()`,
  )

  error = if make.contains("new") or make.contains("&") { "e" } else { "&e" }
  (method, printed) = each((`return e.Msg`, "TEXT"), (`return fmt.Sprintf("%q", e.Msg)`, `"TEXT"`))
  expect_own_text_or_blank(two_makers("{make}; {assign}; return {error}", method), printed)
}

test "the maker may assign it under another name, inside another error, or in pieces" {
  (body, printed) = each(
    (`e := new(E); same := e; (*same).Msg = "TEXT"; return e`, "TEXT"),
    (`e := new(E); var err error = e; err.(*E).Msg = "TEXT"; return err`, "TEXT"),
    (`all := []*E{{}}; all[0].Msg = "TEXT"; return all[0]`, "TEXT"),
    (`e := new(E); kept.err = e; kept.err.Msg = "TEXT"; return e`, "TEXT"),
    (`e := new(Embedding); e.Msg = "TEXT"; return e`, "TEXT"),
    (`e := new(Embedding); e.E.Msg = "TEXT"; return e`, "TEXT"),
    (`e := &Embedding{}; e.Msg = "TEXT"; return e`, "TEXT"),
    (`e := &Holding{}; e.Cause.Msg = "TEXT"; return e`, "TEXT"),
    (`e := new(E); e.Msg = fmt.Sprintf("%s failed", "TEXT"); return e`, "TEXT failed"),
    (`e := &E{Msg: "TEXT"}; e.Msg += " failed"; return e`, "TEXT failed"),
    (`e := new(E); e.Msg = "TEXT"; e.Msg = "(" + e.Msg + ")"; return e`, "(TEXT)"),
  )

  expect_own_text_or_blank(two_makers(body), printed)
}

test "text that's assigned to one error isn't fixed text in another" {
  body = each(
    `other.Msg = "TEXT"; return &E{}`,
    `e, f := new(E), new(E); f.Msg = "TEXT"; return e`,
    `e := &E{Inner: &E{}}; e.Inner.Msg = "TEXT"; return e`,
    `e := &E{}; outer := &E{Inner: e}; outer.Msg = "TEXT"; return e`,
    `e := new(E); e = &E{}; old := e; e = new(E); old.Msg = "TEXT"; return e`,
  )

  expect reported(two_makers(body), "F: first", "Fixed text: ") == "3 of 8 bytes"
}
