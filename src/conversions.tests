// Errors of the service's own types that are converted from a library's values.
import ./grammar { Grammar }
import ./service { chains, grammar_of_files, report_of, reported }

test "an error that's converted from fmt.Sprintf's result has its own text in front" {
  file = `
    package p
    import "fmt"
    type FormatError string
    func (e FormatError) Error() string { return "bad format: " + string(e) }
    func parse(n int) error { return FormatError(fmt.Sprintf("length %d", n)) }
    func Run(n int) error { return fmt.Errorf("load: %w", parse(n)) }
    `

  expect report_of(file, "load: bad format: length 7") == `
    One chain fits this line.

    Chain 1: p.Run → p.parse
    Fixed text: 25 of 26 bytes
      #1  p.go:6  p.Run writes "load: {#2}"
      #2  p.go:6  p.Run calls p.parse
      #3  p.go:5  p.parse writes "bad format: length {n}"
                    n = "7"
    Likely origin: p.parse at p.go:5

    `

  expect chains(grammar_of_files([("p.go", file)]), "load: length 7") == []
}

test "an error that's converted from a library's number has its method's text" {
  file = `
    package p
    import ("fmt"; "net/http")
    type StatusError int
    func (e StatusError) Error() string { return fmt.Sprintf("status %d", e) }
    func fetch(r *http.Response) error { return ERROR }
    func Run(r *http.Response) error { return fmt.Errorf("sync: %w", fetch(r)) }
    const ErrGone = StatusError(http.StatusGone)
    `.replace("ERROR", each("StatusError(r.StatusCode)", "ErrGone"))

  expect report_of(file, "sync: status 503") == `
    One chain fits this line.

    Chain 1: p.Run → p.fetch
    Fixed text: 13 of 16 bytes
      #1  p.go:6  p.Run writes "sync: {#2}"
      #2  p.go:6  p.Run calls p.fetch
      #3  p.go:5  p.fetch writes "status {e}"
                    e = "503"
    Likely origin: p.fetch at p.go:5

    `
}

// A service in which F wraps the error of `get`, which has this body. E has this shape.
fn converting(shape: Str, body: Str, declarations: Str = "") -> Grammar {
  file = """
    package p
    import ("errors"; "fmt"; "x/lib")
    type E {shape}
    func (E) Error() string \{ return "own" }
    func (e E) Wrap() error \{ return fmt.Errorf("%w", e) }
    func get(x lib.T) error \{ {body} }
    func F() error \{ return fmt.Errorf("F: %w", get(lib.X)) }
    {declarations}
    """

  grammar_of_files([("p.go", file)])
}

// The error is made in the service, and prints what its method does and nothing else.
fn expect_own_text(grammar: Grammar) {
  expect reported(grammar, "F: own", "Fixed text: ") == "6 of 6 bytes"
  expect chains(grammar, "F: own") is [only] and not only.contains("<")
  expect chains(grammar, "F: other") == []
}

test "a converted error has its type's text and no other, whatever its shape and its use" {
  shape = each("string", "int", "[]error", "[]string", "func() error", "struct\{ N int }", "lib.T")
  operand = each("x", "lib.F(1).N", `fmt.Sprint("other")`)
  use = each(
    `return $`,
    `return ($)`,
    `e := $; return &e`,
    `return $.Wrap()`,
    `return fmt.Errorf("%v", $)`,
    `return errors.New($.Error())`,
    `var e E; if errors.As($, &e) { return e }; return nil`,
  )

  expect_own_text(converting(shape, use.replace("$", "E({operand})")))
}

test "so has one that's declared with a library's value" {
  (body, declarations) = each(
    (`return ErrX`, `const ErrX = E(lib.X)`),
    (`return ErrX`, `const ErrX E = lib.X`),
    (`return ErrX`, `const ErrY, ErrX = E(lib.Y), E(lib.X)`),
    (`return ErrX`, `const ( ErrY = E(lib.Y + iota); ErrX )`),
    (`return ErrX`, `const ( ErrY = E(lib.Y); ErrX = ErrY )`),
    (`return ErrX`, `var ErrX = E(lib.X)`),
    (`return ErrX`, `var ErrX E = lib.X`),
    (`const err = E(lib.X); return err`, ""),
    (`return (*E)(&x)`, ""),
    (`var e E = lib.X; return e`, ""),
    (`var e E = code; return e`, `const code = lib.X`),
    (`return pass(lib.X)`, `func pass(e E) error { return e }`),
  )

  expect_own_text(converting(each("int", "string"), body, declarations))
}

test "the known text of a string that's converted is fixed text" {
  text = each(
    `E(fmt.Sprintf("no %s", x))`,
    `E("no " + x.Name)`,
    `E(fmt.Sprint("no ", x))`,
    `func() error { s := fmt.Sprintf("no %v", x); return E(s) }()`,
  )

  grammar = grammar_of_files([
    (
      "p.go",
      `
        package p
        import ("fmt"; "x/lib")
        type E string
        func (e E) Error() string { return "bad: " + string(e) }
        func F(x lib.T) error { return fmt.Errorf("F: %w", TEXT) }
        `.replace("TEXT", text),
    ),
  ])

  expect reported(grammar, "F: bad: no 7", "Fixed text: ") == "11 of 12 bytes"
  expect chains(grammar, each("F: no 7", "F: bad: 7")) == []
}

test "a library's error that's only asserted or put in an interface isn't made here" {
  body = each(`return error(lib.F())`, `return lib.F().(E)`)
  expect chains(converting("int", body), "F: other") == ["F! F>get get<lib.F() | error=other"]
}
