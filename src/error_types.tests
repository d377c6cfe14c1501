// The service's own types that have an Error method.
import ./grammar { Grammar }
import ./service { chains, package, reported }

const query_error = `
  type QueryError struct { Table string; Code int; Err error }
  func (e *QueryError) Error() string {
    if e.Err == nil { return e.Table }
    return fmt.Sprintf("query %s (%d): ", e.Table, e.Code) + e.Err.Error()
  }
  func a() error { return errors.New("a") }
  func b() error { return errors.New("b") }

  `

test "each literal has its own fields" {
  grammar = package(
    query_error + `
      func Users() error { return &QueryError{Table: "users", Err: a()} }
      func Any(table string) (int, error) { e := QueryError{table, 1, b()}; return 0, &e }
      `
  )

  expect chains(grammar, "query users (7): a") == ["Users! Users>a a! | e.Table=users e.Code=7"]
  expect chains(grammar, "query users (7): b") == ["Any! Any>b b! | e.Table=users e.Code=7"]
  expect chains(grammar, "query carts (7): a") == []
}

test "a constructor is a helper" {
  grammar = package(
    query_error + `
      func newError(table string, err error) *QueryError { return &QueryError{Table: table, Err: err} }
      func Users() error { return newError("users", a()) }
      func Carts() error { return newError("carts", nil) }
      `
  )

  expect chains(grammar, "query users (0): a")
    == ["Users>newError newError! Users>a a! | e.Table=users e.Code=0"]
  expect chains(grammar, "carts") == ["Carts>newError newError! | e.Table=carts"]
}

test "a field may be set after the literal" {
  grammar = package(
    query_error + `
      func F(t string) error { e := &QueryError{Table: "users"}; e.Table = t; e.Err = b(); return e }
      `
  )

  expect chains(grammar, "query carts (0): b") == ["F! F~Err F>b b! | e.Table=carts e.Code=0"]
}

test "an error that's decoded has a blank for each field" {
  grammar = package(query_error + `func F() error { var e QueryError; fmt.Scan(&e); return &e }`)
  expect chains(grammar, "query t (1): x")
    == ["F! QueryError.Error<Err | e.Table=t e.Code=1 error=x"]
}

test "an error type may be a string or a number" {
  grammar = package(`
    type Text string
    func (t Text) Error() string { return "text: " + string(t) }
    const ErrFull = Text("full")
    func Full() error { return ErrFull }
    func Named(name string) (int, error) { return 0, Text("no " + name) }
    type Code int
    func (c Code) Error() string { return fmt.Sprintf("code %d", int(c)) }
    func Busy() error { return Code(7) }
    `)

  expect chains(grammar, "text: full") == ["Full! | string(t)=full"]
  expect chains(grammar, "text: no x") == ["Named! | name=x"]
  expect chains(grammar, "code 7") == ["Busy! | int(c)=7"]
}

test "a type that embeds an error has that error's text" {
  grammar = package(
    query_error + `
      type retryable struct{ error }
      func F() error { return fmt.Errorf("F: %w", retryable{a()}) }
      `
  )

  expect chains(grammar, "F: a") == ["F! F>a a!"] and chains(grammar, "F: b") == []
}

test "a function that only gets an error of such a type isn't said to write it" {
  (parameter, error, name) = each(
    ("e *QueryError", "e", "e"),
    ("x any", "x.(*QueryError)", "x"),
    ("ch chan *QueryError", "<-ch", "ch"),
  )

  grammar = package(query_error + "func F({parameter}) error \{ return {error} }")
  expect chains(grammar, "query t (1): x").first()
    == "F<{name} QueryError.Error<Err | e.Table=t e.Code=1 error=x"
}

test "a constant, a conversion and new make an error" {
  grammar = package(`
    type Code int
    func (c Code) Error() string { return fmt.Sprintf("code %d", int(c)) }
    const Busy Code = 7
    func A() error { return Busy }
    func B(n int) error { return Code(n) }
    func C() error { return new(Code) }
    `)

  expect chains(grammar, "code 7") == ["A! | int(c)=7", "B! | int(c)=7", "C! | int(c)=7"]
}

test "a constant error has its text, if its Error method returns just that" {
  grammar = package(`
    type Text string
    func (t Text) Error() string { return string(t) }
    const ErrClosed, ErrFull = Text("closed"), Text("full")
    func Read() error { return ErrClosed }
    func Write() error { return ErrFull }
    `)

  expect chains(grammar, "full") == ["Write! | string(t)=full"]
}

// The ways that an Error method may hand back a string, here called TEXT.
const returns: List<Text> = [
  `return TEXT`,
  `return (TEXT)`,
  `return "" + TEXT`,
  `return fmt.Sprintf("%s", TEXT)`,
  `text := TEXT; return text`,
  `var text = TEXT; return text`,
  `text, _ := TEXT, 1; return text`,
  `result = TEXT; return`,
  `result += TEXT; return`,
]

test "an error has only the text that it's made with, however its method is written" {
  (shape, text, made) =
    each(("string", "string(e)", `E("full")`), (`struct{ text string }`, "e.text", `E{"full"}`))

  grammar = package("""
    type E {shape}
    func (e E) Error() (result string) \{ {returns[each(0..returns.size)].replace("TEXT", text)} }
    func F() error \{ return fmt.Errorf("F: %w", {made}) }
    """)

  expect reported(grammar, "F: full", "Fixed text: ") == "7 of 7 bytes"
  expect chains(grammar, "F: closed") == []
}

test "a field that isn't a constant is a blank, even if the method may add to it" {
  grammar = package(`
    type E struct { Msg string; Err error }
    func (e *E) Error() string { msg := e.Msg; if e.Err != nil { msg += ": " + e.Err.Error() }; return msg }
    func find(id string) (int, error) { return 0, &E{Msg: id} }
    func Get() error { _, err := find("u7"); return fmt.Errorf("get: %w", err) }
    `)

  expect chains(grammar, "get: u7") == ["Get! Get>find find! | msg=u7"]
}

// Ways to build a text from TEXT and an error ERR, with what each prints for "id" and "cause".
const builders: List<(Text, List<Text>)> = [
  (`s := TEXT; if p { s += ": " + ERR.Error() }`, ["id", "id: cause"]),
  (`s := TEXT; if p { s = fmt.Sprintf("%s (%v)", s, ERR) }`, ["id", "id (cause)"]),
  (`s := TEXT; if p { s = ERR.Error() }`, ["id", "cause"]),
  (`s := TEXT; if p { s = "none" }`, ["id", "none"]),
  (`s := "none"; if p { s = TEXT }; s += "!"`, ["id!", "none!"]),
  (`s := TEXT; for p { s += "; " + ERR.Error() }`, ["id", "id; cause", "id; cause; cause"]),
  (`s := TEXT; if p { s += ": " + ERR.Error() }; if p { s += "!" }`, ["id!", "id: cause!"]),
]

test "all that a text may be built into has a chain, which follows the errors in it" {
  (code, texts) = builders[each(0..builders.size)]
  method = code.replace("TEXT", "e.text").replace("ERR", "e.err")
  inline = code.replace("TEXT", "id").replace("ERR", "cause()")
  make = each(`return E{"id", cause()}`, `return E{id, cause()}`, "{inline}; return errors.New(s)")
  grammar = package("""
    var p bool
    type E struct \{ text string; err error }
    func (e E) Error() string \{ {method}; return s }
    func cause() error \{ return errors.New("cause") }
    func get(id string) error \{ if p \{ return nil }; {make} }
    func F() error \{ return fmt.Errorf("F: %w", get(os.Name)) }
    """)

  for text in texts {
    best = chains(grammar, "F: {text}").first() else "none"
    expect best.starts_with("F! F>get get!") and best.count("cause!") == text.count("cause")
  }
}

test "a list of errors has its own text, and not an element's" {
  grammar = package(`
    type List []error
    func (l List) Error() string { return fmt.Sprintf("%d problems, first: %v", len(l), l[0]) }
    func a() error { return errors.New("a") }
    func check() error { var l List; l = append(l, a()); return l }
    func F() error { return fmt.Errorf("F: %w", check()) }
    `)

  expect chains(grammar, "F: 2 problems, first: a") == ["F! F>check check! check>a a! | len(l)=2"]
  expect chains(grammar, "F: a") == []
}

test "an error type may hold itself" {
  grammar = package(`
    type Tree map[string]Tree
    func (Tree) Error() string { return "invalid" }
    func F() error { t := Tree{}; t["a"] = Tree{"b": nil}; return t }
    `)

  expect chains(grammar, "invalid") == ["F!"]
}

test "an error whose method is from an embedded field isn't lost" {
  grammar = package(`
    type base struct{}
    func (base) Error() string { return "denied" }
    type Own struct{ base; id int }
    type Lent struct{ *os.PathError }
    func own() error { return Own{id: 1} }
    func lent() error { return Lent{} }
    func F() error { return fmt.Errorf("F: %w", own()) }
    func G() error { return fmt.Errorf("G: %w", lent()) }
    `)

  expect chains(grammar, "F: denied") == ["F! F>own own!"]
  expect chains(grammar, "G: x") == ["G! G>lent lent<Lent\{} | error=x"]
}

// Each shape that a type E can have, with the ways to leave one in e.
const shapes: List<(Text, List<Text>)> = [
  (
    `[]error`,
    [
      `e := E{a()}`,
      `var e E; e = append(e, a())`,
      `e := make(E, 1); e[0] = a()`,
      `e := E([]error{a()})`,
      `var e E = []error{a()}`,
      `var e E = list()`,
      `e := E{a(), a()}[1:]`,
      `e := make(E, 1); copy(e, list())`,
      `e := append(E(nil), list()...)`,
      `var e E; func(p *E) { *p = append(*p, a()) }(&e)`,
    ],
  ),
  (
    `map[int]error`,
    [
      `e := E{0: a()}`,
      `e := E{}; e[0] = a()`,
      `e := make(E); e[0] = a()`,
      `e := E{}; func(m map[int]error) { m[0] = a() }(e)`,
    ],
  ),
  (`[1]error`, [`e := E{a()}`, `var e E; e[0] = a()`]),
  (`[]string`, [`e := E{"a"}`, `var e E; e = append(e, "a")`]),
  (`map[int][]error`, [`e := E{}; e[0] = append(e[0], a())`]),
  (`[]E`, [`e := E{E{}}`, `var e E; e = append(e, E{})`]),
  (`chan error`, [`e := make(E, 1); e <- a()`]),
  (`func() error`, [`e := E(a)`, `var e E = a`]),
  (`struct{ errs []error }`, [`e := E{list()}`, `var e E`, `e := new(E)`]),
  (`int`, [`e := E(1)`, `var e E = 1`, `var e E`]),
]

// A service in which `get` makes an e, and then runs `rest`.
fn making(shape: Str, make: Str, rest: Str) -> Grammar {
  package("""
    type E {shape}
    func (E) Error() string \{ return "own" }
    func a() error \{ return errors.New("a") }
    func list() []error \{ return []error\{a()} }
    func get() error \{ {make}; {rest} }
    func F() error \{ return fmt.Errorf("F: %w", get()) }
    """)
}

test "an error of any shape has its type's text, and no other" {
  (shape, makes) = shapes[each(0..shapes.size)]
  use = each(`return e`, `return fmt.Errorf("%v", e)`, `return errors.New(e.Error())`)
  grammar = making(shape, makes[each(0..makes.size)], use)
  expect reported(grammar, "F: own", "Fixed text: ") == "6 of 6 bytes"
  expect chains(grammar, "F: a") == []
}

test "what's put in an error that's a collection comes out again" {
  (shape, makes) = shapes[each(0..3)]
  use = each(
    `return e[0]`,
    `for _, err := range e { return err }; return nil`,
    "return ({shape})(e)[0]",
    "return func(all {shape}) error \{ return all[0] }(e)",
  )

  grammar = making(shape, makes[each(0..makes.size)], use)
  expect reported(grammar, "F: a", "Likely origin: ") == "p.a at p.go:4"
  expect chains(grammar, "F: own") == []
}

test "a list of errors that starts as nil may be filled through its address" {
  start = each(
    "var e E = nil",
    "e := E(nil)",
    "e := E\{}; e = nil",
    "var e E; if e != nil \{ return nil }",
  )
  grammar = making(
    `[]error; func (e *E) Add(err error) { *e = append(*e, err) }`,
    start,
    each(`e.Add(a()); return e`, `(*E).Add(&e, a()); return e`),
  )

  expect chains(grammar, "F: own") == ["F! F>get get!"]
}

test "text that may be added to a field is fixed text, and makes no second chain" {
  (code, texts) = builders[each(0..builders.size)]
  grammar = package("""
    var p bool
    type E struct \{ text string }
    func (e E) Error() string \{ {code.replace("TEXT", "e.text").replace("ERR.Error()", `"cause"`).replace("ERR", "7")}; return s }
    func F(id string) (int, error) \{ return 0, E\{id} }
    """)

  line = texts[1].replace("(cause)", "(7)")
  expect chains(grammar, line).size == 1
}
