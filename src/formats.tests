import ./service { chains, package }

fn outline(format: Str) -> Text {
  var progress = Progress {}
  parse(format, edit progress)
    .map(directive => match directive {
      :text(text) => text
      :verb(verb) => "<{verb.modifiers}{verb.letter} {verb.argument else -1}>"
    })
    .join("")
}

expect outline("a %s: %w") == "a <s 0>: <w 1>"
expect outline("100%% é%") == "100% é%!(NOVERB)"
expect outline("%-8.2f %+v") == "<-8.2f 0> <+v 1>"
expect outline("%*d %.*s") == "<*d 1> <.*s 3>"
expect outline("%[2]d %s %[1]q") == "<d 1> <s 2> <q 0>"
expect outline("%[3]*.[2]*[1]f") == "<*.*f 0>"
expect outline("%[0]d %[x]d %[99999999999999999999]d") == "<d -1> <d -1> <d -1>"

test "no format makes the parser panic" (format: Text) { _ = outline("%{format}") }

test "a wrapped error is followed through each caller" {
  grammar = package(`
    func Checkout(cart string) error { return fmt.Errorf("checkout %s: %w", cart, place(1)) }
    func place(id int) error { return reserve(id) }
    func reserve(id int) error {
      if _, err := os.Open("x"); err != nil { return fmt.Errorf("item %d: %v", id, err) }
      return nil
    }
    `)

  expect chains(grammar, "checkout c1: item 7: denied") == [
    "Checkout! Checkout>place place>reserve reserve! reserve<os.Open(…) | cart=c1 id=7 error=denied",
  ]
}

test "a blank only holds what its type can print" {
  grammar = package(`
    type Level int
    func (Level) String() string { return "high" }
    func A(n int, ok bool, s string) error { return fmt.Errorf("%v %t %q", n, ok, s) }
    func B(level Level, n int) error { return fmt.Errorf("level %v (%3d)", level, n) }
    `)

  expect chains(grammar, `-1 true "a b"`) == [`A! | n=-1 ok=true s="a b"`]
  expect chains(grammar, each(`x true "a"`, `1 yes "a"`, `1 true a`)) == []
  expect chains(grammar, "level high (  7)") == ["B! | level=high n=  7"]
}

test "a format may be built from parts, and a string from Sprintf" {
  grammar = package(`
    func A(op string) error { return fmt.Errorf(op+" 100%%: %w", errors.New("x")) }
    func B(n int) error { msg := fmt.Sprintf("row %d", n); return fmt.Errorf("%s!", msg) }
    func C() error { const op = "db.C"; return fmt.Errorf("%s failed", op) }
    `)

  expect chains(grammar, "copy 100%: x") == ["A! A! | op=copy"]
  expect chains(grammar, "row 3!") == ["B! | n=3"]
  expect chains(grammar, "db.C failed") == ["C! | op=db.C"] and chains(grammar, "x failed") == []
}

test "what fmt prints for a mistake is explained too" {
  grammar = package(`
    func a() error { return nil }
    func Unchecked() error { err := a(); return fmt.Errorf("u: %w", err) }
    func Checked() error { if err := a(); err != nil { return fmt.Errorf("c: %v", err) }; return nil }
    func Few() error { return fmt.Errorf("few %d") }
    func Many() error { return fmt.Errorf("many", 1) }
    `)

  expect chains(grammar, "u: %!w(<nil>)") == ["Unchecked! | err=%!w(<nil>)"]
  expect chains(grammar, "c: <nil>") == []
  expect chains(grammar, "few %!d(MISSING)") == ["Few!"]
  expect chains(grammar, "many%!(EXTRA int=1)") == ["Many! | unused arguments=int=1"]
}

test "a constant that's printed with %q or %d only fits its own text" {
  grammar = package(`
    func missing(field string) error { return fmt.Errorf("missing %q", field) }
    func Name() error { return missing("name") }
    func Mail() error { return missing("mail") }
    const short, long = 10, 20
    func Short() error { return fmt.Errorf("over %d", short) }
    func Long() error { return fmt.Errorf("over %d", long) }
    `)

  expect chains(grammar, `missing "mail"`) == [`Mail>missing missing! | field="mail"`]
  expect chains(grammar, "over 20") == ["Long! | long=20"]
}

test "the service's own error is followed under %v, whatever its variable is called" {
  grammar = package(`
    var NotFound = errors.New("not found")
    func db() error { return errors.New("db down") }
    func F() error { return fmt.Errorf("F: %v", NotFound) }
    func G() error { _, cerr := os.Getwd(); cerr = db(); return fmt.Errorf("G: %v", cerr) }
    `)

  expect chains(grammar, "F: not found") == ["F! F=NotFound NotFound!"]
  expect chains(grammar, "G: db down") == ["G! G>db db!"]
}

test "an error that's read from a field or a package variable may be nil" {
  grammar = package(`
    type Job struct{ err error }
    var last error
    func (j *Job) fail() { j.err = errors.New("x"); last = j.err }
    func F(j *Job) error { err := j.err; return fmt.Errorf("F: %w", err) }
    func G() error { return fmt.Errorf("G: %w", last) }
    `)

  expect chains(grammar, "F: %!w(<nil>)") == ["F! | err=%!w(<nil>)"]
  expect chains(grammar, "G: %!w(<nil>)") == ["G! | last=%!w(<nil>)"]
}

test "a format that isn't one constant still has its text" {
  grammar = package(`
    func a() error { return errors.New("a") }
    func F(p bool) error { f := "read: %w"; if p { f = "write: %w" }; return fmt.Errorf(f, a()) }
    func G(n int) error { return fmt.Errorf(fmt.Sprintf("row %d", n)) }
    func H() error { return fmt.Errorf("H: " + a().Error()) }
    func I() error { return errors.New(fmt.Sprint("I: ", a())) }
    `)

  expect chains(grammar, "write: a") == ["F! F>a a!"]
  expect chains(grammar, "row 3") == ["G! | n=3"]
  expect chains(grammar, "H: a") == ["H! H>a a!"]
  expect chains(grammar, "I: a") == ["I! I>a a!"]
}
