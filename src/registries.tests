// Collections that are filled in one place, and read in another.
import ./service { chains, package, report_of }

test "a handler is followed through a slice in a map" {
  file = `
    package p
    import ("errors"; "fmt")
    type Bus struct{ hs map[string][]func() error }
    func (b *Bus) On(k string, f func() error) { b.hs[k] = append(b.hs[k], f) }
    func (b *Bus) Fire(k string) error {
      for _, h := range b.hs[k] {
        if err := h(); err != nil { return fmt.Errorf("event %s: %w", k, err) }
      }
      return nil
    }
    func mail() error { return errors.New("smtp down") }
    func Setup(b *Bus) { b.On("paid", mail) }
    `

  expect report_of(file, "event paid: smtp down") == `
    One chain fits this line.

    Chain 1: p.Bus.Fire → p.mail
    Fixed text: 17 of 21 bytes
      #1  p.go:7   p.Bus.Fire writes "event {k}: {#2}"
                     k = "paid"
      #2  p.go:7   p.Bus.Fire calls p.mail
      #3  p.go:11  p.mail writes "smtp down"
    Likely origin: p.mail at p.go:11

    `
}

test "a handler is followed through a named map, whose method adds it" {
  grammar = package(`
    type Bus map[string][]func() error
    func (b Bus) On(k string, f func() error) { b[k] = append(b[k], f) }
    func (b Bus) Fire(k string) error { return fmt.Errorf("event: %w", b[k][0]()) }
    func mail() error { return errors.New("smtp down") }
    func Pay() error { b := Bus{}; b.On("paid", mail); return fmt.Errorf("pay: %w", b.Fire("paid")) }
    `)

  expect chains(grammar, "pay: event: smtp down")
    == ["Pay! Pay>Bus.Fire Bus.Fire! Bus.Fire>mail mail!"]
}

const errors = `
  type Errors []error
  func (e *Errors) Add(err error) { *e = append(*e, err) }
  func (e Errors) First() error { return e[0] }
  func put(m map[int]error, err error) { m[0] = err }
  func a() error { return errors.New("x") }
  func b() error { return errors.New("x") }
  func other() { var e Errors; e.Add(b()); put(map[int]error{}, b()) }

  `

// The functions whose errors F's body can wrap with `WRAP(`.
fn callees(body: Str) -> Text {
  code = "func F(p bool) error \{ {body.replace("WRAP(", `fmt.Errorf("F: %w", `)} }"
  found = chains(package(errors + code), "F: x")
  found.map(chain => chain.words().last() else "").sorted().join(" ")
}

expect callees(`var e Errors; e.Add(a()); return WRAP(e.First())`) == "a!"
expect callees(`m := map[int]error{}; put(m, a()); return WRAP(m[0])`) == "a!"
expect callees(`m := map[int]error{}; n := m; n[0] = a(); return WRAP(m[0])`) == "a!"
expect callees(`var e Errors; func() { e.Add(a()) }(); return WRAP(e[0])`) == "a!"

expect callees(`var e Errors; var l interface{ Add(error) } = &e; l.Add(a()); return WRAP(e[0])`)
  == "a!"

// An element, a copy and a row aren't names for the whole.
expect callees(
  `e := Errors{a()}; m := map[int]error{0: e.First(), 1: e[0]}; put(m, b()); return WRAP(e[0])`
) == "a!"

expect callees(
  `e := Errors{a()}; e.First(); c := append(Errors{}, e...); c[0] = b(); return WRAP(e[0])`
) == "a!"

expect callees(`e := Errors{a()}; t := []Errors{e, nil}; t[1] = Errors{b()}; return WRAP(e[0])`)
  == "a!"

// A collection with one name only holds what has been put in it so far.
expect callees(`e := Errors{a()}; if p { return WRAP(e[0]) }; e[0] = b(); return nil`) == "a!"

// A library may put anything in it.
expect callees(`var e Errors; fmt.Scan(&e); return WRAP(e[0])`) == "error=x"

test "a generic registry holds what's put in it, and its strings aren't taken for errors" {
  grammar = package(`
    type Registry[T any] struct{ items map[string]T }
    func (r *Registry[T]) Set(name string, item T) { r.items[name] = item }
    func (r *Registry[T]) Get(name string) T { return r.items[name] }
    var handlers Registry[func() error]
    var faults Registry[error]
    var names Registry[string]
    func mail() error { return errors.New("smtp down") }
    func init() { handlers.Set("paid", mail); faults.Set("paid", io.EOF); names.Set("paid", os.Args[0]+"!") }
    func F() error { return fmt.Errorf("F: %w", handlers.Get("paid")()) }
    func G() error { return fmt.Errorf("G: %w", faults.Get("paid")) }
    `)

  expect chains(grammar, "F: smtp down") == ["F! F>mail mail!"]
  expect chains(grammar, "G: EOF") == ["G! G>Registry.Get Registry.Get~r.items init=io.EOF"]
  expect chains(grammar, "G: x!") == []
}

test "what a helper makes from its arguments and puts in a map only goes to that caller" {
  grammar = package(`
    func a() error { return errors.New("a") }
    func b() error { return errors.New("b") }
    func fill(m map[int]error, f func() error) { m[0] = f() }
    func F() error { m := map[int]error{}; fill(m, a); return fmt.Errorf("F: %w", m[0]) }
    func G() error { m := map[int]error{}; fill(m, b); return fmt.Errorf("G: %w", m[0]) }
    `)

  expect chains(grammar, "F: a") == ["F! fill>a a!"] and chains(grammar, "F: b") == []
}

test "two collections that one helper fills don't get each other's errors" {
  (shape, put) = each(
    ("map[int]error", "c[0] = MADE"),
    ("[]error", "c[0] = MADE"),
    ("[]error", "copy(c, []error\{MADE})"),
    ("*[1]error", "c[0] = MADE"),
    ("*[]error", "*c = append(*c, MADE)"),
  )

  made = each("f()", `fmt.Errorf("%w", f())`, "func() error \{ return f() }()")
  helper = each("fill", "via", "viaTwice")
  (make, get) = if shape.starts_with("*") {
    ("&{shape[1..]}\{}", "(*c)[0]")
  } else {
    ("{shape}\{}", "c[0]")
  }

  grammar = package("""
    func a() error \{ return errors.New("a") }
    func b() error \{ return errors.New("b") }
    func fill(c {shape}, f func() error) \{ {put.replace("MADE", made)} }
    func via(c {shape}, f func() error) \{ fill(c, f) }
    func viaTwice(c {shape}, f func() error) \{ via(c, f) }
    func F() error \{ c := {make}; {helper}(c, a); return fmt.Errorf("F: %w", {get}) }
    func G() error \{ c := {make}; {helper}(c, b); return fmt.Errorf("G: %w", {get}) }
    """)

  expect chains(grammar, each("F: a", "G: b")).size == 1
  expect chains(grammar, each("F: b", "G: a")) == []
}
