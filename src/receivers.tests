// Methods whose receiver is a function, a collection or an error.
import ./service { chains, package, report_of }

test "a function type's method is followed through an interface" {
  file = `
    package p
    import ("errors"; "fmt")
    type Handler interface{ Handle() error }
    type HandlerFunc func() error
    func (f HandlerFunc) Handle() error { return f() }
    func save() error { return errors.New("disk full") }
    func other() error { return errors.New("no route") }
    func Serve() error {
      var h Handler = HandlerFunc(save)
      return fmt.Errorf("serve: %w", h.Handle())
    }
    `

  expect report_of(file, "serve: disk full") == `
    One chain fits this line.

    Chain 1: p.Serve → p.HandlerFunc.Handle → p.save
    Fixed text: 16 of 16 bytes
      #1  p.go:10  p.Serve writes "serve: {#2}"
      #2  p.go:10  p.Serve calls p.HandlerFunc.Handle
      #3  p.go:5   p.HandlerFunc.Handle calls p.save
      #4  p.go:6   p.save writes "disk full"
    Likely origin: p.save at p.go:6

    `

  expect report_of(file, "serve: timeout") == "No chain fits this line.\n"
}

test "a named slice's method runs the functions in it" {
  file = `
    package p
    import ("errors"; "fmt")
    type Checks []func() error
    func (c Checks) Run() error {
      for _, f := range c {
        if err := f(); err != nil { return fmt.Errorf("check: %w", err) }
      }
      return nil
    }
    func ping() error { return errors.New("db down") }
    func Health() error { return fmt.Errorf("health: %w", Checks{ping}.Run()) }
    `

  expect report_of(file, "health: check: db down") == `
    One chain fits this line.

    Chain 1: p.Health → p.Checks.Run → p.ping
    Fixed text: 22 of 22 bytes
      #1  p.go:11  p.Health writes "health: {#2}"
      #2  p.go:11  p.Health calls p.Checks.Run
      #3  p.go:6   p.Checks.Run writes "check: {#4}"
      #4  p.go:6   p.Checks.Run calls p.ping
      #5  p.go:10  p.ping writes "db down"
    Likely origin: p.ping at p.go:10

    `
}

const checks = `
  type Checks []func() error
  func (c Checks) Run() error { for _, f := range c { return fmt.Errorf("check: %w", f()) }; return nil }
  func a() error { return errors.New("a") }
  func b() error { return errors.New("b") }
  func B() error { return fmt.Errorf("B: %w", Checks{b}.Run()) }

  `

test "each call of a method has its own receiver" {
  call = each(`Checks{a}.Run()`, `Checks.Run(Checks{a})`, `(Checks{a}.Run)()`)
  grammar = package(checks + "func A() error \{ return fmt.Errorf(\"A: %w\", {call}) }")
  expect chains(grammar, "A: check: a") == ["A! A>Checks.Run Checks.Run! Checks.Run>a a!"]
  expect chains(grammar, each("A: check: b", "B: check: a")) == []
}

test "a chain starts at the method, and not at a caller that only supplies the receiver" {
  expect chains(package(checks), "check: b") == ["Checks.Run! Checks.Run>b b!"]
}

test "an error's own method passes it on, and doesn't write it" {
  grammar = package(`
    type Fault struct{ Code int }
    func (f *Fault) Error() string { return fmt.Sprintf("fault %d", f.Code) }
    func (f *Fault) Fatal() error { return fmt.Errorf("fatal: %w", f) }
    func F() error { return (&Fault{1}).Fatal() }
    `)

  expect chains(grammar, "fatal: fault 1") == ["Fault.Fatal! F! | f.Code=1"]
}

const handlers = `
  type Handler interface{ Handle() error }
  type Func func() error
  func (f Func) Handle() error { return f() }
  func a() error { return errors.New("a") }
  func b() error { return errors.New("b") }
  func log(next Handler) Handler {
    return Func(func() error { return fmt.Errorf("log: %w", next.Handle()) })
  }
  func auth(next Handler) Handler {
    return Func(func() error { return fmt.Errorf("auth: %w", next.Handle()) })
  }

  `

test "each layer of middleware is in the chain, in its order" {
  grammar =
    package(handlers + `func F() error { return fmt.Errorf("F: %w", log(auth(Func(a))).Handle()) }`)
  expect chains(grammar, "F: log: auth: a") == [
    "F! F>Func.Handle Func.Handle>log.func1 log.func1! log.func1>Func.Handle "
      + "Func.Handle>auth.func1 auth.func1! auth.func1>Func.Handle Func.Handle>a a!",
  ]

  expect chains(grammar, each("F: auth: log: a", "F: log: a", "F: a", "F: log: auth: b")) == []
  expect chains(grammar, "auth: a") == ["auth.func1! auth.func1>Func.Handle Func.Handle>a a!"]
}

test "a function keeps its type, by whatever way it gets into an interface" {
  way = each(
    `h = Func(a)`,
    `h, _ = map[int]Handler{0: Func(a)}[0]`,
    `for _, h = range []Func{a} {}`,
    `h = struct{ Handler }{Func(a)}.Handler`,
    `type Outer struct{ Func }; h = Outer{a}`,
    `h = interface{ Handler }(Func(a))`,
  )

  grammar = package(
    handlers
      + "func F() error \{ var h Handler; {way}; return fmt.Errorf(\"F: %w\", h.Handle()) }"
      + `; func G() error { return log(Func(b)).Handle() }`
  )

  expect chains(grammar, "F: a") == ["F! F>Func.Handle Func.Handle>a a!"]
  expect chains(grammar, "F: b") == []
}

test "an interface that can't be followed may hold any function that's put in one" {
  grammar = package(
    handlers + `
      func F(h Handler) error { return fmt.Errorf("F: %w", h.Handle()) }
      func main() { os.Serve(Func(a)); _ = Func(b).Handle() }
      `
  )

  expect chains(grammar, "F: a") == ["F! F>Func.Handle Func.Handle>a a!"]
  expect chains(grammar, "F: b") == []
}

test "middleware that's on several routes has one chain for its own error" {
  grammar = package(
    handlers + `
      func wrap(op string, err error) error { return fmt.Errorf("%s: %w", op, err) }
      func deny(next Handler) Handler {
        return Func(func() error {
          if next == nil { return errors.New("denied") }
          return wrap("deny", next.Handle())
        })
      }
      var routes = map[string]Handler{"a": deny(Func(a)), "b": deny(Func(b))}
      func F(path string) error { return fmt.Errorf("F: %w", routes[path].Handle()) }
      `
  )

  expect chains(grammar, "F: denied") == ["F! F>Func.Handle Func.Handle>deny.func1 deny.func1!"]
  expect chains(grammar, each("F: deny: a", "deny: b")).size == 1
}

test "middleware that's applied from a list has the handler that it's given" {
  grammar = package(
    handlers + `
      func F() error {
        var h Handler = Func(a)
        for _, middleware := range []func(Handler) Handler{auth, log} { h = middleware(h) }
        return fmt.Errorf("F: %w", h.Handle())
      }
      func G() error { return Func(b).Handle() }
      `
  )

  expect chains(grammar, each("F: log: auth: a", "log: auth: a", "auth: a")).size == 1
  expect chains(grammar, each("F: log: auth: b", "auth: b")) == []
}

test "a state function is followed through every state that comes after it" {
  grammar = package(`
    type State func() (State, error)
    func first() (State, error) { return second, nil }
    func second() (State, error) { return third, nil }
    func third() (State, error) { return nil, errors.New("x") }
    func (s State) Run() (err error) { for s != nil { s, err = s() }; return err }
    func F() error { return fmt.Errorf("F: %w", State(first).Run()) }
    `)

  expect chains(grammar, "F: x") == ["F! F>State.Run State.Run>third third!"]
}
