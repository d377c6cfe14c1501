// Function literals, and functions that are used as values.
import ./service { chains, package, report_of }

const failing = `
  func a() error { return errors.New("x") }
  func b() error { return errors.New("x") }

  `

fn chains_of(declarations: Str) -> List<Text> { chains(package(failing + declarations), "F: x") }

test "a literal is named as in a Go stack trace" {
  expect chains_of(`
    func F() error {
      _ = func() {}
      return fmt.Errorf("F: %w", func() error { return a() }())
    }
    `)
    == ["F! F>F.func2 F.func2>a a!"]
}

test "a function is followed through a variable, a field, a map and a result" {
  expect chains_of(`func F() error { f := b; f = a; return fmt.Errorf("F: %w", f()) }`)
    == ["F! F>a a!"]
  expect chains_of(`
    type T struct{ run func() error }
    var t = T{run: a}
    func F() error { return fmt.Errorf("F: %w", t.run()) }
    `)
    == ["F! F>a a!"]

  expect chains_of(`
    var commands = map[string]func() error{"a": a, "b": b}
    func F() error { return fmt.Errorf("F: %w", commands["a"]()) }
    `)
    == ["F! F>a a!", "F! F>b b!"]

  expect chains_of(`
    func pick() func() error { return b }
    func F() error { return fmt.Errorf("F: %w", pick()()) }
    `)
    == ["F! F>b b!"]
}

test "a library may return the error of its callback, or one of its own" {
  expect chains_of(`func F() error { return fmt.Errorf("F: %w", os.Walk(".", a)) }`)
    == ["F! F>a a!", "F! F<os.Walk(…) | error=x"]
}

test "a literal sees the variables around it" {
  expect chains_of(`
    func F() { err := a(); _ = func() error { return fmt.Errorf("F: %w", err) } }
    `)
    == ["F.func1! F>a a!"]
}

test "a literal that's an argument sets a variable during that call" {
  start = `func F(once sync.Once) (err error) { once.Do(func() { err = a() }); `
  expect chains_of(start + `return fmt.Errorf("F: %w", err) }`) == ["F! F.func1>a a!"]
  expect chains_of(start + `err = b(); return fmt.Errorf("F: %w", err) }`) == ["F! F>b b!"]
}

test "a literal that's kept may set a variable later" {
  expect chains_of(`
    func F() (err error) { set := func() { err = a() }; err = nil; set(); return fmt.Errorf("F: %w", err) }
    `)
    == ["F! F.func1>a a!"]
}

test "a function that returns itself doesn't hang the builder" {
  expect chains_of(`
    type State func() (State, error)
    func start() (State, error) { return start, a() }
    func F() (err error) {
      for state := State(start); err == nil; { state, err = state() }
      return fmt.Errorf("F: %w", err)
    }
    `)
    == ["F! F>start start>a a!"]
}

test "a parameter holds what's passed through a function value, and anything if a library has that" {
  start = `
    var last error
    func keep(err error) { last = err }
    func F() error { f := keep; f(a()); return fmt.Errorf("F: %w", last) }

    `

  expect chains_of(start) == ["F! F~p.last F>a a!"]
  expect chains_of(start + `func init() { os.OnError(keep) }`)
    == ["F! F~p.last F>a a!", "F! F~p.last keep<err | error=x"]
}

test "a literal is read, whatever kind of library function it's passed to" {
  call =
    each("os.Retry", "s.retry", "s.own", "s.retries[0]", "local", "global", "s.get()", "s.mu.Do")
  literal = `func() error { return fmt.Errorf("try: %w", a()) }`
  grammar = package("""
    type Own os.Retrier
    type S struct \{ retry os.Retrier; own Own; retries []os.Retrier; mu sync.Once }
    var global os.Retrier
    func (S) get() os.Retrier \{ return nil }
    func a() error \{ return errors.New("a") }
    func F(s S, local os.Retrier) \{ {call}(func() \{ {call}({literal}) }) }
    """)

  expect chains(grammar, "try: a") == ["F.func1.func1! F.func1.func1>a a!"]
}

test "a hook that's registered in one call may set a variable in another" {
  file = `
    package p
    import ("errors"; "fmt")
    type Server struct{ hooks []func() }
    func (s *Server) OnStop(f func()) { s.hooks = append(s.hooks, f) }
    func (s *Server) Stop() { for _, f := range s.hooks { f() } }
    func start(port int) error { if port < 1 { return errors.New("bad port") }; return nil }
    func flush() error { return errors.New("disk full") }
    func Run(s *Server, port int) (err error) {
      s.OnStop(func() { err = flush() })
      if err = start(port); err != nil { return err }
      s.Stop()
      return fmt.Errorf("stop: %w", err)
    }
    `

  expect report_of(file, "stop: disk full") == `
    One chain fits this line.

    Chain 1: p.Run → p.Run.func1 → p.flush
    Fixed text: 15 of 15 bytes
      #1  p.go:12  p.Run writes "stop: {#2}"
      #2  p.go:9   p.Run.func1 calls p.flush
      #3  p.go:7   p.flush writes "disk full"
    Likely origin: p.flush at p.go:7

    `
}

// What a function may do with f, and whether f can then run after it has returned.
const uses_of_a_literal: List<(Text, Bool)> = [
  (`saved = f`, true),
  (`s.hook = f`, true),
  (`s.hooks = append(s.hooks, f)`, true),
  (`*s = Server{hook: f}`, true),
  (`byName["x"] = f`, true),
  (`m := byName; m["x"] = f`, true),
  (`p := &saved; *p = f`, true),
  (`queue <- f`, true),
  (`boxed = f`, true),
  (`saved = Hook(f).Run`, true),
  (`g := f; saved = g`, true),
  (`saved = func() { f() }`, true),
  (`saved = func() { func() { f() }() }`, true),
  (`saved = same(f)`, true),
  (`go f()`, true),
  (`go call(f)`, true),
  (`go func() { f() }()`, true),
  (`keep(f)`, true),
  (`keepAll(nil, f)`, true),
  (`keepAny(f)`, true),
  (`Keeper(s).Keep(f)`, true),
  (`(*Server).Keep(s, f)`, true),
  (`g := keep; g(f)`, true),
  (`s.register(f)`, true),
  (`return f`, true),
  (`result = f; return`, true),
  (`return func() { f() }`, true),
  (`f()`, false),
  (`defer f()`, false),
  (`if f != nil { f() }`, false),
  (`g := f; g()`, false),
  (`func() { f() }()`, false),
  (`defer func() { f() }()`, false),
  (`g := func() { f() }; g()`, false),
  (`for _, g := range []func(){f} { g() }`, false),
  (`fs := []func(){f}; for i := range fs { fs[i]() }`, false),
  (`_ = f`, false),
  (`Hook(f).Run()`, false),
  (`same(f)()`, false),
  (`call(f)`, false),
  (`call(func() { f() })`, false),
  (`callAll(nil, f)`, false),
  (`g := call; g(f)`, false),
  (`again(f)`, false),
  (`new(sync.Once).Do(f)`, false),
]

const keepers = `
  type Hook func()
  func (h Hook) Run() { h() }
  type Keeper interface{ Keep(func()) }
  type Server struct{ hook func(); hooks []func(); register func(func()) }
  func (s *Server) Keep(f func()) { s.hook = f }
  func newServer(register func(func())) *Server { return &Server{register: register} }
  var s, byName, queue = newServer(keep), map[string]func(){}, make(chan func())
  var saved func()
  var boxed any
  func keep(f func()) { saved = f }
  func keepAll(fs ...func()) { for _, f := range fs { saved = f } }
  func keepAny[T any](f T) { boxed = f }
  func same(f func()) func() { return f }
  func call(f func()) { f() }
  func callAll(fs ...func()) { for _, f := range fs { f() } }
  func again(f func()) { if os.Done() { f() } else { again(f) } }

  `

test "a literal may set a variable after a call, just if the callee stores or returns it" {
  (use, runs_later) = uses_of_a_literal[each(0..uses_of_a_literal.size)]
  found = chains_of(
    keepers + """
      func use(f func()) (result func()) \{ {use}; return nil }
      func F() (err error) \{
        use(func() \{ err = a() })
        {each("err = nil", `if err != nil { return err }`)}
        return fmt.Errorf("F: %w", err)
      }
      """
  )

  expect (use, found) == (use, if runs_later { ["F! F.func1>a a!"] } else { [] })
}
