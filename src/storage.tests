// Errors that are kept in package variables, fields, channels and slices.
import ./service { chains, grammar_of_files, package, reported }

const sentinels = `
  var ErrMissing = errors.New("not found")
  func User() error { return ErrMissing }
  func Order() error { return ErrMissing }
  func Cart() error { return fmt.Errorf("cart: %w", ErrMissing) }
  func Read() error { return fmt.Errorf("read: %w", io.EOF) }
  func Open() error { _, err := os.Open("x"); return fmt.Errorf("%w: %v", ErrMissing, err) }
  func Check(err error) error { if errors.Is(err, ErrMissing) { return nil }; return nil }
  `

test "each function that returns a sentinel is a chain, and one that only wraps or tests it isn't" {
  grammar = package(sentinels)
  expect chains(grammar, "not found")
    == ["User=ErrMissing ErrMissing!", "Order=ErrMissing ErrMissing!"]
  expect chains(grammar, "cart: not found") == ["Cart! Cart=ErrMissing ErrMissing!"]
  expect chains(grammar, "cart: %!w(<nil>)") == []
}

test "the standard library's sentinels have their texts" {
  grammar = package(sentinels)
  expect chains(grammar, "read: EOF") == ["Read! Read=io.EOF"] and chains(grammar, "read: x") == []
  expect reported(grammar, "read: EOF", "  #2  p.go:6  ") == `p.Read uses io.EOF, which is "EOF"`
}

test "the origin is where a sentinel was chosen, or else the error that it labels" {
  grammar = package(sentinels)
  expect reported(grammar, "cart: not found", "Likely origin: ")
    == "p.ErrMissing, in p.Cart at p.go:5"
  expect reported(grammar, "not found: denied", "Likely origin: ")
    == "os.Open(…), in p.Open at p.go:7"
}

test "an error is followed through a field, or a variable that's assigned to" {
  grammar = package(`
    type Job struct{ err, other error }
    var last error
    func (j *Job) run() { j.err = errors.New("a"); j.other = errors.New("b"); last = j.other }
    func newJob() *Job { return &Job{err: errors.New("c")} }
    func (j *Job) Err() error { return j.err }
    func (j *Job) Wait() error { return fmt.Errorf("job: %w", j.err) }
    func Last() error { return fmt.Errorf("last: %w", last) }
    `)

  expect chains(grammar, "job: a") == ["Job.Wait! Job.Wait~j.err Job.run!"]
  expect chains(grammar, "job: c") == ["Job.Wait! Job.Wait~j.err newJob!"]
  expect chains(grammar, "job: b") == []
  expect chains(grammar, "a") == ["Job.run!"]
  expect chains(grammar, "last: b") == ["Last! Last~p.last Job.run~j.other Job.run!"]
}

test "an error is followed through a struct that's copied to another type, and not back" {
  grammar = package(`
    type Wire struct{ err error }
    type Job struct{ err error }
    type Other struct{ err error }
    func a() Wire { return Wire{errors.New("a")} }
    func b() Job { return Job{errors.New("b")} }
    func c() Other { return Other{errors.New("c")} }
    func F() error { return fmt.Errorf("F: %w", Job(a()).err) }
    func G() error { return fmt.Errorf("G: %w", a().err) }
    `)

  expect chains(grammar, "F: a") == ["F! F~Job(a()).err a!"]
  expect chains(grammar, each("F: c", "G: b")) == []
}

test "a field that the service never sets is a blank" {
  grammar = package(`
    type Reply struct{ Err error }
    func F(r Reply) error { return fmt.Errorf("F: %w", r.Err) }
    `)

  expect chains(grammar, "F: x") == ["F! F~r.Err F<r.Err | error=x"]
}

test "an error is followed through a channel" {
  grammar = package(`
    func work(out chan<- error) { out <- errors.New("x") }
    func F() error { done := make(chan error); go work(done); return fmt.Errorf("F: %w", <-done) }
    `)

  expect chains(grammar, "F: x").first() == "F! F~done work!"
  expect chains(grammar, "F: y") == ["F! F<done | error=y"]
}

const helpers = `
  func a() error { return errors.New("a") }
  func b() error { return errors.New("b") }
  func send(out chan<- error, err error) { out <- err }
  func run(out chan<- error, f func() error) { out <- f() }
  func wait(in <-chan error) error { return fmt.Errorf("wait: %w", <-in) }

  `

test "channels that are passed to the same function don't get each other's errors" {
  grammar = package(
    helpers + `
      func F() error { c := make(chan error); go send(c, a()); return fmt.Errorf("F: %w", wait(c)) }
      func G() error { c := make(chan error); go send(c, b()); return fmt.Errorf("G: %w", wait(c)) }
      `
  )

  expect chains(grammar, "F: wait: a").first() == "F! F>wait wait! wait~in F>a a!"
  expect chains(grammar, "F: wait: b") == ["F! F>wait wait! wait<in | error=b"]
  expect chains(grammar, "wait: b").first() == "wait! wait~in G>b b!"
}

test "what a function makes from its arguments and sends only goes to that caller" {
  grammar = package(
    helpers + `
      func F() error { c := make(chan error); go run(c, a); return fmt.Errorf("F: %w", <-c) }
      func G() error { c := make(chan error); go run(c, b); return fmt.Errorf("G: %w", <-c) }
      `
  )

  expect chains(grammar, "F: a").first() == "F! F~c run>a a!"
  expect chains(grammar, "F: b") == ["F! F<c | error=b"]
}

test "an error that's sent by several calls, or a recursive one, and returned as it is has one chain" {
  grammar = package(`
    func work(out chan<- error, in chan error) { out <- errors.New("x"); go work(out, in) }
    func start(out chan<- error) { go work(out, nil) }
    func F() error { c := make(chan error); go work(c, nil); start(c); return <-c }
    func G() error { c := make(chan error); go work(c, nil); start(c); return fmt.Errorf("G: %w", <-c) }
    `)

  expect chains(grammar, "x") == ["work!"]
  expect chains(grammar, "G: x") == ["G! G~c work!", "G! G<c | error=x"]
}

test "an error is followed through a slice or a map" {
  grammar = package(`
    func F() error {
      errs := []error{errors.New("a")}
      errs = append(errs, errors.New("b"))
      byID := map[int]error{}
      for i, err := range errs[1:] { byID[i] = err }
      return fmt.Errorf("F: %w", byID[0])
    }
    `)

  expect chains(grammar, each("F: a", "F: b")) == ["F! F!"] and chains(grammar, "F: c") == []
}

test "an error that's stored through a kept pointer, or by maps.Copy, isn't lost" {
  grammar = grammar_of_files([
    (
      "p.go",
      `
        package p
        import ("errors"; "fmt"; "maps")
        type Tx struct{ err *error }
        func (t Tx) end() { *t.err = errors.New("x") }
        func run() (err error) { t := Tx{&err}; defer t.end(); return nil }
        func F() error { return fmt.Errorf("F: %w", run()) }
        func set(p *error) { *p = errors.New("x") }
        func G() error { errs := make([]error, 1); set(&errs[0]); return fmt.Errorf("G: %w", errs[0]) }
        func H() error {
          m := map[int]error{}
          maps.Copy(m, map[int]error{0: errors.New("x")})
          return fmt.Errorf("H: %w", m[0])
        }
        `,
    ),
  ])

  expect chains(grammar, "F: x") == ["F! F>run run<err | error=x"]
  expect chains(grammar, "G: x") == ["G! G<errs[0] | error=x"]
  expect chains(grammar, "H: x") == ["H! H!"]
}

test "a place whose address has been taken may hold any error from then on" {
  (declaration, place) = each(
    ("var e error", "e"),
    ("_, e := os.Getwd()", "e"),
    ("var e struct\{ err error }", "e.err"),
    ("e := make([]error, 1)", "e[0]"),
    ("var e [1][1]error", "e[0][0]"),
    ("e := struct\{ errs []error }\{}", "e.errs[0]"),
    ("", "global"),
  )

  keep = each(
    "p := &PLACE",
    "p := struct\{ p *error }\{&PLACE}.p",
    "var p *error; func() \{ p = &PLACE }()",
    "p := keep(&PLACE)",
    "p := pass(&PLACE)",
  )

  between = each("", "PLACE = a()", "if PLACE != nil \{ return nil }")
  grammar = package(
    """
      var global error
      func keep(p *error) *error \{ return p }
      func pass(p *error) *error \{ return keep(p) }
      func a() error \{ return errors.New("a") }
      func F() error \{
        {declaration}
        {keep}
        {between}
        *p = errors.New("x")
        return fmt.Errorf("F: %w", PLACE)
      }
      """.replace("PLACE", place)
  )

  expect chains(grammar, "F: x").size > 0
}

test "a function that keeps a pointer in a literal only adds a blank if it stores there" {
  (use, count) = each((`*p = errors.New("x")`, 1), (`if p != nil { fmt.Println(*p) }`, 0))
  run = each("defer track(&err)()", "done := track(&err); defer done()")
  grammar = package("""
    func track(p *error) func() \{ return func() \{ {use} } }
    func run() (err error) \{ {run}; return errors.New("a") }
    func F() error \{ return fmt.Errorf("F: %w", run()) }
    """)

  expect chains(grammar, "F: x").size == count
}
