// Errors that errors.As picks out of others.
import ./service { chains, grammar_of_files, package, report_of }

test "a picked error comes from the function that made it" {
  file = `
    package p
    import ("errors"; "fmt")
    type APIError struct{ Code int }
    func (e *APIError) Error() string { return fmt.Sprintf("status %d", e.Code) }
    func send(n int) error { return &APIError{n} }
    func probe(n int) error { return &APIError{n} }
    func Pay(n int) error {
      var e *APIError
      if errors.As(send(n), &e) { return fmt.Errorf("declined: %w", e) }
      return nil
    }
    `

  expect report_of(file, "declined: status 402") == `
    One chain fits this line.

    Chain 1: p.Pay → p.send
    Fixed text: 17 of 20 bytes
      #1  p.go:9  p.Pay writes "declined: {#2}"
      #2  p.go:9  p.Pay calls p.send
      #3  p.go:5  p.send writes "status {e.Code}"
                    e.Code = "402"
    Likely origin: p.send at p.go:5

    `
}

test "a function whose wrapping is looked through is a call, without its text" {
  file = `
    package p
    import ("errors"; "fmt")
    type APIError struct{ Code int }
    func (e *APIError) Error() string { return fmt.Sprintf("status %d", e.Code) }
    func send(n int) error { return &APIError{n} }
    func charge(n int) error { return fmt.Errorf("charge: %w", send(n)) }
    func Pay(n int) error {
      var e *APIError
      if errors.As(charge(n), &e) { return fmt.Errorf("declined: %w", e) }
      return nil
    }
    `

  expect report_of(file, "declined: status 402") == `
    One chain fits this line.

    Chain 1: p.Pay → p.charge → p.send
    Fixed text: 17 of 20 bytes
      #1  p.go:9  p.Pay writes "declined: {#2}"
      #2  p.go:9  p.Pay calls p.charge
      #3  p.go:6  p.charge calls p.send
      #4  p.go:5  p.send writes "status {e.Code}"
                    e.Code = "402"
    Likely origin: p.send at p.go:5

    `
}

const faults = `
  type Fault struct{ Code int }
  func (f Fault) Error() string { return fmt.Sprintf("fault %d", f.Code) }
  func (f Fault) Timeout() bool { return true }
  func value() error { return Fault{1} }
  func pointer() error { return &Fault{2} }
  func address() error { f := Fault{3}; return &f }
  func plain() error { return fmt.Errorf("fault %d", 4) }
  func as(err error, target any) bool { return errors.As(err, target) }
  func all() error { return fmt.Errorf("all: %w, %w, %w, %w", value(), pointer(), address(), plain()) }

  `

// The functions that write the fault which F's body wraps with `WRAP`.
fn writers(body: Str) -> Text {
  code = "func F() error \{ {body.replace("WRAP", `fmt.Errorf("F: %w", e)`)}; return nil }"
  found = chains(package(faults + code), "F: fault 0")
  found.map(chain => chain.cut_last('!').0.words().last() else "").sorted().join(" ")
}

expect writers(`var e Fault; if errors.As(all(), &e) { return WRAP }`) == "value"
expect writers(`var e Fault; if as(all(), &e) { return WRAP }`) == "value"
expect writers(`var e *Fault; if errors.As(all(), &e) { return WRAP }`) == "address pointer"
expect writers(`if e, ok := errors.AsType[Fault](all()); ok { return WRAP }`) == "value"

expect writers(`var p *Fault; if errors.As(all(), &p) { e := *p; return WRAP }`)
  == "address pointer"

expect writers(`var s struct{ e Fault }; errors.As(all(), &s.e); e := s.e; return WRAP`) == "value"

expect writers(`var e interface{ error; Timeout() bool }; errors.As(all(), &e); return WRAP`)
  == "address pointer value"

// A library's type may be an interface, unless it's a pointer.
expect writers(`var e os.Timeouter; if errors.As(all(), &e) { return WRAP }`)
  == "address pointer value"

expect writers(`var e *os.PathError; if errors.As(all(), &e) { return WRAP }`) == ""

// The target only keeps its old value where nothing was found.
expect writers(`e := &Fault{}; if !errors.As(pointer(), &e) { return nil }; return WRAP`)
  == "pointer"

expect writers(`var e Fault; if ok := errors.As(value(), &e); ok { return WRAP }`) == "value"
expect writers(`var e Fault; switch { case errors.As(value(), &e): return WRAP }`) == "value"
expect writers(`var e Fault; if !errors.As(value(), &e) { return WRAP }`) == "F"
expect writers(`var e Fault; errors.As(value(), &e); return WRAP`) == "F value"

expect writers(`var e Fault; ok := errors.As(value(), &e); ok = !ok; if ok { return WRAP }`)
  == "F value"

const picker = `
  type Op struct{ Name string; Err error }
  func (o *Op) Error() string { return o.Name }
  func (o *Op) Unwrap() error { return o.Err }
  func F() error { var e *Op; if errors.As(get(), &e) { return fmt.Errorf("F: %w", e) }; return nil }
  func a() error { return &Op{"a", nil} }

  `

test "only the outermost error of the type is picked" {
  grammar = package(picker + `func get() error { return &Op{"outer", a()} }`)
  expect chains(grammar, "F: outer") == ["F! F>get get! | o.Name=outer"]
  expect chains(grammar, "F: a") == []
}

test "an error is picked through a helper's format" {
  grammar = package(
    picker + `
      func wrap(format string, args ...any) error { return fmt.Errorf(format, args...) }
      func get() error { return wrap("get %v: %w", &Op{"b", nil}, a()) }
      `
  )

  expect chains(grammar, "F: a") == ["F! F>get get>wrap get>a a! | o.Name=a"]
  expect chains(grammar, "F: b") == []
}

test "an error is picked from a sentinel" {
  get = `func get() error { return ErrA }; var ErrA = fmt.Errorf("w: %w", a())`
  expect chains(package(picker + get), "F: a") == ["F! F>get get=ErrA ErrA>a a! | o.Name=a"]
}

test "an error is picked from a list that unwraps to its elements" {
  grammar = package(
    picker + `
      type List []error
      func (List) Error() string { return "list" }
      func (l List) Unwrap() []error { return l }
      func get() error { return List{a()} }
      `
  )

  expect chains(grammar, "F: a") == ["F! F>get get>a a! | o.Name=a"]
}

test "pkg/errors' wrapping is looked through" {
  header = `package p; import ("fmt"; "github.com/pkg/errors")`
  get = `func get() error { return errors.Wrap(a(), "get") }`
  expect chains(grammar_of_files([("p.go", header + "\n" + picker + get)]), "F: a")
    == ["F! F>get get>a a! | o.Name=a"]
}

test "a pick ends at a library, whose error may hold any other" {
  grammar = package(picker + `func get() error { return fmt.Errorf("get: %w", os.Do()) }`)
  expect chains(grammar, "F: x") == ["F! F>get get<os.Do() | error=x"]
}

test "a picked error that's returned as it is starts where it was made" {
  grammar = package(`
    type Retry struct{ error }
    func get() error { return fmt.Errorf("get: %w", Retry{errors.New("busy")}) }
    func F() error { var e Retry; if errors.As(get(), &e) { return e }; return nil }
    `)

  expect chains(grammar, "busy") == ["get!"]
}

test "a function that picks an error through a wrapper isn't said to write it" {
  file = `
    package p
    import ("errors"; "fmt")
    type APIError struct{ Code int }
    func (e APIError) Error() string { return fmt.Sprintf("status %d", e.Code) }
    func send(n int) error { return APIError{n} }
    func as(err error, target any) bool { return err != nil && errors.As(err, target) }
    func Pay(n int) error {
      var e APIError; if as(send(n), &e) { return fmt.Errorf("declined: %w", e) }
      return nil
    }
    `

  expect report_of(file, "declined: status 402") == `
    One chain fits this line.

    Chain 1: p.Pay
    Fixed text: 17 of 20 bytes
      #1  p.go:8  p.Pay writes "declined: {#2}"
      #2  p.go:8  p.Pay gets an error from e
                    e.Code = "402"
    Likely origin: e, in p.Pay at p.go:8

    `
}

const wrappers = `
  func checked(err error, target any) bool { return err != nil && errors.As(err, target) }
  func twice(target any, err error) bool { found := checked(err, target); return found }
  func generic[T any](err error, target *T) bool { return err != nil && errors.As(err, target) }
  func either(err error, targets ...any) bool { return errors.As(err, targets[0]) }
  func matching(err error) func(any) bool { return func(t any) bool { return errors.As(err, t) } }
  type Matcher struct{ err error }
  func (m Matcher) As(target any) bool { return errors.As(m.err, target) }
  func show(err error, x any) bool { fmt.Println(x); return errors.Is(err, io.EOF) }

  `

// The ways to reach errors.As, other than with &e.
const indirect_picks: List<Text> = [
  `checked(value(), &e)`,
  `twice(&e, value())`,
  `generic(value(), &e)`,
  `either(value(), &e, nil)`,
  `matching(value())(&e)`,
  `(Matcher{value()}).As(&e)`,
  `p := &e; errors.As(value(), p)`,
  `p := &e; as(value(), p)`,
  `p := &e; checked(value(), p)`,
  `var p any = &e; errors.As(value(), p)`,
  `p := any(&e); errors.As(value(), p)`,
  `f := errors.As; f(value(), &e)`,
]

fn picked_in(body: Str) -> List<Text> {
  code = "func F() error \{ {body.replace("WRAP", `return fmt.Errorf("F: %w", e)`)}; return nil }"
  chains(package(faults + wrappers + code), "F: fault 0")
}

test "however errors.As is reached, an empty target gets its error, whether or not it's a pointer" {
  target = each("var e *Fault", "var e Fault", "e := Fault\{}")
  pick = indirect_picks[each(0..indirect_picks.size)]
  use = each("IF \{ WRAP }", "for range 2 \{ IF \{ WRAP } }")
  (setup, call) = if pick.cut(';') is (first, some(rest)) { (first, rest) } else { ("", pick) }
  expect picked_in("{target}; {setup}; {use.replace("IF", "if {call}")}") == ["F! F<e | f.Code=0"]
}

test "a target that's made as a pointer gets its error too" {
  target = each("e := new(Fault)", "e := &Fault\{}")
  pick = each("errors.As", "as", "checked")
  expect picked_in("{target}; if {pick}(value(), e) \{ WRAP }") == ["F! F<e | f.Code=0"]
}

test "a target that isn't a pointer is never nil" {
  code = `func F() error { var e Fault; checked(value(), &e); return fmt.Errorf("F: %w", e) }`
  expect chains(package(faults + wrappers + code), "F: %!w(<nil>)") == []
}

test "a target may keep an error that it was given, and is still written where nothing can pick it" {
  expect picked_in(`e := Fault{7}; checked(io.EOF, &e); WRAP`).sorted()
    == ["F! F! | f.Code=0", "F! F<e | f.Code=0"]
  expect picked_in(`var e Fault; if os.Done() { WRAP }; checked(value(), &e)`)
    == ["F! F! | f.Code=0"]
  expect picked_in(`var e Fault; show(value(), &e); WRAP`) == ["F! F! | f.Code=0"]
}
