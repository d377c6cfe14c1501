// Deferred calls that change a function's result.
import ./service { chains, package }

const failing = `
  func a() error { return errors.New("a") }
  func b() error { return errors.New("b") }

  `

test "a deferred literal wraps the returns that come after it, and only those" {
  grammar = package(
    failing + `
      func Top() error { return fmt.Errorf("top: %w", F()) }
      func F() (err error) {
        if err := a(); err != nil { return err }
        defer func() { if err != nil { err = fmt.Errorf("F: %w", err) } }()
        return b()
      }
      `
  )

  expect chains(grammar, "top: F: b") == ["Top! Top>F F! F>b b!"]
  expect chains(grammar, "top: a") == ["Top! Top>F F>a a!"]
  expect chains(grammar, each("top: b", "top: F: a")) == []
}

test "deferred calls run from the last to the first, if they were reached" {
  grammar = package(
    failing + `
      func Top() error { return fmt.Errorf("top: %w", F(true)) }
      func F(p bool) (err error) {
        defer func() { err = fmt.Errorf("1: %w", err) }()
        if p { defer func() { err = fmt.Errorf("2: %w", err) }() }
        for p { defer func() { if p { return }; err = fmt.Errorf("3: %w", err) }() }
        return a()
      }
      `
  )

  expect chains(grammar, each("top: 1: a", "top: 1: 2: a", "top: 1: 3: a", "top: 1: 2: 3: a")).size
    == 1
  expect chains(grammar, each("top: 2: a", "top: 2: 1: a")) == []
}

test "a recovered panic is an error" {
  grammar = package(`
    func F() (err error) {
      defer func() { if r := recover(); r != nil { err = fmt.Errorf("panic: %v", r) } }()
      panic("no")
    }
    `)

  expect chains(grammar, "panic: no") == ["F! | r=no"]
}

test "a helper may wrap an error through a pointer" {
  grammar = package(
    failing + `
      func wrap(errp *error, format string, args ...any) {
        if *errp != nil { *errp = fmt.Errorf("%s: %w", fmt.Sprintf(format, args...), *errp) }
      }
      func A(id int) (err error) { defer wrap(&err, "A(%d)", id); return a() }
      func B() error { err := b(); wrap(&err, "B"); return err }
      `
  )

  expect chains(grammar, "A(1): a") == ["A>wrap wrap! A>a a! | id=1"]
  expect chains(grammar, "B: b") == ["B>wrap wrap! B>b b!"]
  expect chains(grammar, each("A(1): b", "B: a")) == []
}

test "a deferred literal that takes an argument wraps the error just once" {
  grammar = package(
    failing + `
      func Top() error { return fmt.Errorf("top: %w", F()) }
      func F() (err error) {
        defer func(start int) { err = fmt.Errorf("F: %w", err) }(os.Getpid())
        return a()
      }
      `
  )

  expect chains(grammar, "top: F: a") == ["Top! Top>F F! F>a a!"]
  expect chains(grammar, each("top: a", "top: F: F: a")) == []
}

test "however a deferred call is written, it wraps once, with the arguments that it had" {
  wrap = each(
    `defer func() { err = fmt.Errorf("F: %w", err) }()`,
    `defer func(int, string) { err = fmt.Errorf("F: %w", err) }(1, "")`,
    `defer func(op string) { err = fmt.Errorf("%s: %w", op, err) }("F")`,
    `op := "F"; defer func(op string) { err = fmt.Errorf("%s: %w", op, err) }(op); op = "G"`,
    `defer func(f string, all ...any) { err = fmt.Errorf("%s: %w", fmt.Sprintf(f, all...), err) }("%s", "F")`,
    `err = errors.New("F"); defer func(first error) { err = fmt.Errorf("%w: %w", first, err) }(err)`,
    `defer func(p *error) { *p = fmt.Errorf("F: %w", *p) }(&err)`,
    `defer func(p *error, op string) { if *p != nil { *p = fmt.Errorf("%s: %w", op, *p) } }(&err, "F")`,
  )

  grammar = package(
    failing + """
      func Top() error \{ return fmt.Errorf("top: %w", F()) }
      func F() (err error) \{ {wrap}; return a() }
      """
  )

  expect chains(grammar, "top: F: a").size == 1
  expect chains(grammar, each("top: a", "top: F: F: a", "top: G: a", "top: F: b")) == []
}
