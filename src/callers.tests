import ./service { log_chains, logging_file }

test "one path has to be the other, or its end after a slash" {
  (path, is_same) = each(
    ("internal/api/p.go", true),
    ("api/p.go", true),
    ("p.go", true),
    ("/build/svc/internal/api/p.go", true),
    ("/internal/api/p.go", true),
    ("pi/p.go", false),
    ("/api/p.go", false),
    ("other/api/p.go", false),
    ("xinternal/api/p.go", false),
    ("internal/api", false),
    ("API/p.go", false),
  )

  site = Site { function: "F", file: "internal/api/p.go", line: 8 }
  expect is_at(Caller { path, line: 8 }, site) == is_same
  expect not is_at(Caller { path, line: each(7, 9, 80) }, site)
}

// The chains for "failed" with the error "a", as logged at the line that has a comment of "here".
fn logged_here(declarations: Str, top: Int = 20) -> List<Text> {
  file = logging_file(declarations)
  index = file.lines().find_where(line => line.ends_with("// here")) else panic("there's a place")
  log_chains(file, "caller=p.go:{index + 1} msg=failed err=a", top)
}

test "each call on the way to a helper's logging call counts, and so does that call" {
  declarations = `
    func inner(err error) { slog.Error("failed", "err", err) } // 1
    func outer(err error) { inner(err) } // 2
    func F() { inner(a()) }
    func G() { outer(a()) } // 3
    `

  (f, g) = ("F>inner inner# F>a a!", "G>outer outer>inner inner# G>a a!")
  expect logged_here(declarations.replace("1", "here")) == ["*{f}", "*{g}"]
  expect logged_here(declarations.replace(each("2", "3"), "here")) == ["*{g}", f]
}

test "a call that only gets the error doesn't count, even in the function that logs it" {
  declarations = `
    func F() { slog.Error("failed", "err", a()) }
    func load() error { return a() }
    func G() {
      err := load() // here
      slog.Error("failed", "err", err)
    }
    `

  expect logged_here(declarations) == ["F# F>a a!", "G# G>load load>a a!"]
}

test "a chain with no logging call is never marked" {
  expect logged_here(`func F() error { return fmt.Errorf("%w", a()) } // here`)
    == ["a!", "F! F>a a!"]
}

test "a marked chain doesn't go ahead of one that matches more fixed text" {
  declarations = `
    func F(s string) { slog.Error("fail" + s, "err", a()) }
    func load() error { return a() }
    func G(s string) { slog.Error("fail" + s, "err", load()) } // here
    func H() { slog.Error("failed", "err", a()) }
    `

  expect logged_here(declarations)
    == ["H# H>a a!", "*G# G>load load>a a! | s=ed", "F# F>a a! | s=ed"]
  expect logged_here(declarations, top: 1) == ["H# H>a a!"]
}

test "a helper's other logging calls don't crowd out the one that's the caller" {
  calls = `slog.Error("failed", "err", err); `.repeat(9)
  declarations = """
    func inner(err error) \{ {calls}
      slog.Error("failed", "err", fmt.Errorf("%w", err)) // here
    }
    func outer(err error) \{ inner(err) }
    func F() \{ outer(a()) }
    """

  expect logged_here(declarations, top: 1) == ["*F>outer outer>inner inner# inner! F>a a!"]
}

test "a call between recursive helpers counts if it's on the chain's shortest route" {
  declarations = `
    func f(err error) { g(err); slog.Error("failed", "err", err); slog.Error("failed", "err", err)
      h(err) // 1
    }
    func g(err error) { slog.Error("failed", "err", err); slog.Error("failed", "err", err); f(err) }
    func h(err error) { slog.Error("failed", "err", fmt.Errorf("%w", err))
      g(err) // 2
    }
    func F() { f(a()) }
    `

  expect logged_here(declarations.replace("1", "here"), top: 1) == ["*F>f f>h h# h! F>a a!"]
  expect logged_here(declarations.replace("2", "here"), top: 1) == ["F>f f# F>a a!"]
}
