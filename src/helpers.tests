// Functions whose messages depend on what their callers pass.
import ./service { chains, package, report_of, reported }

const wrapping = `
  func a() error { return errors.New("a") }
  func b() error { return errors.New("b") }
  func wrap(op string, err error) error {
    if err == nil { return nil }
    return fmt.Errorf("%s: %w", op, err)
  }
  func Load() error { return wrap("load", a()) }
  func Save() error { return wrap("save", b()) }
  func Run(op string) (int, error) { return 0, wrap(op, Load()) }
  `

test "a helper only wraps what each caller gives it" {
  grammar = package(wrapping)
  expect chains(grammar, "load: a") == ["Load>wrap wrap! Load>a a! | op=load"]
  expect chains(grammar, "save: b") == ["Save>wrap wrap! Save>b b! | op=save"]
  expect chains(grammar, each("load: b", "save: a", "other: a")) == []
}

test "a helper can be in one chain twice, and isn't among the functions that lead to the origin" {
  grammar = package(wrapping)
  expect chains(grammar, "go: load: a")
    == ["Run>wrap wrap! Run>Load Load>wrap wrap! Load>a a! | op=go op=load"]
  expect reported(grammar, "go: load: a", "Chain 1: ") == "p.Run → p.Load → p.a"
}

test "a helper may take a format, and pass it on to another" {
  grammar = package(`
    func errorf(format string, args ...any) error { return fmt.Errorf("parse: "+format, args...) }
    func wrapf(err error, format string, args ...interface{}) error {
      return errorf("%s: %w", fmt.Sprintf(format, args...), err)
    }
    func Line(n int) error { return errorf("line %d", n) }
    func File(name string) error { return wrapf(Line(1), "in %q", name) }
    `)

  expect chains(grammar, "parse: line 3") == ["Line>errorf errorf! | n=3"]
  expect chains(grammar, "parse: line x") == []
  expect chains(grammar, `parse: in "f": parse: line 3`)
    == [`File>wrapf wrapf>errorf errorf! File>Line Line>errorf errorf! | name="f" n=3`]
  expect reported(grammar, "parse: line 3", "Likely origin: ")
    == "p.errorf at p.go:2, for p.Line at p.go:6"
}

test "a function that runs a callback only returns that caller's errors" {
  grammar = package(`
    func retry(f func() error, n int) error {
      if n > 0 { return retry(f, n-1) }
      if err := f(); err != nil { return fmt.Errorf("gave up: %w", err) }
      return nil
    }
    func A() error { return fmt.Errorf("A: %w", retry(func() error { return errors.New("a") }, 1)) }
    func B() error { return fmt.Errorf("B: %w", retry(func() error { return errors.New("b") }, 1)) }
    `)

  expect chains(grammar, "A: gave up: a") == ["A! A>retry retry! retry>A.func1 A.func1!"]
  expect chains(grammar, "A: gave up: b") == []
}

test "an ordinary function's strings are blanks, whatever its callers pass" {
  grammar = package(`
    func get(key string) error { if key == "" { return nil }; return fmt.Errorf("no %s", key) }
    func F() error { return get("id") }
    `)

  expect chains(grammar, "no name") == ["get! | key=name"]
}

test "a helper that nothing calls may be passed any error" {
  grammar = package(`func Wrap(err error) error { return fmt.Errorf("w: %w", err) }`)
  expect chains(grammar, "w: x") == ["Wrap! Wrap<err | error=x"]
}

test "a helper's message is found even if its caller only logs it" {
  grammar = package(wrapping + "\n" + `func Log(err error) { fmt.Println(wrap("log", err)) }`)
  expect chains(grammar, "log: x") == ["Log>wrap wrap! Log<err | op=log error=x"]
}

test "a helper may be passed all the results of a call" {
  grammar = package(`
    func check(_ int, err error) error { return fmt.Errorf("check: %w", err) }
    func count() (int, error) { return 0, errors.New("a") }
    func A() error { return check(count()) }
    func B() error { return check(os.Getwd()) }
    `)

  expect chains(grammar, "check: a")
    == ["A>check check! A>count count!", "B>check check! B<os.Getwd() | error=a"]
}

test "a function that's kept from a parameter may be any that's passed there" {
  grammar = package(`
    type Job struct{ run func() error }
    func New(run func() error) *Job { return &Job{run} }
    func (j *Job) Do() error { return fmt.Errorf("do: %w", j.run()) }
    func main() { New(func() error { return errors.New("x") }) }
    `)

  expect chains(grammar, "do: x") == ["Job.Do! Job.Do>main.func1 main.func1!"]
}

test "helpers that recurse, or that each call the next twice, don't blow up" {
  var code = `
    func again(err error) error { if os.Done() { return err }; return again(fmt.Errorf("+%w", err)) }
    func Again() error { return fmt.Errorf("A%w", again(errors.New("x"))) }
    func F() error { return fmt.Errorf("F%w", h0(errors.New("x"))) }
    func h40(err error) error { return err }

    `

  for i in 0..40 {
    call = "h{i + 1}(fmt.Errorf(\"-%w\", err))"
    code += "func h{i}(err error) error \{ if os.Done() \{ return {call} }; return {call} }\n"
  }

  grammar = package(code)
  expect chains(grammar, "A+++x").size > 0 and chains(grammar, "F{"-".repeat(40)}x").size > 0
}

test "a helper may append to the arguments that it's passed" {
  grammar = package(`
    func wrapf(err error, format string, args ...any) error {
      return fmt.Errorf(format+": %w", append(args, err)...)
    }
    func db() error { return errors.New("db down") }
    func Get(id int) error { return wrapf(db(), "get %d", id) }
    `)

  expect chains(grammar, "get 3: db down") == ["Get>wrapf wrapf! Get>db db! | id=3"]
}

test "a helper may replace one of the arguments that it's passed" {
  grammar = package(`
    func hide(format string, args ...any) error { args[0] = "***"; return fmt.Errorf(format, args...) }
    func F() error { return hide("key %s", "secret") }
    `)

  expect chains(grammar, "key ***") == ["F>hide hide! | %s=***"]
}

test "a helper may have another function replace its arguments" {
  file = `
    package p
    import ("fmt"; "strings")
    func redact(a []any) { for i := range a { if _, ok := a[i].(string); ok { a[i] = strings.Repeat("*", 3) } } }
    func errorf(format string, args ...any) error { redact(args); return fmt.Errorf(format, args...) }
    func Login() error { return errorf("login %s: denied", "admin") }
    `

  expect report_of(file, "login ***: denied") == `
    One chain fits this line.

    Chain 1: p.Login → p.errorf
    Fixed text: 14 of 17 bytes
      #1  p.go:5  p.Login calls p.errorf
      #2  p.go:4  p.errorf writes "login {%s}: denied"
                    %s = "***"
    Likely origin: p.errorf at p.go:4, for p.Login at p.go:5

    `
}

// What a function may do with the list a, and whether that can replace one of its elements.
const uses_of_arguments: List<(Text, Bool)> = [
  (`a[0] = "***"`, true),
  (`a[0], a[1] = "***", a[0]`, true),
  (`for a[0] = range map[string]int{"***": 1} {}`, true),
  (`copy(a, []any{"***"})`, true),
  (`clear(a)`, true),
  (`p := &a[0]; *p = "***"`, true),
  (`b := a; b[0] = "***"`, true),
  (`b := a[:1]; b[0] = "***"`, true),
  (`b := a[:0]; b = append(b, "***")`, true),
  (`func() { a[0] = "***" }()`, true),
  (`same(a)[0] = "***"`, true),
  (`hide(a)`, true),
  (`hide(a[:1])`, true),
  (`hideAll(a...)`, true),
  (`hideAt(&a)`, true),
  (`hideAny(a)`, true),
  (`hideBoxed(a)`, true),
  (`Args(a).Hide()`, true),
  (`Hider(Mask{}).Hide(a)`, true),
  (`Entry{a}.Hide()`, true),
  (`f := hide; f(a)`, true),
  (`for _, f := range filters { f(a) }`, true),
  (`fmt.Println(a...)`, false),
  (`for i := range a { _ = a[i] }`, false),
  (`_ = append(a, "***")`, false),
  (`_ = append(a[:0:0], "***")`, false),
  (`b := append([]any(nil), a...); b[0] = "***"`, false),
  (`b := make([]any, len(a)); copy(b, a); hide(b)`, false),
  (`if inner, ok := a[1].([]any); ok { inner[0] = "***" }`, false),
  (`show(a)`, false),
  (`show(same(a))`, false),
  (`hideAll(a)`, false),
  (`hideAll(a[0])`, false),
  (`f := show; f(a)`, false),
]

test "an argument is a blank just if a function of the service's can replace it" {
  (use, can_replace) = uses_of_arguments[each(0..uses_of_arguments.size)]
  code = each(
    `use(a)`,
    `USE`,
    `all := a; use(all)`,
    `all := a; use(a); return fmt.Errorf(format, all...)`,
  )

  grammar = package("""
    type Args []any
    func (a Args) Hide() \{ hide(a) }
    type Hider interface\{ Hide([]any) }
    type Mask struct\{}
    func (Mask) Hide(a []any) \{ hide(a) }
    type Entry struct\{ args []any }
    func (e Entry) Hide() \{ hide(e.args) }
    var filters = []func([]any)\{hide}
    func hide(a []any) \{ a[0] = "***" }
    func hideAll(a ...any) \{ a[0] = "***" }
    func hideAt(a *[]any) \{ (*a)[0] = "***" }
    func hideAny[T any](a []T) \{ a[0] = a[1] }
    func hideBoxed(a any) \{ a.([]any)[0] = "***" }
    func show(a []any) \{ fmt.Println(a[0]) }
    func same(a []any) []any \{ return a }
    func use(a []any) \{ {use} }
    func errorf(format string, a ...any) error \{ {code.replace("USE", use)}; return fmt.Errorf(format, a...) }
    func F() error \{ return errorf("key %s, %d", "secret", 1) }
    """)

  expected: List<Text> = if can_replace { ["F>errorf errorf! | %s=*** %d=1"] } else { [] }
  expect chains(grammar, "key ***, 1") == expected
  expect chains(grammar, "key secret, 1").size == 1
}
