// Error types that are collections, such as `type List []error`.
import ./service { chains, package, report_of, reported }

test "a list only has the errors that were appended to it" {
  file = `
    package p
    import ("errors"; "fmt")
    type List []error
    func (l List) Error() string { return errors.Join(l...).Error() }
    func userName() error { return errors.New("name is required") }
    func userMail() error { return errors.New("bad email") }
    func itemName() error { return errors.New("name is required") }
    func checkUser() error { var l List; l = append(l, userName(), userMail()); return l }
    func checkOrder() error { var l List; l = append(l, itemName()); return l }
    func User() error { return fmt.Errorf("user: %w", checkUser()) }
    func Order() error { return fmt.Errorf("order: %w", checkOrder()) }
    `

  expect report_of(file, "order: name is required") == `
    One chain fits this line.

    Chain 1: p.Order → p.checkOrder → p.itemName
    Fixed text: 23 of 23 bytes
      #1  p.go:11  p.Order writes "order: {#2}"
      #2  p.go:11  p.Order calls p.checkOrder
      #3  p.go:9   p.checkOrder writes "{#4}"
      #4  p.go:9   p.checkOrder calls p.itemName
      #5  p.go:7   p.itemName writes "name is required"
    Likely origin: p.itemName at p.go:7

    `

  expect report_of(file, "order: bad email") == `
    No chain fits this line.
    The line may begin with a logger's text. Try again with just this end of it, of which 9 bytes are fixed text:
      bad email

    `
}

const lists = `
  func a() error { return A{} }
  func b() error { return B{} }
  func c() error { return errors.New("c") }
  type A struct{}; func (A) Error() string { return "a" }; func (A) Leaf() {}
  type B struct{}; func (B) Error() string { return "b" }; func (B) Leaf() {}
  type List []error
  func (l List) Unwrap() []error { return l }
  func (l *List) Add(err error) { *l = append(*l, err) }
  func (l *List) AddAll(errs ...error) { for _, err := range errs { l.Add(err) } }
  func (l *List) And(err error) *List { l.Add(err); return l }
  func (l *List) Try(f func() error) { l.Add(f()) }
  func (l *List) Merge(other List) { *l = append(*l, other...) }
  func (l List) With(err error) List { return append(l, err) }
  func (l List) OrNil() error { if len(l) == 0 { return nil }; return l }
  func (l List) Swap(i, j int) { l[i], l[j] = l[j], l[i] }
  func empty() *List { return &List{} }
  func emptyError() error { return &List{} }
  func of(errs ...error) List { return errs }
  func extend(to, err error) error { l, ok := to.(*List); if !ok { l = &List{} }; l.Add(err); return l }
  func set[T any](p *T, v T) { *p = v }
  func push[S ~[]E, E any](s *S, e E) { *s = append(*s, e) }
  type Adder interface{ Add(error) }

  `

// Ways to return a list that has just the error X() and perhaps c(). # is a number of the list's
// own.
const fillings: List<Text> = [
  `return List{X()}`,
  `return &List{c(), X()}`,
  `return of(X())`,
  `return List([]error{X()})`,
  `var l List; l = append(l, X()); l = append(l, c()); return l`,
  `var l List; for range 2 { l = append(l, X()) }; return l.OrNil()`,
  `return append(of(X()), c())`,
  `return append(List{}, of(X())...)`,
  `return List{}.With(X()).With(c())`,
  `l := make(List, 1); l[0] = X(); return l`,
  `l := make(List, 1); copy(l, of(X())); return l`,
  `l := of(nil); l[0] = X(); return l`,
  `errs := make([]error, 1); l := List(errs); errs[0] = X(); return l`,
  `l := List{c(), X()}; l.Swap(0, 1); return l[1:]`,
  `var l List; l.Add(X()); l.Add(c()); return l`,
  `var l List = nil; for range 2 { l.Add(X()) }; return l`,
  `var l List; p := &l; *p = append(*p, X()); return l`,
  `var l List; func() { l.Add(X()) }(); return &l`,
  `var l List; add := l.Add; add(X()); return l`,
  `l := new(List); l.AddAll(c(), X()); return *l`,
  `var l List; l.Try(X); return l`,
  `var l List; l.Merge(of(X())); return l`,
  `var l List; l.And(c()).And(X()); return l`,
  `var l List; func(to Adder) { to.Add(X()) }(&l); return l`,
  `l := empty(); l.Add(X()); return l`,
  `l := empty(); l.Add(X()); return l.OrNil()`,
  `err := emptyError(); err.(*List).Add(X()); return err`,
  `return extend(extend(nil, c()), X())`,
  `var l *List; errors.As(fmt.Errorf("%w", emptyError()), &l); l.Add(X()); return l`,
  `var l List; errors.As(fmt.Errorf("%w", of(X())), &l); return append(l, c())`,
  `all := map[int]*List{0: {}}; all[0].Add(X()); return all[0]`,
  `var v V#; v.l = append(v.l, X()); return v.l`,
  `var v V#; v.l.Add(X()); return v.l`,
  `v := V#{*empty()}; v.l.Add(X()); return v.l`,
  `global#.Add(X()); return global#`,
  `w := &W#{}; w.Add(X()); return w`,
]

// The ways for an Error method to print its first element.
const printings: List<Text> = [
  `func (l List) Error() string { return errors.Join(l...).Error() }`,
  `func (l *List) Error() string { for _, err := range *l { return err.Error() }; return "" }`,
]

test "each list has what's put in it, and nothing that's put in another in the same way" {
  filling = fillings[each(0..fillings.size)]
  var code = lists + printings[each(0..printings.size)] + "\n"
  for (number, error) in [("1", "a"), ("2", "b")] {
    code += `
      type V# struct{ l List }
      type W# struct{ List }
      var global# List
      func get#() error { FILLING }
      func F#() error { return fmt.Errorf("F#: %w", get#()) }
      func G#() error { var e interface{ error; Leaf() }; errors.As(get#(), &e); return fmt.Errorf("G#: %w", e) }

      `
      .replace("FILLING", filling)
      .replace("X", error)
      .replace("#", number)
  }

  grammar = package(code)
  top = each("F", "G")
  expect reported(grammar, "{top}1: a", "Likely origin: ") == "p.a at p.go:2"
  expect reported(grammar, "{top}2: b", "Likely origin: ") == "p.b at p.go:3"
  expect chains(grammar, "{top}1: b") + chains(grammar, "{top}2: a") == []
}

fn chains_in(body: Str, line: Str) -> List<Text> {
  chains(package(lists + printings[0] + "\nfunc F() error \{ {body} }"), line)
}

// The steps are those of a struct that wraps the element.
expect chains_in(`var l List; l.Add(a()); return fmt.Errorf("F: %w", l)`, "F: a")
  == ["F! F! F>a a!"]

expect chains_in(
  `var v struct{ l List }; v.l = append(v.l, a()); return fmt.Errorf("F: %w", v.l)`,
  "F: a",
) == ["F! F~v.l F! F>a a!"]

// Two lists in one function are kept apart, even if one began as the other.
expect chains_in(`var l, m List; l.Add(a()); m.Add(b()); return fmt.Errorf("F: %w", l)`, "F: b")
  == []

expect chains_in(
  `l := List{a()}; m := append(l, c()); m.Add(b()); return fmt.Errorf("F: %w", l)`,
  each("F: b", "F: c"),
) == []

// A list that can't be followed, or that a library may fill, doesn't borrow another's elements.
expect chains_in(`_ = List{a()}; var x any; return fmt.Errorf("F: %w", x.(List))`, "F: a")
  == ["F! F<x F<x | error=a"]

expect chains_in(`_ = List{a()}; var l List; fmt.Scan(&l); return fmt.Errorf("F: %w", l)`, "F: a")
  == ["F! F! F<l | error=a"]

test "what a generic function stores through a list's address is a blank" {
  fill = each(`push(&l, a())`, `set(&l, List{a()})`)
  expect chains_in(`var l List; ` + fill + `; return fmt.Errorf("F: %w", l)`, "F: a")
    == ["F! F! F<l | error=a"]
}

test "an error of any other shape has only its own contents too" {
  (shape, make, get) = each(
    ("map[int]error", "e := E\{}; e[0] = X()", "e[0]"),
    ("map[int][]error", "e := E\{}; e[0] = append(e[0], X())", "e[0][0]"),
    ("[1]error", "var e E; e[0] = X()", "e[0]"),
    ("[]func() error", "e := E\{X}", "e[0]()"),
    ("func() error", "e := E(X)", "e()"),
  )

  grammar = package("""
    func a() error \{ return errors.New("a") }
    func b() error \{ return errors.New("b") }
    type E {shape}
    func (e E) Error() string \{ return {get}.Error() }
    func F() error \{ {make.replace("X", "a")}; return fmt.Errorf("F: %w", e) }
    func G() error \{ {make.replace("X", "b")}; return fmt.Errorf("G: %w", e) }
    """)

  expect chains(grammar, each("F: a", "G: b")).size == 1
  expect chains(grammar, each("F: b", "G: a")) == []
}

test "lists may be inside each other, to any depth" {
  grammar = package(
    lists + printings[0] + `

      func nest(n int) List { if n == 0 { return List{a()} }; return List{nest(n - 1)} }
      func inmost(l List) error { if inner, ok := l[0].(List); ok { return inmost(inner) }; return l[0] }
      func F() error { return fmt.Errorf("F: %w", List{List{a()}, c()}) }
      func G() error { l := List{b()}; for range 9 { l = List{l} }; return fmt.Errorf("G: %w", l) }
      func H() error { return fmt.Errorf("H: %w", inmost(nest(9))) }
      `
  )

  expect chains(grammar, "F: a") == ["F! F! F! F>a a!"] and chains(grammar, "F: b") == []
  expect reported(grammar, "G: b", "Likely origin: ") == "p.b at p.go:3"
  expect reported(grammar, "H: a", "Likely origin: ") == "p.a at p.go:2"
}
