// The service's own iterators, which are functions that a loop ranges over.
import ./grammar { Grammar }
import ./service { chains, grammar_of_files, report_of }

test "a loop's line is the call to its iterator" {
  file = `
    package p
    import ("errors"; "fmt"; "iter")
    func fetch() error { return errors.New("bad page") }
    func rows() iter.Seq2[int, error] {
      return func(yield func(int, error) bool) { yield(0, fetch()) }
    }
    func Export() error {
      for _, err := range rows() {
        if err != nil { return fmt.Errorf("export: %w", err) }
      }
      return nil
    }
    `

  expect report_of(file, "export: bad page") == `
    One chain fits this line.

    Chain 1: p.Export → p.rows.func1 → p.fetch
    Fixed text: 16 of 16 bytes
      #1  p.go:9  p.Export writes "export: {#2}"
      #2  p.go:8  p.Export calls p.rows.func1
      #3  p.go:5  p.rows.func1 calls p.fetch
      #4  p.go:3  p.fetch writes "bad page"
    Likely origin: p.fetch at p.go:3

    `
}

// A package in which F ranges over rows(), and these declare that.
fn with_rows(declarations: Str) -> Grammar {
  start = `
    package p
    import ("errors"; "fmt"; "iter"; "example.com/db")
    func a() error { return errors.New("a") }
    func F() error { for _, problem := range rows() { return fmt.Errorf("F: %v", problem) }; return nil }

    `

  grammar_of_files([("p.go", start + declarations)])
}

test "an iterator's type may be written in any way" {
  rows = each(
    `func rows() iter.Seq2[*db.Row, error]`,
    `func rows() func(func(*db.Row, error) bool)`,
    `type Rows iter.Seq2[*db.Row, error]; func rows() Rows`,
  )

  grammar =
    with_rows(rows + ` { return func(yield func(*db.Row, error) bool) { yield(nil, a()) } }`)
  expect chains(grammar, "F: a") == ["F! F>rows.func1 rows.func1>a a!"]
  expect chains(grammar, "F: b") == []
}

test "a library's iterator ends the chain" {
  grammar = with_rows(`func rows() iter.Seq2[int, error] { return db.Rows() }`)
  expect chains(grammar, "F: x") == ["F! F<problem | error=x"]
}

test "a library that's given yield may yield anything" {
  grammar = with_rows(`
    func rows() iter.Seq2[int, error] { return func(yield func(int, error) bool) { db.Each(yield) } }
    `)

  expect chains(grammar, "F: x") == ["F! F>rows.func1 rows.func1<db.Each(yield) | error=x"]
}

test "a chain starts at an iterator that adds text" {
  grammar = with_rows(`
    func rows() iter.Seq2[int, error] {
      return func(yield func(int, error) bool) { yield(0, fmt.Errorf("row: %w", a())) }
    }
    `)

  expect chains(grammar, "row: a") == ["rows.func1! rows.func1>a a!"]
}

test "yield may be passed down a recursion, kept in a field or called by a literal" {
  (walk, steps) = each(
    (`if n > 0 { walk(n-1, yield) }; yield(n, a())`, "walk>a"),
    (`s := struct{ f func(int, error) bool }{yield}; s.f(n, a())`, "walk>a"),
    (`each(func(err error) { yield(n, err) })`, "each>a"),
  )

  grammar = with_rows(
    `
      func rows() iter.Seq2[int, error] { return func(yield func(int, error) bool) { walk(9, yield) } }
      func each(visit func(error)) { visit(a()) }

      `
      + "func walk(n int, yield func(int, error) bool) \{ {walk} }"
  )

  expect chains(grammar, "F: a") == ["F! F>rows.func1 rows.func1>walk {steps} a!"]
}
