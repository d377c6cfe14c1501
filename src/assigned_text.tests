// Errors whose text the service itself assigns, once they've been made.
import ./service { grammar_of_files, report_of, reported }

test "an assignment elsewhere leaves each error the text that it's made with" {
  file = `
    package p
    import "fmt"
    type E struct{ Msg string }
    func (e *E) Error() string { return e.Msg }
    func find() error { return &E{Msg: "no such user"} }
    func charge() error { return &E{Msg: "quota exceeded"} }
    func Translate(e *E, s string) { e.Msg = s }
    func order(known bool) error { if !known { return find() }; return charge() }
    func Run(known bool) error { return fmt.Errorf("order: %w", order(known)) }
    `

  expect report_of(file, "order: quota exceeded") == `
    2 chains fit this line.
    Those that match more fixed text come first.

    Chain 1: p.Run → p.order → p.charge
    Fixed text: 21 of 21 bytes
      #1  p.go:9  p.Run writes "order: {#2}"
      #2  p.go:9  p.Run calls p.order
      #3  p.go:8  p.order calls p.charge
      #4  p.go:6  p.charge writes "{e.Msg}"
                    e.Msg = "quota exceeded"
    Likely origin: p.charge at p.go:6

    Chain 2: p.Run → p.order → p.find
    Fixed text: 7 of 21 bytes
      #1  p.go:9  p.Run writes "order: {#2}"
      #2  p.go:9  p.Run calls p.order
      #3  p.go:8  p.order calls p.find
      #4  p.go:5  p.find writes "{e.Msg}"
                    e.Msg = "quota exceeded"
    Likely origin: p.find at p.go:5

    `

  expect reported(grammar_of_files([("p.go", file)]), "quota exceeded", "Chain 1: ") == "p.charge"
}

test "a constructor may assign its caller's text" {
  file = `
    package p
    type E struct{ Msg string }
    func (e *E) Error() string { return e.Msg }
    func newE(m string) error { e := new(E); e.Msg = m; return e }
    func find() error { return newE("no such user") }
    func charge() error { return newE("quota exceeded") }
    `

  expect report_of(file, "quota exceeded") == `
    One chain fits this line.

    Chain 1: p.charge → p.newE
    Fixed text: 14 of 14 bytes
      #1  p.go:6  p.charge calls p.newE
      #2  p.go:4  p.newE writes "{e.Msg}"
                    e.Msg = "quota exceeded"
    Likely origin: p.newE at p.go:4, for p.charge at p.go:6

    `
}
