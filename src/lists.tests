// Error types that are collections, such as `type List []error`.
import ./service { report_of }

test "a list only has the errors that were appended to it" {
  file = `
    package p
    import ("errors"; "fmt")
    type List []error
    func (l List) Error() string { return errors.Join(l...).Error() }
    func userName() error { return errors.New("name is required") }
    func userMail() error { return errors.New("bad email") }
    func itemName() error { return errors.New("name is required") }
    func checkUser() error { var l List; l = append(l, userName(), userMail()); return l }
    func checkOrder() error { var l List; l = append(l, itemName()); return l }
    func User() error { return fmt.Errorf("user: %w", checkUser()) }
    func Order() error { return fmt.Errorf("order: %w", checkOrder()) }
    `

  expect report_of(file, "order: name is required") == `
    One chain fits this line.

    Chain 1: p.Order → p.checkOrder → p.itemName
    Fixed text: 23 of 23 bytes
      #1  p.go:11  p.Order writes "order: {#2}"
      #2  p.go:11  p.Order calls p.checkOrder
      #3  p.go:9   p.checkOrder writes "{#4}"
      #4  p.go:9   p.checkOrder calls p.itemName
      #5  p.go:7   p.itemName writes "name is required"
    Likely origin: p.itemName at p.go:7

    `

  expect report_of(file, "order: bad email") == `
    No chain fits this line.
    The line may begin with a logger's text. Try again with just this end of it, of which 9 bytes are fixed text:
      bad email

    `
}
