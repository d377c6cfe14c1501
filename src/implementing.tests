// Which types implement an interface, when its methods have a library's types or type parameters.
import ./service { report_of }

test "a method that takes another of a library's types isn't called" {
  file = `
    package p
    import ("database/sql"; "errors"; "fmt"; "net/http")
    type Auth interface{ Check(*http.Request) error }
    type health struct{}; type token struct{}
    func (health) Check(*sql.DB) error { return errors.New("not ready") }
    func (token) Check(*http.Request) error { return errors.New("not ready") }
    func serve(a Auth, r *http.Request) error { return fmt.Errorf("auth: %w", a.Check(r)) }
    `

  expect report_of(file, "auth: not ready") == `
    One chain fits this line.

    Chain 1: p.serve → p.token.Check
    Fixed text: 15 of 15 bytes
      #1  p.go:7  p.serve writes "auth: {#2}"
      #2  p.go:7  p.serve calls p.token.Check
      #3  p.go:6  p.token.Check writes "not ready"
    Likely origin: p.token.Check at p.go:6

    `
}

test "a method that's for another type argument isn't called" {
  file = `
    package p
    import ("errors"; "fmt")
    type Store[T any] interface{ Get(id int) (T, error) }
    type User struct{}; type Order struct{}; type orders struct{}; type users struct{}
    var ErrNotFound = errors.New("not found")
    func (orders) Get(int) (Order, error) { return Order{}, ErrNotFound }
    func (users) Get(int) (User, error) { return User{}, ErrNotFound }
    func load(s Store[User]) error { _, err := s.Get(1); return fmt.Errorf("load user: %w", err) }
    `

  expect report_of(file, "load user: not found") == `
    One chain fits this line.

    Chain 1: p.load → p.users.Get
    Fixed text: 20 of 20 bytes
      #1  p.go:8  p.load writes "load user: {#2}"
      #2  p.go:8  p.load calls p.users.Get
      #3  p.go:7  p.users.Get uses p.ErrNotFound
      #4  p.go:5  p.ErrNotFound writes "not found"
    Likely origin: p.ErrNotFound, in p.users.Get at p.go:7

    `
}
