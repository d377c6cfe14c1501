// Which types implement an interface, when its methods have a library's types or type parameters.
import ./service { chains, package, report_of }

test "a method that takes another of a library's types isn't called" {
  file = `
    package p
    import ("database/sql"; "errors"; "fmt"; "net/http")
    type Auth interface{ Check(*http.Request) error }
    type health struct{}; type token struct{}
    func (health) Check(*sql.DB) error { return errors.New("not ready") }
    func (token) Check(*http.Request) error { return errors.New("not ready") }
    func serve(a Auth, r *http.Request) error { return fmt.Errorf("auth: %w", a.Check(r)) }
    `

  expect report_of(file, "auth: not ready") == `
    One chain fits this line.

    Chain 1: p.serve → p.token.Check
    Fixed text: 15 of 15 bytes
      #1  p.go:7  p.serve writes "auth: {#2}"
      #2  p.go:7  p.serve calls p.token.Check
      #3  p.go:6  p.token.Check writes "not ready"
    Likely origin: p.token.Check at p.go:6

    `
}

test "a method that's for another type argument isn't called" {
  file = `
    package p
    import ("errors"; "fmt")
    type Store[T any] interface{ Get(id int) (T, error) }
    type User struct{}; type Order struct{}; type orders struct{}; type users struct{}
    var ErrNotFound = errors.New("not found")
    func (orders) Get(int) (Order, error) { return Order{}, ErrNotFound }
    func (users) Get(int) (User, error) { return User{}, ErrNotFound }
    func load(s Store[User]) error { _, err := s.Get(1); return fmt.Errorf("load user: %w", err) }
    `

  expect report_of(file, "load user: not found") == `
    One chain fits this line.

    Chain 1: p.load → p.users.Get
    Fixed text: 20 of 20 bytes
      #1  p.go:8  p.load writes "load user: {#2}"
      #2  p.go:8  p.load calls p.users.Get
      #3  p.go:7  p.users.Get uses p.ErrNotFound
      #4  p.go:5  p.ErrNotFound writes "not found"
    Likely origin: p.ErrNotFound, in p.users.Get at p.go:7

    `
}

const stores = `
  type Store[T any] interface{ Get() (T, error); Close() error }
  type User struct{}; type Order struct{}; type users struct{}; type orders struct{}
  func (users) Get() (User, error) { return User{}, nil }
  func (users) Close() error { return errors.New("x") }
  func (orders) Get() (Order, error) { return Order{}, nil }
  func (orders) Close() error { return errors.New("x") }

  `

// The types whose Close is called, if F has this signature and calls that of s.
fn closed_by(signature: Str, declarations: Str = "") -> List<Text> {
  caller = "func {signature} error \{ return fmt.Errorf(`F: %w`, s.Close()) }"
  chains(package("{stores}{declarations}\n{caller}"), "F: x")
    .filter_map(chain => { chain.cut('>').1.map(callee => "{callee.cut('.').0}") })
}

test "a type parameter may be any one type that its constraint allows" {
  expect closed_by("F[T any](s Store[T])") == ["users", "orders"]
  expect closed_by("F[T any, S Store[T]](s S)") == ["users", "orders"]
  expect closed_by("F[S Store[User]](s S)") == ["users"]
  expect closed_by("F[T any](s interface\{ Get() (T, error); Close() error })")
    == ["users", "orders"]
  expect closed_by("F[T any](s Store[[]T])") == []
  expect closed_by("F[T User | int](s Store[T])") == ["users"]
  expect closed_by("F[T ~struct\{}](s Store[T])") == ["users", "orders"]
  expect closed_by("F[T ~int](s Store[T])") == []
  expect closed_by("F[T os.Some | os.Other](s Store[T])") == ["users", "orders"]
  expect closed_by("F[T interface\{ ID() }](s Store[T])", "func (Order) ID() \{}") == ["orders"]
}

test "a generic type's parameters aren't those of the method that makes the call" {
  lists = `
    type lists[T any] struct{}
    func (lists[T]) Get() ([]T, error) { return nil, nil }
    func (lists[T]) Close() error { return errors.New("x") }
    `

  expect closed_by("(lists[T]) F(s Store[T])", lists) == ["users", "orders", "lists"]
  expect closed_by("(lists[T]) F(s Store[[][]T])", lists) == ["lists"]
}

test "a wrapper that embeds the interface only passes on to the same type argument" {
  wrapper = each("type logged[T any] struct\{ Store[T] }", "type logged struct\{ Store[Order] }")
  expect closed_by("F(s Store[User])", wrapper) == ["users"]
}

test "types that are declared in terms of themselves are compared without harm" {
  (declarations, parameter) = each(
    ("type A = []A", "A"),
    ("type A = os.List[A]", "A"),
    ("type A interface\{ M() interface\{ A } }", "interface\{ A }"),
    ("type A interface\{ B }; type B interface\{ A }", "A"),
  )

  odd = """
    {declarations}
    type odd[T A] struct\{}
    func (odd[T]) Put({parameter}, T, []T) \{}
    func (odd[T]) Close() error \{ return errors.New("x") }
    """

  expect closed_by("F[T any](s interface\{ Put({parameter}, T, T); Close() error })", odd) == []
  expect closed_by("F(s interface\{ Put({parameter}, int, int); Close() error })", odd) == []
}
