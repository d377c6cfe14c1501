// Which methods a call through an interface can run.
import ./service { chains, grammar_of_files, package }

const stores = `
  type Store interface { Get(key string) error; Put() }
  type Disk struct{}
  func (*Disk) Get(string) error { return errors.New("x") }
  func (*Disk) Put() {}
  type Cache struct{ sync.Mutex }
  func (*Cache) Get(string) error { return errors.New("x") }
  type Other struct{}
  func (Other) Get(int) error { return errors.New("x") }
  func (Other) Put() {}
  type Service struct{ Store }
  func (s Service) F() error { return fmt.Errorf("F: %w", s.Get("k")) }

  `

test "a call runs the method of each type that implements the interface, and no others" {
  expect chains(package(stores), "F: x") == ["Service.F! Service.F>Disk.Get Disk.Get!"]
  expect chains(package(stores), "F: y") == []
}

test "two implementations that fit are two chains" {
  expect chains(package(stores + `func (*Cache) Put() {}`), "F: x")
    == ["Service.F! Service.F>Disk.Get Disk.Get!", "Service.F! Service.F>Cache.Get Cache.Get!"]
}

test "it may run a library's method, if a library's value is ever stored in the interface" {
  use = each(
    `func G() { _ = Service{Store: os.Stdin} }`,
    `func G(s *Service) { s.Store = os.Stdin }`,
    `func G(x any) { _ = x.(Store) }`,
    `func G() Store { return os.Stdin }`,
    `func G(...Store) { G(nil, os.Stdin) }`,
    `type File struct{ *os.File }; func G() { var _ Store = File{} }`,
  )

  expect chains(package(stores + use), "F: y") == ["Service.F! Service.F<s.Get(…) | error=y"]
}

test "an interface that nothing implements is a library's" {
  grammar = package(`
    type DB interface { Ping() error }
    func F(db DB) error { return fmt.Errorf("F: %w", db.Ping()) }
    `)

  expect chains(grammar, "F: y") == ["F! F<db.Ping() | error=y"]
}

test "a method that the interface embeds from a library is followed" {
  grammar = package(`
    type Log interface { io.Closer; Add() }
    type File struct{}
    func (File) Add() {}
    func (File) Close() error { return errors.New("x") }
    func F(log Log) error { return fmt.Errorf("F: %w", log.Close()) }
    `)

  expect chains(grammar, "F: x").first() == "F! F>File.Close File.Close!"
}

test "generic functions and types are followed, across packages" {
  grammar = grammar_of_files([
    ("go.mod", "module m"),
    (
      "box/box.go",
      `
        package box
        import "errors"
        type Box[T any] struct{}
        func (Box[T]) Take() (t T, err error) { return t, errors.New("x") }
        `,
    ),
    (
      "p.go",
      `
        package p
        import ("fmt"; "m/box")
        type Taker[T any] interface { Take() (T, error) }
        func take[T any, B Taker[T]](b B) (T, error) { return b.Take() }
        func F() error { _, err := take[int](box.Box[int]{}); return fmt.Errorf("F: %w", err) }
        `,
    ),
  ])

  expect chains(grammar, "F: x") == ["F! F>take take>box.Box.Take box.Box.Take!"]
}

test "a type may get the rest of an interface's methods from a library's type that it embeds" {
  grammar = package(`
    type Store interface { Get() error; Close() error }
    type Disk struct{ *os.File }
    func (Disk) Get() error { return errors.New("x") }
    func open() Store { return Disk{} }
    func F() error { return fmt.Errorf("F: %w", open().Get()) }
    `)

  expect chains(grammar, "F: x") == ["F! F>Disk.Get Disk.Get!"]
}

test "a method that's called straight on an assertion may be a library's" {
  grammar = package(`
    type Syncer interface { Sync() error }
    type Own struct{}
    func (Own) Sync() error { return errors.New("x") }
    func F(x any) error { return fmt.Errorf("F: %w", x.(Syncer).Sync()) }
    `)

  expect chains(grammar, "F: y") == ["F! F<x.(Syncer).Sync() | error=y"]
}

test "a call runs the method that the value has, wherever each of its methods is from" {
  (fields, has_own_close) = each(
    ("*os.File", false),
    ("io.Closer", false),
    ("base", false),
    ("closer", true),
    ("closer; sync.Mutex", true),
  )

  store = each(
    `func open() Store { return &Disk{} }`,
    `func open() (s Store) { s = Disk{}; return }`,
    `func open() Store { return []Store{Disk{}}[0] }`,
    `func open() Store { return Store(Disk{}) }`,
    `func open() Store { return wide() }; func wide() interface{ Store; Put() } { return Disk{} }`,
  )

  grammar = package("""
    type Store interface \{ Get() error; Close() error }
    type base struct\{ *os.File }
    type closer struct\{}
    func (closer) Close() error \{ return errors.New("own") }
    type Disk struct\{ {fields} }
    func (Disk) Get() error \{ return errors.New("disk") }
    func (Disk) Put() \{}
    type Cache struct\{ sync.Mutex }
    func (*Cache) Get() error \{ return errors.New("cache") }
    func Get() error \{ return fmt.Errorf("get: %w", open().Get()) }
    func Close() error \{ return fmt.Errorf("close: %w", open().Close()) }
    {store}
    """)

  expect chains(grammar, "get: disk") == ["Get! Get>Disk.Get Disk.Get!"]
  expect chains(grammar, "get: cache") == []
  expect chains(grammar, "close: other").is_empty() == has_own_close
}

test "an interface that's asserted may hold a library's value, wherever the assertion stands" {
  call = each(
    "x.(Store).Get(``)",
    "(x.(Store)).Get(``)",
    "Service\{x.(Store)}.Get(``)",
    "Store.Get(x.(Store), ``)",
  )
  grammar = package(stores + "func G(x any) error \{ return fmt.Errorf(`G: %w`, {call}) }")
  expect chains(grammar, "G: y").size == 1
}

test "a method that the interface embeds from a library may be a library's" {
  (methods, stored) = each(
    ("io.Closer; Add()", "Disk\{}"),
    ("io.Closer; Add()", "os.NewLog()"),
    ("io.Reader; io.Closer", "os.Stdin"),
  )

  grammar = package("""
    type Log interface \{ {methods} }
    type Own struct\{}
    func (Own) Add() \{}
    func (Own) Close() error \{ return errors.New("x") }
    type Disk struct\{ *os.File }
    func (Disk) Add() \{}
    func F() error \{ var log Log = {stored}; return fmt.Errorf("F: %w", log.Close()) }
    """)

  expect chains(grammar, "F: y") == ["F! F<log.Close() | error=y"]
}
