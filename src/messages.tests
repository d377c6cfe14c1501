import ./service { chains, grammar_of_files, package }

test "a message is fixed text, with a blank for each string that's added to it" {
  grammar = package(`
    const prefix = "db: "
    func Closed() error { return errors.New(prefix + "closed") }
    func Missing(key string) (int, error) {
      return 0, errors.New("no " + key + " in " + os.Getenv("DB"))
    }
    `)

  expect chains(grammar, "db: closed") == ["Closed!"]
  expect chains(grammar, "no id in users") == ["Missing! | key=id os.Getenv(…)=users"]
  expect chains(grammar, "db: closed!") == []
}

test "a chain starts at the function that made the error, and not at one that passes it on" {
  grammar = package(`
    func Outer() (int, error) { return Inner() }
    func Inner() (int, error) { return 0, errors.New("bad") }
    `)

  expect chains(grammar, "bad") == ["Inner!"]
}

test "a library is known by its import path, and not by its name" {
  grammar = grammar_of_files([
    ("a.go", `package p; import e "errors"; func A() error { return e.New("a") }`),
    ("b.go", `package p; import "example.com/errors"; func B() error { return errors.New("b") }`),
  ])

  expect chains(grammar, "a") == ["A!"] and chains(grammar, "b") == []
}

test "two calls on one line are two chains" {
  grammar = package(`
    func a() error { return errors.New("a") }
    func F(p bool) error { err := a(); if p { err = a() }; return fmt.Errorf("F: %w", err) }
    `)

  expect chains(grammar, "F: a") == ["F! F>a a!", "F! F>a a!"]
}

test "a string that's built in a loop is one chain, and doesn't crowd out the others" {
  grammar = package(`
    func List(names []string) error {
      text, separator := "missing ", ""
      for _, name := range names { text += separator + name; separator = ", " }
      return errors.New(text)
    }
    func Other(what string) error { return fmt.Errorf("%s, b", what) }
    `)

  expect chains(grammar, "missing a, b") == ["List! | name=a name=b", "Other! | what=missing a"]
}
