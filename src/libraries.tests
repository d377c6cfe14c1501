// The libraries whose errors are known without reading them.
import ./grammar { Grammar }
import ./service { chains, grammar_of_files, package }

const failing = `
  func a() error { return fmt.Errorf("a") }
  func b() error { return fmt.Errorf("b") }

  `

fn importing(path: Str, declarations: Str) -> Grammar {
  grammar_of_files([("p.go", "package p; import (\"fmt\"; \"{path}\")\n{failing}{declarations}")])
}

test "pkg/errors and its relatives make and wrap errors" {
  grammar = importing(each("github.com/pkg/errors", "github.com/cockroachdb/errors"), `
    func New() error { return errors.New("new") }
    func Wrap() error { return errors.Wrap(errors.WithStack(a()), "100% wrap") }
    func Wrapf(n int) error { return errors.Wrapf(b(), "row %d", n) }
    `)

  expect chains(grammar, "new") == ["New!"]
  expect chains(grammar, "100% wrap: a") == ["Wrap! Wrap>a a!"]
  expect chains(grammar, "row 1: b") == ["Wrapf! Wrapf>b b! | n=1"]
}

test "a gRPC status has its code and description" {
  grammar = importing(
    "google.golang.org/grpc/status",
    `
      func F() error { return status.Errorf(codes.Internal, "F: %v", a()) }
      `,
  )

  expect chains(grammar, "rpc error: code = Internal desc = F: a")
    == ["F! F>a a! | codes.Internal=Internal"]
}

test "errors.Join has a line for each error, in order" {
  grammar =
    package(failing + `func F() error { return fmt.Errorf("F: %w", errors.Join(a(), b())) }`)
  expect chains(grammar, "F: a\nb") == ["F! F! F>a a! F>b b!"]
  expect chains(grammar, "F: a") == ["F! F>a a!"] and chains(grammar, "F: b") == ["F! F>b b!"]
  expect chains(grammar, "F: b\na") == []
}

test "errors.Join of a slice has any number of lines" {
  grammar = package(
    failing + `
      func F(p bool) error { var errs []error; for p { errs = append(errs, a()) }; return errors.Join(errs...) }
      `
  )

  expect chains(grammar, "a\na\na") == ["F! F>a a! F! F>a a! F>a a!"]
}

test "an errgroup's Wait returns the errors of its own tasks" {
  grammar = importing(
    "golang.org/x/sync/errgroup",
    `
      func F() error {
        var g, other errgroup.Group
        g.Go(func() error { return a() })
        other.Go(b)
        return fmt.Errorf("F: %w", g.Wait())
      }
      func G(cmd *exec.Cmd) error { return fmt.Errorf("G: %w", cmd.Wait()) }
      `,
  )

  expect chains(grammar, "F: a") == ["F! F>F.func1 F.func1>a a!"] and chains(grammar, "F: b") == []
  expect chains(grammar, "G: x") == ["G! G<cmd.Wait() | error=x"]
}

test "an errgroup that has another name may have other tasks, whose errors are a blank" {
  grammar = importing(
    "golang.org/x/sync/errgroup",
    `
      func start(g *errgroup.Group) { g.Go(b) }
      func Lent() error { var g errgroup.Group; g.Go(a); start(&g); return fmt.Errorf("lent: %w", g.Wait()) }
      func Given(g *errgroup.Group) error { g.Go(a); return fmt.Errorf("given: %w", g.Wait()) }
      func Own() error { g, _ := errgroup.WithContext(nil); g.Go(a); g.TryGo(b); return fmt.Errorf("own: %w", g.Wait()) }
      `,
  )

  expect chains(grammar, "lent: b") == ["Lent! Lent<g.Wait() | error=b"]
  expect chains(grammar, "given: b") == ["Given! Given<g.Wait() | error=b"]
  expect chains(grammar, "own: b") == ["Own! Own>b b!"] and chains(grammar, "own: c") == []
}

test "a service's own errors package may offer a library's functions as variables" {
  grammar = grammar_of_files([
    ("go.mod", "module m"),
    (
      "errors/errors.go",
      `package errors; import ("errors"; "fmt"); var New, Errorf = errors.New, fmt.Errorf`,
    ),
    (
      "p.go",
      `
        package p
        import "m/errors"
        func a() error { return errors.New("a") }
        func F() error { return errors.Errorf("F: %w", a()) }
        `,
    ),
  ])

  expect chains(grammar, "F: a") == ["F! F>a a!"]
}

test "a library's function means the same under another name, unless that's ever changed" {
  (function, arguments, line) = each(
    ("errors.New", `"new"`, "new"),
    ("errors.Wrap", `a(), "wrap"`, "wrap: a"),
    ("errors.Wrapf", `a(), "row %d", 1`, "row 1: a"),
    ("errors.WithStack", `a()`, "a"),
    ("fmt.Errorf", `"%w, %w", a(), b()`, "a, b"),
  )

  alias = each("var f = {function}", "var _, f = 1, ({function})", "var f = g; var g = {function}")
  caller = `func F() error { return fmt.Errorf("F: %w", CALL) }`
  direct = caller.replace("CALL", "{function}({arguments})")
  indirect = "{alias}\n" + caller.replace("CALL", "f({arguments})")

  expected = chains(importing("github.com/pkg/errors", direct), "F: {line}")
  expect expected.size == 1
  expect chains(importing("github.com/pkg/errors", indirect), "F: {line}") == expected

  change = each("f = errors.Other", "errors.Set(&f)")
  changed = importing("github.com/pkg/errors", "{indirect}\nfunc init() \{ {change} }")
  expect chains(changed, "F: other").size == 1
}

test "another library's group may word its tasks' errors in its own way" {
  group = each("var g multierror.Group", "g := &multierror.Group\{}", "g := new(multierror.Group)")
  grammar = importing(
    "github.com/hashicorp/go-multierror",
    "func F() error \{ {group}; g.Go(a); return fmt.Errorf(`F: %w`, g.Wait()) }",
  )

  expect chains(grammar, "F: 1 error: a") == ["F! F<g.Wait() | error=1 error: a"]
}
