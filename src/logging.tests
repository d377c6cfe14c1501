// Chains that start at a logging call.
import ./service { log_chains, log_report_of, logging_file }

const billing = `
  package p
  import ("fmt"; "log"; "log/slog")
  func find(id string) error { return fmt.Errorf("account %q is locked", id) }
  func bill(id string) error { return fmt.Errorf("load: %w", find(id)) }
  func cancel(id string) error { return fmt.Errorf("load: %w", find(id)) }
  func route(id string) error { return bill(id) }
  func Bill(l *slog.Logger, id string) { l.Error("bill failed", "id", id, "undo", cancel(id), "err", route(id)) }
  func Cancel(id string) { log.Printf("cancel %s failed: %v", id, cancel(id)) }
  func complain(msg string, err error) { slog.Error(msg, slog.String("error", err.Error())) }
  func Sweep(id string) { complain("sweep failed", cancel(id)) }
  func Renew(id string) { complain("renew failed", bill(id)) }
  `

test "an error may be printed in a call's message" {
  expect log_report_of(billing, `2027/01/09 14:03:07 cancel 7 failed: load: account "7" is locked`)
    == """
      Message: `cancel 7 failed: load: account "7" is locked`

      One chain fits this line.

      Chain 1: p.Cancel → p.cancel → p.find
      Fixed text: 40 of 44 bytes
        #1  p.go:8  p.Cancel logs "cancel \{id} failed: \{#2}"
                      id = "7"
        #2  p.go:8  p.Cancel calls p.cancel
        #3  p.go:5  p.cancel writes "load: \{#4}"
        #4  p.go:5  p.cancel calls p.find
        #5  p.go:3  p.find writes "account \{id} is locked"
                      id = `"7"`
      Likely origin: p.find at p.go:3

      """
}

test "the message settles which of two errors with the same text it is" {
  line = `{"time":"2027-01-09T14:03:07Z","level":"ERROR","msg":"bill failed","id":"7","undo":"load: account \"7\" is locked","err":"load: account \"7\" is locked"}`
  expect log_report_of(billing, line) == """
    Message: "bill failed"
    Error: `load: account "7" is locked`

    One chain fits this line.

    Chain 1: p.Bill → p.route → p.bill → p.find
    Fixed text: 35 of 38 bytes
      #1  p.go:7  p.Bill logs "bill failed" with \{#2}
      #2  p.go:7  p.Bill calls p.route
      #3  p.go:6  p.route calls p.bill
      #4  p.go:4  p.bill writes "load: \{#5}"
      #5  p.go:4  p.bill calls p.find
      #6  p.go:3  p.find writes "account \{id} is locked"
                    id = `"7"`
    Likely origin: p.find at p.go:3

    """
}

test "a chain through a helper starts at its caller" {
  line = `2027/01/09 14:03:07 ERROR sweep failed error="load: account \"7\" is locked"`
  expect log_report_of(billing, line) == """
    Message: "sweep failed"
    Error: `load: account "7" is locked`

    One chain fits this line.

    Chain 1: p.Sweep → p.cancel → p.find
    Fixed text: 36 of 39 bytes
      #1  p.go:10  p.Sweep calls p.complain
      #2  p.go:9   p.complain logs "\{msg}" with \{#3}
                     msg = "sweep failed"
      #3  p.go:10  p.Sweep calls p.cancel
      #4  p.go:5   p.cancel writes "load: \{#5}"
      #5  p.go:5   p.cancel calls p.find
      #6  p.go:3   p.find writes "account \{id} is locked"
                     id = `"7"`
    Likely origin: p.find at p.go:3

    """
}

test "an error that a library logged has its own chain" {
  line = `{"level":"error","grpc":{"msg":"bill failed"},"error":"load: account \"7\" is locked","message":"finished call"}`
  file = billing.replace(
    `cancel(id string) error { return fmt.Errorf("load`,
    `cancel(id string) error { return fmt.Errorf("drop`,
  )
  expect log_report_of(file, line) == """
    Message: "finished call"
    Error: `load: account "7" is locked`

    One chain fits this line.

    Chain 1: p.bill → p.find
    Fixed text: 24 of 40 bytes
      #1  p.go:4  p.bill writes "load: \{#2}"
      #2  p.go:4  p.bill calls p.find
      #3  p.go:3  p.find writes "account \{id} is locked"
                    id = `"7"`
    Likely origin: p.find at p.go:3

    """
}

// A file whose function F has this body.
fn running(body: Str) -> Text {
  logging_file("func F(s string, n int, ctx context.Context) \{ err := a(); {body} }")
}

test "each way to print a message fits, with or without a newline at its end" {
  file = running(
    each(
      `log.Printf("no: %v", err)`,
      `log.Printf("no: %s\n", err.Error())`,
      `log.Fatalf("no: %v\n\n", err)`,
      `log.Print("no: ", err)`,
      `log.Panic("no: ", err, "\n")`,
      `log.Println("no:", err)`,
      `log.Fatalln("no: " + err.Error())`,
      `log.Print(fmt.Sprintf("no: %v\n", err))`,
      `m := s; if n > 0 { m = "no: " + err.Error() }; log.Print(m)`,
      `go log.Printf("no: %v", err)`,
    )
  )

  expect log_chains(file, "no: a") == ["F# F>a a!"]
  expect log_chains(file, each("no: b", "on: a")) == []
}

test "a newline is kept if the line's message has it" {
  expect log_chains(running(`log.Printf("no\n")`), `msg="no\n"`) == ["F#"]
}

test "a call whose message has no fixed text of its own isn't where a chain starts" {
  file = running(
    each(
      `log.Print(s)`,
      `log.Println(err)`,
      `log.Fatal(err.Error())`,
      `log.Printf("%s%v\n", s, err)`,
      `log.Print(fmt.Errorf("%w", err))`,
      `m := s; if n > 0 { m = "no" }; log.Print(m, err)`,
    )
  )

  expect log_chains(file, "a") == ["a!"]
}

test "an error that's made for the call is part of its message" {
  file = running(`log.Fatal(fmt.Errorf("no: %w", err))`)
  expect log_chains(file, "no: a") == ["F# F! F>a a!"]
}

test "a message with several strings that have fixed text is one chain" {
  file = running(`x, y := s, s; if n > 0 { x, y = "x", "y" }; log.Print(x, y)`)
  expect log_chains(file, "xy") == ["F# | x=x y=y"]
}

test "a message's own chains are listed beside those from logging calls" {
  file = logging_file(
    `func F() { log.Print("no: ", a()) }; func G() error { return fmt.Errorf("no: %w", a()) }`
  )
  expect log_chains(file, "no: a") == ["F# F>a a!", "G! G>a a!"]
}

test "a call only has the errors that can reach it" {
  file = running(
    `if err != nil { log.Print("one: ", err); err = b() }; log.Print("two: ", err); return; log.Print("three")`
  )
  expect log_chains(file, each("one: a", "two: b")).size == 1
  expect log_chains(file, each("one: b", "two: a", "three")) == []
}

test "a deferred call only has a later error if it looks at it later" {
  (deferred, count) = each(
    (`log.Print("no: ", err)`, 0),
    (`show(err)`, 0),
    (`func(e error) { log.Print("no: ", e) }(err)`, 0),
    (`func() { log.Print("no: ", err) }()`, 1),
    (`showAt(&err)`, 1),
  )

  file = logging_file(
    `
      func show(err error) { log.Print("no: ", err) }
      func showAt(err *error) { log.Print("no: ", *err) }
      func F() (err error) { err = a(); defer CALL; return b() }
      `.replace("CALL", deferred)
  )

  expect log_chains(file, "no: a").count(chain => chain.contains("F>a")) == 1 - count
  expect log_chains(file, "no: b").count(chain => chain.contains("F>b")) == count
}

test "an error doesn't get past a call that exits or panics" {
  (call, count) = each(
    (`log.Panicf("x")`, 0),
    (`zap.L().Fatal("x")`, 0),
    (`logrus.WithError(err).Fatalln("x")`, 0),
    (`zlog.Fatal().Err(err).Send()`, 0),
    (`zlog.Fatal()`, 1),
    (`zlog.Error().Err(err).Msg("x")`, 1),
    (`zap.L().DPanic("x")`, 1),
  )

  file = running(`if err != nil { CALL }; log.Print("no: ", err)`.replace("CALL", call))
  expect log_chains(file, "no: a").size == count
}

test "a call that logs no error doesn't fit a line that has one" {
  expect log_chains(running(`log.Print("no")`), "msg=no err=a") == ["a!"]
}

test "a joined error's newline is escaped in the line" {
  file = `
    package p
    import ("errors"; "github.com/sirupsen/logrus")
    func check() error { return errors.Join(errors.New("no name"), errors.New("no mail")) }
    func Save(id int) { logrus.WithError(check()).WithField("id", id).Errorf("save %d failed", id) }
    `

  line =
    `time="2027-01-09T14:03:07Z" level=error msg="save 12 failed" error="no name\nno mail" id=12`
  expect log_report_of(file, line) == `
    Message: "save 12 failed"
    Error: "no name\nno mail"

    One chain fits this line.

    Chain 1: p.Save → p.check
    Fixed text: 27 of 29 bytes
      #1  p.go:4  p.Save logs "save {id} failed" with {#2}
                    id = "12"
      #2  p.go:4  p.Save calls p.check
      #3  p.go:3  p.check writes "{#4}\n{#5}"
      #4  p.go:3  p.check writes "no name"
      #5  p.go:3  p.check writes "no mail"
    Likely origin: p.check at p.go:3

    `
}

test "an error that a library handed to the call has its own chain too" {
  file = `
    package p
    import ("fmt"; "github.com/gin-gonic/gin"; "go.uber.org/zap")
    func find(id string) error { return fmt.Errorf("account %q is locked", id) }
    func Get(c *gin.Context) { c.Error(find(c.Param("id"))) }
    func After(l *zap.Logger, c *gin.Context) { err := c.Errors.Last(); l.Error("request failed", zap.Error(err)) }
    `

  line =
    `{"level":"error","ts":1799503387.5,"msg":"request failed","error":"account \"7\" is locked"}`
  expect log_report_of(file, line) == """
    Message: "request failed"
    Error: `account "7" is locked`

    2 chains fit this line.
    Those that match more fixed text come first.

    Chain 1: p.find
    Fixed text: 18 of 35 bytes
      #1  p.go:3  p.find writes "account \{id} is locked"
                    id = `"7"`
    Likely origin: p.find at p.go:3

    Chain 2: p.After
    Fixed text: 14 of 35 bytes
      #1  p.go:5  p.After logs "request failed" with \{#2}
      #2  p.go:5  p.After gets an error from c.Errors.Last()
                    error = `account "7" is locked`
    Likely origin: c.Errors.Last(), in p.After at p.go:5

    """
}
