// These tests run the real main, and the real Go reader, on a simulated machine.
import server/scenarios { CommandResult, run_command }

fn making(message: Str) -> Text {
  "package p\nimport \"errors\"\nfunc F() error \{ return errors.New(\"{message}\") }"
}

fn with_service(scene: fn()) {
  scenarios.run(main, autostart: false, () => {
    scenarios.write_file("shop/go.mod", "module shop")
    scenarios.write_file("shop/db/db.go", making("-1 rows"))
    scenarios.write_file("shop/paid/paid.go", "//go:build paid\n\n" + making("unpaid"))
    for path in ["a_test.go", "vendor/v/v.go", "testdata/t.go", ".git/g.go", "_old/o.go"] {
      scenarios.write_file("shop/{path}", making("left out"))
    }

    scenarios.write_file("docs/README.md", "")
    scene()
  })
}

const one_chain = `
  One chain fits this line.

  Chain 1: p.F
  Fixed text: 7 of 7 bytes
    #1  db/db.go:3  p.F writes "-1 rows"
  Likely origin: p.F at db/db.go:3

  `

fn refusal(message: Str) -> CommandResult {
  CommandResult { exit_code: 2, stderr: "errdecode: {message}\n" }
}

test "the line is an argument, or else standard input without its line ending" with scenarios {
  with_service(() => {
    expect run_command("shop '-1 rows'") == CommandResult { stdout: one_chain }
    for ending in ["", "\n", "\r\n"] {
      expect run_command("shop", input: "-1 rows{ending}") == CommandResult { stdout: one_chain }
    }
  })
}

test "tests, vendored code and files for other build tags aren't read" with scenarios {
  with_service(() => {
    no_chain = CommandResult { exit_code: 1, stdout: "No chain fits this line.\n" }
    expect run_command("shop 'left out'") == no_chain
    expect run_command("shop unpaid") == no_chain
    expect run_command("shop unpaid --tags free,paid").exit_code == 0
  })
}

test "a damaged file gets a warning, and the rest are still read" with scenarios {
  with_service(() => {
    scenarios.write_file("shop/db/bad.go", "packag")
    expect run_command("shop '-1 rows'") == CommandResult {
      stdout: one_chain,
      stderr: "errdecode: warning: skipped a file: db/bad.go:1:1: expected 'package', found packag\n",
    }
  })
}

test "input that can't be used is refused with 2" with scenarios {
  with_service(() => {
    expect run_command("missing x") == refusal("\"missing\": no such file or folder")
    expect run_command("docs x") == refusal("there are no Go files in docs")
    expect run_command("shop", input: "\n") == refusal("the line is empty")
    expect run_command("shop", input: [0xff]) == refusal("the line isn't UTF-8")
    expect run_command("shop x --top 0").exit_code == 2
  })
}

test "--log takes a whole line, and says what it found there" with scenarios {
  with_service(() => {
    expect run_command(`shop --log '{"err":"-1 rows"}'`)
      == CommandResult { stdout: "Error: \"-1 rows\"\n\n{one_chain}" }
    expect run_command("shop --log", input: "2027/01/09 14:03:07 -1 rows\n")
      == CommandResult { stdout: "Message: \"-1 rows\"\n\n{one_chain}" }
    expect run_command("shop --log 'msg=no err=unpaid'") == CommandResult {
      exit_code: 1,
      stdout: "Message: \"no\"\nError: \"unpaid\"\n\nNo chain fits this line.\n",
    }

    expect run_command("shop --log 'msg=no err=unpaid' --tags paid").exit_code == 0
  })
}

test "a log line that can't be used is refused with 2" with scenarios {
  with_service(() => {
    expect run_command(`shop --log '{"level":"ERROR","msg":"bill failed","err":"load: acc'`)
      == refusal("can't read the log line: must be JSON, but ends too soon")
    expect run_command("shop --log level=error")
      == refusal("the line has neither a message nor an error")
  })
}

test "a chain may only start at a logging call with --log" with scenarios {
  with_service(() => {
    scenarios.write_file("shop/a.go", `package a; import "log"; func A() { log.Print("up") }`)
    expect run_command("shop up").exit_code == 1
    expect run_command("shop up --log").stdout.contains(`#1  a.go:1  a.A logs "up"`)
  })
}

const handlers = `
  package api
  import ("fmt"; "go.uber.org/zap")
  func find(id int) error { return fmt.Errorf("account %d is locked", id) }
  func load(id int) error { return find(id) }
  func route(id int) error { return load(id) }
  func Get(l *zap.Logger, id int) { l.Error("request failed", zap.Error(find(id))) }
  func Bill(l *zap.Logger, id int) { l.Error("request failed", zap.Error(load(id))) }
  func Cancel(l *zap.Logger, id int) { l.Error("request failed", zap.Error(route(id))) }
  `

const slog_handlers = `
  package api
  import ("fmt"; "log/slog")
  func find(id int) error { return fmt.Errorf("account %d is locked", id) }
  func load(id int) error { return find(id) }
  func route(id int) error { return load(id) }
  func Get(l *slog.Logger, id int) { l.Error("request failed", "error", find(id)) }
  func Bill(l *slog.Logger, id int) { l.Error("request failed", "error", load(id)) }
  func Cancel(l *slog.Logger, id int) { l.Error("request failed", "error", route(id)) }
  `

const from_get = `
  Fixed text: 32 of 33 bytes
    #1  internal/api/p.go:6  api.Get logs "request failed" with {#2}
    #2  internal/api/p.go:6  api.Get calls api.find
    #3  internal/api/p.go:3  api.find writes "account {id} is locked"
                               id = "7"
  Likely origin: api.find at internal/api/p.go:3
  `

const from_bill = `
  Fixed text: 32 of 33 bytes
    #1  internal/api/p.go:7  api.Bill logs "request failed" with {#2}
    #2  internal/api/p.go:7  api.Bill calls api.load
    #3  internal/api/p.go:4  api.load calls api.find
    #4  internal/api/p.go:3  api.find writes "account {id} is locked"
                               id = "7"
  Likely origin: api.find at internal/api/p.go:3
  `

const from_cancel = `
  Fixed text: 32 of 33 bytes
    #1  internal/api/p.go:8  api.Cancel logs "request failed" with {#2}
    #2  internal/api/p.go:8  api.Cancel calls api.route
    #3  internal/api/p.go:5  api.route calls api.load
    #4  internal/api/p.go:4  api.load calls api.find
    #5  internal/api/p.go:3  api.find writes "account {id} is locked"
                               id = "7"
  Likely origin: api.find at internal/api/p.go:3
  `

const request_failed = "Message: \"request failed\"\nError: \"account 7 is locked\"\n"

const three_tie = `
  3 chains fit this line.
  Those that match more fixed text come first. The first 3 match equally much.
  `

fn zap_line(caller: Str) -> Text {
  `{"level":"error","ts":1799503387.5,"caller":"CALLER","msg":"request failed","error":"account 7 is locked"}`.replace(
    "CALLER",
    caller,
  )
}

// Runs the command on the folder svc, which has a go.mod and these files.
fn expect_result(files: [(Str, Str)], arguments: Str, expected: CommandResult, input: Str = "") {
  scenarios.run(main, autostart: false, () => {
    scenarios.write_file("svc/go.mod", "module m\n\ngo 1.23\n")
    for (path, text) in files { scenarios.write_file("svc/{path}", text) }
    expect run_command("svc {arguments}", input: input) == expected
  })
}

fn expect_report(file: Str, arguments: Str, report: Str) {
  expect_result([("internal/api/p.go", file)], arguments, CommandResult { stdout: "{report}\n" })
}

test "the chain that was logged at the line's caller is marked, and comes first" with scenarios {
  expect_report(
    handlers,
    "--log '{zap_line("api/p.go:8")}'",
    """
      {request_failed}
      {three_tie}

      Chain 1: api.Cancel → api.route → api.load → api.find (at the line's caller)
      {from_cancel}

      Chain 2: api.Get → api.find
      {from_get}

      Chain 3: api.Bill → api.load → api.find
      {from_bill}
      """,
  )
}

test "--top counts from the new order" with scenarios {
  line = `time=2027-01-09T14:03:07.000Z level=ERROR source=/build/svc/internal/api/p.go:8 msg="request failed" error="account 7 is locked"`
  expect_report(
    slog_handlers,
    "--log --top 1 '{line}'",
    """
      {request_failed}
      More than 1 chain fits this line, and --top shows more.
      Those that match more fixed text come first. Some that aren't shown match as much as the first.

      Chain 1: api.Cancel → api.route → api.load → api.find (at the line's caller)
      {from_cancel}
      """,
  )
}

test "the caller may be slog's object" with scenarios {
  line = `{"time":"2027-01-09T14:03:07Z","level":"ERROR","source":{"function":"m/internal/api.Bill","file":"m/internal/api/p.go","line":7},"msg":"request failed","error":"account 7 is locked"}`
  expect_report(
    slog_handlers,
    "--log '{line}'",
    """
      {request_failed}
      {three_tie}

      Chain 1: api.Bill → api.load → api.find (at the line's caller)
      {from_bill}

      Chain 2: api.Get → api.find
      {from_get}

      Chain 3: api.Cancel → api.route → api.load → api.find
      {from_cancel}
      """,
  )
}

test "a caller in another file, or one that only hands up the error, changes nothing"
    with scenarios {
  expect_report(
    handlers,
    "--log '{zap_line(each("pi/p.go:8", "api/p.go:5"))}'",
    """
      {request_failed}
      {three_tie}

      Chain 1: api.Get → api.find
      {from_get}

      Chain 2: api.Bill → api.load → api.find
      {from_bill}

      Chain 3: api.Cancel → api.route → api.load → api.find
      {from_cancel}
      """,
  )
}

test "the line's caller may be a helper's" with scenarios {
  file = `
    package api
    import ("fmt"; "go.uber.org/zap")
    func find(id int) error { return fmt.Errorf("account %d is locked", id) }
    func load(id int) error { return find(id) }
    func complain(l *zap.Logger, err error) { l.Error("request failed", zap.Error(err)) }
    func Get(l *zap.Logger, id int) { complain(l, find(id)) }
    func Bill(l *zap.Logger, id int) { complain(l, load(id)) }
    `

  expect_report(
    file,
    "--log '{zap_line("api/p.go:7")}'",
    `
      Message: "request failed"
      Error: "account 7 is locked"

      2 chains fit this line.
      Those that match more fixed text come first. The first 2 match equally much.

      Chain 1: api.Bill → api.load → api.find (at the line's caller)
      Fixed text: 32 of 33 bytes
        #1  internal/api/p.go:7  api.Bill calls api.complain
        #2  internal/api/p.go:5  api.complain logs "request failed" with {#3}
        #3  internal/api/p.go:7  api.Bill calls api.load
        #4  internal/api/p.go:4  api.load calls api.find
        #5  internal/api/p.go:3  api.find writes "account {id} is locked"
                                   id = "7"
      Likely origin: api.find at internal/api/p.go:3

      Chain 2: api.Get → api.find
      Fixed text: 32 of 33 bytes
        #1  internal/api/p.go:6  api.Get calls api.complain
        #2  internal/api/p.go:5  api.complain logs "request failed" with {#3}
        #3  internal/api/p.go:6  api.Get calls api.find
        #4  internal/api/p.go:3  api.find writes "account {id} is locked"
                                   id = "7"
      Likely origin: api.find at internal/api/p.go:3
      `,
  )
}

test "a line with no error may name its caller too" with scenarios {
  file = `
    package api
    import "log/slog"
    func Open(l *slog.Logger) { l.Warn("pool is empty") }
    func Drain(l *slog.Logger) { l.Warn("pool is empty") }
    `

  expect_report(
    file,
    `--log 'level=WARN source=billing caller=p.go:4 msg="pool is empty"'`,
    `
      Message: "pool is empty"

      2 chains fit this line.
      Those that match more fixed text come first. The first 2 match equally much.

      Chain 1: api.Drain (at the line's caller)
      Fixed text: 13 of 13 bytes
        #1  internal/api/p.go:4  api.Drain logs "pool is empty"
      Likely origin: api.Drain at internal/api/p.go:4

      Chain 2: api.Open
      Fixed text: 13 of 13 bytes
        #1  internal/api/p.go:3  api.Open logs "pool is empty"
      Likely origin: api.Open at internal/api/p.go:3
      `,
  )
}

test "a chain with more fixed text comes before one at the line's caller" with scenarios {
  file = `
    package p
    import ("fmt"; "github.com/gin-gonic/gin"; "go.uber.org/zap")
    func find(id string) error { return fmt.Errorf("account %q is locked", id) }
    func Get(c *gin.Context) { c.Error(find(c.Param("id"))) }
    func After(l *zap.Logger, c *gin.Context) { err := c.Errors.Last(); l.Error("request failed", zap.Error(err)) }
    `

  line =
    `{"level":"error","caller":"p.go:5","msg":"request failed","error":"account \"7\" is locked"}`
  stdout = """
    Message: "request failed"
    Error: `account "7" is locked`

    2 chains fit this line.
    Those that match more fixed text come first.

    Chain 1: p.find
    Fixed text: 18 of 35 bytes
      #1  p.go:3  p.find writes "account \{id} is locked"
                    id = `"7"`
    Likely origin: p.find at p.go:3

    Chain 2: p.After (at the line's caller)
    Fixed text: 14 of 35 bytes
      #1  p.go:5  p.After logs "request failed" with \{#2}
      #2  p.go:5  p.After gets an error from c.Errors.Last()
                    error = `account "7" is locked`
    Likely origin: c.Errors.Last(), in p.After at p.go:5

    """

  expect_result([("p.go", file)], "--log '{line}'", CommandResult { stdout })
}

const copying = `
  package p
  import ("errors"; "fmt")
  var ErrFull = errors.New("disk is full")
  func write() error { return ErrFull }
  func Copy(from, to string) error { return fmt.Errorf("copy %s to %s: %w", from, to, write()) }
  `

test "a line that two blanks could share in another way is one chain" with scenarios {
  stdout = `
    One chain fits this line.

    Chain 1: p.Copy → p.write
    Fixed text: 23 of 30 bytes
      #1  p.go:5  p.Copy writes "copy {from} to {to}: {#2}"
                    from = "a"
                      or perhaps "a to b"
                    to = "b to c"
                      or perhaps "c"
      #2  p.go:5  p.Copy calls p.write
      #3  p.go:4  p.write uses p.ErrFull
      #4  p.go:3  p.ErrFull writes "disk is full"
    Likely origin: p.ErrFull, in p.write at p.go:4

    `

  expect_result([("p.go", copying)], "'copy a to b to c: disk is full'", CommandResult { stdout })
}

test "after a logger's label, the report points to the error" with scenarios {
  stdout = `
    No chain fits this line.
    The line may begin with a logger's text. Try again with just this end of it, of which 23 bytes are fixed text:
      copy a to b: disk is full

    `

  input = "14:03:07 [worker] copy a to b: disk is full\n"
  expect_result([("p.go", copying)], "", CommandResult { exit_code: 1, stdout }, input)
}

test "a line that's only its ending is refused" with scenarios {
  expect_result([("p.go", copying)], "", refusal("the line is empty"), "\n")
}

test "with --log, the end that's pointed to may be a logging call's" with scenarios {
  file = `
    package p
    import ("errors"; "log")
    func write() error { return errors.New("disk is full") }
    func Sync(n int) { if err := write(); err != nil { log.Printf("sync %d failed: %v", n, err) } }
    `

  stdout = `
    Message: "worker-3 | sync 7 failed: disk is full"

    No chain fits this line.
    The line may begin with a logger's text. Try again with just this end of it, of which 26 bytes are fixed text:
      sync 7 failed: disk is full

    `

  arguments = "--log 'worker-3 | sync 7 failed: disk is full'"
  expect_result([("p.go", file)], arguments, CommandResult { exit_code: 1, stdout })
}

test "a deferred helper wraps the error of an errgroup's task" with scenarios {
  file = `
    package p
    import ("fmt"; "golang.org/x/sync/errgroup")
    func annotate(err *error, op string) { if *err != nil { *err = fmt.Errorf("%s: %w", op, *err) } }
    func check(n int) error { if n > 9 { return fmt.Errorf("row %d is bad", n) }; return nil }
    func Sync(n int) (err error) {
      defer annotate(&err, "sync")
      var g errgroup.Group
      g.Go(func() error { return check(n) })
      return g.Wait()
    }
    `

  stdout = `
    One chain fits this line.

    Chain 1: p.Sync → p.Sync.func1 → p.check
    Fixed text: 17 of 19 bytes
      #1  p.go:6  p.Sync calls p.annotate
      #2  p.go:3  p.annotate writes "{op}: {#3}"
                    op = "sync"
      #3  p.go:8  p.Sync calls p.Sync.func1
      #4  p.go:8  p.Sync.func1 calls p.check
      #5  p.go:4  p.check writes "row {n} is bad"
                    n = "12"
    Likely origin: p.check at p.go:4

    `

  expect_result([("p.go", file)], "'sync: row 12 is bad'", CommandResult { stdout })
}

test "a quoted field that's assigned elsewhere keeps its text, in one chain" with scenarios {
  file = `
    package p
    import "fmt"
    type E struct{ Msg string }
    func (e *E) Error() string { return fmt.Sprintf("api says %q", e.Msg) }
    func Charge() error { return &E{Msg: "quota exceeded"} }
    func Translate(e *E, s string) { e.Msg = s }
    `

  stdout = """
    One chain fits this line.

    Chain 1: p.Charge
    Fixed text: 25 of 25 bytes
      #1  p.go:5  p.Charge writes "api says \{e.Msg}"
                    e.Msg = `"quota exceeded"`
    Likely origin: p.Charge at p.go:5

    """

  expect_result([("p.go", file)], `'api says "quota exceeded"'`, CommandResult { stdout })
}

test "a call goes to the file that the build tags choose" with scenarios {
  dial = `
    package p
    import "errors"
    func dial() error { return errors.New("not allowed") }
    `

  open = `
    package p
    import "fmt"
    func Open() error { return fmt.Errorf("open: %w", dial()) }
    `

  stdout = `
    One chain fits this line.

    Chain 1: p.Open → p.dial
    Fixed text: 17 of 17 bytes
      #1  p.go:3     p.Open writes "open: {#2}"
      #2  p.go:3     p.Open calls p.dial
      #3  fips.go:5  p.dial writes "not allowed"
    Likely origin: p.dial at fips.go:5

    `

  expect_result(
    [
      ("p.go", open),
      ("fips.go", "//go:build fips\n\n{dial}"),
      ("plain.go", "//go:build !fips\n\n{dial}"),
      ("p_test.go", making("open: not allowed")),
      ("vendor/x/x.go", making("open: not allowed")),
    ],
    "--tags audit,fips 'open: not allowed'",
    CommandResult { stdout },
  )
}
