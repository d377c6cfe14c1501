// These tests run the real main, and the real Go reader, on a simulated machine.
import server/scenarios { CommandResult, run_command }

fn making(message: Str) -> Text {
  "package p\nimport \"errors\"\nfunc F() error \{ return errors.New(\"{message}\") }"
}

fn with_service(scene: fn()) {
  scenarios.run(main, autostart: false, () => {
    scenarios.write_file("shop/go.mod", "module shop")
    scenarios.write_file("shop/db/db.go", making("-1 rows"))
    scenarios.write_file("shop/paid/paid.go", "//go:build paid\n\n" + making("unpaid"))
    for path in ["a_test.go", "vendor/v/v.go", "testdata/t.go", ".git/g.go", "_old/o.go"] {
      scenarios.write_file("shop/{path}", making("left out"))
    }

    scenarios.write_file("docs/README.md", "")
    scene()
  })
}

const one_chain = `
  One chain fits this line.

  Chain 1: p.F
  Fixed text: 7 of 7 bytes
    #1  db/db.go:3  p.F writes "-1 rows"
  Likely origin: p.F at db/db.go:3

  `

fn refusal(message: Str) -> CommandResult {
  CommandResult { exit_code: 2, stderr: "errdecode: {message}\n" }
}

test "the line is an argument, or else standard input without its line ending" with scenarios {
  with_service(() => {
    expect run_command("shop '-1 rows'") == CommandResult { stdout: one_chain }
    for ending in ["", "\n", "\r\n"] {
      expect run_command("shop", input: "-1 rows{ending}") == CommandResult { stdout: one_chain }
    }
  })
}

test "tests, vendored code and files for other build tags aren't read" with scenarios {
  with_service(() => {
    no_chain = CommandResult { exit_code: 1, stdout: "No chain fits this line.\n" }
    expect run_command("shop 'left out'") == no_chain
    expect run_command("shop unpaid") == no_chain
    expect run_command("shop unpaid --tags free,paid").exit_code == 0
  })
}

test "a damaged file gets a warning, and the rest are still read" with scenarios {
  with_service(() => {
    scenarios.write_file("shop/db/bad.go", "packag")
    expect run_command("shop '-1 rows'") == CommandResult {
      stdout: one_chain,
      stderr: "errdecode: warning: skipped a file: db/bad.go:1:1: expected 'package', found packag\n",
    }
  })
}

test "input that can't be used is refused with 2" with scenarios {
  with_service(() => {
    expect run_command("missing x") == refusal("\"missing\": no such file or folder")
    expect run_command("docs x") == refusal("there are no Go files in docs")
    expect run_command("shop", input: "\n") == refusal("the line is empty")
    expect run_command("shop", input: [0xff]) == refusal("the line isn't UTF-8")
    expect run_command("shop x --top 0").exit_code == 2
  })
}

test "--log takes a whole line, and says what it found there" with scenarios {
  with_service(() => {
    expect run_command(`shop --log '{"err":"-1 rows"}'`)
      == CommandResult { stdout: "Error: \"-1 rows\"\n\n{one_chain}" }
    expect run_command("shop --log", input: "2027/01/09 14:03:07 -1 rows\n")
      == CommandResult { stdout: "Message: \"-1 rows\"\n\n{one_chain}" }
    expect run_command("shop --log 'msg=no err=unpaid'") == CommandResult {
      exit_code: 1,
      stdout: "Message: \"no\"\nError: \"unpaid\"\n\nNo chain fits this line.\n",
    }

    expect run_command("shop --log 'msg=no err=unpaid' --tags paid").exit_code == 0
  })
}

test "a log line that can't be used is refused with 2" with scenarios {
  with_service(() => {
    expect run_command(`shop --log '{"level":"ERROR","msg":"bill failed","err":"load: acc'`)
      == refusal("can't read the log line: must be JSON, but ends too soon")
    expect run_command("shop --log level=error")
      == refusal("the line has neither a message nor an error")
  })
}

test "a chain may only start at a logging call with --log" with scenarios {
  with_service(() => {
    scenarios.write_file("shop/a.go", `package a; import "log"; func A() { log.Print("up") }`)
    expect run_command("shop up").exit_code == 1
    expect run_command("shop up --log").stdout.contains(`#1  a.go:1  a.A logs "up"`)
  })
}
