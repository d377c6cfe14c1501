// Functions that log what they're passed.
import ./service { log_chains, log_report_of, logging_file }

// A file in which A and B each run `call`, with their own message for M and their own error for E.
fn calling(call: Str, declarations: Str) -> Text {
  callers = [("A", `"one"`, "a()"), ("B", `"two"`, "b()")].map(((name, message, error)) => {
    body = call.replace("$M", message).replace("$E", error)
    "func {name}(l *slog.Logger, id string) \{ {body} }\n"
  })

  logging_file(callers.join("") + `func main() { A(nil, "7"); B(nil, "7") }` + "\n" + declarations)
}

// A chain's steps, without its values.
fn steps(file: Str, line: Str) -> List<Text> {
  log_chains(file, line).map(chain => "{chain.cut('|').0.trim()}")
}

test "a helper only logs each caller's error with that caller's message" {
  (call, helper, route) = each(
    (`h($M, $E)`, `func h(m string, err error) { slog.Error(m, "err", err) }`, "A>h h#"),
    (`h($M, $E.Error())`, `func h(m, why string) { slog.Error(m, "err", why) }`, "A>h h#"),
    (
      `h($M, "id", id, "err", $E)`,
      `func h(m string, kv ...any) { slog.Error(m, kv...) }`,
      "A>h h#",
    ),
    (`h($M, "err", $E)`, `func h(m, k string, err error) { slog.Error(m, k, err) }`, "A>h h#"),
    (`h(l.With("err", $E), $M)`, `func h(l *slog.Logger, m string) { l.Error(m) }`, "A>h h#"),
    (`h($M, slog.Any("err", $E))`, `func h(m string, x slog.Attr) { slog.Error(m, x) }`, "A>h h#"),
    (
      `err := $E; defer h($M, &err)`,
      `func h(m string, p *error) { slog.Error(m, "err", *p) }`,
      "A>h h#",
    ),
    (
      `h($M, []error{$E})`,
      `func h(m string, all []error) { for _, e := range all { slog.Error(m, "err", e) } }`,
      "A>h h#",
    ),
    (
      `go g($M, $E)`,
      `func g(m string, err error) { h(err, m) }; func h(err error, m string) { slog.Error(m, "err", err) }`,
      "A>g g>h h#",
    ),
    (
      `I(T{}).H($M, $E)`,
      `type I interface{ H(string, error) }; type T struct{}; func (T) H(m string, err error) { slog.Error(m, "err", err) }`,
      "A>T.H T.H#",
    ),
    (
      `h($M, $E)`,
      `func h(m string, err error) { go func() { slog.Error(m, "err", err) }() }`,
      "A>h h.func1#",
    ),
    (
      `h($M)($E)`,
      `func h(m string) func(error) { return func(err error) { slog.Error(m, "err", err) } }`,
      "A>h.func1 h.func1#",
    ),
    (
      `h($M, $E)`,
      `func h(m string, err error) { f := func(e error) { slog.Error(m, "err", e) }; f(err) }`,
      "A>h h>h.func1 h.func1#",
    ),
    (
      `h($M, $E, 3)`,
      `func h(m string, err error, n int) { if n > 0 { h(m, err, n-1) }; slog.Error(m, "err", err) }`,
      "A>h h#",
    ),
  )

  file = calling(call, helper)
  expect steps(file, "msg=one err=a") == ["{route} A>a a!"]
  expect steps(file, "msg=one err=b") == ["b!"]
  expect steps(file, "msg=three err=a") == ["a!"]
}

test "a helper may take a list of fields" {
  (call, helper) = each(
    (
      `h($M, zap.String("id", id), zap.Error($E))`,
      `func h(m string, all ...zap.Field) { zap.L().Error(m, all...) }`,
    ),
    (
      `h($M, []zap.Field{zap.Error($E)})`,
      `func h(m string, all []zap.Field) { zap.L().With(all...).Error(m) }`,
    ),
    (
      `h($M, $E, slog.String("id", id))`,
      `func h(m string, err error, all ...slog.Attr) { slog.LogAttrs(nil, 0, m, append(all, slog.Any("error", err))...) }`,
    ),
    (
      `h($M, $E)`,
      `func h(m string, err error) { var all []zap.Field; all = append(all, zap.Error(err)); zap.L().Error(m, all...) }`,
    ),
    (
      `h($M, logrus.Fields{"id": id, "error": $E})`,
      `func h(m string, f logrus.Fields) { logrus.WithFields(f).Error(m) }`,
    ),
  )

  file = calling(call, helper)
  expect steps(file, "msg=one error=a") == ["A>h h# A>a a!"]
  expect steps(file, "msg=one error=b") == ["b!"]
}

test "a helper may be a function value" {
  (call, helper) = each(
    (`f := h; f("%s: %v", $M, $E)`, ""),
    (`S{h}.logf("%s: %v", $M, $E)`, `type S struct{ logf func(string, ...any) }`),
    (`Logf("%s: %v", $M, $E)`, `var Logf = h`),
  )

  file = calling(call, `func h(f string, args ...any) { log.Printf(f, args...) }; ` + helper)
  expect steps(file, "one: a") == ["A>h h# A>a a!"]
  expect steps(file, "one: b") == []
}

test "a helper may take a format, and its caller's constants are fixed text" {
  (call, helper) = each(
    (`h($M + " %d: %v", 5, $E)`, `func h(f string, args ...any) { log.Printf(f + "\n", args...) }`),
    (
      `h("%s 5: %v", $M, $E)`,
      `func h(f string, args ...any) { slog.Info(fmt.Sprintf(f, args...)) }`,
    ),
    (`h($M, $E)`, `func h(m string, err error) { log.Println(m, "5:", err) }`),
    (`h($M, "5:", $E)`, `func h(args ...any) { log.Println(args...) }`),
    (`h($M, " ", 5, ": ", $E)`, `func h(args ...any) { logrus.Error(args...) }`),
    (`h($M + " 5: ", $E)`, `func h(args ...any) { log.Output(2, fmt.Sprint(args...)) }`),
    (`h(fmt.Sprintf("%s 5: %v", $M, $E))`, `func h(m string) { log.Print(m) }`),
  )

  file = calling(call, helper)
  expect steps(file, "one 5: a") == ["A>h h# A>a a!"]
  expect log_report_of(file, "one 5: a").contains("Fixed text: 8 of 8 bytes")
  expect steps(file, "one 5: b") == []
}

test "a helper's operands have a space between them if neither is a string" {
  file = logging_file(
    `func h(args ...any) { log.Print(args...) }; func F() { h("no", 1, 2, a(), b(), "!") }`
  )
  expect steps(file, "no1 2 a b!") == ["F>h h# F>a a! F>b b!"]
  expect steps(file, each("no 1 2 a b!", "no12 a b!", "no1 2 a b !")) == []
}

test "a function isn't a helper for what has no share in the line's message or error" {
  file = logging_file(`
    func get(id string) error { return fmt.Errorf("get %s", id) }
    func F(id string, undo error) { slog.Error("no", "id", id, "undo", undo, "err", get(id)) }
    func G(err error) { slog.Error("bad", "err", err) }
    func main() { F("7", a()); G(a()); G(b()) }
    `)

  expect log_chains(file, `msg=no err="get 8"`) == ["F# F>get get! | id=8"]
  expect log_chains(file, "msg=bad") == ["G#"]
  expect log_chains(file, "msg=bad err=b") == ["main>G G# main>b b!"]
}

test "a string that's logged is still a blank in the errors that are returned" {
  file = logging_file(`
    func get(id string) (int, error) { log.Print("getting ", id); return 0, fmt.Errorf("get %s", id) }
    func F() { _, err := get("7"); log.Print("no: ", err) }
    `)

  expect log_chains(file, "getting 7") == ["F>get get# | id=7"]
  expect log_chains(file, "getting 8") == []
  expect log_chains(file, "no: get 8") == ["F# F>get get! | id=8"]
  expect log_chains(file, "err=\"get 8\"") == ["get! | id=8"]
}

test "a helper's string may go into the error that it logs" {
  file = calling(
    `h($M, $E)`,
    `func h(op string, err error) { log.Print("no ", wrap(op, err)) }; `
      + `func wrap(op string, err error) error { return fmt.Errorf("%s: %w", op, err) }`,
  )

  // wrap's own chain fits any such line, since its op is a blank there.
  by_itself = "h>wrap wrap! A>a a!"
  expect steps(file, "no one: a") == ["A>h h# {by_itself}", by_itself]
  expect steps(file, "no two: a") == [by_itself]
}

test "a function that returns a logger only has each caller's own fields" {
  file = calling(
    `named(l.With("err", $E)).Error($M)`,
    `func named(l *slog.Logger) *slog.Logger { return l.With("in", "p") }`,
  )

  expect steps(file, "msg=one err=a") == ["A# A>a a!"]
  expect steps(file, "msg=one err=b") == ["b!"]
}

test "a caller that passes no known text isn't where a chain starts" {
  file = logging_file(`
    func h(what string) { log.Print("no ", what) }
    func A() { h("disk") }
    func B(s string) { h(s) }
    `)

  expect log_chains(file, "no disk") == ["A>h h# | what=disk", "h# | what=disk"]
  expect log_report_of(file, "no disk")
    .contains("Likely origin: p.h at p.go:6, for p.A at p.go:7\n")
}

test "each call of a helper has its own chain, even with the same arguments" {
  file = logging_file(`
    func h(err error) { log.Print("no: ", err) }
    func F() { err := a(); h(err); h(err) }
    `)

  expect log_chains(file, "no: a") == ["F>h h# F>a a!", "F>h h# F>a a!"]
}

test "a library may pass a helper any error" {
  (callers, known) = each(("", 0), ("func F() \{ lib.OnError(h); h(a()) }", 1))
  file = logging_file(`func h(err error) { slog.Error("no", "err", err) }; ` + callers)
  expect log_chains(file, "msg=no err=x") == ["h# h<err | error=x"]
  expect log_chains(file, "msg=no err=a").count(chain => chain.contains("h# F>a")) == known
}

test "a callback is only given the errors of the callers that pass it" {
  file = calling(
    `h(func(err error) { slog.Error($M, "err", err) }, $E)`,
    `func h(f func(error), err error) { f(err) }`,
  )

  expect steps(file, "msg=one err=a") == ["A>h h>A.func1 A.func1# A>a a!"]
  expect steps(file, "msg=one err=b") == ["b!"]
}

test "a helper that logs a task's error only has each caller's own task" {
  file = calling(
    `h($M, func() error { return $E })`,
    `func h(m string, task func() error) { slog.Error(m, "err", task()) }`,
  )

  expect steps(file, "msg=one err=a") == ["A>h h# h>A.func1 A.func1>a a!"]
  expect steps(file, "msg=one err=b") == ["b!"]
}

test "a message may be built on by three helpers" {
  file = logging_file(`
    func write(s string) { log.Print(s) }
    func output(s string) { write("p: " + s) }
    func warn(s string) { output("warning: " + s) }
    func F() { warn("no disk") }
    `)

  expect steps(file, "p: warning: no disk") == ["F>warn warn>output output>write write#"]
  expect steps(file, "p: warning: no tape") == []
}

test "a recursive helper that builds on what it's passed comes to an end" {
  file = logging_file(`
    func h(path string, err error) { log.Print("at ", path, ": ", err); h(path + "/x", fmt.Errorf("in %w", err)) }
    func F() { h("top", a()) }
    `)

  expect steps(file, "at top: a").first() == "F>h h# F>a a!"
  expect not steps(file, "at top/x/x: in in a").is_empty()
}

test "a recursive helper that nothing else calls may be passed anything" {
  file = logging_file(`func H(s string, err error) { log.Print("at ", s, ": ", err); H(s, err) }`)
  expect steps(file, "at x: y").first() == "H# H<err"
}
