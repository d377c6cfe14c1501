// Which calls' errors can reach a variable. Here a, b and c all fail with the same text, so only
// the flow of the code tells them apart.
import ./service { chains, package }

// The functions that F's `err` can come from, where its body has `return WRAP`.
fn callees(body: Str) -> Text {
  grammar = package(
    `
      func a() error { return errors.New("x") }
      func b() error { return errors.New("x") }
      func c() (int, error) { return 0, errors.New("x") }
      func F(p, q bool, ch chan int) (err error) {
      `
      + "\n"
      + body.replace("WRAP", `errors.New("F: " + err.Error())`)
      + "\n}"
  )

  chains(grammar, "F: x").map(chain => chain.trim_prefix("F! F>")[..1]).sorted().join("")
}

expect callees(`err = a(); err = b(); return WRAP`) == "b"
expect callees(`_, err = c(); return WRAP`) == "c"
expect callees(`e := a(); err, e = e, b(); return WRAP`) == "a"
expect callees(`var e = b(); err = error(e).(error); return WRAP`) == "b"
expect callees(`err = a(); { err := b(); _ = err }; return WRAP`) == "a"
expect callees(`err = a(); err = WRAP; return`) == "a"
expect callees(`err = a(); return nil; return WRAP`) == ""

expect callees(`if p { err = a() } else { err = b() }; return WRAP`) == "ab"
expect callees(`err = a(); if p { err = b(); return nil }; return WRAP`) == "a"
expect callees(`err = a(); if p { err = b(); panic(err) }; return WRAP`) == "a"
expect callees(`if err := a(); err != nil { return WRAP }; return b()`) == "a"

// Once an error has been checked, it can't be what fails later.
expect callees(`if err = a(); err != nil { return }; if p { err = b() }; return WRAP`) == "b"
expect callees(`if err = a(); !(nil == err) { return }; if p { err = b() }; return WRAP`) == "b"
expect callees(`if err = a(); err != nil || p { return }; if q { err = b() }; return WRAP`) == "b"
expect callees(`if err = a(); err != nil && p { return }; if q { err = b() }; return WRAP`) == "ab"
expect callees(`if err = a(); err == nil { err = b() }; return WRAP`) == "ab"

expect callees(`for p { if q { return WRAP }; err = a() }; return nil`) == "a"
expect callees(`err = a(); for range 3 { err = b() }; return WRAP`) == "ab"
expect callees(`err = a(); for { err = b(); if p { break } }; return WRAP`) == "b"
expect callees(`for ; p; { if q { err = a(); continue }; err = b() }; return WRAP`) == "ab"
expect callees(`L: for { for { err = a(); break L }; err = b() }; return WRAP`) == "a"
expect callees(`for p { switch { case q: err = a(); continue }; err = b() }; return WRAP`) == "ab"

expect callees(`err = a(); switch { case p: err = b() }; return WRAP`) == "ab"

expect callees(`err = a(); switch { default: _, err = c(); case p: err = b() }; return WRAP`)
  == "bc"

expect callees(`switch { case p: err = a(); fallthrough; case q: return WRAP }; return nil`) == "a"

expect callees(`switch err = a(); err { case nil: if p { err = b() }; return WRAP }; return nil`)
  == "b"

expect callees(`switch err := a().(type) { case error: return WRAP }; return nil`) == "a"
expect callees(`select { case <-ch: err = a(); case ch <- 1: err = b() }; return WRAP`) == "ab"

expect callees(`err = a(); if p { goto L }; err = b(); return nil; L: return WRAP`) == "a"
expect callees(`L: if p { return WRAP }; err = a(); goto L`) == "a"
expect callees(`goto M; L: return WRAP; M: err = b(); goto L`) == "b"

test "an error from a library is a blank, which is named by its call" {
  grammar = package(`
    func F(path string) error {
      _, err := os.ReadFile(path)
      return errors.New("read: " + err.Error())
    }
    `)

  expect chains(grammar, "read: denied") == ["F! F<os.ReadFile(path) | error=denied"]
}

test "a string is followed while all that it can hold is known" {
  grammar = package(`
    func F(p bool, name string) error {
      verb, unit := "read", "row"
      if p { verb = "write"; name = "nobody" }
      verb += "s"
      var scanned string
      fmt.Scan(&scanned)
      return errors.New(name + " " + verb + " " + unit + scanned)
    }
    `)

  expect chains(grammar, "nobody writes row 7") == ["F! | name=nobody unit=row scanned= 7"]
  expect chains(grammar, "nobody skips row 7") == []
}
