// Errors whose fields a library may overwrite, as a decoder does.
import ./grammar { Grammar }
import ./service { chains, grammar_of_files, report_of, reported }

const client = `
  package p
  import ("encoding/json"; "fmt"; "log")
  type APIError struct{ Msg string }
  func (e *APIError) Error() string { return "api: " + e.Msg }
  func parse(body []byte) error {
    e := &APIError{Msg: "unknown error"}
    json.Unmarshal(body, e)
    return e
  }
  func late() error { e := &APIError{Msg: "timeout"}; log.Print(e); return e }
  func Charge(body []byte) error {
    if body == nil { return fmt.Errorf("charge: %w", late()) }
    return fmt.Errorf("charge: %w", parse(body))
  }
  `

test "a default text that's decoded over is a blank, and is fixed text if the line has it" {
  (text, fixed) = each(("card declined", 13), ("unknown error", 26))
  expect report_of(client, "charge: api: {text}") == """
    One chain fits this line.

    Chain 1: p.Charge → p.parse
    Fixed text: {fixed} of 26 bytes
      #1  p.go:13  p.Charge writes "charge: \{#2}"
      #2  p.go:13  p.Charge calls p.parse
      #3  p.go:6   p.parse writes "api: \{e.Msg}"
                     e.Msg = "{text}"
    Likely origin: p.parse at p.go:6

    """
}

// A service in which F wraps the error of `get`, which has this body. G wraps one that's made in
// the same ways, and is never decoded.
fn getting(body: Str, declarations: Str = "") -> Grammar {
  grammar_of_files([
    (
      "p.go",
      `
        package p
        import ("encoding/json"; "errors"; "fmt"; "io"; "log"; "log/slog"; "os"; "reflect"; "x/lib")
        type E struct{ Msg string }
        func (e E) Error() string { return "api: " + e.Msg }
        func (e *E) Decode() { json.Unmarshal(body, e) }
        func (e *E) Log() *E { log.Print(e); return e }
        func (e E) DecodeCopy() { json.Unmarshal(body, &e) }
        func newE(msg string) *E { return &E{Msg: msg} }
        type Decoder interface{ Read(any) error }
        type Own struct{}
        func (Own) Read(v any) error { return decode(v) }
        type Stream interface{ Decode(any) error }
        type Sink interface{ Put(error) }
        type Lines struct{}
        func (Lines) Put(err error) { log.Print(err) }
        type Client struct { err *E; unmarshal func([]byte, any) error; stream Stream; logger *log.Logger }
        func newClient(u func([]byte, any) error) *Client { return &Client{unmarshal: u, stream: json.NewDecoder(nil)} }
        type Reply struct{ Fault *E }
        var body, c, unmarshal = []byte{}, newClient(json.Unmarshal), json.Unmarshal
        func decode(v any) error { return json.Unmarshal(body, v) }
        func decodeTwice(v interface{}) error { into := v; return decode(into) }
        func decodeAny[T any](v *T) { json.Unmarshal(body, v) }
        func decodeAll(vs ...any) { for _, v := range vs { decode(v) } }
        func decoded[T any](v T) T { decode(v); return v }
        func decodeError(err error) { json.Unmarshal(body, err) }
        func logf(format string, args ...any) { log.Printf(format, args...) }
        func F() error { return fmt.Errorf("F: %w", get()) }
        func G() error { e := newE("late"); logf("%v", e); return fmt.Errorf("G: %w", e.Log()) }
        func get() error { BODY }

        `.replace("BODY", body)
        + declarations,
    ),
  ])
}

// What may be done with the pointer $, and whether that can change the error.
const uses: List<(Text, Bool)> = [
  (`json.Unmarshal(body, $)`, true),
  (`json.NewDecoder(os.Stdin).Decode($)`, true),
  (`lib.Fill(1, $)`, true),
  (`lib.Request().SetError($)`, true),
  (`fmt.Sscan("x", $)`, true),
  (`errors.Decode(body, $)`, true),
  (`if len(body) > 0 { json.Unmarshal(body, $) }`, true),
  (`for range body { json.Unmarshal(body, $) }`, true),
  (`defer json.Unmarshal(body, $)`, true),
  (`func() { json.Unmarshal(body, $) }()`, true),
  (`type plain E; json.Unmarshal(body, (*plain)($))`, true),
  (`p := $; json.Unmarshal(body, p)`, true),
  (`p := $; json.Unmarshal(body, &p)`, true),
  (`var v any = $; json.Unmarshal(body, v)`, true),
  (`json.Unmarshal(body, &[]any{$})`, true),
  (`json.Unmarshal(body, &Reply{$})`, true),
  (`c.err = $; json.Unmarshal(body, c.err)`, true),
  (`json.Unmarshal(body, ($).Log())`, true),
  (`unmarshal(body, $)`, true),
  (`c.unmarshal(body, $)`, true),
  (`c.stream.Decode($)`, true),
  (`decode($)`, true),
  (`decodeTwice($)`, true),
  (`decodeAny($)`, true),
  (`decodeAll(nil, $)`, true),
  (`decodeError($)`, true),
  (`($).Decode()`, true),
  (`(*E).Decode($)`, true),
  (`f := ($).Decode; f()`, true),
  (`Decoder(Own{}).Read($)`, true),
  (`log.Print($)`, false),
  (`fmt.Fprintf(os.Stderr, "%v", $)`, false),
  (`c.logger.Printf("%v", $)`, false),
  (`slog.Error("failed", slog.Any("err", $))`, false),
  (`lib.Logger().WithError($).Warn("failed")`, false),
  (`json.NewEncoder(os.Stdout).Encode($)`, false),
  (`lib.Info().Msgf("%v", $)`, false),
  (`lib.Unwrap(lib.WithStack($)).Equals($)`, false),
  (`json.Marshal($)`, false),
  (`logf("%v", $)`, false),
  (`($).Log()`, false),
  (`Sink(Lines{}).Put($)`, false),
  (`_ = fmt.Errorf("%w", $)`, false),
  (`_ = errors.Join($, io.EOF)`, false),
  (`_ = errors.Is($, io.EOF) || os.IsNotExist($) || reflect.DeepEqual($, nil)`, false),
  (`var t *os.PathError; errors.As($, &t)`, false),
  (`lib.Fill(($).Error(), ($).Msg)`, false),
  (`lib.Fill(*$)`, false),
  (`decodeError(*$)`, false),
  (`($).DecodeCopy()`, false),
  (`p := *$; json.Unmarshal(body, &p)`, false),
  (`json.Unmarshal(body, &E{Msg: "other"})`, false),
]

test "a default text is a blank just if a library that may store there is handed its address" {
  (use, can_change) = uses[each(0..uses.size)]
  (make, pointer) =
    each((`e := &E{Msg: "none"}`, "e"), (`e := E{Msg: "none"}`, "&e"), (`e := newE("none")`, "e"))

  grammar = getting("{make}; {use.replace("$", pointer)}; return e")
  expect chains(grammar, "F: api: declined").size == if can_change { 1 } else { 0 }
  expect chains(grammar, "F: api: none").size == 1
  expect reported(grammar, "F: api: none", "Fixed text: ") == "12 of 12 bytes"
  expect chains(grammar, "G: api: declined") == []
}

test "an error is only overwritten from then on, but under each of its names" {
  (rest, count) = each(
    (`if body == nil { return e }; decode(e); return nil`, 0),
    (`err := fmt.Errorf("%w", e); decode(e); return err`, 0),
    (`decode(e); e = newE("none"); return e`, 0),
    (`p := e; decode(e); return p`, 1),
    (`var err error = e; decode(e); return err`, 1),
    (`c.err = e; decode(e); return c.err`, 1),
    (`c.err = e; decode(c.err); return c.err`, 1),
    (`r := Reply{e}; decode(&r); return r.Fault`, 1),
    (`all := []*E{e}; decode(all[0]); return all[0]`, 1),
    (`decode(&e); return e`, 1),
    (`var p *E; errors.As(e, &p); decode(p); return p`, 1),
    (`return func(p *E) error { decode(p); return p }(e)`, 1),
    (`return decoded(&E{Msg: "none"})`, 1),
  )

  grammar = getting(`e := &E{Msg: "none"}; ` + rest)
  expect chains(grammar, "F: api: declined").size == count
  expect chains(grammar, "F: api: none").size == 1
}

test "a copy that's in an interface can't be overwritten, and a pointer can" {
  (error, count) = each((`E{"none"}`, 0), (`&E{"none"}`, 1), (`newE("none")`, 1))
  grammar = getting("var err error = {error}; lib.Decode(err); return err")
  expect chains(grammar, "F: api: declined").size == count
}

test "a plain error is only overwritten by a function whose name says that it decodes" {
  (use, count) = each(
    (`lib.Observe(err)`, 0),
    (`lib.Client().Fail(1, err)`, 0),
    (`fmt.Sscan("x", err)`, 0),
    (`lib.MustDecode(err)`, 0),
    (`observe(err)`, 0),
    (`observeError(e)`, 0),
    (`var v any = err; lib.Observe(v)`, 0),
    (`all := []error{err}; lib.Observe(all...); err = all[0]`, 0),
    (`lib.Observe(&struct{ V any }{err})`, 0),
    (`func() { lib.Observe(err) }()`, 0),
    (`lib.DecodeBody(err)`, 1),
    (`json.Unmarshal(body, err)`, 1),
    (`lib.Row().Scan(err)`, 1),
    (`lib.Observe(err); decode(err)`, 1),
    (`unmarshal(body, err)`, 1),
    (`c.unmarshal(body, err)`, 1),
    (`c.stream.Decode(err)`, 1),
    (`lib.Observe(&struct{ V any }{1}); decode(&struct{ V any }{err})`, 1),
    (`lib.Observe(e)`, 1),
    (`lib.Observe(err.(*E))`, 1),
    (`switch p := err.(type) { case *E: lib.Observe(p) }`, 1),
  )

  grammar = getting(
    `e := &E{Msg: "none"}; var err error = e; USE; return err`.replace("USE", use),
    `func observe(v any) { lib.Observe(v) }; func observeError(err error) { lib.Observe(err) }`,
  )

  expect chains(grammar, "F: api: declined").size == count
  expect chains(grammar, "F: api: none").size == 1
}

test "canceling a context with an error adds no chain" {
  file = `
    package p
    import ("context"; "fmt")
    type E struct{ Op, Msg string }
    func (e *E) Error() string { return e.Op + ": " + e.Msg }
    func load() error { return &E{"load", "not found"} }
    func save() error { return &E{"save", "conflict"} }
    func work(n int) error { if n > 0 { return load() }; return save() }
    func Run(n int, stop context.CancelCauseFunc) error {
      err := work(n)
      stop(err)
      return fmt.Errorf("run: %w", err)
    }
    `

  expect report_of(file, "run: load: not found") == `
    One chain fits this line.

    Chain 1: p.Run → p.work → p.load
    Fixed text: 20 of 20 bytes
      #1  p.go:11  p.Run writes "run: {#2}"
      #2  p.go:9   p.Run calls p.work
      #3  p.go:7   p.work calls p.load
      #4  p.go:5   p.load writes "{e.Op}: {e.Msg}"
                     e.Op = "load"
                     e.Msg = "not found"
    Likely origin: p.load at p.go:5

    `
}

test "a line that begins at the error has one chain, whether or not it has the default" {
  grammar = getting(`e := newE("none"); if body != nil { decode(e) }; return e`)
  expect chains(grammar, "api: none") == ["get>newE newE! | e.Msg=none"]
  expect chains(grammar, "api: declined") == ["get>newE newE! | e.Msg=declined"]
}

test "each text that a decoder can reach is a blank, however it's printed" {
  (shape, text, made, default, other) = each(
    (`string`, `string(t)`, `T("a")`, "a", "b"),
    (`struct{ A, b string }`, `t.b + t.A`, `T{"a", "!"}`, "!a", "!b"),
    (`struct{ A string }`, `fmt.Sprintf("%q", t.A)`, `T{"a"}`, `"a"`, `"b"`),
    (`struct{ A E }`, `t.A.Error()`, `T{E{"a"}}`, "api: a", "api: b"),
    (`struct{ A error }`, `t.A.Error()`, `T{&E{"a"}}`, "api: a", "api: b"),
  )

  grammar = getting(
    "t := {made}; decode(&t); return t",
    "type T {shape}; func (t T) Error() string \{ return {text} }",
  )

  size = "F: {default}".size
  expect reported(grammar, "F: {default}", "Fixed text: ") == "{size} of {size} bytes"
  expect chains(grammar, each("F: {default}", "F: {other}")).size == 1
}

test "an embedded error is overwritten with the one that it's in" {
  grammar = getting(`t := &T{E{"a"}}; decode(t); return t`, "type T struct\{ E }")
  expect chains(grammar, "F: api: b") == ["F! F>get get! | e.Msg=b"]
}

test "a decoder may make an error for a field that has none" {
  grammar = getting(
    `t := &T{}; decode(t); return t`,
    `type T struct{ Cause *E }; func (t *T) Error() string { return "t: " + t.Cause.Error() }`,
  )

  expect chains(grammar, "F: t: api: b") == ["F! F>get get! get<Cause | e.Msg=b"]
}

test "a decoder can't set an unexported field, unless the type's own code replaces them all" {
  (method, count) = each(
    ("", 0),
    (`func (t *T) UnmarshalText(b []byte) error { *t = T{string(b)}; return nil }`, 1),
  )
  grammar = getting(
    `t := &T{"a"}; decode(t); return t`,
    `type T struct{ msg string }; func (t *T) Error() string { return t.msg }; ` + method,
  )

  expect chains(grammar, "F: b").size == count
}
