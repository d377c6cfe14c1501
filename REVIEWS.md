# Reviews

## 2027-01-09, at 5c6ce3d
I ran about 170 small Go programs, and gave the built command the errors and the log lines that they really wrote.
I also tried zap, logrus and zerolog calls (as source only), callers in each form of line, long lines, 1,000 joined
errors, Go's own source, links, a file cut short, and modules beside and inside each other. Nothing panicked, and I
found no fault in marking the line's caller, beyond the gaps that are listed last.

### Bugs, worst first
Each source is one file beside a go.mod, with its package clause and imports left out. The rules are those in NOTES.md.
"No chain" means that the program printed "No chain fits this line." and exited with 1.

**1. A helper that stores its error loses its callers' text.** Validators and parsers are often written like this.
```go
type V struct{ err error }
func (v *V) fail(format string, args ...any) { v.err = fmt.Errorf(format, args...) }
func checkAge(v *V, age int) { v.fail("age %d is too low", age) }
func Run() error { v := &V{}; checkAge(v, 3); return v.err }
```
- Line: `age 3 is too low`, which Run returns.
- Right: a chain through checkAge and V.fail (rule 5). A function that takes `...any` is a helper, so its caller's
  constants are fixed text.
- Got: no chain. It's the same with `v.errs = append(v.errs, …)` and `errors.Join`. If something wraps the error,
  the origin is given as the helper, the whole text is one blank, and the function that wrote it isn't named.

**2. A map's entry isn't read if its key is a library's constant.**
```go
var routes = map[string]func(string) error{
	http.MethodGet: func(id string) error { return fmt.Errorf("no user %q", id) },
}
func Run() error { return routes["GET"]("7") }
```
- Line: `no user "7"`.
- Right: Run → routes.func1, as it is with the key `"GET"` (rule 5, and a collection stands for its elements "whatever
  their keys").
- Got: no chain. So does `no such user`, when a function returns an element of
  `map[int]error{http.StatusNotFound: ErrNoUser}`. With `--log`, a logging call in such an entry is missed.

**3. A 10 KB line takes 9 GB, if an `Error` method adds its parts one at a time.**
```go
type E struct{ Code int; Body, ID string }
func (e *E) Error() string {
	s := fmt.Sprintf("status %d", e.Code)
	if e.Body != "" { s += ": " + e.Body }
	if e.ID != "" { s += " (request " + e.ID + ")" }
	return s
}
func Call(body, id string) error { return fmt.Errorf("call: %w", &E{500, body, id}) }
```
- Line: `call: status 500: `, then 10,000 times `x`, then ` (request 7)`. A proxy's error page is about that long.
- Right: an answer at once. With one `Sprintf` in the method, 14,000 bytes take 0.07 s and 3 MB.
- Got: the right chain, after 16 s and 9.4 GB. 2,000 bytes take 390 MB, and 14,000 take 31 s and 18 GB, so it would
  use up a laptop's memory. With `--log`, `log.Print("call failed: ", err, os.Args[1])` takes 2 GB for a line of 20 KB.

**4. The likely origin is wrong if a sentinel is copied to wrap a cause.**
```go
type E struct{ Msg string; Err error }
func (e *E) Error() string { return e.Msg + ": " + e.Err.Error() }
func (e *E) Wrap(err error) *E { c := *e; c.Err = err; return &c }
var ErrDB = &E{Msg: "database failure"}
func query() error { return errors.New("pool is closed") }
func Run() error { return ErrDB.Wrap(query()) }
```
- Line: `database failure: pool is closed`.
- Right: the origin is main.query, since it's the innermost step. The report itself lists it last, as #5.
- Got: "One chain fits", the title `main.Run` with no query in it, and "Likely origin: main.ErrDB, in main.Run".

**5. A string that's set by its own method keeps its first value.** `Set` and `UnmarshalText` are written like this.
```go
type Mode string
func (m *Mode) Set(s string) { *m = Mode(s) }
func start(s string) error { var m Mode; m.Set(s); return fmt.Errorf("mode %q is off", m) }
```
- Line: `mode "slow" is off`, which `start("slow")` returns.
- Right: start, with m as a blank (rule 5).
- Got: no chain. `mode "" is off` fits, with every byte counted as fixed.

**6. A call through an interface goes to a type that doesn't implement it.**
```go
type Auth interface{ Check(*http.Request) error }
type token struct{}
func (token) Check(*http.Request) error { return errors.New("token expired") }
type health struct{}
func (health) Check(*sql.DB) error { return errors.New("database is down") }
func serve(a Auth) error { return fmt.Errorf("auth: %w", a.Check(nil)) }
```
- Line: `auth: database is down`.
- Right: no step into health.Check, since Go wouldn't compile that call (rule 2, and SPEC.md's "a call that the source allows").
- Got: "One chain fits", serve → health.Check. If both methods write the same text, the false chain ties with the real one.

**7. Five rarer lines that Go really returned get no chain.** Each should get its function's chain (rule 5), and
README.md names none of these gaps.

| Line | Source |
|-|-|
| `load: [E42] no user` | `fmt.Errorf("load: %w", &E{42, "no user"})`, where `Error` returns `e.Msg`, and E's `Format` method prints `"[E%d] %s"`. It's the same if `Format` only adds text for `%+v`, and that's the verb. |
| `validate: <nil>` | `var err error = check(); if err != nil { return fmt.Errorf("validate: %w", err) }`, where `check() *E` returns nil |
| `parse: bad token` | `fmt.Errorf("parse: %w", parse())`, with `func parse() (err error) { defer func() { recover() }(); err = errors.New("bad token"); panic("bail out") }` |
| `undo: undo: full` | `func Run() (err error) { for range 2 { defer func() { err = fmt.Errorf("undo: %w", err) }() }; return errors.New("full") }` |
| `dot: x` | `Errorf("dot: %w", New("x"))`, after `import . "fmt"` and `import . "errors"`. I checked this one with `go vet`, and didn't run it. |

**8. Some packages that Go compiles are taken for libraries, with no warning.**
- Input: `fmt.Errorf("top: %w", store.Get())`, where Get returns `errors.New("boom")`, and the line `top: boom`. Get is
  in `_gen/`, or in `internal/vendor/`, or go.mod has its module's name in a `module ( … )` block.
- Right: a chain into Get, since the files are "those that `go build ./...` compiles".
- Got: the chain stops at "gets an error from", and the caller is given as the origin. So it does for a package's
  folder that's a link to the outside. That may not be read, but a linked file gets a warning and a folder doesn't.

### For the owner to decide
I tried these, and they could mislead someone in an incident. All but the last two are gaps that README.md or NOTES.md names.
- **The line's caller loses to one byte of fixed text** (NOTES.md's open question). If a logs
  `fmt.Sprintf("retry %d failed", n)` and b logs `"retry 3 failed"`, then a's own line lists b first, and `--top 1`
  shows only b. The ticket asks for the marked chains first.
- **`source=db:5432` counts as the caller,** so a later `caller=p.go:5` marks nothing. Nor is `defer slog.Info(…)` marked.
- **An error that's an enum may have any of its texts.** If `Error` is a `switch` on the code, a function that returns
  `NotFound` is listed for the text of `Denied`, and came first in my case.
- **An `Error` method with a `strings.Builder` hides the cause.** The report says that one chain fits, gives the wrapper
  as the likely origin, and suggests that the real wrapping is "a logger's text".
- **A literal that a library keeps gets no chain,** as when one that's passed to `time.AfterFunc` sets an `err` that the
  function resets afterwards. Nothing says that the program couldn't follow it.
- **A "gets an error from" step doesn't print its fixed text.** `bill: account 7 is locked` is shown as `"bill: {#2}"`
  and `e.ID = "7"`, so a reader can't join that into the line, as SPEC.md promises.
- **More logging calls are missed than README.md lists.** Only the error's own chain is shown for a
  `slog.Attr{Key: "error", …}` literal, for zap's `Check` and `Write`, and for zerolog's `ev.Err(err)` as a statement.
  For `defer logErr(&err)` with a local err, the logging call is listed, but isn't joined to the error's chain.
- **One chain is counted many times** if `v.errs = append(v.errs, err)` feeds `errors.Join`. Three joined errors give
  "8 chains fit", which differ only by extra "reads v.errs" steps, and fill `--top`.
