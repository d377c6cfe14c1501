# Reviews

## 2027-01-09, at 5c6ce3d
I ran about 170 small Go programs, and gave the built command the errors and the log lines that they really wrote.
I also tried zap, logrus and zerolog calls (as source only), callers in each form of line, long lines, 1,000 joined
errors, Go's own source, links, a file cut short, and modules beside and inside each other. Nothing panicked, and I
found no fault in marking the line's caller, beyond the gaps that are listed last.

### Bugs, worst first
Each source is one file beside a go.mod, with its package clause and imports left out. The rules are those in NOTES.md.
"No chain" means that the program printed "No chain fits this line." and exited with 1.

**1. A helper that stores its error loses its callers' text.** Validators and parsers are often written like this.
```go
type V struct{ err error }
func (v *V) fail(format string, args ...any) { v.err = fmt.Errorf(format, args...) }
func checkAge(v *V, age int) { v.fail("age %d is too low", age) }
func Run() error { v := &V{}; checkAge(v, 3); return v.err }
```
- Line: `age 3 is too low`, which Run returns.
- Right: a chain through checkAge and V.fail (rule 5). A function that takes `...any` is a helper, so its caller's
  constants are fixed text.
- Got: no chain. It's the same with `v.errs = append(v.errs, …)` and `errors.Join`. If something wraps the error,
  the origin is given as the helper, the whole text is one blank, and the function that wrote it isn't named.

**2. A map's entry isn't read if its key is a library's constant.**
```go
var routes = map[string]func(string) error{
	http.MethodGet: func(id string) error { return fmt.Errorf("no user %q", id) },
}
func Run() error { return routes["GET"]("7") }
```
- Line: `no user "7"`.
- Right: Run → routes.func1, as it is with the key `"GET"` (rule 5, and a collection stands for its elements "whatever
  their keys").
- Got: no chain. So does `no such user`, when a function returns an element of
  `map[int]error{http.StatusNotFound: ErrNoUser}`. With `--log`, a logging call in such an entry is missed.

**3. A 10 KB line takes 9 GB, if an `Error` method adds its parts one at a time.**
```go
type E struct{ Code int; Body, ID string }
func (e *E) Error() string {
	s := fmt.Sprintf("status %d", e.Code)
	if e.Body != "" { s += ": " + e.Body }
	if e.ID != "" { s += " (request " + e.ID + ")" }
	return s
}
func Call(body, id string) error { return fmt.Errorf("call: %w", &E{500, body, id}) }
```
- Line: `call: status 500: `, then 10,000 times `x`, then ` (request 7)`. A proxy's error page is about that long.
- Right: an answer at once. With one `Sprintf` in the method, 14,000 bytes take 0.07 s and 3 MB.
- Got: the right chain, after 16 s and 9.4 GB. 2,000 bytes take 390 MB, and 14,000 take 31 s and 18 GB, so it would
  use up a laptop's memory. With `--log`, `log.Print("call failed: ", err, os.Args[1])` takes 2 GB for a line of 20 KB.

**4. The likely origin is wrong if a sentinel is copied to wrap a cause.**
```go
type E struct{ Msg string; Err error }
func (e *E) Error() string { return e.Msg + ": " + e.Err.Error() }
func (e *E) Wrap(err error) *E { c := *e; c.Err = err; return &c }
var ErrDB = &E{Msg: "database failure"}
func query() error { return errors.New("pool is closed") }
func Run() error { return ErrDB.Wrap(query()) }
```
- Line: `database failure: pool is closed`.
- Right: the origin is main.query, since it's the innermost step. The report itself lists it last, as #5.
- Got: "One chain fits", the title `main.Run` with no query in it, and "Likely origin: main.ErrDB, in main.Run".

**5. A string that's set by its own method keeps its first value.** `Set` and `UnmarshalText` are written like this.
```go
type Mode string
func (m *Mode) Set(s string) { *m = Mode(s) }
func start(s string) error { var m Mode; m.Set(s); return fmt.Errorf("mode %q is off", m) }
```
- Line: `mode "slow" is off`, which `start("slow")` returns.
- Right: start, with m as a blank (rule 5).
- Got: no chain. `mode "" is off` fits, with every byte counted as fixed.

**6. A call through an interface goes to a type that doesn't implement it.**
```go
type Auth interface{ Check(*http.Request) error }
type token struct{}
func (token) Check(*http.Request) error { return errors.New("token expired") }
type health struct{}
func (health) Check(*sql.DB) error { return errors.New("database is down") }
func serve(a Auth) error { return fmt.Errorf("auth: %w", a.Check(nil)) }
```
- Line: `auth: database is down`.
- Right: no step into health.Check, since Go wouldn't compile that call (rule 2, and SPEC.md's "a call that the source allows").
- Got: "One chain fits", serve → health.Check. If both methods write the same text, the false chain ties with the real one.

**7. Five rarer lines that Go really returned get no chain.** Each should get its function's chain (rule 5), and
README.md names none of these gaps.

| Line | Source |
|-|-|
| `load: [E42] no user` | `fmt.Errorf("load: %w", &E{42, "no user"})`, where `Error` returns `e.Msg`, and E's `Format` method prints `"[E%d] %s"`. It's the same if `Format` only adds text for `%+v`, and that's the verb. |
| `validate: <nil>` | `var err error = check(); if err != nil { return fmt.Errorf("validate: %w", err) }`, where `check() *E` returns nil |
| `parse: bad token` | `fmt.Errorf("parse: %w", parse())`, with `func parse() (err error) { defer func() { recover() }(); err = errors.New("bad token"); panic("bail out") }` |
| `undo: undo: full` | `func Run() (err error) { for range 2 { defer func() { err = fmt.Errorf("undo: %w", err) }() }; return errors.New("full") }` |
| `dot: x` | `Errorf("dot: %w", New("x"))`, after `import . "fmt"` and `import . "errors"`. I checked this one with `go vet`, and didn't run it. |

**8. Some packages that Go compiles are taken for libraries, with no warning.**
- Input: `fmt.Errorf("top: %w", store.Get())`, where Get returns `errors.New("boom")`, and the line `top: boom`. Get is
  in `_gen/`, or in `internal/vendor/`, or go.mod has its module's name in a `module ( … )` block.
- Right: a chain into Get, since the files are "those that `go build ./...` compiles".
- Got: the chain stops at "gets an error from", and the caller is given as the origin. So it does for a package's
  folder that's a link to the outside. That may not be read, but a linked file gets a warning and a folder doesn't.

### For the owner to decide
I tried these, and they could mislead someone in an incident. All but the last two are gaps that README.md or NOTES.md names.
- **The line's caller loses to one byte of fixed text** (NOTES.md's open question). If a logs
  `fmt.Sprintf("retry %d failed", n)` and b logs `"retry 3 failed"`, then a's own line lists b first, and `--top 1`
  shows only b. The ticket asks for the marked chains first.
- **`source=db:5432` counts as the caller,** so a later `caller=p.go:5` marks nothing. Nor is `defer slog.Info(…)` marked.
- **An error that's an enum may have any of its texts.** If `Error` is a `switch` on the code, a function that returns
  `NotFound` is listed for the text of `Denied`, and came first in my case.
- **An `Error` method with a `strings.Builder` hides the cause.** The report says that one chain fits, gives the wrapper
  as the likely origin, and suggests that the real wrapping is "a logger's text".
- **A literal that a library keeps gets no chain,** as when one that's passed to `time.AfterFunc` sets an `err` that the
  function resets afterwards. Nothing says that the program couldn't follow it.
- **A "gets an error from" step doesn't print its fixed text.** `bill: account 7 is locked` is shown as `"bill: {#2}"`
  and `e.ID = "7"`, so a reader can't join that into the line, as SPEC.md promises.
- **More logging calls are missed than README.md lists.** Only the error's own chain is shown for a
  `slog.Attr{Key: "error", …}` literal, for zap's `Check` and `Write`, and for zerolog's `ev.Err(err)` as a statement.
  For `defer logErr(&err)` with a local err, the logging call is listed, but isn't joined to the error's chain.
- **One chain is counted many times** if `v.errs = append(v.errs, err)` feeds `errors.Join`. Three joined errors give
  "8 chains fit", which differ only by extra "reads v.errs" steps, and fill `--top`.

## 2027-01-09, a second review, at 26b33af
The code is as it was for the review above, so its bugs still stand and aren't repeated here. I ran about 200 more small
Go programs and decoded what they really wrote, looking most at error types, generics, and places where a library's type
meets the service's. I also tried lines that can't happen, about 500 messages taken from the source of net/http, pprof,
x/mod and four other packages, 29 large or awkward inputs, `replace`, build tags, cgo and odd file names. Nothing panicked.

### Bugs, worst first
Sources, rules and "no chain" are as above.

**1. One assignment to an error's text field, anywhere, erases the text of every error of that type.**
```go
type E struct{ Msg string }
func (e *E) Error() string { return e.Msg }
func find() error { return &E{Msg: "no such user"} }
func charge() error { return &E{Msg: "quota exceeded"} }
func hide(e *E) { e.Msg = "internal error" } // never called
func order() error { if err := find(); len(os.Args) > 5 { return err }; return charge() }
func Run() error { return fmt.Errorf("order: %w", order()) }
```
- Line: `order: quota exceeded`, which Run returns.
- Right: charge comes first, with all 21 bytes fixed, as it does without `hide` (rules 2 and 4). Even a text that a
  library may overwrite "still counts as fixed".
- Got: the first chain has "Likely origin: main.find", which is said to write "quota exceeded". It ties with charge at
  7 bytes. The line `quota exceeded`, which charge returns, gets no chain. Nor is there one for the text of a constructor
  that's written as `e := new(E); e.Msg = m`.

**2. An error that's converted from a library's value loses its `Error` method.** That includes `fmt.Sprintf`'s result.
```go
type FormatError string
func (e FormatError) Error() string { return "bad format: " + string(e) }
func parse(n int) error { return FormatError(fmt.Sprintf("length %d", n)) }
func Run() error { return fmt.Errorf("load: %w", parse(7)) }
```
- Line: `load: bad format: length 7`, which Run returns.
- Right: Run → parse, with parse as the origin (rule 5).
- Got: no chain. `load: length 7`, which can't happen, gets "One chain fits". That report has no step that writes
  "length", so it doesn't join into the line (rule 1), and it gives Run as the origin.
- It's the same for `png: invalid format: Bad chunk length: 7` in Go's own image/png. An integer type's text gets no chain
  either, if it's made by `StatusError(resp.StatusCode)` or `const ErrGone = StatusError(http.StatusGone)`.

**3. A call through a generic interface goes to types that don't implement it.**
```go
type Store[T any] interface{ Get(id int) (T, error) }
type User struct{}; type Order struct{}; type orders struct{}; type users struct{}
var ErrNotFound = errors.New("not found")
func (orders) Get(int) (Order, error) { return Order{}, ErrNotFound }
func (users) Get(int) (User, error) { return User{}, ErrNotFound }
func load(s Store[User]) error { _, err := s.Get(1); return fmt.Errorf("load user: %w", err) }
```
- Line: `load user: not found`, which `load(users{})` returns.
- Right: one chain, into users.Get. `orders` isn't a `Store[User]` (rule 2). Unlike bug 6 above, no library is involved.
- Got: two chains, and the first has orders.Get as its origin. A call to a plain interface's `Get(int) (int, error)` is
  also sent to `func (Cache[T]) Get(string) (T, error)`. And with `interface{ io.Reader; Close() error }`, `Close` is sent
  to a type that has no other method.

**4. If two folders have the same module name, the calls go to the wrong copy, with no warning.**
- Input: the folder above app/, lib/ and backup/. The last two are both `module ex.com/lib`, and app/go.mod has
  `replace ex.com/lib => ../lib`. app.Top wraps `store.Get()` as `"top: %w"`. Get returns `boom` in lib/, and `old boom` in backup/.
- Right: `top: boom` goes into lib/, which is the one that `go list -deps` names (rules 2 and 5).
- Got: no chain. `top: old boom` gets "One chain fits", into backup/. If backup/ is renamed old/, both answers are right.
  A `replace` to a fork in the folder that has another module name isn't followed either, and the chain stops there.

**5. Two common slips in a format make the real line get no chain, and a false one fit** (rules 2 and 5).

| Source | Go's line, which gets no chain | A line that can't happen, and fits |
|-|-|-|
| `errors.New(fmt.Sprintf("get: %w", get()))`, where get returns `errors.New("boom")` | `get: %!w(*errors.errorString=&{boom})` | `get: boom` |
| `fmt.Errorf("api: %v", e)`, where e is an `E{Code: 4}`, and only `*E` has the `Error` method, which prints `"code %d"` | `api: {4}` | `api: code 4` |

The real line gets no chain for `%w` in `log.Printf` either, nor in gRPC's `status.Errorf` (tried as source only).
Other slips, such as a nil error or a missing argument, are decoded.

**6. A type with a library's type in it isn't followed, though it's the service's own** (rule 5). README.md's gap is
for a value that comes from a library or from a generic function, and these come from neither.

| Source | Line | Got |
|-|-|-|
| A field `r *Repo[netip.Addr]`, and `fmt.Errorf("do: %w", s.r.Get(k))`, where Get returns `errors.New("no such row")`. `Repo[uuid.UUID]` would be the everyday case. | `do: no such row` | The chain stops at the caller. With `Repo[User]`, it goes into Get. |
| `return NotFound[netip.Addr]{}`, whose `Error` prints `"no entry for %v"` | `no entry for invalid IP` | No chain |
| `func f() Coded { return to{} }`, with `type Coded interface{ net.Error; Code() int }` and `to`'s text `"i/o too slow"` | `i/o too slow` | No chain |

**7. With `--log`, two more logging calls are missed.** For `ERROR save failed … err=boom`, the chain should start at the
call. Only the error's own is listed, and README.md names neither gap.
- `slog.Error("save failed", slog.SourceKey, name, "err", get())`. It takes an earlier key that comes from a library, as
  a company's shared constants do, with a string as its value.
- `l.WithErr(get()).Error("save failed")`, with `type Logger struct{ *slog.Logger }`, where WithErr returns
  `&Logger{l.With("err", err)}`. A wrapper with a named field and its own `Error` method is found.

**8. A string that's built in a loop takes gigabytes.** This may be bug 3 above, but it has no `Error` method.
- Input: `s := "missing:"; for _, x := range xs { s += " " + x }; return errors.New(s)`, and the line
  `missing: user0 user1 … user999`, of 7.9 KB.
- Right: an answer at once. Got: the right chain, after 24 s and 6.2 GB. 500 names take 4 s and 1.5 GB.

### For the owner to decide
I tried each of these. They follow from a rule in NOTES.md or are rarer, but could mislead someone in an incident.
- **Text that's plainly in the source gets no chain, if it isn't written at the error.** The chain is all blanks, so it
  isn't listed, and README.md doesn't warn of that for errors. It's so for `require(ok, "name is required")`,
  `errors.New(strings.Join(problems, "; "))`, `errors.New(msg(id))`, a text or a format that's in a package variable or a
  field, and an `Error` method that returns `messages[code]`. With `var loadFmt = "load %s: %w"`, the cause is lost too.
- **So does an error that no function returns.** It's so for one that's passed to `panic` and returned by `r.(error)`, to
  `WithCancelCause`'s function, to `atomic.Value`, or to a proxy's error handler, and for `&fs.PathError{…, Err: err}`.
  README.md says that a chain through `any` "stops early", but if nothing wraps it, there's none at all.
- **A call through a library's interface never enters the service.** With `var c io.Closer = file{}`, `c.Close()` is a
  blank. So is `ctx.Value(key).(*Session).Do()`. The report then suggests that the real wrapping is "a logger's text".
- **A deferred literal is taken to change a result that isn't named.** If it wraps a local `err` as `"run: %w"`, then
  `run: boom` fits, though Go returns just `boom`.
- **A sentinel that's set in `init`, or kept in a struct such as `Errs.Denied`,** has `init` or `Errs` as its likely
  origin, and not the function that chose it.
- **A count with a name like `errCount`** becomes the likely origin, as "gets an error from strings.Count(…)", if it's
  printed with `%v`.
- **Text that only looks like pairs hides its logging call.** `log.Printf("ERROR save failed id=%d err=%v", …)` is found
  if the error is `disk full`, but not if it's `boom`. Nor is `slog.Error(fmt.Sprintf("failed for id=%d", 7), "err", err)`.
- **slog's own lines get no chain** if the level is `ERROR+4`, or if the `log` flags are `Ltime` alone or include
  `Lshortfile`. Nor does JSON with a space in front of it.
- **Some files that Go compiles are left out with no warning.** `--tags 'a b'` is read as one tag, and `amd64.v1` and
  the default `goexperiment` tags are never set.

## Fixed since
- From the first review: bugs 3 and 6, and the `slog.Attr` literal. The line's caller stays as it is, and only breaks ties.
- From the second: bugs 1, 2 and 8, and bug 3 apart from an embedded library interface, which README.md gives as a limit.
