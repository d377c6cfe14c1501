// Errors of the service's own types that are converted from a library's values.
import ./service { chains, grammar_of_files, report_of }

test "an error that's converted from fmt.Sprintf's result has its own text in front" {
  file = `
    package p
    import "fmt"
    type FormatError string
    func (e FormatError) Error() string { return "bad format: " + string(e) }
    func parse(n int) error { return FormatError(fmt.Sprintf("length %d", n)) }
    func Run(n int) error { return fmt.Errorf("load: %w", parse(n)) }
    `

  expect report_of(file, "load: bad format: length 7") == `
    One chain fits this line.

    Chain 1: p.Run → p.parse
    Fixed text: 25 of 26 bytes
      #1  p.go:6  p.Run writes "load: {#2}"
      #2  p.go:6  p.Run calls p.parse
      #3  p.go:5  p.parse writes "bad format: length {n}"
                    n = "7"
    Likely origin: p.parse at p.go:5

    `

  expect chains(grammar_of_files([("p.go", file)]), "load: length 7") == []
}

test "an error that's converted from a library's number has its method's text" {
  file = `
    package p
    import ("fmt"; "net/http")
    type StatusError int
    func (e StatusError) Error() string { return fmt.Sprintf("status %d", e) }
    func fetch(r *http.Response) error { return ERROR }
    func Run(r *http.Response) error { return fmt.Errorf("sync: %w", fetch(r)) }
    const ErrGone = StatusError(http.StatusGone)
    `.replace("ERROR", each("StatusError(r.StatusCode)", "ErrGone"))

  expect report_of(file, "sync: status 503") == `
    One chain fits this line.

    Chain 1: p.Run → p.fetch
    Fixed text: 13 of 16 bytes
      #1  p.go:6  p.Run writes "sync: {#2}"
      #2  p.go:6  p.Run calls p.fetch
      #3  p.go:5  p.fetch writes "status {e}"
                    e = "503"
    Likely origin: p.fetch at p.go:5

    `
}
