// Errors whose fields a library may overwrite, as a decoder does.
import ./service { report_of }

const client = `
  package p
  import ("encoding/json"; "fmt"; "log")
  type APIError struct{ Msg string }
  func (e *APIError) Error() string { return "api: " + e.Msg }
  func parse(body []byte) error {
    e := &APIError{Msg: "unknown error"}
    json.Unmarshal(body, e)
    return e
  }
  func late() error { e := &APIError{Msg: "timeout"}; log.Print(e); return e }
  func Charge(body []byte) error {
    if body == nil { return fmt.Errorf("charge: %w", late()) }
    return fmt.Errorf("charge: %w", parse(body))
  }
  `

test "a default text that's decoded over is a blank, and is fixed text if the line has it" {
  (text, fixed) = each(("card declined", 13), ("unknown error", 26))
  expect report_of(client, "charge: api: {text}") == """
    One chain fits this line.

    Chain 1: p.Charge → p.parse
    Fixed text: {fixed} of 26 bytes
      #1  p.go:13  p.Charge writes "charge: \{#2}"
      #2  p.go:13  p.Charge calls p.parse
      #3  p.go:6   p.parse writes "api: \{e.Msg}"
                     e.Msg = "{text}"
    Likely origin: p.parse at p.go:6

    """
}
