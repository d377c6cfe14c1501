// Errors that errors.As picks out of others.
import ./service { report_of }

test "a picked error comes from the function that made it" {
  file = `
    package p
    import ("errors"; "fmt")
    type APIError struct{ Code int }
    func (e *APIError) Error() string { return fmt.Sprintf("status %d", e.Code) }
    func send(n int) error { return &APIError{n} }
    func probe(n int) error { return &APIError{n} }
    func Pay(n int) error {
      var e *APIError
      if errors.As(send(n), &e) { return fmt.Errorf("declined: %w", e) }
      return nil
    }
    `

  expect report_of(file, "declined: status 402") == `
    One chain fits this line.

    Chain 1: p.Pay → p.send
    Fixed text: 17 of 20 bytes
      #1  p.go:9  p.Pay writes "declined: {#2}"
      #2  p.go:9  p.Pay calls p.send
      #3  p.go:5  p.send writes "status {e.Code}"
                    e.Code = "402"
    Likely origin: p.send at p.go:5

    `
}

test "a function whose wrapping is looked through is a call, without its text" {
  file = `
    package p
    import ("errors"; "fmt")
    type APIError struct{ Code int }
    func (e *APIError) Error() string { return fmt.Sprintf("status %d", e.Code) }
    func send(n int) error { return &APIError{n} }
    func charge(n int) error { return fmt.Errorf("charge: %w", send(n)) }
    func Pay(n int) error {
      var e *APIError
      if errors.As(charge(n), &e) { return fmt.Errorf("declined: %w", e) }
      return nil
    }
    `

  expect report_of(file, "declined: status 402") == `
    One chain fits this line.

    Chain 1: p.Pay → p.charge → p.send
    Fixed text: 17 of 20 bytes
      #1  p.go:9  p.Pay writes "declined: {#2}"
      #2  p.go:9  p.Pay calls p.charge
      #3  p.go:6  p.charge calls p.send
      #4  p.go:5  p.send writes "status {e.Code}"
                    e.Code = "402"
    Likely origin: p.send at p.go:5

    `
}
