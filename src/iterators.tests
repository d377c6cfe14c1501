// The service's own iterators, which are functions that a loop ranges over.
import ./service { report_of }

test "a loop's line is the call to its iterator" {
  file = `
    package p
    import ("errors"; "fmt"; "iter")
    func fetch() error { return errors.New("bad page") }
    func rows() iter.Seq2[int, error] {
      return func(yield func(int, error) bool) { yield(0, fetch()) }
    }
    func Export() error {
      for _, err := range rows() {
        if err != nil { return fmt.Errorf("export: %w", err) }
      }
      return nil
    }
    `

  expect report_of(file, "export: bad page") == `
    One chain fits this line.

    Chain 1: p.Export → p.rows.func1 → p.fetch
    Fixed text: 16 of 16 bytes
      #1  p.go:9  p.Export writes "export: {#2}"
      #2  p.go:8  p.Export calls p.rows.func1
      #3  p.go:5  p.rows.func1 calls p.fetch
      #4  p.go:3  p.fetch writes "bad page"
    Likely origin: p.fetch at p.go:3

    `
}
