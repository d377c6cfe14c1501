// Collections that are filled in one place, and read in another.
import ./service { chains, package, report_of }

test "a handler is followed through a slice in a map" {
  file = `
    package p
    import ("errors"; "fmt")
    type Bus struct{ hs map[string][]func() error }
    func (b *Bus) On(k string, f func() error) { b.hs[k] = append(b.hs[k], f) }
    func (b *Bus) Fire(k string) error {
      for _, h := range b.hs[k] {
        if err := h(); err != nil { return fmt.Errorf("event %s: %w", k, err) }
      }
      return nil
    }
    func mail() error { return errors.New("smtp down") }
    func Setup(b *Bus) { b.On("paid", mail) }
    `

  expect report_of(file, "event paid: smtp down") == `
    One chain fits this line.

    Chain 1: p.Bus.Fire → p.mail
    Fixed text: 17 of 21 bytes
      #1  p.go:7   p.Bus.Fire writes "event {k}: {#2}"
                     k = "paid"
      #2  p.go:7   p.Bus.Fire calls p.mail
      #3  p.go:11  p.mail writes "smtp down"
    Likely origin: p.mail at p.go:11

    `
}

test "a handler is followed through a named map, whose method adds it" {
  grammar = package(`
    type Bus map[string][]func() error
    func (b Bus) On(k string, f func() error) { b[k] = append(b[k], f) }
    func (b Bus) Fire(k string) error { return fmt.Errorf("event: %w", b[k][0]()) }
    func mail() error { return errors.New("smtp down") }
    func Pay() error { b := Bus{}; b.On("paid", mail); return fmt.Errorf("pay: %w", b.Fire("paid")) }
    `)

  expect chains(grammar, "pay: event: smtp down")
    == ["Pay! Pay>Bus.Fire Bus.Fire! Bus.Fire>mail mail!"]
}
