package flow

import "strings"

// Helpers that know nothing about Go's syntax or types.

func mapped[From, To any](items []From, f func(From) To) []To {
	results := make([]To, len(items))
	for i, item := range items {
		results[i] = f(item)
	}
	return results
}

// validText makes a string fit to cross to Stet, whose text is always UTF-8.
func validText(s string) string { return strings.ToValidUTF8(s, "\uFFFD") }
