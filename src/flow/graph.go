// Package flow reads a Go service, and works out where the errors that its functions return can
// come from.
package flow

// The types in this file mirror those in source.stet, which explains them.

type File struct {
	Path     string
	Contents []byte
}

type Graph struct {
	Functions []Function
	Warnings  []string
}

type Function struct {
	Name string
}
