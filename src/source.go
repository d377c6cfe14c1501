// The Go side of source.stet. stet adds its types and a main function to this package, and the
// package flow can't import those, so its own are converted here.
package main

import "errdecode/src/flow"

func Read(files []File, tags []string) Source {
	graph := flow.Read(convert(files, func(file File) flow.File { return flow.File(file) }), tags)
	return Source{
		Functions: convert(graph.Functions, func(f flow.Function) Function { return Function(f) }),
		Warnings:  graph.Warnings,
	}
}

func convert[From, To any](items []From, one func(From) To) []To {
	converted := make([]To, len(items))
	for i, item := range items {
		converted[i] = one(item)
	}
	return converted
}
