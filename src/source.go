// The Go side of source.stet. stet adds its types and a main function to this package, and the
// package flow can't import those, so its own are converted here.
package main

import "errdecode/src/flow"

func Read(files []File, tags []string) Source { return readSource(files, tags, false) }

func ReadLogs(files []File, tags []string) Source { return readSource(files, tags, true) }

func readSource(files []File, tags []string, readsLogs bool) Source {
	graph := flow.Read(convert(files, func(file File) flow.File { return flow.File(file) }), tags, readsLogs)
	return Source{
		Functions: convert(graph.Functions, func(f flow.Function) Function { return Function(f) }),
		Sites:     convert(graph.Sites, func(site flow.Site) Site { return Site(site) }),
		Values:    convert(graph.Values, convertValue),
		Warnings:  graph.Warnings,
	}
}

func convertValue(value flow.Value) Value {
	switch value := value.(type) {
	case flow.OneOf:
		return ValueOneOf{value}
	case flow.Unknown:
		return ValueUnknown{Unknown(value)}
	case flow.Text:
		return ValueText{string(value)}
	case flow.Joined:
		return ValueJoined{value}
	case flow.Named:
		return ValueNamed{Named(value)}
	case flow.Format:
		return ValueFormat{Format(value)}
	case flow.Arguments:
		return ValueArguments{convert(value, func(a flow.Argument) Argument {
			return Argument{Name: a.Name, Kind: Kind(a.Kind), Value: a.Value, MayBeNil: a.MayBeNil}
		})}
	case flow.Appended:
		return ValueAppended{value}
	case flow.Made:
		return ValueMade{Made(value)}
	case flow.Overwritten:
		return ValueOverwritten{Overwritten(value)}
	case flow.AnyText:
		return ValueAnyText{}
	case flow.Stored:
		return ValueStored{Stored(value)}
	case flow.Call:
		return ValueCall{Call(value)}
	case flow.Parameter:
		return ValueParameter{Parameter(value)}
	case flow.FunctionValue:
		return ValueFunction{int(value)}
	case flow.Method:
		return ValueMethod{Method(value)}
	case flow.Typed:
		return ValueTyped{Typed(value)}
	case flow.Unboxed:
		return ValueUnboxed{Unboxed(value)}
	case flow.Contents:
		return ValueContents{Contents(value)}
	case flow.Picked:
		return ValuePicked{Picked(value)}
	case flow.Operands:
		return ValueOperands{Operands(value)}
	case flow.LoggingCall:
		return ValueLoggingCall{LoggingCall(value)}
	case flow.Fields:
		return ValueFields{Fields(value)}
	}
	panic("a kind of value isn't converted")
}

func convert[From, To any](items []From, one func(From) To) []To {
	converted := make([]To, len(items))
	for i, item := range items {
		converted[i] = one(item)
	}
	return converted
}
