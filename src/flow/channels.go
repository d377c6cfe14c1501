package flow

import (
	"go/ast"
	"go/types"
	"slices"
)

// channels are followed like any other collection, except that a send may come after the receive
// has been read. So a channel has a container from the start, which each send is traced back to.
type channels struct {
	isMadeChannel map[ID]bool // whether a container is the channel itself, and not one of its names
	sent          map[sending]ID
	callsBehind   map[ID]int // how many calls each of those values has been traced back through
}

// A sending is a value that one call sends on a channel that it's passed.
type sending struct {
	call  *passing
	value ID
}

// Beyond this many calls, what's sent may be made from any caller's arguments.
const maxCallsBehind = 3

func (b *body) makeChannel(t types.Type) ID {
	container := b.newCell()
	b.containers[container], b.isMadeChannel[container] = b.depthOf(t), true
	return container
}

func (b *body) send(stmt *ast.SendStmt) {
	t := b.typeOf(stmt.Chan).Underlying()
	if value := b.valueAs(stmt.Value, elementType(t)); b.isCollection(t) {
		b.mutate(b.inside(stmt.Chan), value)
	}
}

// sentBy returns a sending as the caller sees it. It may be made from the call's other arguments, as
// in `out <- f()`, so it works like one more result.
func (r *reader) sentBy(call *passing, value ID) ID {
	if len(call.values) == 1 || r.isMadeChannel[value] || r.detached[value] == value || r.callsBehind[value] == maxCallsBehind {
		return r.detach(value)
	}
	key := sending{call, value}
	if _, ok := r.sent[key]; !ok {
		f := &r.graph.Functions[r.functionID(call.callee)]
		result := slices.Index(f.Results, value)
		if result < 0 {
			result, f.Results = len(f.Results), append(slices.Clip(f.Results), value)
		}
		r.sent[key] = r.add(Call{Site: call.site, Target: call.callee, Arguments: call.arguments, Result: result, IsImplicit: true})
		r.callsBehind[r.sent[key]] = r.callsBehind[value] + 1
	}
	return r.sent[key]
}

// receive returns what can come out of a channel, as type t.
func (b *body) receive(channel ast.Expr, t types.Type) ID {
	value := b.elementOf(b.value(channel), b.typeOf(channel))
	if b.storageOf(channel) == nil { // Otherwise the read of the field is already a step.
		value = b.add(Stored{Site: b.site(channel.Pos()), Name: code(channel), IsLocal: true, Value: value})
	}
	// A sender may have got the channel in a way that can't be followed.
	return b.oneOf(value, b.unknownOf(channel, t))
}
