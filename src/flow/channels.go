package flow

import (
	"go/ast"
	"go/types"
)

// channels are followed like any other collection, except that a send may come after the receive
// has been read. So a channel has a container from the start, which each send is traced back to.
type channels struct {
	isMadeChannel map[ID]bool // whether a container is the channel itself, and not one of its names
}

func newChannels() channels { return channels{isMadeChannel: map[ID]bool{}} }

func (b *body) makeChannel(t types.Type) ID {
	container := b.newCell()
	b.containers[container], b.isMadeChannel[container] = b.depthOf(t), true
	return container
}

func (b *body) send(stmt *ast.SendStmt) {
	t := b.typeOf(stmt.Chan).Underlying()
	if value := b.valueAs(stmt.Value, elementType(t)); b.isCollection(t) {
		b.mutate(b.inside(stmt.Chan), value)
	}
}

// receive returns what can come out of a channel, as type t.
func (b *body) receive(channel ast.Expr, t types.Type) ID {
	value := b.elementOf(b.value(channel), b.typeOf(channel))
	if b.storageOf(channel) == nil { // Otherwise the read of the field is already a step.
		value = b.add(Stored{Site: b.site(channel.Pos()), Name: code(channel), IsLocal: true, Value: value})
	}
	// A sender may have got the channel in a way that can't be followed.
	return b.oneOf(value, b.unknownOf(channel, t))
}
