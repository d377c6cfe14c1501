package flow

// stages holds the work that's found while a body is read, and that needs to know more than is known by
// then. Read runs the stages in this order. Put a task in the first one that knows all that it needs.
type stages struct {
	// Every body has been read, and no call has been linked. This is the last chance to add a value that linking
	// must follow, such as a method that a call through an interface turns out to run.
	onceRead stage

	// Every call has been linked, so all that the service stores or passes has got to its place. These tasks
	// fill the gaps that are left, as by giving a blank to a field that nothing sets.
	onceLinked stage

	// Every gap has been filled, so no new error or type will turn up. These tasks answer questions that need
	// the whole graph, such as whether an argument may be nil, which types errors.As takes, or which of a
	// function's own errors it assigns text to.
	onceComplete stage
}

// A stage runs its tasks in the order that they were added, and each sees what those before it did. So that
// order shapes the graph, and with it the order of chains that tie.
type stage []func()

func (s *stage) do(task func()) { *s = append(*s, task) }

// run also gets to any task that's added meanwhile. A task may add to its own stage or a later one, but not to
// an earlier one, which won't be run again.
func (s *stage) run() {
	for i := 0; i < len(*s); i++ {
		(*s)[i]()
	}
}
