// Follows the errors that a library has had the address of, back to where they were made. Each has
// its `overwritten_text` there, but only in the chains that go by that library.
part of messages

// Which of a value's errors a library may have overwritten. Each case has all that those before it
// do.
type Overwrite = nothing | pointers | all

fn Sought.inside(self, overwritten: Overwritten) -> Sought {
  is_limited = overwritten.is_in_interface and @overwrite is not :all
  term = Term { ..@term, value: overwritten.value }
  Sought { ..self, term, overwrite: if is_limited { :pointers } else { :all } }
}

// Where the search goes on from a leaf that shows whether it's overwritten, or none if it stops
// there.
fn Builder.settle_overwrite(self, leaf: Sought) -> Sought? {
  match @source.values[leaf.term.value] {
    _ if leaf.overwrite is :nothing => none
    :call(_) | :stored(_) => none
    :made(made) if leaf.overwrite is :all and made.overwritten_text != nil_value => none
    :typed(typed) => {
      term = Term { ..leaf.term, value: typed.value }
      Sought { term, overwrite: if typed.is_pointer { :all } else { :nothing } }
    }
    else => Sought { term: leaf.term }
  }
}

// An error that may have been overwritten has its first text too, so that needs no chain of its
// own.
fn Sought.is_covered_by(self, others: Set<Sought>) -> Bool {
  @overwrite is not :all and others.has(Sought { ..self, overwrite: :all })
    or @overwrite is :nothing and others.has(Sought { ..self, overwrite: :pointers })
}
