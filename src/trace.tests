import ./sketch { chain_of, grammar_of }

test "a link with no step gives its text, and the steps inside it, to the nearest step around it" {
  grammar = grammar_of(["0=a1z", "1~b2_3", "2~3c", "3=d"])
  found = explanation.explain(grammar, chain_of([0, 1, 2, 3, 3]), "abdc?dz") else panic("it fits")
  entries = Trace.of(grammar, found).entries
  expect entries.map(entry => (entry.step.site.function, entry.parent))
    == [("f0", none), ("f3", 0), ("f3", 0)]
  expect entries.map(entry => entry.parts) == [
    [:piece(0), :piece(1), :entry(1), :piece(3), :piece(4), :entry(2), :piece(6)],
    [:piece(2)],
    [:piece(5)],
  ]
}
