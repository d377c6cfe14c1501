import ./sketch { chain_of, grammar_of }

fn sample() -> Grammar { grammar_of(["0=a_:1(2)", "1=b", "2=_", "2=b"]) }

test "an explanation has each link's place, and the pieces in the line's order" {
  found = explain(sample(), chain_of([0, 1, 2]), "axy:b(z)") else panic("it fits")
  expect found.pieces == ["a", "xy", ":", "b", "(", "z", ")"]
  expect found.links.map(link => link.parent)
    == [none, Spot { link: 0, position: 3 }, Spot { link: 0, position: 5 }]
  expect found.links.map(link => link.fillers) == [
    [:piece(0), :piece(1), :piece(2), :link(1), :piece(4), :link(2), :piece(6)],
    [:piece(3)],
    [:piece(5)],
  ]
  expect found.fixed_size() == 5
  expect found.other_pieces() is none
}

test "a chain is refused if it doesn't print the line" {
  expect explain(sample(), chain_of([0, 1, 3]), each("a:b(z)", "a:b(b) ", "")) is none
}

test "a chain is refused if the grammar doesn't allow it, though its text would fit" {
  expect explain(sample(), chain_of([0, 1, 3]), "a:b(b)") is not none
  expect explain(sample(), chain_of([0, 3, 3]), "a:b(b)") is none
  expect explain(sample(), chain_of([2]), "a:b(b)") is none
}

test "a chain is refused if it's unfinished, or has links left over" {
  expect explain(sample(), chain_of([]), "") is none
  expect explain(sample(), chain_of([0, 1]), "a:b(") is none
  expect explain(sample(), chain_of([0, 1, 3, 3]), "a:b(b)") is none
}

test "another way to fill the blanks is found" {
  found = explain(grammar_of(["0=_:_"]), chain_of([0]), "a:b:c") else panic("it fits")
  expect found.pieces == ["a", ":", "b:c"] and found.other_pieces() == ["a:b", ":", "c"]
}
