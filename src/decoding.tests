import ./sketch { grammar_of }

fn sample() -> Grammar {
  grammar_of(["0=load: 1", "0=_", "1=_", "1=no _", "1=no row"])
}

fn sizes(decoding: Decoding) -> List<Int> { decoding.chains.map(chain => chain.found.fixed_size()) }

test "every chain with some fixed text is listed, with the most first" {
  decoding = decode(sample(), "load: no row", each(3, 4, Int.max_value()))
  expect sizes(decoding) == [12, 9, 6] and decoding.left_out is none and decoding.better_end is none
}

test "it's known when chains were left out" {
  decoding = decode(sample(), "load: no row", 2)
  expect sizes(decoding) == [12, 9] and decoding.left_out == 6
}

test "a chain that's all blanks isn't an explanation" {
  decoding = decode(sample(), each("save: no row", ""), 1)
  expect decoding.chains.is_empty() and decoding.left_out is none and decoding.better_end is none
}

test "an error is found after a logger's text" {
  decoding = decode(sample(), "12:00 failed: load: no row", 5)
  expect decoding.chains.is_empty() and decoding.better_end?.line == "load: no row"
}

test "an end is offered when the whole line only fits weakly" {
  decoding = decode(grammar_of(["0=_: _", "0=no row"]), "failed: no row", 5)
  expect sizes(decoding) == [2] and decoding.better_end?.line == "no row"
}
