import ./sketch { grammar_of }

fn report_for(productions: [Str], line: Str, top: decoding.Top = 5) -> Text {
  report(decoding.decode(grammar_of(productions), line, top))
}

test "a chain is shown with its steps, values and origin" {
  expect report_for(["0=load _: 1", "1=no _"], "load a: no row") == `
    One chain fits this line.

    Chain 1: f0 → f1
    Fixed text: 10 of 14 bytes
      #1  f.go:0  f0 writes "load {x}: {#2}"
                    x = "a"
      #2  f.go:1  f1 writes "no {x}"
                    x = "row"
    Likely origin: f1 at f.go:1

    `
}

test "the report says when several chains fit, or tie, or were left out" {
  productions: List<Str> = ["0=ab", "0=ab", "0=a_"]
  order = "Those that match more fixed text come first."
  expect report_for(productions, "ab")
    .starts_with("3 chains fit this line.\n{order} The first 2 match equally much.\n")
  expect report_for(productions[1..], "ab").starts_with("2 chains fit this line.\n{order}\n")

  more = "More than 1 chain fits this line, and --top shows more.\n{order}"
  expect report_for(productions[1..], "ab", top: 1).starts_with("{more}\n")
  expect report_for(productions, "ab", top: 1)
    .starts_with("{more} Some that aren't shown match as much as the first.\n")
}

test "values that could be cut another way are shown both ways" {
  expect report_for(["0=_:_"], "a:b:c").contains(`
    f0 writes "{x}:{x}"
                    x = "a"
                      or perhaps "a:b"
                    x = "b:c"
                      or perhaps "c"
    `)
}

test "of two wrapped errors, the one that's more steps away is the origin, or else the first" {
  expect report_for(["0=1,2", "1=a", "2=3", "3=b"], "a,b").contains("Likely origin: f3 ")
  expect report_for(["0=1,2", "1=a", "2=b"], "a,b").contains("Likely origin: f1 ")
}

test "a line that fits no chain gets a hint, if an end of it does" {
  expect report_for(["0=bad"], "worse") == "No chain fits this line.\n"
  expect report_for(["0=bad"], "12:00 bad").ends_with("3 bytes are fixed text:\n  bad\n")
}

test "quotes, braces and control characters are escaped" {
  text = report_for([`0={"_`], "\{\"\u{1b}[2J\n\\é")
  expect text.contains(`writes "\{\"{x}"`) and text.contains(`x = "\u001b[2J\n\\é"`)
}

test "a value with quotes is shown raw, unless it has a backtick too" {
  expect report_for(["0=a_"], `a"b"`).contains("x = `\"b\"`\n")
  expect report_for(["0=a_"], "a\"`").contains("x = \"\\\"`\"\n")
}
