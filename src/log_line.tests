// A line's message, and then its error with the key that it's under.
fn parts(line: Str) -> Text {
  logged = read(line)
  logged.message + (logged.error.map(error => " | {error.key.name}: {error.text}") else "")
}

test "a leading date and time is dropped, in each form" {
  time = each("", "2027/01/09 14:03:07 ", "2027/01/09 14:03:07.000123 ")
  expect parts(time + each(`{"msg":"a b","err":"c"}`, `msg="a b" err=c`, "WARN a b err=c"))
    == "a b | err: c"
  expect parts(time + "a b") == "a b"
}

test "any other time is part of the message" {
  line = each("14:03:07 a", "2027-01-09 14:03:07 a", "2027/01/09 14:03:07.123 a", "ééééééééééé a")
  expect parts(line) == line
}

test "only the strings at the top of a JSON object count" {
  expect parts(`{"a":{"msg":"x"},"err":{"err":"x"},"msg":1,"message":"\u00e9\n","error":"\"c\""} `)
    == "é\n | error: \"c\""
  expect parts(`{"a":` + "[".repeat(500) + "]".repeat(500) + `,"err":"c"}`) == " | err: c"
}

test "the first message and the first error that aren't empty count" {
  line = each(
    `{"msg":"","err":"","message":"a","error":"b","msg":"x","err":"x","error":"x"}`,
    `msg= err="" message=a error=b msg=x err=x error=x`,
  )

  expect parts(line) == "a | error: b"
}

test "a line that begins with a brace must be JSON" {
  line = each(`{"msg":"a","err":"b`, `{"msg":"a"} x`, `{a} failed`, `{"msg":"\q"}`, `{a=1 msg=b`)
  expect read(line) fails Refusal.broken_json(_)
}

test "a line with neither a message nor an error is refused" {
  line = each(
    `{}`,
    `{"msg":"","err":null}`,
    `a=1 b=2`,
    `err=""`,
    `caller=p.go:1`,
    "2027/01/09 14:03:07 ",
  )
  expect read(line) fails Refusal.nothing_to_decode
}

test "a value is bare, or quoted as in Go" {
  expect parts(` a=  "b c"=1 msg=x=\n"  err="\a\b\f\n\r\t\v\\\" \101\xc3\xa9\u00e9\U0001F600" `)
    == "x=\\n\" | err: \u{7}\u{8}\u{c}\n\r\t\u{b}\\\" Aéé😀"
  expect parts(`err="a\xffb"`) == " | err: a\u{fffd}b"
}

test "a line with anything but pairs is all message" {
  line = "err=a "
    + each("b", "=b", `b="c`, `b="c"d`, `b="\q"`, `b="\400"`, `b="\x4"`, `b="\ud800"`, `b="\'"`)
  expect parts(line) == line
}

test "after a level, the pairs are the longest run that ends the line" {
  (line, expected) = each(
    (`DEBUG a=1 is bad id=7 err="b c=d" n=1`, "a=1 is bad | err: b c=d"),
    (`INFO err=x failed error="a err=b"`, "err=x failed | error: a err=b"),
    (`ERROR failed:  err=a`, "failed:  | err: a"),
    (`ERROR failed msg=x err=a`, "failed | err: a"),
    (`ERROR  err=a`, " | err: a"),
    (`ERROR id=7 err=a`, " | err: a"),
  )

  expect parts(line) == expected
}

test "a line with a level is all message, unless its pairs include an error" {
  line = each(
    "INFO started port=80",
    `ERROR failed err=""`,
    "ERROR err=a b",
    "FATAL failed err=a",
    "ERRORS failed err=a",
    "ERROR",
  )

  expect parts(line) == line
}

test "the caller is read from each form that has keys" {
  key = each("caller", "source")
  line = each(
    `{"KEY":"C:/my api/p.go:42","msg":"a"}`,
    `{"source":{"function":"m.F","file":"C:/my api/p.go","line":42},"msg":"a"}`,
    `KEY="C:/my api/p.go:42" msg=a`,
    `2027/01/09 14:03:07 ERROR a KEY="C:/my api/p.go:42" err=b`,
  )

  logged = read(line.replace("KEY", key))
  expect logged.message == "a" and logged.caller == Caller { path: "C:/my api/p.go", line: 42 }
}

test "the first caller in the line counts, under either key" {
  line = each(
    `msg=a source=p.go:1 caller=q.go:2 source=q.go:3`,
    `msg=a caller=p.go:1 source=q.go:2 caller=q.go:3`,
    `{"msg":"a","source":{"line":1,"file":"p.go"},"caller":"q.go:2"}`,
    `{"msg":"a","caller":"p.go:1","source":{"file":"q.go","line":2}}`,
  )

  expect read(line).caller == Caller { path: "p.go", line: 1 }
}

test "a value that isn't a path, a colon and a line number is passed over" {
  value =
    each("", "billing", "q.go", "2", "q.go:", ":2", "q.go:-2", "q.go:+2", "q.go:2x", "q.go:2.0")
  expect read("msg=a source={value}").caller is none
  expect read("msg=a caller={value} source=p.go:1").caller == Caller { path: "p.go", line: 1 }
}

test "so is any other JSON value, or one under another key" {
  member = each(
    `"caller":2`,
    `"caller":{"file":"q.go","line":2}`,
    `"source":null`,
    `"source":["q.go:2"]`,
    `"source":{"file":"q.go"}`,
    `"source":{"file":"q.go","line":"2"}`,
    `"source":{"file":"q.go","line":2.5}`,
    `"source":{"file":7,"line":2}`,
    `"source":{"file":"","line":0}`,
    `"request":{"caller":"q.go:2"}`,
    `"file":"q.go:2"`,
  )

  expect read(`{"msg":"a",` + member + `,"caller":"p.go:1"}`).caller
    == Caller { path: "p.go", line: 1 }
}

test "a line that's all message has no caller" {
  line = each("ERROR save failed caller=p.go:1", "save failed caller=p.go:1 err=a", "p.go:1: a")
  expect read(line) == Logged { message: line, error: none, caller: none }
}

// Quotes a text as Go may, with an escape for each byte that isn't plain.
fn go_quoted(text: Str) -> Text {
  is_plain = text.bytes.map(byte => byte is ' '..='~' and byte is not '"' | '\\')
  var quoted = "\""
  for at, byte in text.bytes {
    quoted.add(if is_plain[at] { "{Char(byte)}" } else { "\\x{Int(byte).hex(2)}" })
  }

  quoted + "\""
}

type Filled = Text where it.size > 0

test "any message and error are read back" (message: Filled, text: Filled, key: Key) {
  logged = Logged { message, error: LoggedError { key, text } }
  expect read(json.object().put("msg", message).put(key.name, text).finish()) == logged
  expect read("msg={go_quoted(message)} {key.name}={go_quoted(text)}") == logged
  expect read("ERROR it failed {key.name}={go_quoted(text)}").error == logged.error
}

test "any line is read or refused" (words: List<u8>) {
  scraps: List<Str> = ["ERROR", " ", "err", "=", "\"", "\\", "é", "x4", "\{", "\n"]
  _ = read(words.map(word => scraps[word % 10]).join("")) catch Refusal(_) { return }
}
