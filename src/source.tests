fn read(files: [(Str, Str)], tags: [Text] = []) -> Source {
  GoReader.read(files.map(((path, text)) => File { path, contents: text.bytes }), tags)
}

fn Source.names(self) -> List<Text> { @functions.map(function => function.name) }

test "functions are named by their package and receiver" {
  source = read([
    ("go.mod", "module example.com/shop"),
    ("db/db.go", `package db; type Set[T any] int; func (s *Set[T]) Add() {}; func Open() {}`),
    ("main.go", `package main; import "example.com/shop/db"; func main() { db.Open() }`),
  ])

  expect source.names() == ["db.Set.Add", "db.Open", "main.main"] and source.warnings == []
}

test "only the files of a Linux build with the given tags are read" {
  files: List<(Str, Str)> = [
    ("a_linux.go", `package a; func Linux() {}`),
    ("a_windows.go", `package a; func Windows() {}`),
    ("b.go", "//go:build paid\n\n" + `package a; func Paid() {}`),
  ]

  expect read(files).names() == ["a.Linux"]
  expect read(files, ["paid"]).names() == ["a.Linux", "a.Paid"]
}

test "a file with a syntax error is skipped, with a warning" {
  source = read([("a.go", `package a; func A() {}`), ("b.go", `package a; func B( {}`)])
  expect source.names() == ["a.A"]
  expect source.warnings.size == 1 and source.warnings[0].starts_with("skipped a file: b.go:1:")
}

test "missing libraries, type errors and import cycles don't stop the reading" {
  source = read([
    ("go.mod", "module m"),
    ("a/a.go", `package a; import ("m/b"; "example.com/lib"); func A() int { return lib.X(b.B) }`),
    ("b/b.go", `package b; import "m/a"; func B() string { return 1 + a.A() }`),
  ])

  expect source.names() == ["a.A", "b.B"] and source.warnings == []
}

test "packages that can't import each other get a warning" {
  expect read([("a/a.go", "package a"), ("b/b.go", "package b")]).warnings
    == ["some packages have no go.mod, so calls to them aren't followed"]
}
