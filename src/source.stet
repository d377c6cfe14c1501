// What Go's go/parser and go/types find in a service. source.go answers the port, with the Go
// package in flow/. It runs in a sandbox, and sees only the files that it's passed.

// A .go file or a go.mod, with its path below the service's folder.
pub data File { path: Text, contents: List<u8> }

pub data Source {
  functions: List<Function>,
  warnings: List<Text>,  // about code that couldn't be read
}

pub data Function { name: Text }

pub port GoReader {
  // Reads the files that a build for Linux with these build tags would compile.
  read(files: [File], tags: [Text]) readonly -> Source
}
