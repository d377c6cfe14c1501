#!/usr/bin/env python3
"""Runs the built program, $PROGRAM, on long lines whose text is built with +=.

Each has two seconds of processor time, so that a busy machine doesn't count against it.
"""
import os
import resource
import subprocess
from pathlib import Path


def decode(code, line, *options):
    Path('svc').mkdir(exist_ok=True)
    Path('svc/p.go').write_text(code)
    return subprocess.run([os.environ['PROGRAM'], 'svc', *options, line], check=True, stdout=subprocess.PIPE, encoding='utf-8',
                          preexec_fn=lambda: resource.setrlimit(resource.RLIMIT_CPU, (2, 2))).stdout


PARTS = '''package p
import "fmt"
type E struct{ Code int; Body, ID string }
func (e *E) Error() string {
	s := fmt.Sprintf("status %d", e.Code)
	if e.Body != "" { s += ": " + e.Body }
	if e.ID != "" { s += " (request " + e.ID + ")" }
	return s
}
func Call(code int, body, id string) error { return fmt.Errorf("call: %w", &E{code, body, id}) }
'''
BODY = 'x' * 10000
report = decode(PARTS, f'call: status 500: {BODY} (request 7)', '--top', '1')
assert report == f'''More than 1 chain fits this line, and --top shows more.
Those that match more fixed text come first.

Chain 1: p.Call
Fixed text: 26 of 10030 bytes
  #1  p.go:10  p.Call writes "call: {{#2}}"
  #2  p.go:10  p.Call writes "status {{e.Code}}: {{e.Body}} (request {{e.ID}})"
                 e.Code = "500"
                 e.Body = "{BODY}"
                 e.ID = "7"
Likely origin: p.Call at p.go:10
''', report[:2000]

LOOP = '''package p
import "errors"
func Check(xs []string) error { s := "missing:"; for _, x := range xs { s += " " + x }; return errors.New(s) }
'''
NAMES = [f'user{i}' for i in range(1000)]
report = decode(LOOP, 'missing: ' + ' '.join(NAMES))
assert report.splitlines() == [
    'One chain fits this line.', '', 'Chain 1: p.Check', 'Fixed text: 1008 of 7898 bytes',
    '  #1  p.go:3  p.Check writes "missing:' + ' {x}' * 1000 + '"',
    *(f'                x = "{name}"' for name in NAMES),
    'Likely origin: p.Check at p.go:3',
], report[:2000]
