#!/usr/bin/env python3
"""Checks the built program, $PROGRAM, against what Go really does.

This writes random services, and runs each with Go until it has failed in every way that it can. The
Go runtime's own stack says which calls each error came up through. Every error is then decoded, and
the printed report is checked. The services use few words, so that many chains share a line.
"""
import json
import os
import random
import re
import subprocess
from pathlib import Path

FUNCTIONS = 7

SUPPORT = '''package svc
import ("errors"; "fmt")
var ErrGone, _ = errors.New("gone"), fmt.Errorf
type OpError struct { Op string; Err error }
func (e *OpError) Error() string { return e.Op + " failed: " + e.Err.Error() }
'''

# A service only has the helpers that it calls, since one with no callers may be passed anything.
HELPERS = {
    'wrap': 'func wrap(op string, err error) error { return fmt.Errorf("%s: %w", op, err) }',
    'wrapf': '''func wrapf(errp *error, format string, args ...any) {
	if *errp != nil { *errp = fmt.Errorf("%s: %w", fmt.Sprintf(format, args...), *errp) }
}''',
    'retry': '''func retry(f func() error) (err error) {
	if err = f(); err != nil { return fmt.Errorf("retry: %w", err) }
	return nil
}''',
}

# Pick counts through every combination of choices, and Mark records the stack at an error's origin.
PROBE = '''package probe
import ("encoding/json"; "os"; "runtime")
type Frame struct { Function string; Line int }
var choices, limits []int
var depth int
var stack []Frame
func Pick(n int) int {
	if depth == len(choices) { choices, limits = append(choices, 0), append(limits, n) }
	depth++
	return choices[depth-1]
}
func Mark() {
	pcs := make([]uintptr, 100)
	for frames, more := runtime.CallersFrames(pcs[:runtime.Callers(2, pcs)]), true; more; {
		var frame runtime.Frame
		frame, more = frames.Next()
		stack = append([]Frame{{frame.Function, frame.Line}}, stack...)
	}
}
func Explore(f func() error) {
	for more := true; more; more = len(choices) > 0 {
		depth, stack = 0, nil
		json.NewEncoder(os.Stdout).Encode([]any{f().Error(), choices[0], stack})
		for last := len(choices) - 1; last >= 0; last-- {
			if choices[last]++; choices[last] < limits[last] { break }
			choices, limits = choices[:last], limits[:last]
		}
	}
}
'''

ORIGINS = [
    'return errors.New("WORD")',
    'return ErrGone',
    'return fmt.Errorf("WORD %d: %w", len(name), ErrGone)',
    'if _, err := os.Open(name); err != nil { return fmt.Errorf("WORD: %w", err) }',
]
PASSING = ['return CALL()', 'if err = CALL(); err != nil { return }']
WRAPPING = [
    'if err = CALL(); err != nil { return fmt.Errorf("WORD: %w", err) }',
    'if err := CALL(); err != nil { return fmt.Errorf("WORD %s: %v", name, err) }',
    'if err = CALL(); err != nil { return fmt.Errorf("%w (WORD %q, 100%%)", err, name) }',
    'for range 2 { if err != nil { return errors.New("WORD: " + err.Error()) }; err = CALL() }',
    'return wrap("WORD", CALL())',
    'return &OpError{"WORD", CALL()}',
    'return retry(func() error { return CALL() })',
    'defer wrapf(&err, "WORD %d", len(name)); return CALL()',
    'defer func() { if err != nil { err = fmt.Errorf("WORD: %w", err) } }(); return CALL()',
]


def write_service(folder, rng):
    """Returns the (function, choice) pairs that pass an error on unchanged."""
    lines = ['package svc', 'import ("errors"; "fmt"; "m/probe"; "os")',
             'var _, _, _, name = errors.New, fmt.Errorf, os.Open, "no: {é}"']
    passing = set()
    for f in range(FUNCTIONS):
        lines += [f'type I{f} interface {{ Do{f}() error }}', f'type T{f} struct{{}}',
                  f'func (T{f}) Do{f}() error {{ return F{f}() }}',
                  f'func F{f}() (err error) {{', 'switch probe.Pick(3) {']
        for choice in range(3):
            if f == FUNCTIONS - 1 or rng.random() < 0.25:
                code = 'probe.Mark(); ' + rng.choice(ORIGINS)
            else:
                code = rng.choice(PASSING + WRAPPING)
                if code in PASSING:
                    passing.add((f, choice))
                g = rng.randrange(f + 1, FUNCTIONS)
                code = code.replace('CALL', rng.choice([f'F{g}', f'I{g}(T{g}{{}}).Do{g}']))
            lines.append(f'case {choice}: ' + code.replace('WORD', rng.choice(['load', 'save'])))
        lines += ['}', 'return nil', '}']
    helpers = [code for name, code in HELPERS.items() if any(f'{name}(' in line for line in lines)]
    explore = '; '.join(f'probe.Explore(svc.F{f})' for f in range(FUNCTIONS))
    for path, text in {
        'go.mod': 'module m\ngo 1.23\n', 'probe/probe.go': PROBE,
        'svc/support.go': SUPPORT + '\n'.join(helpers),
        'svc/svc.go': '\n'.join(lines) + '\n',
        'main.go': f'package main\nimport ("m/probe"; "m/svc")\nfunc main() {{ {explore} }}\n',
    }.items():
        (folder / path).parent.mkdir(parents=True, exist_ok=True)
        (folder / path).write_text(text, encoding='utf-8')
    return passing


def real_errors(folder):
    """Yields each error's text, its first function and choice, and its route: the line of each call
    to an F or a Do, and then the line of its origin."""
    env = dict(os.environ, GOCACHE=str(Path('go-cache').resolve()), GOTOOLCHAIN='local')
    output = subprocess.run(['go', 'run', '.'], cwd=folder, env=env, check=True, stdout=subprocess.PIPE)
    for row in output.stdout.splitlines():
        text, choice, stack = json.loads(row)
        fs = [i for i, frame in enumerate(stack) if re.search(r'\.(F|Do)\d$', frame['Function'])]
        route = [stack[i - 1]['Line'] for i in fs[1:]] + [stack[-1]['Line']]
        yield text, (int(stack[fs[0]]['Function'][-1]), choice), tuple(route)


def unquote(value):
    return value[1:-1] if value.startswith('`') else json.loads(value)


def read_chain(text):
    """Returns a printed chain's text with its fragments and values joined, its count of fixed text
    and its route."""
    steps = re.split(r'\n  #\d+ +', text.split('\nLikely origin')[0])[1:]

    def joined(index):
        head, *rest = steps[index].split('\n')
        values = [unquote(row.split(' = ', 1)[1]) for row in rest if 'or perhaps' not in row]
        if ' writes "' not in head:
            return values[0] if values else joined(index + 1)

        def fill(match):
            if match[1]:
                return match[1]
            return joined(int(match[2][1:]) - 1) if match[2][0] == '#' else values.pop(0)
        return re.sub(r'\\(.)|\{(.*?)\}', fill, head.split(' writes "', 1)[1][:-1])

    calls = re.findall(r'svc\.go:(\d+) +\S+ calls \S+\.(?:F|Do)\d\n', text)
    origin = re.search(r'Likely origin: .* at svc/svc\.go:(\d+)', text)[1]
    return joined(0), int(re.search(r'Fixed text: (\d+)', text)[1]), tuple(map(int, calls + [origin]))


def check_service(seed):
    folder = Path(f'service{seed}')
    passing = write_service(folder, random.Random(seed))
    all_routes, routes_by_line = set(), {}
    for line, start, route in real_errors(folder):
        all_routes.add(route)
        if start not in passing:
            routes_by_line.setdefault(line, set()).add(route)

    for line, routes in routes_by_line.items():
        report = subprocess.run([os.environ['PROGRAM'], folder, '--top', '100000', line],
                                check=True, stdout=subprocess.PIPE, encoding='utf-8').stdout
        summary, *texts = report.split('\n\n')
        joins, sizes, found = zip(*map(read_chain, texts))
        context = f'seed {seed}: {line}\n{report}'
        assert set(joins) == {line}, f'a chain does not join into the line, with {context}'
        assert set(found) <= all_routes, f'a chain has calls that never happen, with {context}'
        assert routes <= set(found), f'a real chain is missing from {routes}, with {context}'
        assert len(set(found)) == len(found), f'a chain is listed twice, with {context}'
        assert list(sizes) == sorted(sizes, reverse=True), f'the order is wrong, with {context}'
        count = 'One chain fits' if len(found) == 1 else f'{len(found)} chains fit'
        assert summary.startswith(count), f'the count is wrong, with {context}'
    return len(routes_by_line)


print(sum(check_service(seed) for seed in range(8)), 'real errors were decoded')
