#!/usr/bin/env python3
"""Checks the built program, $PROGRAM, against what Go really does.

This writes random services, and runs each with Go until it has failed in every way that it can. The
Go runtime's own stack says which calls each error came up through. Every error is then decoded, and
the printed report is checked. The services use few words, so that many chains share a line.
"""
import random
import re

from harness import PROBE, decode, run_probed, write_module

FUNCTIONS = 7

SUPPORT = '''package svc
import ("errors"; "fmt")
var ErrGone, _ = errors.New("gone"), fmt.Errorf
type OpError struct { Op string; Err error }
func (e *OpError) Error() string { return e.Op + " failed: " + e.Err.Error() }
'''

# A service only has the helpers that it calls, since one with no callers may be passed anything.
HELPERS = {
    'wrap': 'func wrap(op string, err error) error { return fmt.Errorf("%s: %w", op, err) }',
    'wrapf': '''func wrapf(errp *error, format string, args ...any) {
	if *errp != nil { *errp = fmt.Errorf("%s: %w", fmt.Sprintf(format, args...), *errp) }
}''',
    'retry': '''func retry(f func() error) (err error) {
	if err = f(); err != nil { return fmt.Errorf("retry: %w", err) }
	return nil
}''',
}

ORIGINS = [
    'return errors.New("WORD")',
    'return ErrGone',
    'return fmt.Errorf("WORD %d: %w", len(name), ErrGone)',
    'if _, err := os.Open(name); err != nil { return fmt.Errorf("WORD: %w", err) }',
]
PASSING = ['return CALL()', 'if err = CALL(); err != nil { return }']
WRAPPING = [
    'if err = CALL(); err != nil { return fmt.Errorf("WORD: %w", err) }',
    'if err := CALL(); err != nil { return fmt.Errorf("WORD %s: %v", name, err) }',
    'if err = CALL(); err != nil { return fmt.Errorf("%w (WORD %q, 100%%)", err, name) }',
    'for range 2 { if err != nil { return errors.New("WORD: " + err.Error()) }; err = CALL() }',
    'return wrap("WORD", CALL())',
    'return &OpError{"WORD", CALL()}',
    'return retry(func() error { return CALL() })',
    'defer wrapf(&err, "WORD %d", len(name)); return CALL()',
    'defer func() { if err != nil { err = fmt.Errorf("WORD: %w", err) } }(); return CALL()',
]


def write_service(folder, rng):
    """Returns the (function, choice) pairs that pass an error on unchanged."""
    lines = ['package svc', 'import ("errors"; "fmt"; "m/probe"; "os")',
             'var _, _, _, name = errors.New, fmt.Errorf, os.Open, "no: {é}"']
    passing = set()
    for f in range(FUNCTIONS):
        lines += [f'type I{f} interface {{ Do{f}() error }}', f'type T{f} struct{{}}',
                  f'func (T{f}) Do{f}() error {{ return F{f}() }}',
                  f'func F{f}() (err error) {{', 'switch probe.Pick(3) {']
        for choice in range(3):
            if f == FUNCTIONS - 1 or rng.random() < 0.25:
                code = 'probe.Mark(); ' + rng.choice(ORIGINS)
            else:
                code = rng.choice(PASSING + WRAPPING)
                if code in PASSING:
                    passing.add((f, choice))
                g = rng.randrange(f + 1, FUNCTIONS)
                code = code.replace('CALL', rng.choice([f'F{g}', f'I{g}(T{g}{{}}).Do{g}']))
            lines.append(f'case {choice}: ' + code.replace('WORD', rng.choice(['load', 'save'])))
        lines += ['}', 'return nil', '}']
    helpers = [code for name, code in HELPERS.items() if any(f'{name}(' in line for line in lines)]
    runs = '; '.join(f'probe.Run(svc.F{f})' for f in range(FUNCTIONS))
    write_module(folder, {
        'probe/probe.go': PROBE,
        'svc/support.go': SUPPORT + '\n'.join(helpers),
        'svc/svc.go': '\n'.join(lines) + '\n',
        'main.go': f'package main\nimport ("m/probe"; "m/svc")\nfunc main() {{ {runs} }}\n',
    })
    return passing


def real_errors(folder):
    """Yields each error's text, its first function and choice, and its route: the line of each call
    to an F or a Do, and then the line of its origin."""
    for text, choices, [stack] in run_probed(folder):
        fs = [i for i, frame in enumerate(stack) if re.search(r'\.(F|Do)\d$', frame['Function'])]
        route = [stack[i - 1]['Line'] for i in fs[1:]] + [stack[-1]['Line']]
        yield text, (int(stack[fs[0]]['Function'][-1]), choices[0]), tuple(route)


def route_of(chain):
    origin = chain.origin.places[-1]
    assert origin.file == 'svc/svc.go', f'the origin is in no F, for {chain}'
    return *(line for line, callee in chain.calls() if re.search(r'\.(F|Do)\d$', callee)), origin.line


def check_service(seed):
    folder = f'service{seed}'
    passing = write_service(folder, random.Random(seed))
    all_routes, routes_by_line = set(), {}
    for line, start, route in real_errors(folder):
        all_routes.add(route)
        if start not in passing:
            routes_by_line.setdefault(line, set()).add(route)

    for line, routes in routes_by_line.items():
        report = decode(folder, line, '--top', '100000')
        joins = [chain.joined() for chain in report.chains]
        sizes = [chain.fixed_size for chain in report.chains]
        found = [route_of(chain) for chain in report.chains]
        context = f'seed {seed}: {line}\n{report.text}'
        assert set(joins) == {line}, f'a chain does not join into the line, with {context}'
        assert set(found) <= all_routes, f'a chain has calls that never happen, with {context}'
        assert routes <= set(found), f'a real chain is missing from {routes}, with {context}'
        assert len(set(found)) == len(found), f'a chain is listed twice, with {context}'
        assert sizes == sorted(sizes, reverse=True), f'the order is wrong, with {context}'
        assert report.count == len(found), f'the count is wrong, with {context}'
    return len(routes_by_line)


print(sum(check_service(seed) for seed in range(8)), 'real errors were decoded')
