#!/usr/bin/env python3
"""Checks the built program, $PROGRAM, against what Go's fmt really prints.

Each case is a function whose error has its own label. Go runs them all, and each error must
then get a chain from that function. Some cases also say how much of it is fixed, or where it ends.
"""
import json
from concurrent.futures import ThreadPoolExecutor

from harness import decode, run_go, write_module

CASES_PER_PACKAGE = 30

SUPPORT = '''package svc
import ("errors"; "fmt"; "io"; "os")
type Level int
func (Level) String() string { return "high" }
type Name string
const count, level, name, million = 7, Level(2), Name("n"), int(1e6)
func errorf(format string, args ...any) error { return fmt.Errorf(format, args...) }
func cause() error { return errors.New("cause") }
func nothing() error { return nil }
var Gone = errors.New("gone")
var Never, Kept error = nil, nil
type Job struct{ never, kept error }
func (j *Job) fail() { j.never, j.kept, Never = cause(), cause(), cause() }
func init() { Kept = cause() }
var _, _ = io.EOF, os.Getwd
'''

# Likely origins.
CAUSE, GONE, EOF = ('function', 'svc.cause'), ('value', 'svc.Gone'), ('value', 'io.EOF')

cases = []


def case(body, is_fixed=False, origin=None):
    cases.append((body, is_fixed, origin))


# Constants under each verb. Those in FIXED must count as fixed text, and the rest must still fit.
FIXED = {
    '%d %v': ['0', '-12', 'count', 'million', "'x'", '1 << 40', 'uint64(1<<64 - 1)'],
    '%t %v': ['true', 'count < 3'],
    '%s %v %q': ['""', '"a b"', 'name', r'"say \"hi\" \\ 100%"'],
    '%s %v': ['"é"', r'"a\tb"'],
}
OTHERS = ['level', '1.5', '2.0', r'"\x7f\u00ad"']
for verb in ['%d', '%v', '%t', '%s', '%q', '%x', '%+d', '%04d', '%#q', '%.1s', '%c']:
    for constant in dict.fromkeys(sum(FIXED.values(), OTHERS)):
        is_fixed = any(verb in verbs.split() and constant in values for verbs, values in FIXED.items())
        for function in ['fmt.Errorf', 'errorf']:
            case(f'return {function}("LABEL {verb}.", {constant})', is_fixed)

# Each place that an error may be printed from, under names that don't say what it is.
for setup, error, origin in [
    ('', 'cause()', CAUSE), ('', 'Gone', GONE), ('', 'Kept', CAUSE), ('', 'io.EOF', EOF),
    ('', 'errors.New("new")', None), ('x := errors.New("new")', 'x', None), ('x := Gone', 'x', GONE),
    ('x := io.EOF', 'x', EOF), ('x := fmt.Errorf("in: %w", cause())', 'x', CAUSE),
    ('x := errors.Join(cause(), nil)', 'x', CAUSE), ('_, x := os.Getwd(); x = cause()', 'x', CAUSE),
    ('j := Job{kept: cause()}; x := j.kept', 'x', CAUSE),

    # These are nil.
    ('', 'nothing()', None), ('', 'Never', None), ('', 'Job{}.never', None), ('x := Never', 'x', None),
    ('x := Job{}.never', 'x', None), ('var x error', 'x', None), ('var x []error; x = append(x, nil)', 'x[0]', None),
]:
    for verb in ['%w', '%v', '%s', '%+v']:
        for function in ['fmt.Errorf', 'errorf']:
            case(f'{setup}; return {function}("LABEL {verb}.", {error})', True, origin)
case('x := append([]error{}, errors.New("new")); return fmt.Errorf("LABEL %v.", x)')

# Each way for a helper to change its arguments. With those that aren't followed, the line must still fit.
for change, verbs, is_followed in [
    ('args = append(args, err)', '%d %s %w', True), ('args = append(args, 1, err)', '%d %s %d %v', True),
    ('args = append([]any{err}, args...)', '%w %d %s', True), ('args = []any{"x", err}', '%s %w', True),
    ('args = append(append([]interface{}{"x"}, args...), err)', '%s %d %s %w', True),
    ('args = append(args, args...); args = append(args, err)', '%d %s %d %s %w', True),
    ('for range 2 { args = append(args, err) }', '%d %s %w %w', False), ('args[1] = err', '%d %w', False),
    ('if err != nil { args = append(args, err) }', '%d %s %w', False), ('args = args[1:]', '%s', False),
    ('args = []any{1: "x", 0: err}', '%w %s', False), ('copy(args, []any{err, "x"})', '%w %s', False),
    ('all := []any{"x", "y"}; all[0] = err; args = all', '%w %s', False),
    ('var all []any; for _, a := range args { all = append(all, a) }; args = all', '%d %s', False),
]:
    helper = f'func(err error, format string, args ...any) error {{ {change}; return fmt.Errorf(format, args...) }}'
    case(f'return {helper}(cause(), "LABEL {verbs}.", count, name)', is_followed, is_followed and CAUSE)

# Each way to put a message together, other than from one constant format.
for body in [
    'f := "LABEL a: %w"; if os.Args != nil { f = "LABEL b %[2]d: %[1]w" }; return fmt.Errorf(f, cause(), count)',
    'f := "LABEL a: %w"; if os.Args == nil { f = "LABEL b: %v" }; return errorf(f, cause())',
    'f := " %d"; if os.Args != nil { f = " %s" }; return fmt.Errorf("LABEL"+f+": %w", name, cause())',
    'return fmt.Errorf(fmt.Sprintf("LABEL %d: %v", count, cause()))',
    'return fmt.Errorf(fmt.Sprintf("LABEL %d", count)+": %w", cause())',
    'return fmt.Errorf("LABEL: " + cause().Error())', 'return errorf("LABEL: " + cause().Error())',
    'err := fmt.Errorf("LABEL: %w", cause()); return fmt.Errorf(err.Error())',
    'return errors.New(fmt.Sprint("LABEL ", count, count, name, true, cause(), "."))',
    'return errors.New(fmt.Sprintln("LABEL 100%", count, cause()))',
]:
    case(body, True, CAUSE)

# A % in such text is read as a verb, which the line must still fit.
case('return fmt.Errorf("LABEL: " + errors.New("100% full").Error())')
case('return fmt.Errorf("LABEL " + fmt.Sprintf("%d%% of", count))')
case('return fmt.Errorf(fmt.Sprintf("%d: %%w", count) + " LABEL", cause())')
case('return errors.New("LABEL" + fmt.Sprint(os.Getpid(), os.Args[0], os.Getpid(), count))')


def check(number, line):
    body, is_fixed, origin = cases[number]
    folder = f'service/p{number // CASES_PER_PACKAGE}'
    report = decode(folder, line, '--top', '1', as_input=True)
    context = f'{body}\n{line}\n{report.text}'
    assert report.chains, f'no chain fits, for {context}'
    chain = report.chains[0]
    assert chain.steps[0].place.function == f'svc.F{number}', f'the real chain is not first, for {context}'
    assert chain.fixed_size == chain.line_size or not is_fixed, f'known text is taken for a blank, for {context}'
    found = ('value', chain.origin.value) if chain.origin.value else ('function', chain.origin.places[0].function)
    assert not origin or found == origin, f'the origin is wrong, for {context}'


# The cases are split among small packages, since the program reads a whole one for each line.
files, imports, errors = {}, set(), []
for number, (body, *_) in enumerate(cases):
    package = f'p{number // CASES_PER_PACKAGE}'
    files.setdefault(f'{package}/svc.go', SUPPORT)
    files[f'{package}/svc.go'] += f'func F{number}() error {{ {body.replace("LABEL", f"<{number}>")} }}\n'
    imports.add(f'{package} "m/{package}"')
    errors.append(f'{package}.F{number}().Error()')
files['main.go'] = f'''package main
import ("encoding/json"; "os"; {'; '.join(sorted(imports))})
func main() {{ json.NewEncoder(os.Stdout).Encode([]string{{{', '.join(errors)}}}) }}
'''
write_module('service', files)
output = run_go('service')
with ThreadPoolExecutor(4) as pool:
    print(len(list(pool.map(check, range(len(cases)), json.loads(output)))), 'real errors were decoded')
