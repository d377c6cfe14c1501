#!/usr/bin/env python3
"""Checks the built program, $PROGRAM, against the lines that Go's log and log/slog really write.

This writes random services, and runs each with Go so that every logging call gets every error that it
can. Each line is decoded with --log, and the chains are compared with the calls and the origins that
really wrote it. The services use few words, so that many calls share a line. Two of the loggers name
their caller, and just the chains that Go gives the same one must be marked.
"""
import json
import random

from harness import decode, run_go, write_module

SOURCES, CALLERS = 4, 12

SUPPORT = '''package main
import ("fmt"; "log"; "log/slog"; "os")
var choice int
var logger *slog.Logger
func main() {
	log.SetOutput(os.Stdout)
	log.SetFlags(log.LstdFlags | log.Lmicroseconds)
	loggers := []*slog.Logger{slog.Default()}
	for _, options := range []*slog.HandlerOptions{nil, {AddSource: true}} {
		loggers = append(loggers, slog.New(slog.NewJSONHandler(os.Stdout, options)), slog.New(slog.NewTextHandler(os.Stdout, options)))
	}
	for _, logger = range loggers {
		for i, caller := range callers {
			for choice = range 2 { fmt.Println("caller", i); caller() }
		}
	}
}
'''

# A service only has the helpers that it calls, since one with no callers may be passed anything.
HELPERS = {
    'complain': 'func complain(msg string, err error) { logger.Error(msg, "err", err) }',
    'note': 'func note(msg string, args ...any) { logger.With("n", 1).Warn(msg, args...) }',
    'attr': 'func attr(err error) slog.Attr { return slog.Attr{Key: "error", Value: slog.StringValue(err.Error())} }',
    'logf': r'func logf(format string, args ...any) { log.Printf(format+"\n", args...) }',
    'say': 'func say(args ...any) { log.Println(args...) }',
}

CALLS = [
    'logger.Error("WORD failed", "undo", OTHER, "err", CALL)',
    'logger.Info("WORD failed", slog.Any("error", CALL), slog.Group("g", "err", OTHER))',
    'logger.With("error", CALL.Error()).WithGroup("g").Warn("WORD failed", "error", OTHER)',
    'err := OTHER; err = CALL; defer logger.Error("WORD failed", "err", err); err = OTHER',
    'logger.\nWith("n", 1).\nError(\n"WORD failed",\n"err", CALL,\n)',
    'logger.Error("WORD failed", attr(CALL))',
    'logger.Error("WORD failed", slog.Attr{"err", slog.AnyValue(CALL)}, slog.Attr{"g", slog.GroupValue(slog.Any("err", OTHER))})',
    'complain("WORD failed", CALL)',
    'note("WORD failed", "id", 7, "err", CALL)',
    'log.Printf("WORD failed: %v", CALL)',
    'log.Println("WORD failed:", CALL)',
    'logf("%s failed: %v", "WORD", CALL)',
    'say("WORD failed:", CALL)',
]

# As Go writes them. Each has to be escaped in its own way.
TEXTS = ['gone', r'no \"é\" a=b', r'C:\\dir\t<&>\x01']


def write_service(folder, rng):
    """Returns the source whose error each caller logs. Source s makes its errors on lines 4 + 2s and 5 + 2s."""
    lines = ['package main', 'import ("errors"; "fmt"; "log"; "log/slog")', 'var _, _ = log.Print, slog.Any']
    for s in range(SOURCES):
        lines += [f'func s{s}() error {{ if choice == 0 {{ return errors.New("{rng.choice(TEXTS)}") }}',
                  f'return fmt.Errorf("{rng.choice(["row", "key"])} %d", choice) }}']
    sources = [rng.randrange(SOURCES) for _ in range(CALLERS)]
    for c, s in enumerate(sources):
        code = rng.choice(CALLS).replace('WORD', rng.choice(['load', 'save']))
        lines.append(f'func c{c}() {{ ' + code.replace('CALL', f's{s}()').replace('OTHER', f's{(s + 1) % SOURCES}()') + ' }')
    lines += [code for name, code in HELPERS.items() if any(f'{name}(' in line for line in lines)]
    lines.append('var callers = []func(){' + ', '.join(f'c{c}' for c in range(CALLERS)) + '}')
    write_module(folder, {'main.go': SUPPORT, 'svc.go': '\n'.join(lines) + '\n'})
    return sources


def real_lines(folder, sources):
    """Yields each line, its caller and the line of its error's origin, and the source that it names. The same call's
    lines from all the loggers have the same message and error, so each comes with what a JSON one has."""
    lines = [text.split('\n')[1] for text in run_go(folder).split('caller ')[1:]]
    for at, line in enumerate(lines):
        caller, choice = divmod(at % (2 * CALLERS), 2)
        written, source = lines[6 * CALLERS + at % (2 * CALLERS)], None
        if written.startswith('{'):
            fields = json.loads(written)
            parts = tuple((key, fields[key]) for key in ['msg', 'err', 'error'] if key in fields)
            source = fields['source']['line'] if at >= 6 * CALLERS else None
        else:
            parts = (('msg', written.split(' ', 2)[2]),)
        yield line, parts, (caller, 4 + 2 * sources[caller] + choice), source


def check_service(seed):
    folder = f'service{seed}'
    real = list(real_lines(folder, write_service(folder, random.Random(seed))))
    for line, parts, _, source in real:
        report = decode(folder, line, '--log', '--top', '1000', as_input=True)
        context = f'seed {seed}: {line}\n{report.text}'
        assert report.logged == [text for _, text in parts], f'the line is misread, with {context}'

        # Every call gets every error of its source, so the chains are just those that wrote the same.
        found = [(int(chain.functions[0].removeprefix('main.c')), chain.origin.places[-1].line) for chain in report.chains]
        assert sorted(found) == sorted({route for _, other, route, _ in real if other == parts}), f'wrong chains, with {context}'

        # These chains all tie, so the marked ones come first.
        there = {route for _, other, route, place in real if source and (other, place) == (parts, source)}
        marks = [chain.is_marked for chain in report.chains]
        assert marks == [route in there for route in found] == sorted(marks, reverse=True), f'wrong marks, with {context}'
    return len(real)


print(sum(check_service(seed) for seed in range(6)), 'real log lines were decoded')
