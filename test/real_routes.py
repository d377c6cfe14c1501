#!/usr/bin/env python3
"""Checks that the built program, $PROGRAM, follows an error by any route through a service's own code.

This writes random services, whose entry points each reach one origin by a nest of the forms below,
and runs them with Go. Each real error must have just one chain, whose calls are the Go runtime's own
stack. The entry points share types and helpers, and no chain may fit a line that mixes two of them up,
or that has a decoy, which is an error that errors.As can't reach.
"""
import itertools
import random
import re

from harness import PROBE, decode, run_probed, write_module

SERVICES, ENTRY_POINTS, DEPTH = 4, 40, 7

SHARED = '''package svc
import ("errors"; "fmt"; "iter"; "m/probe"; "time")
type Handler interface{ Handle() error }
type HandlerFunc func() error
func (f HandlerFunc) Handle() error { return f() }
type Retry func() error
func (r Retry) Handle() error { return fmt.Errorf("retry: %w", r()) }
type Checks []func() error
func (c Checks) Handle() error { for _, f := range c { return fmt.Errorf("check: %w", f()) }; return nil }
type Chain []Handler
func (c Chain) Handle() error { return c[0].Handle() }
type Middleware func(Handler) Handler
func (m Middleware) Around(h Handler) Handler { return m(h) }
func logged(next Handler) Handler {
	return HandlerFunc(func() error { return fmt.Errorf("log: %w", next.Handle()) })
}
func timed(next Handler) Handler { return HandlerFunc(func() error { return next.Handle() }) }
func traced(next HandlerFunc) HandlerFunc { return func() error { return next.Handle() } }
func serve(h Handler) error { return h.Handle() }
func (c *Checks) Add(f func() error) { *c = append(*c, f) }
type Bus map[string]Checks
func (b Bus) On(k string, f func() error) { b[k] = append(b[k], f) }
func (b Bus) Handle() error { if c, ok := b["k"]; ok { return c.Handle() }; return nil }
func newBus() Bus { b := Bus{}; return b }
func subscribe(b Bus, f func() error) { b.On("k", f) }
func extend(c *Checks, fs ...func() error) { for _, f := range fs { c.Add(f) } }
type Fault struct{ Err error }
func (f *Fault) Error() string { return "fault: " + f.Err.Error() }
func (f *Fault) Faulty() {}
type Flaw struct{ Err error }
func (f Flaw) Error() string { return "flaw: " + f.Err.Error() }
type Cover struct{ Note, Err error }
func (c Cover) Error() string { return "cover" }
func (c Cover) Unwrap() error { return c.Err }
type Sealed struct{ error }
func decoy() error { return &Fault{errors.New("decoy")} }
type Rows = iter.Seq2[time.Time, error]
var now time.Time
func first(rows Rows) error { for _, err := range rows { return err }; return nil }
func (c Checks) All(yield func(time.Time, error) bool) { yield(now, c[0]()) }
func paged(rows iter.Seq2[time.Time, error]) iter.Seq2[time.Time, error] {
	return func(yield func(time.Time, error) bool) {
		for t, err := range rows { yield(t, fmt.Errorf("page: %w", err)) }
	}
}
func relayed(rows Rows) Rows { return func(yield func(time.Time, error) bool) { rows(yield) } }
func pushed(rows Rows) Rows {
	return func(yield func(time.Time, error) bool) {
		rows(func(t time.Time, err error) bool { return yield(t, fmt.Errorf("push: %w", err)) })
	}
}
func limited[K, V any](seq iter.Seq2[K, V]) iter.Seq2[K, V] {
	return func(yield func(K, V) bool) { for k, v := range seq { yield(k, v) } }
}
'''

# The ways to write an expression of each kind. A form's first line is the expression, and the rest are
# its declarations. <kind> is another expression, and # is a number of the form's own. Each kind's
# first form leads to an origin.
FORMS = {
    'error': [
        '<func>()',
        'fmt.Errorf("step #: %w", <error>)',
        '<handler>.Handle()',
        'serve(<handler>)',
        'Retry.Handle(<func>)',
        'call#()\nfunc call#() error { var h Handler = <handler>; return h.Handle() }',
        'pick#()\nfunc pick#() error { var e *Fault; if errors.As(<fault>, &e) { return e }; return nil }',
        'pick#()\nfunc pick#() error { var e interface{ error; Faulty() }; errors.As(<fault>, &e); return e }',
        'pick#()\nfunc pick#() error { var e Flaw; ok := errors.As(flaws#(), &e); if !ok { return nil }; return e }\n'
        'func flaws#() error { return errors.Join(&Flaw{errors.New("decoy")}, Flaw{<error>}) }',
        'first(<rows>)',
        'loop#()\nfunc loop#() (err error) { for _, err = range (<rows>) {}; return err }',
        'loop#()\nfunc loop#() error { for err := range errs#() { return err }; return nil }\n'
        'func errs#() iter.Seq[error] { return func(yield func(error) bool) { yield(<error>) } }',
    ],
    'rows': [
        'func(yield func(time.Time, error) bool) { yield(now, <error>) }',
        'Checks{<func>}.All',
        'paged(<rows>)',
        'relayed(<rows>)',
        'pushed(<rows>)',
        'limited(Rows(<rows>))',
        'rows#()\nfunc rows#() Rows { return func(yield func(time.Time, error) bool) { walk#(yield) } }\n'
        'func walk#(emit func(time.Time, error) bool) bool { return emit(now, <error>) }',
    ],
    'fault': [
        '&Fault{<error>}',
        'hop#()\nfunc hop#() error { return <fault> }',
        'fmt.Errorf("hidden: %w", <fault>)',
        'fmt.Errorf("%v, %w", decoy(), <fault>)',
        'errors.Join(Sealed{decoy()}, errors.New("other"), <fault>)',
        'Cover{decoy(), <fault>}',
    ],
    'func': [
        'origin#\nfunc origin#() error { probe.Mark(); return errors.New("origin #") }',
        'func() error { return <error> }',
        'named#\nfunc named#() error { return <error> }',
        '<handler>.Handle',
        'map[int][][]func() error{0: {{<func>}}}[0][0][0]',
        'find#()\nvar table# = map[int]map[int]func() error{0: {}}\n'
        'func find#() func() error { row := table#[0]; row[0] = <func>; return table#[0][0] }',
        'copied#()\nfunc copied#() func() error { to := make(Checks, 1); copy(to, Checks{<func>}); return to[0] }',
        'append([]func() error(nil), Checks{<func>}...)[0]',
    ],
    'handler': [
        'HandlerFunc(<func>)',
        'Retry(<func>)',
        'Checks{<func>}',
        '(&Checks{<func>})',
        'Chain{<handler>}',
        'checks#()\nfunc checks#() Handler { var c Checks; c.Add(<func>); return c }',
        'checks#()\nfunc checks#() Handler { var c Checks; extend(&c, <func>); return &c }',
        'checks#()\nfunc checks#() Handler { var s struct{ c Checks }; s.c.Add(<func>); return s.c }',
        'bus#()\nfunc bus#() Handler { b := newBus(); subscribe(b, <func>); return b }',
        'bus#()\nfunc bus#() Handler { b := Bus{}; s := struct{ b Bus }{b}; b["k"] = Checks{<func>}; return s.b }',
        'bus#()\nvar shared# = Bus{}\nfunc get#() Bus { return shared# }\n'
        'func bus#() Handler { get#().On("k", <func>); return shared# }',
        'logged(<handler>)',
        'timed(<handler>)',
        'traced(<func>)',
        'Middleware(logged).Around(<handler>)',
        'made#()\nfunc made#() Handler { return <handler> }',
        'global#\nvar global# Handler = <handler>',
        'Server#{<handler>}.h\ntype Server# struct{ h Handler }',
        'HandlerFunc(Job#{<func>}.Run)\ntype Job# struct{ Run# }\ntype Run# func() error\n'
        'func (r Run#) Run() error { return r() }',
    ],
}


def write_service(folder, rng):
    """Returns the text of each origin."""
    declarations, numbers = [SHARED], itertools.count()

    def expression(kind, depth):
        form = rng.choice(FORMS[kind]) if depth > 0 else FORMS[kind][0]
        first, *rest = form.replace('#', str(next(numbers))).split('\n')
        first, *rest = [re.sub(r'<(\w+)>', lambda match: expression(match[1], depth - 1), line)
                        for line in [first, *rest]]
        declarations.extend(rest)
        return first

    for i in range(ENTRY_POINTS):
        error = expression('error', rng.randint(1, DEPTH))
        declarations.append(f'func Top{i}() error {{ return fmt.Errorf("top {i}: %w", {error}) }}')
    code = '\n'.join(declarations).replace('{ return', '{\nreturn')
    runs = '; '.join(f'probe.Run(svc.Top{i})' for i in range(ENTRY_POINTS))
    write_module(folder, {
        'probe/probe.go': PROBE, 'svc/svc.go': code + '\n',
        'main.go': f'package main\nimport ("m/probe"; "m/svc")\nfunc main() {{ {runs} }}\n',
    })
    return re.findall(r'origin \d+', code)


def route_of(chain):
    return [line for line, _ in chain.calls()] + [chain.origin.places[-1].line]


def check_service(seed):
    """Yields a description of each wrong report."""
    folder, rng = f'service{seed}', random.Random(seed)
    origins = write_service(folder, rng)
    for line, _, [frames] in run_probed(folder):
        stack, report = [frame['Line'] for frame in frames], decode(folder, line, timeout=30)
        if report.count != 1 or report.offers_end or [route_of(chain) for chain in report.chains] != [stack]:
            yield f'seed {seed}: {line}\nshould have one chain, through the lines {stack}\n{report.text}'

        wrapping, origin = line.rsplit(': ', 1)
        mixed = f'{wrapping}: {rng.choice([other for other in origins if other != origin])}'
        decoys = [line[:match.end()] + 'decoy' for match in re.finditer('(fault|flaw): ', line)]
        for unreal in [mixed, *decoys]:
            if (report := decode(folder, unreal, timeout=30)).count != 0:
                yield f'seed {seed}: {unreal}\nshould have no chain\n{report.text}'


wrong = [report for seed in range(SERVICES) for report in check_service(seed)]
assert not wrong, f'{len(wrong)} reports are wrong, such as\n{min(wrong, key=len)}'
