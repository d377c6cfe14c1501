#!/usr/bin/env python3
"""Checks that the built program, $PROGRAM, follows an error through fields, channels and errgroups.

This writes random services, whose entry points each reach one origin by a nest of the forms below, and
runs them with Go. An error that's kept comes up through several stacks, often in several goroutines, and
its route is those stacks end to end. That route must be listed, and any other chain must be the start of
it, ending in a blank. So no chain may lead to another entry point's origin, or to a decoy, which is an
error that's kept close by.
"""
import itertools
import random
import re

from harness import PROBE, decode, run_probed, write_module

SERVICES, ENTRY_POINTS, DEPTH = 3, 50, 4

# `idle` could return an error, and never does. A chain also lists a call that returns its channel, which
# isn't on any stack, so those functions are named `open...`.
SHARED = '''package svc
import ("context"; "errors"; "fmt"; "golang.org/x/sync/errgroup"; "m/probe"; "sync")
var never bool
var _, _, _ = context.Background, errgroup.WithContext, sync.NewCond
func decoy() error { return errors.New("decoy") }
func idle() error { if never { return errors.New("idle") }; return nil }
func put(to *error, err error) { *to = err }
func send(out chan<- error, err error) { out <- err }
func run(out chan<- error, f func() error) { out <- f() /*kept*/ }
func start(out chan<- error, f func() error) { go run(out, f) }
func fail(out chan<- error) { if never { out <- idle() } }
func wait(in <-chan error) error { READ; return <-in }
func receive[T any](in <-chan T) T { READ; return <-in }
func relay(in <-chan error, out chan<- error) { for err := range in { out <- err } }
func openTask(f func() error) <-chan error {
	out := make(chan error)
	go func() { out <- f() /*kept*/ }()
	return out
}
func openMerged(ins ...<-chan error) <-chan error {
	out := make(chan error)
	for _, in := range ins { go relay(in, out) }
	return out
}
type Sink chan error
func (s Sink) Report(err error) { s <- err }
func all(fs ...func() error) error {
	READ
	var g errgroup.Group
	for _, f := range fs { g.Go(f) }
	return g.Wait()
}
'''

# A form is the body of a function that returns an error, and then any declarations that it needs.
# NEXT is the next function in the nest, KEPT is a call to it whose error is stored, and # is a number of
# the form's own. READ begins a function that takes an error out of storage. STOP does so where README.md
# says that the chain stops early.
CALLS = [
    ['return NEXT()'],
    ['return fmt.Errorf("step #: %w", NEXT())'],
]

JOB = 'type Job# struct{ err, other error; once sync.Once }'
GETTER = 'func (j *Job#) Err() error { READ; return j.err }'
FIELDS = [
    ['j := &Job#{}; j.run(); return j.Err()', JOB, GETTER,
     'func (j *Job#) run() {\nj.err = KEPT\nj.other = decoy() }'],
    ['j := new#(); return j.Err()', JOB, GETTER,
     'func new#() *Job# { return &Job#{other: decoy(),\nerr: KEPT} }'],
    ['j := &Job#{}; j.set(KEPT)\nreturn j.Err()', JOB, GETTER,
     'func (j *Job#) set(err error) { j.once.Do(func() { j.err = err }) }'],
    ['j, done := &Job#{}, make(chan bool)\ngo func() { defer close(done); j.err = KEPT }()\n<-done; return j.Err()',
     JOB, GETTER],
    ['j := &Job#{}; j.run(); return j.Err()', JOB, GETTER,
     'func (j *Job#) run() (err error) { defer func() { j.err = err }()\nreturn KEPT }'],
    ['j := &Job#{}; j.other = KEPT\nj.err, j.other = j.other, nil; return j.Err()', JOB, GETTER],
    ['var o Outer#; o.err = KEPT\nvar e interface{ Err#() error } = &o; return e.Err#()', JOB,
     'type Outer# struct{ Job# }', 'func (j *Job#) Err#() error { READ; return j.err }'],
    ['READ; var r Result#; r.n, r.err = pair#() /*kept*/\nreturn r.err',
     'type Result# struct{ n int; err error }', 'func pair#() (int, error) { return 1, NEXT() }'],
    ['READ; a, b := Left#{KEPT},\nRight#{decoy()}; _ = b; return a.error',
     'type Left# struct{ error }', 'type Right# struct{ error }'],
    ['READ; var b Box#[int]; b.err = KEPT\nreturn b.err', 'type Box#[T any] struct{ v T; err error }'],
    ['var l Log#; l.add(KEPT)\nreturn l.first()', 'type Log# struct{ errs []error }',
     'func (l *Log#) add(err error) { l.errs = append(l.errs, err) }',
     'func (l *Log#) first() error { READ; for _, err := range l.errs { return err }; return nil }'],
    ['READ; keep#(); return last#', 'var last# error', 'func keep#() { last# = KEPT }'],
    ['STOP; j := &Job#{err: idle()}; put(&j.err, KEPT)\nreturn j.err', JOB],
]

# One struct under two types, each of which declares its own fields.
TWINS = [
    ['READ; w := Wire#{KEPT}\nj := Job#{idle()}; j = Job#(w); return j.err',
     'type Wire# struct{ err error }', 'type Job# struct{ err error }'],
    ['READ; j := Job#{idle()}; w := (*Wire#)(&j)\nw.err = KEPT\nreturn j.err',
     'type Wire# struct{ err error }', 'type Job# struct{ err error }'],
    ['READ; c := make(chan struct{ n# int; err error }, 1)\nc <- struct{ n# int; err error }{1, KEPT}\nreturn (<-c).err'],
    ['READ; rs := []struct{ n# int; err error }{{1, idle()}}; fill#(rs); return rs[0].err',
     'func fill#(rs []struct{ n# int; err error }) { rs[0].err = KEPT }'],
    ['READ; r := struct{ n# int; err error }{1, idle()}; r = get#(); return r.err',
     'func get#() (r struct{ n# int; err error }) {\nr.err = KEPT\nreturn }'],
    ['READ; var get func() struct{ n# int; err error } = get#; return get().err',
     'func get#() (r struct{ n# int; err error }) {\nr.err = KEPT\nreturn }'],
]

MAKE = 'c, other := make(chan error, 2), make(chan error, 2); other <- decoy()\n'
PIPE = 'type Pipe# struct{ errs chan error }'
CHANNELS = [
    ['READ; ' + MAKE + 'go func() { c <- KEPT }()\nreturn <-c'],
    ['READ; ' + MAKE + 'go func(out chan<- error) { out <- KEPT }(c)\nerr, _ := <-c; return err'],
    ['READ; ' + MAKE + 'go work#(c); for err := range c { return err }; return nil',
     'func work#(out chan<- error) { defer close(out)\nout <- KEPT }'],
    ['READ; ' + MAKE + 'go func() { select { case c <- KEPT: } }()\n'
     'select { case err := <-c: return err; case <-context.Background().Done(): return nil }'],
    ['READ; p := Pipe#{make(chan error)}; go p.work(); return <-p.errs', PIPE,
     'func (p Pipe#) work() { p.errs <- KEPT }'],
    ['READ; go work#(); return <-errs#', 'var errs# = make(chan error)', 'func work#() { errs# <- KEPT }'],
    ['READ; c := make(chan Result#); go func() { c <- Result#{1, KEPT} }()\nreturn (<-c).err',
     'type Result# struct{ n int; err error }'],
    ['READ; return <-open#()',
     'func open#() <-chan error { c := make(chan error)\ngo func() { c <- KEPT }()\nreturn c }'],
    ['c := make(chan func() error, 1); c <- NEXT; return (<-c)()'],
]

# A channel that has several names, or a helper that several channels share.
SHARED_CHANNELS = [
    ['READ; ' + MAKE + 'go send(other, decoy()); fail(other); fail(c)\ngo send(c, KEPT)\nreturn <-c'],
    ['READ; ' + MAKE + 'go run(other, decoy); go run(c, NEXT); return <-c'],
    ['READ; ' + MAKE + 'start(other, decoy); start(c, NEXT); return <-c'],
    [MAKE + 'c <- KEPT\nif never { wait(other) }; return wait(c)'],
    [MAKE + 'c <- KEPT\nreturn receive(c)'],
    ['READ; ' + MAKE + 'out := make(chan error); go relay(c, out)\nc <- KEPT\nreturn <-out'],
    ['READ; openTask(decoy); return <-openTask(NEXT)'],
    ['READ; return <-openMerged(make(chan error), openTask(NEXT))'],
    ['READ; ' + MAKE + 'var out chan<- error = c\nout <- KEPT\nreturn <-c'],
    ['READ; ' + MAKE + 'Sink(other).Report(decoy())\nSink(c).Report(KEPT)\nreturn <-c'],
    ['READ; ' + MAKE + 'work := func(out chan error) { out <- KEPT }\ngo work(c); return <-c'],
    ['READ; ' + MAKE + 'p := Pipe#{c}; go p.work(); return <-c', PIPE, 'func (p Pipe#) work() { p.errs <- KEPT }'],
    ['READ; p := Pipe#{make(chan error, 1)}\np.open() <- KEPT\nreturn <-p.errs', PIPE,
     'func (p Pipe#) open() chan<- error { return p.errs }'],
    ['READ; ' + MAKE + 'var w Worker# = Pipe#{}; go w.Work#(c); return <-c', PIPE,
     'type Worker# interface{ Work#(chan<- error) }', 'func (Pipe#) Work#(out chan<- error) { out <- KEPT }'],
    ['READ; ' + MAKE + 'asks := make(chan Pipe#); go serve#(asks); asks <- Pipe#{c}; return <-c', PIPE,
     'func serve#(asks chan Pipe#) { ask := <-asks\nask.errs <- KEPT }'],
    ['READ; ' + MAKE + 'asks := make(chan chan error); go serve#(asks); asks <- c; return <-c',
     'func serve#(asks chan chan error) { reply := <-asks\nreply <- KEPT }'],
    ['READ; ' + MAKE + 'expect#(1, c); go answer#(1); return <-c', 'var pending# = map[int]chan error{}',
     'func expect#(id int, c chan error) { pending#[id] = c }', 'func answer#(id int) { pending#[id] <- KEPT }'],
    ['READ; in, out := open#()\nin <- KEPT\nreturn <-out',
     'func open#() (chan<- error, <-chan error) {\n'
     'in, out := make(chan error), make(chan error); go func() { out <- <-in }(); return in, out }'],
    ['STOP; ' + MAKE + 'var box any = c\nbox.(chan error) <- KEPT\nreturn <-c'],
]

GROUPS = [
    ['READ; var g, other errgroup.Group; other.Go(decoy); g.Go(idle)\ng.Go(NEXT)\nother.Wait(); return g.Wait()'],
    ['READ; g, _ := errgroup.WithContext(context.Background()); g.SetLimit(2)\n'
     'for range 1 { g.Go(func() error {\nreturn NEXT() }) }\n'
     'if err := g.Wait(); err != nil { return fmt.Errorf("group #: %w", err) }; return nil'],
    ['READ; g, c := new(errgroup.Group), make(chan error)\ng.Go(NEXT)\ngo func() { c <- g.Wait() }(); return <-c'],
    ['p := &Pool#{}; p.start(); return p.wait()', 'type Pool# struct{ g errgroup.Group }',
     'func (p *Pool#) start() { p.g.Go(NEXT) }', 'func (p *Pool#) wait() error { READ; return p.g.Wait() }'],
    ['if never { all(decoy) }; return all(idle, NEXT)'],
    ['STOP; var g errgroup.Group; start#(&g); return g.Wait()', 'func start#(g *errgroup.Group) { g.Go(NEXT) }'],
]

# A group with an idle task of its own, that's given the real one in some other way.
BUSY_GROUPS = [
    ['READ; var g errgroup.Group; g.Go(idle)\nif !g.TryGo(NEXT) { return nil }\nreturn g.Wait()'],
    ['STOP; var g errgroup.Group; g.Go(idle); start#(&g); return g.Wait()',
     'func start#(g *errgroup.Group) { g.Go(NEXT) }'],
    ['var g errgroup.Group; g.Go(NEXT); return finish#(&g)',
     'func finish#(g *errgroup.Group) error { STOP; g.Go(idle); return g.Wait() }'],
    ['STOP; g := start#(); g.Go(idle); return g.Wait()',
     'func start#() *errgroup.Group { g := &errgroup.Group{}; g.Go(NEXT); return g }'],
    ['STOP; g := &errgroup.Group{}; g.Go(idle); start := g.Go; start(NEXT); return g.Wait()'],
]

FORMS = CALLS + FIELDS + TWINS + CHANNELS + SHARED_CHANNELS + GROUPS + BUSY_GROUPS

# This stands in for the library, outside the service's folder. It tells the probe where a task began.
ERRGROUP = '''package errgroup
import ("context"; "runtime"; "sync")
var OnError func(line int)
type Group struct { wg sync.WaitGroup; once sync.Once; err error }
func WithContext(ctx context.Context) (*Group, context.Context) { return &Group{}, ctx }
func (g *Group) SetLimit(int) {}
func (g *Group) Go(f func() error) { g.start(f) }
func (g *Group) TryGo(f func() error) bool { g.start(f); return true }
func (g *Group) Wait() error { g.wg.Wait(); return g.err }
func (g *Group) start(f func() error) {
	_, _, line, _ := runtime.Caller(2)
	g.wg.Add(1)
	go func() {
		defer g.wg.Done()
		if err := f(); err != nil && err.Error() != "decoy" { g.once.Do(func() { g.err = err; OnError(line) }) }
	}()
}
'''


def write_service(folder, rng, outermost):
    """Returns the service's code. Each entry point begins with the next form of `outermost`."""
    declarations, numbers = [SHARED], itertools.count()

    def function(forms):
        number = next(numbers)
        body, *rest = forms[0] if forms else ['probe.Mark(); return errors.New("origin #")']
        code = '\n'.join([f'func f#() error {{\n{body}\n}}', *rest]).replace('#', str(number))
        if forms:
            code = code.replace('KEPT', 'NEXT() /*kept*/').replace('NEXT', function(forms[1:]))
        declarations.append(code)
        return f'f{number}'

    for i in range(ENTRY_POINTS):
        name = function([next(outermost)] + rng.choices(FORMS, k=rng.randrange(DEPTH)))
        declarations.append(f'func Top{i}() error {{ return fmt.Errorf("top {i}: %w", {name}()) }}')
    code = '\n'.join(declarations).replace('READ', 'defer probe.Mark()').replace('STOP', 'defer probe.Stop()')
    runs = '; '.join(f'probe.Run(svc.Top{i})' for i in range(ENTRY_POINTS))
    write_module(folder, {
        'probe/probe.go': PROBE, 'svc/svc.go': code + '\n',
        'main.go': 'package main\nimport ("golang.org/x/sync/errgroup"; "m/probe"; "m/svc")\n'
                   f'func main() {{ errgroup.OnError = probe.Task; {runs} }}\n',
    }, directives='require golang.org/x/sync v0.0.0\nreplace golang.org/x/sync => ../sync\n')
    return code


def real_errors(folder, code):
    """Yields each error's text, the lines of the calls that it came up through, and its origin."""
    kept = {number for number, line in enumerate(code.split('\n'), 1) if '/*kept*/' in line}
    for text, _, stacks in run_probed(folder):
        # Each stack is recorded as the error leaves it, so they're in order from the innermost.
        calls = []
        for stack in reversed(stacks):
            # An error only comes up a stack as far as the function that stores it.
            lines = [frame['Line'] for frame in stack[:-1]]
            calls += lines[max([0] + [i for i, line in enumerate(lines) if line in kept]):]
        yield text, calls, stacks[0][-1]['Function'].removeprefix('m/').replace('(*', '').replace(')', '')


def decode_routes(folder, line):
    """Returns the report's text, and each chain's calls, its origin, and whether that's a blank."""
    report = decode(folder, line, '--top', '1000')
    return report.text, [
        ([at for at, callee in chain.calls() if '.open' not in callee], chain.origin.places[0].function,
         any(step.action == 'gets an error from' for step in chain.steps))
        for chain in report.chains
    ]


def check_service(seed, outermost):
    """Yields a description of each wrong report."""
    folder, rng = f'service{seed}', random.Random(seed)
    code = write_service(folder, rng, outermost)
    for line, calls, origin in real_errors(folder, code):
        wrapping, own = line.rsplit(': ', 1)
        other = rng.choice([text for text in re.findall(r'origin \d+', code) if text != own])
        real = (calls, origin, origin != f'svc.f{own.split()[1]}')
        for each in [line, f'{wrapping}: {other}', f'{wrapping}: decoy']:
            report, chains = decode_routes(folder, each)
            if each == line and real not in chains:
                yield f'seed {seed}: {each}\nshould have the chain {real}\n{report}'
            if any(not chain[2] and (each != line or chain != real) for chain in chains):
                yield f'seed {seed}: {each}\nshould have no whole chain but its real one\n{report}'
            if any(chain[0] != calls[:len(chain[0])] for chain in chains):
                yield f'seed {seed}: {each}\nshould only have chains through the lines {calls}\n{report}'


write_module('sync', {'errgroup/errgroup.go': ERRGROUP}, name='golang.org/x/sync')
every_form = itertools.cycle(FORMS)
wrong = [report for seed in range(SERVICES) for report in check_service(seed, every_form)]
assert not wrong, f'{len(wrong)} reports are wrong, such as\n{min(wrong, key=len)}'
