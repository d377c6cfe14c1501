#!/usr/bin/env python3
"""Runs the built program, $PROGRAM, on a large service and on long lines."""
import json
import os
import subprocess
from pathlib import Path

LAYERS, WIDTH = 20, 200

# Each function calls three in the next layer. It words one error itself, wraps one in nothing but
# a value and a colon, and passes one on. So there are billions of chains, and many fit any line.
FUNCTION = '''
func F{i}(id int, name string) error {{
	if err := next.F{i}(id, name); err != nil {{
		return fmt.Errorf("layer {layer} job {i} (%d): %w", id, err)
	}}
	if err := next.F{j}(id, name); err != nil {{
		return fmt.Errorf("%s: %w", name, err)
	}}
	if err := next.F{k}(id, name); err != nil {{
		return err
	}}
	return nil
}}
'''
LAST = 'func F{i}(id int, name string) error {{ return fmt.Errorf("disk {i}: %w", os.Remove(name)) }}\n'

Path('service').mkdir()
Path('service/go.mod').write_text('module m\n')
for layer in range(LAYERS):
    if layer < LAYERS - 1:
        code = f'import ("fmt"; next "m/p{layer + 1}")\n' + ''.join(
            FUNCTION.format(layer=layer, i=i, j=(i + 1) % WIDTH, k=(i + 7) % WIDTH) for i in range(WIDTH))
    else:
        code = 'import ("fmt"; "os")\n' + ''.join(LAST.format(i=i) for i in range(WIDTH))
    Path(f'service/p{layer}').mkdir()
    Path(f'service/p{layer}/p.go').write_text(f'package p{layer}\n{code}')

wrapping = ''.join(f'layer {layer} job 5 (42): ' for layer in range(LAYERS - 1)) + 'disk 5: '
chain = 'Chain 1: ' + ' → '.join(f'p{layer}.F5' for layer in range(LAYERS))
for tail in ['denied', 'a response body ' * 4000, '{"key": "value", ' * 100]:
    report = subprocess.run([os.environ['PROGRAM'], 'service'], input=wrapping + tail,
                            check=True, stdout=subprocess.PIPE, encoding='utf-8').stdout
    assert report.startswith('More than 5 chains fit'), report[:2000]
    assert report.split('\n')[3] == chain, report[:2000]
    assert 'Likely origin: os.Remove(name), in p19.F5 ' in report.split('Chain 2')[0], report[:2000]

# A router whose 2,000 handlers are each under the same ten layers of middleware. The interface is also
# passed down 40 functions, which each call the next one twice with another layer.
ROUTER = '''package p
import ("errors"; "fmt")
type Handler interface{ Handle() error }
type Func func() error
func (f Func) Handle() error { return f() }
type Router map[string][]Handler
func (r Router) Add(path string, h Handler) { r[path] = append(r[path], h) }
var router = Router{}
func Serve(path string) error { return fmt.Errorf("serve: %w", router[path][0].Handle()) }
func Deep() error { return fmt.Errorf("deep: %w", down0(Func(h0))) }
func down40(h Handler) error { return h.Handle() }
'''
code = [ROUTER]
for i in range(10):
    code.append(f'func m{i}(next Handler) Handler {{ return Func(func() error {{ return fmt.Errorf("m{i}: %w", next.Handle()) }}) }}')
for i in range(40):
    code.append(f'func down{i}(h Handler) error {{ if h == nil {{ return down{i + 1}(m0(h)) }}; return down{i + 1}(m1(h)) }}')
for i in range(2000):
    layers = ''.join(f'm{layer}(' for layer in range(10))
    code.append(f'func h{i}() error {{ return errors.New("h{i}") }}')
    code.append(f'func init() {{ router.Add("", {layers}Func(h{i}){")" * 10}) }}')
Path('router').mkdir()
Path('router/p.go').write_text('\n'.join(code))

line = 'serve: ' + ''.join(f'm{layer}: ' for layer in range(10)) + 'h1234'
report = subprocess.run([os.environ['PROGRAM'], 'router', line], check=True, stdout=subprocess.PIPE, encoding='utf-8').stdout
assert report.startswith('One chain fits') and 'Likely origin: p.h1234 ' in report, report[:2000]

# 2,000 functions that each get their own task's error back through the same three helpers and two channels.
POOL = '''package p
import ("errors"; "fmt")
func run(out chan<- error, task func() error) { out <- fmt.Errorf("task: %w", task()) }
func start(out chan<- error, task func() error) { go run(out, task) }
func relay(in <-chan error, out chan<- error) { for err := range in { out <- err } }
'''
JOB = '''
func t{i}() error {{ return errors.New("t{i}") }}
func J{i}() error {{
	in, out := make(chan error), make(chan error)
	start(in, t{i})
	go relay(in, out)
	return fmt.Errorf("job {i}: %w", <-out)
}}
'''
Path('pool').mkdir()
Path('pool/p.go').write_text(POOL + ''.join(JOB.format(i=i) for i in range(2000)))
for task, is_its_own in [('t1234', True), ('t1235', False)]:
    report = subprocess.run([os.environ['PROGRAM'], 'pool', f'job 1234: task: {task}'],
                            check=True, stdout=subprocess.PIPE, encoding='utf-8').stdout
    assert (f'Likely origin: p.{task} ' in report) == is_its_own, report[:2000]

# 2,000 functions that each fill a list and decode an error through the same helpers, and 300 that all append
# to one field.
LISTS = '''package p
import ("encoding/json"; "errors"; "fmt")
type List []error
func (l List) Error() string { return errors.Join(l...).Error() }
func (l *List) Add(err error) { *l = append(*l, err) }
func newList() *List { return &List{} }
type APIError struct{ Msg string }
func (e *APIError) Error() string { return "api: " + e.Msg }
func newError(msg string) *APIError { return &APIError{msg} }
func decode(v any) { json.Unmarshal(nil, v) }
var parser struct{ errs List }
func Parse() error { return fmt.Errorf("parse: %w", parser.errs) }
'''
CHECK = '''
func c{i}() error {{ return errors.New("c{i}") }}
func C{i}() error {{ l := newList(); l.Add(c{i}()); return fmt.Errorf("check {i}: %w", l) }}
func D{i}() error {{ e := newError("none"); decode(e); return fmt.Errorf("call {i}: %w", e) }}
func L{i}() error {{ return fmt.Errorf("late {i}: %w", newError("late")) }}
'''
APPEND = 'func a{i}() {{ parser.errs = append(parser.errs, c{i}()) }}\n'
Path('lists').mkdir()
Path('lists/p.go').write_text(LISTS + ''.join(CHECK.format(i=i) + APPEND.format(i=i) * (i < 300) for i in range(2000)))
for line, summary in [
    ('check 1234: c1234', 'One chain'), ('check 1234: c1235', 'No chain'), ('call 1234: api: declined', 'One chain'),
    ('late 1234: api: declined', 'No chain'), ('parse: c7\nc9', 'More than 5'), ('parse: c7\nc1234', 'No chain'),
]:
    report = subprocess.run([os.environ['PROGRAM'], 'lists', line], timeout=60, stdout=subprocess.PIPE, encoding='utf-8').stdout
    assert report.startswith(summary), (line, report[:2000])

# Long values that are full of the text around their blanks, so that each has many places to start and end.
# Each line takes about a second at most, and minutes if the work grows with the square of its size.
BODY, WORDS = '{"a": 1}, ' * 40000, 'é 1 true ' * 40000
for format, arguments, line in [
    ('%d %s', 'n, s', '500 ' + BODY),
    ('%t %s', 'ok, s', 'true ' + WORDS),
    ('%s %d %s', 's, n, s', WORDS),
    ('%s %t %s.', 's, ok, s', WORDS + '.'),
    ('%s %s!%s', 's, s, s', 'a b!' + WORDS),
    ('%q: %s', 's, s', json.dumps(BODY) + ': bad'),
    ('%s: %q', 's, s', BODY + ': ' + json.dumps(BODY)),
    ('%s%w', '"", errors.Join(errs...)', '\n'.join(f'row {i}: open {i}: no such file' for i in range(600))),
]:
    Path('long').mkdir(exist_ok=True)
    Path('long/p.go').write_text(f'''package p
import ("errors"; "fmt"; "os")
func F(n int, ok bool, s string) (int, error) {{
	errs := []error{{fmt.Errorf("row %d: %w", n, os.Remove(s))}}
	return 0, fmt.Errorf("got {format}", {arguments})
}}
''')
    report = subprocess.run([os.environ['PROGRAM'], 'long', '--top', '1'], input='got ' + line,
                            timeout=30, check=True, stdout=subprocess.PIPE, encoding='utf-8').stdout
    assert 'Chain 1: p.F' in report, report[:2000]

# The layers again, with a logger in every function. Each one logs a path that all of its callers have added to, and
# hands its error to a helper. Its logger has the fields of every layer above.
LOGGING = '''
func F{i}(l *slog.Logger, path string) error {{
	l = l.With("layer", {layer})
	log.Printf("layer {layer} job {i} is at %s", path)
	if err := errors.Join(next.F{i}(l, path+"/a"), next.F{j}(l, path+"/b"), next.F{k}(l, path)); err != nil {{
		logs.Warn(l, "layer {layer} job {i} failed", "path", path, "err", err)
		logs.Printf("layer {layer} job {i} gave up: %v", err)
	}}
	return fmt.Errorf("job {i}: %w", os.Remove(path))
}}
'''
Path('logging/logs').mkdir(parents=True)
Path('logging/go.mod').write_text('module m\n')
Path('logging/logs/p.go').write_text('''package logs
import ("log"; "log/slog")
func Warn(l *slog.Logger, msg string, args ...any) { l.Warn(msg, args...) }
func Printf(format string, args ...any) { log.Printf(format, args...) }
''')
for layer in range(LAYERS):
    Path(f'logging/p{layer}').mkdir()
    Path(f'logging/p{layer}/p.go').write_text(
        f'package p{layer}\nimport ("errors"; "fmt"; "log"; "log/slog"; "os"; "m/logs"; next "m/p{layer + 1}")\n' + ''.join(
            LOGGING.format(layer=layer, i=i, j=(i + 1) % WIDTH, k=(i + 7) % WIDTH) for i in range(WIDTH)))
for line, origin in [
    ('{"msg":"layer 9 job 5 failed","err":"job 6: denied"}', 'os.Remove(path), in p10.F6 '),
    ('WARN layer 9 job 5 failed err=' + json.dumps('job 12: ' + BODY), 'os.Remove(path), in p10.F12 '),
    ('a=1 ' * 100000 + 'msg="layer 9 job 5 gave up: job 6: denied"', 'os.Remove(path), in p10.F6 '),
    ('layer 9 job 5 is at top/a/b', 'p9.F5 '),
]:
    report = subprocess.run([os.environ['PROGRAM'], 'logging', '--log', '--top', '1'], input=line,
                            timeout=60, check=True, stdout=subprocess.PIPE, encoding='utf-8').stdout
    assert f'Likely origin: {origin}' in report and 'p9.F5' in report, (line[:100], report[-2000:])

# 2,000 handlers that log the same words through two recursive helpers, with billions of chains that tie for each.
# The caller is the last of them, or a call between the helpers, which may be on no chain's shortest route.
code = ['package p', 'import ("errors"; "log/slog")', 'func e40() error { return errors.New("locked") }',
        'func complain(err error) { retry(err)', 'again(err) }', 'func retry(err error) { slog.Error("failed", "err", err)',
        'complain(err) }', 'func again(err error) { slog.Error("failed", "err", errors.Join(err)); complain(err) }']
code += [f'func e{i}() error {{ if busy {{ return e{i + 1}() }}; return e{i + 1}() }}' for i in range(40)]
code += [f'func H{i}() {{ complain(e0()) }}' for i in range(2000)]
Path('ties').mkdir()
Path('ties/p.go').write_text('\n'.join(code))
for place, marks in [(len(code), 5), (5, 5), (7, 0)]:
    report = subprocess.run([os.environ['PROGRAM'], 'ties', '--log', f'caller=p.go:{place} msg=failed err=locked'],
                            timeout=60, check=True, stdout=subprocess.PIPE, encoding='utf-8').stdout
    assert report.count("(at the line's caller)") == marks and report.count('\nChain ') == 5, report[:2000]

# Twelve functions that all call each other with a longer path, and log it through one helper.
code = ['package p', 'import "log"', 'func logf(format string, args ...any) { log.Printf(format, args...) }']
for i in range(12):
    calls = '; '.join(f'v{j}(path + ".{j}")' for j in range(12))
    code.append(f'func v{i}(path string) {{ logf("%s is bad for rule {i}", path); {calls} }}')
Path('paths').mkdir()
Path('paths/p.go').write_text('\n'.join(code))
report = subprocess.run([os.environ['PROGRAM'], 'paths', '--log', 'top.1.2.3.4.5.7 is bad for rule 7'],
                        timeout=60, check=True, stdout=subprocess.PIPE, encoding='utf-8').stdout
assert 'Likely origin: p.logf ' in report, report[:2000]
