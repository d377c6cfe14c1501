#!/usr/bin/env python3
"""Checks the built program, $PROGRAM, against which types Go itself says implement an interface.

This writes random services whose interfaces and types all have a method of one name, with signatures that are
nearly alike. Go asserts every type to every interface, and a call through each must get just those chains.
"""
import random
import re

from harness import decode, run_go, write_module

HEADER = '''package main
import ("bytes"; "errors"; "fmt"; "io/fs"; "net/url"; "os"; "sync/atomic")
var _, _, _, _, _ = bytes.Cut, fs.Stat, url.Parse, os.Open, atomic.AddInt32
type User struct{}
type Order struct{}
type Person = User
type Link = url.URL
type Copied url.URL
type Page[T any] struct{}
'''

# Each has some that are the same type, and some that only look it. No two libraries' types share a name by chance.
OWN = [['User', 'Person', 'Order'], ['int', 'byte', 'uint8'], ['any', 'interface{}', 'error']]
LIBRARIES = [['url.URL', 'Link', 'bytes.Buffer', 'Copied'], ['os.FileInfo', 'fs.FileInfo', 'fs.DirEntry']]
FORMS = ['$', '*$', '[]$', '[]*$', '[2]$', '[3]$', 'map[string]$', 'map[*$]int', 'chan $', '<-chan $', 'func($)',
         'func(...$)', 'func([]$)', 'func() $', 'struct{ A $ }', 'struct{ B $ }', 'interface{ Get() $ }', 'Page[$]',
         '*Page[$]', '*atomic.Pointer[$]']

# FORM[X] is the parameter's form around X. A generic interface is only given the service's own types.
INTERFACES = [
    'type NAME interface{ Do(FORM[ANY]) error }',
    'type gNAME[T any] interface{ Do(FORM[T]) error }; type NAME = gNAME[OWN]',
    'type gNAME[T any] interface{ Do(FORM[T]) error }; type NAME interface{ gNAME[OWN] }',
    'type gNAME[T any] interface{ Do(FORM[T]) error; Put(T) }; type NAME = gNAME[OWN]',
    'type gNAME interface{ Do(FORM[ANY]) error }; type NAME interface{ gNAME; Put(OWN) }',
]
TYPES = [
    'type NAME struct{}; func (NAME) Do(FORM[ANY]) error BODY',
    'type NAME struct{}; func (*NAME) Do(x FORM[ANY]) error BODY; func (NAME) Put(OWN) {}',
    'type NAME[T any] struct{}; func (NAME[U]) Do(FORM[U]) error BODY; func (NAME[V]) Put(V) {}',
    'type NAME[T any] struct{}; func (NAME[_]) Do(FORM[ANY]) error BODY',
    'type NAME[T User | byte] struct{}; func (NAME[T]) Do(FORM[T]) error BODY',
]


def write_service(folder, rng):
    own, libraries, forms = rng.choice(OWN), rng.choice(LIBRARIES), rng.sample(FORMS, 2)

    def fill(template, name):
        form = rng.choice(forms)
        code = re.sub(r'FORM\[(\w+)\]', lambda match: form.replace('$', match[1]), template)
        for word, text in [('NAME', name), ('ANY', rng.choice(rng.choice([own, libraries]))), ('OWN', rng.choice(own))]:
            code = code.replace(word, text)
        return code.replace('BODY', '{ return errors.New("no") }')

    # Go is asked about each type argument that could make one of the two forms into the other.
    wrappers = ['$', *forms] + [form[len(other) - 1:] for form in forms for other in ['*$', '[]$'] if form.startswith(other[:-1])]
    candidates = {wrapper.replace('$', base) for wrapper in wrappers + ['[]$'] for base in own + libraries}
    lines, values = [HEADER], []
    for t in range(24):
        template = rng.choice(TYPES)
        lines.append(fill(template, f'T{t}'))
        arguments = ['User', 'byte'] if '|' in template else sorted(candidates)
        values += [f'{{{t}, new(T{t}[{argument}])}}' for argument in arguments] if '[T ' in template else [f'{{{t}, new(T{t})}}']
    for i in range(8):
        lines.append(fill(rng.choice(INTERFACES), f'I{i}'))
        holder = rng.choice([f'I{i}', f'struct{{ I{i} }}'])
        lines.append(f'func F{i}(x {holder}) error {{ return fmt.Errorf("f{i}: %w", x.Do(zero(x.Do))) }}')
    tests = '; '.join(f'if _, ok := v.value.(I{i}); ok {{ fmt.Println({i}, v.t) }}' for i in range(8))
    lines.append('func zero[T any](func(T) error) (t T) { return }')
    lines.append(f'func main() {{ for _, v := range []struct{{ t int; value any }}{{{", ".join(values)}}} {{ {tests} }} }}')
    write_module(folder, {'main.go': '\n'.join(lines) + '\n'})


def check_service(seed):
    folder = f'service{seed}'
    write_service(folder, random.Random(seed))
    real = {tuple(map(int, row.split())) for row in run_go(folder).splitlines()}
    for i in range(8):
        chains = decode(folder, f'f{i}: no', '--top', '1000').chains
        assert chains, f'seed {seed}: no chain fits for I{i}'
        callees = [step.subject for chain in chains for step in chain.steps if step.action == 'calls']
        found = {int(match[1]) for callee in callees if (match := re.match(r'main\.T(\d+)\.Do', callee))}
        expected = {t for interface, t in real if interface == i}
        assert found == expected, f'seed {seed}: I{i} is implemented by {sorted(expected)}, and goes to {sorted(found)}'
    return len(real)


print(sum(check_service(seed) for seed in range(24)), 'real implementations were found')
