#!/usr/bin/env python3
"""Runs the built program, $PROGRAM, on a large service and on long lines."""
import os
import subprocess
from pathlib import Path

LAYERS, WIDTH = 20, 200

# Each function calls three in the next layer. It words one error itself, wraps one in nothing but
# a value and a colon, and passes one on. So there are billions of chains, and many fit any line.
FUNCTION = '''
func F{i}(id int, name string) error {{
	if err := next.F{i}(id, name); err != nil {{
		return fmt.Errorf("layer {layer} job {i} (%d): %w", id, err)
	}}
	if err := next.F{j}(id, name); err != nil {{
		return fmt.Errorf("%s: %w", name, err)
	}}
	if err := next.F{k}(id, name); err != nil {{
		return err
	}}
	return nil
}}
'''
LAST = 'func F{i}(id int, name string) error {{ return fmt.Errorf("disk {i}: %w", os.Remove(name)) }}\n'

Path('service').mkdir()
Path('service/go.mod').write_text('module m\n')
for layer in range(LAYERS):
    if layer < LAYERS - 1:
        code = f'import ("fmt"; next "m/p{layer + 1}")\n' + ''.join(
            FUNCTION.format(layer=layer, i=i, j=(i + 1) % WIDTH, k=(i + 7) % WIDTH) for i in range(WIDTH))
    else:
        code = 'import ("fmt"; "os")\n' + ''.join(LAST.format(i=i) for i in range(WIDTH))
    Path(f'service/p{layer}').mkdir()
    Path(f'service/p{layer}/p.go').write_text(f'package p{layer}\n{code}')

wrapping = ''.join(f'layer {layer} job 5 (42): ' for layer in range(LAYERS - 1)) + 'disk 5: '
chain = 'Chain 1: ' + ' → '.join(f'p{layer}.F5' for layer in range(LAYERS))
for tail in ['denied', 'a response body ' * 4000, '{"key": "value", ' * 100]:
    report = subprocess.run([os.environ['PROGRAM'], 'service'], input=wrapping + tail,
                            check=True, stdout=subprocess.PIPE, encoding='utf-8').stdout
    assert report.startswith('More than 5 chains fit'), report[:2000]
    assert report.split('\n')[3] == chain, report[:2000]
    assert 'Likely origin: os.Remove(name), in p19.F5 ' in report.split('Chain 2')[0], report[:2000]
