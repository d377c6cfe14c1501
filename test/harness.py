"""What the real_*.py scripts share: writing a service, running it with Go, and reading the program's report.

This has no #! line, so it isn't run as a script. Only this file knows the report's layout, and it refuses any line
that it doesn't expect.
"""
import json
import os
import re
import subprocess
from pathlib import Path
from typing import NamedTuple, Optional

# A package for a service to import as m/probe. Run calls a function once for each combination of its Picks, and Mark
# records the part of the stack that's in svc.go.
PROBE = '''package probe
import ("encoding/json"; "os"; "runtime"; "strings")
type Frame struct { Function string; Line int }
var choices, limits []int
var depth int
var stacks [][]Frame
func Pick(n int) int {
	if depth == len(choices) { choices, limits = append(choices, 0), append(limits, n) }
	depth++
	return choices[depth-1]
}
func Mark() {
	var stack []Frame
	pcs := make([]uintptr, 200)
	for frames, more := runtime.CallersFrames(pcs[:runtime.Callers(1, pcs)]), true; more; {
		var frame runtime.Frame
		if frame, more = frames.Next(); strings.HasSuffix(frame.File, "svc.go") {
			stack = append([]Frame{{frame.Function, frame.Line}}, stack...)
		}
	}
	stacks = append(stacks, stack)
}
// Stop drops the stacks so far, for an error that can't be followed back from here.
func Stop() { stacks = nil; Mark() }
// Task records a call that a library made for this line.
func Task(line int) { stacks = append(stacks, []Frame{{"", line}, {}}) }
func Run(f func() error) {
	for more := true; more; more = len(choices) > 0 {
		depth, stacks = 0, nil
		text := f().Error()
		json.NewEncoder(os.Stdout).Encode([]any{text, choices, stacks})
		for last := len(choices) - 1; last >= 0; last-- {
			if choices[last]++; choices[last] < limits[last] { break }
			choices, limits = choices[:last], limits[:last]
		}
	}
}
'''


def write_module(folder, files, name='m', directives=''):
    """Writes a go.mod, and each of the files at its path."""
    for path, text in {'go.mod': f'module {name}\ngo 1.23\n{directives}', **files}.items():
        Path(folder, path).parent.mkdir(parents=True, exist_ok=True)
        Path(folder, path).write_text(text, encoding='utf-8')


def run_go(folder):
    """Returns what the module's main package prints."""
    env = dict(os.environ, GOCACHE=str(Path('go-cache').resolve()), GOTOOLCHAIN='local')
    return subprocess.run(['go', 'run', '.'], cwd=folder, env=env, check=True, stdout=subprocess.PIPE).stdout.decode()


def run_probed(folder):
    """Returns each error that the probe saw, as its text, its Picks, and its stacks in the order that they were
    marked. A stack goes from the outermost frame in."""
    return [json.loads(row) for row in run_go(folder).splitlines()]


class Place(NamedTuple):
    function: str
    file: str
    line: int


class Step(NamedTuple):
    place: Place
    action: str   # such as 'writes', 'calls' or 'gets an error from'
    subject: str  # what comes after the action
    values: list  # those of its blanks


class Origin(NamedTuple):
    value: Optional[str]  # the sentinel or the library's call, if it's one of those
    places: list          # where it is, and then the caller if that's in a helper


class Chain(NamedTuple):
    functions: list
    is_marked: bool
    fixed_size: int
    line_size: int
    steps: list
    origin: Origin

    def calls(self):
        """Returns the line and the callee of each call that's made in svc.go."""
        return [(step.place.line, step.subject) for step in self.steps
                if step.action == 'calls' and step.place.file.endswith('svc.go')]

    def joined(self, index=0):
        """Returns a step's text, with each value and each wrapped step in its place."""
        step = self.steps[index]
        if step.action != 'writes':
            return step.values[0] if step.values else self.joined(index + 1)
        values = iter(step.values)

        def fill(match):
            if match[1]:
                return unescaped(match[1])
            return self.joined(int(match[2][1:]) - 1) if match[2][0] == '#' else next(values)
        return re.sub(rf'({ESCAPE})|\{{(.*?)\}}', fill, step.subject[1:-1])


class Report(NamedTuple):
    text: str
    logged: list          # the message and the error, of those that --log found
    count: Optional[int]  # how many chains it says fit, or None if it says that --top shows more
    offers_end: bool
    chains: list


def decode(folder, line, *options, as_input=False, timeout=60):
    """Runs $PROGRAM on a line, which is an argument or else its standard input, and returns its Report."""
    run = subprocess.run([os.environ['PROGRAM'], folder, *options, *([] if as_input else [line])],
                         input=f'{line}\n'.encode() if as_input else b'', timeout=timeout, stdout=subprocess.PIPE)
    assert run.returncode in (0, 1), f'the exit code is {run.returncode}, for {line}'
    report = read_report(run.stdout.decode(), is_log='--log' in options)
    assert run.returncode == (0 if report.chains else 1), f'the exit code is wrong, for {line}\n{report.text}'
    return report


def parts_of(pattern, row):
    match = re.fullmatch(pattern, row)
    assert match, f'the report has a line that is not expected there: {row}'
    return match.groups()


ESCAPE = r'\\(?:u\w{4}|U\w{8}|.)'


def unescaped(escape):
    return chr(int(escape[2:], 16)) if len(escape) > 2 else {'n': '\n', 't': '\t'}.get(escape[1], escape[1])


def unquoted(value):
    raw, quoted = parts_of(r'`(.*)`|"((?:[^"\\]|\\.)*)"', value)
    return raw if quoted is None else re.sub(ESCAPE, lambda match: unescaped(match[0]), quoted)


def read_report(text, is_log):
    paragraphs = [paragraph.split('\n') for paragraph in text.removesuffix('\n').split('\n\n')]
    heading = paragraphs.pop(0) if is_log else []
    logged = [unquoted(*parts_of(r'(?:Message|Error): (.*)', row)) for row in heading]
    summary, *chains = paragraphs
    word, number = parts_of(r'(No|One) chain fits this line\.|([2-9]|\d\d+) chains fit this line\.'
                            r'|More than \d+ chains? fits? this line, and --top shows more\.', summary[0])
    count = int(number) if number else {'No': 0, 'One': 1, None: None}[word]
    offers_end = any(row.startswith("The line may begin with a logger's text.") for row in summary)
    assert len(summary) == 1 + (count not in (0, 1)) + 2 * offers_end, f'the summary is not as expected in\n{text}'
    return Report(text, logged, count, offers_end, [read_chain(rows) for rows in chains])


def read_chain(rows):
    title, sizes, *body, last = rows
    functions, mark = parts_of(r"Chain \d+: (.*?)( \(at the line's caller\))?", title)
    fixed_size, line_size = map(int, parts_of(r'Fixed text: (\d+) of (\d+) bytes', sizes))
    steps = []
    for row in body:
        if row.startswith('  #'):
            file, line, function, action, subject = parts_of(
                rf'  #{len(steps) + 1} +(\S+):(\d+) +(\S+) (writes|logs|calls|uses|reads|gets an error from) (.*)', row)
            steps.append(Step(Place(function, file, int(line)), action, subject, []))
        elif not row.lstrip().startswith('or perhaps '):
            steps[-1].values.append(unquoted(*parts_of(r' +.*? = (.*)', row)))
    value, whereabouts = parts_of(r'Likely origin: (?:(.*), in )?(.*)', last)
    places = [parts_of(r'(\S+) at (\S+):(\d+)', each) for each in whereabouts.split(', for ')]
    origin = Origin(value, [Place(function, file, int(line)) for function, file, line in places])
    return Chain(functions.split(' → '), mark is not None, fixed_size, line_size, steps, origin)
