#!/usr/bin/env python3
"""Makes random families of classes, and checks that $PROGRAM gives a method just the constants that Python can."""

import contextlib
import io
import random

from reports import explain

# Each is one line, and prints the constant once.
METHODS = [
    "def run(self): print(self.DONE)",
    "def run(self, /, *rest): text = self.DONE; print(text)",
    "def run(self): (lambda: print(self.DONE))()",
    "def run(self): [print(self.DONE) for _ in 'x']",
    "def run(self): cls = type(self); print(cls.DONE)",
    "run = classmethod(lambda cls: print(cls.DONE))",
]


def write_family(rng, family, source, names):
    """Adds classes to the source and to `names`. Returns each with the line of its method, and their texts."""
    classes, spellings, texts = {}, [], []
    for number in range(rng.randint(2, 8)):
        name, text = f"C{family}x{number}", f"Done {family} {number}"
        bases = rng.sample(spellings, min(len(spellings), rng.choice([0, 1, 1, 2, 2, 3])))
        body = [rng.choice([f"DONE = '{text}'", f"DONE: str = '{text}'", "DONE: str", "pass"]), rng.choice(METHODS)]
        lines = [f"class {name}({', '.join(bases)}):", *(f" {line}" for line in body)]
        method_line, spelling = len(source) + len(lines), name
        match rng.choice(["plain", "plain", "plain", "nested", "aliased", "generic"]):
            case "nested":  # These all have the same name.
                lines = [f"class {name}:", *(f" {line}".replace(f"class {name}", "class Inner") for line in lines)]
                method_line, spelling = method_line + 1, f"{name}.Inner"
            case "aliased":
                lines, spelling = [*lines, f"{name}Alias = {name}"], f"{name}Alias"
            case "generic":
                lines, spelling = [*lines, " def __class_getitem__(cls, _): return cls"], f"{name}[int]"
        with contextlib.suppress(TypeError):  # Python can't put every list of bases in order.
            exec("\n".join(lines), names)
            classes[eval(spelling, names)] = method_line
            source += lines
            spellings.append(spelling)
            texts.append(text)
    return classes, texts


def printed_by(owner, instance):
    with contextlib.redirect_stdout(io.StringIO()) as stream, contextlib.suppress(AttributeError):
        vars(owner)["run"].__get__(instance, type(instance))()
    return stream.getvalue().strip()


for seed in range(10):
    rng, source, names, writers = random.Random(seed), [], {}, {}
    for family in range(50):
        classes, texts = write_family(rng, family, source, names)
        for text in texts:
            writers[text] = [
                line
                for owner, line in classes.items()
                if any(issubclass(each, owner) and printed_by(owner, each()) == text for each in classes)
            ]

    # Each line is a group by itself, or its neighbors would favor the method that has a loop.
    reports = explain("\n".join(source), list(writers), "--format", "%(message)s", "--group", "message")
    for (text, lines), report in zip(writers.items(), reports):
        found = sorted(each.line for each in report.best)
        assert found == lines, f"with seed {seed}, {text!r} can come from lines {lines}, and goes to {found}"
