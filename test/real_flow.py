#!/usr/bin/env python3
"""Runs random functions with every kind of branch, loop and exit, and checks $PROGRAM against the path that Python took.

Beside each function is a decoy, which can write the same messages in any order. So the decoy always
fits its neighbors, and the true statement only ties with it if $PROGRAM knows of every step of the path.
"""

import contextlib
import logging
import random

from reports import explain

MAX_DEPTH = 3
REACH = 20  # This many lines between two calls keep either from being the other's neighbors.

# Each clause is its opening, and the conditions to show inside it. A # stands for the first clause's line.
FINALLY = ("finally", ["finally, whether or not the `try` at line # raised"])
STATEMENTS = [
    [("if chance(#)", ["if chance(#)"])],
    [
        ("if roll(#) > 1", ["if roll(#) > 1"]),
        ("elif not chance(#)", ["if not (roll(#) > 1)", "if not chance(#)"]),
        ("else", ["if not (roll(#) > 1)", "if chance(#)"]),
    ],
    [("while chance(#)", ["while chance(#)"]), ("else", ["if `while chance(#)` ended without a break"])],
    [("for item in items(#)", ["for item in items(#)"])],
    [("for item in items(#)", ["for item in items(#)"]), ("else", ["if `for item in items(#)` ended without a break"])],
    [
        ("try", []),
        ("except KeyError as error", ["except KeyError as error"]),
        ("except", ["except"]),
        ("else", ["if the `try` at line # raised nothing"]),
    ],
    [("try", []), ("except KeyError", ["except KeyError"]), FINALLY],
    [("try", []), FINALLY],
    [("with suppress(KeyError)", [])],
    [
        ("match roll(#)", None),
        ("  case 0", ["match roll(#): case 0"]),
        ("  case 1 | 2 if chance(#)", ["match roll(#): case 1 | 2 if chance(#)"]),
    ],
    [("match roll(#)", None), ("  case 0", ["match roll(#): case 0"]), ("  case _", ["match roll(#): case _"])],
]

# A call, and the conditions that it adds.
CALLS = [
    ('log.info("Step #")', []),
    ('log.info("Step #")', []),
    ("log.info(text)", []),
    ('chance(#) and log.info("Step #")', ["if chance(#)"]),
    ('None if chance(#) else log.info("Step #")', ["if not chance(#)"]),
]
SILENT = ["may_raise()", "assert roll(#)", 'text = "Step #"']
EXITS = ["return", "raise KeyError"]


def write_block(rng, source, conditions, around, depth, in_loop):
    """Adds statements to the source, and notes the conditions around each logging call by its line."""

    def numbered(texts, line):
        return [text.replace("#", str(line)) for text in texts]

    indent = "    " * depth
    for _ in range(rng.randint(1, 3) if depth > 1 else 3):
        line, choice = len(source) + 1, rng.random()
        if choice < 0.25:
            source += numbered([indent + rng.choice(SILENT)], line)
        elif choice < 0.55 or depth > MAX_DEPTH:
            call, added = rng.choice(CALLS)
            source += numbered([indent + call], line)
            conditions[line] = around + numbered(added, line)
        else:
            for opening, added in rng.choice(STATEMENTS):
                source += numbered([f"{indent}{opening}:"], line)
                if added is not None:
                    is_loop = opening.startswith(("for", "while"))
                    write_block(rng, source, conditions, around + numbered(added, line), depth + 1, in_loop or is_loop)
    if depth > 1 and rng.random() < 0.3:
        source.append(indent + rng.choice(EXITS + ["break", "continue"] * 2 * in_loop))


def run_job(rng, source):
    """Calls the job many times, and returns each path that it took, as the line and the message of each record."""

    def may_raise():
        if rng.random() < 0.4:
            raise rng.choice([KeyError, ValueError])

    names = {"log": logging.getLogger(), "suppress": contextlib.suppress, "may_raise": may_raise}
    names |= {"chance": lambda _: rng.random() < 0.5, "roll": lambda _: rng.randrange(3)}
    names["items"] = lambda _: range(rng.randrange(3))
    exec(source, names)

    paths, records, handler = set(), [], logging.Handler()
    handler.emit = records.append
    logging.basicConfig(level=logging.INFO, handlers=[handler], force=True)
    for _ in range(40):
        with contextlib.suppress(KeyError, ValueError, AssertionError):
            names["job"]()
        paths.add(tuple((record.lineno, record.getMessage()) for record in records))
        records.clear()
    return sorted(paths)


def check(rng):
    """Checks an application of several jobs, and returns the number of lines that they wrote."""
    source, conditions, records = ['log.info("Tick")'], {}, []
    for _ in range(25):
        first = len(source) + 1
        source += ["def job():", f'    text = "Step {first}"']
        write_block(rng, source, conditions, [], 1, False)
        paths = run_job(rng, "\n" * (first - 1) + "\n".join(source[first - 1 :]))
        source += ["def decoy():", "    while True:", "        x = f()"]
        source += sorted({f'        if x: log.info("{message}")' for path in paths for _, message in path})
        records += [record for path in paths for record in [*path, *[(1, "Tick")] * REACH]]

    reports = explain("\n".join(source), [message for _, message in records])
    for at, ((line, _), report) in enumerate(zip(records, reports)):
        if line != 1:
            context = f"line {line} of app.py, in {[each for each in records[max(at - REACH, 0) : at + REACH] if each[0] != 1]}:\n{report.text}"
            assert [each.conditions for each in report.best if each.line == line] == [conditions[line]], context
            assert any(each.function == "decoy" for each in report.best), context
    return sum(line != 1 for line, _ in records)


total = sum(check(random.Random(seed)) for seed in range(16))
print(f"The true statement was among the best for each of {total} lines.")
assert total > 5000
