#!/usr/bin/env python3
"""Runs random applications under Python's real logging, and checks $PROGRAM against what really happened.

Each record knows its own line, message and arguments, so nothing here shares the program's ideas.
"""

import ast
import logging
import os
import random
import re
import subprocess

FORMATS = [
    "%(message)s",
    logging.BASIC_FORMAT,
    "%(asctime)s %(levelname)s %(name)s %(message)s",
    "%(asctime)s - %(name)s - %(levelname)s - %(message)s",
    "[%(asctime)s] %(levelname)-8s [%(threadName)s] %(message)s",
]
CALLS = [
    'log.info("{word} for %s", value())',
    'log.info(f"{word} for {{value()}}")',
    'log.info("{word} for {{}}".format(value()))',
    'log.error("%s saw {word} at %d%%" % (value(), 7))',
    'text = "{word} by " + value(); log.warning(text)',
]
WORDS = ["Debit", "Credit", "Hold", "Release", "Retry", "Refund", "Audit", "Überweisung"]
VALUES = ["W-17", "Ann Lee", 'say "no"', "a\\b", "£5 {x} %s"]


def write_block(rng, source, conditions, around):
    """Adds statements to the source, and notes the conditions around each logging call by its line."""
    indent = "    " * (len(around) + 1)
    for _ in range(rng.randint(2, 3)):
        test = f"chance({len(source)})"
        blocks = rng.choice([
            [(f"if {test}", f"if {test}"), ("else", f"if not {test}")],
            [(f"while {test}", f"while {test}")],
        ])
        if len(around) == 2 or rng.random() < 0.7:
            source.append(indent + rng.choice(CALLS).format(word=rng.choice(WORDS)))
            conditions[len(source)] = around
            continue
        for opening, condition in blocks:
            source.append(f"{indent}{opening}:")
            write_block(rng, source, conditions, [*around, condition])


def run_application(rng):
    """Writes app.py and runs it. Returns its log's records, and the conditions around each of its calls."""
    source, conditions = ["import logging", "log = logging.getLogger(__name__)"], {}
    for number in range(8):
        source.append(f"def job{number}():")
        write_block(rng, source, conditions, [])
    with open("app.py", "w", encoding="utf-8") as file:
        file.write("\n".join(source))

    records, handler = [], logging.Handler()
    handler.emit = records.append
    logging.basicConfig(level=logging.INFO, handlers=[handler], force=True)
    names = {"__name__": "app", "value": lambda: rng.choice(VALUES), "chance": lambda _: rng.random() < 0.5}
    exec("\n".join(source), names)
    for _ in range(60):
        names[f"job{rng.randrange(8)}"]()
    return records, conditions


def check_line(record, report, conditions):
    """Checks all that's said of one line, and returns the source lines of its best candidates."""
    best = []
    for line, details in re.findall(r"^    app\.py:(\d+) in \w+\n((?:      .*\n)+)", report, re.MULTILINE):
        template = ast.literal_eval(re.search(r"template  (.*)", details)[1])
        values = iter(map(ast.literal_eval, re.findall(r"value     .*? = (.*)", details)))
        assert re.sub(r"\{.*?\}", lambda _: next(values), template) == record.getMessage(), report
        assert re.findall(r"when      (.*)", details) == conditions[int(line)], report
        best.append(int(line))
    is_less_likely = re.search(rf"less likely: (app\.py:{record.lineno} |\d+ more)", report)
    assert best and (record.lineno in best or is_less_likely), report
    return best


total = among_best = alone = 0
for seed in range(20):
    records, conditions = run_application(random.Random(seed))
    lines = [logging.Formatter(FORMATS[seed % len(FORMATS)]).format(record) for record in records]
    run = subprocess.run(
        [os.environ["PROGRAM"], "app.py"], input="\n".join(lines), stdout=subprocess.PIPE, encoding="utf-8", check=True
    )
    reports = re.findall(r"^(\d+) \| (.*)\n((?: .*\n)+)", run.stdout, re.MULTILINE)
    assert [(int(number), line) for number, line, _ in reports] == list(enumerate(lines, 1))
    for record, (_, _, report) in zip(records, reports):
        best = check_line(record, report, conditions)
        total += 1
        among_best += record.lineno in best
        alone += best == [record.lineno]

# The applications use the same few messages everywhere, so some lines can't be told apart by anyone.
print(f"Of {total} lines, the true statement was among the best for {among_best}, and alone for {alone}.")
assert among_best >= 0.98 * total and alone >= 0.94 * total
