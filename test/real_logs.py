#!/usr/bin/env python3
"""Runs random applications under Python's real logging, and checks $PROGRAM against what really happened.

Each record knows its own line, message and arguments, so nothing here shares the program's ideas.
"""

import json
import logging
import random
import re

from reports import FORMATS, explain

CALLS = [
    'log.info("{word} for %s", value())',
    'log.info(f"{word} for {{value()}}")',
    'log.info("{word} for {{}}".format(value()))',
    'log.error("%s saw {word} at %d%%" % (value(), 7))',
    'text = "{word} by " + value(); log.warning(text)',
]
WORDS = ["Debit", "Credit", "Hold", "Release", "Retry", "Refund", "Audit", "Überweisung"]
VALUES = ["W-17", "Ann Lee", 'say "no"', "a\\b", "£5 {x} %s"]

# Formats that can't be guessed, each with its datefmt.
GIVEN_FORMATS = [
    ("%(asctime)s %(levelname)-8s %(threadName)s %(message)s", ""),
    ("%(asctime)s.%(msecs)03d %(levelname)8s %(message)-30s [%(threadName)20s]", "%a %d/%b/%y %H:%M:%S"),
    ("%(created)f %(lineno)+-5d%(levelname).1s %(threadName)-12s %(message)s 100%% %(asctime)s", "%Y%m%d %Z %z"),
]


def write_block(rng, source, conditions, around):
    """Adds statements to the source, and notes the conditions around each logging call by its line."""
    indent = "    " * (len(around) + 1)
    for _ in range(rng.randint(2, 3)):
        test = f"chance({len(source)})"
        blocks = rng.choice([
            [(f"if {test}", f"if {test}"), ("else", f"if not {test}")],
            [(f"while {test}", f"while {test}")],
        ])
        if len(around) == 2 or rng.random() < 0.7:
            source.append(indent + rng.choice(CALLS).format(word=rng.choice(WORDS)))
            conditions[len(source)] = around
            continue
        for opening, condition in blocks:
            source.append(f"{indent}{opening}:")
            write_block(rng, source, conditions, [*around, condition])


def run_application(rng):
    """Makes an application and runs it. Returns its source, its log's records and the conditions around each of its calls."""
    source, conditions = ["import logging", "log = logging.getLogger(__name__)"], {}
    for number in range(8):
        source.append(f"def job{number}():")
        write_block(rng, source, conditions, [])

    records, handler = [], logging.Handler()
    handler.emit = records.append
    logging.basicConfig(level=logging.INFO, handlers=[handler], force=True)
    names = {"__name__": "app", "value": lambda: rng.choice(VALUES), "chance": lambda _: rng.random() < 0.5}
    exec("\n".join(source), names)
    for call in range(60):
        first = len(records)
        names[f"job{rng.randrange(8)}"]()
        for record in records[first:]:
            record.call = call
    return "\n".join(source), records, conditions


def check_line(record, report, conditions):
    """Checks all that's said of one line, and returns the source lines of its best candidates."""
    for candidate in report.best:
        assert candidate.message() == record.getMessage(), report
        assert candidate.conditions == conditions[candidate.line], report
    best = [candidate.line for candidate in report.best]
    is_less_likely = re.search(rf"less likely: (app\.py:{record.lineno} |\d+ more)", report.text)
    assert best and (record.lineno in best or is_less_likely), report
    return best


total = among_best = alone = 0
for seed in range(20):
    source, records, conditions = run_application(random.Random(seed))
    lines = [logging.Formatter(FORMATS[seed % len(FORMATS)]).format(record) for record in records]
    for record, report in zip(records, explain(source, lines)):
        best = check_line(record, report, conditions)
        total += 1
        among_best += record.lineno in best
        alone += best == [record.lineno]

# The applications use the same few messages everywhere, so some lines can't be told apart by anyone.
print(f"Of {total} lines, the true statement was among the best for {among_best}, and alone for {alone}.")
assert among_best >= 0.98 * total and alone >= 0.94 * total


def dealt_to_threads(records):
    """Deals the calls out to eight threads, and returns each one's records."""
    threads = [[] for _ in range(8)]
    for record in records:
        record.threadName = f"Thread-{record.call % 8} (worker)"
        threads[record.call % 8].append(record)
    return threads


def interleaved(rng, threads):
    turns = [thread for thread in map(list, threads) for _ in thread]
    rng.shuffle(turns)
    return [thread.pop(0) for thread in turns]


def explain_by_thread(source, records, given):
    """Writes the log by one of GIVEN_FORMATS, or with None as JSON."""
    if given:
        lines, options = map(logging.Formatter(*given).format, records), ["--format", given[0], "--datefmt", given[1]]
    else:
        lines = (json.dumps({**vars(record), "msg": record.getMessage()}) for record in records)
        options = ["--json", "message=msg,levelname=levelname,name=name"]
    return explain(source, list(lines), *options, "--group", "threadName")


for seed in range(8):
    rng = random.Random(seed)
    source, records, conditions = run_application(rng)
    threads = dealt_to_threads(records)

    # However they're mixed, each thread's lines get what they get by themselves, with no options.
    by_themselves = {}
    for thread in threads:
        lines = [logging.Formatter(logging.BASIC_FORMAT).format(record) for record in thread]
        by_themselves.update(zip(thread, explain(source, lines)))
    for given in [*GIVEN_FORMATS, None]:
        mixed = interleaved(rng, threads)
        for record, report in zip(mixed, explain_by_thread(source, mixed, given)):
            assert "doesn't fit" not in report.text, report
            assert report.best == by_themselves[record].best, report
            check_line(record, report, conditions)
