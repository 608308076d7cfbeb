"""Runs random applications under Python's real logging, and checks a report against what really happened.

Each record knows its own line, message and arguments, so nothing here shares the program's ideas.
"""

import logging
import re

CALLS = [
    'log.info("{word} for %s", value())',
    'log.info(f"{word} for {{value()}}")',
    'log.info("{word} for {{}}".format(value()))',
    'log.error("%s saw {word} at %d%%" % (value(), 7))',
    'text = "{word} by " + value(); log.warning(text)',
]
WORDS = ["Debit", "Credit", "Hold", "Release", "Retry", "Refund", "Audit", "Überweisung"]
VALUES = ["W-17", "Ann Lee", 'say "no"', "a\\b", "£5 {x} %s"]


def write_block(rng, source, conditions, around):
    """Adds statements to the source, and notes the conditions around each logging call by its line."""
    indent = "    " * (len(around) + 1)
    for _ in range(rng.randint(2, 3)):
        test = f"chance({len(source)})"
        blocks = rng.choice([
            [(f"if {test}", f"if {test}"), ("else", f"if not {test}")],
            [(f"while {test}", f"while {test}")],
        ])
        if len(around) == 2 or rng.random() < 0.7:
            source.append(indent + rng.choice(CALLS).format(word=rng.choice(WORDS)))
            conditions[len(source)] = around
            continue
        for opening, condition in blocks:
            source.append(f"{indent}{opening}:")
            write_block(rng, source, conditions, [*around, condition])


def run_application(rng):
    """Makes an application and runs it. Returns its source, its log's records and the conditions around each of its calls."""
    source, conditions = ["import logging", "log = logging.getLogger(__name__)"], {}
    for number in range(8):
        source.append(f"def job{number}():")
        write_block(rng, source, conditions, [])

    records, handler = [], logging.Handler()
    handler.emit = records.append
    logging.basicConfig(level=logging.INFO, handlers=[handler], force=True)
    names = {"__name__": "app", "value": lambda: rng.choice(VALUES), "chance": lambda _: rng.random() < 0.5}
    exec("\n".join(source), names)
    for call in range(60):
        first = len(records)
        names[f"job{rng.randrange(8)}"]()
        for record in records[first:]:
            record.call = call
    return "\n".join(source), records, conditions


def check_line(record, report, conditions):
    """Checks all that's said of one line, and returns the source lines of its best candidates."""
    for candidate in report.best:
        assert candidate.message() == record.getMessage(), report
        assert candidate.conditions == conditions[candidate.line], report
    best = [candidate.line for candidate in report.best]
    is_less_likely = re.search(rf"less likely: (app\.py:{record.lineno} |\d+ more)", report.text)
    assert best and (record.lineno in best or is_less_likely), report
    return best
