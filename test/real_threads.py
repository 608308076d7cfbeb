#!/usr/bin/env python3
"""Interleaves the threads of random applications, and checks that with --group, $PROGRAM's answers don't change."""

import json
import logging
import random

from random_apps import check_line, run_application
from reports import explain

# Formats that can't be guessed, each with its datefmt.
GIVEN_FORMATS = [
    ("%(asctime)s %(levelname)-8s %(threadName)s %(message)s", ""),
    ("%(asctime)s.%(msecs)03d %(levelname)8s %(message)-30s [%(threadName)20s]", "%a %d/%b/%y %H:%M:%S"),
    ("%(created)f %(lineno)+-5d%(levelname).1s %(threadName)-12s %(message)s 100%% %(asctime)s", "%Y%m%d %Z %z"),
]


def dealt_to_threads(records):
    """Deals the calls out to eight threads, and returns each one's records."""
    threads = [[] for _ in range(8)]
    for record in records:
        record.threadName = f"Thread-{record.call % 8} (worker)"
        threads[record.call % 8].append(record)
    return threads


def interleaved(rng, threads):
    turns = [thread for thread in map(list, threads) for _ in thread]
    rng.shuffle(turns)
    return [thread.pop(0) for thread in turns]


def explain_by_thread(source, records, given):
    """Writes the log by one of GIVEN_FORMATS, or with None as JSON."""
    if given:
        lines, options = map(logging.Formatter(*given).format, records), ["--format", given[0], "--datefmt", given[1]]
    else:
        lines = (json.dumps({**vars(record), "msg": record.getMessage()}) for record in records)
        options = ["--json", "message=msg,levelname=levelname,name=name"]
    return explain(source, list(lines), *options, "--group", "threadName")


for seed in range(8):
    rng = random.Random(seed)
    source, records, conditions = run_application(rng)
    threads = dealt_to_threads(records)

    # However they're mixed, each thread's lines get what they get by themselves, with no options.
    by_themselves = {}
    for thread in threads:
        lines = [logging.Formatter(logging.BASIC_FORMAT).format(record) for record in thread]
        by_themselves.update(zip(thread, explain(source, lines)))
    for given in [*GIVEN_FORMATS, None]:
        mixed = interleaved(rng, threads)
        for record, report in zip(mixed, explain_by_thread(source, mixed, given)):
            assert "doesn't fit" not in report.text, report
            assert report.best == by_themselves[record].best, report
            check_line(record, report, conditions)
