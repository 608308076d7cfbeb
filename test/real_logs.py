#!/usr/bin/env python3
"""Checks how often $PROGRAM finds the true statement, in logs of random applications whose format it has to guess."""

import logging
import random

from random_apps import check_line, run_application
from reports import FORMATS, explain

total = among_best = alone = 0
for seed in range(20):
    source, records, conditions = run_application(random.Random(seed))
    lines = [logging.Formatter(FORMATS[seed % len(FORMATS)]).format(record) for record in records]
    for record, report in zip(records, explain(source, lines)):
        best = check_line(record, report, conditions)
        total += 1
        among_best += record.lineno in best
        alone += best == [record.lineno]

# The applications use the same few messages everywhere, so some lines can't be told apart by anyone.
print(f"Of {total} lines, the true statement was among the best for {among_best}, and alone for {alone}.")
assert among_best >= 0.98 * total and alone >= 0.94 * total
