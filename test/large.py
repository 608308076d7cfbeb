#!/usr/bin/env python3
"""Runs $PROGRAM on an application with 20,000 logging calls and a log of 200,000 lines, and on awkward input."""

import os
import re
import subprocess


def run(source, log):
    command = [os.environ["PROGRAM"], source]
    return subprocess.run(command, input=log, stdout=subprocess.PIPE, text=True, check=True, timeout=300).stdout


os.mkdir("app")
for module in range(500):
    with open(f"app/m{module}.py", "w") as file:
        for function in range(20):
            file.write(f"def f{function}(ref):\n    log.info('Job m{module}f{function} began for %s', ref)\n")
            file.write(f"    if ref:\n        log.error('Queue q{module} timed out after %d s', 30)\n")

lines, expected = [], []
for turn in range(100_000):
    module, function = turn * 7 % 500, turn // 500 % 20
    lines.append(f"2027-01-08 03:00:01,123 INFO Job m{module}f{function} began for W-{turn}")
    lines.append(f"2027-01-08 03:00:01,124 ERROR Queue q{module} timed out after 30 s")
    expected += [f"m{module}.py:{function * 4 + 2}", f"m{module}.py:{function * 4 + 4}"]
assert re.findall(r"^    (\S+\.py:\d+) in", run("app", "\n".join(lines)), re.MULTILINE) == expected

# One function with many optional statements that are all alike, and a line of ten million bytes.
with open("wide.py", "w") as file:
    file.write("def f():\n" + "    if x(): log.info('Checked %s at %s of %d', a, b, c)\n" * 300)
assert run("wide.py", "Checked 1 at 2 of 3\n" * 100).count(" | Checked") == 100
with open("long.py", "w") as file:
    file.write("log.info('%s at %s of %d', a, b, c)")
assert 'c = "3"' in run("long.py", "1 at " * 2_000_000 + "2 of 3")

# A long run of digits, in which a number can start and end anywhere.
with open("digits.py", "w") as file:
    file.write("log.info('Paid %s%9f%d.', a, b, c)")
assert 'b = "0"' in run("digits.py", "Paid " + "0" * 1_000_000 + "x07.")

# A long script, in which each call's logger is looked for back at the top.
with open("script.py", "w") as file:
    file.write("log = logging.getLogger('batch')\n" + "".join(f"log.info('Step {n}')\n" for n in range(50_000)))
assert "script.py:50001 in" in run("script.py", "INFO:batch:Step 49999")
