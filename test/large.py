#!/usr/bin/env python3
"""Runs $PROGRAM on an application with 20,000 logging calls and a log of 200,000 lines, and on awkward input."""

import json
import os
import re
import subprocess
from pathlib import Path


def run(source, log, *options):
    command = [os.environ["PROGRAM"], *options, source]
    return subprocess.run(command, input=log, stdout=subprocess.PIPE, text=True, check=True, timeout=300).stdout


def locations(report):
    return re.findall(r"^    (\S+\.py:\d+) in", report, re.MULTILINE)


def write_large_application():
    """Writes app/, and returns the lines of its log and where each came from. Every second line has 20 candidates."""
    os.mkdir("app")
    for module in range(500):
        with open(f"app/m{module}.py", "w") as file:
            for function in range(20):
                file.write(f"def f{function}(ref):\n    log.info('Job m{module}f{function} began for %s', ref)\n")
                file.write(f"    if ref:\n        log.error('Queue q{module} timed out after %d s', 30)\n")

    lines, expected = [], []
    for turn in range(100_000):
        module, function = turn * 7 % 500, turn // 500 % 20
        lines.append(f"2027-01-08 03:00:01,123 INFO Job m{module}f{function} began for W-{turn}")
        lines.append(f"2027-01-08 03:00:01,124 ERROR Queue q{module} timed out after 30 s")
        expected += [f"m{module}.py:{function * 4 + 2}", f"m{module}.py:{function * 4 + 4}"]
    return lines, expected


def check_large_log(lines, expected):
    assert locations(run("app", "\n".join(lines))) == expected
    assert re.findall(r"^\d+ \| (\S+) in f\d+ \| ", run("app", "\n".join(lines), "--brief"), re.MULTILINE) == expected


def check_many_groups(lines, expected):
    """The same log as 100,000 requests, which all begin before any ends."""
    order = [*range(0, len(lines), 2), *range(1, len(lines), 2)]
    text_log = "\n".join(f"{lines[at]} [{at // 2}]" for at in order)
    json_log = "\n".join(json.dumps({"msg": lines[at].split(" ", 3)[3], "request": at // 2}) for at in order)
    for log, *options in [
        (text_log, "--format", "%(asctime)s %(levelname)s %(message)s [%(request)s]"),
        (json_log, "--json", "message=msg"),
    ]:
        assert locations(run("app", log, *options, "--group", "request")) == [expected[at] for at in order]


def check_wide_tie():
    """One function has many optional statements that are all alike."""
    Path("wide.py").write_text("def f():\n" + "    if x(): log.info('Checked %s at %s of %d', a, b, c)\n" * 300)
    assert run("wide.py", "Checked 1 at 2 of 3\n" * 100).count(" | Checked") == 100
    everywhere = " or ".join(f"wide.py:{line} in f" for line in range(2, 302))
    assert run("wide.py", "Checked 1 at 2 of 3", "--brief") == f"1 | {everywhere} | Checked 1 at 2 of 3\n"


def check_long_line():
    """It has ten million bytes, and can be split into values in two million ways."""
    Path("long.py").write_text("log.info('%s at %s of %d', a, b, c)")
    line = "1 at " * 2_000_000 + "2 of 3"
    assert 'c = "3"' in run("long.py", line)
    assert run("long.py", line, "--brief") == f"1 | long.py:1 in <module> ? | {line}\n"


NUMBERS = "log.info('Paid %s%9f%d.', a, b, c)"


def check_long_run_of_digits():
    """A number can start and end anywhere in it."""
    Path("digits.py").write_text(NUMBERS)
    assert 'b = "0"' in run("digits.py", "Paid " + "0" * 1_000_000 + "x07.")


def check_long_misfits():
    """The lines don't fit the format, though their fields could start nearly anywhere."""
    Path("misfits.py").write_text(NUMBERS)
    log = "".join(f"{piece * (500_000 // len(piece))}!1.\n" for piece in [" ", "0", "10", "A", "Thread-1 (", "1 A "])
    for fields in [";%(a)s %(threadName)9s %(b)s.", "%(levelname)-8s%(b)9f.", "%(b)9f%(c)d.", "%(asctime)9s."]:
        report = run("misfits.py", log, "--format", f"%(message)s{fields}", "--datefmt", "%Z")
        assert report.count("doesn't fit the format") == 6


def check_long_script():
    """Each call's logger is looked for back at the top."""
    calls = "".join(f"log.info('Step {n}')\n" for n in range(50_000))
    Path("script.py").write_text("log = logging.getLogger('batch')\n" + calls)
    assert "script.py:50001 in" in run("script.py", "INFO:batch:Step 49999")


def check_long_chain_of_subclasses():
    """They all log one constant, below a base whose name has many paths to it."""
    base = "class A: DONE = 'Done'\n" + "if x: C0 = A\nif y: A = C0\n" * 40
    subclasses = "".join(f"class C{n + 1}(C{n}):\n    def run(self): log.info(self.DONE)\n" for n in range(500))
    Path("classes.py").write_text(base + subclasses)
    assert "500 equally good candidates" in run("classes.py", "Done")


large_log = write_large_application()
check_large_log(*large_log)
check_many_groups(*large_log)
check_wide_tie()
check_long_line()
check_long_run_of_digits()
check_long_misfits()
check_long_script()
check_long_chain_of_subclasses()
