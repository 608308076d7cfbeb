#!/usr/bin/env python3
"""Reuses a constant's name in an inner scope, and checks that $PROGRAM gives each call the one that Python does."""

import contextlib
import io
import itertools

from reports import explain

# Where the constant is, and the code that's beside it.
PLACES = [
    "msg = 'held'\nCODE",
    "msg = 'held'\ndef f(): CODE\nf()",
    "def f(): msg = 'held'; CODE\nf()",
    "def f():\n msg = 'held'\n def g(): CODE\n g()\nf()",
    "msg = 'held'\nclass C: CODE",
    "msg = 'held'\nclass C: msg = 'own'; CODE",
    "msg = 'held'\n[msg for msg in rows]\ndef f(): CODE\nf()",
]

# Each runs CALL once. Whatever comes from `rows` has to be a blank.
CODE = [
    "[msg for msg in rows]; CALL",
    "CALL; {msg for msg in rows}",
    "{n: msg for n, msg in enumerate(rows)}; CALL",
    "list(msg for row in rows for [*msg] in [row]); CALL",
    "[[msg for msg in rows] and CALL for row in rows]",
    "[msg for msg in [CALL]]",
    "[msg for msg in rows]; (lambda: CALL)()",
    "[CALL for row in rows]",
    "[CALL for msg in rows]",
    "[0 for msg in rows if CALL]",
    "[0 for msg in rows for row in [CALL]]",
    "[[CALL for row in rows] for msg in rows]",
    "[([msg for msg in rows], CALL) for msg in rows]",
    "[(lambda: CALL)() for msg in rows]",
    "[CALL for {}[msg] in rows]",
    "(lambda msg: CALL)(*rows)",
    "(lambda key=lambda msg: msg: CALL)()",
]

TEXTS = ["held", "own", "row"]

source, written = "rows = ['row']\n", []
for number, (place, code) in enumerate(itertools.product(PLACES, CODE)):
    case = place.replace("CODE", code).replace("CALL", f"print('Step{number}', msg)").replace("msg", f"msg{number}")
    source += f"{case}\n"
    with contextlib.redirect_stdout(io.StringIO()) as stream:
        exec(case, {"rows": ["row"]})
    written.append((case, *stream.getvalue().split()))

reports = explain(source, [f"{step} {text}" for _, step, _ in written for text in TEXTS])
for number, (case, step, text) in enumerate(written):
    found = [each.message() for report in reports[3 * number : 3 * number + 3] for each in report.best]
    expected = TEXTS if text == "row" else [text]
    assert found == [f"{step} {each}" for each in expected], f"{case}\nwrote {text!r}, and matches {found}"
