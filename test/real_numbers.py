#!/usr/bin/env python3
"""Checks that a number's blank in $PROGRAM holds all that Python writes there, and only what it reads as one number."""

import itertools
import re

from reports import explain

FLAGS = ["".join(flags) for count in range(6) for flags in itertools.combinations("-+ #0", count)]
INTEGERS = [0, -7, 10**30, True, -2.5]
FLOATS = [-0.0, 3.0, -0.00125, 1e100, 5e-324, float("inf"), float("-inf"), float("nan")]

PIECES = [" ", "+", "-", "0", "7", ".", "e", "E", "inf", "NAN"]


def check(cases):
    """Each case is a conversion, a text and whether its blank holds that."""
    numbers = {conversion: at for at, conversion in enumerate(dict.fromkeys(case[0] for case in cases))}
    source = "".join(f"log.info('Step{at} <{conversion}>', w, x)\n" for conversion, at in numbers.items())
    log = [f"Step{numbers[conversion]} <{text}>" for conversion, text, _ in cases]
    for (conversion, text, holds), report in zip(cases, explain(source, log), strict=True):
        shown = [value for candidate in report.best for _, value in candidate.values]
        assert shown == ([text] if holds else []), f"{conversion} with {text!r}:\n{report.text}"


def written():
    for flags, width, precision, kind in itertools.product(FLAGS, ["", "10", "*"], ["", ".", ".3"], "diueEfFgG"):
        conversion = f"%{flags}{width}{precision}{kind}"
        for value in INTEGERS if kind in "diu" else FLOATS:
            for arguments in [(10, value), (-10, value)] if width == "*" else [value]:
                yield conversion, conversion % arguments, True


def is_one_number(text, read, is_padded):
    if is_padded:
        text = re.sub(r"^([-+]?)0+(?=[inIN])", r"\1", text.strip())
    try:
        read(text)
    except ValueError:
        return False
    return " " not in text and text in (text.lower(), text.upper())


def made_up():
    texts = ["".join(pieces) for count in range(5) for pieces in itertools.product(PIECES, repeat=count)]
    texts += ["".join(pieces) for count in (5, 6) for pieces in itertools.product("-7.e", repeat=count)]
    texts += ["".join(letters) for letters in itertools.product("infaINFA", repeat=3)]
    for conversion, read, is_padded in [("%d", int, False), ("%5d", int, True), ("%.2f", float, False), ("%09g", float, True)]:
        for text in texts:
            yield conversion, text, is_one_number(text, read, is_padded)


check(list(written()))
check(list(made_up()))
