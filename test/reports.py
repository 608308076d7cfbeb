"""Runs $PROGRAM, and reads its report as an operator would."""

import ast
import os
import re
import string
import subprocess
from typing import NamedTuple

FORMATS = [
    "%(message)s",
    "%(levelname)s:%(name)s:%(message)s",
    "%(asctime)s %(levelname)s %(name)s %(message)s",
    "%(asctime)s - %(name)s - %(levelname)s - %(message)s",
    "[%(asctime)s] %(levelname)-8s [%(threadName)s] %(message)s",
]

QUOTED = r'"(?:[^"\\\n]|\\.)*"'


class Candidate(NamedTuple):
    line: int
    function: str
    template: str
    values: list[tuple[str, str]]  # Each blank's expression and its value.
    conditions: list[str]

    def message(self):
        """Puts the values into the template, whose braces are read by Python's own parser."""
        values = [value for _, value in self.values]
        parts = string.Formatter().parse(self.template)
        message = "".join(text + ("" if field is None else values.pop(0)) for text, field, _, _ in parts)
        assert not values, self
        return message


class Report(NamedTuple):
    best: list[Candidate]
    text: str


def read_candidate(line, function, details):
    template = ast.literal_eval(re.search(rf"template  ({QUOTED})\n", details)[1])
    values = [(name, ast.literal_eval(value)) for name, value in re.findall(rf"value     (.*?) = ({QUOTED})\n", details)]
    return Candidate(int(line), function, template, values, re.findall(r"when      (.*)", details))


def origin(notes):
    """Works out what --brief should say of a line, from its notes in the full report."""
    marks = {}
    for place, details in re.findall(r"^    (\S.*)\n((?:      .*\n)+)", notes, re.MULTILINE):
        marks.setdefault(place, "")
        if re.search(r"^      caution .* by chance$", details, re.MULTILINE):
            marks[place] = " ?"
    return " or ".join(place + mark for place, mark in marks.items()) or "no match"


def explain(source, lines, *options):
    """Returns a Report for each line of a log, given the source of app.py, and checks that --brief agrees."""
    with open("app.py", "w", encoding="utf-8") as file:
        file.write(source)
    log = "".join(f"{line}\n" for line in lines)
    command = [os.environ["PROGRAM"], *options, "app.py"]
    run = subprocess.run(command, input=log, stdout=subprocess.PIPE, encoding="utf-8", check=True)

    found = re.findall(r"^(\d+) \| (.*)\n((?: .*\n)+)", run.stdout, re.MULTILINE)
    assert [(int(number), line) for number, line, _ in found] == list(enumerate(lines, 1))
    brief = subprocess.run([*command, "--brief"], input=log, stdout=subprocess.PIPE, encoding="utf-8", check=True)
    assert brief.stdout == "".join(f"{number} | {origin(notes)} | {line}\n" for number, line, notes in found)

    candidates = re.compile(r"^    app\.py:(\d+) in (\S+)\n((?:      .*\n)+)", re.MULTILINE)
    return [Report([read_candidate(*parts) for parts in candidates.findall(text)], text) for _, _, text in found]
