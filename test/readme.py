#!/usr/bin/env python3
"""Runs each example in README.md with $PROGRAM, and checks that it prints what's shown below it."""

import re
import subprocess
from pathlib import Path

project = Path(__file__).resolve().parent.parent
readme = (project / "README.md").read_text(encoding="utf-8")
examples = re.findall(r"^    out/logsource ((?:.*\\\n)*.*)\n\n```\n((?:.*\n)*?)```$", readme, re.MULTILINE)
assert len(examples) == readme.count("    out/logsource ") > 0, "an example doesn't show what it prints"

for arguments, shown in examples:
    run = subprocess.run(f'"$PROGRAM" {arguments}', shell=True, cwd=project, capture_output=True, encoding="utf-8")
    assert (run.returncode, run.stdout, run.stderr) == (0, shown, ""), run
