#!/usr/bin/env python3
"""Puts random links in an application, and checks what $PROGRAM says of them against where the system takes them."""

import errno
import os
import random
import subprocess
from pathlib import Path

FOLDERS = [
    *["app", "app/pkg", "app/pkg/sub", "app/env", "app/env/bin", "app/env2", "app2", "lib"],
    *["app/.cache", "app/.cache/pkg", "app/env/site-packages", "app/pkg/node_modules"],
]
NAMES = ["a", "b", "c", "caf\udce9", ".hidden", "site-packages", "node_modules"]


def is_never_searched(parts):
    return any(part.startswith(".") or part in ("site-packages", "node_modules") for part in parts)


def is_loop(link):
    try:
        link.stat()
    except OSError as error:
        return error.errno == errno.ELOOP
    return False


def must_be_named(link, app):
    parts = link.relative_to(app).parts
    if is_never_searched(parts) or parts[0] == "env" or is_loop(link):
        return False
    target = link.resolve()
    return not target.is_relative_to(app) or (target.is_dir() and is_never_searched(target.relative_to(app).parts))


def make_links(top, draw):
    links = sorted({top / draw.choice(FOLDERS) / draw.choice(NAMES) for _ in range(draw.choice([2, 30]))})
    links = [link for link in links if link.is_relative_to(top / "app") and not link.exists()]
    for link in links:
        place = top / draw.choice(["", *FOLDERS]) / draw.choice(["", "", "code.py", "missing"])
        target = draw.choice([place, place, draw.choice(links)])
        by_the_top = os.path.join(os.path.relpath(top, link.parent), os.path.relpath(target, top))
        link.symlink_to(draw.choice([target, os.path.relpath(target, link.parent), by_the_top]))
    return links


top = Path.cwd().resolve()
for folder in FOLDERS:
    (top / folder).mkdir()
    (top / folder / "code.py").write_text("log.info('Paid')")
(top / "app/env/pyvenv.cfg").touch()
(top / "app/pyvenv.cfg").touch()  # Only a subfolder's counts.
(top / "current").symlink_to("app")


def run(source):
    return subprocess.run([os.environ["PROGRAM"], source], input="Paid", capture_output=True, text=True, timeout=60)


usual_report = run("app").stdout
assert "6 equally good candidates" in usual_report
for seed in range(60):
    draw = random.Random(seed)
    links = make_links(top, draw)
    source = draw.choice(["app", "app/", "current", str(top / "app")])
    result = run(source)
    context = (seed, {str(link): os.readlink(link) for link in links}, result)

    rows = result.stderr.replace(r"\xe9", "\udce9").splitlines()
    named = [Path(row.removeprefix("logsource: skipped ").partition(": it's a link")[0]) for row in rows]
    expected = [source / link.relative_to(top / "app") for link in links if must_be_named(link, top / "app")]
    assert sorted(named) == expected, (named, expected, context)
    assert (result.returncode, result.stdout) == (1 if expected else 0, usual_report), context
    for link in links:
        link.unlink()
