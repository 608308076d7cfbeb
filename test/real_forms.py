#!/usr/bin/env python3
"""Runs each form of call under Python's real logging, and checks $PROGRAM against what was written.

Each line has to lead to the call that wrote it, and each value has to be what its expression held.
"""

import contextlib
import io
import logging

from reports import FORMATS, explain

# Each @ becomes a word that only that call has.
CALLS = r"""
log.info("@ %s and %r, %a", who, who, who)
log.info("@ %-12s|%12s|%.40s|%c", who, who, who, "x")
log.info("@ %d|%i|%u|%ld|%5d|%-5d|%05d|%+d|% d|%.3d", n, n, n, n, n, n, n, n, n, n)
log.info("@ %f|%9.2f|%-9.2F|%e|%E|%g|%#G", cost, cost, cost, cost, cost, cost, cost)
log.info("@ %*s|%-*.*f|%d", width, who, width, 2, cost, n)
log.info("@ %*d|%s" % (width, n, who))
log.info("@ %s|%d" % pair)
log.info("@ %*s" % padded)
log.info("@ %s|%s|%d", cost, *pair)
log.info("@ %(who)s|%(n)5d|%(who)r", row)
log.info("@ %(a)-9s|%(b).2f", {"b": cost, "a": who})
log.info("@ %(n)d%% of %(who)s" % row)
log.info("@ 100%% of %s and %(who)s")
log.info("@ %d%%%% of %%s" % n, who)
log.info("@ {who} {} {{}}")
log.info("@ {%s} {{%d}} {}", who, n)
log.info("@ %s|%s|%s", {n}, {"k": who}, who + "}")
log.info("@ {{{}}} }}{{ {{who}}".format(who))
log.info("@ {1:>12}|{0:+.2f}|{k!r}|{2[0]}".format(cost, who, pair, k=n))
log.info("@ {:{}.{}f}|{:^{w}}".format(cost, width, 2, who, w=width))
log.info("@ {:{.real}}|{:{:d}}|{}".format(who, width, who, width, n))
log.info("@ {who}|{n:5d}".format(**row))
log.info(f"@ {{{who}}} }}{{ {{n}}")
log.info(f"@ {who:>{width}}|{cost:9.2f}|{n=}|{who!r}|{ {n} }")
log.info(f"@ {n} is 100%")
log.info(f"@ %{width}s|{n}|%.{width}f", who, cost)
log.info(("@ %-" + str(width) + "s|%d") % pair)
log.info(f"@ {{:>{width}}}|{n}|{{}}".format(who, cost))
log.info("@ %(count(*))d|%(who)s", {"count(*)": n, "who": who})
log.info(f"@ {n}%% of %s", who)
log.info("@ " + who + " and " + str(n))
log.info("@ high for %s" if n > 0 else "@ low for %s", who)
log.info(_("@ for %s"), who)
text = "@ for %s"; text += " at %d"; log.info(text, who, n)
text = other = "@ for %s"; log.info(text, who)
level, text = 20, "@ for %s"; log.log(level, text, who)
a, b = "@ for %s", who; [a, (b, c)] = b, (a, n); log.info(b, who)
log.info(text := "@ for %s", who)
(text := "@ for %s") and log.info(text, who)
text = "@"; log.info(text := text + " for %s", who)
log.info(None or "@ for %s", who)
log.info(n > 0 and "@ high for %s" or "@ low for %s", who)
log.info(Texts.HELD, who)
self = Texts(); log.info(self.FREED % who)
set_text(); log.info(shared_text, who)
global first_text; log.info(first_text, who); first_text = str(first_text)
log.info("@ from %s\n  @ for %d\r\n\t@ ends", who, n)
log.info(f"@ from {who}\n{n} is @")
log.info("@ from {}\n@ {{for}} {}".format(who, n))
log.info('@ "quoted" \\ \\x41 é %s', who)
log.debug("@ %s", who)
log.warning("@ %s", who, extra={"branch": n})
log.exception("@ %s", who, exc_info=False)
log.critical(msg="@ %s")
log.log(logging.ERROR, "@ %s", who)
log.log(20, "@ %s", who)
logging.error("@ %s", who)
log.info("@ 100%% of %s", *())
log.info("@ for %s.\r", who)
print("@", n, "for", who)
print("@", *())
print(*(), "@", *(), n, *(), sep="|")
print("@ ends\r")
print("@", who, n, sep=" | ")
print("@", who, end=" is done\n")
print("@", end="!\r\n")
print("@", who, sep=None, end=None)
print("@ for %s\n" % who, end="")
print("@ %5d|%s" % (n, who), "@ again", sep="\n")
""".strip().splitlines()

# The rest of the application, which follows the calls.
DEFINITIONS = """
import logging
log = logging.getLogger(__name__)
first_text = "Opened for %s"
class Texts:
    HELD = "Held for %s"
    FREED: str = "Freed for %s"
def set_text():
    global shared_text
    shared_text = "Shared with %s"
"""

VALUES = [
    {"who": "W-17", "n": 7, "cost": 250.5},
    {"who": "Ann Lee", "n": -1234567, "cost": -0.25},
    {"who": 'say = "no" a\\b', "n": 0, "cost": float("inf")},
    {"who": "£5 {x} %s", "n": 10**30, "cost": 1e100},
    {"who": "", "n": 42, "cost": float("nan")},
]


def is_spelling_of(shown, value):
    """A value is shown with the padding and the quotes that formatting gave it."""
    if isinstance(value, (int, float)):
        return repr(type(value)(shown)) == repr(value)
    return shown.strip(" ") in (str(value), repr(value), ascii(value))


def check(values, log_format):
    source = "".join(f"def job{line}(): {call.replace('@', f'Step{line}x')}\n" for line, call in enumerate(CALLS, 1))
    source += DEFINITIONS
    names = {"__name__": "app", "_": str, "width": 11, "row": values, **values}
    names |= {"pair": (values["who"], values["n"]), "padded": (11, values["who"])}
    exec(source, names)

    def written_by(line, with_format):
        with contextlib.redirect_stdout(io.StringIO()) as stream:
            logging.basicConfig(level=logging.DEBUG, format=with_format, stream=stream, force=True)
            names[f"job{line}"]()
        return stream.getvalue().splitlines()

    calls = range(1, len(CALLS) + 1)
    log = [text for line in calls for text in written_by(line, log_format)]
    messages = [(line, message) for line in calls for message in written_by(line, "%(message)s")]
    for (line, message), report in zip(messages, explain(source, log), strict=True):
        context = f"{CALLS[line - 1]} wrote {message!r}:\n{report.text}"
        assert [(each.line, each.function) for each in report.best] == [(line, f"job{line}")], context
        assert report.best[0].message() == message, context
        assert all(is_spelling_of(shown, eval(name, names)) for name, shown in report.best[0].values), context


for values in VALUES:
    for log_format in FORMATS:
        check(values, log_format)
