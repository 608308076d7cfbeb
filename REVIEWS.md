# Reviews
## 2027-01-08, of a9dbd97
### What was tried
All of it was run through the built program, often on logs that Python itself wrote.
- About 60 forms of message, each kind of condition, nine common headers, and source that's cut short or in odd encodings.
- `--format`, `--json` and `--group`, mostly with `--brief`: ties, broken and deeply nested JSON, 200,000 groups, huge widths, control characters, and odd line endings and file names.
- A hidden or linked folder as the source, one project inside another, the program's output as its input, and a full disk.
- 3.6 million lines of real Python, with a line for each of 1,705 of its logging calls, guessed, by `--format` and by `--json`. None got "no match". That took about 45 seconds, and 54 with 200,000 lines of log.

Nothing panicked, and no line was lost or out of order. In the bugs below, the exit code is 0 and nothing warns. `log` is `logging.getLogger(__name__)` throughout.

### Bugs
**1. A script's line is put down to a package's `__main__.py`, even if the line names the script.** The folder has `nightly.py` and `bank/__main__.py`, and both hold:

    import logging
    log = logging.getLogger(__name__)
    log.warning("Starting the run")

Running `nightly.py` logs `WARNING:__main__:Starting the run`.
- Right: both are equally good, and SPEC.md says that those are all shown. Any file that's run as a script has the logger `__main__`. With `bank/cli.py` in place of `bank/__main__.py`, the program does show both.
- Seen: `bank/__main__.py:3` is the only best. The true statement is "less likely", and with `--brief` it isn't named at all.
- With `--format '%(levelname)s %(name)s %(module)s %(message)s'` and the line `WARNING __main__ nightly Starting the run`, the right answer is `nightly.py:3` alone. The program still gives only `bank/__main__.py:3`, and does the same with `--json`.

**2. A message that a loop adds to gets "no match", or a wrong value, once the loop has run twice.**

    def reject(ids):
        msg = "Rejected batches:"
        for n in ids:
            msg += " %d" % n
        log.warning(msg)

- Right: `WARNING Rejected batches: 7 8` matches this call. NOTES.md says that a message can be built with `%` and `+` in a variable, and that one with too many forms keeps their common start, followed by a blank.
- Seen: "no match", though `WARNING Rejected batches: 7` matches.
- With `msg = "Reversed:"` and `msg += f" [{n}]"`, the line `WARNING Reversed: [7] [8]` gets `n = "7] [8"` with no caution. `n` never held that.

**3. A class's constant isn't followed if it's named through a subclass or an outer class.**

    class Base:
        LOCKED = "Ledger %s is locked"
    class Sub(Base): pass
    class Errors:
        class Card:
            DECLINED = "Card %s was declined"
    log.error(Sub.LOCKED, 2)
    log.error(Errors.Card.DECLINED, 1)

- Right: `ERROR Ledger 2 is locked` and `ERROR Card 1 was declined` match these calls. Each text is a class's constant, in capitals and in the same file, which NOTES.md says is followed.
- Seen: both get "no match". `log.error(Base.LOCKED, 2)` matches.

**4. A default that another file overrides is taken for fixed text.** `local.py` has `SITE = "prod"`, and `pay.py` has:

    SITE = "dev"
    from local import *
    log.info("Connected to " + SITE)

- Right: `INFO Connected to prod` matches, with `SITE = "prod"`. NOTES.md says that an imported constant is a blank, and the line does match if the default is deleted.
- Seen: "no match". It's the same if another file sets the name, as in `pay.SITE = "prod"`, before a function logs it.

### Gaps for the owner to decide
README.md or NOTES.md allows each of these. Each was tried, and could mislead an operator. None gets a caution, or a `?` with `--brief`.
- **More wording overrules the line's own logger, module and function.** `wires.py` has `log.error("Failed: %s", e)` in `send`, and `cards.py` has `log.error("Failed: gateway timeout")`. Given a format with all three fields, `ERROR wires wires send Failed: gateway timeout` goes to `cards.py`. A `print` of those words wins too, even for a JSON line whose `funcName` is `send`.
- **Another library's line is put down to the application.** With `%(name)s` in the format, `WARNING urllib3.connectionpool Retrying (Retry(total=2)) after connection broken` goes to `log.warning("Retrying %s", r)`, whose logger is known to be `bank`.
- **A wrapper's line can go to the wrong call.** `audit("Wire approved")` isn't followed, so its line goes to an unrelated `log.info("Wire %s", x)`. README.md only warns that it may match nothing.
- **Interleaved threads choose the wrong statement.** After `Charging card C-1` and `Sending wire W-2`, `Settled C-1` goes to the wire's function, and `--brief` names no other. With `--group`, a `print` from another thread does the same.
- **Part of the header ends up in a value.** When it's guessed, Flask's `[2027-01-08 03:00:01,004] INFO in pay: R-1 was refused` gives `"in pay: R-1"`. With `%(levelname)s %(user)s %(message)s`, `INFO Ann Lee R-1 was refused` gives `"Lee R-1"`.
- **A message's later line is missed if it happens to fit the format.** With `%(levelname)s: %(message)s`, the second line of `log.info("Payee added\nIBAN: %s is checked", x)` gets "no match".
- **Text that passes through `.strip()`, `" ".join([…])` or `.format_map` gets "no match".** README.md's limits don't name these.
- **An earlier exit isn't shown.** After `if not ok: return`, `log.info("Wire approved")` is shown with no condition.
