# Reviews
## 2027-01-08, of a9dbd97
### What was tried
All of it was run through the built program, often on logs that Python itself wrote.
- About 60 forms of message, each kind of condition, nine common headers, and source that's cut short or in odd encodings.
- `--format`, `--json` and `--group`, mostly with `--brief`: ties, broken and deeply nested JSON, 200,000 groups, huge widths, control characters, and odd line endings and file names.
- A hidden or linked folder as the source, one project inside another, the program's output as its input, and a full disk.
- 3.6 million lines of real Python, with a line for each of 1,705 of its logging calls, guessed, by `--format` and by `--json`. None got "no match". That took about 45 seconds, and 54 with 200,000 lines of log.

Nothing panicked, and no line was lost or out of order. In the bugs below, the exit code is 0 and nothing warns. `log` is `logging.getLogger(__name__)` throughout.

### Bugs
**1. A script's line is put down to a package's `__main__.py`, even if the line names the script.** The folder has `nightly.py` and `bank/__main__.py`, and both hold:

    import logging
    log = logging.getLogger(__name__)
    log.warning("Starting the run")

Running `nightly.py` logs `WARNING:__main__:Starting the run`.
- Right: both are equally good, and SPEC.md says that those are all shown. Any file that's run as a script has the logger `__main__`. With `bank/cli.py` in place of `bank/__main__.py`, the program does show both.
- Seen: `bank/__main__.py:3` is the only best. The true statement is "less likely", and with `--brief` it isn't named at all.
- With `--format '%(levelname)s %(name)s %(module)s %(message)s'` and the line `WARNING __main__ nightly Starting the run`, the right answer is `nightly.py:3` alone. The program still gives only `bank/__main__.py:3`, and does the same with `--json`.

**2. A message that a loop adds to gets "no match", or a wrong value, once the loop has run twice.**

    def reject(ids):
        msg = "Rejected batches:"
        for n in ids:
            msg += " %d" % n
        log.warning(msg)

- Right: `WARNING Rejected batches: 7 8` matches this call. NOTES.md says that a message can be built with `%` and `+` in a variable, and that one with too many forms keeps their common start, followed by a blank.
- Seen: "no match", though `WARNING Rejected batches: 7` matches.
- With `msg = "Reversed:"` and `msg += f" [{n}]"`, the line `WARNING Reversed: [7] [8]` gets `n = "7] [8"` with no caution. `n` never held that.

**3. A class's constant isn't followed if it's named through a subclass or an outer class.**

    class Base:
        LOCKED = "Ledger %s is locked"
    class Sub(Base): pass
    class Errors:
        class Card:
            DECLINED = "Card %s was declined"
    log.error(Sub.LOCKED, 2)
    log.error(Errors.Card.DECLINED, 1)

- Right: `ERROR Ledger 2 is locked` and `ERROR Card 1 was declined` match these calls. Each text is a class's constant, in capitals and in the same file, which NOTES.md says is followed.
- Seen: both get "no match". `log.error(Base.LOCKED, 2)` matches.

**4. A default that another file overrides is taken for fixed text.** `local.py` has `SITE = "prod"`, and `pay.py` has:

    SITE = "dev"
    from local import *
    log.info("Connected to " + SITE)

- Right: `INFO Connected to prod` matches, with `SITE = "prod"`. NOTES.md says that an imported constant is a blank, and the line does match if the default is deleted.
- Seen: "no match". It's the same if another file sets the name, as in `pay.SITE = "prod"`, before a function logs it.

### Gaps for the owner to decide
README.md or NOTES.md allows each of these. Each was tried, and could mislead an operator. None gets a caution, or a `?` with `--brief`.
- **More wording overrules the line's own logger, module and function.** `wires.py` has `log.error("Failed: %s", e)` in `send`, and `cards.py` has `log.error("Failed: gateway timeout")`. Given a format with all three fields, `ERROR wires wires send Failed: gateway timeout` goes to `cards.py`. A `print` of those words wins too, even for a JSON line whose `funcName` is `send`.
- **Another library's line is put down to the application.** With `%(name)s` in the format, `WARNING urllib3.connectionpool Retrying (Retry(total=2)) after connection broken` goes to `log.warning("Retrying %s", r)`, whose logger is known to be `bank`.
- **A wrapper's line can go to the wrong call.** `audit("Wire approved")` isn't followed, so its line goes to an unrelated `log.info("Wire %s", x)`. README.md only warns that it may match nothing.
- **Interleaved threads choose the wrong statement.** After `Charging card C-1` and `Sending wire W-2`, `Settled C-1` goes to the wire's function, and `--brief` names no other. With `--group`, a `print` from another thread does the same.
- **Part of the header ends up in a value.** When it's guessed, Flask's `[2027-01-08 03:00:01,004] INFO in pay: R-1 was refused` gives `"in pay: R-1"`. With `%(levelname)s %(user)s %(message)s`, `INFO Ann Lee R-1 was refused` gives `"Lee R-1"`.
- **A message's later line is missed if it happens to fit the format.** With `%(levelname)s: %(message)s`, the second line of `log.info("Payee added\nIBAN: %s is checked", x)` gets "no match".
- **Text that passes through `.strip()`, `" ".join([…])` or `.format_map` gets "no match".** README.md's limits don't name these.
- **An earlier exit isn't shown.** After `if not ok: return`, `log.info("Wire approved")` is shown with no condition.

## 2027-01-08, of 2708edd
The code is the same as in the review above, so its four bugs stand. This one looked where that one didn't.

### What was tried
All of it was run through the built program.
- What sways the ranking: loggers with similar names, tracebacks, the quietest level, messages of several lines, and calls that write somewhere else.
- Text that isn't ASCII, loguru's forms, and headers whose fields are joined by `:` or `.`.
- 2,500 random functions that set a message in branches, loops, `try`, `finally` and `match`, run by Python. Of their 32,775 different lines, 456 missed their call, all in functions with bug 7's `:=`.
- 40,000 random lines from `json.dumps`, with NaN, huge numbers, lone surrogates and text that looks like comments. All matched.
- A log that's a link, a pipe, a folder or gzip, or has NULs or no last line break. A source that's a pipe, or holds one or a dangling link.
- Speed: a 50 MB line takes 3 seconds. 20,000 lines with 200 candidates each in one function take 19. A script that logs 5,000 constants at its top level takes 39, which few users would meet.

Nothing panicked, and no line was lost or out of order. In the bugs below, the exit code is 0 and nothing warns. Unless it's given, `log` is `logging.getLogger(__name__)`, and the log's level is INFO.

### Bugs
**1. A line that names its logger is put down to another logger whose name ends the same way.** `fees.py` has `log = logging.getLogger("audit")` and `log.error("Refused %s", x)`. `cards.py` has `log = logging.getLogger("cards.audit")` and `log.error("Refused C-%d", x)`. `fees.py` logs `ERROR:audit:Refused C-1`.
- Right: `fees.py` alone. Both names are spelled out, and NOTES.md says that if the header names a close candidate's logger, those known to use other loggers aren't close. With `"cards.trail"` for `"cards.audit"`, the program does give `fees.py`.
- Seen: `cards.py` is the only best, whether the header is guessed or given by `--format` or `--json`. If both say `"Refused %s"`, they tie, for either logger's line.
- It's the same with `getLogger(__name__)` in `db.py` and `cards/db.py`, for a line of the logger `db`.

**2. One class's constant is put down to an unrelated class.**

    class Card:
        DONE = "Card charged"
        def run(self):
            log.info("Starting")
            Wire().run()
            log.info(self.DONE)
    class Wire:
        DONE = "Wire sent"
        def run(self):
            log.info(self.DONE)

- Right: when `Card().run()` logs, `INFO Wire sent` goes to `Wire.run`, and `INFO Card charged` to `Card.run`. Neither class has a base or a subclass, so neither can write the other's text.
- Seen: `Card.run` is the only best for `INFO Wire sent`, and `--brief` names no other. The two tie for `INFO Card charged`.

**3. With `--json`, a message of several lines sends the next line to the wrong statement.**

    def settle(n):
        log.info("Summary\nTotal: %d", n)
        log.info("Done")
    def main(verbose):
        log.info("Begin")
        settle(3)
        if verbose:
            log.info("Done")

`main(False)` logs `{"msg": "Begin"}`, `{"msg": "Summary\nTotal: 3"}` and `{"msg": "Done"}`, which are read with `--json message=msg`.
- Right: `Done` goes to `settle`. It follows that function's line with no message missing, and NOTES.md says that the nearest line counts most. The program does give `settle` for the same run as plain text, or as JSON with a space for the `\n`.
- Seen: `main` is the only best, with `when if verbose`, which was false.

**4. A traceback changes the answer for other lines, by making the log seem to show DEBUG.**

    def card():
        log.info("Starting")
        log.debug("Card read")
        log.info("Done")
    def wire():
        log.info("Starting")
        log.info("Done")
    def find(key, table):
        log.debug("%s in %s", key, table)

`card()` logs `INFO Starting` and `INFO Done`. Later, a `log.exception` elsewhere writes a traceback, which has a line such as `  File "pay.py", line 13, in e`.
- Right: `card` and `wire` tie for both lines, as they do without the traceback. The log has no DEBUG line, and NOTES.md says that a missing message is overlooked if its level is below all that the log shows.
- Seen: `wire` is the only best for both, even with `--format '%(levelname)s %(message)s'`. The traceback's line goes to `find` with a `?`, but the two wrong answers have no mark.
- It goes wrong the other way too, with a needless tie. If the log has `DEBUG urllib3.pool: New connection`, which matches nothing, the missing `Card read` is still overlooked.

**5. Punctuation that isn't ASCII counts as letters.** One function has `log.info("Paid %s", a)`, and another has `print(f"{a} — {b} — {c}")`. The first logs `INFO Paid Ann — rent — May`.
- Right: the first. NOTES.md and README.md say that a template with no fixed letter or digit never matches. With `-` for `—`, the program does give the first.
- Seen: the `print` is the only best, with no `?`. Likewise `print(f"{a}：{b}，{c}")` gets another library's `WARNING 连接池：已满，请稍后`.

**6. A log in Chinese takes minutes where seconds would do.** The application has 10,000 calls such as `log.info("处理订单失败：%s", x)`, each with six random Chinese characters and a full-width colon. The log has 200,000 of their lines, headed `2027-01-08 03:00:01,004 INFO bank: `, with one candidate each.
- Right: about 3 seconds, which is what a like application takes with `: ` for `：`. README.md gives 10 seconds for a harder log of that size, and names no such limit.
- Seen: 145 seconds, or 58 with `--format`.

**7. Some calls that NOTES.md says are followed get "no match".** The loguru lines were written by hand, since loguru wasn't at hand.
- loguru's `logger.error("Refund failed: {msg}", msg=e)` should match `ERROR Refund failed: x`. It does if the field is called `why`.
- loguru's `logger.log("AUDIT", "Wire {} approved", x)` should match `AUDIT Wire 1 approved`, with `--format '%(levelname)s %(message)s'`. It does with `INFO` for `AUDIT`.
- An application's own `self.log(self.PAID, x)`, where the class has `PAID = "Paid %s"`, should match `Paid 1`. It does with the text written in the call.
- After `a = "A"` and `1 < n < len(a := "W")`, `log.info("Got " + a)` should match `INFO Got A`, which it logs if `n` is 0. Few would write this.

### Gaps for the owner to decide
README.md or NOTES.md allows each of these. Each was tried, and could mislead an operator. None gets a caution, or a `?` with `--brief`.
- **A call that writes somewhere else counts as a missing message.** Put `print("working")` in place of bug 4's `log.debug("Card read")`. The log file lacks that line, so `wire` is the only best for `card`'s lines. It's the same with Django's `messages.info(request, "…")` and a `warnings.warn("…")` there.
- **`%(name)s.%(funcName)s` splits a dotted logger at its first dot.** `INFO bank.pay.card: Started` goes to the `Started` in `bank/__init__.py`, and not the one in `card` in `bank/pay.py`. README.md only warns that the rest goes to another field.
- **The header's own words count as wording.** `… INFO payments: Paid 1`, from `log.info("Paid %s", x)`, goes to `print(f"{a} payments: {b}")`, even with `--format`. When the header is guessed, it goes to `log.info("payments: %s", x)` too.
- **A traceback's last line is taken for a message.** When the header is guessed, `ValueError: Account closed` goes to an unrelated `log.info("Account closed")`.
- **A message that begins with two digits can be taken for a time.** `log.info("%d rows loaded", n)` matches `INFO:worker-01:5 rows loaded`, but not `INFO:worker-01:15 rows loaded`. It's the same after `:%(lineno)d:`.
- **A logger that's called `logging` is taken for the root.** After `logging = logging.getLogger("bank")`, its `INFO:bank:Started` goes to another file's `Started` on the same logger, with no tie.
- **A value can be shown under a name that has since changed.** After `msg = f"Balance {bal}"` and `bal -= amount`, `if bal < 0: log.warning(msg)` is shown with both `bal = "100"` and `when if bal < 0`.
- **More that gets "no match":** `log.info("=" * 20)`, `getattr(log, level)("…")`, `(log.error if x else log.info)("…")`, a `LoggerAdapter` that adds `req 7: `, a JSON message that begins with `\n`, and a line after a byte-order mark in the middle of a log, as `cat` makes of two such files.
