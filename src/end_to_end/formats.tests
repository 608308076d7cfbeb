// Reading a log by --format, --datefmt or --json.
import server/scenarios
import ../main { Files, app_of, expect_brief, expect_report }

test "a line is read by the format that's given" with scenarios {
  input = `
    INFO req-7 A-1 is settled [eu]
    ERROR req-7 A-1 is settled [eu]
    A-2 is settled
    `
  arguments = "--format '%(levelname)s %(request)s %(message)s [%(region)s]' app"
  expect_report(arguments, app_of(`log.info("%s is settled", acct)`), input, `
    1 | INFO req-7 A-1 is settled [eu]
        pay.py:1 in <module>
          template  "{acct} is settled"
          value     acct = "A-1"
    2 | ERROR req-7 A-1 is settled [eu]
        no match
    3 | A-2 is settled
        doesn't fit the format
        pay.py:1 in <module>
          template  "{acct} is settled"
          value     acct = "A-2"
    `)
}

test "a request's id is kept out of the values, and the level counts" with scenarios {
  source = `
    import logging
    log = logging.getLogger("bank")
    def settle(acct):
        log.info("%s is now settled", acct)
    `
  input = `
    2027-01-08 03:00:01,004 INFO     req-8f3a A-1 is now settled
    2027-01-08 03:00:01,004 info     req-8f3b [EU] 17:30 batch is now settled
    2027-01-08 03:00:01,004 ERROR    req-8f3c A-2 is now settled
    2027-01-08 03:00:01,004 NOTICE   req-8f3d A-3 is now settled
    `
  arguments = "--format '%(asctime)s %(levelname)-8s %(request)s %(message)s' app"
  expect_report(arguments, app_of(source), input, `
    1 | 2027-01-08 03:00:01,004 INFO     req-8f3a A-1 is now settled
        pay.py:4 in settle
          template  "{acct} is now settled"
          value     acct = "A-1"
    2 | 2027-01-08 03:00:01,004 info     req-8f3b [EU] 17:30 batch is now settled
        pay.py:4 in settle
          template  "{acct} is now settled"
          value     acct = "[EU] 17:30 batch"
    3 | 2027-01-08 03:00:01,004 ERROR    req-8f3c A-2 is now settled
        no match
    4 | 2027-01-08 03:00:01,004 NOTICE   req-8f3d A-3 is now settled
        pay.py:4 in settle
          template  "{acct} is now settled"
          value     acct = "A-3"
    `)
}

test "a time follows --datefmt, and a field may follow the message" with scenarios {
  source = `
    import logging
    log = logging.getLogger("bank")
    def refuse(ref, reason):
        log.error("Refused %s: %s", ref, reason)
    def start(day):
        print("Starting the batch for", day)
    `
  input = `
    Starting the batch for Friday
    08/Jan/2027 03:00:01.004 ERROR Refused W-1: no funds [req=8f3a]
    Traceback (most recent call last):
    08/Jan/2027 03:00:02.120 ERROR Refused W-2: repeats [req=8f3a] [req=8f3b]
    `
  arguments = "--format '%(asctime)s.%(msecs)03d %(levelname)s %(message)s [req=%(request)s]' --datefmt '%d/%b/%Y %H:%M:%S' app"
  expect_report(arguments, app_of(source), input, `
    1 | Starting the batch for Friday
        doesn't fit the format
        pay.py:6 in start
          template  "Starting the batch for {day}"
          value     day = "Friday"
    2 | 08/Jan/2027 03:00:01.004 ERROR Refused W-1: no funds [req=8f3a]
        pay.py:4 in refuse
          template  "Refused {ref}: {reason}"
          value     ref = "W-1"
          value     reason = "no funds"
    3 | Traceback (most recent call last):
        doesn't fit the format
        no match
    4 | 08/Jan/2027 03:00:02.120 ERROR Refused W-2: repeats [req=8f3a] [req=8f3b]
        pay.py:4 in refuse
          template  "Refused {ref}: {reason}"
          value     ref = "W-2"
          value     reason = "repeats [req=8f3a]"
    `)
}

test "a format's module chooses between statements" with scenarios {
  card_source = `
    import logging
    log = logging.getLogger("bank")
    def charge(ref):
        log.info("Settled %s", ref)
    `
  wire_source = `
    import logging
    log = logging.getLogger("bank")
    def send(ref):
        log.info("Settled %s", ref)
    `
  input = `
    [2027-01-08 03:00:01,004] INFO in wires: Settled W-1
    [2027-01-08 03:00:01,004] INFO in other: Settled R-2
    `
  arguments = "--format '[%(asctime)s] %(levelname)s in %(module)s: %(message)s' app"
  files: Files = [("app/cards.py", card_source), ("app/wires.py", wire_source)]
  expect_report(arguments, files, input, `
    1 | [2027-01-08 03:00:01,004] INFO in wires: Settled W-1
        wires.py:4 in send
          template  "Settled {ref}"
          value     ref = "W-1"
        less likely: cards.py:4 in charge
    2 | [2027-01-08 03:00:01,004] INFO in other: Settled R-2
        2 equally good candidates:
        cards.py:4 in charge
          template  "Settled {ref}"
          value     ref = "R-2"
        wires.py:4 in send
          template  "Settled {ref}"
          value     ref = "R-2"
    `)
}

test "a JSON line's message is matched decoded" with scenarios {
  source = `
    import logging
    log = logging.getLogger("bank")
    def refuse(ref, reason):
        log.error("Refused %s: %s", ref, reason)
    `
  input = `
    {"level": "error", "msg": "Refused W-1: no payee \"Ren\u00e9\"", "extra": {"msg": "other"}}
    {"level": "info", "msg": "Refused W-2: no funds"}
    {"msg": "Refused W-3: timed out\nTraceback (most recent call last):"}
    {"level": "error", "msg": "Refused W-4: cut sh
    {"level": "error", "msg": 5}
    Refused W-6: no funds
    `
  arguments = "--json message=msg,levelname=level app"
  expect_report(arguments, app_of(source), input, `
    1 | {"level": "error", "msg": "Refused W-1: no payee \"Ren\u00e9\"", "extra": {"msg": "other"}}
        pay.py:4 in refuse
          template  "Refused {ref}: {reason}"
          value     ref = "W-1"
          value     reason = "no payee \"René\""
    2 | {"level": "info", "msg": "Refused W-2: no funds"}
        no match
    3 | {"msg": "Refused W-3: timed out\nTraceback (most recent call last):"}
        only the message's first line is matched
        pay.py:4 in refuse
          template  "Refused {ref}: {reason}"
          value     ref = "W-3"
          value     reason = "timed out"
    4 | {"level": "error", "msg": "Refused W-4: cut sh
        doesn't fit the format
        no match
    5 | {"level": "error", "msg": 5}
        doesn't fit the format
        no match
    6 | Refused W-6: no funds
        doesn't fit the format
        pay.py:4 in refuse
          template  "Refused {ref}: {reason}"
          value     ref = "W-6"
          value     reason = "no funds"
    `)
}

test "the later lines of a JSON message aren't missing" with scenarios {
  source = `
    import logging
    log = logging.getLogger("bank")
    def settle(n):
        log.info("Summary\nTotal: %d", n)
        log.info("Done")
    def main(verbose):
        log.info("Begin")
        settle(3)
        if verbose:
            log.info("Done")
    `
  input = `
    {"msg": "Begin"}
    {"msg": "Summary\nTotal: 3"}
    {"msg": "Done"}
    `
  expect_brief("--json message=msg app", app_of(source), input, `
    1 | pay.py:7 in main | {"msg": "Begin"}
    2 | pay.py:4 in settle | {"msg": "Summary\nTotal: 3"}
    3 | pay.py:5 in settle | {"msg": "Done"}
    `)
}
