// How a print's level, and the quietest level that a log shows, sway the ranking.
import server/scenarios
import ../main { app_of, expect_brief, expect_report }

test "a print doesn't win by spelling the level" with scenarios {
  source = `
    import logging
    log = logging.getLogger("bank")
    def check(account):
        log.warning("Low %s", account)
    def tell(error):
        print("WARNING:", error)
    `
  input = `
    2027-01-08 03:00:01 WARNING: Low A-1
    WARNING: no such file
    `
  expect_report("app", app_of(source), input, `
    1 | 2027-01-08 03:00:01 WARNING: Low A-1
        pay.py:4 in check
          template  "Low {account}"
          value     account = "A-1"
        less likely: pay.py:6 in tell
    2 | WARNING: no such file
        pay.py:6 in tell
          template  "WARNING: {error}"
          value     error = "no such file"
    `)
}

test "a print that spells the level ties with the logger's call" with scenarios {
  source = `
    import logging
    log = logging.getLogger("bank")
    def post():
        log.error("Ledger is locked")
    def tell():
        print("[ERROR] Ledger is locked")
    `
  input = `
    [ERROR] Ledger is locked
    `
  expect_report("app", app_of(source), input, `
    1 | [ERROR] Ledger is locked
        2 equally good candidates:
        pay.py:4 in post
          template  "Ledger is locked"
        pay.py:6 in tell
          template  "[ERROR] Ledger is locked"
    `)
}

const lookups = `
  import logging
  log = logging.getLogger("bank")
  def card():
      log.info("Starting")
      log.debug("Card read")
      log.info("Done")
  def wire():
      log.info("Starting")
      log.info("Done")
  def find(key, table):
      log.debug("%s in %s", key, table)
  def e(table):
      try: table[1]
      except KeyError: log.exception("Lookup broke")
  `

test "a traceback's line doesn't make the log seem to show DEBUG" with scenarios {
  input = `
    INFO Starting
    INFO Done
    ERROR Lookup broke
    Traceback (most recent call last):
      File "pay.py", line 13, in e
    KeyError: 1
    `
  expect_brief("--format '%(levelname)s %(message)s' app", app_of(lookups), input, `
    1 | pay.py:4 in card or pay.py:8 in wire | INFO Starting
    2 | pay.py:6 in card or pay.py:9 in wire | INFO Done
    3 | pay.py:14 in e | ERROR Lookup broke
    4 | no match | Traceback (most recent call last):
    5 | pay.py:11 in find ? |   File "pay.py", line 13, in e
    6 | no match | KeyError: 1
    `)
}

test "a traceback's line doesn't count in a log that names no levels" with scenarios {
  input = `
    2027-01-08 03:00:01,004 Starting
    2027-01-08 03:00:01,004 Done
    2027-01-08 03:00:02,120 Lookup broke
    Traceback (most recent call last):
      File "pay.py", line 13, in e
    KeyError: 1
    `
  expect_brief("app", app_of(lookups), input, `
    1 | pay.py:4 in card or pay.py:8 in wire | 2027-01-08 03:00:01,004 Starting
    2 | pay.py:6 in card or pay.py:9 in wire | 2027-01-08 03:00:01,004 Done
    3 | pay.py:14 in e | 2027-01-08 03:00:02,120 Lookup broke
    4 | no match | Traceback (most recent call last):
    5 | pay.py:11 in find ? |   File "pay.py", line 13, in e
    6 | no match | KeyError: 1
    `)
}
