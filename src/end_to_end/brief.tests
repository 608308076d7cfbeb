// What --brief says about a line.
import server/scenarios { CommandResult, run_command }
import ../main { Files, app_of, bank, expect_brief, payments, with_files }

test "a brief report has one row for each line" with scenarios {
  input =
    "INFO Charging card C-1\nWARNING Connection pool is full\n\nINFO Sending wire W-2 | urgent"
  rows: List<Text> = [
    "1 | pay.py:4 in card | INFO Charging card C-1",
    "2 | no match | WARNING Connection pool is full",
    "3 | no match | ",
    "4 | pay.py:7 in wire | INFO Sending wire W-2 | urgent",
  ]
  expect_brief("app", app_of(payments), input, rows.join("\n"))
}

test "an empty log has no brief rows" with scenarios {
  with_files(bank, () => { expect run_command("--brief app") == CommandResult {} })
}

test "a brief row names only the statement that the neighbors chose" with scenarios {
  input = `
    2027-01-08 03:00:01,004 INFO bank: Sending wire W-2
    2027-01-08 03:00:02,120 INFO bank: Settled W-2
    `
  expect_brief("app", app_of(payments), input, `
    1 | pay.py:7 in wire | 2027-01-08 03:00:01,004 INFO bank: Sending wire W-2
    2 | pay.py:8 in wire | 2027-01-08 03:00:02,120 INFO bank: Settled W-2
    `)
}

test "a brief row names all of the equally good candidates" with scenarios {
  row = "1 | pay.py:5 in card or pay.py:8 in wire | Settled R-3"
  expect_brief("app", app_of(payments), "Settled R-3", row)
}

test "each location in a tie is named once, and has its own mark" with scenarios {
  source = `
    log.info("%s ok", a)
    log.info("ok %s", a)
    log.info(f"ok {a}" if x else f"ok {b}")
    log.info(f"{a} ok" if x else f"ok {b}")
    log.info(f"ok {a}" if x else f"{b} ok")
    `
  origin = [
    "1 in <module> ?", "2 in <module>", "3 in <module>", "4 in <module> ?", "5 in <module> ?",
  ]
    .map(place => "pay.py:{place}")
    .join(" or ")
  expect_brief("app", app_of(source), "ok ok", "1 | {origin} | ok ok")
}

test "a brief row marks a template that may fit by chance, and no other caution" with scenarios {
  ledger = `
    import logging
    log = logging.getLogger("bank")
    log.info("Ledger is open")
    class Ledger:
        def move(self, a, b):
            if a:
                log.info("Moved %s to %s", a, b)
            log.info("%s in %s", a, b)
    `
  input = `
    INFO Ledger is open
    INFO Moved A to B to C
    INFO Cache warmed in 3 s
    `
  expect_brief("app", [("app/books/ledger.py", ledger)], input, `
    1 | books/ledger.py:3 in <module> | INFO Ledger is open
    2 | books/ledger.py:7 in Ledger.move | INFO Moved A to B to C
    3 | books/ledger.py:8 in Ledger.move ? | INFO Cache warmed in 3 s
    `)
}

test "a brief report follows the format and the groups" with scenarios {
  source = payments + "\ndef stop():\n    print(\"Shutting down\")"
  input = `
    03:00:01 INFO Charging card C-1 [r1]
    03:00:01 INFO Sending wire W-2 [r2]
    03:00:02 INFO Settled C-1 [r1]
    03:00:02 INFO Settled W-2 [r2]
    Traceback (most recent call last):
    Shutting down
    `
  arguments = "--format '%(asctime)s %(levelname)s %(message)s [%(request)s]' --datefmt %H:%M:%S --group request app"
  expect_brief(arguments, app_of(source), input, `
    1 | pay.py:4 in card | 03:00:01 INFO Charging card C-1 [r1]
    2 | pay.py:7 in wire | 03:00:01 INFO Sending wire W-2 [r2]
    3 | pay.py:5 in card | 03:00:02 INFO Settled C-1 [r1]
    4 | pay.py:8 in wire | 03:00:02 INFO Settled W-2 [r2]
    5 | no match | Traceback (most recent call last):
    6 | pay.py:10 in stop | Shutting down
    `)
}

test "a brief report has JSON lines as they were given" with scenarios {
  input = `
    {"level": "info", "msg": "Charging card C-1\nretrying"}
    {"level": "error", "msg": "Charging card C-2"}
    {"level": "info", "msg": 5}
    `
  expect_brief("--json message=msg,levelname=level app", app_of(payments), input, `
    1 | pay.py:4 in card | {"level": "info", "msg": "Charging card C-1\nretrying"}
    2 | no match | {"level": "error", "msg": "Charging card C-2"}
    3 | no match | {"level": "info", "msg": 5}
    `)
}

test "a brief report has the same escapes, complaints and exit code" with scenarios {
  files: Files = [("app/pay.py", payments), ("app/old.py", "def broken(:\n")]
  with_files(files, () => {
    input = "INFO Charging card C-1\u{1b}[0m\n"
    expect run_command("--brief app", input: input) == CommandResult {
      exit_code: 1,
      stdout: "1 | pay.py:4 in card | INFO Charging card C-1\\x1b[0m\n",
      stderr: run_command("app", input: input).stderr,
    }

    expect run_command("--brief app", input: input).stderr.contains("old.py")
  })
}
