// Which lines are neighbors, with --group.
import server/scenarios { CommandResult, run_command }
import ../main { app_of, bank, expect_brief, expect_report, payments, with_files }

test "each thread's lines are its own neighbors" with scenarios {
  input = `
    INFO Thread-1 (worker) Charging card C-1
    INFO Thread-2 (worker) Sending wire W-2
    INFO Thread-1 (worker) Settled C-1
    INFO MainThread Settled R-3
    INFO Thread-2 (worker) Settled W-2
    `
  arguments = "--format '%(levelname)s %(threadName)s %(message)s' --group threadName app"
  expect_report(arguments, app_of(payments), input, `
    1 | INFO Thread-1 (worker) Charging card C-1
        pay.py:4 in card
          template  "Charging card {ref}"
          value     ref = "C-1"
    2 | INFO Thread-2 (worker) Sending wire W-2
        pay.py:7 in wire
          template  "Sending wire {ref}"
          value     ref = "W-2"
    3 | INFO Thread-1 (worker) Settled C-1
        pay.py:5 in card
          template  "Settled {ref}"
          value     ref = "C-1"
          order     fits with line 1 of the log
        less likely: pay.py:8 in wire
    4 | INFO MainThread Settled R-3
        2 equally good candidates:
        pay.py:5 in card
          template  "Settled {ref}"
          value     ref = "R-3"
        pay.py:8 in wire
          template  "Settled {ref}"
          value     ref = "R-3"
    5 | INFO Thread-2 (worker) Settled W-2
        pay.py:8 in wire
          template  "Settled {ref}"
          value     ref = "W-2"
          order     fits with line 2 of the log
        less likely: pay.py:5 in card
    `)
}

test "a print joins the group of the line above" with scenarios {
  source = payments.replace(`log.info("Charging card %s", ref)`, `print("Charging card", ref)`)
  input = `
    [   41] INFO Worker is up
    Charging card C-1
    [12345] INFO Sending wire W-2
    [   41] INFO Settled C-1
    `
  arguments = "--format '[%(process)5d] %(levelname)s %(message)s' --group process app"
  expect_report(arguments, app_of(source), input, `
    1 | [   41] INFO Worker is up
        no match
    2 | Charging card C-1
        doesn't fit the format
        pay.py:4 in card
          template  "Charging card {ref}"
          value     ref = "C-1"
    3 | [12345] INFO Sending wire W-2
        pay.py:7 in wire
          template  "Sending wire {ref}"
          value     ref = "W-2"
    4 | [   41] INFO Settled C-1
        pay.py:5 in card
          template  "Settled {ref}"
          value     ref = "C-1"
          order     fits with line 2 of the log
        less likely: pay.py:8 in wire
    `)
}

test "JSON lines are grouped by any key" with scenarios {
  input = `
    {"req": 7, "msg": "Charging card C-1"}
    {"msg": "Sending wire W-2"}
    {"req": "7", "msg": "Settled C-1"}
    {"req": 8, "msg": "Settled R-3"}
    {"req": null, "msg": "Settled W-2"}
    `
  arguments = "--json message=msg --group req app"
  expect_report(arguments, app_of(payments), input, `
    1 | {"req": 7, "msg": "Charging card C-1"}
        pay.py:4 in card
          template  "Charging card {ref}"
          value     ref = "C-1"
    2 | {"msg": "Sending wire W-2"}
        pay.py:7 in wire
          template  "Sending wire {ref}"
          value     ref = "W-2"
    3 | {"req": "7", "msg": "Settled C-1"}
        pay.py:5 in card
          template  "Settled {ref}"
          value     ref = "C-1"
          order     fits with line 1 of the log
        less likely: pay.py:8 in wire
    4 | {"req": 8, "msg": "Settled R-3"}
        2 equally good candidates:
        pay.py:5 in card
          template  "Settled {ref}"
          value     ref = "R-3"
        pay.py:8 in wire
          template  "Settled {ref}"
          value     ref = "R-3"
    5 | {"req": null, "msg": "Settled W-2"}
        pay.py:8 in wire
          template  "Settled {ref}"
          value     ref = "W-2"
          order     fits with line 2 of the log
        less likely: pay.py:5 in card
    `)
}

test "a JSON message's later lines only count in its own group" with scenarios {
  source = `
    import logging
    log = logging.getLogger("bank")
    def card():
        log.info("Starting")
        log.info("\nNotes follow")
        log.info("Done")
    def wire():
        log.info("Starting")
        log.info("Done")
    `
  input = `
    {"id": 1, "msg": "Starting"}
    {"id": 2, "msg": "Starting"}
    {"id": 1, "msg": "\nNotes follow"}
    {"id": 2, "msg": "Done"}
    {"id": 1, "msg": "Done"}
    `
  expect_brief("--json message=msg --group id app", app_of(source), input, `
    1 | pay.py:4 in card or pay.py:8 in wire | {"id": 1, "msg": "Starting"}
    2 | pay.py:8 in wire | {"id": 2, "msg": "Starting"}
    3 | no match | {"id": 1, "msg": "\nNotes follow"}
    4 | pay.py:9 in wire | {"id": 2, "msg": "Done"}
    5 | pay.py:6 in card or pay.py:9 in wire | {"id": 1, "msg": "Done"}
    `)
}

test "there's a warning if a log has lines, but none has a group's value" with scenarios {
  with_files(bank, () => {
    arguments = "--json message=m --group id app"
    without = `{"m": "Held", "id": ""}` + "\n" + `{"id": 7}` + "\n"
    expect run_command(arguments, input: without) == CommandResult {
      stdout: run_command("--json message=m app", input: without).stdout,
      stderr: "logsource: no line has a value for --group id, so they all form one group\n",
    }

    expect run_command(arguments, input: without + `{"m": "", "id": 7}`).stderr == ""
    expect run_command(arguments) == CommandResult {}
  })
}

test "lines that have no group's value are still one another's neighbors" with scenarios {
  source = `
    import logging
    log = logging.getLogger("bank")
    def card():
        log.info("Starting")
        log.debug("Card read")
        log.info("Done")
    def wire():
        log.info("Starting")
        log.info("Done")
    def warm():
        log.debug("Cache is cold")
    `
  input = `
    {"level": "debug", "msg": "Cache is cold"}
    {"level": "info", "msg": "Starting"}
    {"level": "info", "msg": "Done"}
    `
  rows = `
    1 | pay.py:11 in warm | {"level": "debug", "msg": "Cache is cold"}
    2 | pay.py:8 in wire | {"level": "info", "msg": "Starting"}
    3 | pay.py:9 in wire | {"level": "info", "msg": "Done"}
    `
  with_files(app_of(source), () => {
    arguments = "--brief --json message=msg,levelname=level --group request app"
    expect run_command(arguments, input: input + "\n") == CommandResult {
      stdout: rows + "\n",
      stderr: "logsource: no line has a value for --group request, so they all form one group\n",
    }
  })
}
