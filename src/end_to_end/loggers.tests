// How the logger that a line names chooses between statements.
import server/scenarios { run_command }
import ../main { Files, bank, expect_brief, with_files }

test "a header can name a package, or a logger that another module made" with scenarios {
  with_files(bank, () => {
    for name in ["payments", "cards"] {
      output = run_command("app", input: "03:00:01 WARNING {name} Held").stdout
      expect output.contains("wires.py:6 in send")
    }

    expect run_command("app", input: "03:00:01 WARNING not Held").stdout.contains("no match")
  })
}

test "a logger that's spelled out is only named by its whole name" with scenarios {
  fees_py = `
    import logging
    log = logging.getLogger("audit")
    def waive(x):
        log.error("Refused %s", x)
    def close(x):
        log.info("Closed %s", x)
    `
  cards_py = `
    import logging
    log = logging.getLogger("cards.audit")
    def charge(x):
        log.error("Refused C-%d", x)
    def close(x):
        log.info("Closed %s", x)
    `
  files: Files = [("app/fees.py", fees_py), ("app/cards.py", cards_py)]
  input = `
    ERROR:audit:Refused C-1
    ERROR:cards.audit:Refused C-2
    INFO:audit:Closed A-1
    INFO:cards.audit:Closed A-2
    `
  expect_brief("app", files, input, `
    1 | fees.py:4 in waive | ERROR:audit:Refused C-1
    2 | cards.py:4 in charge | ERROR:cards.audit:Refused C-2
    3 | fees.py:6 in close | INFO:audit:Closed A-1
    4 | cards.py:6 in close | INFO:cards.audit:Closed A-2
    `)
}

test "a line names the __name__ logger whose path is most like it" with scenarios {
  db_py = `
    import logging
    log = logging.getLogger(__name__)
    def save(x):
        log.error("Refused %s", x)
    `
  files: Files = [("app/db.py", db_py), ("app/cards/db.py", db_py)]
  input = `
    ERROR db Refused 1
    ERROR cards.db Refused 2
    ERROR bank.db Refused 3
    ERROR bank.cards.db Refused 4
    `
  expect_brief("--format '%(levelname)s %(name)s %(message)s' app", files, input, `
    1 | db.py:4 in save | ERROR db Refused 1
    2 | cards/db.py:4 in save | ERROR cards.db Refused 2
    3 | db.py:4 in save | ERROR bank.db Refused 3
    4 | cards/db.py:4 in save | ERROR bank.cards.db Refused 4
    `)
}

test "a spelled logger and a __name__ logger that may have its name both stay close"
    with scenarios {
  fees_py = `
    import logging
    log = logging.getLogger("audit")
    def waive(x):
        log.error("Refused %s", x)
    `
  audit_py = `
    import logging
    log = logging.getLogger(__name__)
    def check(x):
        log.error("Refused %s", x)
    `
  wires_py = `
    import logging
    log = logging.getLogger("bank")
    def send(x):
        log.error("Refused %s", x)
    `
  util_py = `
    from logs import log
    def retry(x):
        log.error("Refused %s", x)
    `
  files: Files = [
    ("app/fees.py", fees_py),
    ("app/cards/audit.py", audit_py),
    ("app/wires.py", wires_py),
    ("app/util.py", util_py),
  ]
  input = `
    ERROR audit run Refused 1
    ERROR cards.audit run Refused 2
    ERROR audit waive Refused 3
    ERROR audit send Refused 4
    `
  arguments = "--format '%(levelname)s %(name)s %(funcName)s %(message)s' --group message app"
  expect_brief(arguments, files, input, `
    1 | cards/audit.py:4 in check or fees.py:4 in waive or util.py:3 in retry | ERROR audit run Refused 1
    2 | cards/audit.py:4 in check or util.py:3 in retry | ERROR cards.audit run Refused 2
    3 | fees.py:4 in waive | ERROR audit waive Refused 3
    4 | cards/audit.py:4 in check or fees.py:4 in waive or util.py:3 in retry | ERROR audit send Refused 4
    `)
}

test "__main__ names every __name__ logger alike" with scenarios {
  nightly_py = `
    import logging
    log = logging.getLogger(__name__)
    log.warning("Starting the run")
    `
  batch_py = `
    import logging
    log = logging.getLogger("batch")
    log.warning("Starting the run")
    `
  files: Files = [
    ("app/nightly.py", nightly_py),
    ("app/bank/__main__.py", nightly_py),
    ("app/bank/batch.py", batch_py),
  ]
  input = `
    WARNING:__main__:Starting the run
    WARNING:batch:Starting the run
    `
  expect_brief("app", files, input, `
    1 | bank/__main__.py:3 in <module> or nightly.py:3 in <module> | WARNING:__main__:Starting the run
    2 | bank/batch.py:3 in <module> | WARNING:batch:Starting the run
    `)

  records = `
    {"logger": "__main__", "module": "nightly", "msg": "Starting the run"}
    {"logger": "__main__", "module": "__main__", "msg": "Starting the run"}
    `
  expect_brief("--json message=msg,name=logger,module=module app", files, records, `
    1 | nightly.py:3 in <module> | {"logger": "__main__", "module": "nightly", "msg": "Starting the run"}
    2 | bank/__main__.py:3 in <module> | {"logger": "__main__", "module": "__main__", "msg": "Starting the run"}
    `)
}
