// What the full report says about a line.
import server/scenarios { run_command }
import ../main { Files, app_of, bank, expect_report, with_files }

test "a line is shown with its statement and its values" with scenarios {
  input = ""  // The log is in a file.
  expect_report("app excerpt.log", bank, input, `
    1 | Wire W1 for 50
        wires.py:2 in send
          template  "Wire {ref} for {amount}"
          value     ref = "W1"
          value     amount = "50"
        less likely: cards/charge.py:3 in charge
    2 | Something else
        no match
    `)
}

test "the conditions around a statement are shown" with scenarios {
  input = "Held"
  expect_report("app", bank, input, `
    1 | Held
        wires.py:6 in send
          template  "Held"
          when      for check in checks
          when      if not check.passes()
    `)
}

test "each way of building a message is shown with its own conditions" with scenarios {
  source = `
    import logging
    log = logging.getLogger("bank")
    def post(rows, limit):
        for row in rows:
            try:
                if row.amount > limit:
                    log.warning(f"Held {row.id}")
                elif not row.payee:
                    log.warning("No payee for {}".format(row.id))
            except KeyError as error:
                text = "Lost " + str(error)
                log.error(text)
    `
  input = `
    WARNING Held R-1
    WARNING No payee for R-2
    ERROR Lost 'iban'
    `
  expect_report("app", app_of(source), input, `
    1 | WARNING Held R-1
        pay.py:7 in post
          template  "Held {row.id}"
          value     row.id = "R-1"
          when      for row in rows
          when      if row.amount > limit
    2 | WARNING No payee for R-2
        pay.py:9 in post
          template  "No payee for {row.id}"
          value     row.id = "R-2"
          when      for row in rows
          when      if not (row.amount > limit)
          when      if not row.payee
    3 | ERROR Lost 'iban'
        pay.py:12 in post
          template  "Lost {str(error)}"
          value     str(error) = "'iban'"
          when      for row in rows
          when      except KeyError as error
    `)
}

test "equally good candidates are all shown" with scenarios {
  input = "Failed: late"
  expect_report("app", bank, input, `
    1 | Failed: late
        2 equally good candidates:
        cards/charge.py:2 in charge
          template  "Failed: {error}"
          value     error = "late"
        wires.py:3 in send
          template  "Failed: {reason}"
          value     reason = "late"
    `)
}

test "a neighboring line chooses, and is named" with scenarios {
  input = "Failed: late\nHeld"
  expect_report("app", bank, input, `
    1 | Failed: late
        wires.py:3 in send
          template  "Failed: {reason}"
          value     reason = "late"
          order     fits with line 2 of the log
        less likely: cards/charge.py:2 in charge
    2 | Held
        wires.py:6 in send
          template  "Held"
          when      for check in checks
          when      if not check.passes()
    `)
}

test "the best three that lost are named, and the rest are counted" with scenarios {
  source = List.filled_by(6, n => "info('{"abcdef"[..n + 1]}%s', x)\n").join("")
  input = "abcdefg"
  expect_report("alike.py", [("alike.py", source)], input, `
    1 | abcdefg
        alike.py:6 in <module>
          template  "abcdef{x}"
          value     x = "g"
        less likely: alike.py:5 in <module>
        less likely: alike.py:4 in <module>
        less likely: alike.py:3 in <module>
        less likely: 2 more
    `)
}

test "a file that isn't searched neither wins nor is counted" with scenarios {
  source = `
    import logging
    log = logging.getLogger("bank")
    def f1(x):
        log.error("Wire %s", x)
    def f2(x):
        log.error("Wire was %s", x)
    def f3(x):
        log.error("Wire was refused %s", x)
    def f4(x):
        log.error("Wire was refused by %s", x)
    def f5(x):
        log.error("Wire was refused by the %s", x)
    def f6(x):
        log.error("Wire was refused by the bank %s", x)
    `
  exact = `log.error("Wire was refused by the bank today")`
  unsearched: Files = [
    ("app/.old/pay.py", exact),
    ("app/env/site-packages/lib.py", exact),
    ("app/notes.txt", exact),
  ]
  input = "Jan  8 03:00:01 pay-3 bank[812]: ERROR Wire was refused by the bank today"
  expect_report("app", app_of(source) + unsearched, input, `
    1 | Jan  8 03:00:01 pay-3 bank[812]: ERROR Wire was refused by the bank today
        pay.py:14 in f6
          template  "Wire was refused by the bank {x}"
          value     x = "today"
        less likely: pay.py:12 in f5
        less likely: pay.py:10 in f4
        less likely: pay.py:8 in f3
        less likely: 2 more
    `)
}

test "a blank whose expression has braces isn't shown as fixed text" with scenarios {
  source = `log.info("Held %s", {acct}); log.info("Held {acct}")`
  input = "Held \{7}\nHeld \{acct}"
  expect_report("braces.py", [("braces.py", source)], input, `
    1 | Held {7}
        braces.py:1 in <module>
          template  "Held {value 1}"
          value     {acct} = "{7}"
    2 | Held {acct}
        braces.py:1 in <module>
          template  "Held {{acct}}"
    `)
}

test "a log's bytes can't control the terminal or end a value's quotes" with scenarios {
  input = concat([`Failed: "é\`, [0x1b, 0xff, 0x0d], "."])
  expect_report("app/wires.py -", bank, input, `
    1 | Failed: "é\\x1b\xff\x0d.
        app/wires.py:3 in send
          template  "Failed: {reason}"
          value     reason = "\"é\\\x1b\xff\x0d."
    `)
}

test "a log file's quotes and control characters are escaped, beside fixed braces" with scenarios {
  source = `
    import logging
    log = logging.getLogger("bank")
    def hold(payee):
        log.info("Held {payee: %s}", payee)
    `
  log = "\u{feff}" + `INFO Held {payee: "Ann" \ Lee}` + "\r\nINFO Held\u{7}"
  input = ""  // The log is in a file.
  expect_report("pay.py pay.log", [("pay.py", source), ("pay.log", log)], input, `
    1 | INFO Held {payee: "Ann" \ Lee}
        pay.py:4 in hold
          template  "Held {{payee: {payee}}}"
          value     payee = "\"Ann\" \\ Lee"
    2 | INFO Held\x07
        no match
    `)
}

test "a match that may mislead has a caution" with scenarios {
  source = `print(a, "in", b)`
  input = "x in y in z"
  expect_report("vague.py", [("vague.py", source)], input, `
    1 | x in y in z
        vague.py:1 in <module>
          template  "{a} in {b}"
          value     a = "x"
          value     b = "y in z"
          caution   the template has so few fixed words that it may fit by chance
          caution   the message can be split into values in more than one way
    `)
}

const value_first: Files = [("first.py", `log.error("%s while sending", error)`)]

test "a value that depends on the guess at the header has a caution" with scenarios {
  input = "ERROR [Errno 111] Refused while sending"
  expect_report("first.py", value_first, input, `
    1 | ERROR [Errno 111] Refused while sending
        first.py:1 in <module>
          template  "{error} while sending"
          value     error = "Refused"
          caution   the message may begin elsewhere in the line, which would change its values
    `)
}

test "each line has only its own cautions" with scenarios {
  source = `
    import logging
    log = logging.getLogger("bank")
    def move(a, b):
        log.info("%s to %s", a, b)
    def send(error):
        log.error("%s while sending", error)
    `
  input = `
    INFO A-1 to A-2 to A-3
    ERROR [Errno 111] Refused while sending
    `
  expect_report("app", app_of(source), input, `
    1 | INFO A-1 to A-2 to A-3
        pay.py:4 in move
          template  "{a} to {b}"
          value     a = "A-1"
          value     b = "A-2 to A-3"
          caution   the template has so few fixed words that it may fit by chance
          caution   the message can be split into values in more than one way
    2 | ERROR [Errno 111] Refused while sending
        pay.py:6 in send
          template  "{error} while sending"
          value     error = "Refused"
          caution   the message may begin elsewhere in the line, which would change its values
    `)
}

test "a value after a plain header has no caution" with scenarios {
  with_files(value_first, () => {
    log = ["", "ERROR:root:", "03:00:01 ERROR    ", "03:00:01 - root - ERROR - "].map(
      header => "{header}Not found while sending\n"
    )
    output = run_command("first.py", input: log.join("")).stdout
    expect output.count(`error = "Not found"`) == log.size and not output.contains("caution")
  })
}

// Each of these can be the end of a header, or the start of a value.
table Field | text: Str {
  number    | "812 "
  bracket   | "[Errno 111] "
  dotted    | "a.csv: "
  marked    | "Ledger - "
  indexed   | "job[3] "
  thread    | "Thread-1 "
}

type Fields = List<Field> where it.size <= 3

test "a value is what was logged, or has a caution" (has_zone: Bool, extra: Fields, start: Fields)
    with scenarios {
  opening = if has_zone { "03:00:01 UTC " } else { "03:00:01 ERROR " }
  header = opening + extra.map(field => field.text).join("")
  value = start.map(field => field.text).join("") + "Refused"
  with_files(value_first, () => {
    output = run_command("first.py", input: "{header}{value} while sending").stdout
    expect output.contains("error = \"{value}\"") or output.contains("may begin elsewhere")
  })
}
