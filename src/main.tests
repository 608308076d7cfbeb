// These tests run the real main on a simulated machine, with the real Python.
import server/scenarios { CommandResult, main_host, run_command }

const wires = `
  def send(ref, amount):
      log.info("Wire %s for %d", ref, amount)
      log.error("Failed: %s", reason)
      for check in checks:
          if not check.passes():
              log.warning("Held")
  `

const cards = `
  def charge():
      log.error(f"Failed: {error}")
      log.info("Wire %s", anything)
  `

// Each is a path and its text.
type Files = List<(Text, Text)>

// An application of several files, beside some that aren't searched, and a log of it.
const bank: Files = [
  ("app/wires.py", wires),
  ("app/cards/charge.py", cards),
  ("app/.venv/other.py", cards),
  ("app/env/site-packages/other.py", cards),
  ("app/notes.txt", cards),
  ("app/logs.py", `log = logging.getLogger("payments")`),
  ("excerpt.log", "Wire W1 for 50\r\nSomething else"),
]

// Two functions that end with the same message.
const payments = `
  import logging
  log = logging.getLogger("bank")
  def card(ref):
      log.info("Charging card %s", ref)
      log.info("Settled %s", ref)
  def wire(ref):
      log.info("Sending wire %s", ref)
      log.info("Settled %s", ref)
  `

// An application whose one file is pay.py.
fn app_of(source: Str) -> Files { [("app/pay.py", source)] }

fn with_files(files: Files, scene: fn()) {
  contents = files.map(file => (file.0[..], file.1.bytes))
  scenarios.run(main, autostart: false, files: contents, scene: scene)
}

// Expects one run to succeed, and to print exactly this. It adds the last line break to the input,
// and to the report.
fn expect_report(arguments: Str, files: Files, input: [u8], report: Str) {
  with_files(files, () => {
    expect run_command(arguments, input: concat([input, "\n"]))
      == CommandResult { stdout: report + "\n" }
  })
}

fn expect_brief(arguments: Str, files: Files, input: Str, rows: Str) {
  expect_report("--brief {arguments}", files, input, rows)
}

test "a line is shown with its statement and its values" with scenarios {
  input = ""  // The log is in a file.
  expect_report("app excerpt.log", bank, input, `
    1 | Wire W1 for 50
        wires.py:2 in send
          template  "Wire {ref} for {amount}"
          value     ref = "W1"
          value     amount = "50"
        less likely: cards/charge.py:3 in charge
    2 | Something else
        no match
    `)
}

test "the conditions around a statement are shown" with scenarios {
  input = "Held"
  expect_report("app", bank, input, `
    1 | Held
        wires.py:6 in send
          template  "Held"
          when      for check in checks
          when      if not check.passes()
    `)
}

test "equally good candidates are all shown" with scenarios {
  input = "Failed: late"
  expect_report("app", bank, input, `
    1 | Failed: late
        2 equally good candidates:
        cards/charge.py:2 in charge
          template  "Failed: {error}"
          value     error = "late"
        wires.py:3 in send
          template  "Failed: {reason}"
          value     reason = "late"
    `)
}

test "a neighboring line chooses, and is named" with scenarios {
  input = "Failed: late\nHeld"
  expect_report("app", bank, input, `
    1 | Failed: late
        wires.py:3 in send
          template  "Failed: {reason}"
          value     reason = "late"
          order     fits with line 2 of the log
        less likely: cards/charge.py:2 in charge
    2 | Held
        wires.py:6 in send
          template  "Held"
          when      for check in checks
          when      if not check.passes()
    `)
}

test "a header can name a package, or a logger that another module made" with scenarios {
  with_files(bank, () => {
    for name in ["payments", "cards"] {
      output = run_command("app", input: "03:00:01 WARNING {name} Held").stdout
      expect output.contains("wires.py:6 in send")
    }

    expect run_command("app", input: "03:00:01 WARNING not Held").stdout.contains("no match")
  })
}

test "a match that may mislead has a caution" with scenarios {
  source = `print(a, "in", b)`
  input = "x in y in z"
  expect_report("vague.py", [("vague.py", source)], input, `
    1 | x in y in z
        vague.py:1 in <module>
          template  "{a} in {b}"
          value     a = "x"
          value     b = "y in z"
          caution   the template has so few fixed words that it may fit by chance
          caution   the message can be split into values in more than one way
    `)
}

const value_first: Files = [("first.py", `log.error("%s while sending", error)`)]

test "a value that depends on the guess at the header has a caution" with scenarios {
  input = "ERROR [Errno 111] Refused while sending"
  expect_report("first.py", value_first, input, `
    1 | ERROR [Errno 111] Refused while sending
        first.py:1 in <module>
          template  "{error} while sending"
          value     error = "Refused"
          caution   the message may begin elsewhere in the line, which would change its values
    `)
}

test "a value after a plain header has no caution" with scenarios {
  with_files(value_first, () => {
    log = ["", "ERROR:root:", "03:00:01 ERROR    ", "03:00:01 - root - ERROR - "].map(
      header => "{header}Not found while sending\n"
    )
    output = run_command("first.py", input: log.join("")).stdout
    expect output.count(`error = "Not found"`) == log.size and not output.contains("caution")
  })
}

// Each of these can be the end of a header, or the start of a value.
table Field | text: Str {
  number    | "812 "
  bracket   | "[Errno 111] "
  dotted    | "a.csv: "
  marked    | "Ledger - "
  indexed   | "job[3] "
  thread    | "Thread-1 "
}

type Fields = List<Field> where it.size <= 3

test "a value is what was logged, or has a caution" (has_zone: Bool, extra: Fields, start: Fields)
    with scenarios {
  opening = if has_zone { "03:00:01 UTC " } else { "03:00:01 ERROR " }
  header = opening + extra.map(field => field.text).join("")
  value = start.map(field => field.text).join("") + "Refused"
  with_files(value_first, () => {
    output = run_command("first.py", input: "{header}{value} while sending").stdout
    expect output.contains("error = \"{value}\"") or output.contains("may begin elsewhere")
  })
}

test "a number's blank takes no words" with scenarios {
  source = `
    import logging
    log = logging.getLogger("bank")
    def charge(what, amount):
        log.info("Charged %s %.2f", what, amount)
    `
  input = `
    INFO Charged annual fee 25.00
    INFO Charged Ann a fee
    INFO Charged host 10.0.0.1
    `
  expect_report("app", app_of(source), input, `
    1 | INFO Charged annual fee 25.00
        pay.py:4 in charge
          template  "Charged {what} {amount}"
          value     what = "annual fee"
          value     amount = "25.00"
    2 | INFO Charged Ann a fee
        no match
    3 | INFO Charged host 10.0.0.1
        no match
    `)
}

test "a date isn't an integer" with scenarios {
  source = `
    import logging
    log = logging.getLogger("bank")
    def by_number(number):
        log.info("Closed batch %d", number)
    def by_day(day):
        log.info("Closed batch %s", day)
    def rerun(day, run):
        log.info("Reran %s-%d", day, run)
    `
  input = `
    INFO Closed batch 2027-01-08
    INFO Closed batch -7
    INFO Reran 2027-01-08-3
    `
  expect_report("app", app_of(source), input, `
    1 | INFO Closed batch 2027-01-08
        pay.py:6 in by_day
          template  "Closed batch {day}"
          value     day = "2027-01-08"
    2 | INFO Closed batch -7
        2 equally good candidates:
        pay.py:4 in by_number
          template  "Closed batch {number}"
          value     number = "-7"
        pay.py:6 in by_day
          template  "Closed batch {day}"
          value     day = "-7"
    3 | INFO Reran 2027-01-08-3
        pay.py:8 in rerun
          template  "Reran {day}-{run}"
          value     day = "2027-01-08"
          value     run = "3"
    `)
}

test "a number fits with its padding and its flags" with scenarios {
  source = `
    import logging
    log = logging.getLogger("bank")
    def rate(x):
        log.info("Rate is <%+12.2E>", x)
    def rows(n):
        log.info("Rows are <%-5d>", n)
    def fee(x):
        log.info("Fee is <%#.0f>", x)
    def limit(x):
        log.info("Limit is <%06f>", x)
    `
  input = `
    INFO Rate is <   +1.25E-03>
    INFO Rate is <        +NAN>
    INFO Rows are <-42  >
    INFO Fee is <3.>
    INFO Limit is <-00inf>
    `
  expect_report("app", app_of(source), input, `
    1 | INFO Rate is <   +1.25E-03>
        pay.py:4 in rate
          template  "Rate is <{x}>"
          value     x = "   +1.25E-03"
    2 | INFO Rate is <        +NAN>
        pay.py:4 in rate
          template  "Rate is <{x}>"
          value     x = "        +NAN"
    3 | INFO Rows are <-42  >
        pay.py:6 in rows
          template  "Rows are <{n}>"
          value     n = "-42  "
    4 | INFO Fee is <3.>
        pay.py:8 in fee
          template  "Fee is <{x}>"
          value     x = "3."
    5 | INFO Limit is <-00inf>
        pay.py:10 in limit
          template  "Limit is <{x}>"
          value     x = "-00inf"
    `)
}

test "a print doesn't win by spelling the level" with scenarios {
  source = `
    import logging
    log = logging.getLogger("bank")
    def check(account):
        log.warning("Low %s", account)
    def tell(error):
        print("WARNING:", error)
    `
  input = `
    2027-01-08 03:00:01 WARNING: Low A-1
    WARNING: no such file
    `
  expect_report("app", app_of(source), input, `
    1 | 2027-01-08 03:00:01 WARNING: Low A-1
        pay.py:4 in check
          template  "Low {account}"
          value     account = "A-1"
        less likely: pay.py:6 in tell
    2 | WARNING: no such file
        pay.py:6 in tell
          template  "WARNING: {error}"
          value     error = "no such file"
    `)
}

test "a print that spells the level ties with the logger's call" with scenarios {
  source = `
    import logging
    log = logging.getLogger("bank")
    def post():
        log.error("Ledger is locked")
    def tell():
        print("[ERROR] Ledger is locked")
    `
  input = `
    [ERROR] Ledger is locked
    `
  expect_report("app", app_of(source), input, `
    1 | [ERROR] Ledger is locked
        2 equally good candidates:
        pay.py:4 in post
          template  "Ledger is locked"
        pay.py:6 in tell
          template  "[ERROR] Ledger is locked"
    `)
}

test "a constant is found beside a comprehension that reuses its name" with scenarios {
  source = `
    import logging
    log = logging.getLogger("bank")
    msg = "Batch closed with %d rows"
    def close(rows):
        kept = [msg for msg in rows]
        log.info(msg, len(kept))
    `
  input = `
    INFO Batch closed with 3 rows
    `
  expect_report("app", app_of(source), input, `
    1 | INFO Batch closed with 3 rows
        pay.py:6 in close
          template  "Batch closed with {len(kept)} rows"
          value     len(kept) = "3"
    `)
}

test "a blank whose expression has braces isn't shown as fixed text" with scenarios {
  source = `log.info("Held %s", {acct}); log.info("Held {acct}")`
  input = "Held \{7}\nHeld \{acct}"
  expect_report("braces.py", [("braces.py", source)], input, `
    1 | Held {7}
        braces.py:1 in <module>
          template  "Held {value 1}"
          value     {acct} = "{7}"
    2 | Held {acct}
        braces.py:1 in <module>
          template  "Held {{acct}}"
    `)
}

test "a log's bytes can't control the terminal or end a value's quotes" with scenarios {
  input = concat([`Failed: "é\`, [0x1b, 0xff, 0x0d], "."])
  expect_report("app/wires.py -", bank, input, `
    1 | Failed: "é\\x1b\xff\x0d.
        app/wires.py:3 in send
          template  "Failed: {reason}"
          value     reason = "\"é\\\x1b\xff\x0d."
    `)
}

test "a file that can't be parsed is reported, and the rest are searched" with scenarios {
  files: Files = [("mixed/good.py", `log.info("Fine")`), ("mixed/old.py", "x = (\n")]
  with_files(files, () => {
    expect run_command("mixed", input: "Fine") == CommandResult {
      exit_code: 1,
      stdout: "1 | Fine\n    good.py:1 in <module>\n      template  \"Fine\"\n",
      stderr: "logsource: skipped old.py: line 1: '(' was never closed\n",
    }
  })
}

test "a folder whose entries can't be looked up is refused" with scenarios {
  with_files(bank, () => {
    main_host().edit_disk(disk => disk.denied = ["app/cards"])
    expect run_command("app", input: "Held")
      == CommandResult { exit_code: 2, stderr: "logsource: \"app\": access is denied\n" }
  })
}

test "the best three that lost are named, and the rest are counted" with scenarios {
  source = List.filled_by(6, n => "info('{"abcdef"[..n + 1]}%s', x)\n").join("")
  input = "abcdefg"
  expect_report("alike.py", [("alike.py", source)], input, `
    1 | abcdefg
        alike.py:6 in <module>
          template  "abcdef{x}"
          value     x = "g"
        less likely: alike.py:5 in <module>
        less likely: alike.py:4 in <module>
        less likely: alike.py:3 in <module>
        less likely: 2 more
    `)
}

test "only LF and CR LF end a line, and a byte-order mark is dropped" with scenarios {
  with_files(bank, () => {
    rows = ["1 | a\\x0db\\x0cc", "2 | ", "3 | ", "4 | d"]
    expect run_command("app", input: "\u{feff}a\rb\u{c}c\r\n\r\n\nd")
      == CommandResult { stdout: rows.map(row => "{row}\n    no match\n").join("") }
  })
}

test "missing input is refused" with scenarios {
  with_files(bank + [("empty/notes.txt", "")], () => {
    missing = CommandResult { exit_code: 2, stderr: "logsource: \"x\": no such file or folder\n" }
    expect run_command("x") == missing and run_command("app x") == missing
    expect run_command("empty") == CommandResult {
      exit_code: 2,
      stderr: "logsource: found no Python that it could read in empty\n",
    }

    expect run_command("app") == CommandResult {}
  })
}

table Line | text: Str {
  matched  | "Wire W1 for 50"
  tied     | "Failed: late"
  stray    | "1 | Something else"
  indented | "    no match"
  blank    | ""
  object   | `{"m": "Failed: \u001b\r2 | x\n3 | y", "id": 7}`
}

table Given | options: Str {
  nothing   | ""
  format    | "--format '%(id)s %(message)s' --group id"
  json      | "--json message=m --group id"
}

test "every line is printed once, in order" (lines: List<Line>, given: Given) with scenarios {
  with_files(bank, () => {
    output =
      run_command("{given.options} app", input: lines.map(line => "{line.text}\n").join("")).stdout
    var expected = List<Text>()
    for at, line in lines { expected.push("{at + 1} | {line.text}") }
    expect output.lines().filter(line => not line.starts_with(" ")).map(line => copy line)
      == expected
  })
}

test "every line has one brief row, in order" (lines: List<Line>, given: Given) with scenarios {
  with_files(bank, () => {
    input = lines.map(line => "{line.text}\n").join("")
    full = run_command("{given.options} app", input: input)
    brief = run_command("--brief {given.options} app", input: input)
    expect brief.exit_code == full.exit_code and brief.stderr == full.stderr

    rows = brief.stdout.lines()
    expect rows.size == lines.size
    for at, line in lines {
      expect rows[at].starts_with("{at + 1} | ") and rows[at].ends_with(" | {line.text}")
    }
  })
}

test "a JSON line's message is matched decoded" with scenarios {
  source = `
    import logging
    log = logging.getLogger("bank")
    def refuse(ref, reason):
        log.error("Refused %s: %s", ref, reason)
    `
  input = `
    {"level": "error", "msg": "Refused W-1: no payee \"Ren\u00e9\"", "extra": {"msg": "other"}}
    {"level": "info", "msg": "Refused W-2: no funds"}
    {"msg": "Refused W-3: timed out\nTraceback (most recent call last):"}
    {"level": "error", "msg": "Refused W-4: cut sh
    {"level": "error", "msg": 5}
    Refused W-6: no funds
    `
  arguments = "--json message=msg,levelname=level app"
  expect_report(arguments, app_of(source), input, `
    1 | {"level": "error", "msg": "Refused W-1: no payee \"Ren\u00e9\"", "extra": {"msg": "other"}}
        pay.py:4 in refuse
          template  "Refused {ref}: {reason}"
          value     ref = "W-1"
          value     reason = "no payee \"René\""
    2 | {"level": "info", "msg": "Refused W-2: no funds"}
        no match
    3 | {"msg": "Refused W-3: timed out\nTraceback (most recent call last):"}
        only the message's first line is matched
        pay.py:4 in refuse
          template  "Refused {ref}: {reason}"
          value     ref = "W-3"
          value     reason = "timed out"
    4 | {"level": "error", "msg": "Refused W-4: cut sh
        doesn't fit the format
        no match
    5 | {"level": "error", "msg": 5}
        doesn't fit the format
        no match
    6 | Refused W-6: no funds
        doesn't fit the format
        pay.py:4 in refuse
          template  "Refused {ref}: {reason}"
          value     ref = "W-6"
          value     reason = "no funds"
    `)
}

fn expect_refusal(options: Str, reason: Str) {
  expect run_command("{options} app excerpt.log")
    == CommandResult { exit_code: 2, stderr: "logsource: {reason}\n" }
}

test "a wrong --json is refused" with scenarios {
  with_files(bank, () => {
    expect_refusal("--json levelname=level", "--json needs message=KEY")
    expect_refusal("--json message", "--json needs a key, as in message=KEY")
    expect_refusal("--json message=a,name=", "--json needs a key, as in name=KEY")
    expect_refusal("--json message=a,message=a", "--json has message twice")
    expect_refusal(
      "--json message=a,level=b",
      `--json has "level", which isn't one of message, levelname, name, module, funcName`,
    )
  })
}

test "a line is read by the format that's given" with scenarios {
  input = `
    INFO req-7 A-1 is settled [eu]
    ERROR req-7 A-1 is settled [eu]
    A-2 is settled
    `
  arguments = "--format '%(levelname)s %(request)s %(message)s [%(region)s]' app"
  expect_report(arguments, app_of(`log.info("%s is settled", acct)`), input, `
    1 | INFO req-7 A-1 is settled [eu]
        pay.py:1 in <module>
          template  "{acct} is settled"
          value     acct = "A-1"
    2 | ERROR req-7 A-1 is settled [eu]
        no match
    3 | A-2 is settled
        doesn't fit the format
        pay.py:1 in <module>
          template  "{acct} is settled"
          value     acct = "A-2"
    `)
}

test "a wrong --format is refused" with scenarios {
  with_files(bank, () => {
    expect_refusal("--format '%(message)s' --json message=m", "--format can't be used with --json")
    for format in [
      "", "%%(message)s", "%(message)d", "%(message)s%(message)s", "%(message)s%(message)d",
    ] {
      expect_refusal("--format '{format}'", "--format needs exactly one %(message)s")
    }

    for bad in [
      "%", "%s", "%(a", "%(a)", "%()s", "%(a)r", "%(a)*s", "%(a)5-s", "%(a)é",
      "%(a)99999999999999999999s",
    ] {
      expect_refusal(
        "--format '-%(message)s {bad}'",
        "--format needs %% or a field such as %(name)s, %(name)d or %(name)f at \"{bad}\"",
      )
    }
  })
}

test "a request's id is kept out of the values, and the level counts" with scenarios {
  source = `
    import logging
    log = logging.getLogger("bank")
    def settle(acct):
        log.info("%s is now settled", acct)
    `
  input = `
    2027-01-08 03:00:01,004 INFO     req-8f3a A-1 is now settled
    2027-01-08 03:00:01,004 info     req-8f3b [EU] 17:30 batch is now settled
    2027-01-08 03:00:01,004 ERROR    req-8f3c A-2 is now settled
    2027-01-08 03:00:01,004 NOTICE   req-8f3d A-3 is now settled
    `
  arguments = "--format '%(asctime)s %(levelname)-8s %(request)s %(message)s' app"
  expect_report(arguments, app_of(source), input, `
    1 | 2027-01-08 03:00:01,004 INFO     req-8f3a A-1 is now settled
        pay.py:4 in settle
          template  "{acct} is now settled"
          value     acct = "A-1"
    2 | 2027-01-08 03:00:01,004 info     req-8f3b [EU] 17:30 batch is now settled
        pay.py:4 in settle
          template  "{acct} is now settled"
          value     acct = "[EU] 17:30 batch"
    3 | 2027-01-08 03:00:01,004 ERROR    req-8f3c A-2 is now settled
        no match
    4 | 2027-01-08 03:00:01,004 NOTICE   req-8f3d A-3 is now settled
        pay.py:4 in settle
          template  "{acct} is now settled"
          value     acct = "A-3"
    `)
}

test "a time follows --datefmt, and a field may follow the message" with scenarios {
  source = `
    import logging
    log = logging.getLogger("bank")
    def refuse(ref, reason):
        log.error("Refused %s: %s", ref, reason)
    def start(day):
        print("Starting the batch for", day)
    `
  input = `
    Starting the batch for Friday
    08/Jan/2027 03:00:01.004 ERROR Refused W-1: no funds [req=8f3a]
    Traceback (most recent call last):
    08/Jan/2027 03:00:02.120 ERROR Refused W-2: repeats [req=8f3a] [req=8f3b]
    `
  arguments = "--format '%(asctime)s.%(msecs)03d %(levelname)s %(message)s [req=%(request)s]' --datefmt '%d/%b/%Y %H:%M:%S' app"
  expect_report(arguments, app_of(source), input, `
    1 | Starting the batch for Friday
        doesn't fit the format
        pay.py:6 in start
          template  "Starting the batch for {day}"
          value     day = "Friday"
    2 | 08/Jan/2027 03:00:01.004 ERROR Refused W-1: no funds [req=8f3a]
        pay.py:4 in refuse
          template  "Refused {ref}: {reason}"
          value     ref = "W-1"
          value     reason = "no funds"
    3 | Traceback (most recent call last):
        doesn't fit the format
        no match
    4 | 08/Jan/2027 03:00:02.120 ERROR Refused W-2: repeats [req=8f3a] [req=8f3b]
        pay.py:4 in refuse
          template  "Refused {ref}: {reason}"
          value     ref = "W-2"
          value     reason = "repeats [req=8f3a]"
    `)
}

test "a format's module chooses between statements" with scenarios {
  card_source = `
    import logging
    log = logging.getLogger("bank")
    def charge(ref):
        log.info("Settled %s", ref)
    `
  wire_source = `
    import logging
    log = logging.getLogger("bank")
    def send(ref):
        log.info("Settled %s", ref)
    `
  input = `
    [2027-01-08 03:00:01,004] INFO in wires: Settled W-1
    [2027-01-08 03:00:01,004] INFO in other: Settled R-2
    `
  arguments = "--format '[%(asctime)s] %(levelname)s in %(module)s: %(message)s' app"
  files: Files = [("app/cards.py", card_source), ("app/wires.py", wire_source)]
  expect_report(arguments, files, input, `
    1 | [2027-01-08 03:00:01,004] INFO in wires: Settled W-1
        wires.py:4 in send
          template  "Settled {ref}"
          value     ref = "W-1"
        less likely: cards.py:4 in charge
    2 | [2027-01-08 03:00:01,004] INFO in other: Settled R-2
        2 equally good candidates:
        cards.py:4 in charge
          template  "Settled {ref}"
          value     ref = "R-2"
        wires.py:4 in send
          template  "Settled {ref}"
          value     ref = "R-2"
    `)
}

test "a wrong --datefmt is refused" with scenarios {
  with_files(bank, () => {
    expect_refusal("--datefmt %H", "--datefmt needs --format")
    expect_refusal("--datefmt %H --json message=m", "--datefmt needs --format")
    for bad in ["%S.%f", "%H%", "%-d", "%%%"] {
      expect_refusal(
        "--format '%(message)s' --datefmt {bad}",
        "--datefmt has a % that isn't one of %Y %y %m %d %H %M %S %a %b %z %Z %%",
      )
    }
  })
}

test "each thread's lines are its own neighbors" with scenarios {
  input = `
    INFO Thread-1 (worker) Charging card C-1
    INFO Thread-2 (worker) Sending wire W-2
    INFO Thread-1 (worker) Settled C-1
    INFO MainThread Settled R-3
    INFO Thread-2 (worker) Settled W-2
    `
  arguments = "--format '%(levelname)s %(threadName)s %(message)s' --group threadName app"
  expect_report(arguments, app_of(payments), input, `
    1 | INFO Thread-1 (worker) Charging card C-1
        pay.py:4 in card
          template  "Charging card {ref}"
          value     ref = "C-1"
    2 | INFO Thread-2 (worker) Sending wire W-2
        pay.py:7 in wire
          template  "Sending wire {ref}"
          value     ref = "W-2"
    3 | INFO Thread-1 (worker) Settled C-1
        pay.py:5 in card
          template  "Settled {ref}"
          value     ref = "C-1"
          order     fits with line 1 of the log
        less likely: pay.py:8 in wire
    4 | INFO MainThread Settled R-3
        2 equally good candidates:
        pay.py:5 in card
          template  "Settled {ref}"
          value     ref = "R-3"
        pay.py:8 in wire
          template  "Settled {ref}"
          value     ref = "R-3"
    5 | INFO Thread-2 (worker) Settled W-2
        pay.py:8 in wire
          template  "Settled {ref}"
          value     ref = "W-2"
          order     fits with line 2 of the log
        less likely: pay.py:5 in card
    `)
}

test "a print joins the group of the line above" with scenarios {
  source = payments.replace(`log.info("Charging card %s", ref)`, `print("Charging card", ref)`)
  input = `
    [   41] INFO Worker is up
    Charging card C-1
    [12345] INFO Sending wire W-2
    [   41] INFO Settled C-1
    `
  arguments = "--format '[%(process)5d] %(levelname)s %(message)s' --group process app"
  expect_report(arguments, app_of(source), input, `
    1 | [   41] INFO Worker is up
        no match
    2 | Charging card C-1
        doesn't fit the format
        pay.py:4 in card
          template  "Charging card {ref}"
          value     ref = "C-1"
    3 | [12345] INFO Sending wire W-2
        pay.py:7 in wire
          template  "Sending wire {ref}"
          value     ref = "W-2"
    4 | [   41] INFO Settled C-1
        pay.py:5 in card
          template  "Settled {ref}"
          value     ref = "C-1"
          order     fits with line 2 of the log
        less likely: pay.py:8 in wire
    `)
}

test "JSON lines are grouped by any key" with scenarios {
  input = `
    {"req": 7, "msg": "Charging card C-1"}
    {"msg": "Sending wire W-2"}
    {"req": "7", "msg": "Settled C-1"}
    {"req": 8, "msg": "Settled R-3"}
    {"req": null, "msg": "Settled W-2"}
    `
  arguments = "--json message=msg --group req app"
  expect_report(arguments, app_of(payments), input, `
    1 | {"req": 7, "msg": "Charging card C-1"}
        pay.py:4 in card
          template  "Charging card {ref}"
          value     ref = "C-1"
    2 | {"msg": "Sending wire W-2"}
        pay.py:7 in wire
          template  "Sending wire {ref}"
          value     ref = "W-2"
    3 | {"req": "7", "msg": "Settled C-1"}
        pay.py:5 in card
          template  "Settled {ref}"
          value     ref = "C-1"
          order     fits with line 1 of the log
        less likely: pay.py:8 in wire
    4 | {"req": 8, "msg": "Settled R-3"}
        2 equally good candidates:
        pay.py:5 in card
          template  "Settled {ref}"
          value     ref = "R-3"
        pay.py:8 in wire
          template  "Settled {ref}"
          value     ref = "R-3"
    5 | {"req": null, "msg": "Settled W-2"}
        pay.py:8 in wire
          template  "Settled {ref}"
          value     ref = "W-2"
          order     fits with line 2 of the log
        less likely: pay.py:5 in card
    `)
}

test "a wrong --group is refused" with scenarios {
  with_files(bank, () => {
    expect_refusal("--group request", "--group needs --format or --json")
    expect_refusal(
      "--format '%(levelname)s %(message)s' --group threadName",
      `--group names "threadName", which isn't a field of --format`,
    )
  })
}

test "there's a warning if a log has lines, but none has a group's value" with scenarios {
  with_files(bank, () => {
    arguments = "--json message=m --group id app"
    without = `{"m": "Held", "id": ""}` + "\n" + `{"id": 7}` + "\n"
    expect run_command(arguments, input: without) == CommandResult {
      stdout: run_command("--json message=m app", input: without).stdout,
      stderr: "logsource: no line has a value for --group id, so they all form one group\n",
    }

    expect run_command(arguments, input: without + `{"m": "", "id": 7}`).stderr == ""
    expect run_command(arguments) == CommandResult {}
  })
}

test "a brief report has one row for each line" with scenarios {
  input =
    "INFO Charging card C-1\nWARNING Connection pool is full\n\nINFO Sending wire W-2 | urgent"
  rows: List<Text> = [
    "1 | pay.py:4 in card | INFO Charging card C-1",
    "2 | no match | WARNING Connection pool is full",
    "3 | no match | ",
    "4 | pay.py:7 in wire | INFO Sending wire W-2 | urgent",
  ]
  expect_brief("app", app_of(payments), input, rows.join("\n"))
}

test "a brief row names only the statement that the neighbors chose" with scenarios {
  input = `
    2027-01-08 03:00:01,004 INFO bank: Sending wire W-2
    2027-01-08 03:00:02,120 INFO bank: Settled W-2
    `
  expect_brief("app", app_of(payments), input, `
    1 | pay.py:7 in wire | 2027-01-08 03:00:01,004 INFO bank: Sending wire W-2
    2 | pay.py:8 in wire | 2027-01-08 03:00:02,120 INFO bank: Settled W-2
    `)
}

test "a brief row marks a template that may fit by chance, and no other caution" with scenarios {
  ledger = `
    import logging
    log = logging.getLogger("bank")
    log.info("Ledger is open")
    class Ledger:
        def move(self, a, b):
            if a:
                log.info("Moved %s to %s", a, b)
            log.info("%s in %s", a, b)
    `
  input = `
    INFO Ledger is open
    INFO Moved A to B to C
    INFO Cache warmed in 3 s
    `
  expect_brief("app", [("app/books/ledger.py", ledger)], input, `
    1 | books/ledger.py:3 in <module> | INFO Ledger is open
    2 | books/ledger.py:7 in Ledger.move | INFO Moved A to B to C
    3 | books/ledger.py:8 in Ledger.move ? | INFO Cache warmed in 3 s
    `)
}

test "a brief report follows the format and the groups" with scenarios {
  source = payments + "\ndef stop():\n    print(\"Shutting down\")"
  input = `
    03:00:01 INFO Charging card C-1 [r1]
    03:00:01 INFO Sending wire W-2 [r2]
    03:00:02 INFO Settled C-1 [r1]
    03:00:02 INFO Settled W-2 [r2]
    Traceback (most recent call last):
    Shutting down
    `
  arguments = "--format '%(asctime)s %(levelname)s %(message)s [%(request)s]' --datefmt %H:%M:%S --group request app"
  expect_brief(arguments, app_of(source), input, `
    1 | pay.py:4 in card | 03:00:01 INFO Charging card C-1 [r1]
    2 | pay.py:7 in wire | 03:00:01 INFO Sending wire W-2 [r2]
    3 | pay.py:5 in card | 03:00:02 INFO Settled C-1 [r1]
    4 | pay.py:8 in wire | 03:00:02 INFO Settled W-2 [r2]
    5 | no match | Traceback (most recent call last):
    6 | pay.py:10 in stop | Shutting down
    `)
}

test "a brief report has JSON lines as they were given" with scenarios {
  input = `
    {"level": "info", "msg": "Charging card C-1\nretrying"}
    {"level": "error", "msg": "Charging card C-2"}
    {"level": "info", "msg": 5}
    `
  expect_brief("--json message=msg,levelname=level app", app_of(payments), input, `
    1 | pay.py:4 in card | {"level": "info", "msg": "Charging card C-1\nretrying"}
    2 | no match | {"level": "error", "msg": "Charging card C-2"}
    3 | no match | {"level": "info", "msg": 5}
    `)
}

test "a brief report has the same escapes, complaints and exit code" with scenarios {
  files: Files = [("app/pay.py", payments), ("app/old.py", "def broken(:\n")]
  with_files(files, () => {
    input = "INFO Charging card C-1\u{1b}[0m\n"
    expect run_command("--brief app", input: input) == CommandResult {
      exit_code: 1,
      stdout: "1 | pay.py:4 in card | INFO Charging card C-1\\x1b[0m\n",
      stderr: run_command("app", input: input).stderr,
    }

    expect run_command("--brief app", input: input).stderr.contains("old.py")
  })
}

test "an empty log has no brief rows" with scenarios {
  with_files(bank, () => { expect run_command("--brief app") == CommandResult {} })
}

test "a brief row names all of the equally good candidates" with scenarios {
  row = "1 | pay.py:5 in card or pay.py:8 in wire | Settled R-3"
  expect_brief("app", app_of(payments), "Settled R-3", row)
}

test "each location in a tie is named once, and has its own mark" with scenarios {
  source = `
    log.info("%s ok", a)
    log.info("ok %s", a)
    log.info(f"ok {a}" if x else f"ok {b}")
    log.info(f"{a} ok" if x else f"ok {b}")
    log.info(f"ok {a}" if x else f"{b} ok")
    `
  origin = [
    "1 in <module> ?", "2 in <module>", "3 in <module>", "4 in <module> ?", "5 in <module> ?",
  ]
    .map(place => "pay.py:{place}")
    .join(" or ")
  expect_brief("app", app_of(source), "ok ok", "1 | {origin} | ok ok")
}

test "a logger that's spelled out is only named by its whole name" with scenarios {
  fees_py = `
    import logging
    log = logging.getLogger("audit")
    def waive(x):
        log.error("Refused %s", x)
    def close(x):
        log.info("Closed %s", x)
    `
  cards_py = `
    import logging
    log = logging.getLogger("cards.audit")
    def charge(x):
        log.error("Refused C-%d", x)
    def close(x):
        log.info("Closed %s", x)
    `
  files: Files = [("app/fees.py", fees_py), ("app/cards.py", cards_py)]
  input = `
    ERROR:audit:Refused C-1
    ERROR:cards.audit:Refused C-2
    INFO:audit:Closed A-1
    INFO:cards.audit:Closed A-2
    `
  expect_brief("app", files, input, `
    1 | fees.py:4 in waive | ERROR:audit:Refused C-1
    2 | cards.py:4 in charge | ERROR:cards.audit:Refused C-2
    3 | fees.py:6 in close | INFO:audit:Closed A-1
    4 | cards.py:6 in close | INFO:cards.audit:Closed A-2
    `)
}

test "a line names the __name__ logger whose path is most like it" with scenarios {
  db_py = `
    import logging
    log = logging.getLogger(__name__)
    def save(x):
        log.error("Refused %s", x)
    `
  files: Files = [("app/db.py", db_py), ("app/cards/db.py", db_py)]
  input = `
    ERROR db Refused 1
    ERROR cards.db Refused 2
    ERROR bank.db Refused 3
    ERROR bank.cards.db Refused 4
    `
  expect_brief("--format '%(levelname)s %(name)s %(message)s' app", files, input, `
    1 | db.py:4 in save | ERROR db Refused 1
    2 | cards/db.py:4 in save | ERROR cards.db Refused 2
    3 | db.py:4 in save | ERROR bank.db Refused 3
    4 | cards/db.py:4 in save | ERROR bank.cards.db Refused 4
    `)
}

test "__main__ names every __name__ logger alike" with scenarios {
  nightly_py = `
    import logging
    log = logging.getLogger(__name__)
    log.warning("Starting the run")
    `
  batch_py = `
    import logging
    log = logging.getLogger("batch")
    log.warning("Starting the run")
    `
  files: Files = [
    ("app/nightly.py", nightly_py),
    ("app/bank/__main__.py", nightly_py),
    ("app/bank/batch.py", batch_py),
  ]
  input = `
    WARNING:__main__:Starting the run
    WARNING:batch:Starting the run
    `
  expect_brief("app", files, input, `
    1 | bank/__main__.py:3 in <module> or nightly.py:3 in <module> | WARNING:__main__:Starting the run
    2 | bank/batch.py:3 in <module> | WARNING:batch:Starting the run
    `)

  records = `
    {"logger": "__main__", "module": "nightly", "msg": "Starting the run"}
    {"logger": "__main__", "module": "__main__", "msg": "Starting the run"}
    `
  expect_brief("--json message=msg,name=logger,module=module app", files, records, `
    1 | nightly.py:3 in <module> | {"logger": "__main__", "module": "nightly", "msg": "Starting the run"}
    2 | bank/__main__.py:3 in <module> | {"logger": "__main__", "module": "__main__", "msg": "Starting the run"}
    `)
}

const lookups = `
  import logging
  log = logging.getLogger("bank")
  def card():
      log.info("Starting")
      log.debug("Card read")
      log.info("Done")
  def wire():
      log.info("Starting")
      log.info("Done")
  def find(key, table):
      log.debug("%s in %s", key, table)
  def e(table):
      try: table[1]
      except KeyError: log.exception("Lookup broke")
  `

test "a traceback's line doesn't make the log seem to show DEBUG" with scenarios {
  input = `
    INFO Starting
    INFO Done
    ERROR Lookup broke
    Traceback (most recent call last):
      File "pay.py", line 13, in e
    KeyError: 1
    `
  expect_brief("--format '%(levelname)s %(message)s' app", app_of(lookups), input, `
    1 | pay.py:4 in card or pay.py:8 in wire | INFO Starting
    2 | pay.py:6 in card or pay.py:9 in wire | INFO Done
    3 | pay.py:14 in e | ERROR Lookup broke
    4 | no match | Traceback (most recent call last):
    5 | pay.py:11 in find ? |   File "pay.py", line 13, in e
    6 | no match | KeyError: 1
    `)
}

test "a traceback's line doesn't count in a log that names no levels" with scenarios {
  input = `
    2027-01-08 03:00:01,004 Starting
    2027-01-08 03:00:01,004 Done
    2027-01-08 03:00:02,120 Lookup broke
    Traceback (most recent call last):
      File "pay.py", line 13, in e
    KeyError: 1
    `
  expect_brief("app", app_of(lookups), input, `
    1 | pay.py:4 in card or pay.py:8 in wire | 2027-01-08 03:00:01,004 Starting
    2 | pay.py:6 in card or pay.py:9 in wire | 2027-01-08 03:00:01,004 Done
    3 | pay.py:14 in e | 2027-01-08 03:00:02,120 Lookup broke
    4 | no match | Traceback (most recent call last):
    5 | pay.py:11 in find ? |   File "pay.py", line 13, in e
    6 | no match | KeyError: 1
    `)
}

test "the later lines of a JSON message aren't missing" with scenarios {
  source = `
    import logging
    log = logging.getLogger("bank")
    def settle(n):
        log.info("Summary\nTotal: %d", n)
        log.info("Done")
    def main(verbose):
        log.info("Begin")
        settle(3)
        if verbose:
            log.info("Done")
    `
  input = `
    {"msg": "Begin"}
    {"msg": "Summary\nTotal: 3"}
    {"msg": "Done"}
    `
  expect_brief("--json message=msg app", app_of(source), input, `
    1 | pay.py:7 in main | {"msg": "Begin"}
    2 | pay.py:4 in settle | {"msg": "Summary\nTotal: 3"}
    3 | pay.py:5 in settle | {"msg": "Done"}
    `)
}

test "a class's constant isn't put down to an unrelated class" with scenarios {
  source = `
    import logging
    log = logging.getLogger("bank")
    class Job:
        DONE = "Job finished"
    class Card(Job):
        DONE = "Card charged"
        def run(self):
            log.info("Starting")
            Wire().run()
            log.info(self.DONE)
    class Wire(Job):
        DONE = "Wire sent"
        def run(self):
            log.info(self.DONE)
    class Abroad:
        DONE = "Sent abroad"
    class Foreign(Abroad, Wire):
        pass
    `
  input = `
    INFO Starting
    INFO Wire sent
    INFO Card charged
    INFO Sent abroad
    `
  expect_brief("app", app_of(source), input, `
    1 | pay.py:8 in Card.run | INFO Starting
    2 | pay.py:14 in Wire.run | INFO Wire sent
    3 | pay.py:10 in Card.run | INFO Card charged
    4 | pay.py:14 in Wire.run | INFO Sent abroad
    `)
}
