import ./helpers { catalog_of }
import ./matching { guessed_matches }

const source = `
  log.info("Wire %s sent", ref)
  log.info("%s logged in", user)
  log.info("[%s] done", job)
  log.info("%s: balance low", account)
  log.info("  retrying")
  print("ERROR: disk", disk, "full")
  logging.getLogger("bank.wires").info("Ready")
  `

// Each statement that fits the line, as its line in the source and its values.
fn fits(line: Str) -> List<Text> {
  catalog = catalog_of(source)
  guessed_matches(catalog, line).map(found => {
    values = found.recovered.values.map(value => value.utf8_lossy()).join(",")
    "{found.site.statement.line}:{values}"
  })
}

// The values that one call gets from the line. There are none if it doesn't match.
fn values_of(call: Str, line: Str) -> List<Text> {
  catalog = catalog_of("{call}\nlogging.getLogger('bank.wires')")
  guessed_matches(catalog, line)
    .flat_map(found => found.recovered.values.map(value => value.utf8_lossy()))
}

const headers: List<Text> = [
  "",
  "INFO ",
  "INFO:bank.wires:",
  "INFO:root:",
  "2027-01-08 03:00:01,123 INFO bank.wires ",
  "2027-01-08 03:00:01,123 INFO MainThread wires ",
  "2027-01-08 03:00:01,123 - INFO - [bank.wires] - ",
  "2027-01-08 03:00:01,123 ",
  "2027-01-08 03:00:01,123 INFO     ",
  "2027-01-08 03:00:01,123 - wires - INFO - ",
  "2027-01-08 03:00:01,123 wires INFO ",
  "2027-01-08T03:00:01Z INFO bank.wires: ",
  "2027-01-08 03:00:01 UTC | INFO     | [MainThread] ",
  "[2027-01-08 03:00:01 +0000] [812] [info] ",
  "[2027-01-08 03:00:01,123: INFO/MainProcess] ",
  "Jan  8 03:00:01 pay-3 bank[812]: ",
  "1/8/2027 3:00:01 AM INFO ",
  "2027-01-08T03:00:01.123+00:00 ",
  "[08/Jan/2027:03:00:01 +0000] ",
  "INFO:root:2027-01-08 03:00:01,123:",
  "web_1  | INFO 2027-01-08 03:00:01,123 ",
]

test "the message is found after any usual header" {
  for header in headers {
    expect (header, fits(header + "Wire W1 sent")) == (header, ["1:W1"])
    expect (header, fits(header + "Ann Lee logged in")) == (header, ["2:Ann Lee"])
  }
}

test "syslog's prefix needn't have a process id" {
  expect fits("Jan  8 03:00:01 pay-3 bank: Wire W1 sent") == ["1:W1"]
}

test "each form of syslog's prefix may come before any other header" {
  time: Text = each("Jan  8 03:00:01", "Dec 18 23:00:01", "2027-01-08T03:00:01.123456+00:00")
  host: Text = each("pay", "pay-3", "pay3.bank.example", "10.0.0.3")
  program: Text = each("bank", "bank[812]", "bank.py", "python3.11", "wires")
  catalog = catalog_of(source)
  for header in headers.filter(each => not each.starts_with("Jan")) {
    line = "{time} {host} {program}: {header}Wire W1 sent"
    messages = guessed_matches(catalog, line).map(found => found.message.utf8_lossy())
    expect (line, messages) == (line, ["Wire W1 sent"])
  }
}

test "a logger's name may be a constant or a keyword argument" {
  making: Text = each(
    "NAME = 'payments'\nlog = getLogger(NAME)",
    "NAME = 'payments'\ndef make(): return getLogger(NAME)",
    "log = getLogger(name='payments')",
  )

  expect values_of("{making}\nlog.info('Wire %s', ref)", "03:00:01 INFO payments Wire W1") == ["W1"]
}

test "a message may begin with what looks like a field" {
  expect fits("[03:00:01] [INFO] [sweep] done") == ["3:sweep"]
  expect fits("03:00:01 INFO 10.0.0.1 (ann) logged in") == ["2:10.0.0.1 (ann)"]
  expect fits("03:00:01 INFO acct.7: balance low") == ["4:acct.7"]
  expect fits("03:00:01 INFO   retrying") == ["5:"]
  expect fits("ERROR: disk sda full") == ["6:sda"]
}

test "an indented message may begin with a value" {
  expect values_of(`log.info("  %d rows loaded", n)`, "03:00:01 INFO   5 rows loaded") == ["5"]
}

test "a message may begin with any marks, after any header" {
  marks: List<Text> = ["", " ", "\t", "-", ":", "|", "*"]
  lead = each(marks) + each(marks) + each(marks)
  catalog = catalog_of("logging.getLogger('bank.wires').info('{lead}%s logged in', user)")
  for header in headers {
    line = "{header}{lead}Ann logged in"
    messages = guessed_matches(catalog, line).map(found => found.message.utf8_lossy())
    expect (line, messages) == (line, ["{lead}Ann logged in"])
  }
}

test "a blank doesn't swallow the time, the level or the logger" {
  expect fits("INFO bank.wires: balance low").is_empty()
  expect fits("03:00:01 INFO logged in").is_empty()
  expect fits("[03:00:01] [INFO] done").is_empty()
  expect fits("03:00:01 INFO: balance low").is_empty()
}

test "a print may write the time itself" {
  expect values_of(`print(now(), "Batch began")`, "2027-01-08 03:00:01.5 Batch began")
    == ["2027-01-08 03:00:01.5"]
  expect values_of(`print(f"[{now}] {level} Sent")`, "[03:00:01] INFO Sent") == ["03:00:01", "INFO"]
}

test "a first value isn't lost to the header" {
  call = `logging.getLogger("api.v2").info("%s came in", what)`
  (header, value) = each(
    ("INFO:root:", "10.0.0.1:8080"),
    ("INFO:root:", "17:30"),
    ("INFO:api.v2:", "250"),
    ("03:00:01 INFO ", "root"),
  )

  expect values_of(call, "{header}{value} came in") == ["{value}"]
}

// Values that resemble a header's fields, or run into them.
const awkward_values: List<Text> = [
  "7",
  "250",
  "-3.50",
  "10.0.0.1:8080",
  "db1:5432",
  "[::1]:80",
  "2027-01-08",
  "May",
  "root",
  "wires",
  "[Errno 111] refused",
  "a.csv: row 3",
  "job[3] step 2",
  "Thread-1 of 4",
  "(a, b) c",
]

test "a statement is found whatever its first value, however the fields are joined" {
  between: Text = each(" ", ":", ": ", " - ", " | ", "|", "\t")
  logger: Text = each("root", "api.v2", "s3")
  time = "2027-01-08 03:00:01,123"
  catalog = catalog_of("logging.getLogger('{logger}').info('%s came in', what)")
  formats: List<List<Text>> = [
    [time],
    ["INFO"],
    [time, "INFO"],
    ["INFO", logger],
    [time, logger, "INFO"],
    [time, "INFO", logger],
  ]
  for fields in formats {
    for value in awkward_values {
      line = "{fields.join(between)}{between}{value} came in"
      found =
        guessed_matches(catalog, line).map(each => "{value} came in".bytes.ends_with(each.message))
      expect (line, found) == (line, [true])
    }
  }
}

test "a statement doesn't match just the end of another message" {
  expect fits("03:00:01 INFO No Wire W1 sent").is_empty()
  expect fits("2027-01-08 03:00:01,123 Not confirmed: Wire W1 sent").is_empty()
  expect fits("2027-01-08T03:00:01Z INFO Not confirmed: Wire W1 sent").is_empty()
  expect fits("Jan  8 03:00:01 pay bank: not confirmed: Wire W1 sent").is_empty()
  expect fits("03:00:01 Could not confirm: Wire W1 sent").is_empty()
}

test "a statement can't have written a line of another level" {
  expect fits("03:00:01 ERROR Wire W1 sent").is_empty()
}

test "each level's name chooses the calls of that level" {
  catalog = catalog_of("debug('m')\ninfo('m')\nwarning('m')\nerror('m')\ncritical('m')")
  lines = ["DEBUG", "INFO", "WARN", "WARNING", "ERROR", "CRITICAL", "FATAL"].map(name => "{name} m")
  expect lines.map(line => guessed_matches(catalog, line).map(found => found.site.statement.line))
    == [[1], [2], [3], [3], [4], [5], [5]]
}

test "no reading cuts a word, which would hide it from the index" (line: List<u8>) {
  check_readings(line)
}

table Piece | text: Str {
  time      | "03:00:01"
  level     | "INFO"
  logger    | "root"
  word      | "é"
  space     | " "
  padding   | "                                                                      "
  colon     | ":"
  dash      | "-"
  open      | "["
  close     | "]"
}

test "nor does one of a line that's made of a header's pieces" (pieces: List<Piece>) {
  check_readings(pieces.map(piece => piece.text).join(""))
}

fn check_readings(line: [u8]) {
  found = readings(line, Endings())
  expect found.any(reading => reading.start == 0)
  for reading in found {
    start = reading.start
    is_edge = start == 0 or start == line.size
    expect is_edge or not is_word_byte(line[start - 1]) or not is_word_byte(line[start])
  }
}
