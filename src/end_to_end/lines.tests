// Every line of the log is printed once, in order.
import server/scenarios { CommandResult, run_command }
import ../main { bank, with_files }

test "only LF and CR LF end a line, and a byte-order mark is dropped" with scenarios {
  with_files(bank, () => {
    rows = ["1 | a\\x0db\\x0cc", "2 | ", "3 | ", "4 | d"]
    expect run_command("app", input: "\u{feff}a\rb\u{c}c\r\n\r\n\nd")
      == CommandResult { stdout: rows.map(row => "{row}\n    no match\n").join("") }
  })
}

table Line | text: Str {
  matched  | "Wire W1 for 50"
  tied     | "Failed: late"
  stray    | "1 | Something else"
  indented | "    no match"
  blank    | ""
  object   | `{"m": "Failed: \u001b\r2 | x\n3 | y", "id": 7}`
}

table Given | options: Str {
  nothing   | ""
  format    | "--format '%(id)s %(message)s' --group id"
  json      | "--json message=m --group id"
}

test "every line is printed once, in order" (lines: List<Line>, given: Given) with scenarios {
  with_files(bank, () => {
    output =
      run_command("{given.options} app", input: lines.map(line => "{line.text}\n").join("")).stdout
    var expected = List<Text>()
    for at, line in lines { expected.push("{at + 1} | {line.text}") }
    expect output.lines().filter(line => not line.starts_with(" ")).map(line => copy line)
      == expected
  })
}

test "every line has one brief row, in order" (lines: List<Line>, given: Given) with scenarios {
  with_files(bank, () => {
    input = lines.map(line => "{line.text}\n").join("")
    full = run_command("{given.options} app", input: input)
    brief = run_command("--brief {given.options} app", input: input)
    expect brief.exit_code == full.exit_code and brief.stderr == full.stderr

    rows = brief.stdout.lines()
    expect rows.size == lines.size
    for at, line in lines {
      expect rows[at].starts_with("{at + 1} | ") and rows[at].ends_with(" | {line.text}")
    }
  })
}
