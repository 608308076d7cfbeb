// What the tests in end_to_end/ share. They run the real main on a simulated machine, with the real
// Python.
import server/scenarios { CommandResult, run_command }

const wires = `
  def send(ref, amount):
      log.info("Wire %s for %d", ref, amount)
      log.error("Failed: %s", reason)
      for check in checks:
          if not check.passes():
              log.warning("Held")
  `

const cards = `
  def charge():
      log.error(f"Failed: {error}")
      log.info("Wire %s", anything)
  `

// Each is a path and its text.
pub type Files = List<(Text, Text)>

// An application of several files, beside some that aren't searched, and a log of it.
pub const bank: Files = [
  ("app/wires.py", wires),
  ("app/cards/charge.py", cards),
  ("app/.venv/other.py", cards),
  ("app/env/site-packages/other.py", cards),
  ("app/notes.txt", cards),
  ("app/logs.py", `log = logging.getLogger("payments")`),
  ("excerpt.log", "Wire W1 for 50\r\nSomething else"),
]

// Two functions that end with the same message.
pub const payments = `
  import logging
  log = logging.getLogger("bank")
  def card(ref):
      log.info("Charging card %s", ref)
      log.info("Settled %s", ref)
  def wire(ref):
      log.info("Sending wire %s", ref)
      log.info("Settled %s", ref)
  `

// An application whose one file is pay.py.
pub fn app_of(source: Str) -> Files { [("app/pay.py", source)] }

pub fn with_files(files: Files, scene: fn()) {
  contents = files.map(file => (file.0[..], file.1.bytes))
  scenarios.run(main, autostart: false, files: contents, scene: scene)
}

// Expects one run to succeed, and to print exactly this. It adds the last line break to the input,
// and to the report.
pub fn expect_report(arguments: Str, files: Files, input: [u8], report: Str) {
  with_files(files, () => {
    expect run_command(arguments, input: concat([input, "\n"]))
      == CommandResult { stdout: report + "\n" }
  })
}

pub fn expect_brief(arguments: Str, files: Files, input: Str, rows: Str) {
  expect_report("--brief {arguments}", files, input, rows)
}
