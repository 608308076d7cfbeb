import ./helpers { chosen }
import ./layout { Layout }

test "no header is guessed in a message, or in a line that doesn't fit" {
  log: List<Text> = [`{"m": "INFO End"}`, "INFO End", "End"]
  expect chosen(`log.info("End")`, log, Layout.of(json: "message=m")) == [[], [], [1]]
}

test "only a print may fit the whole of a line that fits the format" {
  layout = Layout.of(format: "%(levelname)s: %(message)s")
  source = `
    print("ERROR: Low", x)
    log.error("ERROR: Low %s", x)
    log.log(level, "ERROR: Low %s", x)
    print(f"{level}: Low {x}")
    log.error("Low %s", x)
    `

  // The fourth would take the header for a value, so it ranks lower.
  expect chosen(source, ["ERROR: Low 5"], layout) == [[1, 5]]
  expect chosen(source, ["INFO: Low 5"], layout) == [[4]]
  expect chosen(`print(a, "in", b)`, [`{"m": "", "x": "a in b"}`], Layout.of(json: "message=m"))
    == [[]]
}

test "the index doesn't hide a message that runs into the fields beside it" {
  layout = Layout.of(format: "%(levelname)-8s%(message)s%(id)3d")
  expect chosen(`log.critical("Halted")`, ["CRITICALHalted123"], layout) == [[1]]
}

test "a print that fits both the message and the line is a candidate once" {
  layout = Layout.of(format: "%(levelname)s %(message)s")
  expect chosen(`print(job, "began")`, ["INFO Sweep began"], layout) == [[1]]
}
