import ./helpers { best_statements, chosen, file_of }
import ./layout { Layout }

// Wording and ties.

test "the statement with the most fixed wording wins" {
  source = """
    log.info("Payment %s", state)
    log.info("Payment %s was declined", id)
    """
  expect chosen(source, ["Payment 7 was declined", "Payment 7", "Other", ""]) == [[2], [1], [], []]
}

test "equally good candidates are all chosen" {
  source = """
    def wire(): log.info("Sent %s", id)
    def card(): log.info("Lost %s", id)
    def check(): log.info(f"Sent \{number}")
    """
  expect chosen(source, ["Sent 7"]) == [[1, 3]]
}

test "a statement doesn't tie with itself" {
  source = `
    text = "Summary"
    if late: text += "\nSome were late"
    print(text)
    `
  expect chosen(source, ["Summary"]) == [[3]]
}

table Row | format: Str    | written: Str {
  rule    | "=="           | "=="
  whole   | "Paid %(n)d"   | "Paid 5"
  decimal | "Paid %(n).2f" | "Paid 5.25"
  padded  | "Paid %(n)3d"  | "Paid   5"
  quoted  | "Paid %(n)r"   | "Paid 'x'"
}

type Form = List<Row> where 1 <= it.size <= 3

test "each line of each form of a call leads to it once" (first: Form, second: Form) {
  texts = [first, second].map(form => form.map(row => row.format).join(`\n`))
  source = "log.info('{texts[0]}' if x else '{texts[1]}', values)"
  for row in first + second { expect chosen(source, [row.written]) == [[1]] }
}

test "neighbors outweigh slightly better wording, but not much better" {
  source = `
    def a(): log.info("Begin"); log.info("Transfer failed: %s", why)
    def b(): log.info("Transfer failed: no %s", what)
    def c(): log.info("Transfer failed: the account is frozen")
    `
  expect chosen(source, ["Transfer failed: no funds"]) == [[2]]
  expect chosen(source, ["Begin", "Transfer failed: no funds"]) == [[1], [1]]
  expect chosen(source, ["Begin", "Transfer failed: the account is frozen"]) == [[1], [3]]
}

// A print that writes a header, or its level.

test "a print that would have had to write the header loses to a statement that wouldn't" {
  source = `
    print(job, "began")
    log.info("began")
    `
  expect chosen(source, ["03:00:01 INFO began"]) == [[2]]
}

test "a print that spells the level ranks as a logger's call would with the rest of its text" {
  name: Text = each("debug", "info", "warn", "warning", "error", "critical", "fatal")
  capitals = name.upper_ascii()
  headers = ["@ ", "@: ", "@:", "@ - ", "@|", "[@] ", "(@) "].map(
    form => form.replace("@", capitals)
  ) + ["[{name}] ", "( {capitals[..1]}{name[1..]} ) "]
  for header in headers {
    for (text, best) in [("Low %s", [1, 2][..]), ("%s", [1][..]), ("Low A%s", [2][..])] {
      source = "def a(): log.{name}('Low %s', x)\ndef b(): print('{header}{text}' % x)"
      expect (source, chosen(source, ["{header}Low A-1"])[0][..]) == (source, best)
    }
  }
}

test "only a level that begins a print's fixed text isn't wording" {
  (call, line, is_wording) = each(
    (`print("*** ERROR ***", x)`, "*** ERROR *** Low", false),
    (`print("  ", "ERROR", x, sep="-")`, "  -ERROR-Low", false),
    (`print(f"<{job}> ERROR: {x}")`, "<7> ERROR: Low", false),
    (`print("ERROR" + x)`, "ERROR Low", false),
    (`print("ERROR ERROR", x)`, "ERROR ERROR Low", true),
    (`print("A ERROR", x)`, "A ERROR Low", true),
    (`print("ERRORS:", x)`, "ERRORS: Low", true),
    (`print("Error:", x)`, "Error: Low", true),
    (`print("[error 5]", x)`, "[error 5] Low", true),
    (`print("[] error", x)`, "[] error Low", true),
    (`print("[error", x)`, "[error Low", true),
    (`log.error("ERROR: %s", x)`, "ERROR: Low", true),
    (`log.log(level, "ERROR: %s", x)`, "ERROR: Low", true),
  )

  expect chosen("{call}\nlog.log(level, '%sLow', x)", [line]) == [[if is_wording { 1 } else { 2 }]]
}

test "the level makes a print neither close nor out of reach, when neighbors choose" {
  source = `
    def a(): log.info("Check"); log.warning("Low %s", x)
    def b(): print("WARNING: Low A" + x)
    def c(): log.info("Tell"); print("WARNING:", x)
    `
  expect chosen(source, ["Check", "WARNING: Low A-1"]) == [[1], [1]]
  expect chosen(source, ["Tell", "WARNING: Low A-1"]) == [[3], [2]]
}

// The module and the function that a line names.

const wires = `
  log = logging.getLogger("bank")
  class Wire:
      def send(self): log.info("Begin"); log.info("Settled %s", ref)
  def retry(): log.info("Settled %s", ref)
  log.info("Settled %s", ref)
  `

const cards = `
  def send(): logging.getLogger("audit").info("Settled %s", ref)
  def charge(): log.info("Begin"); log.info("Settled %s", ref)
  def vague(): log.info("Set%s", rest)
  `

fn settlements() -> Catalog {
  Catalog([file_of("v1.2/wires.py", wires), file_of("cards/__init__.py", cards)])
}

fn by_fields() -> Layout { Layout.of(json: "message=m,name=n,module=mod,funcName=f") }

test "the logger, the module and then the function narrow the close candidates" {
  (fields, expected) = each(
    (`"mod": "wires"`, "<module> Wire.send retry"),
    (`"mod": "__init__"`, "charge send"),
    (`"mod": "cards"`, "<module> Wire.send charge retry send"),
    (`"f": "send"`, "Wire.send send"),
    (`"f": "<module>"`, "<module>"),
    (`"f": "vague"`, "<module> Wire.send charge retry send"),
    (`"mod": "wires", "f": "send"`, "Wire.send"),
    (`"mod": "wires", "f": "charge"`, "<module> Wire.send retry"),
    (`"mod": "other", "f": "charge"`, "charge"),
    (`"n": "audit", "mod": "wires"`, "charge send"),
  )

  best = best_statements(settlements(), [`{"m": "Settled 7", ` + fields + "}"], by_fields())[0]
  expect best.map(each => copy each.function).sorted().join(" ") == expected
}

test "a function that's named outweighs neighbors, and guides them" {
  (settled, expected) =
    each((`{"m": "Settled 7", "f": "retry"}`, "retry"), (`{"m": "Settled 7"}`, "charge"))

  best = best_statements(settlements(), [`{"m": "Begin", "f": "charge"}`, settled], by_fields())[1]
  expect best.map(each => each.function) == [expected]
}
