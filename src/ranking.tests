import ./catalog { SourceFile }
import ./helpers { best_statements, chosen, file_of }
import ./layout { Layout }

test "the statement with the most fixed wording wins" {
  source = """
    log.info("Payment %s", state)
    log.info("Payment %s was declined", id)
    """
  expect chosen(source, ["Payment 7 was declined", "Payment 7", "Other", ""]) == [[2], [1], [], []]
}

test "equally good candidates are all chosen" {
  source = """
    def wire(): log.info("Sent %s", id)
    def card(): log.info("Lost %s", id)
    def check(): log.info(f"Sent \{number}")
    """
  expect chosen(source, ["Sent 7"]) == [[1, 3]]
}

test "a print that would have had to write the header loses to a statement that wouldn't" {
  source = `
    print(job, "began")
    log.info("began")
    `
  expect chosen(source, ["03:00:01 INFO began"]) == [[2]]
}

test "a print that spells the level ranks as a logger's call would with the rest of its text" {
  name: Text = each("debug", "info", "warn", "warning", "error", "critical", "fatal")
  capitals = name.upper_ascii()
  headers = ["@ ", "@: ", "@:", "@ - ", "@|", "[@] ", "(@) "].map(
    form => form.replace("@", capitals)
  ) + ["[{name}] ", "( {capitals[..1]}{name[1..]} ) "]
  for header in headers {
    for (text, best) in [("Low %s", [1, 2][..]), ("%s", [1][..]), ("Low A%s", [2][..])] {
      source = "def a(): log.{name}('Low %s', x)\ndef b(): print('{header}{text}' % x)"
      expect (source, chosen(source, ["{header}Low A-1"])[0][..]) == (source, best)
    }
  }
}

test "only a level that begins a print's fixed text isn't wording" {
  (call, line, is_wording) = each(
    (`print("*** ERROR ***", x)`, "*** ERROR *** Low", false),
    (`print("  ", "ERROR", x, sep="-")`, "  -ERROR-Low", false),
    (`print(f"<{job}> ERROR: {x}")`, "<7> ERROR: Low", false),
    (`print("ERROR" + x)`, "ERROR Low", false),
    (`print("ERROR ERROR", x)`, "ERROR ERROR Low", true),
    (`print("A ERROR", x)`, "A ERROR Low", true),
    (`print("ERRORS:", x)`, "ERRORS: Low", true),
    (`print("Error:", x)`, "Error: Low", true),
    (`print("[error 5]", x)`, "[error 5] Low", true),
    (`print("[] error", x)`, "[] error Low", true),
    (`print("[error", x)`, "[error Low", true),
    (`log.error("ERROR: %s", x)`, "ERROR: Low", true),
    (`log.log(level, "ERROR: %s", x)`, "ERROR: Low", true),
  )

  expect chosen("{call}\nlog.log(level, '%sLow', x)", [line]) == [[if is_wording { 1 } else { 2 }]]
}

test "the level makes a print neither close nor out of reach, when neighbors choose" {
  source = `
    def a(): log.info("Check"); log.warning("Low %s", x)
    def b(): print("WARNING: Low A" + x)
    def c(): log.info("Tell"); print("WARNING:", x)
    `
  expect chosen(source, ["Check", "WARNING: Low A-1"]) == [[1], [1]]
  expect chosen(source, ["Tell", "WARNING: Low A-1"]) == [[3], [2]]
}

test "a statement doesn't tie with itself" {
  source = `
    text = "Summary"
    if late: text += "\nSome were late"
    print(text)
    `
  expect chosen(source, ["Summary"]) == [[3]]
}

table Row | format: Str    | written: Str {
  rule    | "=="           | "=="
  whole   | "Paid %(n)d"   | "Paid 5"
  decimal | "Paid %(n).2f" | "Paid 5.25"
  padded  | "Paid %(n)3d"  | "Paid   5"
  quoted  | "Paid %(n)r"   | "Paid 'x'"
}

type Form = List<Row> where 1 <= it.size <= 3

test "each line of each form of a call leads to it once" (first: Form, second: Form) {
  texts = [first, second].map(form => form.map(row => row.format).join(`\n`))
  source = "log.info('{texts[0]}' if x else '{texts[1]}', values)"
  for row in first + second { expect chosen(source, [row.written]) == [[1]] }
}

const twins = `
  def wire():
      log.info("Wire begins")
      log.error("Timed out")
      log.info("Wire ends")
  def card():
      log.info("Card begins")
      log.error("Timed out")
      log.info("Card ends")
  def other(): log.info("Tick")
  `

test "a line before or after chooses between functions" {
  expect chosen(twins, ["Card begins", "Timed out"]) == [[6], [7]]
  expect chosen(twins, ["Timed out", "Wire ends"]) == [[3], [4]]
  expect chosen(twins, ["Wire begins", "Timed out", "Card begins", "Timed out"])
    == [[2], [3], [6], [7]]
}

test "a neighbor on the wrong side chooses nothing" {
  expect chosen(twins, ["Wire ends", "Timed out", "Card begins"]) == [[4], [3, 7], [6]]
}

test "neighbors that disagree leave a tie" {
  expect chosen(twins, ["Wire begins", "Timed out", "Card ends"]) == [[2], [3, 7], [8]]
}

test "a neighbor that has been answered doesn't count again" {
  expect chosen(twins, ["Wire begins", "Timed out", "Timed out"]) == [[2], [3], [3, 7]]
}

test "a neighbor counts from twenty lines away, not counting those that match nothing" {
  var log: List<Text> = ["Wire begins"]
  log.grow_by(100, "  a line of a traceback")
  log.grow_by(19, "Tick")
  expect chosen(twins, log + ["Timed out"]).last() == [3]
  expect chosen(twins, log + ["Tick", "Timed out"]).last() == [3, 7]
}

test "order chooses between statements of one function" {
  source = `
    for batch in batches:
        log.info("Debit")
        log.info("Posted")
        log.info("Credit")
        log.info("Posted")
    `
  expect chosen(source, ["Posted", "Debit", "Posted", "Credit", "Posted"])
    == [[5], [2], [3], [4], [5]]
}

// `a` and `b` only differ by a debug message.
const quiet = `
  def a(): log.info("Begin"); log.debug("Detail"); log.info("End")
  def b(): log.info("Begin"); log.info("End")
  def c(): log.debug("Cache is cold")
  def d(): log.debug("%s in %s", key, table)
  def e(): log.error("Lookup broke")
  def f(): print("Working")
  `

test "a statement that's switched off isn't missed" {
  expect chosen(quiet, ["Begin", "End"]) == [[1, 2], [1, 2]]
  expect chosen(quiet, ["Cache is cold", "Begin", "End"]) == [[3], [2], [2]]
}

test "neighbors outweigh slightly better wording, but not much better" {
  source = `
    def a(): log.info("Begin"); log.info("Transfer failed: %s", why)
    def b(): log.info("Transfer failed: no %s", what)
    def c(): log.info("Transfer failed: the account is frozen")
    `
  expect chosen(source, ["Transfer failed: no funds"]) == [[2]]
  expect chosen(source, ["Begin", "Transfer failed: no funds"]) == [[1], [1]]
  expect chosen(source, ["Begin", "Transfer failed: the account is frozen"]) == [[1], [3]]
}

table Message | text: Str {
  begin       | "Begin"
  step        | "Step"
  end         | "End"
}

test "nothing can choose between two copies of a function" (
  body: List<Message>,
  log: List<Message>,
) {
  calls = body.map(message => "log.info('{message.text}'); ").join("")
  source = "def a(): {calls}pass\ndef b(): {calls}pass"
  for at, best in chosen(source, log.map(message => message.text)) {
    expect best.count(line => line == 1) == best.count(line => line == 2)
    expect best.is_empty() == not body.has(log[at])
  }
}

test "a logger that the header names outweighs neighbors" {
  source = `
    log = logging.getLogger(__name__)
    def a(): log.info("Begin"); log.info("End")
    def b(): logging.getLogger("audit").info("End")
    def c(): logging.info("End")
    `
  expect chosen(source, ["INFO:bank.app:Begin", "INFO:audit:End"]) == [[2], [3]]
  expect chosen(source, ["2027-01-08T03:00:01Z INFO audit: End"]) == [[3]]
  expect chosen(source, ["INFO:bank.app:End", "INFO:root:End", "INFO:other:End"])
    == [[2], [4], [2, 3, 4]]
}

test "a logger that isn't known may be the one that's named" {
  source = `
    def a(): logging.getLogger("audit").info("End")
    def b(log): log.info("End")
    `
  expect chosen(source, ["INFO:audit:End"]) == [[1, 2]]
}

test "a line that needs a message to be missing counts only if no neighbor fits exactly" {
  source = `
    def a(): info("Begin"); info("Step"); info("Lost"); info("End")
    def b(): info("Begin"); info("Step")
    `
  expect chosen(source, ["Step", "End"])[0] == [1]
  expect chosen(source, ["Begin", "Step", "End"])[1] == [1, 2]
}

test "a logger that a field names outweighs neighbors" {
  source = `
    def a(): logging.getLogger("bank").info("Begin"); logging.getLogger("bank").info("End")
    def b(): logging.getLogger("audit").info("End")
    def c(log): log.info("End")
    `
  layout = Layout.of(json: "message=m,name=n")
  expect chosen(source, [`{"m": "Begin"}`, `{"m": "End", "n": "audit"}`], layout) == [[1], [2, 3]]
  expect chosen(source, [`{"m": "End", "n": "other"}`], layout) == [[1, 2, 3]]
}

test "no header is guessed in a message, or in a line that doesn't fit" {
  log: List<Text> = [`{"m": "INFO End"}`, "INFO End", "End"]
  expect chosen(`log.info("End")`, log, Layout.of(json: "message=m")) == [[], [], [1]]
}

const wires = `
  log = logging.getLogger("bank")
  class Wire:
      def send(self): log.info("Begin"); log.info("Settled %s", ref)
  def retry(): log.info("Settled %s", ref)
  log.info("Settled %s", ref)
  `

const cards = `
  def send(): logging.getLogger("audit").info("Settled %s", ref)
  def charge(): log.info("Begin"); log.info("Settled %s", ref)
  def vague(): log.info("Set%s", rest)
  `

fn settlements() -> Catalog {
  Catalog([file_of("v1.2/wires.py", wires), file_of("cards/__init__.py", cards)])
}

fn by_fields() -> Layout { Layout.of(json: "message=m,name=n,module=mod,funcName=f") }

test "the logger, the module and then the function narrow the close candidates" {
  (fields, expected) = each(
    (`"mod": "wires"`, "<module> Wire.send retry"),
    (`"mod": "__init__"`, "charge send"),
    (`"mod": "cards"`, "<module> Wire.send charge retry send"),
    (`"f": "send"`, "Wire.send send"),
    (`"f": "<module>"`, "<module>"),
    (`"f": "vague"`, "<module> Wire.send charge retry send"),
    (`"mod": "wires", "f": "send"`, "Wire.send"),
    (`"mod": "wires", "f": "charge"`, "<module> Wire.send retry"),
    (`"mod": "other", "f": "charge"`, "charge"),
    (`"n": "audit", "mod": "wires"`, "charge send"),
  )

  best = best_statements(settlements(), [`{"m": "Settled 7", ` + fields + "}"], by_fields())[0]
  expect best.map(each => copy each.function).sorted().join(" ") == expected
}

test "a function that's named outweighs neighbors, and guides them" {
  (settled, expected) =
    each((`{"m": "Settled 7", "f": "retry"}`, "retry"), (`{"m": "Settled 7"}`, "charge"))

  best = best_statements(settlements(), [`{"m": "Begin", "f": "charge"}`, settled], by_fields())[1]
  expect best.map(each => each.function) == [expected]
}

test "only a print may fit the whole of a line that fits the format" {
  layout = Layout.of(format: "%(levelname)s: %(message)s")
  source = `
    print("ERROR: Low", x)
    log.error("ERROR: Low %s", x)
    log.log(level, "ERROR: Low %s", x)
    print(f"{level}: Low {x}")
    log.error("Low %s", x)
    `

  // The fourth would take the header for a value, so it ranks lower.
  expect chosen(source, ["ERROR: Low 5"], layout) == [[1, 5]]
  expect chosen(source, ["INFO: Low 5"], layout) == [[4]]
  expect chosen(`print(a, "in", b)`, [`{"m": "", "x": "a in b"}`], Layout.of(json: "message=m"))
    == [[]]
}

test "the index doesn't hide a message that runs into the fields beside it" {
  layout = Layout.of(format: "%(levelname)-8s%(message)s%(id)3d")
  expect chosen(`log.critical("Halted")`, ["CRITICALHalted123"], layout) == [[1]]
}

test "a print that fits both the message and the line is a candidate once" {
  layout = Layout.of(format: "%(levelname)s %(message)s")
  expect chosen(`print(job, "began")`, ["INFO Sweep began"], layout) == [[1]]
}

fn by_request() -> Layout {
  Layout.of(format: "%(request)s|%(message)s", group: "request")
}

test "the twenty neighbors are counted within the group" {
  var log: List<Text> = ["a|Wire begins"]
  log.grow_by(100, "b|Card begins")
  log.grow_by(19, "a|Tick")
  expect chosen(twins, log + ["a|Timed out"], by_request()).last() == [3]
  expect chosen(twins, log + ["a|Tick", "a|Timed out"], by_request()).last() == [3, 7]
}

test "a line that doesn't fit joins the line above, or at first those with no value" {
  log: List<Text> = ["Wire begins", "a|Other", "Other", "Card begins", "|Timed out", "a|Timed out"]
  expect chosen(twins, log, by_request()) == [[2], [], [], [6], [3], [7]]
}

test "the quietest level is the whole log's" {
  expect chosen(quiet, ["a|Cache is cold", "b|Begin", "b|End"], by_request()) == [[3], [2], [2]]
}

table Request | id: Str {
  nameless    | ""
  first       | "1"
  second      | "2"
}

table Event   | text: Str {
  wire_begins | "Wire begins"
  wire_ends   | "Wire ends"
  card_begins | "Card begins"
  card_ends   | "Card ends"
  timed_out   | "Timed out"
  unmatched   | "Other"
}

// `printed` follows on a line that doesn't fit the format.
data Turn { request: Request, logged: Event, printed: Event? }

test "however groups are interleaved, each gets what it would alone" (turns: List<Turn>) {
  var log = List<Text>(), written = List<(Request, Event)>()
  for turn in turns {
    log.push("{turn.request.id}|{turn.logged.text}")
    written.push((turn.request, turn.logged))
    if turn.printed is some(event) {
      log.push(event.text)
      written.push((turn.request, event))
    }
  }

  together = chosen(twins, log, by_request())
  for request in Request.all {
    own = List.filled_by(log.size, at => at).filter(at => written[at].0 == request)
    expect own.map(at => copy together[at]) == chosen(twins, own.map(at => written[at].1.text))
  }
}

table Name      | dotted: Str {
  db            | "db"
  cards_db      | "cards.db"
  wires_db      | "wires.db"
  bank_db       | "bank.db"
  bank_cards_db | "bank.cards.db"
  old_cards_db  | "old.cards.db"
  mydb          | "mydb"
  cards         | "cards"
  script        | "__main__"
  bank_main     | "bank.__main__"
}

// How a file gets its logger. With `__name__`, the Name is the path of the module or the package,
// and `top_package` is the folder itself, whose name isn't known.
type Source = spelled(Name) | module(Name) | package(Name) | top_package | imported

// The first two are close to each other, and the last is close to neither.
table Refusal | text: Str      | letters: Int {
  detailed    | "Refused C-%d" | 8
  plain       | "Refused %s"   | 7
  vague       | "Ref%s"        | 3
}

data Rival { source: Source, refusal: Refusal }
type Rivals = List<Rival> where 1 <= it.size <= 6

// The file's one call is on the line with this number.
fn Rival.file(self, line: Int) -> SourceFile {
  (name, logger): (Text, Text) = match @source {
    :spelled(own) => ("other.py", "getLogger('{own.dotted}')")
    :module(path) => ("{path.dotted.replace(".", "/")}.py", "getLogger(__name__)")
    :package(path) => ("{path.dotted.replace(".", "/")}/__init__.py", "getLogger(__name__)")
    :top_package => ("__init__.py", "getLogger(__name__)")
    :imported => ("other.py", "log")
  }

  file_of(name, "{"\n".repeat(line - 1)}{logger}.error('{@refusal.text}', x)")
}

fn Rival.path(self) -> Name? {
  if @source is :module(path) | :package(path) { path } else { none }
}

// How many parts two names share, if one is the end of the other, and else 0.
fn parts_shared(one: Name, other: Name) -> Int {
  (left, right) = (one.dotted.split('.').list(), other.dotted.split('.').list())
  size = min(left.size, right.size)
  if left.last_items(size) == right.last_items(size) { size } else { 0 }
}

// A plain model of whether a line names the logger of one of the close candidates.
fn is_named(rival: Rival, name: Name, close: [Rival]) -> Bool {
  // Any file can be run as a script.
  if name == :script and rival.source is :module(_) | :package(_) | :top_package { return true }

  path = rival.path() else return rival.source == :spelled(name)
  paths = close.filter_map(each => each.path())
  if paths.has(name) { return path == name }

  parts = parts_shared(path, name)
  parts > 0 and paths.all(other => parts_shared(other, name) <= parts)
}

test "a line goes to the close candidates whose logger it names" (rivals: Rivals) {
  // The last file only lets each name be recognized when the header is guessed.
  loggers = Name.all.map(name => "getLogger('{name.dotted}')").join("\n")
  catalog = Catalog(
    List.filled_by(rivals.size, at => rivals[at].file(at + 1)) + [file_of("logs.py", loggers)]
  )

  close =
    rivals.filter(own => rivals.all(other => 4 * own.refusal.letters >= 3 * other.refusal.letters))
  for name in Name.all {
    has_named = close.any(rival => is_named(rival, name, close))
    kept = close.filter(
      rival => not has_named
        or rival.source is :imported | :top_package
        or is_named(rival, name, close)
    )
    best = kept.filter(own => kept.all(other => own.refusal.letters >= other.refusal.letters))
    expected = List.filled_by(rivals.size, at => at + 1).filter(line => best.has(rivals[line - 1]))

    text: Text = "ERROR:{name.dotted}:Refused C-1"
    for (line, layout) in [
      (text, Layout.unknown),
      (text, Layout.of(format: "%(levelname)s:%(name)s:%(message)s")),
      ("\{\"n\": \"{name.dotted}\", \"m\": \"Refused C-1\"}", Layout.of(json: "message=m,name=n")),
    ] {
      found = best_statements(catalog, [line], layout)[0].map(statement => statement.line)
      expect (line, found) == (line, expected)
    }
  }
}

// Another line of the log, with the level that it may name, and what it matches in `quiet`.
table Aside | text: Str        | level: Str | has_leveled_call: Bool {
  debug     | "Cache is cold"  | "DEBUG"    | true
  by_chance | "line 13, in e"  | "DEBUG"    | true
  error     | "Lookup broke"   | "ERROR"    | true
  printed   | "Working"        | "DEBUG"    | false
  library   | "New connection" | "DEBUG"    | false
}

test "a debug message is only missed if the log surely shows DEBUG" (asides: List<(Aside, Bool)>) {
  has_level = each(false, true)
  named =
    asides.filter(((aside, is_named)) => is_named and aside.has_leveled_call).map(pair => pair.0)
  shows_debug = if has_level or not named.is_empty() {
    named.any(aside => aside.level == "DEBUG")
  } else {
    asides.any(((aside, _)) => aside == :debug)
  }

  level = if has_level { "INFO" } else { "" }
  var log: List<(Str, Str)> = [(level, "Begin"), (level, "End")]
  for (aside, is_named) in asides {
    log.push((if is_named { aside.level } else { "" }, aside.text))
  }

  texts = log.map(((name, text)) => copy "{name} {text}".trim())
  objects = log.map(((name, text)) => "\{\"l\": \"{name}\", \"m\": \"{text}\"}")
  for (lines, layout) in [
    (texts, Layout.unknown),
    (texts, Layout.of(format: "%(levelname)s %(message)s")),
    (objects, Layout.of(json: "message=m,levelname=l")),
  ] {
    best = chosen(quiet, lines, layout)
    expect best[..2].all(found => found == if shows_debug { [2][..] } else { [1, 2][..] })
  }
}

// Each is spelled alike in Python and in JSON.
table Notice | text: Str          | first_line: Str {
  begin      | `Begin`            | "Begin"
  done       | `Done`             | "Done"
  summary    | `Summary\nTotal`   | "Summary"
  report     | `Report\r\nA\n\nB` | "Report"
  untitled   | `\nNotes\nThe end` | ""
}

// Each function has a line of the source, and logs its messages one after another.
fn source_of(functions: [List<Str>]) -> Text {
  bodies = functions.map(body => body.map(text => "info('{text}'); ").join(""))
  bodies.map(body => "def f(): {body}pass").join("\n")
}

fn json_log(messages: [Str]) -> List<Text> { messages.map(text => "\{\"m\": \"{text}\"}") }
fn by_json() -> Layout { Layout.of(json: "message=m") }

type Titled = Notice where it != :untitled

test "a JSON log is ranked as if each message were only its first line" (
  one: List<Titled>,
  other: List<Titled>,
  log: List<Titled>,
) {
  whole = [one, other, log].map(notices => notices.map(notice => notice.text))
  cut = [one, other, log].map(notices => notices.map(notice => notice.first_line))
  expect chosen(source_of(whole[..2]), json_log(whole[2]), by_json())
    == chosen(source_of(cut[..2]), json_log(cut[2]), by_json())
}

test "no function loses its own JSON lines to one whose messages are shorter" (body: List<Notice>) {
  whole = body.map(notice => notice.text)
  shorter = body.filter(notice => notice != :untitled).map(notice => notice.first_line)
  for at, best in chosen(source_of([whole, shorter]), json_log(whole), by_json()) {
    expect best.has(1) == (body[at] != :untitled)
  }
}

test "a message's later line isn't taken for the JSON line after it" {
  body: List<Str> = [`Summary\nTotal`, "Total"]
  expect chosen(source_of([body]), json_log(body), by_json()) == [[1], [1]]
}

test "later lines are still missed if no JSON line holds them" {
  summaries = source_of([[`Summary\nTotal`, "Done"], ["Summary", "Done"]])
  expect chosen(summaries, json_log(["Summary", "Done"]), by_json()) == [[2], [2]]

  notes = source_of([["Begin", `\nNotes`, "Done"], ["Begin", "Done"]])
  expect chosen(notes, json_log([`\nNotes`, "Begin", "Done", `\nNotes`]), by_json())
    == [[], [2], [2], []]
}

test "another group's message doesn't stand for one that's missing" {
  source = `
    def a(): info("Begin"); info("\nNotes"); info("Done")
    def b(): info("Begin"); info("Done")
    `
  log: List<Text> = [`{"m": "Begin"}`, `{"m": "\nNotes", "id": 7}`, `{"m": "Done"}`]
  expect chosen(source, log, Layout.of(json: "message=m", group: "id")) == [[2], [], [2]]
}

test "a message that's written a line at a time is followed so in a JSON log too" {
  source = `
    def a(): info("Begin\nnow"); print("Summary\nTotal")
    def b(): print("Total")
    `
  expect chosen(source, [`{"m": "Begin\nnow"}`, "Summary", "Total"], by_json()) == [[1], [1], [1]]
  expect chosen(source, [`{"m": "Summary\n"}`, `{"m": "Total\n"}`], by_json()) == [[1], [1]]
}
