import ./helpers { chosen }
import ./layout { Layout }

const twins = `
  def wire():
      log.info("Wire begins")
      log.error("Timed out")
      log.info("Wire ends")
  def card():
      log.info("Card begins")
      log.error("Timed out")
      log.info("Card ends")
  def other(): log.info("Tick")
  `

test "a line before or after chooses between functions" {
  expect chosen(twins, ["Card begins", "Timed out"]) == [[6], [7]]
  expect chosen(twins, ["Timed out", "Wire ends"]) == [[3], [4]]
  expect chosen(twins, ["Wire begins", "Timed out", "Card begins", "Timed out"])
    == [[2], [3], [6], [7]]
}

test "a neighbor on the wrong side chooses nothing" {
  expect chosen(twins, ["Wire ends", "Timed out", "Card begins"]) == [[4], [3, 7], [6]]
}

test "neighbors that disagree leave a tie" {
  expect chosen(twins, ["Wire begins", "Timed out", "Card ends"]) == [[2], [3, 7], [8]]
}

test "a neighbor that has been answered doesn't count again" {
  expect chosen(twins, ["Wire begins", "Timed out", "Timed out"]) == [[2], [3], [3, 7]]
}

test "a neighbor counts from twenty lines away, not counting those that match nothing" {
  var log: List<Text> = ["Wire begins"]
  log.grow_by(100, "  a line of a traceback")
  log.grow_by(19, "Tick")
  expect chosen(twins, log + ["Timed out"]).last() == [3]
  expect chosen(twins, log + ["Tick", "Timed out"]).last() == [3, 7]
}

test "order chooses between statements of one function" {
  source = `
    for batch in batches:
        log.info("Debit")
        log.info("Posted")
        log.info("Credit")
        log.info("Posted")
    `
  expect chosen(source, ["Posted", "Debit", "Posted", "Credit", "Posted"])
    == [[5], [2], [3], [4], [5]]
}

test "a line that needs a message to be missing counts only if no neighbor fits exactly" {
  source = `
    def a(): info("Begin"); info("Step"); info("Lost"); info("End")
    def b(): info("Begin"); info("Step")
    `
  expect chosen(source, ["Step", "End"])[0] == [1]
  expect chosen(source, ["Begin", "Step", "End"])[1] == [1, 2]
}

table Message | text: Str {
  begin       | "Begin"
  step        | "Step"
  end         | "End"
}

test "nothing can choose between two copies of a function" (
  body: List<Message>,
  log: List<Message>,
) {
  calls = body.map(message => "log.info('{message.text}'); ").join("")
  source = "def a(): {calls}pass\ndef b(): {calls}pass"
  for at, best in chosen(source, log.map(message => message.text)) {
    expect best.count(line => line == 1) == best.count(line => line == 2)
    expect best.is_empty() == not body.has(log[at])
  }
}

// Groups.

fn by_request() -> Layout {
  Layout.of(format: "%(request)s|%(message)s", group: "request")
}

test "the twenty neighbors are counted within the group" {
  var log: List<Text> = ["a|Wire begins"]
  log.grow_by(100, "b|Card begins")
  log.grow_by(19, "a|Tick")
  expect chosen(twins, log + ["a|Timed out"], by_request()).last() == [3]
  expect chosen(twins, log + ["a|Tick", "a|Timed out"], by_request()).last() == [3, 7]
}

test "a line that doesn't fit joins the line above, or at first those with no value" {
  log: List<Text> = ["Wire begins", "a|Other", "Other", "Card begins", "|Timed out", "a|Timed out"]
  expect chosen(twins, log, by_request()) == [[2], [], [], [6], [3], [7]]
}

table Request | id: Str {
  nameless    | ""
  first       | "1"
  second      | "2"
}

table Event   | text: Str {
  wire_begins | "Wire begins"
  wire_ends   | "Wire ends"
  card_begins | "Card begins"
  card_ends   | "Card ends"
  timed_out   | "Timed out"
  unmatched   | "Other"
}

// `printed` follows on a line that doesn't fit the format.
data Turn { request: Request, logged: Event, printed: Event? }

test "however groups are interleaved, each gets what it would alone" (turns: List<Turn>) {
  var log = List<Text>(), written = List<(Request, Event)>()
  for turn in turns {
    log.push("{turn.request.id}|{turn.logged.text}")
    written.push((turn.request, turn.logged))
    if turn.printed is some(event) {
      log.push(event.text)
      written.push((turn.request, event))
    }
  }

  together = chosen(twins, log, by_request())
  for request in Request.all {
    own = List.filled_by(log.size, at => at).filter(at => written[at].0 == request)
    expect own.map(at => copy together[at]) == chosen(twins, own.map(at => written[at].1.text))
  }
}

// JSON lines that hold a message's later lines.

// Each is spelled alike in Python and in JSON.
table Notice | text: Str          | first_line: Str {
  begin      | `Begin`            | "Begin"
  done       | `Done`             | "Done"
  summary    | `Summary\nTotal`   | "Summary"
  report     | `Report\r\nA\n\nB` | "Report"
  untitled   | `\nNotes\nThe end` | ""
}

// Each function has a line of the source, and logs its messages one after another.
fn source_of(functions: [List<Str>]) -> Text {
  bodies = functions.map(body => body.map(text => "info('{text}'); ").join(""))
  bodies.map(body => "def f(): {body}pass").join("\n")
}

fn json_log(messages: [Str]) -> List<Text> { messages.map(text => "\{\"m\": \"{text}\"}") }
fn by_json() -> Layout { Layout.of(json: "message=m") }

type Titled = Notice where it != :untitled

test "a JSON log is ranked as if each message were only its first line" (
  one: List<Titled>,
  other: List<Titled>,
  log: List<Titled>,
) {
  whole = [one, other, log].map(notices => notices.map(notice => notice.text))
  cut = [one, other, log].map(notices => notices.map(notice => notice.first_line))
  expect chosen(source_of(whole[..2]), json_log(whole[2]), by_json())
    == chosen(source_of(cut[..2]), json_log(cut[2]), by_json())
}

test "no function loses its own JSON lines to one whose messages are shorter" (body: List<Notice>) {
  whole = body.map(notice => notice.text)
  shorter = body.filter(notice => notice != :untitled).map(notice => notice.first_line)
  for at, best in chosen(source_of([whole, shorter]), json_log(whole), by_json()) {
    expect best.has(1) == (body[at] != :untitled)
  }
}

test "a message's later line isn't taken for the JSON line after it" {
  body: List<Str> = [`Summary\nTotal`, "Total"]
  expect chosen(source_of([body]), json_log(body), by_json()) == [[1], [1]]
}

test "later lines are still missed if no JSON line holds them" {
  summaries = source_of([[`Summary\nTotal`, "Done"], ["Summary", "Done"]])
  expect chosen(summaries, json_log(["Summary", "Done"]), by_json()) == [[2], [2]]

  notes = source_of([["Begin", `\nNotes`, "Done"], ["Begin", "Done"]])
  expect chosen(notes, json_log([`\nNotes`, "Begin", "Done", `\nNotes`]), by_json())
    == [[], [2], [2], []]
}

test "another group's message doesn't stand for one that's missing" {
  source = `
    def a(): info("Begin"); info("\nNotes"); info("Done")
    def b(): info("Begin"); info("Done")
    `
  log: List<Text> = [`{"m": "Begin"}`, `{"m": "\nNotes", "id": 7}`, `{"m": "Done"}`]
  expect chosen(source, log, Layout.of(json: "message=m", group: "id")) == [[2], [], [2]]
}

test "a message that's written a line at a time is followed so in a JSON log too" {
  source = `
    def a(): info("Begin\nnow"); print("Summary\nTotal")
    def b(): print("Total")
    `
  expect chosen(source, [`{"m": "Begin\nnow"}`, "Summary", "Total"], by_json()) == [[1], [1], [1]]
  expect chosen(source, [`{"m": "Summary\n"}`, `{"m": "Total\n"}`], by_json()) == [[1], [1]]
}
