import random
import ./number { Notation, State }

// The fields' values, with a bar between them.
fn values(text: Str, line: [u8], datefmt: Str = "") -> Text {
  format = Format.parse(text, datefmt)
  spans = format.split(line) else return "misfit"
  format.fields.map(each => format.value(each.name, line, spans).utf8_lossy()).join("|")
}

test "the format has to fit the whole line" {
  expect values("<%(message)s> 5%%", "<Paid> 5%") == "Paid"
  expect values("<%(message)s> 5%%", each(" <Paid> 5%", "<Paid> 5% ", "<Paid> 5%%", "")) == "misfit"
  expect values("%%(a)s %(message)s", "%(a)s ") == ""
}

test "from the left, the message takes as much as it can, and other fields as little" {
  expect values("%(a)s %(message)s %(b)s %(c.d)s", "1 2 3 4 5 6") == "1|2 3 4|5|6"
  expect values("%(a)s %(b)d %(message)s", "x y 3 4 z") == "x y|3|4 z"
}

test "a level is a known one in any case, or another word in capitals" {
  for word in ["INFO", "info", "Warn", "WARNing", "critical", "NOTICE", "E", "SECURITYAUDIT"] {
    expect values("%(levelname)s: %(message)s", "{word}: Paid") == "{word}|Paid"
  }

  for word in ["", "Notice", "infos", "A B", "40", "INFO "] {
    expect values("%(levelname)s: %(message)s", "{word}: Paid") == "misfit"
  }
}

test "a d or f field holds one number" {
  expect values("%(a)d %(b).1f %(c) d %(message)s", "-7 2.5  3 Paid") == "-7|2.5|3|Paid"
  expect values("%(a)d:%(message)s", each("2.5:", ":", "x:", " 7:", "1-2:")) == "misfit"
  expect values("%(a)6f:%(message)s", "000inf:") == "000inf|"
  expect values("%(a)6f:%(message)s", each("001inf:", "1.2.30:", "  1  2:")) == "misfit"
}

test "a width is counted in characters, and padding isn't part of the value" {
  format = "%(levelname)-8s %(name)5s %(n)-3d %(message)s"
  expect values(format, "info       a b 7     Paid") == "info|a b|7|  Paid"
  expect values(format, "CRITICAL ledgers 1234 Paid") == "CRITICAL|ledgers|1234|Paid"
  expect values(format, "INFO ledgers 1234 Paid") == "misfit"
  expect values("[%(a)3s] %(message)s", "[éé] Paid") == "misfit"
  expect values("%(message)s%(a)2s", "Paid€€") == "Paid|€€"
  expect values("%(a)2s%(message)s", concat([[0x80, 0xff], "Paid"])).ends_with("|Paid")
}

test "a message keeps the spaces that can't be padding" {
  expect values("%(message)-8s.", "  Paid  .") == "  Paid"
  expect values("%(message)8s.", "  Paid  .") == "Paid  "
  expect values("%(message)-7s.", "  Paid  .") == "  Paid  "
}

test "a default thread's name stays whole, if the line can fit in that way" {
  format = "%(threadName)s %(message)s"
  expect values(format, "Thread-12 (<lambda>) (a) Paid") == "Thread-12 (<lambda>)|(a) Paid"
  expect values(format, "Thread-1 (see above) Paid") == "Thread-1|(see above) Paid"
  expect values(format, "MainThread (a) Paid") == "MainThread|(a) Paid"
  expect values("%(threadName)-8s %(message)s", "Thread-1 (a) Paid") == "Thread-1 (a)|Paid"
  expect values("%(threadName)-14s %(message)s", "Thread-1 (a)   Paid") == "Thread-1 (a)|Paid"
  expect values("%(threadName)s (%(id)s) %(message)s", "Thread-1 (7) Paid (a) b")
    == "Thread-1|7|Paid (a) b"
}

test "a time has the default shape" {
  format = "%(asctime)s %(message)s"
  expect values(format, "2027-01-08 03:00:01,004 Paid") == "2027-01-08 03:00:01,004|Paid"
  for time in ["2027-01-08 03:00:01", "2027-01-08 3:00:01,004", "2027-01-08 03:00:01,0045", "a b"] {
    expect values(format, "{time} Paid") == "misfit"
  }
}

test "a time has the shape that --datefmt gives" {
  (datefmt, good, bad) = each(
    ("%y%m%d", "270108", "20270108"),
    ("%a %b %d", "Fri Jan 08", "Jan Fri 08"),
    ("%H:%M%z", "03:00-0500", "03:00-05"),
    ("%S %Z", "01 CEST", "01 "),
    ("%Z", "+03", "+3"),
    ("%Z%z", "+0545+0545", "UTC"),
    ("%Y年 %%d", "2027年 %d", "2027年 08"),
  )

  expect values("[%(asctime)s] %(message)s", "[{good}] Paid", datefmt) == "{good}|Paid"
  expect values("[%(asctime)s] %(message)s", "[{bad}] Paid", datefmt) == "misfit"
  expect values("%(asctime)12s%(message)s", good.pad_start(12) + "Paid", datefmt) == "{good}|Paid"
  expect values("%(asctime)-12s%(message)s", good.pad_end(12) + "Paid", datefmt) == "{good}|Paid"
}

// A slow model, which tries every way to split a line. Its times are just two digits.
data ModelField { name: Text, conversion: Text, width: Int, pads_right: Bool, after: Text }

fn ModelField.spelling(self) -> Text {
  flag = if @pads_right { "-" } else { "" }
  width = if @width > 0 { "{@width}" } else { "" }
  "%({@name}){flag}{width}{@conversion}{@after}"
}

fn ModelField.unpadded(self, text: Str) -> Text {
  var value = text
  while @width > 0 {
    value = (if @pads_right { value.strip_suffix(" ") } else { value.strip_prefix(" ") }) else break
  }

  value
}

fn ModelField.holds(self, text: Str) -> Bool {
  if text.char_count() < @width { return false }
  if @conversion != "s" {
    notation = Notation { is_float: @conversion == "f", is_padded: @width > 0 }
    var state = State.start
    for byte in text.bytes { state = notation.next(state, byte) }
    return state.is_complete
  }

  value = @unpadded(text)
  match @name {
    "levelname" => value.lower_ascii() is "warn" | "warning"
      or (value != "" and value.bytes.all(byte => byte is 'A'..='Z'))
    "asctime" => value.size == 2 and value.bytes.all(byte => byte.is_digit())
    else => true
  }
}

fn model_split(fields: [ModelField], line: Str) -> List<Text>? {
  first = fields.first() else return if line.is_empty() { some([]) } else { none }
  var texts = List.filled_by(line.size + 1, size => copy line.first_bytes(size))
  if first.name == "message" { texts.reverse() }
  if first.name == "threadName" {
    texts.sort_by(text => first.unpadded(text) != "Thread-1 (a)")
  }

  for text in texts {
    if not first.holds(text) { continue }
    rest = line[text.size..].strip_prefix(first.after) else continue
    if model_split(fields[1..], rest) is some(others) { return [text] + others }
  }

  none
}

const samples: List<(Text, Text, List<Text>)> = [
  ("a", "s", ["", "é", "a b", "7"]),
  ("levelname", "s", ["Warn", "WARNing", "AUDIT", "E"]),
  ("threadName", "s", ["Thread-1 (a)", "Thread-1"]),
  ("asctime", "s", ["03"]),
  ("n", "d", ["0", "-12", "00120"]),
  ("x", "f", ["1.25", "00inf", "11e+22"]),
]

const strays: List<Text> = ["", "", "", "", "", " ", "   ", ":", "0", "A", "é"]

fn pick(edit rng: random.Rng, texts: [Text]) -> Text { texts[rng.below(texts.size)] }

test "a line is split as the model splits it" {
  var rng = random.new(1), fitted = 0
  for _ in 0..5000 {
    var fields = List<ModelField>(), line = ""
    message_at = rng.below(3)
    for at in 0..3 {
      (name, conversion, texts) =
        samples[if at == message_at { 0 } else { rng.below(samples.size) }]
      after = pick(edit rng, ["", " ", ":"])
      fields.push(ModelField {
        name: if at == message_at { "message" } else { name },
        conversion,
        width: rng.below(2) * rng.below(7),
        pads_right: rng.below(2) == 0,
        after,
      })

      line.add(pick(edit rng, strays) + pick(edit rng, texts) + pick(edit rng, strays) + after)
    }

    format = fields.map(each => each.spelling()).join("")
    found = Format.parse(format, "%H")
      .split(line)
      .map(spans => spans.map(((start, end)) => copy line[start..end]))
    expect (format, line, found) == (format, line, model_split(fields, line))
    if found is not none { fitted += 1 }
  }

  expect 1000 < fitted < 4000
}
