const payment = Template {
  lead: "Paid ",
  blanks: [Blank { name: "amount", after: " to " }, Blank { name: "payee" }],
}

fn values(template: Template, message: Str) -> List<Text>? {
  (try template.recover(message)).values.map(value => value.utf8_lossy())
}

test "the values in the blanks are recovered" {
  expect values(payment, "Paid £5 to Ann") == ["£5", "Ann"]
  expect values(payment, "Paid  to ") == ["", ""]
  expect values(payment, "Paid £5") is none
  expect values(payment, "Not Paid £5 to Ann") is none
}

test "a template with no blanks fits only itself" {
  expect values(Template { lead: "Done" }, "Done") == List<Text>()
  expect values(Template { lead: "Done" }, "Done twice") is none
}

test "values that could be split another way are marked" {
  expect values(payment, "Paid 5 to Ann to keep") == ["5", "Ann to keep"]
  expect payment.recover("Paid 5 to Ann to keep")?.is_ambiguous == true
  expect payment.recover("Paid 5 to Ann")?.is_ambiguous == false
}

test "a blank for an integer holds nothing else" {
  retry = Template {
    lead: "",
    blanks: [
      Blank { name: "job", after: " try " },
      Blank { name: "n", kind: :number(Notation {}) },
    ],
  }

  expect values(retry, "last try try -3") == ["last try", "-3"]
  expect values(retry, "job try three") is none
  expect values(retry, "job try ") is none
}

test "a message that nearly fits in many ways is refused quickly" {
  var blanks = List.filled(40, Blank { name: "x", after: "a" })
  blanks.push(Blank { name: "n", kind: :number(Notation {}) })
  expect Template { lead: "", blanks }.recover("a".repeat(5_000)) is none
}

test "a template is displayed with its names in braces" {
  expect payment.display() == `Paid {amount} to {payee}`
  expect Template { lead: `{}` }.display() == `{{}}`
}

test "a blank whose name has a brace is displayed by its number" {
  name: Text = each(`{acct}`, `row['}']`, `row['{']`)
  template = Template { lead: "Held ", blanks: [Blank { name: "n", after: " " }, Blank { name }] }
  expect template.display() == `Held {n} {value 2}`
}

// Few symbols, so that values and fixed text are often confused.
table Symbol | text: Str {
  letter     | "x"
  digit      | "1"
  space      | " "
  minus      | "-"
  point      | "."
}

type Short = List<Symbol> where it.size <= 2
type Shape = List<(Kind, Short, Short)> where it.size <= 4

fn spell(symbols: [Symbol]) -> Text { symbols.map(symbol => symbol.text).join("") }

// This only has to be right for text that's made of Symbols.
fn is_number(notation: Notation, value: Str) -> Bool {
  bare = if notation.is_padded { value.trim() } else { value }
  unsigned = bare.trim_prefix("-")
  unsigned.has('1')
    and unsigned.bytes.all(byte => byte is '1' | '.')
    and unsigned.count(".") <= if notation.is_float { 1 } else { 0 }
}

// Tries every length for every blank, shortest first.
fn every_split(blanks: [Blank], message: Str) -> List<List<Text>> {
  blank = blanks.first() else return if message.is_empty() { [[]] } else { [] }
  var splits = List<List<Text>>()
  for size in 0..=message.size {
    value = message[..size]
    is_allowed = match blank.kind {
      :anything => true
      :number(notation) => is_number(notation, value)
    }

    rest = message[size..].strip_prefix(blank.after) else continue
    if not is_allowed { continue }
    for later in every_split(blanks[1..], rest) {
      var split: List<Text> = [value]
      split.append(later)
      splits.push(split)
    }
  }

  splits
}

fn check_splits(template: Template, body: Str) {
  message = template.lead + body
  splits = every_split(template.blanks, body)
  expect values(template, message) == splits.first()
  expect (template.recover(message)?.is_ambiguous == true) == (splits.size > 1)
}

test "agrees with trying every split" (lead: Short, shape: Shape, extra: Short) {
  blanks = shape.map(((kind, _, after)) => Blank { name: "v", kind, after: spell(after) })
  body = shape.map(((_, value, after)) => spell(value) + spell(after)).join("") + spell(extra)
  check_splits(Template { lead: spell(lead), blanks }, body)
}

test "and does so for every short message, where two blanks touch" (first: Kind, second: Kind) {
  blanks = [first, second].map(kind => Blank { name: "v", kind })
  var bodies: List<Text> = [""]
  for _ in 0..4 {
    bodies = bodies.flat_map(body => Symbol.all.map(symbol => body + symbol.text))
    for body in bodies { check_splits(Template { lead: "", blanks }, body) }
  }
}
