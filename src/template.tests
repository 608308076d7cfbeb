const payment = Template {
  lead: "Paid ",
  blanks: [Blank { name: "amount", after: " to " }, Blank { name: "payee" }],
}

fn values(template: Template, message: Str) -> List<Text>? {
  (try template.recover(message)).values.map(value => value.utf8_lossy())
}

test "the values in the blanks are recovered" {
  expect values(payment, "Paid £5 to Ann") == ["£5", "Ann"]
  expect values(payment, "Paid  to ") == ["", ""]
  expect values(payment, "Paid £5") is none
  expect values(payment, "Not Paid £5 to Ann") is none
}

test "a template with no blanks fits only itself" {
  expect values(Template { lead: "Done" }, "Done") == List<Text>()
  expect values(Template { lead: "Done" }, "Done twice") is none
}

test "values that could be split another way are marked" {
  expect values(payment, "Paid 5 to Ann to keep") == ["5", "Ann to keep"]
  expect payment.recover("Paid 5 to Ann to keep")?.is_ambiguous == true
  expect payment.recover("Paid 5 to Ann")?.is_ambiguous == false
}

test "a blank for an integer holds nothing else" {
  retry = Template {
    lead: "",
    blanks: [Blank { name: "job", after: " try " }, Blank { name: "n", kind: :integer }],
  }

  expect values(retry, "last try try -3") == ["last try", "-3"]
  expect values(retry, "job try three") is none
  expect values(retry, "job try ") is none
}

test "a message that nearly fits in many ways is refused quickly" {
  var blanks = List.filled(40, Blank { name: "x", after: "a" })
  blanks.push(Blank { name: "n", kind: :integer })
  expect Template { lead: "", blanks }.recover("a".repeat(5_000)) is none
}

test "a template is displayed with its names in braces" {
  expect payment.display() == `Paid {amount} to {payee}`
  expect Template { lead: `{}` }.display() == `{{}}`
}

test "a blank whose name has a brace is displayed by its number" {
  name: Text = each(`{acct}`, `row['}']`, `row['{']`)
  template = Template { lead: "Held ", blanks: [Blank { name: "n", after: " " }, Blank { name }] }
  expect template.display() == `Held {n} {value 2}`
}

// Few symbols, so that values and fixed text are often confused.
table Symbol | text: Str {
  letter     | "x"
  digit      | "1"
  space      | " "
}

type Short = List<Symbol> where it.size <= 2
type Shape = List<(Kind, Short, Short)> where it.size <= 4

fn spell(symbols: [Symbol]) -> Text { symbols.map(symbol => symbol.text).join("") }

// Tries every length for every blank, shortest first.
fn every_split(blanks: [Blank], message: Str) -> List<List<Text>> {
  blank = blanks.first() else return if message.is_empty() { [[]] } else { [] }
  var splits = List<List<Text>>()
  for size in 0..=message.size {
    value = message[..size]
    is_allowed = match blank.kind {
      :anything => true
      :integer => size > 0 and not value.has('x') and not value.has(' ')
      :number => size > 0 and not value.has('x')
    }

    rest = message[size..].strip_prefix(blank.after) else continue
    if not is_allowed { continue }
    for later in every_split(blanks[1..], rest) {
      var split: List<Text> = [value]
      split.append(later)
      splits.push(split)
    }
  }

  splits
}

test "agrees with trying every split" (lead: Short, shape: Shape, extra: Short) {
  blanks = shape.map(((kind, _, after)) => Blank { name: "v", kind, after: spell(after) })
  template = Template { lead: spell(lead), blanks }
  body = shape.map(((_, value, after)) => spell(value) + spell(after)).join("") + spell(extra)
  message = spell(lead) + body

  splits = every_split(template.blanks, body)
  expect values(template, message) == splits.first()
  expect (template.recover(message)?.is_ambiguous == true) == (splits.size > 1)
}
