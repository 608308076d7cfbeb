import ./entry { LaterLines }

fn record_of(line: [u8]) -> Record? {
  Keys.parse("message=msg,levelname=level,name=log.name").record(line)
}

const paid = Record { message: "Paid".bytes, origin: :decoded }

test "a line fits only if it's an object whose message is a string" {
  line: Text = each(
    "",
    "Paid",
    `"Paid"`,
    `[{"msg": "Paid"}]`,
    `{"msg": null}`,
    `{"msg": NaN}`,
    `{"msg": ["Paid"]}`,
    `{"extra": {"msg": "Paid"}}`,
    `{"msg": "Paid",}`,
    `{"msg": "Paid"} // late`,
    `{"msg": "Paid"}{"msg": "Paid"}`,
  )

  expect record_of(line) is none
}

expect record_of(concat([`{"msg": "`, [0xe9], `"}`])) is none

test "another field that's missing, unknown or odd says nothing" {
  deep = "[".repeat(500) + "]".repeat(500)
  other: Text = each(
    `"level": 40`,
    `"level": "notice"`,
    `"log.name": null`,
    `"log": {"name": "bank"}`,
    `"rates": [NaN, -Infinity, 1e999]`,
    `"msg": "Earlier"`,
    "\"deep\": {deep}",
  )

  expect record_of(" \{{other}, \"msg\": \"Paid\"} ") == paid
}

test "the level is read in any case, and the logger as it is" {
  expect record_of(`{"msg": "Paid", "level": "Warn", "log.name": "bank"}`)
    == Record { ..paid, level: :warning, logger: "bank".bytes }
}

test "a message's first line is read back exactly" (text: Text, rest: Text) {
  first = text.replace("\n", "") + "."
  expect record_of(json.object().put("msg", first + "\r").finish())
    == Record { message: "{first}\r".bytes, origin: :decoded }
  later_lines: LaterLines = if rest.is_blank() { :blank } else { :with_text }
  for ending in ["\n", "\r\n"] {
    expect record_of(json.object().put("msg", first + ending + rest).finish())
      == Record { message: first.bytes, origin: :decoded, later_lines }
  }
}

test "a group's value is a text, or a number as it's spelled" {
  (value, expected) = each(
    (`"\u0037"`, "7"),
    ("7.0", "7.0"),
    ("123456789012345678901", "123456789012345678901"),
    ("true", ""),
    ("NaN", ""),
    ("[7]", ""),
    (`{"id": 7}`, ""),
  )

  expect Keys.parse("message=msg", "id").record("\{\"msg\": \"Paid\", \"id\": {value}}")
    == Record { ..paid, group: expected.bytes }
}
