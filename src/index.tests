import ./template { Blank }

fn template_of(pieces: [Text]) -> Template {
  Template { lead: pieces[0], blanks: pieces[1..].map(after => Blank { name: "x", after }) }
}

test "a line is tried only against templates whose rarest word it has" {
  index = Index([template_of(["wire sent"]), template_of(["wire ", " held"])])
  expect index.lookup("wire 7 held, held") == [1]
  expect index.lookup("wire lost").is_empty()
}

test "a template whose words all touch a blank is still found" {
  index = Index([template_of(["用户", "登录"]), template_of(["", "ms"])])
  expect index.lookup("用户ann登录") == [0, 1]
}

test "a template with no fixed words is left out, unless it has no blanks either" {
  index = Index([template_of(["", ": ", ""]), template_of(["----"]), template_of([""])])
  expect index.lookup("----") == [1]
}

table Symbol | text: Str {
  a          | "a"
  accented   | "é"
  space      | " "
  colon      | ":"
}

type Short = List<Symbol> where it.size <= 4
type Pieces = List<(Short, Short)> where 1 <= it.size <= 4  // Each is a value, and then fixed text.

fn spell(symbols: [Symbol]) -> Text { symbols.map(symbol => symbol.text).join("") }

test "the index never hides a template that fits" (all: List<Pieces>) {
  templates = all.map(pieces => template_of(pieces.map(piece => spell(piece.1))))
  index = Index(templates)
  for pieces in all {
    message =
      spell(pieces[0].1) + pieces[1..].map(piece => spell(piece.0) + spell(piece.1)).join("")
    found = index.lookup("INFO " + message)
    expect found.is_sorted()
    for position, template in templates {
      if is_searchable(template) and template.recover(message) is not none {
        expect found.count(each => each == position) == 1
      }
    }
  }
}
