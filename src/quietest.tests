import ./helpers { chosen }
import ./layout { Layout }

// `a` and `b` only differ by a debug message.
const quiet = `
  def a(): log.info("Begin"); log.debug("Detail"); log.info("End")
  def b(): log.info("Begin"); log.info("End")
  def c(): log.debug("Cache is cold")
  def d(): log.debug("%s in %s", key, table)
  def e(): log.error("Lookup broke")
  def f(): print("Working")
  `

test "a statement that's switched off isn't missed" {
  expect chosen(quiet, ["Begin", "End"]) == [[1, 2], [1, 2]]
  expect chosen(quiet, ["Cache is cold", "Begin", "End"]) == [[3], [2], [2]]
}

test "the quietest level is the whole log's" {
  layout = Layout.of(format: "%(request)s|%(message)s", group: "request")
  expect chosen(quiet, ["a|Cache is cold", "b|Begin", "b|End"], layout) == [[3], [2], [2]]
}

test "a log that shows no level still misses a critical message, and no other" {
  (name, best) = each(("error", [1, 2][..]), ("critical", [2][..]))
  source = "def a(): print('Begin'); log.{name}('Lost'); print('End')\n"
    + "def b(): print('Begin'); print('End')"
  expect chosen(source, ["Begin", "End"]).all(found => found == best)
}

// Another line of the log, with the level that it may name, and what it matches in `quiet`.
table Aside | text: Str        | level: Str | has_leveled_call: Bool {
  debug     | "Cache is cold"  | "DEBUG"    | true
  by_chance | "line 13, in e"  | "DEBUG"    | true
  error     | "Lookup broke"   | "ERROR"    | true
  printed   | "Working"        | "DEBUG"    | false
  library   | "New connection" | "DEBUG"    | false
}

test "a debug message is only missed if the log surely shows DEBUG" (asides: List<(Aside, Bool)>) {
  has_level = each(false, true)
  named =
    asides.filter(((aside, is_named)) => is_named and aside.has_leveled_call).map(pair => pair.0)
  shows_debug = if has_level or not named.is_empty() {
    named.any(aside => aside.level == "DEBUG")
  } else {
    asides.any(((aside, _)) => aside == :debug)
  }

  level = if has_level { "INFO" } else { "" }
  var log: List<(Str, Str)> = [(level, "Begin"), (level, "End")]
  for (aside, is_named) in asides {
    log.push((if is_named { aside.level } else { "" }, aside.text))
  }

  texts = log.map(((name, text)) => copy "{name} {text}".trim())
  objects = log.map(((name, text)) => "\{\"l\": \"{name}\", \"m\": \"{text}\"}")
  for (lines, layout) in [
    (texts, Layout.unknown),
    (texts, Layout.of(format: "%(levelname)s %(message)s")),
    (objects, Layout.of(json: "message=m,levelname=l")),
  ] {
    best = chosen(quiet, lines, layout)
    expect best[..2].all(found => found == if shows_debug { [2][..] } else { [1, 2][..] })
  }
}
