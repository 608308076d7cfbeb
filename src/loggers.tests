import ./catalog { Catalog, SourceFile }
import ./helpers { best_statements, chosen, file_of }
import ./layout { Layout }

test "a logger that the header names outweighs neighbors" {
  source = `
    log = logging.getLogger(__name__)
    def a(): log.info("Begin"); log.info("End")
    def b(): logging.getLogger("audit").info("End")
    def c(): logging.info("End")
    `
  expect chosen(source, ["INFO:bank.app:Begin", "INFO:audit:End"]) == [[2], [3]]
  expect chosen(source, ["2027-01-08T03:00:01Z INFO audit: End"]) == [[3]]
  expect chosen(source, ["INFO:bank.app:End", "INFO:root:End", "INFO:other:End"])
    == [[2], [4], [2, 3, 4]]
}

test "a logger that a field names outweighs neighbors" {
  source = `
    def a(): logging.getLogger("bank").info("Begin"); logging.getLogger("bank").info("End")
    def b(): logging.getLogger("audit").info("End")
    def c(log): log.info("End")
    `
  layout = Layout.of(json: "message=m,name=n")
  expect chosen(source, [`{"m": "Begin"}`, `{"m": "End", "n": "audit"}`], layout) == [[1], [2, 3]]
  expect chosen(source, [`{"m": "End", "n": "other"}`], layout) == [[1, 2, 3]]
}

test "a logger that isn't known may be the one that's named" {
  source = `
    def a(): logging.getLogger("audit").info("End")
    def b(log): log.info("End")
    `
  expect chosen(source, ["INFO:audit:End"]) == [[1, 2]]
}

table Name      | dotted: Str {
  db            | "db"
  cards_db      | "cards.db"
  wires_db      | "wires.db"
  bank_db       | "bank.db"
  bank_cards_db | "bank.cards.db"
  old_cards_db  | "old.cards.db"
  mydb          | "mydb"
  cards         | "cards"
  script        | "__main__"
  bank_main     | "bank.__main__"
}

// How a file gets its logger. With `__name__`, the Name is the path of the module or the package,
// and `top_package` is the folder itself, whose name isn't known.
type Source = spelled(Name) | module(Name) | package(Name) | top_package | imported

// The first two are close to each other, and the last is close to neither.
table Refusal | text: Str      | letters: Int {
  detailed    | "Refused C-%d" | 8
  plain       | "Refused %s"   | 7
  vague       | "Ref%s"        | 3
}

data Rival { source: Source, refusal: Refusal }
type Rivals = List<Rival> where 1 <= it.size <= 6

// The file's one call is on the line with this number.
fn Rival.file(self, line: Int) -> SourceFile {
  (name, logger): (Text, Text) = match @source {
    :spelled(own) => ("other.py", "getLogger('{own.dotted}')")
    :module(path) => ("{path.dotted.replace(".", "/")}.py", "getLogger(__name__)")
    :package(path) => ("{path.dotted.replace(".", "/")}/__init__.py", "getLogger(__name__)")
    :top_package => ("__init__.py", "getLogger(__name__)")
    :imported => ("other.py", "log")
  }

  file_of(name, "{"\n".repeat(line - 1)}{logger}.error('{@refusal.text}', x)")
}

fn Rival.path(self) -> Name? {
  if @source is :module(path) | :package(path) { path } else { none }
}

// How many parts two names share, if one is the end of the other, and else 0.
fn parts_shared(one: Name, other: Name) -> Int {
  (left, right) = (one.dotted.split('.').list(), other.dotted.split('.').list())
  size = min(left.size, right.size)
  if left.last_items(size) == right.last_items(size) { size } else { 0 }
}

// A plain model of whether a line names the logger of one of the close candidates.
fn is_named(rival: Rival, name: Name, close: [Rival]) -> Bool {
  // Any file can be run as a script.
  if name == :script and rival.source is :module(_) | :package(_) | :top_package { return true }

  path = rival.path() else return rival.source == :spelled(name)
  paths = close.filter_map(each => each.path())
  if paths.has(name) { return path == name }

  parts = parts_shared(path, name)
  parts > 0 and paths.all(other => parts_shared(other, name) <= parts)
}

test "a line goes to the close candidates whose logger it names" (rivals: Rivals) {
  // The last file only lets each name be recognized when the header is guessed.
  loggers = Name.all.map(name => "getLogger('{name.dotted}')").join("\n")
  catalog = Catalog(
    List.filled_by(rivals.size, at => rivals[at].file(at + 1)) + [file_of("logs.py", loggers)]
  )

  close =
    rivals.filter(own => rivals.all(other => 4 * own.refusal.letters >= 3 * other.refusal.letters))
  for name in Name.all {
    has_named = close.any(rival => is_named(rival, name, close))
    kept = close.filter(
      rival => not has_named
        or rival.source is :imported | :top_package
        or is_named(rival, name, close)
    )
    best = kept.filter(own => kept.all(other => own.refusal.letters >= other.refusal.letters))
    expected = List.filled_by(rivals.size, at => at + 1).filter(line => best.has(rivals[line - 1]))

    text: Text = "ERROR:{name.dotted}:Refused C-1"
    for (line, layout) in [
      (text, Layout.unknown),
      (text, Layout.of(format: "%(levelname)s:%(name)s:%(message)s")),
      ("\{\"n\": \"{name.dotted}\", \"m\": \"Refused C-1\"}", Layout.of(json: "message=m,name=n")),
    ] {
      found = best_statements(catalog, [line], layout)[0].map(statement => statement.line)
      expect (line, found) == (line, expected)
    }
  }
}
