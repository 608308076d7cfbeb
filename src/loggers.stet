// The rule for loggers: which words of a header may be a logger's name, which logger such a name
// stands for, and which candidates that rules out.

// The name of the logger that a call uses. `of_module` is `getLogger(__name__)`.
pub type Logger = unknown | of_module | named(Text)

// What stands for a file's `__name__`, which is its path from the folder that was given, with dots.
// The folder's own package has none.
pub fn module_path(file: Str) -> Text? {
  if file == "__init__.py" { return none }
  file.trim_suffix(".py").trim_suffix("/__init__").replace("/", ".")
}

// The words that the names of an application's loggers may end in.
pub type Endings { words: Set<List<u8>> }

pub fn Endings.new() -> Endings {
  Endings { words: Set.of([copy "root".bytes, copy "__main__".bytes]) }
}

// Adds the loggers that a file makes, and its folders, for `getLogger(__package__)`.
pub fn Endings.add_file(edit self, file: Str, made: [Logger]) {
  if file.cut_last('/') is (folders, some(_)) {
    for folder in folders.split('/') {
      if not folder.is_empty() { @words.add(folder.bytes) }
    }
  }

  for logger in made {
    match logger {
      :unknown => {}
      :named(name) => @words.add(last_part(name))
      :of_module => if module_path(file) is some(path) { @words.add(last_part(path)) }
    }
  }
}

// Says whether a field of a guessed header may be the name of one of the application's loggers.
pub fn Endings.recognizes(self, name: [u8]) -> Bool { @words.has(last_part(name)) }

fn last_part(name: [u8]) -> [u8] {
  (first, last) = name.cut_last('.')
  last else first
}

// How the name in a line's header compares with a statement's logger. The full name of a `__name__`
// logger can't be known, so the name is compared with its module's path.
pub type Naming =
  | unknown  // The source doesn't say which logger it is.
  | other
  | named
  | same_path
  | like_path(shared_parts: Int)  // One of the two is the end of the other.

// `path` is the `module_path` of the statement's file, and `name` is what the header has, if any.
pub fn Logger.naming(self, path: Str?, name: [u8]?) -> Naming {
  match self {
    :unknown => :unknown
    :named(own) => if name is some(given) and given == own.bytes { :named } else { :other }
    :of_module => {
      // Any file can be run as a script.
      if name is some(given) and given == "__main__".bytes { return :named }

      own = path else return :unknown
      path_naming(own, name else return :other)
    }
  }
}

// The folder that was given may be above or below the one that Python imports from, so a module's
// name may have more leading parts than its path, or fewer.
fn path_naming(path: [u8], name: [u8]) -> Naming {
  if path == name { return :same_path }
  if not is_tail(path, name) and not is_tail(name, path) { return :other }

  :like_path(min(path.split('.').count(), name.split('.').count()))
}

fn is_tail(part: [u8], name: [u8]) -> Bool {
  name.strip_suffix(part) is some(head) and (head.is_empty() or head.ends_with("."))
}

// Of the `__name__` loggers of the close candidates, a line names the one whose path is exactly its
// name, or else those that share the most parts with it. This returns the Naming that those have.
fn likest_path(close: [Bool], namings: [Naming]) -> Naming {
  var most = 0
  for at, naming in namings {
    if not close[at] { continue }
    if naming is :same_path { return :same_path }
    if naming is :like_path(shared_parts) { most = max(most, shared_parts) }
  }

  :like_path(most)
}

// Says which of a line's candidates stay close. If the line names the logger of a close one, those
// that are known to use other loggers don't.
pub fn narrowed_by_logger(close: [Bool], namings: [Naming]) -> List<Bool> {
  likest = likest_path(close, namings)
  named = List.filled_by(close.size, at => {
    close[at] and (namings[at] is :named or namings[at] == likest)
  })

  if not named.has(true) { return copy close }
  List.filled_by(close.size, at => named[at] or (close[at] and namings[at] is :unknown))
}
