// Reads an application's Python files.
import io
import ./catalog { SourceFile }
import ./extractor { Extractor }

// `problems` has a message for each file or folder that had to be left out.
pub data Sources { files: List<SourceFile> = [], problems: List<Text> = [] }

// Hidden folders and installed packages aren't the application's own code.
fn is_searched(folder: Str) -> Bool {
  (parent, child) = folder.cut_last('/')
  name = child else parent
  not name.starts_with(".") and name != "site-packages" and name != "node_modules"
}

// Every Python file among the entries has been read, unless there's a problem to report.
spec fn Sources.accounts_for(self, entries: [io.WalkEntry]) -> Bool {
  not @problems.is_empty() or every entry in entries {
    if entry.name.ends_with(".py") and entry.stat.kind != :folder {
      any file in @files { file.name == entry.name }
    }
  }
}

// Reads one file, or every .py file below a folder. `root_name` is what the user called it.
pub fn read_all(root: Path, root_name: Str) -> Sources {
  claim if succeeds {
    every io.walk(_, _, _) returned entries { result.accounts_for(entries) }
  }

  // Only a folder that was really listed can give nothing at all.
  claim if succeeds and result.files.is_empty() and result.problems.is_empty() {
    io.walk returned _
  }

  var sources = Sources {}
  if io.stat(root)?.kind != :folder {
    sources.add(root_name, io.read(root))
    return sources
  }

  entries = io.walk(root, is_searched, (_, e) => sources.problems.push("{e.unquoted()}"))
  for at, entry in entries {
    invariant sources.accounts_for(entries[..at])

    if not entry.name.ends_with(".py") or entry.stat.kind == :folder { continue }
    source = io.read(entry.path) catch e {
      sources.problems.push("{e.unquoted()}")
      continue
    }

    sources.add(entry.name, source)
  }

  sources
}

fn Sources.add(edit self, name: Str, source: [u8]) {
  module = Extractor.extract(source) catch e {
    @problems.push("{name}: {e.reason}")
    return
  }

  @files.push(SourceFile { name, module })
}
