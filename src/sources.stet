// Reads an application's Python files.
import io
import ./catalog { SourceFile }
import ./extractor { Extractor }

// `problems` has a message for each file or folder that had to be left out.
pub data Sources { files: List<SourceFile> = [], problems: List<Text> = [] }

// Hidden folders and installed packages aren't the application's own code.
fn is_searched(folder: Str) -> Bool {
  (parent, child) = folder.cut_last('/')
  name = child else parent
  not name.starts_with(".") and name != "site-packages" and name != "node_modules"
}

// Reads one file, or every .py file below a folder. `root_name` is what the user called it.
pub fn read_all(root: Path, root_name: Str) -> Sources {
  var sources = Sources {}
  if io.stat(root)?.kind != :folder {
    sources.add(root_name, io.read(root))
    return sources
  }

  entries = io.walk(root, is_searched, (_, e) => sources.problems.push("{e.unquoted()}"))
  for entry in entries {
    if not entry.name.ends_with(".py") or entry.stat.kind == :folder { continue }
    source = io.read(entry.path) catch e {
      sources.problems.push("{e.unquoted()}")
      continue
    }

    sources.add(entry.name, source)
  }

  sources
}

fn Sources.add(edit self, name: Str, source: [u8]) {
  module = Extractor.extract(source) catch e {
    @problems.push("{name}: {e.reason}")
    return
  }

  @files.push(SourceFile { name, module })
}
