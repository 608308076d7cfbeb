// Reads an application's Python files.
import io
import ./catalog { SourceFile }
import ./extractor { Extractor }
import ./links

// `problems` has a message for each file, folder or link that had to be left out.
pub data Sources { files: List<SourceFile> = [], problems: List<Text> = [] }

// Hidden folders and installed packages aren't the application's own code.
fn is_searched(folder: Str) -> Bool {
  (parent, child) = folder.cut_last('/')
  name = child else parent
  not name.starts_with(".") and name != "site-packages" and name != "node_modules"
}

// Every Python file among the entries has been read, unless there's a problem to report.
spec fn Sources.accounts_for(self, entries: [io.WalkEntry]) -> Bool {
  not @problems.is_empty() or every entry in entries {
    if entry.name.ends_with(".py") and entry.stat.kind != :folder {
      any file in @files { file.name == entry.name }
    }
  }
}

// Reads one file, or every .py file below a folder. `root_name` is what the user called it.
pub fn read_all(root: Path, root_name: Str) -> Sources {
  claim if succeeds {
    every io.walk(_, _, _) returned entries { result.accounts_for(entries) }
  }

  // A link that's found to lead out is never passed over.
  claim if succeeds and result.problems.is_empty() {
    every links.destination(_, _) returned destination { destination is not :outside }
  }

  // Only a folder that was really listed can give nothing at all.
  claim if succeeds and result.files.is_empty() and result.problems.is_empty() {
    io.walk returned _
  }

  var sources = Sources {}
  if io.stat(root)?.kind != :folder {
    sources.add(root_name, io.read(root))
    return sources
  }

  entries = io.walk(root, is_searched, (_, e) => sources.problems.push("{e.path}: {e.reason}"))
  sources.problems.append(link_problems(root, entries))
  for at, entry in entries {
    invariant sources.accounts_for(entries[..at])

    if not entry.name.ends_with(".py") or entry.stat.kind == :folder { continue }
    source = io.read(entry.path) catch e {
      sources.problems.push("{e.path}: {e.reason}")
      continue
    }

    sources.add(entry.name, source)
  }

  sources
}

// No link is followed but a linked .py file, so this names those that may hide some Python. Every
// virtual environment has links to its interpreter, which aren't worth a warning.
fn link_problems(root: Path, entries: [io.WalkEntry]) -> List<Text> {
  environments = entries
    .filter(entry => entry.name.ends_with("/pyvenv.cfg") and entry.stat.kind != :folder)
    .map(entry => copy entry.name.trim_suffix("pyvenv.cfg"))

  var problems = List<Text>()
  for entry in entries {
    if entry.stat.kind != :link or entry.name.ends_with(".py") { continue }
    is_in_environment = environments.any(folder => entry.name.starts_with(folder))
    if is_in_environment or not is_searched(entry.name) { continue }

    destination = links.destination(root, entry.name) catch e {
      problems.push("{entry.path.display()}: {e.reason}")
      continue
    }

    direction = match destination {
      :outside => "out of the folder"
      :folder(parts) if not parts.all(part => is_searched(part)) =>
        "to a folder that isn't searched"
      :folder(_) | :other => continue
    }

    problems.push("{entry.path.display()}: it's a link that leads {direction}")
  }

  problems
}

fn Sources.add(edit self, name: Str, source: [u8]) {
  module = Extractor.extract(source) catch e {
    @problems.push("{name}: {e.reason}")
    return
  }

  @files.push(SourceFile { name, module })
}
