// What the command line says about the log's lines, and reading them in that way.
import ./entry { Content, Entry, no_group }
import ./json_line { Keys }
import ./log_format { Format }

// The reason names the option.
pub data BadOption { reason: Text }

pub type Layout = unknown | format(Format) | json(Keys)

pub fn Layout.of(
  format: Str? = none,
  datefmt: Str? = none,
  json: Str? = none,
  group: Str? = none,
) -> Layout {
  if datefmt is not none and format is none {
    fail BadOption { reason: "--datefmt needs --format" }
  }

  match (format, json) {
    (some(_), some(_)) => fail BadOption { reason: "--format can't be used with --json" }
    (some(text), none) => :format(Format.parse(text, datefmt else "", group))
    (none, some(list)) => :json(Keys.parse(list, group))
    (none, none) if group is not none => fail BadOption {
      reason: "--group needs --format or --json",
    }
    (none, none) => :unknown
  }
}

fn Layout.content(self, line: [u8]) -> Content {
  found = match self {
    :unknown => return :unknown
    :format(format) => format.record(line)
    :json(keys) => keys.record(line)
  }

  :record(found else return :misfit)
}

pub fn Layout.entries(self, lines: [List<u8>]) -> List<Entry> {
  from lines

  // Every line is kept as it was given, once and in order.
  claim result.size == lines.size and every at in 0..lines.size { result[at].line == lines[at] }

  // A header is guessed just when no format was given.
  claim every entry in result { (entry.content is :unknown) == (self is :unknown) }

  var entries = List<Entry>(), groups = Map<List<u8>, Int>(), group = no_group
  groups[[]] = no_group
  for at, line in lines {
    content = @content(line)

    // A group goes by the number of its first line.
    if content is :record(record) { group = groups.get_or_insert(record.group, at + 1) }
    entries.push(Entry { line, content, group })
  }

  entries
}
