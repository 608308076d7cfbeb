// What the command line says about the log's lines, and reading them in that way.
import ./bad_option { BadOption }
import ./entry { Content, Entry, no_group }
import ./json_line { Keys }
import ./log_format { Format }

pub type Layout = unknown | format(Format) | json(Keys)

pub fn Layout.of(
  format: Str? = none,
  datefmt: Str? = none,
  json: Str? = none,
  group: Str? = none,
) -> Layout {
  claim if succeeds { (result is :unknown) == (format is none and json is none) }

  if datefmt is not none and format is none {
    fail BadOption { reason: "--datefmt needs --format" }
  }

  match (format, json) {
    (some(_), some(_)) => fail BadOption { reason: "--format can't be used with --json" }
    (some(text), none) => :format(Format.parse(text, datefmt else "", group))
    (none, some(list)) => :json(Keys.parse(list, group))
    (none, none) if group is not none => fail BadOption {
      reason: "--group needs --format or --json",
    }
    (none, none) => :unknown
  }
}

fn Layout.content(self, line: [u8]) -> Content {
  found = match self {
    :unknown => return :unknown
    :format(format) => format.record(line)
    :json(keys) => keys.record(line)
  }

  :record(found else return :misfit)
}

pub fn Layout.entries(self, lines: [List<u8>]) -> List<Entry> {
  from lines

  // Every line is kept as it was given, once and in order.
  claim result.size == lines.size and every at in 0..lines.size { result[at].line == lines[at] }

  // A header is guessed just when no format was given.
  claim every entry in result { (entry.content is :unknown) == (self is :unknown) }

  // Lines that fit share a group just when they have the same value.
  claim every one in result {
    every other in result {
      if one.content is :record(own) and other.content is :record(theirs) {
        (one.group == other.group) == (own.group == theirs.group)
      }
    }
  }

  // Those with no value form one group, and a line that doesn't fit joins the one above.
  claim every at, entry in result {
    if entry.content is :record(record) {
      (entry.group == no_group) == record.group.is_empty()
    } else {
      entry.group == if at == 0 { no_group } else { result[at - 1].group }
    }
  }

  var entries = List<Entry>(), groups = Map<List<u8>, Int>(), group = no_group
  groups[[]] = no_group
  for at, line in lines {
    invariant entries.size == at and group == if at == 0 { no_group } else { entries[at - 1].group }
    invariant groups.get([]) == no_group
    invariant every value, number in groups {
      if number == no_group {
        value.is_empty()
      } else {
        0 < number <= at and entries[number - 1].content is :record(first) and first.group == value
      }
    }

    invariant every done, entry in entries {
      if entry.content is :record(record) {
        groups.get(record.group) == entry.group
      } else {
        entry.group == if done == 0 { no_group } else { entries[done - 1].group }
      }
    }

    content = @content(line)

    // A group goes by the number of its first line.
    if content is :record(record) { group = groups.get_or_insert(record.group, at + 1) }
    entries.push(Entry { line, content, group })
  }

  entries
}
