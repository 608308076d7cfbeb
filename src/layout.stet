// What the command line says about the log's lines, and reading them in that way.
import ./entry { Content, Entry }
import ./json_line { Keys }

// The reason names the option.
pub data BadOption { reason: Text }

pub type Layout = unknown | json(Keys)

pub fn Layout.of(json: Str?) -> Layout {
  if json is some(list) { :json(Keys.parse(list)) } else { :unknown }
}

fn Layout.content(self, line: [u8]) -> Content {
  found = match self {
    :unknown => return :unknown
    :json(keys) => keys.record(line)
  }

  :record(found else return :misfit)
}

pub fn Layout.entries(self, lines: [List<u8>]) -> List<Entry> {
  from lines

  // Every line is kept as it was given, once and in order.
  claim result.size == lines.size and every at in 0..lines.size { result[at].line == lines[at] }

  // A header is guessed just when no format was given.
  claim every entry in result { (entry.content is :unknown) == (self is :unknown) }

  lines.map(line => Entry { line, content: @content(line) })
}
