// A format of Python's logging, such as "%(levelname)s %(message)s", and reading a line by it.
import system
import ./bad_option { BadOption }
import ./entry { Record }
import ./field { Field, after_chars }
import ./level
import ./runs { Line }
import ./time_format { TimeFormat }

// `fixed` has the text before each field, and then the text after the last. `group` is the name of
// the field that lines are grouped by.
pub type Format { fields: List<Field>, fixed: List<List<u8>>, group: Text? }

pub fn Format.parse(text: Str, datefmt: Str, group: Str? = none) -> Format {
  time = TimeFormat.parse(datefmt)
  var fields = List<Field>(), fixed: List<Text> = [""], rest = text
  while rest.find('%') is some(at) {
    fixed[fields.size].add(rest[..at])
    if rest[at..].strip_prefix("%%") is some(after) {
      fixed[fields.size].push('%')
      rest = after
      continue
    }

    (found, after) = Field.parse(rest[at..], time) else fail BadOption {
      reason: "--format needs %% or a field such as %(name)s, %(name)d or %(name)f at \"{rest[at..]}\"",
    }

    fields.push(found)
    fixed.push("")
    rest = after
  }

  fixed[fields.size].add(rest)
  if fields.filter(each => each.name == "message").map(each => each.kind) != [:message] {
    fail BadOption { reason: "--format needs exactly one %(message)s" }
  }

  if group is some(name) and not fields.any(each => each.name == name) {
    fail BadOption { reason: "--group names \"{name}\", which isn't a field of --format" }
  }

  Format { fields, fixed: fixed.map(each => system.raw_name_bytes(each)), group }
}

// Returns where each field starts and ends, with its padding, or none if the line doesn't fit.
fn Format.split(self, bytes: [u8]) -> List<(Int, Int)>? {
  if not bytes.starts_with(@fixed[0]) { return none }

  line = Line(bytes)
  ends = @possible_ends(line)
  var spans = List<(Int, Int)>(), start = @fixed[0].size
  for index, each in @fields {
    end = try each.end(line, start, ends[index])
    spans.push((start, end))
    start = end + @fixed[index + 1].size
  }

  spans
}

// For each field, the positions from which the rest of the format fits. Working from the right like
// this needs no backtracking.
fn Format.possible_ends(self, line: Line) -> List<List<Int>> {
  var ends = List.filled(@fields.size, List<Int>())
  for index in reverse 0..@fields.size {
    after = @fixed[index + 1]
    var at = 0
    loop {
      next_start = at + after.size
      rest_fits = line.bytes[at..].starts_with(after) and match @fields.get(index + 1) {
        some(next) => next.end(line, next_start, ends[index + 1]) is not none
        none => next_start == line.bytes.size
      }

      if rest_fits { ends[index].push(at) }
      at = after_chars(line.bytes, at, 1) else break
    }
  }

  ends
}

// The value of the first field with this name. It's empty if there's none.
fn Format.value(self, name: Str, line: [u8], spans: [(Int, Int)]) -> [u8] {
  from line
  claim line.contains(result)

  index = @fields.find_where(each => each.name == name) else return line[..0]
  (start, end) = spans[index]
  @fields[index].value(line[start..end])
}

// Returns none if the line doesn't fit.
pub fn Format.record(self, line: [u8]) -> Record? {
  claim if result is some(record) {
    line.contains(record.message) and record.origin is :in_line(_)
  }

  spans = try @split(line)
  message = @fields.find_where(each => each.kind is :message) else panic("a format has a message")
  Record {
    message: @value("message", line, spans),
    origin: :in_line(spans[message].0),
    level: level.from_any_case(@value("levelname", line, spans)),
    logger: @value("name", line, spans),
    module: @value("module", line, spans),
    function: @value("funcName", line, spans),
    group: if @group is some(name) { @value(name, line, spans) } else { [] },
  }
}
