// Works out where a line's message may begin, after its time, level and so on. The log's format
// isn't known, and a message can begin with what looks like one more field. So this offers several
// starts, and each template takes the first that it fits.
import ./index { is_between_words, words }
import ./level { Level }
import ./loggers { Endings }
import ./time_format { months, weekdays }
import ./wording { is_word_byte }

// One way to read a line.
pub data Reading {
  start: Int,            // Where the message begins.
  logger: [u8]? = none,  // The application's logger that's named outside the message.
  level: Level? = none,  // The level that's named outside the message.

  // How many of the message's first bytes are almost surely the header, or the marks after it.
  overlap: Int = 0,
}

// Fields aren't looked for past this, so that a long line doesn't have thousands of readings.
const max_header_bytes = 300

// As many plain words as a host and a program's name.
const max_plain_words = 2

const calendar_words: List<Text> = months + weekdays + ["AM", "PM", "UTC", "GMT"]

const worker_names: List<Text> = ["MainThread", "MainProcess", "Thread-", "ThreadPoolExecutor-"]

const numeric_bytes = ascii_set("0123456789-+:.,/TZ")

// How sure it is that a field is part of the header. A plain word only is if a later field says so.
type Certainty = certain | likely | possible | plain_word

// What has been learned from the fields so far.
type Header {
  starts: List<Int> = [0],
  certain_end: Int = 0,
  likely_end: Int = 0,
  has_time: Bool = false,
  logger: (Int, Int)? = none,   // Where its name starts and ends.
  level: (Level, Int)? = none,  // With where its field ends.
}

// Returns the ways to read a line, from the likeliest.
pub fn readings(line: [u8], logger_endings: Endings) -> List<Reading> {
  from line

  // No reading cuts a word, which would hide it from the index.
  claim every reading in result { is_between_words(line, reading.start) }

  // However much it looks like a header, the whole line may be the message.
  claim any reading in result { reading.start == 0 and reading.level is none }

  header = Header.scan(line, logger_endings)
  later = header.starts.filter(start => start >= header.likely_end)
  earlier = header.starts.filter(start => header.certain_end <= start < header.likely_end)

  // A statement that wrote some of the header itself most likely wrote all of it.
  overlapping = header.starts.filter(start => start < header.certain_end)
  (later + earlier.reversed() + overlapping).map(start => Reading {
    start,
    logger: if header.logger is some((first, end)) and end <= start {
      line[first..end]
    } else {
      none
    },
    level: if header.level is some((named, end)) and end <= start { named } else { none },
    overlap: max(header.certain_end - start, 0),
  })
}

fn Header.scan(line: [u8], logger_endings: Endings) -> Header {
  claim result.starts.has(0) and every start in result.starts { is_between_words(line, start) }
  claim if result.level is some((_, end)) { end > 0 }

  program_start = syslog_program_start(line)
  var header = Header {}, at = 0, plain_words = 0
  while at < min(line.size, max_header_bytes) {
    invariant header.starts.has(0)
      and every start in header.starts { is_between_words(line, start) }

    end = field_end(line, at)
    if end == at { break }

    field = line[at..end]
    next = separators_end(line, end)
    has_mark = not line[end..next].trim().is_empty()

    // A program often has a logger's name. It follows a host, and not a level or a thread.
    is_program = at == program_start
      and line[end..].starts_with(": ")
      and header.level is none
      and header.likely_end == header.certain_end
      and level_in(field, false) is none
    certainty = if is_program {
      Certainty.likely
    } else {
      header.take_logger(field, at, has_mark, logger_endings)
        else header.take_field(field, end, has_mark)
    }

    at = next

    if certainty == :plain_word or (plain_words > 0 and certainty == :possible) {
      plain_words += 1
      if not header.has_time or header.level is not none or plain_words > max_plain_words { break }
      continue
    }

    // The message may itself begin with spaces or marks, so it can start anywhere among them.
    for start in min(end + 1, next)..=next { header.starts.push(start) }
    plain_words = 0
    if certainty == :certain { header.certain_end = next }
    if certainty != :possible { header.likely_end = next }
  }

  header
}

// Syslog writes a time, as "Jan  8 03:00:01" or "2027-01-08T03:00:01Z", a host and then a program.
fn syslog_program_start(line: [u8]) -> Int? {
  var fields = List<[u8]>(), at = 0
  while fields.size < 4 and at < line.size {
    end = field_end(line, at)
    fields.push(line[at..end])
    at = separators_end(line, end)
    match fields {
      [time, _] if time.get(10) == 'T' and has_clock_time(time) => return at
      [month, _, time, _] if is_calendar_word(month) and has_clock_time(time) => return at
      else => {}
    }
  }

  none
}

fn is_calendar_word(field: [u8]) -> Bool { calendar_words.any(word => word.bytes == field) }

// Notes the first logger's name. One such as "payments" could as well be the message's first word.
fn Header.take_logger(
  edit self,
  field: [u8],
  start: Int,
  has_mark: Bool,
  logger_endings: Endings,
) -> Certainty? {
  margin = if field.starts_with("[") and field.ends_with("]") { 1 } else { 0 }
  name = field[margin..field.size - margin]
  if @logger is not none or not logger_endings.recognizes(name) { return none }

  has_begun = @has_time or @level is not none
  if not has_begun and not has_mark { return none }

  @logger = (start + margin, start + margin + name.size)
  is_set_off = has_mark or margin > 0  // A bare "root" may be a user.
  is_unmistakable = name.has('.') or name == "__main__" or (name == "root" and is_set_off)
  if has_begun and is_unmistakable { :certain } else { :likely }
}

// Notes the first time and the first level. `has_mark` says that a `:`, `|` or `-` follows.
fn Header.take_field(edit self, field: [u8], end: Int, has_mark: Bool) -> Certainty {
  is_bracketed = field.starts_with("[") or field.starts_with("(")
  is_numeric = field.all(byte => numeric_bytes.has(byte)) and field.any(byte => byte.is_digit())
  is_first_time = not @has_time and (is_numeric or is_bracketed) and has_clock_time(field)
  if is_first_time { @has_time = true }
  if @level is none and level_in(field, is_bracketed) is some(named) {
    @level = (named, end)
    return :certain
  }

  // A level and a logger make a whole header, as in Python's default format.
  if is_first_time {
    return if @level is none or @logger is none { :certain } else { :likely }
  }

  if field.ends_with("]") or (has_mark and field.has('.') and not is_numeric) { return :likely }
  if @has_time and worker_names.any(name => field.starts_with(name)) { return :likely }

  is_calendar = @level is none and is_calendar_word(field)
  is_marked = has_mark or is_bracketed or field.has('.') or field.has('=')
  if is_numeric or is_calendar or is_marked { :possible } else { :plain_word }
}

fn level_in(field: [u8], is_bracketed: Bool) -> Level? {
  if not is_bracketed { return level.from_word(try field.utf8()) }

  inside = words(field)
  if inside is [only] { return level.from_any_case(only) }
  inside.filter_map(word => level.from_word(try word.utf8())).first()
}

// If the text's first word is a level as a header would spell it, returns its size, and else 0.
pub fn opening_level_size(text: [u8]) -> Int {
  claim 0 <= result <= min(text.count(is_word_byte), level.max_word_size)

  start = text.find_where(is_word_byte) else return 0
  rest = text[start..]
  word = rest[..rest.find_where(byte => not is_word_byte(byte)) else rest.size]
  is_alone_in_brackets = text[..start].find_last_where(byte => byte is '[' | '(') is some(open)
    and words(text[open..field_end(text, open)]).size == 1
  if level_in(word, is_alone_in_brackets) is none { 0 } else { word.size }
}

fn has_clock_time(field: [u8]) -> Bool {
  for at in 0..field.size {
    if is_colon_in_time(field, at) { return true }
  }

  false
}

// Digits on both sides aren't enough, since "10.0.0.1:8080" and "api.v2:250" have those too.
fn is_colon_in_time(text: [u8], at: Int) -> Bool {
  [':', tens, units, ..] = text[at..] else return false
  if not tens.is_digit() or not units.is_digit() { return false }

  match text[..at] {
    [hour] | [.., ' ' | '[' | '(', hour] => hour.is_digit()
    [first, second] => first.is_digit() and second.is_digit()
    [.., before, first, second] => {
      is_apart = before == 'T' or (before != '.' and not is_word_byte(before))
      is_apart and first.is_digit() and second.is_digit()
    }
    [] => false
  }
}

// A field is what's in a pair of brackets, or else runs up to a separator.
fn field_end(line: [u8], start: Int) -> Int {
  claim start <= result and is_between_words(line, result)

  if line[start] is '[' | '(' {
    closer: u8 = if line[start] == '[' { ']' } else { ')' }
    return start + (line[start..].find(closer) else return start) + 1
  }

  var end = start
  while end < line.size and not is_separator(line, end) { end += 1 }
  end
}

fn is_separator(line: [u8], at: Int) -> Bool {
  match line[at] {
    ' ' | '\t' | '|' => true
    ':' => not is_colon_in_time(line, at)
    '-' => line.get(at - 1) == ' ' and line.get(at + 1) == ' '
    else => false
  }
}

fn separators_end(line: [u8], start: Int) -> Int {
  claim start <= result and every at in start + 1..result + 1 { is_between_words(line, at) }

  var end = start
  while end < min(line.size, max_header_bytes) and is_separator(line, end) { end += 1 }
  end
}
