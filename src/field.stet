// One field of a logging format, such as `%(levelname)-8s`, and what it can hold.
import ./level
import ./number { Notation, State }
import ./runs { Line }
import ./time_format { TimeFormat }

pub type Kind = message | text | level | thread | time(TimeFormat) | number(Notation)

// The side on which Python puts spaces to fill a width.
type Padding = unpadded | left | right

pub type Field {
  pub readonly name: Text,
  pub readonly kind: Kind,
  width: Int,  // In characters.
  padding: Padding,
}

const flag_bytes = ascii_set("#0- +")
const digits = ascii_set("0123456789")

// Reads the field that the text begins with, if any, and returns the rest of the text too.
pub fn Field.parse(text: Str, time: TimeFormat) -> (Field, Str)? {
  (name, some(after)) = (try text.strip_prefix("%(")).cut(')') else return none
  if name.is_empty() { return none }

  flags = after[..after.skip(0, flag_bytes)]
  var at = after.skip(flags.size, digits)
  width = if at == flags.size { 0 } else { try after[flags.size..at].to_int() }
  if after.get(at) == '.' { at = after.skip(at + 1, digits) }

  is_padded = width > 0 or flags.has(' ')
  kind: Kind = match try after.get(at) {
    's' => text_kind(name, time)
    'd' => :number(Notation { is_padded })
    'f' => :number(Notation { is_float: true, is_padded })
    else => return none
  }

  padding: Padding = if width == 0 { :unpadded } else if flags.has('-') { :right } else { :left }
  (Field { name, kind, width, padding }, after[at + 1..])
}

fn text_kind(name: Str, time: TimeFormat) -> Kind {
  match name {
    "message" => :message
    "levelname" => :level
    "threadName" => :thread
    "asctime" => :time(time)
    else => :text
  }
}

// Takes the padding off the text that the field took.
pub fn Field.value(self, text: [u8]) -> [u8] {
  from text
  claim text.contains(result)

  if @kind is :number(_) { return text.trim_chars(" ") }

  // Python only pads up to the width, so a longer message's spaces are its own.
  if @kind is :message and after_chars(text, 0, @width) != text.size { return text }

  match @padding {
    :unpadded => text
    :left => text[text.skip(0, " ")..]
    :right => text[..(text.find_last_where(byte => byte != ' ') else -1) + 1]
  }
}

// Returns the position `count` characters on. A byte that isn't UTF-8 counts as one.
pub fn after_chars(text: [u8], start: Int, count: Int) -> Int? {
  var at = start
  for _ in 0..count {
    if at == text.size { return none }
    at += if text.decode_char(at) is some((_, size)) { size } else { 1 }
  }

  at
}

// Chooses where the field ends if it begins at `start`. `ends` has, in order, the positions from
// which the rest of the format fits.
pub fn Field.end(self, line: Line, start: Int, ends: [Int]) -> Int? {
  earliest = try after_chars(line.bytes, start, @width)
  wide_enough = ends[ends.partition_point(end => end < earliest)..]
  if wide_enough.is_empty() { return none }

  value_start = if @padding == :left { line.skip(start, :spaces) } else { start }
  match @kind {
    :message => wide_enough.last()
    :text => wide_enough.first()
    :level => @level_end(line, value_start, wide_enough)
    :thread =>
      @padded_end(line, default_thread_end(line, value_start), wide_enough) else wide_enough.first()
    :time(time) => time.ends(line.bytes, value_start)
      .filter_map(end => @padded_end(line, end, wide_enough))
      .first()
    :number(notation) => number_end(notation, line, start, wide_enough)
  }
}

fn first_between(ends: [Int], first: Int, last: Int) -> Int? {
  found = try ends.get(ends.partition_point(end => end < first))
  if found <= last { found } else { none }
}

// The first of the ends that has only padding between it and the value's end.
fn Field.padded_end(self, line: Line, value_end: Int?, ends: [Int]) -> Int? {
  first = try value_end
  first_between(ends, first, if @padding == :right { line.skip(first, :spaces) } else { first })
}

fn Field.level_end(self, line: Line, start: Int, ends: [Int]) -> Int? {
  capitals_end = line.skip(start, :capitals)
  if first_between(ends, start + 1, capitals_end) is some(end) { return end }
  if capitals_end > start and @padded_end(line, capitals_end, ends) is some(end) { return end }

  for word_end in capitals_end + 1..=min(line.skip(start, :letters), start + level.max_word_size) {
    end = @padded_end(line, word_end, ends) else continue
    if level.from_any_case(line.bytes[start..word_end]) is not none { return end }
  }

  none
}

const name_enders = ascii_set(" )")

// Python names a thread after the function that it runs, as in "Thread-1 (worker)".
fn default_thread_end(line: Line, start: Int) -> Int? {
  if not line.bytes[start..].starts_with("Thread-") { return none }

  digits_start = start + "Thread-".size
  digits_end = line.skip(digits_start, :digits)
  if digits_end == digits_start or not line.bytes[digits_end..].starts_with(" (") { return none }

  name_start = digits_end + " (".size
  name_end = name_start + try line.bytes[name_start..].find_in(name_enders)
  if name_end > name_start and line.bytes[name_end] == ')' { name_end + 1 } else { none }
}

fn number_end(notation: Notation, line: Line, start: Int, ends: [Int]) -> Int? {
  var state = State.start, at = start
  while at < line.bytes.size {
    next = notation.next(state, line.bytes[at])
    if next == :refused { break }

    // A state that repeats lasts to the end of its run.
    last = match next {
      _ if next != state => at + 1
      :start | :finished => line.skip(at + 1, :spaces)
      :zeros => line.skip(at + 1, :zeros)
      else => line.skip(at + 1, :digits)
    }

    if next.is_complete and first_between(ends, at + 1, last) is some(end) { return end }
    state = next
    at = last
  }

  none
}
