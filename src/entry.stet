// A line of the log, with what the log's format says about it.
import ./level { Level }

// A --format's message is a part of the line, after a header of this many bytes. A --json message
// is decoded, so the line doesn't have it as it is.
pub type Origin = in_line(header_size: Int) | decoded

// The lines of a message after its first. A plain log gives each a line of its own, but one JSON
// line holds them all.
pub type LaterLines = absent | blank | with_text

// What a line that fits the format holds. A value that it doesn't give is empty.
pub data Record {
  message: List<u8>,
  origin: Origin,
  later_lines: LaterLines = :absent,  // `message` leaves them out.
  level: Level? = none,
  logger: List<u8> = [],
  module: List<u8> = [],
  function: List<u8> = [],
  group: List<u8> = [],  // What's in the field that --group names.
}

// It's `unknown` if no format was given, and then the header has to be guessed.
pub type Content = unknown | misfit | record(Record)

// The group of the lines that are left with no value, as all are without --group.
pub const no_group = 0

// Only lines with the same `group` are neighbors.
pub data Entry { line: [u8], content: Content, group: Int }

// Blank ones don't count, since a message that's written a line at a time may have them too.
pub fn Entry.holds_later_lines(self) -> Bool {
  @content is :record(record) and record.later_lines is :with_text
}

// The text is one that a statement may be said to have written.
pub spec fn Entry.has_message(self, text: [u8]) -> Bool {
  match @content {
    :unknown => @line.ends_with(text)
    :misfit => text == @line
    :record(record) => text == record.message or (record.origin is :in_line(_) and text == @line)
  }
}
