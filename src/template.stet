// A message template is fixed text with blanks in it. This module recovers the values that were in
// the blanks from a message.

// What a blank can hold. Only Python's `%` conversions promise a number, since an object can
// answer a format spec such as `{amount:.2f}` with any text.
pub type Kind = anything | integer | number

// `name` is the expression that fills the blank, and `after` is the fixed text that follows it.
pub data Blank { name: Text, kind: Kind = :anything, after: Text = "" }

// `lead` is the fixed text before the first blank.
pub data Template { lead: Text, blanks: List<Blank> = [] }

// `is_ambiguous` says that other values would have made the same message.
pub data Recovered { values: List<List<u8>>, is_ambiguous: Bool = false }

// The message that a template makes when its first blanks are given these values.
pub spec fn filled(template: Template, values: [List<u8>]) -> [u8] {
  last = values.last() else return template.lead.bytes
  blank = template.blanks.get(values.size - 1) else return []
  filled(template, values[..values.size - 1]) + last + blank.after.bytes
}

pub spec fn reproduces(template: Template, values: [List<u8>], message: [u8]) -> Bool {
  values.size == template.blanks.size and filled(template, values) == message
}

const integer_bytes = ascii_set("0123456789-")
const number_bytes = ascii_set("0123456789+-. eEinfaINFA")  // With padding, "inf" and "nan".

fn Kind.allows(self, byte: u8) -> Bool {
  match self {
    :anything => true
    :integer => integer_bytes.has(byte)
    :number => number_bytes.has(byte)
  }
}

fn Kind.can_be_empty(self) -> Bool { self == :anything }

// Returns the values that make this template into the message, or none if there are none. Where
// there's a choice, each blank from the left takes as little as it can.
pub fn Template.recover(self, message: [u8]) -> Recovered? {
  claim if result is some(found) { reproduces(self, found.values, message) }

  if not message.starts_with(@lead) or not @has_fixed_text_of(message) { return none }

  ends = possible_ends(@blanks, message)
  var values = List<List<u8>>(), at = @lead.size, is_ambiguous = false
  for index, blank in @blanks {
    invariant values.size == index and 0 <= at <= message.size
    invariant filled(self, values) == message[..at]

    end = try first_end(blank.kind, ends[index], message, at, at)
    if first_end(blank.kind, ends[index], message, at, end + 1) is not none { is_ambiguous = true }
    if not message[end..].starts_with(blank.after) {
      panic("a value's end is followed by its text")
    }

    values.push(copy message[at..end])
    at = end + blank.after.size
  }

  if at == message.size { Recovered { values, is_ambiguous } } else { none }
}

// A quick test that turns most messages away: each piece of fixed text has to be there, in order.
fn Template.has_fixed_text_of(self, message: [u8]) -> Bool {
  var rest = message
  for blank in @blanks {
    at = rest.find_bytes(blank.after) else return false
    rest = rest[at + blank.after.size..]
  }

  true
}

// For each blank and each position in the message, says whether the rest of the template fits if
// the blank's value ends there. Working from the right like this needs no backtracking, so no
// message can make matching take exponential time.
fn possible_ends(blanks: [Blank], message: [u8]) -> List<List<Bool>> {
  var ends = List<List<Bool>>()
  var rest_fits = List.filled_by(message.size + 1, at => at == message.size)
  for _, blank in reverse blanks {
    can_end = List.filled_by(message.size + 1, at => {
      next = at + blank.after.size
      next <= message.size and rest_fits[next] and message[at..].starts_with(blank.after)
    })

    var has_value = false  // Whether a value of one byte or more can start at `at`.
    for at in reverse 0..message.size + 1 {
      has_value =
        at < message.size and blank.kind.allows(message[at]) and (can_end[at + 1] or has_value)
      rest_fits[at] = has_value or (blank.kind.can_be_empty() and can_end[at])
    }

    ends.push(can_end)
  }

  ends.reverse()
  ends
}

// Returns the first position from `earliest` on where a value that begins at `start` can end.
fn first_end(kind: Kind, can_end: [Bool], message: [u8], start: Int, earliest: Int) -> Int? {
  claim if result is some(end) { start <= end <= message.size }

  for end in start..message.size + 1 {
    if end > start and not kind.allows(message[end - 1]) { return none }
    if end >= earliest and can_end[end] and (end > start or kind.can_be_empty()) { return end }
  }

  none
}

// Returns the template with each blank's label in braces. Its own braces are doubled.
pub fn Template.display(self) -> Text {
  var text = double_braces(@lead)
  for at, blank in @blanks {
    text.add("\{{blank.label(at + 1)}}{double_braces(blank.after)}")
  }

  text
}

// A brace in a blank's name would read as fixed text, or as the end of the blank. So such a blank
// goes by its number, which no Python expression can be mistaken for.
fn Blank.label(self, number: Int) -> Text {
  if @name.has('{') or @name.has('}') { "value {number}" } else { @name }
}

fn double_braces(text: Str) -> Text { text.replace("\{", "\{\{").replace("}", "}}") }
