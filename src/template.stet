// A message template is fixed text with blanks in it. This module recovers the values that were in
// the blanks from a message.
part proofs/braces, proofs/fitting

import ./number { Notation, State }

// What a blank can hold. Only Python's `%` conversions promise a number, since an object can
// answer a format spec such as `{amount:.2f}` with any text.
pub type Kind = anything | number(Notation)

// `name` is the expression that fills the blank, and `after` is the fixed text that follows it.
pub data Blank { name: Text, kind: Kind = :anything, after: Text = "" }

// `lead` is the fixed text before the first blank.
pub data Template { lead: Text, blanks: List<Blank> = [] }

// `is_ambiguous` says that other values would have made the same message.
pub data Recovered { values: List<List<u8>>, is_ambiguous: Bool = false }

// The message that a template makes when its first blanks are given these values.
pub spec fn filled(template: Template, values: [List<u8>]) -> [u8] {
  last = values.last() else return template.lead.bytes
  blank = template.blanks.get(values.size - 1) else return []
  filled(template, values[..values.size - 1]) + last + blank.after.bytes
}

// The values make the message, and each is one that its blank can hold.
pub spec fn reproduces(template: Template, values: [List<u8>], message: [u8]) -> Bool {
  values.size == template.blanks.size
    and filled(template, values) == message
    and every at, value in values { template.blanks[at].kind.holds(value) }
}

pub spec fn Kind.holds(self, value: [u8]) -> Bool {
  match self {
    :anything => true
    :number(notation) => notation.completes(:start, value)
  }
}

// A blank of this kind can hold the part of the message from `start` to `end`.
spec fn can_hold(kind: Kind, message: [u8], start: Int, end: Int) -> Bool {
  0 <= start <= end <= message.size and kind.holds(message[start..end])
}

// The blanks from `index` on, with the text after each, can make the message from `start` on.
pub spec fn fits_from(blanks: [Blank], index: Int, message: [u8], start: Int) -> Bool {
  decreases blanks.size - index

  blank = blanks.get(index) else return start == message.size
  any end in 0..message.size + 1 {
    can_hold(blank.kind, message, start, end)
      and appears_at(message, blank.after.bytes, end)
      and fits_from(blanks, index + 1, message, end + blank.after.size)
  }
}

pub spec fn fits(template: Template, message: [u8]) -> Bool {
  appears_at(message, template.lead.bytes, 0)
    and fits_from(template.blanks, 0, message, template.lead.size)
}

// Whatever is put in a template's blanks, it fits the message, unless a blank for a number was
// given something else.
pub proof fn fits_its_messages(template: Template, values: [List<u8>]) {
  require values.size == template.blanks.size
  require every at, value in values { template.blanks[at].kind.holds(value) }
  claim fits(template, filled(template, values))

  fits_after_values(template, values, 0)
}

// Returns the values that make this template into the message, or none if there are none. Where
// there's a choice, each blank from the left takes as little as it can.
pub fn Template.recover(self, message: [u8]) -> Recovered? {
  claim if result is some(found) { reproduces(self, found.values, message) }
  claim (result is not none) == fits(self, message)

  if not message.starts_with(@lead) or not @has_fixed_text_of(message) { return none }

  ends = possible_ends(@blanks, message)
  var values = List<List<u8>>(), at = @lead.size, is_ambiguous = false
  for index, blank in @blanks {
    invariant values.size == index and 0 <= at <= message.size
    invariant filled(self, values) == message[..at]
    invariant fits(self, message) == fits_from(@blanks, index, message, at)

    end = try first_end(blank.kind, ends[index], message, at, at)
    if first_end(blank.kind, ends[index], message, at, end + 1) is not none { is_ambiguous = true }

    values.push(copy message[at..end])
    at = end + blank.after.size
  }

  if at == message.size { Recovered { values, is_ambiguous } } else { none }
}

// A quick test that turns most messages away: each piece of fixed text has to be there, in order.
fn Template.has_fixed_text_of(self, message: [u8]) -> Bool {
  claim if fits(self, message) { result }

  var passed = 0
  for index, blank in @blanks {
    // The first copy of each piece is no later than the one that a fit uses.
    invariant if fits(self, message) { fits_beyond(@blanks, index, message, passed) }

    at = message[passed..].find_bytes(blank.after) else return false
    passed += at + blank.after.size
  }

  true
}

// For each blank and each position in the message, says whether the rest of the template fits if
// the blank's value ends there. Working from the right like this needs no backtracking, so no
// message can make matching take exponential time.
fn possible_ends(blanks: [Blank], message: [u8]) -> List<List<Bool>> {
  claim result.size == blanks.size
  claim every index in 0..blanks.size { are_ends(blanks, index, message, result[index]) }

  var ends = List.filled(blanks.size, List<Bool>())
  var rest_fits = List.filled_by(message.size + 1, at => at == message.size)
  for index, blank in reverse blanks {
    invariant index == 0
      or every at in 0..message.size + 1 { rest_fits[at] == fits_from(blanks, index, message, at) }

    can_end = List.filled_by(message.size + 1, at => {
      next = at + blank.after.size
      next <= message.size and rest_fits[next] and message[at..].starts_with(blank.after)
    })

    if index > 0 { mark_starts(blank.kind, can_end, message, edit rest_fits) }
    ends[index] = can_end
  }

  ends
}

// Marks the positions where a value can start, given those where it can end.
fn mark_starts(kind: Kind, can_end: [Bool], message: [u8], edit can_start: [Bool]) {
  require can_end.size == message.size + 1, can_start.size == message.size + 1
  claim every at in 0..message.size + 1 { can_start[at] == has_end(kind, can_end, message, at, at) }

  :number(notation) = kind else {
    last_end = can_end.find_last_where(is_end => is_end)
    for at in 0..message.size + 1 { can_start[at] = last_end is some(end) and at <= end }
    return
  }

  // For each State, whether a number that's in it at `at` can go on to an end. Mostly none can.
  var is_live = [false; number.state_count], has_live = false
  for at in reverse 0..message.size + 1 {
    invariant has_live == is_live.has(true) and (at <= message.size or not has_live)
    invariant every state: State {
      is_live[Int(state)] == reaches_end(notation, state, can_end, message, at)
    }

    if can_end[at] or has_live {
      is_live_next = is_live
      for state in State.all {
        is_live[Int(state)] = (can_end[at] and state.is_complete)
          or (has_live and is_live_next[Int(notation.next(state, message[at]))])
      }

      has_live = is_live.has(true)
    }

    can_start[at] = is_live[Int(State.start)]
  }
}

// Returns the first position from `earliest` on where a value that begins at `start` can end.
fn first_end(kind: Kind, can_end: [Bool], message: [u8], start: Int, earliest: Int) -> Int? {
  require 0 <= start, can_end.size == message.size + 1
  claim if result is some(end) { start <= end <= message.size }
  claim if result is some(end) { can_hold(kind, message, start, end) and can_end[end] }
  claim (result is not none) == has_end(kind, can_end, message, start, earliest)

  var state = State.start
  for end in start..message.size + 1 {
    invariant if kind is :number(notation) {
      every later in end..message.size + 1 {
        can_hold(kind, message, start, later)
          == notation.completes(state, message[max(start, end - 1)..later])
      }
    }

    if kind is :number(notation) {
      if end > start { state = notation.next(state, message[end - 1]) }
      if state == :refused { return none }
      if not state.is_complete { continue }
    }

    if end >= earliest and can_end[end] { return end }
  }

  none
}

// The message that a reader gets by putting these values into a template as it's displayed. A
// doubled brace is a brace, and each pair of single ones takes the next value. It's none if a brace
// or a value is left over, or a value is missing.
pub spec fn with_values(shown: [u8], values: [List<u8>]) -> List<u8>? {
  decreases shown.size

  match shown {
    [] => if values.is_empty() { some([]) } else { none }
    ['{', '{', ..] | ['}', '}', ..] => [shown[0]] + try with_values(shown[2..], values)
    ['{', ..] => {
      end = try shown.find('}')
      (try values.first()) + try with_values(shown[end + 1..], values[1..])
    }
    ['}', ..] => none
    [byte, ..] => [byte] + try with_values(shown[1..], values)
  }
}

// Returns the template with each blank's label in braces. Its own braces are doubled.
pub fn Template.display(self) -> Text {
  // What's displayed makes the same messages as the template itself.
  claim every values: List<List<u8>> {
    if values.size == @blanks.size { with_values(result.bytes, values) == filled(self, values) }
  }

  var text = double_braces(@lead)
  for at, blank in @blanks {
    invariant every values: List<List<u8>> {
      if values.size == at { with_values(text.bytes, values) == filled(self, values) }
    }

    label = blank.label(at + 1)
    after = double_braces(blank.after)
    spec before = text
    text.add("\{{label}}{after}")
    prove every values: List<List<u8>> {
      if values.size == at + 1 { with_values(text.bytes, values) == filled(self, values) }
    } by {
      blank_takes_a_value(label.bytes, after.bytes, values[at])
      readings_join(before.bytes, values[..at], ['{'] + label.bytes + ['}'] + after.bytes, [
        values[at],
      ])
    }
  }

  text
}

// A brace in a blank's name would read as fixed text, or as the end of the blank. So such a blank
// goes by its number, which no Python expression can be mistaken for.
fn Blank.label(self, number: Int) -> Text {
  claim not result.bytes.has('{') and not result.bytes.has('}')

  if @name.has('{') or @name.has('}') { "value {number}" } else { @name }
}

fn double_braces(text: Str) -> Text {
  claim with_values(result.bytes, []) == text.bytes

  proof doubled_braces_read_back(text.bytes)
  text.replace("\{", "\{\{").replace("}", "}}")
}
