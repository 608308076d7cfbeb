// Why the matcher finds values whenever there are any.
part of template

// `can_end` says where this blank's value can end, for the rest of the template to fit.
spec fn are_ends(blanks: [Blank], index: Int, message: [u8], can_end: [Bool]) -> Bool {
  blank = blanks.get(index) else return false
  can_end.size == message.size + 1 and every end in 0..message.size + 1 {
    can_end[end]
      == (appears_at(message, blank.after.bytes, end)
        and fits_from(blanks, index + 1, message, end + blank.after.size))
  }
}

// A value that begins at `start` can end at `earliest` or beyond it.
spec fn has_end(kind: Kind, can_end: [Bool], message: [u8], start: Int, earliest: Int) -> Bool {
  any end in 0..can_end.size {
    earliest <= end and can_hold(kind, message, start, end) and can_end[end]
  }
}

proof fn fits_by_ends(blanks: [Blank], index: Int, message: [u8], can_end: [Bool], start: Int) {
  require 0 <= index < blanks.size, are_ends(blanks, index, message, can_end)
  claim fits_from(blanks, index, message, start)
    == has_end(blanks[index].kind, can_end, message, start, start)
}

proof fn value_grows_leftward(kind: Kind, can_end: [Bool], message: [u8], at: Int) {
  require 0 <= at <= message.size, can_end.size == message.size + 1

  spec has_value = has_end(kind, can_end, message, at, at + 1)
  claim has_value
    == (at < message.size
      and kind.allows(message[at])
      and (can_end[at + 1] or has_end(kind, can_end, message, at + 1, at + 2)))
  claim has_end(kind, can_end, message, at, at)
    == (has_value or (kind.can_be_empty() and can_end[at]))

  prove can_hold(kind, message, at, at) == kind.can_be_empty()
  prove can_hold(kind, message, at, at + 1) == (at < message.size and kind.allows(message[at]))
  prove every end in at + 2..message.size + 1 {
    can_hold(kind, message, at, end)
      == (kind.allows(message[at]) and can_hold(kind, message, at + 1, end))
  }
}

spec fn fits_beyond(blanks: [Blank], index: Int, message: [u8], passed: Int) -> Bool {
  any start in passed..message.size + 1 { fits_from(blanks, index, message, start) }
}

// The first copy of a blank's text is no later than the one that a fit uses.
proof fn search_keeps_a_fit(blanks: [Blank], index: Int, message: [u8], passed: Int) {
  require 0 <= index < blanks.size, 0 <= passed <= message.size

  spec text = blanks[index].after.bytes
  claim if fits_beyond(blanks, index, message, passed) {
    message[passed..].find_bytes(text) is some(at)
      and fits_beyond(blanks, index + 1, message, passed + at + text.size)
  }

  if fits_beyond(blanks, index, message, passed) {
    prove any end in passed..message.size + 1 {
      appears_at(message, text, end) and fits_from(blanks, index + 1, message, end + text.size)
    }

    prove every end in passed..message.size + 1 {
      if appears_at(message, text, end) { appears_at(message[passed..], text, end - passed) }
    }
  }
}

proof fn fits_after_values(template: Template, values: [List<u8>], count: Int) {
  require 0 <= count <= values.size, values.size == template.blanks.size
  require every at, value in values { can_hold(template.blanks[at].kind, value, 0, value.size) }
  decreases values.size - count

  spec message = filled(template, values)
  spec done = filled(template, values[..count])
  claim appears_at(message, done, 0) and fits_from(template.blanks, count, message, done.size)

  if count < values.size {
    fits_after_values(template, values, count + 1)
    spec blank = template.blanks[count]
    spec end = done.size + values[count].size
    prove filled(template, values[..count + 1]) == done + values[count] + blank.after.bytes
    prove message[done.size..end] == values[count]
    prove can_hold(blank.kind, message, done.size, end)
    prove appears_at(message, blank.after.bytes, end)
  }
}
