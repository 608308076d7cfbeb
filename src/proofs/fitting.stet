// Why the matcher finds values whenever there are any.
part of template

// `can_end` says where this blank's value can end, for the rest of the template to fit.
spec fn are_ends(blanks: [Blank], index: Int, message: [u8], can_end: [Bool]) -> Bool {
  blank = blanks.get(index) else return false
  can_end.size == message.size + 1 and every end in 0..message.size + 1 {
    can_end[end]
      == (appears_at(message, blank.after.bytes, end)
        and fits_from(blanks, index + 1, message, end + blank.after.size))
  }
}

// A value that begins at `start` can end at `earliest` or beyond it.
spec fn has_end(kind: Kind, can_end: [Bool], message: [u8], start: Int, earliest: Int) -> Bool {
  any end in 0..can_end.size {
    earliest <= end and can_hold(kind, message, start, end) and can_end[end]
  }
}

// A number that's in this state at `at` can go on to one of the ends.
spec fn reaches_end(
  notation: Notation,
  state: State,
  can_end: [Bool],
  message: [u8],
  at: Int,
) -> Bool {
  any end in 0..min(can_end.size, message.size + 1) {
    0 <= at <= end and can_end[end] and notation.completes(state, message[at..end])
  }
}

spec fn fits_beyond(blanks: [Blank], index: Int, message: [u8], passed: Int) -> Bool {
  any start in passed..message.size + 1 { fits_from(blanks, index, message, start) }
}

proof fn fits_after_values(template: Template, values: [List<u8>], count: Int) {
  require 0 <= count <= values.size, values.size == template.blanks.size
  require every at, value in values { template.blanks[at].kind.holds(value) }
  decreases values.size - count

  spec message = filled(template, values)
  spec done = filled(template, values[..count])
  claim appears_at(message, done, 0) and fits_from(template.blanks, count, message, done.size)

  if count < values.size { fits_after_values(template, values, count + 1) }
}
