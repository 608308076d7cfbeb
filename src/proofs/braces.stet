// Why a displayed template reads back.
part of template

proof fn readings_join(left: [u8], left_values: [List<u8>], right: [u8], right_values: [List<u8>]) {
  decreases left.size
  claim if with_values(left, left_values) is some(start)
      and with_values(right, right_values) is some(rest) {
    with_values(left + right, left_values + right_values) == start + rest
  }

  if left.size > 0 and with_values(left, left_values) is not none {
    spec is_doubled = left is ['{', '{', ..] | ['}', '}', ..]
    spec is_blank = left[0] == '{' and not is_doubled
    spec size = if is_doubled { 2 } else if is_blank { (left.find('}') else 0) + 1 } else { 1 }
    spec used = if is_blank { 1 } else { 0 }
    readings_join(left[size..], left_values[used..], right, right_values)
    prove (left + right)[size..] == left[size..] + right
  }
}

proof fn blank_takes_a_value(label: [u8], after: [u8], value: [u8]) {
  require not label.has('{'), not label.has('}')

  spec shown = ['{'] + label + ['}'] + after
  claim if with_values(after, []) is some(text) { with_values(shown, [value]) == value + text }
}

proof fn finding_one_byte(text: [u8], byte: u8) { claim text.find_bytes([byte]) == text.find(byte) }

proof fn replacing_starts_at_first_byte(first: u8, rest: [u8], byte: u8, by: [u8]) {
  claim ([first] + rest).replace([byte], by)
    == (if first == byte { by } else { [first] }) + rest.replace([byte], by)

  spec text = [first] + rest
  finding_one_byte(text, byte)

  // Past another byte, the first match is the rest's.
  if first != byte and rest.find(byte) is some(at) { prove text.find(byte) == at + 1 }
}

spec fn doubled(text: [u8]) -> [u8] { text.replace(['{'], ['{', '{']).replace(['}'], ['}', '}']) }

proof fn doubled_braces_read_back(text: [u8]) {
  decreases text.size
  claim with_values(doubled(text), []) == text

  if text.size > 0 {
    spec first = text[0]
    spec rest = text[1..]
    spec opened = rest.replace(['{'], ['{', '{'])
    doubled_braces_read_back(rest)
    replacing_starts_at_first_byte(first, rest, '{', ['{', '{'])
    replacing_starts_at_first_byte(first, opened, '}', ['}', '}'])
    replacing_starts_at_first_byte(first, [first] + opened, '}', ['}', '}'])

    // The first byte is doubled, and read back, apart from the rest.
    spec start: [u8] = if first is '{' | '}' { [first, first] } else { [first] }
    prove doubled(text) == start + doubled(rest)
    readings_join(start, [], doubled(rest), [])
  }
}
