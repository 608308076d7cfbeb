// Why escaped text reads back.
part of escaping

spec fn stands_for(text: [u8], bytes: [u8], is_quoted: Bool) -> Bool {
  if is_quoted { unescaped(text) == bytes } else { spells(text, bytes) }
}

proof fn unescaping_joins(left: [u8], right: [u8]) {
  decreases left.size
  claim if unescaped(left) is some(start) and unescaped(right) is some(rest) {
    unescaped(left + right) == start + rest
  }

  if left.size > 0 and unescaped(left) is not none {
    spec size = if left[0] != '\\' { 1 } else if left[1] == 'x' { 4 } else { 2 }
    unescaping_joins(left[size..], right)
  }
}

proof fn adding_plain_bytes(text: [u8], bytes: [u8], added: [u8], is_quoted: Bool) {
  require stands_for(text, bytes, is_quoted)
  require if is_quoted { not added.has('"') and not added.has('\\') }
  decreases added.size
  claim stands_for(text + added, bytes + added, is_quoted)

  if added.first() is some(byte) {
    unescaping_joins(text, [byte])
    adding_plain_bytes(text + [byte], bytes + [byte], added[1..], is_quoted)
  }
}

proof fn adding_a_marked_byte(text: [u8], bytes: [u8], added: [u8]) {
  require stands_for(text, bytes, true), added is ['"' | '\\']
  claim stands_for(text + ['\\'] + added, bytes + added, true)

  unescaping_joins(text, ['\\'] + added)
}

proof fn adding_a_hex_byte(text: [u8], bytes: [u8], byte: u8, digits: [u8], is_quoted: Bool) {
  require stands_for(text, bytes, is_quoted), byte is not ' '..='~'
  require digits is [high, low] and hex_byte(high, low) == byte
  claim stands_for(text + ['\\', 'x'] + digits, bytes + [byte], is_quoted)

  unescaping_joins(text, ['\\', 'x'] + digits)
}
