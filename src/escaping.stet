// Anyone may have chosen what's in a log, so nothing in it gets to control the terminal. Each byte
// of a control character or of broken UTF-8 is written as \xNN.
part proofs/escapes

import system

// The text has no line break, and no other ASCII control character but a tab.
pub spec fn is_printable(text: [u8]) -> Bool {
  every byte in text { byte == '\t' or (byte >= ' ' and byte != 0x7f) }
}

// The bytes that a reader gets back from what's between a pair of quotes. It's none if there's a
// quote that would end them early, or a backslash that means nothing.
pub spec fn unescaped(text: [u8]) -> List<u8>? {
  decreases text.size

  match text {
    [] => some([])
    ['\\', '"' | '\\', ..] => [text[1]] + try unescaped(text[2..])
    ['\\', 'x', high, low, ..] => [try hex_byte(high, low)] + try unescaped(text[4..])
    ['\\' | '"', ..] => none
    [byte, ..] => [byte] + try unescaped(text[1..])
  }
}

pub spec fn unquoted(text: [u8]) -> List<u8>? {
  if text is ['"', .., '"'] { unescaped(text[1..text.size - 1]) } else { none }
}

spec fn hex_byte(high: u8, low: u8) -> u8? {
  u8.of(16 * Int(try high.to_digit(16)) + Int(try low.to_digit(16)))
}

// The text has all of the bytes, in order, and nothing else. Only one that isn't printable ASCII
// may be written as \xNN.
pub spec fn spells(text: [u8], bytes: [u8]) -> Bool {
  decreases bytes.size

  last = bytes.last() else return text.is_empty()
  earlier = bytes[..bytes.size - 1]
  if text.last() == last and spells(text[..text.size - 1], earlier) { return true }

  text is [.., '\\', 'x', high, low]
    and hex_byte(high, low) == last
    and last is not ' '..='~'
    and spells(text[..text.size - 4], earlier)
}

pub fn escaped(bytes: [u8], is_quoted: Bool = false) -> Text {
  claim is_printable(result.bytes)
  claim if is_quoted { unescaped(result.bytes) == bytes } else { spells(result.bytes, bytes) }

  var text = "", at = 0
  while at < bytes.size {
    invariant 0 <= at <= bytes.size and is_printable(text.bytes)
    invariant stands_for(text.bytes, bytes[..at], is_quoted)

    spec before = text.bytes
    match bytes.decode_char(at) {
      some((char, size)) if char == '\t' or not char.is_unsafe_to_print() => {
        if is_quoted and char is '"' | '\\' { text.push('\\') }
        text.push_char(char)

        spec added = bytes[at..at + size]
        spec is_marked = is_quoted and char is '"' | '\\'
        prove text.bytes == if is_marked { before + ['\\'] + added } else { before + added }
        prove if char is '"' | '\\' {
          added is ['"' | '\\']
        } else {
          not added.has('"') and not added.has('\\')
        }

        prove bytes[..at + size] == bytes[..at] + added
        prove stands_for(text.bytes, bytes[..at] + added, is_quoted) by {
          if is_marked {
            adding_a_marked_byte(before, bytes[..at], added)
          } else {
            adding_plain_bytes(before, bytes[..at], added, is_quoted)
          }
        }

        at += size
      }
      else => {
        digits = bytes[at].hex(2)
        text.add("\\x{digits}")

        proof adding_a_hex_byte(before, bytes[..at], bytes[at], digits.bytes, is_quoted)
        prove bytes[..at + 1] == bytes[..at] + [bytes[at]]
        at += 1
      }
    }
  }

  text
}

// For text with a file's name in it, where a byte that isn't UTF-8 is held as a private character.
pub fn escaped_with_names(text: Str) -> Text { escaped(system.raw_name_bytes(text)) }

pub fn quoted(bytes: [u8]) -> Text {
  claim is_printable(result.bytes) and unquoted(result.bytes) == bytes

  "\"{escaped(bytes, is_quoted: true)}\""
}
