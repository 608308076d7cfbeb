// A template's wording is its fixed letters and digits, which are what it vouches for in a message.
import ./template { Template }

// Every byte of a non-ASCII character counts, so that words in any script do.
pub fn is_word_byte(byte: u8) -> Bool { byte >= 0x80 or byte.is_letter() or byte.is_digit() }

pub spec fn fixed_word_bytes(template: Template) -> Int {
  claim result >= 0

  template.lead.bytes.count(is_word_byte)
    + template.blanks.sum(blank => blank.after.bytes.count(is_word_byte))
}

pub fn wording_size(template: Template) -> Int {
  claim result == fixed_word_bytes(template)

  template.lead.bytes.count(is_word_byte)
    + template.blanks.sum(blank => blank.after.bytes.count(is_word_byte))
}

// A template such as "{a} in {b}" fits many lines that it didn't write.
pub fn is_vague(template: Template) -> Bool {
  template.lead.is_blank() and wording_size(template) < 5 and not template.blanks.is_empty()
}
