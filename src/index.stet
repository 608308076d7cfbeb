// An index of templates by their fixed words, so that a line is tried against only a few of them.
import ./template { Template }

// Every byte of a non-ASCII character counts, so that words in any script do.
pub fn is_word_byte(byte: u8) -> Bool { byte >= 0x80 or byte.is_letter() or byte.is_digit() }

pub fn words(text: [u8]) -> List<[u8]> {
  text.chunks_by(is_word_byte).filter(run => is_word_byte(run[0]))
}

// The size of a template's fixed words, which is how much of a message it vouches for.
pub fn wording(template: Template) -> Int {
  template.lead.bytes.count(is_word_byte)
    + template.blanks.sum(blank => blank.after.bytes.count(is_word_byte))
}

// A template such as "{a}: {b}" would fit nearly any line, and says nothing about it.
pub fn is_searchable(template: Template) -> Bool {
  wording(template) > 0 or (template.blanks.is_empty() and not template.lead.is_blank())
}

// The words that every message from this template has. That leaves out one that touches a blank,
// since "{n}ms" makes the word "15ms".
fn whole_words(template: Template) -> List<[u8]> {
  var found = words_apart(template.lead, false, not template.blanks.is_empty())
  for at, blank in template.blanks {
    found.append(words_apart(blank.after, true, at + 1 < template.blanks.size))
  }

  found
}

fn words_apart(text: [u8], follows_blank: Bool, precedes_blank: Bool) -> List<[u8]> {
  var start = 0, end = text.size
  while follows_blank and start < end and is_word_byte(text[start]) { start += 1 }
  while precedes_blank and start < end and is_word_byte(text[end - 1]) { end -= 1 }
  words(text[start..end])
}

// Each template is filed under its rarest whole word. One that has none, as is usual in Chinese or
// Japanese, is tried against every line.
pub type Index { by_word: Map<List<u8>, List<Size>>, unfiled: List<Size> }

pub fn Index.new(templates: [Template]) -> Index {
  var uses_of = Map<List<u8>, Int>()
  for template in templates {
    for word in whole_words(template) { uses_of.increment(word) }
  }

  var index = Index { by_word: Map(), unfiled: [] }
  for position, template in templates {
    if not is_searchable(template) { continue }
    match whole_words(template).min_by(word => uses_of.get(word) else panic("it was counted")) {
      some(rarest) => index.by_word.get_or_insert(rarest, []).push(position)
      none => index.unfiled.push(position)
    }
  }

  index
}

// Returns, in order, the positions of the templates that may fit the text, or any part of it that
// doesn't cut a word in two.
pub fn Index.lookup(self, text: [u8]) -> List<Size> {
  var distinct = words(text)
  distinct.sort()
  distinct.dedup()

  var found = copy @unfiled
  for word in distinct {
    if @by_word.get(word) is some(positions) { found.extend(positions) }
  }

  found.sort()
  found
}
