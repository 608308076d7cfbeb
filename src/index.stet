// An index of templates by their fixed words, so that a line is tried against only a few of them.
part proofs/words

import ./template { Blank, Template, fits, fits_from }
import ./wording { fixed_word_bytes, is_word_byte }

// `word` is one of the text's words, and begins at `at`.
spec fn is_word_at(text: [u8], word: [u8], at: Int) -> Bool {
  word.size > 0
    and appears_at(text, word, at)
    and (every byte in word { is_word_byte(byte) })
    and (at == 0 or not is_word_byte(text[at - 1]))
    and (at + word.size == text.size or not is_word_byte(text[at + word.size]))
}

spec fn has_word(text: [u8], word: [u8]) -> Bool {
  any at in 0..text.size { is_word_at(text, word, at) }
}

// Cutting the text here doesn't cut a word in two.
pub spec fn is_between_words(text: [u8], at: Int) -> Bool {
  0 <= at <= text.size
    and (at == 0 or at == text.size or not is_word_byte(text[at - 1]) or not is_word_byte(text[at]))
}

pub fn words(text: [u8]) -> List<[u8]> {
  claim every word in result { has_word(text, word) }
  claim every word: List<u8> {
    if has_word(text, word) { result.has(word) }
  }

  proof runs_are_words(text)
  prove every word: List<u8> {
    if has_word(text, word) { text.chunks_by(is_word_byte).has(word) }
  } by {
    word_is_a_run(text, word)
  }

  text.chunks_by(is_word_byte).filter(run => is_word_byte(run[0]))
}

// A template such as "{a}: {b}" would fit nearly any line, and says nothing about it.
pub fn is_searchable(template: Template) -> Bool {
  // One fixed letter or digit is enough.
  claim if template.lead.bytes.any(is_word_byte) { result }
  claim if template.blanks.any(blank => blank.after.bytes.any(is_word_byte)) { result }
  claim if result and not template.blanks.is_empty() { fixed_word_bytes(template) > 0 }

  template.lead.bytes.any(is_word_byte)
    or template.blanks.any(blank => blank.after.bytes.any(is_word_byte))
    or (template.blanks.is_empty() and not template.lead.is_blank())
}

// The words that every message from this template has. That leaves out one that touches a blank,
// since "{n}ms" makes the word "15ms".
fn whole_words(template: Template) -> List<[u8]> {
  claim every word in result { is_whole_word(template, word) }

  var found = words_apart(template.lead, false, not template.blanks.is_empty())
  for at, blank in template.blanks {
    found.append(words_apart(blank.after, true, at + 1 < template.blanks.size))
  }

  found
}

fn words_apart(text: [u8], follows_blank: Bool, precedes_blank: Bool) -> List<[u8]> {
  claim every word in result { has_word_apart(text, word, follows_blank, precedes_blank) }

  var start = 0, end = text.size
  while follows_blank and start < end and is_word_byte(text[start]) {
    invariant follows_blank or start == 0

    start += 1
  }

  while precedes_blank and start < end and is_word_byte(text[end - 1]) {
    invariant precedes_blank or end == text.size

    end -= 1
  }

  words(text[start..end])
}

// Each template is filed under its rarest whole word. One that has none, as is usual in Chinese or
// Japanese, is tried against every line.
pub type Index {
  by_word: Map<List<u8>, List<Size>>,
  unfiled: List<Size>,
  pub readonly templates: ProofOnly<List<Template>>,
}
  claim every position, template in @templates {
    if is_searchable(template) {
      @unfiled.any(each => each == position) or is_filed(@by_word, template, position)
    }
  }

pub fn Index.new(templates: [Template]) -> Index {
  claim result.templates == templates

  var uses_of = Map<List<u8>, Int>()
  for template in templates {
    for word in whole_words(template) { uses_of.increment(word) }
  }

  var by_word = Map<List<u8>, List<Size>>(), unfiled = List<Size>()
  for position, template in templates {
    invariant every done in 0..position {
      if is_searchable(templates[done]) {
        unfiled.has(done) or is_filed(by_word, templates[done], done)
      }
    }

    if not is_searchable(template) { continue }
    match whole_words(template).min_by(word => uses_of.get(word) else panic("it was counted")) {
      some(rarest) => by_word.get_or_insert(rarest, []).push(position)
      none => unfiled.push(position)
    }
  }

  Index { by_word, unfiled, templates: proof_only(templates) }
}

// Returns, in order, the positions of the templates that may fit the text, or any part of it that
// doesn't cut a word in two.
pub fn Index.lookup(self, text: [u8]) -> List<Size> {
  // The index never hides a template that fits the end of the text.
  claim every position, template in @templates {
    every start in 0..text.size + 1 {
      if is_searchable(template)
          and is_between_words(text, start)
          and fits(template, text[start..]) {
        result.has(position)
      }
    }
  }

  var distinct = words(text)
  distinct.sort()
  distinct.dedup()
  prove every word: List<u8> {
    if has_word(text, word) { distinct.has(word) }
  }

  var found = copy @unfiled
  for at, word in distinct {
    invariant every done in distinct[..at] {
      if @by_word.get(done) is some(positions) {
        every position in positions { found.has(position) }
      }
    }

    if @by_word.get(word) is some(positions) { found.extend(positions) }
  }

  prove every position, template in @templates {
    every start in 0..text.size + 1 {
      if is_filed(@by_word, template, position)
          and is_between_words(text, start)
          and fits(template, text[start..]) {
        found.has(position)
      }
    }
  } by {
    prove every word, _ in @by_word {
      if is_whole_word(template, word) { has_word(text, word) }
    } by {
      line_has_whole_word(template, word, text, start)
    }
  }

  found.sort()
  found
}
