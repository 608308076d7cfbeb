// Why a line has the word that its template is filed under.
part of index

// The text has the word, and not at an end where it would touch a blank.
spec fn has_word_apart(text: [u8], word: [u8], follows_blank: Bool, precedes_blank: Bool) -> Bool {
  any at in 0..text.size {
    is_word_at(text, word, at)
      and (at > 0 or not follows_blank)
      and (at + word.size < text.size or not precedes_blank)
  }
}

spec fn is_whole_word(template: Template, word: [u8]) -> Bool {
  has_word_apart(template.lead.bytes, word, false, template.blanks.size > 0)
    or any at, blank in template.blanks {
      has_word_apart(blank.after.bytes, word, true, at + 1 < template.blanks.size)
    }
}

spec fn is_filed(by_word: Map<List<u8>, List<Size>>, template: Template, position: Int) -> Bool {
  any word, positions in by_word {
    is_whole_word(template, word) and any each in positions { each == position }
  }
}

spec fn first_run_end(text: [u8]) -> Int {
  require text.size > 0
  claim 0 < result <= text.size
  claim text.chunks_by(is_word_byte) == [text[..result]] + text[result..].chunks_by(is_word_byte)
  claim every at in 0..result { is_word_byte(text[at]) == is_word_byte(text[0]) }
  claim result == text.size or is_word_byte(text[result]) != is_word_byte(text[0])
  claim is_between_words(text, result)

  text.chunks_by(is_word_byte)[0].size
}

proof fn runs_are_words(text: [u8]) {
  decreases text.size
  claim every run in text.chunks_by(is_word_byte) {
    if is_word_byte(run[0]) { has_word(text, run) }
  }

  if text.size > 0 {
    spec cut = first_run_end(text)
    runs_are_words(text[cut..])
    prove if is_word_byte(text[0]) { is_word_at(text, text[..cut], 0) }
  }
}

proof fn word_is_a_run(text: [u8], word: [u8]) {
  require has_word(text, word)
  decreases text.size
  claim text.chunks_by(is_word_byte).has(word)

  spec cut = first_run_end(text)
  if has_word(text[cut..], word) {
    word_is_a_run(text[cut..], word)
  } else {
    // A word that isn't in the rest is the first run.
    prove is_word_at(text, word, 0)
    prove every at in 0..word.size { text[at] == word[at] and is_word_byte(text[at]) }
    prove word == text[..cut]
  }
}

proof fn fit_has_later_word(
  blanks: [Blank],
  index: Int,
  message: [u8],
  start: Int,
  later: Int,
  word: [u8],
) {
  require 0 <= index <= later < blanks.size, fits_from(blanks, index, message, start)
  require has_word_apart(blanks[later].after.bytes, word, true, later + 1 < blanks.size)
  decreases later - index
  claim has_word(message, word)

  spec text = blanks[index].after.bytes
  prove every end in 0..message.size + 1 {
    if appears_at(message, text, end) and fits_from(blanks, index + 1, message, end + text.size) {
      has_word(message, word)
    }
  } by {
    if index < later {
      fit_has_later_word(blanks, index + 1, message, end + text.size, later, word)
    }
  }
}

proof fn line_has_whole_word(template: Template, word: [u8], line: [u8], start: Int) {
  require is_whole_word(template, word),
    is_between_words(line, start),
    fits(template, line[start..])
  claim has_word(line, word)

  spec message = line[start..]

  prove every at, blank in template.blanks {
    if has_word_apart(blank.after.bytes, word, true, at + 1 < template.blanks.size) {
      has_word(message, word)
    }
  } by {
    fit_has_later_word(template.blanks, 0, message, template.lead.size, at, word)
  }
}
