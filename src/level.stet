// The levels of Python's logging module, from the quietest.

pub type Level = debug | info | warning | error | critical

// No word that names a level is longer.
pub const max_word_size = "CRITICAL".size

// Reads a level as a log spells it.
pub table from_word(word: Str) -> Level? {
  "DEBUG"               => :debug
  "INFO"                => :info
  "WARNING" or "WARN"   => :warning
  "ERROR"               => :error
  "CRITICAL" or "FATAL" => :critical
  else                  => none
}

pub fn from_any_case(word: [u8]) -> Level? { from_word(try word.upper_ascii().utf8()) }
