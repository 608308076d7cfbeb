// Recognizes a number that a `%` conversion wrote. It reads a byte at a time, so that the matcher
// can try every start and end of a value in one pass over a message.

pub data Notation {
  is_float: Bool = false,   // It may have a point and an exponent, or be inf or nan.
  is_padded: Bool = false,  // It may have spaces around it, and zeros before inf or nan.
}

// What has just been read, and whether the number can end there.
pub table State | is_complete: Bool {
  start         | false
  sign          | false
  zeros         | true
  digits        | true
  bare_point    | false
  fraction      | true
  exponent_mark | false
  exponent_sign | false
  exponent      | true
  lower_i       | false
  lower_in      | false
  lower_n       | false
  lower_na      | false
  upper_i       | false
  upper_in      | false
  upper_n       | false
  upper_na      | false
  finished      | true
  refused       | false
}

pub const state_count = State.all.size

pub fn Notation.next(self, state: State, byte: u8) -> State {
  claim if state == :refused { result == :refused }

  match (state, byte) {
    (:start, ' ') if @is_padded => :start
    (_, ' ') if @is_padded and state.is_complete => :finished
    (:start, '+' | '-') => :sign
    (:start | :sign | :zeros, '0') if @is_padded => :zeros
    (:start | :sign | :zeros | :digits, '0'..='9') => :digits
    else => if @is_float { next_in_float(state, byte) } else { :refused }
  }
}

table next_in_float(state: State, byte: u8) -> State {
  :start or :sign                | '.'                      => :bare_point
  :zeros or :digits              | '.'                      => :fraction
  :bare_point or :fraction       | '0'..='9'                => :fraction
  :zeros or :digits or :fraction | 'e' or 'E'               => :exponent_mark
  :exponent_mark                 | '+' or '-'               => :exponent_sign
  :exponent_mark or :exponent_sign or :exponent | '0'..='9' => :exponent
  :start or :sign or :zeros      | 'i'                      => :lower_i
  :lower_i                       | 'n'                      => :lower_in
  :lower_in                      | 'f'                      => :finished
  :start or :sign or :zeros      | 'n'                      => :lower_n
  :lower_n                       | 'a'                      => :lower_na
  :lower_na                      | 'n'                      => :finished
  :start or :sign or :zeros      | 'I'                      => :upper_i
  :upper_i                       | 'N'                      => :upper_in
  :upper_in                      | 'F'                      => :finished
  :start or :sign or :zeros      | 'N'                      => :upper_n
  :upper_n                       | 'A'                      => :upper_na
  :upper_na                      | 'N'                      => :finished
  _                              | _                        => :refused
}

// Reading the text from this state makes a whole number.
pub spec fn Notation.completes(self, state: State, text: [u8]) -> Bool {
  decreases text.size
  claim if state == :refused { not result }

  byte = text.first() else return state.is_complete
  @completes(@next(state, byte), text[1..])
}
