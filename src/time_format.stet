// The shape of a format's `asctime`, as --datefmt gives it.
import system
import ./bad_option { BadOption }

type Part = fixed(u8) | digits(Size) | weekday | month | offset | zone

pub type TimeFormat { parts: List<Part> }

pub const weekdays: List<Text> = ["Mon", "Tue", "Wed", "Thu", "Fri", "Sat", "Sun"]

pub const months: List<Text> = [
  "Jan", "Feb", "Mar", "Apr", "May", "Jun", "Jul", "Aug", "Sep", "Oct", "Nov", "Dec",
]

table directive(letter: u8) -> Part? {
  'Y'                                    => :digits(4)
  'y' or 'm' or 'd' or 'H' or 'M' or 'S' => :digits(2)
  'a'                                    => :weekday
  'b'                                    => :month
  'z'                                    => :offset
  'Z'                                    => :zone
  '%'                                    => :fixed('%')
  else                                   => none
}

// As in Python, an empty text means the default, which has milliseconds.
pub fn TimeFormat.parse(text: Str) -> TimeFormat {
  if text.is_empty() {
    return TimeFormat { parts: parts_of("%Y-%m-%d %H:%M:%S,") + [:digits(3)] }
  }

  TimeFormat { parts: parts_of(system.raw_name_bytes(text)) }
}

fn parts_of(text: [u8]) -> List<Part> {
  var parts = List<Part>(), rest = text
  loop {
    match rest {
      [] => return parts
      ['%', letter, ..] if directive(letter) is some(found) => {
        parts.push(found)
        rest = rest[2..]
      }
      ['%', ..] => fail BadOption {
        reason: "--datefmt has a % that isn't one of %Y %y %m %d %H %M %S %a %b %z %Z %%",
      }
      [byte, ..] => {
        parts.push(:fixed(byte))
        rest = rest[1..]
      }
    }
  }
}

// Returns, in order, the positions where a time that begins at `start` can end.
pub fn TimeFormat.ends(self, line: [u8], start: Int) -> List<Int> {
  var ends: List<Int> = [start]
  for each in @parts {
    var next = List<Int>()
    for at in ends {
      for end in at + 1..=min(at + max_part_bytes, line.size) {
        if each.holds(line[at..end]) { next.push_unique(end) }
      }
    }

    if next.is_empty() { return [] }
    ends = next
  }

  ends.sorted()
}

// The time zone database gives a zone's name three to six letters, and no other part is longer.
const max_part_bytes = 6

fn Part.holds(self, text: [u8]) -> Bool {
  match self {
    :fixed(byte) => text == [byte]
    :digits(count) => text.size == count and text.all(byte => byte.is_digit())
    :weekday => weekdays.any(name => name.bytes == text)
    :month => months.any(name => name.bytes == text)
    :offset => is_offset(text, 4)

    // A zone that has no name goes by its offset.
    :zone if text.all(byte => byte.is_letter()) => text.size >= 3
    :zone => is_offset(text, 2) or is_offset(text, 4)
  }
}

fn is_offset(text: [u8], digits: Int) -> Bool {
  text is ['+' | '-', ..] and text.size == 1 + digits and text[1..].all(byte => byte.is_digit())
}
