// Finds where a run of like bytes ends, without reading it again. A field may be tried at every
// position in a run, and a long one would otherwise take quadratic time.

pub table Run | bytes: AsciiSet {
  spaces      | ascii_set(" ")
  zeros       | ascii_set("0")
  digits      | ascii_set_where(byte => byte is '0'..='9')
  capitals    | ascii_set_where(byte => byte is 'A'..='Z')
  letters     | ascii_set_where(byte => byte is 'A'..='Z' | 'a'..='z')
}

// `ends` has, for each kind of run, the positions where one ends.
pub type Line { pub readonly bytes: [u8], ends: List<List<Int>> }

pub fn Line.new(bytes: [u8]) -> Line {
  ends = Run.all.map(run => {
    var found = List<Int>(), at = 0
    while bytes[at..].find_in(run.bytes) is some(gap) {
      at = bytes.skip(at + gap, run.bytes)
      found.push(at)
    }

    found
  })

  Line { bytes, ends }
}

// Returns the first position from `start` on whose byte isn't of this kind.
pub fn Line.skip(self, start: Int, run: Run) -> Int {
  if start == @bytes.size or not run.bytes.has(@bytes[start]) { return start }

  ends = @ends[Int(run)]
  ends[ends.partition_point(end => end <= start)]
}

test "a run ends where reading it would" (picks: List<u8>, run: Run) {
  bytes = picks.map(pick => " 01Aa-"[pick % 6])
  line = Line(bytes)
  for start in 0..=bytes.size { expect line.skip(start, run) == bytes.skip(start, run.bytes) }
}
