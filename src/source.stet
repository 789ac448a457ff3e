// What the three input files have in common: one entry on each line, and comments after a `;`.
import ./meaning

// Something that's wrong with an input file. Lines are counted from 1.
pub data Mistake { line: Size, message: Text }

// A whole number that isn't negative: cycles, repeats or calls.
pub type Count = Int where it >= 0

// Returns a file's text. An editor may show a lone carriage return as the end of a line, so one in
// a comment would hide an entry that its writer can see.
pub fn decode(contents: [u8]) -> Str {
  claim if succeeds { result.bytes == contents }

  if contents.utf8() is some(text) and not text.has('\r') { return text }
  for index, line in contents.split('\n') {
    if line.utf8() is none {
      fail Mistake { line: index + 1, message: "this line isn't UTF-8" }
    }

    if line.trim_end().has('\r') {
      fail Mistake { line: index + 1, message: "a line has to end with LF or CR LF, and not CR" }
    }
  }

  contents.utf8() else panic("lines of UTF-8 make UTF-8")
}

// Gives the number and the text of each line that has more than a comment.
pub type Entries { rest: Str?, line: Size = 0 }

pub fn entries(text: Str) -> Entries {
  claim result.remaining() == meaning.entries(text)

  Entries { rest: text.trim_prefix("\u{feff}") }
}

pub spec fn Entries.remaining(self) -> [(Int, [u8])] {
  rest = @rest else return []
  meaning.entries_from(rest.parts('\n'), @line + 1)
}

pub Entries is Iterator {
  fn next(edit self) -> (Size, Str)? {
    claim match result {
      some(entry) => (old self).remaining() == [entry] + @remaining()
      none => (old self).remaining().is_empty()
    }

    loop {
      invariant @remaining() == (old self).remaining()

      (whole_line, rest) = (try @rest).cut('\n')
      @rest = rest
      @line += 1
      entry = whole_line.cut(';').0.trim()
      if not entry.is_empty() { return (@line, entry) }
    }
  }
}

pub fn parse_count(line: Size, word: Str) -> Count {
  claim if succeeds { word.parse_digits(10) == result }

  if word.parse_digits(10) is some(number) and Count.of(number) is some(count) { return count }
  fail Mistake { line, message: "expected a whole number below 2^63, but found '{word}'" }
}
