// What the three input files have in common: one entry on each line, and comments after a `;`.

// Something that's wrong with an input file. Lines are counted from 1.
pub data Mistake { line: Size, message: Text }

// A whole number that isn't negative: cycles, repeats or calls.
pub type Count = Int where it >= 0

// Calls `handle` with the number and the text of each line that has more than a comment.
pub fn each_entry<E>(text: Str, handle: fn(Size, Str) fails E) {
  var line: Size = 0
  for whole_line in text.trim_prefix("\u{feff}").split('\n') {
    line += 1
    entry = whole_line.cut(';').0.trim()
    if not entry.is_empty() { handle(line, entry) }
  }
}

pub fn parse_count(line: Size, word: Str) -> Count {
  if word.parse_digits(10) is some(number) and Count.of(number) is some(count) { return count }
  fail Mistake { line, message: "expected a whole number below 2^63, but found '{word}'" }
}
