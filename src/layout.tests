// Writes an input file in a random one of the ways that a person might: with blank lines, comments
// that look like entries, tabs, either line ending, and perhaps a byte-order mark.
import random

const comments: List<Text> = [
  "", " div r1, r1, r1", "a: ret", " func f", "; beq 9 9", " f.a 9", " 90°",
]

pub type Page { rng: random.Rng, text: Text = "", lines: Int = 0 }

pub fn Page.new(seed: u64) -> Page { Page { rng: random.new(seed) } }

// Puts an entry on a line of its own, and returns that line's number.
pub fn Page.add(edit self, entry: Str) -> Int {
  while @rng.below(5) == 0 { @add_line("") }
  @add_line(entry)
  @lines
}

fn Page.add_line(edit self, entry: Str) {
  if @lines > 0 { @text += pick(edit @rng, ["\n", "\n", "\r\n"]) }
  @text += "{@padding()}{entry}{@padding()}"
  if @rng.below(3) == 0 { @text += ";" + pick(edit @rng, comments) }
  @lines += 1
}

// Space that's needed, as between two words.
pub fn Page.gap(edit self) -> Text { pick(edit @rng, [" ", " ", "   ", "\t", " \t"]) }

// Space that isn't, as around a comma.
pub fn Page.padding(edit self) -> Text {
  if @rng.below(2) == 0 { "" } else { @gap() }
}

pub fn Page.finish(edit self) -> Text {
  start = if @rng.below(8) == 0 { "\u{feff}" } else { "" }
  start + @text + pick(edit @rng, ["", "\n", "\r\n", "\n\n"])
}

pub fn pick<T: Copy>(edit rng: random.Rng, choices: [T]) -> T { choices[rng.below(choices.size)] }

pub fn shuffled<T: Copy>(edit rng: random.Rng, items: [T]) -> List<T> {
  var order = copy items
  rng.shuffle(edit order)
  order
}
