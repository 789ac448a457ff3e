// What the three input files say. The readers' claims are stated in these terms, so this file calls
// none of their code.
import ./costs { Cost }

// Each line that has more than a comment: its number, and its text without the comment.
pub spec fn entries(file: [u8]) -> [(Int, [u8])] {
  text = if file.starts_with("\u{feff}") { file[3..] } else { file }
  entries_from(text.parts('\n'), 1)
}

pub spec fn entries_from(lines: [List<u8>], number: Int) -> [(Int, [u8])] {
  first = lines.first() else return []
  text = first.cut(';').0.trim()
  later = entries_from(lines[1..], number + 1)
  if text.is_empty() { later } else { [(number, text)] + later }
}

// The entries for one instruction in a table of costs.
pub spec fn entries_for(table: [(Int, [u8])], mnemonic: [u8]) -> [(Int, [u8])] {
  table.filter(entry => entry.1.word_list().first() == mnemonic)
}

// The table has just one entry for this instruction, and it gives this cost.
pub spec fn is_cost_of(table: [(Int, [u8])], mnemonic: [u8], cost: Cost) -> Bool {
  found = entries_for(table, mnemonic)
  found.size == 1 and gives_cost(mnemonic, found[0].1.word_list()[1..], cost)
}

// A branch's second number is its cost when it's taken. Anything else has just one number.
pub spec fn gives_cost(mnemonic: [u8], numbers: [List<u8>], cost: Cost) -> Bool {
  numbers.size == (if is_branch(mnemonic) { 2 } else { 1 })
    and numbers[0].parse_digits(10) == cost.cycles
    and numbers[numbers.size - 1].parse_digits(10) == cost.cycles_if_taken
}

pub spec fn is_branch(mnemonic: [u8]) -> Bool {
  mnemonic == "beq" or mnemonic == "bne" or mnemonic == "blt" or mnemonic == "bge"
}
