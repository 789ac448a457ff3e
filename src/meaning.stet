// What the three input files say. The readers' claims are stated in these terms, so this file calls
// none of their code.
import ./costs { Cost }
import ./firmware { Firmware }

// Each line that has more than a comment: its number, and its text without the comment.
pub spec fn entries(file: [u8]) -> [(Int, [u8])] {
  text = if file.starts_with("\u{feff}") { file[3..] } else { file }
  entries_from(text.parts('\n'), 1)
}

pub spec fn entries_from(lines: [List<u8>], number: Int) -> [(Int, [u8])] {
  first = lines.first() else return []
  text = first.cut(';').0.trim()
  later = entries_from(lines[1..], number + 1)
  if text.is_empty() { later } else { [(number, text)] + later }
}

// The entries for one instruction in a table of costs.
pub spec fn entries_for(table: [(Int, [u8])], mnemonic: [u8]) -> [(Int, [u8])] {
  table.filter(entry => entry.1.word_list().first() == mnemonic)
}

// The table has just one entry for this instruction, and it gives this cost.
pub spec fn is_cost_of(table: [(Int, [u8])], mnemonic: [u8], cost: Cost) -> Bool {
  found = entries_for(table, mnemonic)
  found.size == 1 and gives_cost(mnemonic, found[0].1.word_list()[1..], cost)
}

// A branch's second number is its cost when it's taken. Anything else has just one number.
pub spec fn gives_cost(mnemonic: [u8], numbers: [List<u8>], cost: Cost) -> Bool {
  numbers.size == (if is_branch(mnemonic) { 2 } else { 1 })
    and numbers[0].parse_digits(10) == cost.cycles
    and numbers[numbers.size - 1].parse_digits(10) == cost.cycles_if_taken
}

pub spec fn is_branch(mnemonic: [u8]) -> Bool {
  mnemonic == "beq" or mnemonic == "bne" or mnemonic == "blt" or mnemonic == "bge"
}

// The function and the instruction that an entry such as `f.again 7` is about.
pub spec fn limited_by(entry: [u8], firmware: Firmware) -> (Int, Int)? {
  (name, label) = (try entry.word_list().first()).cut('.')
  function = try position_in(firmware.by_name, name)
  labels = (try firmware.functions.get(function)).labels
  (function, try position_in(labels, try label))
}

pub spec fn position_in(positions: Map<Str, Size>, name: [u8]) -> Int? {
  if name.size <= Size.max_items() and is_utf8(name) { positions.get(name) } else { none }
}

// The entries for one instruction in a table of limits.
pub spec fn entries_at(
  table: [(Int, [u8])],
  firmware: Firmware,
  place: (Int, Int),
) -> [(Int, [u8])] {
  table.filter(entry => limited_by(entry.1, firmware) == place)
}

// There's just one entry and it gives this limit, or else there's no entry and no limit.
pub spec fn gives_limit(found: [(Int, [u8])], limit: Int?) -> Bool {
  repeats = limit else return found.is_empty()
  found.size == 1 and found[0].1.word_list() is [_, number] and number.parse_digits(10) == repeats
}

// Every instruction has just the limit that the table gives it.
pub spec fn has_limits(firmware: Firmware, table: [(Int, [u8])]) -> Bool {
  every function in 0..firmware.functions.size {
    code = firmware.functions[function].code
    every at in 0..code.size {
      gives_limit(entries_at(table, firmware, (function, at)), code[at].limit)
    }
  }
}
