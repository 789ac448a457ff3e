// What the three input files, the clock and the deadline say. The readers' claims are stated in
// these terms, so this file calls none of their code.
import ./costs { Cost }
import ./firmware { Firmware, Flow, Function, Instruction }
import ./limit_table { Limit, Place }

const blanks = ascii_set(" \t")
const spaces = ascii_set(" \t\n\r\u{c}")

// Each line that has more than a comment: its number, and its text without the comment.
pub spec fn entries(file: [u8]) -> [(Int, [u8])] {
  text = if file.starts_with("\u{feff}") { file[3..] } else { file }
  entries_from(text.parts('\n'), 1)
}

pub spec fn entries_from(lines: [List<u8>], number: Int) -> [(Int, [u8])] {
  first = lines.first() else return []
  text = first.cut(';').0.trim()
  later = entries_from(lines[1..], number + 1)
  if text.is_empty() { later } else { [(number, text)] + later }
}

// The entries for one instruction in a table of costs.
pub spec fn entries_for(table: [(Int, [u8])], mnemonic: [u8]) -> [(Int, [u8])] {
  table.filter(entry => entry.1.word_list().first() == mnemonic)
}

// The table has just one entry for this instruction, and it gives this cost.
pub spec fn is_cost_of(table: [(Int, [u8])], mnemonic: [u8], cost: Cost) -> Bool {
  found = entries_for(table, mnemonic)
  found.size == 1 and gives_cost(mnemonic, found[0].1.word_list()[1..], cost)
}

// A branch's second number is its cost when it's taken. Anything else has just one number.
pub spec fn gives_cost(mnemonic: [u8], numbers: [List<u8>], cost: Cost) -> Bool {
  numbers.size == (if is_branch(mnemonic) { 2 } else { 1 })
    and numbers[0].parse_digits(10) == cost.cycles
    and numbers[numbers.size - 1].parse_digits(10) == cost.cycles_if_taken
}

pub spec fn is_branch(mnemonic: [u8]) -> Bool {
  mnemonic == "beq" or mnemonic == "bne" or mnemonic == "blt" or mnemonic == "bge"
}

// One function of the assembly text. Each statement has its line, and each label has the position
// of the statement that follows it.
pub spec data Listing { name: [u8], statements: [(Int, [u8])], labels: [([u8], Int)] }

pub spec fn listings(assembly: [(Int, [u8])]) -> [Listing] {
  (line, text) = assembly.last() else return []
  earlier = listings(assembly[..assembly.size - 1])
  if first_word(text) == "func" {
    return earlier + [Listing { name: after_first_word(text), statements: [], labels: [] }]
  }

  current = earlier.last() else return []
  earlier[..earlier.size - 1] + [with_line(current, line, text)]
}

// A line is any number of labels, and then perhaps a statement.
pub spec fn with_line(listing: Listing, line: Int, text: [u8]) -> Listing {
  statement = after_labels(text)
  Listing {
    name: listing.name,
    statements: listing.statements + if statement.is_empty() { [] } else { [(line, statement)] },
    labels: listing.labels + labels_in(text).map(name => (name, listing.statements.size)),
  }
}

pub spec fn labels_in(text: [u8]) -> [[u8]] {
  decreases text.size

  if text.cut(':') is (name, some(rest)) {
    [name] + labels_in(rest.trim_start_chars(spaces))
  } else {
    []
  }
}

pub spec fn after_labels(text: [u8]) -> [u8] {
  decreases text.size

  if text.cut(':').1 is some(rest) { after_labels(rest.trim_start_chars(spaces)) } else { text }
}

pub spec fn first_word(text: [u8]) -> [u8] { text[..text.find_in_or_end(blanks)] }

pub spec fn after_first_word(text: [u8]) -> [u8] {
  text[text.find_in_or_end(blanks)..].trim_start_chars(spaces)
}

// What follows the last comma, or else the mnemonic.
pub spec fn last_operand(statement: [u8]) -> [u8] { after_commas(after_first_word(statement)) }

pub spec fn after_commas(text: [u8]) -> [u8] {
  decreases text.size

  if text.cut(',').1 is some(rest) { after_commas(rest.trim_start_chars(spaces)) } else { text }
}

pub spec fn is_flow_of(mnemonic: [u8], flow: Flow) -> Bool {
  if is_branch(mnemonic) { return flow is :branch(_) }
  if mnemonic == "jmp" { return flow is :jump(_) }
  if mnemonic == "call" { return flow is :call(_) }
  if mnemonic == "ret" { flow is :ret } else { flow is :next }
}

pub spec fn is_instruction(
  instruction: Instruction,
  statement: (Int, [u8]),
  costs: [(Int, [u8])],
) -> Bool {
  (line, text) = statement
  instruction.line == line
    and is_cost_of(costs, first_word(text), instruction.cost)
    and is_flow_of(first_word(text), instruction.flow)
    and (instruction.flow is :next | :ret or instruction.destination == last_operand(text))
}

// It has the listing's name, its labels and an instruction for each statement, and nothing else.
pub spec fn is_function(function: Function, listing: Listing, costs: [(Int, [u8])]) -> Bool {
  opaque

  function.name == listing.name
    and function.code.size == listing.statements.size
    and (every at in 0..function.code.size {
      is_instruction(function.code[at], listing.statements[at], costs)
    })
    and every name: Str {
      function.labels.get(name) == label_position(listing.labels, name)
    }
}

pub spec fn label_position(labels: [([u8], Int)], name: [u8]) -> Int? {
  labels.first_where(label => label.0 == name)?.1
}

pub spec fn has_functions(firmware: Firmware, listed: [Listing], costs: [(Int, [u8])]) -> Bool {
  firmware.functions.size == listed.size
    and (every at in 0..listed.size { is_function(firmware.functions[at], listed[at], costs) })
    and every name: Str {
      firmware.by_name.get(name) == listed.find_where(listing => listing.name == name)
    }
}

// Each jump, branch and call leads to what it names.
pub spec fn is_linked(function: Function, by_name: Map<Str, Size>) -> Bool {
  every instruction in function.code {
    match instruction.flow {
      :jump(to) | :branch(to) => function.labels.get(instruction.destination) == to
      :call(callee) => by_name.get(instruction.destination) == callee
      :next | :ret => true
    }
  }
}

// The firmware is what the assembly text says, at the costs that the table gives.
pub spec fn is_assembled(firmware: Firmware, assembly: [u8], costs: [u8]) -> Bool {
  has_functions(firmware, listings(entries(assembly)), entries(costs))
    and every function in firmware.functions { is_linked(function, firmware.by_name) }
}

// The instruction that a name such as `f.again` is on.
pub spec fn place_of(name: [u8], functions: [Function], by_name: Map<Str, Size>) -> Place? {
  (function_name, label) = name.cut('.')
  function = try position_in(by_name, function_name)
  Place { function, at: try position_in((try functions.get(function)).labels, try label) }
}

// The calls that words such as `f.first > g.second >` name.
pub spec fn calls_in(
  words: [List<u8>],
  functions: [Function],
  by_name: Map<Str, Size>,
) -> [Place]? {
  if words.is_empty() { return [] }
  if words.size < 2 or words[words.size - 1] != ">" { return none }
  earlier = try calls_in(words[..words.size - 2], functions, by_name)
  earlier + [try place_of(words[words.size - 2], functions, by_name)]
}

// The calls and the instruction that an entry such as `f.first > g.again 7` is about.
pub spec fn limited_by(
  entry: [u8],
  functions: [Function],
  by_name: Map<Str, Size>,
) -> ([Place], Place)? {
  words = entry.word_list()
  if words.size < 2 { return none }
  calls = try calls_in(words[..words.size - 2], functions, by_name)
  (calls, try place_of(words[words.size - 2], functions, by_name))
}

pub spec fn position_in(positions: Map<Str, Size>, name: [u8]) -> Size? {
  if name.size <= Size.max_items() and is_utf8(name) { positions.get(name) } else { none }
}

// The entries for some calls and an instruction, in a table of limits.
pub spec fn entries_at(
  table: [(Int, [u8])],
  firmware: Firmware,
  calls: [Place],
  place: Place,
) -> [(Int, [u8])] {
  table.filter(entry => limited_by(entry.1, firmware.functions, firmware.by_name) == (calls, place))
}

// There's just one entry and it gives this limit to this label, or else there's no entry and no
// limit.
pub spec fn gives_limit(found: [(Int, [u8])], limit: Limit?) -> Bool {
  given = limit else return found.is_empty()
  found.size == 1
    and found[0].1.word_list() is [.., name, number]
    and name.cut('.').1 is some(label)
    and label == given.label
    and number.parse_digits(10) == given.repeats
}

// For any calls, every instruction has just the limit that the table gives it.
pub spec fn has_limits(firmware: Firmware, table: [(Int, [u8])]) -> Bool {
  every calls: [Place], place: Place {
    gives_limit(entries_at(table, firmware, calls, place), firmware.limits.written(calls, place))
  }
}

// The firmware is what the three files say.
pub spec fn is_reading(firmware: Firmware, assembly: [u8], costs: [u8], limits: [u8]) -> Bool {
  is_assembled(firmware, assembly, costs) and has_limits(firmware, entries(limits))
}

// The number before a unit, in billionths: digits, perhaps with a point and one to nine more.
pub spec fn billionths(number: [u8]) -> Int? {
  (whole, after_point) = number.cut('.')
  fraction = after_point else "0"
  if not is_digits(whole) or not is_digits(fraction) or fraction.size > 9 { return none }
  value_of_digits(whole, 10) * 1_000_000_000
    + value_of_digits(fraction, 10) * 10.power(9 - fraction.size)
}

spec fn is_digits(text: [u8]) -> Bool {
  text.size > 0 and every c in text { '0' <= c <= '9' }
}

pub spec fn nanohertz(rate: [u8]) -> Int? {
  if rate.ends_with("MHz") { return 1_000_000 * (try billionths(rate[..rate.size - 3])) }
  if rate.ends_with("kHz") { return 1000 * (try billionths(rate[..rate.size - 3])) }
  if rate.ends_with("Hz") { billionths(rate[..rate.size - 2]) } else { none }
}

pub spec fn femtoseconds(time: [u8]) -> Int? {
  if time.ends_with("us") { return billionths(time[..time.size - 2]) }
  if time.ends_with("ms") { return 1000 * (try billionths(time[..time.size - 2])) }
  if time.ends_with("s") { 1_000_000 * (try billionths(time[..time.size - 1])) } else { none }
}

// It's none unless the rate is whole hertz.
pub spec fn hertz(rate: [u8]) -> Int? {
  exact = try nanohertz(rate)
  if exact % 1_000_000_000 == 0 { exact / 1_000_000_000 } else { none }
}

// A bare number, or the whole cycles that fit in a time, at a rate in hertz.
pub spec fn deadline(text: [u8], rate: Int?) -> Int? {
  time = femtoseconds(text) else return parsed_int(text)
  time * (try rate) / 1_000_000_000_000_000
}
