// Reads firmware from assembly text:
//
//   func wait_ready      ; A function lasts until the next one, and has its own labels.
//   poll: inp r1, 0x40
//         beq r1, r0, poll
//         ret
import ./costs { Costs }
import ./firmware { Firmware, Flow, Function, Instruction }
import ./meaning { Listing }
import ./processor { Opcode }
import ./source { Mistake }

part proofs/assembly

const blanks = ascii_set(" \t")
const name_bytes = ascii_set_where(c => c is 'a'..='z' | 'A'..='Z' | '0'..='9' | '_')

// The labels that have been read since the last instruction, and the line of the last of them.
type Waiting { count: Size = 0, last: Str = "", line: Size = 0 }

// In the result, every edge leads to an instruction, and every call to a function.
pub fn parse(text: Str, costs: Costs) -> Firmware {
  claim if succeeds { meaning.is_assembled(result, text, costs.file) }

  var firmware = read_functions(text, costs)
  spec listed = meaning.listings(meaning.entries(text))
  for at in 0..firmware.functions.size {
    // Linking changes only positions, so all that was read from the text stays true.
    invariant meaning.has_functions(firmware, listed, meaning.entries(costs.file))

    check_ending(firmware.functions[at])
    spec unlinked = firmware.functions[at]
    link(edit firmware.functions[at], firmware.by_name)
    proof linking_keeps_meaning(
      unlinked,
      firmware.functions[at],
      listed[at],
      meaning.entries(costs.file),
    )
  }

  firmware
}

fn read_functions(text: Str, costs: Costs) -> Firmware {
  spec table = meaning.entries(costs.file)
  claim if succeeds {
    meaning.has_functions(result, meaning.listings(meaning.entries(text)), table)
  }

  var firmware = Firmware { functions: [], by_name: Map() }, waiting = Waiting {}
  spec var done: [(Int, [u8])] = []
  for (line, entry) in source.entries(text) {
    invariant done + _rest.remaining() == meaning.entries(text)
    invariant meaning.has_functions(firmware, meaning.listings(done), table)

    spec listed = meaning.listings(done)
    spec before = firmware
    spec done += [(line, entry)]

    if first_word(entry) is ("func", name) {
      check_none_waiting(waiting)
      start_function(edit firmware, line, name)
      continue
    }

    edit function = firmware.functions.last()
      else fail Mistake { line, message: "expected 'func NAME' before any code" }
    add_line(edit function, edit waiting, line, entry, costs)
    spec current = meaning.with_line(listed[listed.size - 1], line, entry)
    proof last_is_replaced(before, firmware, listed, current, table)
  }

  check_none_waiting(waiting)
  firmware
}

fn add_line(edit function: Function, edit waiting: Waiting, line: Size, entry: Str, costs: Costs) {
  from function, waiting, entry

  spec table = meaning.entries(costs.file)
  claim if succeeds {
    every listing: Listing {
      if meaning.is_function(old function, listing, table) {
        meaning.is_function(function, meaning.with_line(listing, line, entry), table)
      }
    }
  }

  statement = add_labels(edit function, edit waiting, line, entry)
  if not statement.is_empty() {
    function.code.push(parse_instruction(line, waiting, statement, costs))
    waiting = Waiting {}
  }
}

fn first_word(text: Str) -> (Str, Str) {
  claim result.0 == meaning.first_word(text) and result.1 == meaning.after_first_word(text)

  (word, rest) = text.cut_in(blanks)
  (word, (rest else "").trim_start())
}

fn start_function(edit firmware: Firmware, line: Size, name: Str) {
  from name

  check_name(line, name)
  if firmware.by_name.put(name, firmware.functions.size) is not none {
    fail Mistake { line, message: "there's already a function '{name}'" }
  }

  firmware.functions.push(Function { name, line, code: [], labels: Map() })
}

// Returns what follows the labels.
fn add_labels(edit function: Function, edit waiting: Waiting, line: Size, take entry: Str) -> Str {
  claim if succeeds { result == meaning.after_labels(entry) }
  claim if succeeds {
    every name: Str {
      function.labels.get(name)
        == ((old function).labels.get(name)
          else if meaning.labels_in(entry).has(name) { function.code.size } else { none })
    }
  }

  var rest = entry
  spec var added: [[u8]] = []
  while rest.cut(':') is (name, some(after)) {
    invariant meaning.after_labels(rest) == meaning.after_labels(entry)
    invariant added + meaning.labels_in(rest) == meaning.labels_in(entry)
    invariant every other: Str {
      function.labels.get(other)
        == ((old function).labels.get(other)
          else if added.has(other) { function.code.size } else { none })
    }

    spec added += [name]

    check_name(line, name)
    if function.labels.put(name, function.code.size) is not none {
      fail Mistake { line, message: "{function.name} already has a label '{name}'" }
    }

    waiting = Waiting { count: waiting.count + 1, last: name, line }
    rest = after.trim_start()
  }

  rest
}

fn check_name(line: Size, word: Str) {
  if not is_name(word) {
    fail Mistake { line, message: "'{word}' isn't a valid name" }
  }
}

fn is_name(word: Str) -> Bool {
  claim if result { not word.has(',') }

  word.get(0) is some(first)
    and not first.is_digit()
    and word.bytes.skip(0, name_bytes) == word.size
}

// A destination may be defined further down, so its position is 0 until `link` has run.
fn parse_instruction(line: Size, labels: Waiting, text: Str, costs: Costs) -> Instruction {
  from labels, text

  claim if succeeds {
    meaning.is_instruction(result, (line, text), meaning.entries(costs.file))
  }

  (mnemonic, operands) = first_word(text)
  opcode = processor.parse_opcode(line, mnemonic)
  cost = costs.get(opcode) else fail Mistake { line, message: "no cost is given for {opcode.name}" }
  destination = destination_in(opcode, operands) else {
    usage = "{opcode.name} {opcode.form.operands}"
    fail Mistake { line, message: "expected '{usage.trim()}'" }
  }

  flow: Flow = match opcode.form {
    :bare | :register | :constant | :arithmetic | :offset => :next
    :branch => :branch(0)
    :jump => :jump(0)
    :call => :call(0)
    :ret => :ret
  }

  Instruction {
    line,
    cost,
    flow,
    label: labels.last,
    has_several_labels: labels.count > 1,
    destination,
  }
}

// Returns the name among the operands, "" if they need no name, or none if they're malformed.
fn destination_in(opcode: Opcode, operands: Str) -> Str? {
  claim if opcode.form is :branch | :jump | :call and result is some(name) {
    name == meaning.after_commas(operands)
  }

  var last = operands
  for _ in 0..opcode.form.leading_registers {
    invariant meaning.after_commas(last) == meaning.after_commas(operands)

    (register, rest) = last.cut(',')
    if not is_register(register.trim_end()) { return none }
    last = (try rest).trim_start()
  }

  match opcode.form {
    :bare | :ret => if last.is_empty() { "" } else { none }
    :register | :arithmetic => if is_register(last) { "" } else { none }
    :constant | :offset => if is_number(last) { "" } else { none }
    :branch | :jump | :call => if is_name(last) { last } else { none }
  }
}

fn is_register(word: Str) -> Bool { word.bytes is ['r', '0'..='9'] | ['r', '1', '0'..='5'] }

// A number has 16 bits, and may be signed or not.
fn is_number(word: Str) -> Bool {
  if word.strip_prefix("0x") is some(digits) {
    return digits.parse_digits(16) is some(number) and number <= 0xffff
  }

  word.to_int() is some(number) and -0x8000 <= number <= 0xffff
}

fn check_none_waiting(labels: Waiting) {
  if labels.count > 0 {
    fail Mistake { line: labels.line, message: "no instruction follows the label '{labels.last}'" }
  }
}

fn check_ending(function: Function) {
  last = function.code.last()
    else fail Mistake { line: function.line, message: "{function.name} has no instructions" }
  if last.flow is not :ret | :jump(_) {
    fail Mistake { line: last.line, message: "{function.name} has to end with ret or jmp" }
  }
}

// Points each jump, branch and call at what it names.
fn link(edit function: Function, functions: Map<Str, Size>) {
  claim if succeeds { meaning.is_linked(function, functions) }
  claim if succeeds { differs_only_in_targets(function, old function) }

  for edit instruction in function.code {
    (line, name) = (instruction.line, instruction.destination)
    match edit instruction.flow {
      :jump(to) | :branch(to) => to = function.labels.get(name)
        else fail Mistake { line, message: "{function.name} has no label '{name}'" }
      :call(callee) => callee = functions.get(name)
        else fail Mistake { line, message: "there's no function '{name}'" }
      :next | :ret => {}
    }
  }
}
