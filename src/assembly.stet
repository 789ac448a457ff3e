// Reads firmware from assembly text:
//
//   func wait_ready      ; A function lasts until the next one, and has its own labels.
//   poll: inp r1, 0x40
//         beq r1, r0, poll
//         ret
import ./costs { Costs }
import ./firmware { Firmware, Flow, Function, Instruction }
import ./processor { Opcode }
import ./source { Mistake }

const blanks = ascii_set(" \t")
const name_bytes = ascii_set_where(c => c is 'a'..='z' | 'A'..='Z' | '0'..='9' | '_')

// The labels that have been read since the last instruction, and the line of the last of them.
type Waiting { count: Size = 0, last: Str = "", line: Size = 0 }

// In the result, every edge leads to an instruction, and every call to a function.
pub fn parse(text: Str, costs: Costs) -> Firmware {
  var firmware = Firmware { functions: [], by_name: Map() }, waiting = Waiting {}
  for (line, entry) in source.entries(text) {
    if first_word(entry) is ("func", name) {
      check_none_waiting(waiting)
      start_function(edit firmware, line, name)
      continue
    }

    edit function = firmware.functions.last()
      else fail Mistake { line, message: "expected 'func NAME' before any code" }
    var rest = entry
    while rest.cut(':') is (name, some(after)) {
      add_label(edit function, line, name)
      waiting = Waiting { count: waiting.count + 1, last: name, line }
      rest = after.trim_start()
    }

    if not rest.is_empty() {
      function.code.push(parse_instruction(line, waiting, rest, costs))
      waiting = Waiting {}
    }
  }

  check_none_waiting(waiting)
  for edit function in firmware.functions {
    check_ending(function)
    link(edit function, firmware.by_name)
  }

  firmware
}

fn first_word(text: Str) -> (Str, Str) {
  (word, rest) = text.cut_in(blanks)
  (word, (rest else "").trim_start())
}

fn start_function(edit firmware: Firmware, line: Size, name: Str) {
  from name

  check_name(line, name)
  if firmware.by_name.put(name, firmware.functions.size) is not none {
    fail Mistake { line, message: "there's already a function '{name}'" }
  }

  firmware.functions.push(Function { name, line, code: [], labels: Map() })
}

fn add_label(edit function: Function, line: Size, name: Str) {
  from name

  check_name(line, name)
  if function.labels.put(name, function.code.size) is not none {
    fail Mistake { line, message: "{function.name} already has a label '{name}'" }
  }
}

fn check_name(line: Size, word: Str) {
  if not is_name(word) {
    fail Mistake { line, message: "'{word}' isn't a valid name" }
  }
}

fn is_name(word: Str) -> Bool {
  word.get(0) is some(first)
    and not first.is_digit()
    and word.bytes.skip(0, name_bytes) == word.size
}

// A destination may be defined further down, so its position is 0 until `link` has run.
fn parse_instruction(line: Size, labels: Waiting, text: Str, costs: Costs) -> Instruction {
  (mnemonic, operands) = first_word(text)
  opcode = processor.parse_opcode(line, mnemonic)
  cost = costs.get(opcode) else fail Mistake { line, message: "no cost is given for {opcode.name}" }
  destination = destination_in(opcode, operands) else {
    usage = "{opcode.name} {opcode.form.operands}"
    fail Mistake { line, message: "expected '{usage.trim()}'" }
  }

  flow: Flow = match opcode.form {
    :bare | :register | :constant | :arithmetic | :offset => :next
    :branch => :branch(0)
    :jump => :jump(0)
    :call => :call(0)
    :ret => :ret
  }

  Instruction {
    line,
    cost,
    flow,
    label: labels.last,
    has_several_labels: labels.count > 1,
    destination,
  }
}

// Returns the name among the operands, "" if they need no name, or none if they're malformed.
fn destination_in(opcode: Opcode, operands: Str) -> Str? {
  var last = operands
  for _ in 0..opcode.form.leading_registers {
    (register, rest) = last.cut(',')
    if not is_register(register.trim_end()) { return none }
    last = (try rest).trim_start()
  }

  match opcode.form {
    :bare | :ret => if last.is_empty() { "" } else { none }
    :register | :arithmetic => if is_register(last) { "" } else { none }
    :constant | :offset => if is_number(last) { "" } else { none }
    :branch | :jump | :call => if is_name(last) { last } else { none }
  }
}

fn is_register(word: Str) -> Bool { word.bytes is ['r', '0'..='9'] | ['r', '1', '0'..='5'] }

// A number has 16 bits, and may be signed or not.
fn is_number(word: Str) -> Bool {
  if word.strip_prefix("0x") is some(digits) {
    return digits.parse_digits(16) is some(number) and number <= 0xffff
  }

  word.to_int() is some(number) and -0x8000 <= number <= 0xffff
}

fn check_none_waiting(labels: Waiting) {
  if labels.count > 0 {
    fail Mistake { line: labels.line, message: "no instruction follows the label '{labels.last}'" }
  }
}

fn check_ending(function: Function) {
  last = function.code.last()
    else fail Mistake { line: function.line, message: "{function.name} has no instructions" }
  if last.flow is not :ret | :jump(_) {
    fail Mistake { line: last.line, message: "{function.name} has to end with ret or jmp" }
  }
}

// Points each jump, branch and call at what it names.
fn link(edit function: Function, functions: Map<Str, Size>) {
  for edit instruction in function.code {
    (line, name) = (instruction.line, instruction.destination)
    match edit instruction.flow {
      :jump(to) | :branch(to) => to = function.labels.get(name)
        else fail Mistake { line, message: "{function.name} has no label '{name}'" }
      :call(callee) => callee = functions.get(name)
        else fail Mistake { line, message: "there's no function '{name}'" }
      :next | :ret => {}
    }
  }
}
