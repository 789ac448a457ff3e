// The table of instruction costs. A line is `mul 4`, or for a branch `beq 1 3`, which gives its
// cycles when it falls through and then when it's taken.
import ./meaning
import ./processor { Opcode }
import ./source { Mistake }

// What one instruction takes.
pub type Cycles = Int where it >= 1

// The two are the same for anything but a branch.
pub data Cost { cycles: Cycles, cycles_if_taken: Cycles }

// `file` is the text that it was read from.
pub type Costs { by_opcode: List<Cost?>, pub readonly file: ProofOnly<List<u8>> }
  claim is_reading(@by_opcode, meaning.entries(@file))

pub fn Costs.get(self, opcode: Opcode) -> Cost? {
  claim if result is some(cost) {
    meaning.is_cost_of(meaning.entries(@file), opcode.name, cost)
  }

  @by_opcode[Int(opcode)]
}

// Each cost is the one that the table gives, and none is left out.
pub spec fn is_reading(by_opcode: [Cost?], table: [(Int, [u8])]) -> Bool {
  by_opcode.size == Opcode.all.size and every opcode: Opcode {
    if by_opcode[Int(opcode)] is some(cost) {
      meaning.is_cost_of(table, opcode.name, cost)
    } else {
      meaning.entries_for(table, opcode.name).is_empty()
    }
  }
}

pub fn parse(text: Str) -> Costs {
  claim if succeeds { result.file == text }

  var by_opcode = List<Cost?>.filled(Opcode.all.size, none)
  spec var done: [(Int, [u8])] = []
  for (line, entry) in source.entries(text) {
    invariant done + _rest.remaining() == meaning.entries(text)
    invariant is_reading(by_opcode, done)

    spec done += [(line, entry)]
    words = entry.words().list()
    opcode = processor.parse_opcode(line, words[0])
    if by_opcode[Int(opcode)] is not none {
      fail Mistake { line, message: "{opcode.name} already has a cost" }
    }

    by_opcode[Int(opcode)] = parse_cost(line, opcode, words[1..])
  }

  Costs { by_opcode, file: proof_only(text.bytes) }
}

fn parse_cost(line: Size, opcode: Opcode, words: [Str]) -> Cost {
  claim if succeeds { meaning.gives_cost(opcode.name, words, result) }

  if opcode.form is :branch {
    [not_taken, taken] = words
      else fail Mistake { line, message: "expected '{opcode.name} CYCLES CYCLES_IF_TAKEN'" }

    return Cost {
      cycles: parse_cycles(line, not_taken),
      cycles_if_taken: parse_cycles(line, taken),
    }
  }

  [word] = words else fail Mistake { line, message: "expected '{opcode.name} CYCLES'" }
  cycles = parse_cycles(line, word)
  Cost { cycles, cycles_if_taken: cycles }
}

fn parse_cycles(line: Size, word: Str) -> Cycles {
  Cycles.of(source.parse_count(line, word))
    else fail Mistake { line, message: "an instruction takes at least 1 cycle" }
}
