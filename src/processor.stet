// The instruction set of the Pivot-16, an invented processor with 16 registers of 16 bits.
//
// It has no cache, interrupts or computed jumps. So an instruction's time depends only on its
// opcode and on whether it branches, and the text of a program shows everywhere that it can go.

import ./source { Mistake }

// How an instruction is written, which also decides where control goes after it.
// `leading_registers` counts the operands before the last one.
pub table Form | operands: Str    | leading_registers: Size {
  bare         | ""               | 0
  register     | "rD, rA"         | 1
  constant     | "rD, NUMBER"     | 1
  arithmetic   | "rD, rA, rB"     | 2
  offset       | "rD, rA, NUMBER" | 2
  branch       | "rA, rB, LABEL"  | 2
  jump         | "LABEL"          | 0
  call         | "FUNCTION"       | 0
  ret          | ""               | 0
}

pub table Opcode | form: Form {
  nop            | :bare
  mov            | :register
  li             | :constant
  inp            | :constant
  outp           | :constant
  add            | :arithmetic
  sub            | :arithmetic
  mul            | :arithmetic
  div            | :arithmetic
  andr           | :arithmetic
  orr            | :arithmetic
  xor            | :arithmetic
  shl            | :arithmetic
  shr            | :arithmetic
  addi           | :offset
  ld             | :offset
  st             | :offset
  beq            | :branch
  bne            | :branch
  blt            | :branch
  bge            | :branch
  jmp            | :jump
  call           | :call
  ret            | :ret
}

pub fn parse_opcode(line: Size, word: Str) -> Opcode {
  claim if succeeds { result.name == word }

  Opcode.from_name(word) else fail Mistake { line, message: "there's no instruction '{word}'" }
}
