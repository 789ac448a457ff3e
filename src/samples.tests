// Random firmware with a random table of costs, both as data for the model and as text for the
// program. It calls nothing in the real program, and has its own copy of the instruction set.
import random

pub type Op = plain | branch(Int) | jump(Int) | call(Int) | ret

// The two are drawn apart for a branch, so either way through it may be the dearer.
pub data Price { cycles: Int, cycles_if_taken: Int }

// Instruction `at` has the label `l{at}`, and function `n` is named `f{n}`.
pub data Step { mnemonic: Text, op: Op, price: Price, limit: Int? }

pub data Sample {
  functions: List<List<Step>>,
  costs_text: Text,
  firmware_text: Text,
  limits_text: Text,
}

// The instructions that only go on to the next, and their operands, as README.md lists them.
const plain_operands: Map<Text, Text> = Map.of_pairs([
  ("nop", ""),
  ("mov", "r1, r2"),
  ("li", "r1, -3"),
  ("inp", "r1, 0x40"),
  ("outp", "r1, 64"),
  ("add", "r1, r2, r3"),
  ("sub", "r1, r2, r3"),
  ("mul", "r1, r2, r3"),
  ("div", "r1, r2, r3"),
  ("andr", "r4, r5, r6"),
  ("orr", "r7, r8, r9"),
  ("xor", "r10, r11, r12"),
  ("shl", "r13, r14, r15"),
  ("shr", "r0, r0, r0"),
  ("addi", "r1, r2, -1"),
  ("ld", "r1, r2, 0x100"),
  ("st", "r1, r2, 0"),
])

const plain_mnemonics = plain_operands.keys()
const branches: List<Text> = ["beq", "bne", "blt", "bge"]
const mnemonics: List<Text> = plain_mnemonics + branches + ["jmp", "call", "ret"]

// Jumps go anywhere, so the loops nest, overlap and are left in every way. Faults are kept rare,
// so that many samples have a bound.
pub fn draw(seed: u64) -> Sample {
  var rng = random.new(seed), functions = List<List<Step>>()
  prices = draw_prices(edit rng)
  count = 1 + rng.below(3)
  for function in 0..count {
    size = 2 + rng.below(9)
    var steps = List<Step>()
    for at in 0..size {
      op: Op = match rng.below(50) {
        _ if at == size - 1 => if rng.below(6) == 0 { :jump(rng.below(size)) } else { :ret }
        0 => :call(rng.below(count))
        1..=8 if function + 1 < count => :call(function + 1 + rng.below(count - function - 1))
        9..=11 => :jump(rng.below(size))
        12 | 13 => :ret
        14..=24 => :branch(rng.below(size))
        25..=34 => :branch(rng.below(at + 1))
        else => :plain
      }

      mnemonic = draw_mnemonic(edit rng, op)
      limit = if rng.below(30) == 0 { none } else { rng.below(4) }
      steps.push(Step { mnemonic, op, price: prices[mnemonic], limit })
    }

    functions.push(steps)
  }

  Sample {
    functions,
    costs_text: costs_text(prices),
    firmware_text: firmware_text(functions),
    limits_text: limits_text(functions),
  }
}

// Small costs make routes tie, and large ones tell every instruction from every other.
fn draw_prices(edit rng: random.Rng) -> Map<Text, Price> {
  most = pick(edit rng, [2, 20, 5000, 1 << 40])
  var prices = Map<Text, Price>(), shuffled = copy mnemonics
  rng.shuffle(edit shuffled)
  for mnemonic in shuffled {
    cycles = rng.between(1, most)
    cycles_if_taken = if branches.has(mnemonic) { rng.between(1, most) } else { cycles }
    prices[mnemonic] = Price { cycles, cycles_if_taken }
  }

  prices
}

fn draw_mnemonic(edit rng: random.Rng, op: Op) -> Text {
  match op {
    :plain => pick(edit rng, plain_mnemonics)
    :branch(_) => pick(edit rng, branches)
    :jump(_) => "jmp"
    :call(_) => "call"
    :ret => "ret"
  }
}

fn pick<T: Copy>(edit rng: random.Rng, choices: [T]) -> T { choices[rng.below(choices.size)] }

fn costs_text(prices: Map<Text, Price>) -> Text {
  var text = ""
  for mnemonic, price in prices {
    if_taken = if branches.has(mnemonic) { " {price.cycles_if_taken}" } else { "" }
    text += "{mnemonic} {price.cycles}{if_taken}\n"
  }

  text
}

fn firmware_text(functions: [List<Step>]) -> Text {
  var text = ""
  for function, steps in functions {
    text += "func f{function}\n"
    for at, step in steps {
      text += "l{at}: {step.mnemonic} " + match step.op {
        :plain => "{plain_operands[step.mnemonic]}\n"
        :branch(to) => "r0, r1, l{to}\n"
        :jump(to) => "l{to}\n"
        :call(callee) => "f{callee}\n"
        :ret => "\n"
      }
    }
  }

  text
}

fn limits_text(functions: [List<Step>]) -> Text {
  var text = ""
  for function, steps in functions {
    for at, step in steps {
      if step.limit is some(limit) { text += "f{function}.l{at} {limit}\n" }
    }
  }

  text
}
