// A program as the analysis sees it: what each instruction costs, and where control goes next.
import ./costs { Cost, Cycles }
import ./limit_table { LimitTable }

// Jumps and branches hold a position in their own function. A call holds a function's position.
pub type Flow = next | jump(Size) | branch(Size) | call(Size) | ret

pub data Instruction {
  line: Size,
  cost: Cost,
  flow: Flow,
  label: Str,                // Its last label, or "".
  has_several_labels: Bool,  // Each may have been meant as a loop of its own.
  destination: Str,          // The label or the function that it names, or "".
}

// It starts at its first instruction. `labels` gives the position of each label.
pub data Function { name: Str, line: Size, code: List<Instruction>, labels: Map<Str, Size> }

pub data Firmware {
  functions: List<Function>,
  by_name: Map<Str, Size>,
  limits: LimitTable = LimitTable(),
}

// One way out of an instruction. `cycles` leaves out the time inside a function that it calls.
pub data Edge { from: Size, to: Size, is_taken: Bool, cycles: Cycles }

// Returns the edge that jumps from an instruction, or else the one that falls through it.
pub fn edge_from(code: [Instruction], from: Size, is_taken: Bool) -> Edge? {
  Instruction { flow, cost, .. } = code[from]
  match flow {
    :jump(to) | :branch(to) if is_taken => Edge { from, to, is_taken, cycles: cost.cycles_if_taken }
    :next | :call(_) | :branch(_) if not is_taken => Edge {
      from,
      to: from + 1,
      is_taken,
      cycles: cost.cycles,
    }
    else => none
  }
}
