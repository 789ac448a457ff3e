// Confirms the analysis's bounds, one edge at a time. The analysis isn't proved, but this check is:
// if it accepts a bound, no run exceeds it. The argument is in proofs/certificate.stet.
//
// Entering a loop pays in advance for all of its repeats, and each repeat has to fit in what was
// paid for it. So a run has never spent more than the `arrival` of the instruction that it's at.
import ./firmware { Function, Instruction }
import ./runs { Run, Trail }
import ./source { Count }
import ./timing { Mark, Timing }

part proofs/certificate

pub fn confirms(functions: [Function], timings: [Timing?], routine: Size, bound: Count) -> Bool {
  claim if result { runs.takes_at_most(functions, routine, bound) }
  claim if result { runs.has_every_limit(functions, routine) }

  if timings.size != functions.size or routine >= timings.size { return false }
  if timings[routine]?.bound != bound { return false }
  for function, timed in timings {
    if timed is some(timing) and not check_function(functions[function].code, timing, timings) {
      return false
    }
  }

  proof bounds_hold(functions, timings, routine, bound)
  true
}

fn check_function(code: [Instruction], timing: Timing, timings: [Timing?]) -> Bool {
  claim if result { timing_holds(code, timing, timings) }

  if timing.marks.size != code.size or code.is_empty() { return false }
  start = timing.marks[0] else return false
  if start.enclosing is not none or start.arrival < paid_on_entry(code[0], start) { return false }
  for at in 0..code.size {
    if not check_instruction(code, timing, timings, at) { return false }
  }

  true
}

// This works out where an instruction can go for itself, and doesn't trust the analysis's edges.
fn check_instruction(code: [Instruction], timing: Timing, timings: [Timing?], at: Size) -> Bool {
  require at < code.size and timing.marks.size == code.size
  claim if result { instruction_holds(code, timing, timings, at) }

  marks = timing.marks
  mark = marks[at] else return true
  if_through = i128(mark.arrival) + code[at].cost.cycles
  if_taken = i128(mark.arrival) + code[at].cost.cycles_if_taken
  match code[at].flow {
    :next => check_edge(code, marks, at, at + 1, if_through)
    :jump(to) => check_edge(code, marks, at, to, if_taken)
    :branch(to) =>
      check_edge(code, marks, at, at + 1, if_through) and check_edge(code, marks, at, to, if_taken)
    :call(callee) => callee < timings.size
      and timings[callee] is some(called)
      and check_edge(code, marks, at, at + 1, if_through + called.bound)
    :ret => if_through <= timing.bound
  }
}

// `spent` is the most that a run can have spent by the end of the edge.
fn check_edge(code: [Instruction], marks: [Mark?], from: Size, to: Size, spent: i128) -> Bool {
  require marks.size == code.size
  claim if result { edge_holds(code, marks, from, to, spent) }

  if to >= marks.size { return false }
  target = marks[to] else return false
  if spent <= target.arrival - paid_on_entry(code[to], target) {
    head = target.enclosing else return true
    return check_within(marks, from, head)
  }

  code[to].limit is not none
    and spent <= i128(target.arrival) + target.repeat
    and check_within(marks, from, to)
}

fn paid_on_entry(instruction: Instruction, mark: Mark) -> i128 {
  claim result == credit_at(instruction.limit?.repeats, 0, mark.repeat)

  if instruction.limit is some(limit) { i128(limit.repeats) * mark.repeat } else { 0 }
}

fn check_within(marks: [Mark?], at: Size, head: Size) -> Bool {
  claim if result { is_within(marks, at, head) }

  var inner = at
  while inner != head {
    if inner >= marks.size { return false }
    mark = marks[inner] else return false
    outer = mark.enclosing else return false
    if outer >= marks.size { return false }
    outer_mark = marks[outer] else return false
    if outer_mark.arrival >= mark.arrival { return false }
    inner = outer
  }

  true
}
