// Confirms the analysis's answer. The analysis isn't proved, but these two checks are.
//
// `check_bound` goes one edge at a time, and if it accepts a bound, no run exceeds it. Entering a
// loop pays in advance for all of its repeats, and each repeat has to fit in what was paid for it.
// So a run has never spent more than the `arrival` of the instruction that it's at. The check finds
// each call's context for itself, so a timing for other calls can't stand in. The argument is in
// proofs/certificate.stet.
//
// `check_loop_starts` confirms that a loop starts wherever a limit applies, by following the
// timing's edges to that instruction and back to it. That argument is in proofs/loop_starts.stet.
import ./context { Context }
import ./firmware { Edge, Firmware, Function, Instruction, edge_from }
import ./limit_table { Chain, Place }
import ./runs { Run, Trail }
import ./source { Count }
import ./timing { Mark, Timing }

part proofs/certificate, proofs/loop_starts

pub fn confirms(firmware: Firmware, timings: [Timing?], routine: Size, bound: Count) -> Bool {
  claim if result { runs.takes_at_most(firmware, routine, bound) }
  claim if result { runs.has_every_limit(firmware, routine) }
  claim if result { runs.has_no_stray_limit(firmware, routine) }

  if bound_for(firmware, timings, Context { function: routine }) != bound { return false }
  for timed in timings {
    timing = timed else continue
    if not check_bound(firmware, timing, timings) or not check_loop_starts(firmware, timing) {
      return false
    }
  }

  proof runs_meet_the_bound(firmware, timings, routine, bound)
  proof limits_start_loops(firmware, timings, routine)
  true
}

// It's none unless there's a timing for just this context.
fn bound_for(firmware: Firmware, timings: [Timing?], context: Context) -> Count? {
  claim result == timing_in(firmware, timings, context.function, context.chains)?.bound

  timing = try (try timings.get(context.position(firmware)))
  if timing.context == context { timing.bound } else { none }
}

fn check_bound(firmware: Firmware, timing: Timing, timings: [Timing?]) -> Bool {
  claim if result { bound_holds(firmware, timing, timings) }

  if not has_all_marks(firmware, timing) or timing.marks.is_empty() { return false }
  start = timing.marks[0] else return false
  if start.enclosing is not none
      or start.arrival < paid_on_entry(firmware, timing.context, 0, start) {
    return false
  }

  for at in 0..timing.marks.size {
    if not check_bound_at(firmware, timing, timings, at) { return false }
  }

  true
}

fn has_all_marks(firmware: Firmware, timing: Timing) -> Bool {
  firmware.functions.get(timing.context.function) is some(function)
    and timing.marks.size == function.code.size
}

// This works out where an instruction can go for itself, and doesn't trust the analysis's edges.
fn check_bound_at(firmware: Firmware, timing: Timing, timings: [Timing?], at: Size) -> Bool {
  require has_all_marks(firmware, timing) and at < timing.marks.size
  claim if result { bound_holds_at(firmware, timing, timings, at) }

  code = firmware.functions[timing.context.function].code
  mark = timing.marks[at] else return true
  if_through = i128(mark.arrival) + code[at].cost.cycles
  if_taken = i128(mark.arrival) + code[at].cost.cycles_if_taken
  match code[at].flow {
    :next => check_edge(firmware, timing, at, at + 1, if_through)
    :jump(to) => check_edge(firmware, timing, at, to, if_taken)
    :branch(to) => check_edge(firmware, timing, at, at + 1, if_through)
      and check_edge(firmware, timing, at, to, if_taken)
    :call(_) => timing.context.callee(firmware, at) is some(callee)
      and bound_for(firmware, timings, callee) is some(inside)
      and check_edge(firmware, timing, at, at + 1, if_through + inside)
    :ret => if_through <= timing.bound
  }
}

// `spent` is the most that a run can have spent by the end of the edge.
fn check_edge(firmware: Firmware, timing: Timing, from: Size, to: Size, spent: i128) -> Bool {
  require has_all_marks(firmware, timing)
  claim if result { edge_holds(firmware, timing, from, to, spent) }

  marks = timing.marks
  if to >= marks.size { return false }
  target = marks[to] else return false
  if spent <= target.arrival - paid_on_entry(firmware, timing.context, to, target) {
    head = target.enclosing else return true
    return check_within(marks, from, head)
  }

  timing.context.limit_at(firmware, to) is not none
    and spent <= i128(target.arrival) + target.repeat
    and check_within(marks, from, to)
}

fn paid_on_entry(firmware: Firmware, context: Context, at: Size, mark: Mark) -> i128 {
  require context.function < firmware.functions.size
    and at < firmware.functions[context.function].code.size
  claim result == credit_at(limit_in(firmware, context, at), 0, mark.repeat)

  if mark.repeat == 0 { return 0 }
  if context.limit_at(firmware, at) is some(limit) { i128(limit.repeats) * mark.repeat } else { 0 }
}

fn check_within(marks: [Mark?], at: Size, head: Size) -> Bool {
  claim if result { is_within(marks, at, head) }

  var inner = at
  while inner != head {
    if inner >= marks.size { return false }
    mark = marks[inner] else return false
    outer = mark.enclosing else return false
    if outer >= marks.size { return false }
    outer_mark = marks[outer] else return false
    if outer_mark.arrival >= mark.arrival { return false }
    inner = outer
  }

  true
}

// A loop starts at each instruction that has a limit, since there's a way to it and a way back. The
// ways may go through calls, so there has to be a way to a `ret` too.
fn check_loop_starts(firmware: Firmware, timing: Timing) -> Bool {
  require has_all_marks(firmware, timing)
  claim if result { loop_starts_hold(firmware, timing) }

  marks = timing.marks
  code = firmware.functions[timing.context.function].code
  if timing.came_by.size != marks.size { return false }
  for at in 0..marks.size {
    invariant every done in 0..at { loop_starts_hold_at(firmware, timing, done) }

    mark = marks[at] else continue
    if at > 0 {
      way_in = timing.came_by[at] else return false
      before = mark_before(code, marks, way_in, at) else return false
      if before.arrival >= mark.arrival { return false }
    }

    if timing.context.limit_at(firmware, at) is not none {
      way_back = timing.repeats_by.get(at) else return false
      if mark_before(code, marks, way_back, at) is none { return false }
      if not check_within(marks, way_back.from, at) { return false }
    }
  }

  timing.last < marks.size and marks[timing.last] is not none and code[timing.last].flow is :ret
}

// Returns the mark where an edge begins, if it's a real edge into `to`.
fn mark_before(code: [Instruction], marks: [Mark?], edge: Edge, to: Size) -> Mark? {
  require marks.size == code.size
  claim if result is some(mark) {
    is_way(code, marks, edge, to) and mark_at(marks, edge.from) == mark
  }

  if edge.to != to or edge.from >= code.size { return none }
  if edge_from(code, edge.from, edge.is_taken) == edge { marks[edge.from] } else { none }
}
