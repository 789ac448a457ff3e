part of certificate

// What the check establishes.

spec fn mark_at(marks: [Mark?], at: Int) -> Mark? {
  if 0 <= at < marks.size { marks[at] } else { none }
}

spec fn arrival_at(marks: [Mark?], at: Int) -> Int {
  claim result >= 0

  if mark_at(marks, at) is some(mark) { mark.arrival } else { 0 }
}

// `head` is `at`, or the head of a loop around it.
spec fn is_within(marks: [Mark?], at: Int, head: Int) -> Bool {
  decreases arrival_at(marks, at)

  if at == head { return true }
  mark = mark_at(marks, at) else return false
  outer = mark.enclosing else return false
  arrival_at(marks, outer) < mark.arrival and is_within(marks, outer, head)
}

// What has been paid for the repeats that a loop has left.
spec fn credit_at(limit: Int?, repeats: Int, cycles_each: Int) -> Int {
  if limit is some(most) { (most - repeats) * cycles_each } else { 0 }
}

spec fn edge_holds(code: [Instruction], marks: [Mark?], from: Int, to: Int, spent: Int) -> Bool {
  target = mark_at(marks, to) else return false
  limit = runs.limit_at(code, to)
  goes_on = spent + credit_at(limit, 0, target.repeat) <= target.arrival
    and (if target.enclosing is some(head) { is_within(marks, from, head) } else { true })
  repeats =
    limit is not none and spent <= target.arrival + target.repeat and is_within(marks, from, to)
  goes_on or repeats
}

spec fn instruction_holds(
  code: [Instruction],
  timing: Timing,
  timings: [Timing?],
  at: Int,
) -> Bool {
  require 0 <= at < code.size

  marks = timing.marks
  mark = mark_at(marks, at) else return true
  if_through = mark.arrival + code[at].cost.cycles
  if_taken = mark.arrival + code[at].cost.cycles_if_taken
  match code[at].flow {
    :next => edge_holds(code, marks, at, at + 1, if_through)
    :jump(to) => edge_holds(code, marks, at, to, if_taken)
    :branch(to) =>
      edge_holds(code, marks, at, at + 1, if_through) and edge_holds(code, marks, at, to, if_taken)
    :call(callee) => callee < timings.size
      and timings[callee] is some(called)
      and edge_holds(code, marks, at, at + 1, if_through + called.bound)
    :ret => if_through <= timing.bound
  }
}

spec fn timing_holds(code: [Instruction], timing: Timing, timings: [Timing?]) -> Bool {
  timing.marks.size == code.size
    and mark_at(timing.marks, 0) is some(start)
    and start.enclosing is none
    and credit_at(runs.limit_at(code, 0), 0, start.repeat) <= start.arrival
    and every at in 0..code.size { instruction_holds(code, timing, timings, at) }
}

spec fn timing_at(timings: [Timing?], function: Int) -> Timing? {
  if 0 <= function < timings.size { timings[function] } else { none }
}

spec fn function_holds(functions: [Function], timings: [Timing?], function: Int) -> Bool {
  timing = timing_at(timings, function) else return true
  timing_holds(runs.code_of(functions, function), timing, timings)
}

spec fn all_hold(functions: [Function], timings: [Timing?]) -> Bool {
  every function in 0..timings.size { function_holds(functions, timings, function) }
}

// What stays true of a run's trail.

// Arrivals rise along the trail, it has the head of each loop that it's in, and only loops with
// limits have repeated.
spec fn is_orderly(code: [Instruction], marks: [Mark?], trail: Trail) -> Bool {
  :visit(before, at, repeats) = trail else return true
  mark = mark_at(marks, at) else return false
  is_orderly(code, marks, before)
    and (before is :empty or arrival_at(marks, runs.position(before)) < mark.arrival)
    and (if mark.enclosing is some(head) { runs.has_visited(before, head) } else { true })
    and (repeats == 0 or runs.limit_at(code, at) is not none)
}

spec fn last_is_within_limit(code: [Instruction], trail: Trail) -> Bool {
  not (trail is :visit(_, at, repeats)
    and runs.limit_at(code, at) is some(limit)
    and repeats > limit)
}

spec fn is_within_limits(code: [Instruction], trail: Trail) -> Bool {
  :visit(before, _, _) = trail else return true
  last_is_within_limit(code, trail) and is_within_limits(code, before)
}

spec fn repeat_at(marks: [Mark?], at: Int) -> Int {
  claim result >= 0

  if mark_at(marks, at) is some(mark) { mark.repeat } else { 0 }
}

spec fn credit(code: [Instruction], marks: [Mark?], trail: Trail) -> Int {
  claim if is_within_limits(code, trail) { result >= 0 }

  :visit(before, at, repeats) = trail else return 0
  credit(code, marks, before) + credit_at(runs.limit_at(code, at), repeats, repeat_at(marks, at))
}

proof fn visited_is_earlier(code: [Instruction], marks: [Mark?], trail: Trail, at: Int) {
  require is_orderly(code, marks, trail), runs.has_visited(trail, at)
  claim arrival_at(marks, at) <= arrival_at(marks, runs.position(trail))
  claim if mark_at(marks, at) is some(mark) and mark.enclosing is some(head) {
    runs.has_visited(trail, head)
  }

  if trail is :visit(before, last, _) and last != at { visited_is_earlier(code, marks, before, at) }
}

proof fn heads_are_visited(code: [Instruction], marks: [Mark?], trail: Trail, at: Int, head: Int) {
  require is_orderly(code, marks, trail), runs.has_visited(trail, at), is_within(marks, at, head)
  decreases arrival_at(marks, at)
  claim runs.has_visited(trail, head)

  visited_is_earlier(code, marks, trail, at)
  if at != head and mark_at(marks, at) is some(mark) and mark.enclosing is some(outer) {
    heads_are_visited(code, marks, trail, outer, head)
  }
}

// A repeat uses up the credit for one repeat, and gives up that of the loops inside.
proof fn repeat_uses_credit(code: [Instruction], marks: [Mark?], trail: Trail, to: Int) {
  require is_orderly(code, marks, trail), runs.has_visited(trail, to)
  require runs.limit_at(code, to) is not none

  spec after = runs.repeated(trail, to)
  claim is_orderly(code, marks, after) and after is :visit(_, at, _) and at == to
  claim if is_within_limits(code, trail) and last_is_within_limit(code, after) {
    is_within_limits(code, after)
      and credit(code, marks, after) + repeat_at(marks, to) <= credit(code, marks, trail)
  }

  if trail is :visit(before, last, _) and last != to { repeat_uses_credit(code, marks, before, to) }
}

proof fn edge_is_paid_for(code: [Instruction], marks: [Mark?], trail: Trail, to: Int, spent: Int) {
  require trail is :visit(_, _, _), is_orderly(code, marks, trail)
  require spent > arrival_at(marks, runs.position(trail))
  require edge_holds(code, marks, runs.position(trail), to, spent)

  spec after = runs.moved(trail, to)
  claim is_orderly(code, marks, after) and after is :visit(_, at, _) and at == to
  claim if is_within_limits(code, trail) and last_is_within_limit(code, after) {
    is_within_limits(code, after)
      and spent + credit(code, marks, after) <= arrival_at(marks, to) + credit(code, marks, trail)
  }

  from = runs.position(trail)
  if runs.has_visited(trail, to) {
    // Its arrival is too early for the edge to go on to it, so the check took the edge as a repeat.
    visited_is_earlier(code, marks, trail, to)
    repeat_uses_credit(code, marks, trail, to)
  } else {
    // The check can't have taken the edge as a repeat, since that loop's head would be on the
    // trail.
    if is_within(marks, from, to) { heads_are_visited(code, marks, trail, from, to) }

    // So the trail grows, and it already has the head of the loop around the new instruction.
    if mark_at(marks, to) is some(target) and target.enclosing is some(head) {
      heads_are_visited(code, marks, trail, from, head)
    }
  }
}

// The induction over runs.

proof fn run_is_covered(
  functions: [Function],
  timings: [Timing?],
  function: Int,
  timing: Timing,
  run: Run,
) {
  require all_hold(functions, timings), identical(timing_at(timings, function), timing)
  require runs.is_run(functions, function, run)

  spec code = runs.code_of(functions, function)
  spec trail = runs.trail_of(run)
  claim is_orderly(code, timing.marks, trail)
  claim not runs.meets_unlimited_loop(functions, function, run)
  claim if runs.respects_limits(functions, function, run) and trail is :visit(_, at, _) {
    is_within_limits(code, trail)
      and runs.cycles_of(run) + credit(code, timing.marks, trail) <= arrival_at(timing.marks, at)
  }

  claim if runs.respects_limits(functions, function, run) and run is :ret(_, _) {
    runs.cycles_of(run) <= timing.bound
  }

  marks = timing.marks
  prove function_holds(functions, timings, function)
  if run is :step(before, cycles, to) {
    run_is_covered(functions, timings, function, timing, before)
    from = runs.position(runs.trail_of(before))
    edge_is_paid_for(code, marks, runs.trail_of(before), to, arrival_at(marks, from) + cycles)
  }

  if run is :call(before, cycles, callee, inside) {
    run_is_covered(functions, timings, function, timing, before)
    from = runs.position(runs.trail_of(before))
    if timing_at(timings, callee) is some(called) {
      run_is_covered(functions, timings, callee, called, inside)
      edge_is_paid_for(
        code,
        marks,
        runs.trail_of(before),
        from + 1,
        arrival_at(marks, from) + cycles + called.bound,
      )
    }
  }

  if run is :ret(before, _) { run_is_covered(functions, timings, function, timing, before) }
}

proof fn bounds_hold(functions: [Function], timings: [Timing?], routine: Int, bound: Int) {
  require all_hold(functions, timings)
  require timing_at(timings, routine) is some(timing) and timing.bound == bound
  claim runs.takes_at_most(functions, routine, bound)
  claim runs.has_every_limit(functions, routine)

  if timing_at(timings, routine) is some(timing) {
    prove every run: Run {
      if runs.is_run(functions, routine, run) {
        not runs.meets_unlimited_loop(functions, routine, run)
          and (if run is :ret(_, _) and runs.respects_limits(functions, routine, run) {
            runs.cycles_of(run) <= bound
          } else {
            true
          })
      }
    } by {
      run_is_covered(functions, timings, routine, timing, run)
    }
  }
}
