part of certificate

// What `check_bound` establishes.

spec fn mark_at(marks: [Mark?], at: Int) -> Mark? {
  if 0 <= at < marks.size { marks[at] } else { none }
}

spec fn arrival_at(marks: [Mark?], at: Int) -> Int {
  claim result >= 0

  if mark_at(marks, at) is some(mark) { mark.arrival } else { 0 }
}

// `head` is `at`, or the head of a loop around it.
spec fn is_within(marks: [Mark?], at: Int, head: Int) -> Bool {
  decreases arrival_at(marks, at)

  if at == head { return true }
  mark = mark_at(marks, at) else return false
  outer = mark.enclosing else return false
  arrival_at(marks, outer) < mark.arrival and is_within(marks, outer, head)
}

spec fn limit_in(firmware: Firmware, context: Context, at: Int) -> Int? {
  firmware.limits.winner_of(
    context.chains,
    try runs.place_at(firmware, context.function, at),
  )?.repeats
}

// What has been paid for the repeats that a loop has left.
spec fn credit_at(limit: Int?, repeats: Int, cycles_each: Int) -> Int {
  if limit is some(most) { (most - repeats) * cycles_each } else { 0 }
}

spec fn edge_holds(firmware: Firmware, timing: Timing, from: Int, to: Int, spent: Int) -> Bool {
  target = mark_at(timing.marks, to) else return false
  limit = limit_in(firmware, timing.context, to)
  goes_on = spent + credit_at(limit, 0, target.repeat) <= target.arrival
    and (if target.enclosing is some(head) { is_within(timing.marks, from, head) } else { true })
  repeats = limit is not none
    and spent <= target.arrival + target.repeat
    and is_within(timing.marks, from, to)
  goes_on or repeats
}

spec fn bound_holds_at(firmware: Firmware, timing: Timing, timings: [Timing?], at: Int) -> Bool {
  require 0 <= at < runs.code_of(firmware.functions, timing.context.function).size

  code = runs.code_of(firmware.functions, timing.context.function)
  mark = mark_at(timing.marks, at) else return true
  if_through = mark.arrival + code[at].cost.cycles
  if_taken = mark.arrival + code[at].cost.cycles_if_taken
  match code[at].flow {
    :next => edge_holds(firmware, timing, at, at + 1, if_through)
    :jump(to) => edge_holds(firmware, timing, at, to, if_taken)
    :branch(to) => edge_holds(firmware, timing, at, at + 1, if_through)
      and edge_holds(firmware, timing, at, to, if_taken)
    :call(callee) => timing_of_call(firmware, timings, timing.context, at, callee) is some(called)
      and edge_holds(firmware, timing, at, at + 1, if_through + called.bound)
    :ret => if_through <= timing.bound
  }
}

spec fn bound_holds(firmware: Firmware, timing: Timing, timings: [Timing?]) -> Bool {
  code = runs.code_of(firmware.functions, timing.context.function)
  timing.marks.size == code.size
    and mark_at(timing.marks, 0) is some(start)
    and start.enclosing is none
    and credit_at(limit_in(firmware, timing.context, 0), 0, start.repeat) <= start.arrival
    and every at in 0..code.size { bound_holds_at(firmware, timing, timings, at) }
}

spec fn timing_in(
  firmware: Firmware,
  timings: [Timing?],
  function: Int,
  chains: [Chain],
) -> Timing? {
  position = if chains.first() is some(chain) {
    firmware.functions.size + chain - 1
  } else {
    function
  }

  if position < 0 or position >= timings.size { return none }
  timing = try timings[position]
  if timing.context.function == function and timing.context.chains == chains {
    timing
  } else {
    none
  }
}

spec fn timing_of_call(
  firmware: Firmware,
  timings: [Timing?],
  caller: Context,
  at: Int,
  callee: Int,
) -> Timing? {
  call = try runs.place_at(firmware, caller.function, at)
  timing_in(firmware, timings, callee, firmware.limits.lengthened(caller.chains, call))
}

spec fn all_bounds_hold(firmware: Firmware, timings: [Timing?]) -> Bool {
  every timed in timings {
    if timed is some(timing) { bound_holds(firmware, timing, timings) }
  }
}

// What stays true of a run's trail.

// Arrivals rise along the trail, it has the head of each loop that it's in, and only loops with
// limits have repeated.
spec fn is_orderly(firmware: Firmware, timing: Timing, trail: Trail) -> Bool {
  :visit(before, at, repeats) = trail else return true
  mark = mark_at(timing.marks, at) else return false
  is_orderly(firmware, timing, before)
    and (before is :empty or arrival_at(timing.marks, runs.position(before)) < mark.arrival)
    and (if mark.enclosing is some(head) { runs.has_visited(before, head) } else { true })
    and (repeats == 0 or limit_in(firmware, timing.context, at) is not none)
}

spec fn last_is_within_limit(firmware: Firmware, timing: Timing, trail: Trail) -> Bool {
  not (trail is :visit(_, at, repeats)
    and limit_in(firmware, timing.context, at) is some(limit)
    and repeats > limit)
}

spec fn is_within_limits(firmware: Firmware, timing: Timing, trail: Trail) -> Bool {
  :visit(before, _, _) = trail else return true
  last_is_within_limit(firmware, timing, trail) and is_within_limits(firmware, timing, before)
}

spec fn repeat_at(marks: [Mark?], at: Int) -> Int {
  claim result >= 0

  if mark_at(marks, at) is some(mark) { mark.repeat } else { 0 }
}

spec fn credit(firmware: Firmware, timing: Timing, trail: Trail) -> Int {
  claim if is_within_limits(firmware, timing, trail) { result >= 0 }

  :visit(before, at, repeats) = trail else return 0
  credit(firmware, timing, before)
    + credit_at(limit_in(firmware, timing.context, at), repeats, repeat_at(timing.marks, at))
}

proof fn visited_is_earlier(firmware: Firmware, timing: Timing, trail: Trail, at: Int) {
  require is_orderly(firmware, timing, trail), runs.has_visited(trail, at)
  claim arrival_at(timing.marks, at) <= arrival_at(timing.marks, runs.position(trail))
  claim if mark_at(timing.marks, at) is some(mark) and mark.enclosing is some(head) {
    runs.has_visited(trail, head)
  }

  if trail is :visit(before, last, _) and last != at {
    visited_is_earlier(firmware, timing, before, at)
  }
}

proof fn heads_are_visited(firmware: Firmware, timing: Timing, trail: Trail, at: Int, head: Int) {
  require is_orderly(firmware, timing, trail),
    runs.has_visited(trail, at),
    is_within(timing.marks, at, head)
  decreases arrival_at(timing.marks, at)
  claim runs.has_visited(trail, head)

  visited_is_earlier(firmware, timing, trail, at)
  if at != head and mark_at(timing.marks, at) is some(mark) and mark.enclosing is some(outer) {
    heads_are_visited(firmware, timing, trail, outer, head)
  }
}

// A repeat uses up the credit for one repeat, and gives up that of the loops inside.
proof fn repeat_uses_credit(firmware: Firmware, timing: Timing, trail: Trail, to: Int) {
  require is_orderly(firmware, timing, trail), runs.has_visited(trail, to)
  require limit_in(firmware, timing.context, to) is not none

  spec after = runs.repeated(trail, to)
  claim is_orderly(firmware, timing, after) and after is :visit(_, at, _) and at == to
  claim if is_within_limits(firmware, timing, trail)
      and last_is_within_limit(firmware, timing, after) {
    is_within_limits(firmware, timing, after)
      and credit(firmware, timing, after) + repeat_at(timing.marks, to)
        <= credit(firmware, timing, trail)
  }

  if trail is :visit(before, last, _) and last != to {
    repeat_uses_credit(firmware, timing, before, to)
  }
}

proof fn edge_is_paid_for(firmware: Firmware, timing: Timing, trail: Trail, to: Int, spent: Int) {
  require trail is :visit(_, _, _), is_orderly(firmware, timing, trail)
  require spent > arrival_at(timing.marks, runs.position(trail))
  require edge_holds(firmware, timing, runs.position(trail), to, spent)

  spec after = runs.moved(trail, to)
  claim is_orderly(firmware, timing, after) and after is :visit(_, at, _) and at == to
  claim if is_within_limits(firmware, timing, trail)
      and last_is_within_limit(firmware, timing, after) {
    is_within_limits(firmware, timing, after)
      and spent + credit(firmware, timing, after)
        <= arrival_at(timing.marks, to) + credit(firmware, timing, trail)
  }

  from = runs.position(trail)
  if runs.has_visited(trail, to) {
    // Its arrival is too early for the edge to go on to it, so the check took the edge as a repeat.
    visited_is_earlier(firmware, timing, trail, to)
    repeat_uses_credit(firmware, timing, trail, to)
  } else {
    // The check can't have taken the edge as a repeat, since that loop's head would be on the
    // trail.
    if is_within(timing.marks, from, to) { heads_are_visited(firmware, timing, trail, from, to) }

    // So the trail grows, and it already has the head of the loop around the new instruction.
    if mark_at(timing.marks, to) is some(target) and target.enclosing is some(head) {
      heads_are_visited(firmware, timing, trail, from, head)
    }
  }
}

// The induction over runs.

proof fn run_is_covered(
  firmware: Firmware,
  timings: [Timing?],
  calls: [Place],
  timing: Timing,
  run: Run,
) {
  spec function = timing.context.function

  require all_bounds_hold(firmware, timings), bound_holds(firmware, timing, timings)
  require timing.context.chains == firmware.limits.chains_after(calls)
  require runs.is_run(firmware.functions, function, run)

  spec trail = runs.trail_of(run)
  claim is_orderly(firmware, timing, trail)
  claim not runs.meets_unlimited_loop(firmware, calls, function, run)
  claim if runs.respects_limits(firmware, calls, function, run) and trail is :visit(_, at, _) {
    is_within_limits(firmware, timing, trail)
      and runs.cycles_of(run) + credit(firmware, timing, trail) <= arrival_at(timing.marks, at)
  }

  claim if runs.respects_limits(firmware, calls, function, run) and run is :ret(_, _) {
    runs.cycles_of(run) <= timing.bound
  }

  marks = timing.marks
  if trail is :visit(_, at, _) and runs.place_at(firmware, function, at) is some(place) {
    limit_table.winner_applies(firmware.limits, calls, place)
  }

  if run is :step(before, cycles, to) {
    run_is_covered(firmware, timings, calls, timing, before)
    from = runs.position(runs.trail_of(before))
    edge_is_paid_for(firmware, timing, runs.trail_of(before), to, arrival_at(marks, from) + cycles)
  }

  if run is :call(before, cycles, callee, inside) {
    run_is_covered(firmware, timings, calls, timing, before)
    from = runs.position(runs.trail_of(before))
    if runs.place_at(firmware, function, from) is some(call)
        and timing_of_call(firmware, timings, timing.context, from, callee) is some(called) {
      limit_table.chains_follow_a_call(firmware.limits, calls, call)
      run_is_covered(firmware, timings, calls + [call], called, inside)
      edge_is_paid_for(
        firmware,
        timing,
        runs.trail_of(before),
        from + 1,
        arrival_at(marks, from) + cycles + called.bound,
      )
    }
  }

  if run is :ret(before, _) { run_is_covered(firmware, timings, calls, timing, before) }
}

proof fn runs_meet_the_bound(firmware: Firmware, timings: [Timing?], routine: Size, bound: Int) {
  spec timed = timing_in(firmware, timings, routine, [])

  require all_bounds_hold(firmware, timings), timed?.bound == bound

  claim runs.takes_at_most(firmware, routine, bound)
  claim runs.has_every_limit(firmware, routine)

  if timed is some(timing) {
    prove every run: Run {
      if runs.is_run(firmware.functions, routine, run) {
        not runs.meets_unlimited_loop(firmware, [], routine, run)
          and (if run is :ret(_, _) and runs.respects_limits(firmware, [], routine, run) {
            runs.cycles_of(run) <= bound
          } else {
            true
          })
      }
    } by {
      run_is_covered(firmware, timings, [], timing, run)
    }
  }
}
