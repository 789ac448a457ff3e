// Why a loop starts wherever a limit applies, once both of the certificate's checks have accepted.
//
// 1. `check_loop_starts` finds a real edge into each marked instruction but the first, from one
//    with an earlier arrival. It also finds a marked `ret`, and for each instruction that has a
//    limit, a real edge back to it from inside its loop.
// 2. So some run gets to each marked instruction, by induction on its arrival. The run can pass a
//    call on the way, since the callee's `ret` has an earlier arrival too (`mark_is_reached`).
// 3. A run that gets to an edge back has the loop's head on its trail, as the proof of the bound
//    shows. So taking that edge repeats a loop that starts there (`limit_starts_a_loop`).
// 4. That proof also shows that every run stays on marked instructions. So each limit that a run
//    meets, here or in a call, is where a loop starts (`run_meets_no_stray_limit`).
part of certificate

// What `check_loop_starts` establishes.

// The firmware has this edge, from a marked instruction to `to`.
spec fn is_way(code: [Instruction], marks: [Mark?], edge: Edge, to: Int) -> Bool {
  edge.to == to and mark_at(marks, edge.from) is not none and is_edge(code, edge)
}

spec fn is_edge(code: [Instruction], edge: Edge) -> Bool {
  if edge.from >= code.size { return false }
  instruction = code[edge.from]
  if instruction.flow is :call(_) {
    edge.to == edge.from + 1 and edge.cycles == instruction.cost.cycles
  } else {
    runs.can_step(instruction, edge.from, edge.cycles, edge.to)
  }
}

spec fn way_in(timing: Timing, at: Int) -> Edge? {
  if 0 <= at < timing.came_by.size { timing.came_by[at] } else { none }
}

spec fn loop_starts_hold_at(firmware: Firmware, timing: Timing, at: Size) -> Bool {
  code = runs.code_of(firmware.functions, timing.context.function)
  mark = mark_at(timing.marks, at) else return true
  comes_in = way_in(timing, at) is some(edge)
    and is_way(code, timing.marks, edge, at)
    and arrival_at(timing.marks, edge.from) < mark.arrival
  comes_back = timing.repeats_by.get(at) is some(edge)
    and is_way(code, timing.marks, edge, at)
    and is_within(timing.marks, edge.from, at)
  (at == 0 or comes_in) and (limit_in(firmware, timing.context, at) is none or comes_back)
}

spec fn loop_starts_hold(firmware: Firmware, timing: Timing) -> Bool {
  code = runs.code_of(firmware.functions, timing.context.function)
  timing.last < code.size
    and mark_at(timing.marks, timing.last) is not none
    and code[timing.last].flow is :ret
    and every at in 0..code.size { loop_starts_hold_at(firmware, timing, at) }
}

spec fn all_loop_starts_hold(firmware: Firmware, timings: [Timing?]) -> Bool {
  every timed in timings {
    if timed is some(timing) { loop_starts_hold(firmware, timing) }
  }
}

// Each marked instruction has a run that gets to it.

spec fn gets_to(functions: [Function], function: Int, run: Run, at: Int) -> Bool {
  runs.is_run(functions, function, run) and runs.trail_of(run) is :visit(_, last, _) and last == at
}

spec fn is_reached(functions: [Function], function: Int, at: Int) -> Bool {
  any run: Run { gets_to(functions, function, run, at) }
}

spec fn can_return(functions: [Function], function: Int) -> Bool {
  any run: Run { runs.is_run(functions, function, run) and run is :ret(_, _) }
}

// A run can take the edge, since any call that it passes can return.
spec fn is_open(functions: [Function], function: Int, edge: Edge) -> Bool {
  code = runs.code_of(functions, function)
  is_edge(code, edge)
    and (if code[edge.from].flow is :call(callee) { can_return(functions, callee) } else { true })
}

// No run has a negative count of repeats, so coming back makes it positive.
spec fn is_counted(trail: Trail) -> Bool {
  :visit(before, _, repeats) = trail else return true
  repeats >= 0 and is_counted(before)
}

proof fn move_is_counted(trail: Trail, to: Int) {
  require is_counted(trail)
  claim is_counted(runs.moved(trail, to))
  claim runs.moved(trail, to) is :visit(_, last, repeats)
    and last == to
    and (repeats > 0 or not runs.has_visited(trail, to))

  if trail is :visit(before, _, _) { move_is_counted(before, to) }
}

proof fn run_is_counted(run: Run) {
  claim is_counted(runs.trail_of(run))

  if run is :step(before, _, to) {
    run_is_counted(before)
    move_is_counted(runs.trail_of(before), to)
  }

  if run is :call(before, _, _, _) {
    run_is_counted(before)
    move_is_counted(runs.trail_of(before), runs.position(runs.trail_of(before)) + 1)
  }
}

spec fn arrives(functions: [Function], function: Int, run: Run, to: Int) -> Bool {
  is_reached(functions, function, to)
    and (runs.starts_loop(functions, function, to) or not runs.has_visited(runs.trail_of(run), to))
}

proof fn edge_is_taken(functions: [Function], function: Int, run: Run, edge: Edge) {
  require gets_to(functions, function, run, edge.from), is_open(functions, function, edge)
  claim arrives(functions, function, run, edge.to)

  run_is_counted(run)
  move_is_counted(runs.trail_of(run), edge.to)
  if runs.code_of(functions, function)[edge.from].flow is :call(callee) {
    prove every inside: Run {
      if runs.is_run(functions, callee, inside) and inside is :ret(_, _) {
        arrives(functions, function, run, edge.to)
      }
    } by {
      prove gets_to(functions, function, :call(run, edge.cycles, callee, inside), edge.to)
    }
  } else {
    prove gets_to(functions, function, :step(run, edge.cycles, edge.to), edge.to)
  }
}

proof fn ret_is_taken(functions: [Function], function: Int, at: Int) {
  spec code = runs.code_of(functions, function)

  require 0 <= at < code.size and code[at].flow is :ret, is_reached(functions, function, at)

  claim can_return(functions, function)

  prove every run: Run {
    if gets_to(functions, function, run, at) { can_return(functions, function) }
  } by {
    prove runs.is_run(functions, function, :ret(run, code[at].cost.cycles))
  }
}

proof fn heads_are_earlier(marks: [Mark?], at: Int, head: Int) {
  require is_within(marks, at, head)
  decreases arrival_at(marks, at)
  claim arrival_at(marks, head) <= arrival_at(marks, at)

  if at != head and mark_at(marks, at) is some(mark) and mark.enclosing is some(outer) {
    heads_are_earlier(marks, outer, head)
  }
}

// The way in is from an earlier arrival, and if it's a call, the callee's `ret` has one too.
proof fn mark_is_reached(firmware: Firmware, timings: [Timing?], timing: Timing, at: Size) {
  spec functions = firmware.functions
  spec function = timing.context.function

  require all_bounds_hold(firmware, timings), all_loop_starts_hold(firmware, timings)
  require bound_holds(firmware, timing, timings), loop_starts_hold(firmware, timing)
  require mark_at(timing.marks, at) is not none
  decreases arrival_at(timing.marks, at)

  claim is_reached(functions, function, at)

  prove loop_starts_hold_at(firmware, timing, at)
  if at > 0 and way_in(timing, at) is some(edge) {
    mark_is_reached(firmware, timings, timing, edge.from)
    if runs.code_of(functions, function)[edge.from].flow is :call(callee)
        and timing_of_call(firmware, timings, timing.context, edge.from, callee) is some(called) {
      if is_within(timing.marks, edge.from, at) { heads_are_earlier(timing.marks, edge.from, at) }
      mark_is_reached(firmware, timings, called, called.last)
      ret_is_taken(functions, callee, called.last)
    }

    prove every run: Run {
      if gets_to(functions, function, run, edge.from) { is_reached(functions, function, at) }
    } by {
      edge_is_taken(functions, function, run, edge)
    }
  } else {
    prove gets_to(functions, function, :start, 0)
  }
}

// A loop starts at each marked instruction that has a limit.

// The way back is from inside the loop, so any run that gets there has the loop's head on its
// trail.
proof fn limit_starts_a_loop(
  firmware: Firmware,
  timings: [Timing?],
  calls: [Place],
  timing: Timing,
  at: Size,
) {
  spec functions = firmware.functions
  spec function = timing.context.function

  require all_bounds_hold(firmware, timings), all_loop_starts_hold(firmware, timings)
  require bound_holds(firmware, timing, timings), loop_starts_hold(firmware, timing)
  require timing.context.chains == firmware.limits.chains_after(calls)
  require mark_at(timing.marks, at) is not none, limit_in(firmware, timing.context, at) is not none

  claim runs.starts_loop(functions, function, at)

  if timing.repeats_by.get(at) is some(edge) {
    mark_is_reached(firmware, timings, timing, edge.from)
    if runs.code_of(functions, function)[edge.from].flow is :call(callee)
        and timing_of_call(firmware, timings, timing.context, edge.from, callee) is some(called) {
      mark_is_reached(firmware, timings, called, called.last)
      ret_is_taken(functions, callee, called.last)
    }

    prove every run: Run {
      if gets_to(functions, function, run, edge.from) { runs.starts_loop(functions, function, at) }
    } by {
      run_is_covered(firmware, timings, calls, timing, run)
      heads_are_visited(firmware, timing, runs.trail_of(run), edge.from, at)
      edge_is_taken(functions, function, run, edge)
    }
  }
}

// No run meets a limit where no loop starts.

proof fn run_meets_no_stray_limit(
  firmware: Firmware,
  timings: [Timing?],
  calls: [Place],
  timing: Timing,
  run: Run,
) {
  spec function = timing.context.function

  require all_bounds_hold(firmware, timings), all_loop_starts_hold(firmware, timings)
  require bound_holds(firmware, timing, timings), loop_starts_hold(firmware, timing)
  require timing.context.chains == firmware.limits.chains_after(calls)
  require runs.is_run(firmware.functions, function, run)

  claim not runs.meets_stray_limit(firmware, calls, function, run)

  run_is_covered(firmware, timings, calls, timing, run)
  if runs.trail_of(run) is :visit(_, at, _)
      and runs.place_at(firmware, function, at) is some(place) {
    limit_table.winner_applies(firmware.limits, calls, place)
    if limit_in(firmware, timing.context, at) is not none {
      limit_starts_a_loop(firmware, timings, calls, timing, place.at)
    }
  }

  if run is :step(before, _, _) | :ret(before, _) {
    run_meets_no_stray_limit(firmware, timings, calls, timing, before)
  }

  if run is :call(before, _, callee, inside) {
    run_meets_no_stray_limit(firmware, timings, calls, timing, before)
    run_is_covered(firmware, timings, calls, timing, before)
    from = runs.position(runs.trail_of(before))
    if runs.place_at(firmware, function, from) is some(call)
        and timing_of_call(firmware, timings, timing.context, from, callee) is some(called) {
      limit_table.chains_follow_a_call(firmware.limits, calls, call)
      run_meets_no_stray_limit(firmware, timings, calls + [call], called, inside)
    }
  }
}

proof fn limits_start_loops(firmware: Firmware, timings: [Timing?], routine: Size) {
  spec timed = timing_in(firmware, timings, routine, [])

  require all_bounds_hold(firmware, timings),
    all_loop_starts_hold(firmware, timings),
    timed is not none

  claim runs.has_no_stray_limit(firmware, routine)

  if timed is some(timing) {
    prove every run: Run {
      if runs.is_run(firmware.functions, routine, run) {
        not runs.meets_stray_limit(firmware, [], routine, run)
      }
    } by {
      run_meets_no_stray_limit(firmware, timings, [], timing, run)
    }
  }
}
