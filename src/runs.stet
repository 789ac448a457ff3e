// What it means for firmware to run, and to respect its limits. The claims are stated in these
// terms, so this file knows nothing of how the analysis finds loops or times them.
import ./firmware { Firmware, Function, Instruction }
import ./limit_table { Limit, LimitTable, Place }

// A path from the start of a function, as far as it has got. Each case adds one instruction and its
// cycles. Registers are ignored, so a branch can always go either way.
pub spec type Run =
  | start
  | step(before: Run, cycles: Int, to: Int)
  | call(before: Run, cycles: Int, callee: Int, inside: Run)
  | ret(before: Run, cycles: Int)

// The instructions that a run has passed, with its finished cycles cut out. Coming back to one of
// them is a repeat of the loop that starts there. That cuts the inner loops out of the trail, so
// their counts start again.
pub spec type Trail = empty | visit(before: Trail, at: Int, repeats: Int)

pub spec fn has_visited(trail: Trail, to: Int) -> Bool {
  trail is :visit(before, at, _) and (at == to or has_visited(before, to))
}

pub spec fn repeated(trail: Trail, to: Int) -> Trail {
  :visit(before, at, repeats) = trail else return :empty
  if at == to { :visit(before, at, repeats + 1) } else { repeated(before, to) }
}

pub spec fn moved(trail: Trail, to: Int) -> Trail {
  if has_visited(trail, to) { repeated(trail, to) } else { :visit(trail, to, 0) }
}

// The instruction that's next, or -1 if the trail is empty.
pub spec fn position(trail: Trail) -> Int {
  if trail is :visit(_, at, _) { at } else { -1 }
}

// It's empty once the function has returned, and while it waits for a call, so nothing can follow.
pub spec fn trail_of(run: Run) -> Trail {
  match run {
    :start => :visit(:empty, 0, 0)
    :step(before, _, to) => moved(trail_of(before), to)
    :call(before, _, _, inside) => if inside is :ret(_, _) {
      moved(trail_of(before), position(trail_of(before)) + 1)
    } else {
      :empty
    }
    :ret(_, _) => :empty
  }
}

pub spec fn cycles_of(run: Run) -> Int {
  match run {
    :start => 0
    :step(before, cycles, _) | :ret(before, cycles) => cycles_of(before) + cycles
    :call(before, cycles, _, inside) => cycles_of(before) + cycles + cycles_of(inside)
  }
}

pub spec fn code_of(functions: [Function], function: Int) -> [Instruction] {
  if 0 <= function < functions.size { functions[function].code } else { [] }
}

pub spec fn can_step(instruction: Instruction, at: Int, cycles: Int, to: Int) -> Bool {
  falls_through = to == at + 1 and cycles == instruction.cost.cycles
  match instruction.flow {
    :next => falls_through
    :jump(target) => to == target and cycles == instruction.cost.cycles_if_taken
    :branch(target) =>
      falls_through or (to == target and cycles == instruction.cost.cycles_if_taken)
    :call(_) | :ret => false
  }
}

// Each step is one that the firmware can take, at the cost that the table gives it.
pub spec fn is_run(functions: [Function], function: Int, run: Run) -> Bool {
  code = code_of(functions, function)
  match run {
    :start => true
    :step(before, cycles, to) => {
      at = position(trail_of(before))
      is_run(functions, function, before)
        and 0 <= at < code.size
        and can_step(code[at], at, cycles, to)
    }
    :call(before, cycles, callee, inside) => {
      at = position(trail_of(before))
      is_run(functions, function, before)
        and 0 <= at < code.size
        and code[at].flow is :call(named)
        and named == callee
        and cycles == code[at].cost.cycles
        and is_run(functions, callee, inside)
    }
    :ret(before, cycles) => {
      at = position(trail_of(before))
      is_run(functions, function, before)
        and 0 <= at < code.size
        and code[at].flow is :ret
        and cycles == code[at].cost.cycles
    }
  }
}

// The limit that applies after some calls, each directly inside the one before. It's the one for
// all of them, or failing that, for all but the first, and so on down to the plain limit.
pub spec fn limit_after(limits: LimitTable, calls: [Place], place: Place) -> Limit? {
  if limits.written(calls, place) is some(limit) { return limit }
  if calls.is_empty() { none } else { limit_after(limits, calls[1..], place) }
}

// A limit for one call never applies to another. What applies was written for this instruction,
// and for the very calls that led to it last. No longer chain of those calls has a limit.
pub proof fn only_its_own_limit_applies(limits: LimitTable, calls: [Place], place: Place) {
  claim if limit_after(limits, calls, place) is some(limit) {
    any first in 0..=calls.size {
      limits.written(calls[first..], place) == limit
        and every earlier in 0..first { limits.written(calls[earlier..], place) is none }
    }
  } else {
    every first in 0..=calls.size { limits.written(calls[first..], place) is none }
  }

  if not calls.is_empty() { only_its_own_limit_applies(limits, calls[1..], place) }
}

pub spec fn place_at(firmware: Firmware, function: Int, at: Int) -> Place? {
  if function < 0 or function >= firmware.functions.size { return none }
  if 0 <= at < firmware.functions[function].code.size { Place { function, at } } else { none }
}

// Here and below, `calls` are all those that led from the routine to `function`.
pub spec fn limit_at(firmware: Firmware, calls: [Place], function: Int, at: Int) -> Int? {
  limit_after(firmware.limits, calls, try place_at(firmware, function, at))?.repeats
}

// The calls that have been made once the run makes the one that it has got to.
pub spec fn with_call(firmware: Firmware, calls: [Place], function: Int, run: Run) -> [Place] {
  if place_at(firmware, function, position(trail_of(run))) is some(call) {
    calls + [call]
  } else {
    calls
  }
}

// No loop ever repeats more often than its limit, here or in a call. A loop without one is free.
pub spec fn respects_limits(firmware: Firmware, calls: [Place], function: Int, run: Run) -> Bool {
  if trail_of(run) is :visit(_, at, repeats)
      and limit_at(firmware, calls, function, at) is some(limit)
      and repeats > limit {
    return false
  }

  match run {
    :start => true
    :step(before, _, _) | :ret(before, _) => respects_limits(firmware, calls, function, before)
    :call(before, _, callee, inside) => respects_limits(firmware, calls, function, before)
      and respects_limits(firmware, with_call(firmware, calls, function, before), callee, inside)
  }
}

// At some point the run repeats a loop that has no limit, here or in a call.
pub spec fn meets_unlimited_loop(
  firmware: Firmware,
  calls: [Place],
  function: Int,
  run: Run,
) -> Bool {
  if trail_of(run) is :visit(_, at, repeats)
      and repeats > 0
      and limit_at(firmware, calls, function, at) is none {
    return true
  }

  match run {
    :start => false
    :step(before, _, _) | :ret(before, _) => meets_unlimited_loop(firmware, calls, function, before)
    :call(before, _, callee, inside) => meets_unlimited_loop(firmware, calls, function, before)
      or meets_unlimited_loop(
        firmware,
        with_call(firmware, calls, function, before),
        callee,
        inside,
      )
  }
}

// Some path comes back to this instruction, and so repeats a loop that starts there.
pub spec fn starts_loop(functions: [Function], function: Int, at: Int) -> Bool {
  any run: Run {
    is_run(functions, function, run)
      and trail_of(run) is :visit(_, last, repeats)
      and last == at
      and repeats > 0
  }
}

// At some point the run reaches an instruction that has a limit and starts no loop, here or in a
// call.
pub spec fn meets_stray_limit(firmware: Firmware, calls: [Place], function: Int, run: Run) -> Bool {
  if trail_of(run) is :visit(_, at, _)
      and limit_at(firmware, calls, function, at) is not none
      and not starts_loop(firmware.functions, function, at) {
    return true
  }

  match run {
    :start => false
    :step(before, _, _) | :ret(before, _) => meets_stray_limit(firmware, calls, function, before)
    :call(before, _, callee, inside) => meets_stray_limit(firmware, calls, function, before)
      or meets_stray_limit(firmware, with_call(firmware, calls, function, before), callee, inside)
  }
}

// No path from the routine's start to its return that respects the limits costs more than `cycles`.
pub spec fn takes_at_most(firmware: Firmware, routine: Int, cycles: Int) -> Bool {
  every run: Run {
    if is_run(firmware.functions, routine, run)
        and run is :ret(_, _)
        and respects_limits(firmware, [], routine, run) {
      cycles_of(run) <= cycles
    }
  }
}

// No path repeats a loop that has no limit, even one that breaks other limits or never returns.
pub spec fn has_every_limit(firmware: Firmware, routine: Int) -> Bool {
  every run: Run {
    if is_run(firmware.functions, routine, run) {
      not meets_unlimited_loop(firmware, [], routine, run)
    }
  }
}

// Wherever a path meets a limit, a loop starts. So no limit that applies is left unused.
pub spec fn has_no_stray_limit(firmware: Firmware, routine: Int) -> Bool {
  every run: Run {
    if is_run(firmware.functions, routine, run) {
      not meets_stray_limit(firmware, [], routine, run)
    }
  }
}

// Definitions that no run could meet would make any bound true. So this shows that they allow just
// what they should of `a: beq r0, r1, a` and `ret`, at 1 or 3 cycles and at 4, with a limit of 1.
pub proof fn one_repeat_is_counted(firmware: Firmware) {
  spec functions = firmware.functions

  require functions.size == 1 and functions[0].code.size == 2

  spec code = functions[0].code
  spec limit = firmware.limits.written([], Place { function: 0, at: 0 })

  require code[0].flow == :branch(0)
    and code[0].cost.cycles == 1
    and code[0].cost.cycles_if_taken == 3
  require code[1].flow == :ret and code[1].cost.cycles == 4

  claim if limit?.repeats == 1 { not takes_at_most(firmware, 0, 7) }
  claim if limit is none { not has_every_limit(firmware, 0) }

  once: Run = :step(:start, 3, 0)
  out: Run = :step(once, 1, 1)
  whole: Run = :ret(out, 4)
  prove trail_of(once) == :visit(:empty, 0, 1)
  prove trail_of(out) == :visit(:visit(:empty, 0, 1), 1, 0)
  prove is_run(functions, 0, once) and is_run(functions, 0, out) and is_run(functions, 0, whole)
  prove cycles_of(whole) == 8
  prove if limit?.repeats == 1 { respects_limits(firmware, [], 0, whole) }
}

// The same loop, in a function that's called by `call g` and `ret`, at 4 each. Whatever the table
// gives other calls, this one gets its own limit, and without that or a plain one it has none.
pub proof fn a_call_has_its_own_limit(firmware: Firmware) {
  spec functions = firmware.functions

  require functions.size == 2 and functions[0].code.size == 2 and functions[1].code.size == 2

  spec caller = functions[0].code
  spec code = functions[1].code
  spec call = Place { function: 0, at: 0 }
  spec own = firmware.limits.written([call], Place { function: 1, at: 0 })
  spec plain = firmware.limits.written([], Place { function: 1, at: 0 })

  require caller[0].flow == :call(1) and caller[0].cost.cycles == 4
  require caller[1].flow == :ret and caller[1].cost.cycles == 4
  require code[0].flow == :branch(0)
    and code[0].cost.cycles == 1
    and code[0].cost.cycles_if_taken == 3
  require code[1].flow == :ret and code[1].cost.cycles == 4

  claim if own?.repeats == 1 { not takes_at_most(firmware, 0, 15) }
  claim if own is none and plain is none { not has_every_limit(firmware, 0) }

  once: Run = :step(:start, 3, 0)
  out: Run = :step(once, 1, 1)
  inside: Run = :ret(out, 4)
  called: Run = :call(:start, 4, 1, inside)
  whole: Run = :ret(called, 4)
  prove trail_of(once) == :visit(:empty, 0, 1)
  prove trail_of(out) == :visit(:visit(:empty, 0, 1), 1, 0)
  prove trail_of(called) == :visit(:visit(:empty, 0, 0), 1, 0)
  prove is_run(functions, 1, once) and is_run(functions, 1, out) and is_run(functions, 1, inside)
  prove is_run(functions, 0, called) and is_run(functions, 0, whole)
  prove cycles_of(inside) == 8 and cycles_of(whole) == 16
  prove with_call(firmware, [], 0, :start) == [call]
  prove limit_at(firmware, [call], 1, 0) == (own else plain)?.repeats
  prove if own?.repeats == 1 { respects_limits(firmware, [call], 1, inside) }
  prove if own?.repeats == 1 { respects_limits(firmware, [], 0, whole) }
  prove if own is none and plain is none { meets_unlimited_loop(firmware, [call], 1, inside) }
  prove if own is none and plain is none { meets_unlimited_loop(firmware, [], 0, called) }
}

// A function that's just `ret` has no loop, so a limit on it is a stray one.
pub proof fn a_limit_needs_a_loop(firmware: Firmware) {
  spec functions = firmware.functions

  require functions.size == 1 and functions[0].code.size == 1 and functions[0].code[0].flow == :ret
  require firmware.limits.written([], Place { function: 0, at: 0 }) is not none

  claim not has_no_stray_limit(firmware, 0)

  prove is_run(functions, 0, :start) and meets_stray_limit(firmware, [], 0, :start)
}
