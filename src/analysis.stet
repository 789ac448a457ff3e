// Times a routine, and each function in each context that it can reach, callees first, or says why
// it has no bound.
import ./call_order { CallOrder, Reached }
import ./context
import ./firmware { Firmware }
import ./limit_table { Place }
import ./loop_rules
import ./obstacle { Obstacle }
import ./source { Count }
import ./timing { Timing, TooLong }

pub data Analysis {
  bound: Count,
  // By each context's position. One that the routine can't reach has none.
  timings: List<Timing?>,
  // The positions of those that it can reach, each before any that it calls.
  callers_first: List<Size>,
}

pub data NoBound { obstacles: List<Obstacle> }

// Nothing is timed after the first obstacle, but the rest is still checked, so that they can all be
// listed.
pub fn analyze(firmware: Firmware, routine: Size) -> Analysis {
  CallOrder { callees_first, recursive_calls, call_lines } = CallOrder.of(firmware, routine)
  var obstacles = Set<Obstacle>()
  for Place { function, at } in recursive_calls {
    obstacles.add(Obstacle { function, at, reason: :recursion })
  }

  var timings = List<Timing?>.filled(context.count(firmware), none)
  for Reached { context, graph } in callees_first {
    position = context.position(firmware)
    nest =
      loop_rules.check(firmware, context, graph, call_lines[position], edit obstacles) else continue
    if not obstacles.is_empty() { continue }
    timings[position] = Timing.of(firmware, context, graph, nest, timings) catch TooLong { at } {
      obstacles.add(Obstacle { function: context.function, at, reason: :too_long })
      continue
    }
  }

  if not obstacles.is_empty() {
    fail NoBound { obstacles: obstacle.in_source_order(obstacles) }
  }

  bound = timings[routine]?.bound else panic("the routine is timed last")
  Analysis {
    bound,
    timings,
    callers_first: callees_first.map(each => each.context.position(firmware)).reversed(),
  }
}
