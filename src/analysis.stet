// Times a routine, and each function in each context that it can reach, callees first, or says why
// it has no bound.
import ./call_order { CallOrder, Reached }
import ./context { Context }
import ./control_flow { Graph }
import ./firmware { Firmware, Instruction }
import ./limit_table { Place }
import ./loops { Loop, Nest, SecondEntrance }
import ./obstacle { Obstacle, Reason }
import ./source { Count }
import ./timing { Timing, TooLong }

pub data Analysis {
  bound: Count,
  // By each context's position. One that the routine can't reach has none.
  timings: List<Timing?>,
  // The positions of those that it can reach, each before any that it calls.
  callers_first: List<Size>,
}

pub data NoBound { obstacles: List<Obstacle> }

// It reports every loop that lacks a limit, and not just the first, in the order of the source.
pub fn analyze(firmware: Firmware, routine: Size) -> Analysis {
  var timings = List<Timing?>.filled(context.count(firmware), none)
  CallOrder { callees_first, recursive_calls } = CallOrder.of(firmware, routine)
  var obstacles = Set<Obstacle>()
  for Place { function, at } in recursive_calls {
    obstacles.add(Obstacle { function, at, reason: :recursion })
  }

  // By each context's position, the head and the label of each loop in it that has limits only for
  // other calls.
  var uncovered = Map<Size, List<(Size, Text)>>()
  for Reached { context, graph } in callees_first {
    position = context.position(firmware)
    function = context.function
    code = firmware.functions[function].code
    nest = Nest.of(graph) catch SecondEntrance { head } {
      label = loop_label(code, graph, head)
      obstacles.add(Obstacle { function, at: head, reason: :second_entrance(label) })
      continue
    }

    for found in obstacles_in(firmware, context, graph, nest) {
      if found.reason is :no_limit(label)
          and function != routine
          and firmware.limits.has_chain_to(Place { function, at: found.at }) {
        uncovered.get_or_insert(position, []).push((found.at, label))
      } else {
        obstacles.add(found)
      }
    }

    if not obstacles.is_empty() or not uncovered.is_empty() { continue }
    timings[position] = Timing.of(firmware, context, graph, nest, timings) catch TooLong { at } {
      obstacles.add(Obstacle { function, at, reason: :too_long })
      continue
    }
  }

  if not obstacles.is_empty() or not uncovered.is_empty() {
    add_for_each_call(firmware, callees_first, uncovered, edit obstacles)
    fail NoBound { obstacles: obstacle.in_source_order(obstacles) }
  }

  bound = timings[routine]?.bound else panic("the routine is timed last")
  Analysis {
    bound,
    timings,
    callers_first: callees_first.map(each => each.context.position(firmware)).reversed(),
  }
}

// Adds each context's uncovered loops, once for each call that leads straight to that context.
fn add_for_each_call(
  firmware: Firmware,
  reached: [Reached],
  uncovered: Map<Size, List<(Size, Text)>>,
  edit obstacles: Set<Obstacle>,
) {
  for Reached { context, graph } in reached {
    for at in graph.order {
      callee = context.callee(firmware, at) else continue
      loops_inside = uncovered.get(callee.position(firmware)) else continue
      call_line = firmware.functions[context.function].code[at].line
      for (head, label) in loops_inside {
        reason = Reason.no_limit_for_call(label, call_line)
        obstacles.add(Obstacle { function: callee.function, at: head, reason })
      }
    }
  }
}

fn obstacles_in(firmware: Firmware, context: Context, graph: Graph, nest: Nest) -> List<Obstacle> {
  function = context.function
  code = firmware.functions[function].code
  can_return = graph.can_return(code)
  outside_loops = graph.order.filter(at => nest.enclosing[at] is none)
  var obstacles = stray_limits(firmware, context, graph, outside_loops, none)
  for Loop { head, members } in nest.loops {
    label = loop_label(code, graph, head)
    obstacles += stray_limits(firmware, context, graph, members, label)

    limit_label = context.limit_at(firmware, head)?.label
    if not can_return[head] {
      obstacles.push(Obstacle { function, at: head, reason: :no_way_out(label) })
    } else if has_two_names(code, graph, head) {
      obstacles.push(Obstacle { function, at: head, reason: :shared_head(label) })
    } else if limit_label != label {
      reason: Reason = if limit_label is some(other) {
        :limit_on_other_label(label, other)
      } else {
        :no_limit(label)
      }

      obstacles.push(Obstacle { function, at: head, reason })
    } else if code[head].has_several_labels {
      // A limit on another label may be meant for a second loop too, even though it loses.
      for limit in context.all_limits_at(firmware, head) {
        if limit.label == label { continue }
        obstacles.push(Obstacle {
          function,
          at: head,
          reason: :stray_limit_in_loop(label, limit.label),
        })
      }
    }
  }

  obstacles
}

// A limit where no loop starts was meant for some loop, which may repeat more than its own limit
// says. `label` is that of the loop that has these members, or none if they're outside every loop.
fn stray_limits(
  firmware: Firmware,
  context: Context,
  graph: Graph,
  members: [Size],
  label: Str?,
) -> List<Obstacle> {
  function = context.function
  code = firmware.functions[function].code
  members.filter_map(at => {
    if code[at].label == "" or graph.is_loop_head(at) { return none }
    limit = try context.limit_at(firmware, at)
    reason: Reason = if label is some(around) {
      :stray_limit_in_loop(around, limit.label)
    } else {
      :stray_limit(limit.label)
    }

    Obstacle { function, at, reason }
  })
}

// A loop goes by the label that it jumps back up to, or else by the last on its head. The head's
// other labels may belong to a loop around it, and so may a limit that's written for one of them.
fn loop_label(code: [Instruction], graph: Graph, head: Size) -> Str {
  from code

  upward =
    graph.edges_into(head).first_where(edge => graph.closes_cycle(edge) and edge.from >= head)
  if upward is some(edge) { code[edge.from].destination } else { code[head].label }
}

// Ways back to one instruction by two labels were meant as two loops. The graph shows only one, so
// one limit would quietly stand for both. Falling through names no label, so it could mean any.
fn has_two_names(code: [Instruction], graph: Graph, head: Size) -> Bool {
  if not code[head].has_several_labels { return false }
  names = graph.edges_into(head)
    .filter(edge => graph.closes_cycle(edge))
    .map(edge => if edge.is_taken { code[edge.from].destination } else { "" })
  names.any(name => name != names[0])
}
