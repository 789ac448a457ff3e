// Times a routine, and each function in each context that it can reach, callees first, or says why
// it has no bound.
import ./context { Context }
import ./control_flow { Graph }
import ./firmware { Firmware, Instruction }
import ./limit_table { LimitTable, Place }
import ./loops { Loop, Nest, SecondEntrance }
import ./source { Count }
import ./timing { Timing, TooLong }

pub type Cause =
  | no_limit
  | stray_limit
  | no_way_out
  | second_entrance
  | shared_head
  | recursion
  | too_long

// Something that prevents a bound, at one instruction of one function.
pub data Obstacle {
  function: Size,
  at: Size,
  cause: Cause,
  // If it's about a loop, that loop's.
  label: Text = "",
  // If it's about a limit that's on the wrong label, that label.
  limit_label: Text? = none,
  // If the loop has limits only for other calls, the line of the call that has none.
  call_line: Size? = none,
}

pub data Analysis {
  bound: Count,
  // By each context's position. One that the routine can't reach has none.
  timings: List<Timing?>,
  // The positions of those that it can reach, each before any that it calls.
  callers_first: List<Size>,
}

pub data NoBound { obstacles: List<Obstacle> }

// It reports every loop that lacks a limit, and not just the first, in the order of the source.
pub fn analyze(firmware: Firmware, routine: Size) -> Analysis {
  var timings = List<Timing?>.filled(context.count(firmware), none)
  var recursions = List<Obstacle>()
  reached = callees_first(firmware, routine, edit recursions)

  // Chains can change which call a search finds to close a cycle, so recursion is found without
  // them.
  if not recursions.is_empty() and firmware.limits.chain_count() > 0 {
    recursions.clear()
    _ = callees_first(Firmware { ..firmware, limits: LimitTable() }, routine, edit recursions)
  }

  var obstacles = Set.of(recursions)

  // By each context's position, the loops in it that have limits only for other calls.
  var uncovered = Map<Size, List<Obstacle>>()
  for Reached { context, graph, .. } in reached {
    position = context.position(firmware)
    function = context.function
    code = firmware.functions[function].code
    nest = Nest.of(graph) catch SecondEntrance { head } {
      label = loop_label(code, graph, head)
      obstacles.add(Obstacle { function, at: head, cause: :second_entrance, label })
      continue
    }

    for obstacle in obstacles_in(firmware, context, graph, nest) {
      if function != routine and is_limited_for_others(firmware, obstacle) {
        uncovered.get_or_insert(position, []).push(obstacle)
      } else {
        obstacles.add(obstacle)
      }
    }

    if not obstacles.is_empty() or not uncovered.is_empty() { continue }
    timings[position] = Timing.of(firmware, context, graph, nest, timings) catch TooLong { at } {
      obstacles.add(Obstacle { function, at, cause: :too_long })
      continue
    }
  }

  if not obstacles.is_empty() or not uncovered.is_empty() {
    add_for_each_call(firmware, reached, uncovered, edit obstacles)
    fail NoBound {
      obstacles: obstacles.keys()
        .sorted_by(each => (each.function, each.at, each.call_line else 0)),
    }
  }

  bound = timings[routine]?.bound else panic("the routine is timed last")
  Analysis {
    bound,
    timings,
    callers_first: reached.map(each => each.context.position(firmware)).reversed(),
  }
}

fn is_limited_for_others(firmware: Firmware, obstacle: Obstacle) -> Bool {
  obstacle.cause is :no_limit
    and obstacle.limit_label is none
    and firmware.limits.has_chain_to(Place { function: obstacle.function, at: obstacle.at })
}

// Adds each context's uncovered loops, once for each call that leads straight to that context.
fn add_for_each_call(
  firmware: Firmware,
  reached: [Reached],
  uncovered: Map<Size, List<Obstacle>>,
  edit obstacles: Set<Obstacle>,
) {
  for Reached { context, graph, .. } in reached {
    for at in graph.order {
      callee = context.callee(firmware, at) else continue
      loops_inside = uncovered.get(callee.position(firmware)) else continue
      call_line = firmware.functions[context.function].code[at].line
      for obstacle in loops_inside { obstacles.add(Obstacle { ..obstacle, call_line }) }
    }
  }
}

// `searched` is how many of the function's instructions have been searched for calls.
type Reached { context: Context, graph: Graph, searched: Size = 0 }
type Progress = unseen | open | done

// The search keeps its own stack, since calls may nest to any depth.
fn callees_first(
  firmware: Firmware,
  routine: Size,
  edit recursions: List<Obstacle>,
) -> List<Reached> {
  var progress = List.filled(context.count(firmware), Progress.unseen), finished = List<Reached>()
  var stack: List<Reached> = [Reached.of(firmware, Context { function: routine })]
  progress[routine] = :open
  while edit stack.last() is some(caller) {
    at = caller.graph.order.get(caller.searched) else {
      progress[caller.context.position(firmware)] = :done
      finished.push(stack.remove(stack.size - 1))
      continue
    }

    caller.searched += 1
    callee = caller.context.callee(firmware, at) else continue
    position = callee.position(firmware)
    match progress[position] {
      :unseen => {
        progress[position] = :open
        stack.push(Reached.of(firmware, callee))
      }
      :open =>
        recursions.push(Obstacle { function: caller.context.function, at, cause: :recursion })
      :done => {}
    }
  }

  finished
}

fn Reached.of(firmware: Firmware, take context: Context) -> Reached {
  Reached { graph: Graph.of(firmware.functions[context.function].code), context }
}

fn obstacles_in(firmware: Firmware, context: Context, graph: Graph, nest: Nest) -> List<Obstacle> {
  function = context.function
  code = firmware.functions[function].code
  can_return = graph.can_return(code)
  outside_loops = graph.order.filter(at => nest.enclosing[at] is none)
  var obstacles = stray_limits(firmware, context, graph, outside_loops, "")
  for Loop { head, members } in nest.loops {
    label = loop_label(code, graph, head)
    obstacles += stray_limits(firmware, context, graph, members, label)

    limit_label = context.limit_at(firmware, head)?.label
    if not can_return[head] {
      obstacles.push(Obstacle { function, at: head, cause: :no_way_out, label })
    } else if has_two_names(code, graph, head) {
      obstacles.push(Obstacle { function, at: head, cause: :shared_head, label })
    } else if limit_label != label {
      obstacles.push(Obstacle { function, at: head, cause: :no_limit, label, limit_label })
    } else if code[head].has_several_labels {
      // A limit on another label may be meant for a second loop too, even though it loses.
      for limit in context.all_limits_at(firmware, head) {
        if limit.label == label { continue }
        obstacles.push(Obstacle {
          function,
          at: head,
          cause: :stray_limit,
          label,
          limit_label: limit.label,
        })
      }
    }
  }

  obstacles
}

// A limit where no loop starts was meant for some loop, which may repeat more than its own limit
// says. `label` is that of the loop that has these members, or "" if they're outside every loop.
fn stray_limits(
  firmware: Firmware,
  context: Context,
  graph: Graph,
  members: [Size],
  label: Str,
) -> List<Obstacle> {
  function = context.function
  code = firmware.functions[function].code
  members.filter_map(at => {
    if code[at].label == "" or graph.is_loop_head(at) { return none }
    limit = try context.limit_at(firmware, at)
    Obstacle { function, at, cause: :stray_limit, label, limit_label: limit.label }
  })
}

// A loop goes by the label that it jumps back up to, or else by the last on its head. The head's
// other labels may belong to a loop around it, and so may a limit that's written for one of them.
fn loop_label(code: [Instruction], graph: Graph, head: Size) -> Str {
  from code

  upward =
    graph.edges_into(head).first_where(edge => graph.closes_cycle(edge) and edge.from >= head)
  if upward is some(edge) { code[edge.from].destination } else { code[head].label }
}

// Ways back to one instruction by two labels were meant as two loops. The graph shows only one, so
// one limit would quietly stand for both. Falling through names no label, so it could mean any.
fn has_two_names(code: [Instruction], graph: Graph, head: Size) -> Bool {
  if not code[head].has_several_labels { return false }
  names = graph.edges_into(head)
    .filter(edge => graph.closes_cycle(edge))
    .map(edge => if edge.is_taken { code[edge.from].destination } else { "" })
  names.any(name => name != names[0])
}
