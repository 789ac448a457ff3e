// The costliest route, in parts: one for a call in each context on it, and one for a repeat of each
// of its loops. A part is given once however often it runs, so a route of 2^50 calls is still
// short.
import ./analysis { Analysis }
import ./context { Context }
import ./firmware { Edge, Firmware, Instruction }
import ./source { Count }
import ./timing { Timing }

// Consecutive instructions. `is_taken` says that the last of them jumps.
pub data Stretch { first: Size, last: Size, is_taken: Bool }

pub type Leg =
  | stretch(Stretch)
  | inside_call(callee: Context)
  | repeats(head: Size, count: Count, cycles_each: Count)

pub data Step { leg: Leg, cycles: Count }

pub data Part {
  context: Context,
  head: Size?,  // It's none for a whole function.
  steps: List<Step>,
  runs: Count,        // How often the whole route goes through this part.
  own_cycles: Count,  // Its stretches, without the parts that it leads to.
}

pub type Route { pub readonly parts: List<Part>, pub readonly bound: Count }
  // The breakdown adds up to the bound exactly. This is checked on every call of `Route.of`.
  claim @parts.sum(part => part.runs * part.own_cycles) == @bound

// Each part comes before those that it leads to.
pub fn Route.of(firmware: Firmware, routine: Size, analysis: Analysis) -> Route {
  claim result.bound == analysis.bound

  var parts = List<Part>(), calls = List<Count>.filled(analysis.timings.size, 0)
  calls[routine] = 1
  for position in analysis.callers_first {
    if calls[position] == 0 { continue }
    timing = analysis.timings[position] else panic("a function that's reached is timed")

    // No count can overflow, since each run of a part takes at least one of the bound's cycles.
    var repeats = Map<Size, Count>()
    whole = part_of(firmware, none, calls[position], timing, analysis.timings)
    count_runs(firmware, whole, edit calls, edit repeats)
    parts.push(whole)
    for head in reverse timing.repeats_by.keys() {
      runs = repeats.get(head) else continue
      inner = part_of(firmware, head, runs, timing, analysis.timings)
      count_runs(firmware, inner, edit calls, edit repeats)
      parts.push(inner)
    }
  }

  if parts.sum(part => part.runs * part.own_cycles) != analysis.bound {
    panic("the breakdown doesn't add up to the bound")
  }

  Route { parts, bound: analysis.bound }
}

fn count_runs(firmware: Firmware, part: Part, edit calls: [Count], edit repeats: Map<Size, Count>) {
  for step in part.steps {
    match step.leg {
      :stretch(_) => {}
      :inside_call(callee) => calls[callee.position(firmware)] += part.runs
      :repeats(head, count, _) => repeats.get_or_insert(head, 0) += part.runs * count
    }
  }
}

fn part_of(
  firmware: Firmware,
  head: Size?,
  runs: Count,
  timing: Timing,
  timings: [Timing?],
) -> Part {
  context = timing.context
  code = firmware.functions[context.function].code
  var steps = List<Step>(), own_cycles: Count = 0
  for edge in edges_of(head, code, timing) {
    at = edge.from
    if at != head and timing.marks[at] is some(mark) and mark.repeat > 0 {
      count = context.limit_at(firmware, at)?.repeats else panic("every loop has a limit")
      if count > 0 {
        steps.push(Step { leg: :repeats(at, count, mark.repeat), cycles: count * mark.repeat })
      }
    }

    add_instruction(edit steps, edge)
    own_cycles += edge.cycles
    if context.callee(firmware, at) is some(callee) {
      cycles =
        timings[callee.position(firmware)]?.bound else panic("a function that's called is timed")
      steps.push(Step { leg: :inside_call(callee), cycles })
    }
  }

  Part { context, head, steps, runs, own_cycles }
}

// Returns the edges of a loop's costliest repeat, or else of the function's costliest path. There
// the `ret` is given as an edge to itself.
fn edges_of(head: Size?, code: [Instruction], timing: Timing) -> List<Edge> {
  var edge = if head is some(at) {
    timing.repeats_by[at]
  } else {
    Edge {
      from: timing.last,
      to: timing.last,
      is_taken: false,
      cycles: code[timing.last].cost.cycles,
    }
  }

  var edges: List<Edge> = [edge]
  while edge.from != head and timing.came_by[edge.from] is some(earlier) {
    edge = earlier
    edges.push(edge)
  }

  edges.reverse()
  edges
}

fn add_instruction(edit steps: List<Step>, edge: Edge) {
  var stretch = Stretch { first: edge.from, last: edge.from, is_taken: edge.is_taken }
  var cycles: Count = edge.cycles
  if steps.last() is some(Step { leg: :stretch(before), cycles: earlier }) and not before.is_taken {
    stretch.first = before.first
    cycles += earlier
    _ = steps.pop()
  }

  steps.push(Step { leg: :stretch(stretch), cycles })
}
