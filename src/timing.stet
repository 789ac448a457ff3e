// Times a function in one context, by collapsing its loops from the inside out.
//
// Without the edges that close them, a loop's members have no cycles, so one sweep in the graph's
// order finds the longest way to each. That gives the loop's costliest repeat. The code around the
// loop then pays for every repeat on the way in, and goes on through the loop once more to leave
// it.
import ./context { Context }
import ./control_flow { Graph }
import ./firmware { Edge, Firmware }
import ./loops { Nest }
import ./source { Count }

pub data Mark {
  // The most cycles from the function's start until this instruction begins, with all the repeats
  // of the loops that it's in counted as done.
  arrival: Count,
  // The costliest repeat of the loop that starts here, or 0.
  repeat: Count,
  // The head of the nearest loop around it, apart from its own.
  enclosing: Size?,
}

pub data Timing {
  context: Context,
  bound: Count,
  marks: List<Mark?>,  // An instruction that can't be reached has none.
  // The costliest route, backward: its `ret`, the edge into each instruction, and for each loop's
  // head the edge that ends its costliest repeat.
  last: Size,
  came_by: List<Edge?>,
  repeats_by: Map<Size, Edge>,
}

// A path as far as this instruction takes more cycles than a Count holds.
pub data TooLong { at: Size }

type Sweep {
  firmware: read Firmware,
  context: read Context,
  graph: read Graph,
  nest: read Nest,
  callees: [Timing?],
  // Like a Mark's `arrival`, but counted from the head of the enclosing loop, if there is one.
  offsets: List<Count>,
  repeats: List<Count>,
  came_by: List<Edge?>,
}

// Each loop has to have a limit and a way out, and the context of each call has to be in `callees`,
// at its position.
pub fn Timing.of(
  firmware: Firmware,
  context: Context,
  graph: Graph,
  nest: Nest,
  callees: [Timing?],
) -> Timing {
  code = firmware.functions[context.function].code
  var sweep = Sweep {
    firmware,
    context,
    graph,
    nest,
    callees,
    offsets: List.filled(code.size, 0),
    repeats: List.filled(code.size, 0),
    came_by: List.filled(code.size, none),
  }

  var repeats_by = Map<Size, Edge>()
  for inner in nest.loops {
    for member in inner.members { sweep.reach(member) }
    (cycles, edge) = sweep.longest_into(inner.head, from_head: inner.head, closing: true)
    sweep.repeats[inner.head] = cycles
    repeats_by[inner.head] = edge else panic("a loop has an edge that closes it")
  }

  var marks = List<Mark?>.filled(code.size, none), longest: (Count, Size)? = none
  for at in graph.order {
    enclosing = nest.enclosing[at]
    if enclosing is none { sweep.reach(at) }
    start = if enclosing is some(head) { arrival_at(marks, head) } else { 0 }
    arrival = add(start, sweep.offsets[at], at)
    marks[at] = Mark { arrival, repeat: sweep.repeats[at], enclosing }
    if code[at].flow is :ret {
      total = add(arrival, code[at].cost.cycles, at)
      if longest is none or longest is some((best, _)) and total > best { longest = (total, at) }
    }
  }

  (bound, last) = longest else panic("a function whose loops all have a way out can return")
  Timing { context, bound, marks, last, came_by: take sweep.came_by, repeats_by }
}

// Finds the longest way to an instruction within its enclosing loop, and pays for its own repeats.
fn Sweep.reach(edit self, at: Size) {
  (cycles, edge) = @longest_into(at, from_head: @nest.enclosing[at], closing: false)
  var offset = cycles
  if @repeats[at] > 0 {
    limit = @context.limit_at(@firmware, at) else panic("every loop has a limit")
    offset = add(offset, limit.repeats.checked_mul(@repeats[at]) else fail TooLong { at }, at)
  }

  @offsets[at] = offset
  @came_by[at] = edge
}

// Returns the longest way into `at` and its last edge, among the edges that close a cycle or among
// the others. It's counted from a loop's head, or else from the function's start.
fn Sweep.longest_into(self, at: Size, from_head: Size?, closing: Bool) -> (Count, Edge?) {
  var longest: Count = 0, last_edge: Edge? = none
  for edge in @graph.edges_into(at) {
    if @graph.closes_cycle(edge) != closing { continue }
    var cycles = add(edge.cycles, @time_in_callee(edge.from), at)

    // The edge may leave several collapsed loops at once.
    var inner: Size? = edge.from
    while inner != from_head and inner is some(member) {
      cycles = add(cycles, @offsets[member], at)
      inner = @nest.enclosing[member]
    }

    if cycles > longest { (longest, last_edge) = (cycles, edge) }
  }

  (longest, last_edge)
}

fn Sweep.time_in_callee(self, at: Size) -> Count {
  callee = @context.callee(@firmware, at) else return 0
  @callees[callee.position(@firmware)]?.bound else panic("a function is timed before its callers")
}

fn arrival_at(marks: [Mark?], head: Size) -> Count {
  marks[head]?.arrival else panic("a loop's head comes before its members")
}

fn add(a: Count, b: Count, at: Size) -> Count { a.checked_add(b) else fail TooLong { at } }
