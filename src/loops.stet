// Finds a function's loops, and how they nest. A loop is a cycle in the graph, wherever its
// instructions are in the text, and its head is the one instruction by which it's entered.
import ./control_flow { Graph }

// `members` are the instructions directly inside, in the graph's order and without the head. An
// inner loop's head stands for all of that loop.
pub data Loop { head: Size, members: List<Size> }

pub type Nest {
  // An inner loop comes before any loop around it.
  pub readonly loops: List<Loop>,
  // For each instruction, the head of the loop that has it as a member.
  pub readonly enclosing: List<Size?>,
}

// The cycle through `head` can be entered somewhere else too, so no limit could count its repeats.
pub data SecondEntrance { head: Size }

pub fn Nest.of(graph: Graph) -> Nest {
  var nest = Nest { loops: [], enclosing: List.filled(graph.rank.size, none) }

  // An inner head is later in the order than the heads around it.
  for head in reverse graph.order {
    if graph.is_loop_head(head) { nest.collapse(graph, head) }
  }

  nest
}

// Gathers a loop's members, by walking backward to its head from the edges that close it.
fn Nest.collapse(edit self, graph: Graph, head: Size) {
  var members = List<Size>(), pending = List<Size>()
  for edge in graph.edges_into(head) {
    if graph.closes_cycle(edge) { pending.push(edge.from) }
  }

  while pending.pop() is some(at) {
    member = @outermost(at)
    if member == head { continue }
    if graph.rank[member] < graph.rank[head] { fail SecondEntrance { head } }
    @enclosing[member] = head
    members.push(member)
    for edge in graph.edges_into(member) {
      if not graph.closes_cycle(edge) { pending.push(edge.from) }
    }
  }

  members.sort_by(member => graph.rank[member])
  @loops.push(Loop { head, members })
}

// Returns what stands for an instruction, given the loops that have been collapsed so far.
fn Nest.outermost(self, at: Size) -> Size {
  var outer = at
  while @enclosing[outer] is some(head) { outer = head }
  outer
}
