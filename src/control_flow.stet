// The graph of the instructions that a function can reach from its start.
import ./firmware { Edge, Instruction }

pub type Graph {
  // Reverse postorder, in which every edge goes forward unless it closes a cycle.
  pub readonly order: List<Size>,
  // Each reachable instruction's position in `order`.
  pub readonly rank: List<Size>,
  // Grouped by where they lead. Those into `at` begin at `edge_starts[at]`.
  edges: List<Edge>,
  edge_starts: List<Size>,
}

pub fn Graph.of(code: [Instruction]) -> Graph {
  order = reverse_postorder(code)
  var rank = List<Size>.filled(code.size, 0), edge_starts = List<Size>.filled(code.size + 1, 0)
  var edges = List<Edge>()
  for position, at in order {
    rank[at] = position
    for is_taken in [false, true] {
      edge = firmware.edge_from(code, at, is_taken) else continue
      edges.push(edge)
      edge_starts[edge.to + 1] += 1
    }
  }

  edges.sort_by_int(edge => edge.to)
  for at in 0..code.size { edge_starts[at + 1] += edge_starts[at] }
  Graph { order, rank, edges, edge_starts }
}

pub fn Graph.edges_into(self, at: Size) -> [Edge] { @edges[@edge_starts[at]..@edge_starts[at + 1]] }

pub fn Graph.closes_cycle(self, edge: Edge) -> Bool { @rank[edge.to] <= @rank[edge.from] }

pub fn Graph.is_loop_head(self, at: Size) -> Bool {
  @edges_into(at).any(edge => @closes_cycle(edge))
}

// Says for each instruction whether a path leads from it to a `ret`.
pub fn Graph.can_return(self, code: [Instruction]) -> List<Bool> {
  var can_return = List.filled(code.size, false)
  var pending = @order.filter(at => code[at].flow is :ret)
  while pending.pop() is some(at) {
    if replace(edit can_return[at], true) { continue }
    for edge in @edges_into(at) { pending.push(edge.from) }
  }

  can_return
}

// The search keeps its own stack, since a function may be millions of instructions deep.
fn reverse_postorder(code: [Instruction]) -> List<Size> {
  var is_seen = List.filled(code.size, false), order = List<Size>(), stack: List<Size> = [0]
  is_seen[0] = true
  while stack.last() is some(at) {
    unseen = unseen_successor(code, at, is_seen)
    if unseen is some(next) {
      is_seen[next] = true
      stack.push(next)
    } else {
      order.push(at)
      _ = stack.pop()
    }
  }

  order.reverse()
  order
}

// Trying the jump first tends to leave the order as it is in the source.
fn unseen_successor(code: [Instruction], at: Size, is_seen: [Bool]) -> Size? {
  for is_taken in [true, false] {
    if firmware.edge_from(code, at, is_taken) is some(edge) and not is_seen[edge.to] {
      return edge.to
    }
  }

  none
}
