// The rules that a function's loops and limits have to meet before it can be timed. Each loop needs
// one way in, a way out, an instruction to itself and a limit on its own label. No other label may
// carry a limit.
import ./context { Context }
import ./control_flow { Graph }
import ./firmware { Firmware, Instruction }
import ./limit_table { Limit, Place }
import ./loops { Loop, Nest, SecondEntrance }
import ./obstacle { Obstacle, Reason }

// One function, in one context, and the lines of the calls that lead straight to it.
type Scope {
  firmware: read Firmware,
  context: read Context,
  graph: read Graph,
  code: [Instruction],
  call_lines: [Size],
}

// Adds an obstacle for each rule that's broken. Returns the function's loops, unless one of them
// has a second way in, which leaves the rest unchecked.
pub fn check(
  firmware: Firmware,
  context: Context,
  graph: Graph,
  call_lines: [Size],
  edit obstacles: Set<Obstacle>,
) -> Nest? {
  code = firmware.functions[context.function].code
  scope = Scope { firmware, context, graph, code, call_lines }
  nest = Nest.of(graph) catch SecondEntrance { head } {
    obstacles.add(scope.obstacle(head, :second_entrance(scope.loop_label(head))))
    return none
  }

  for at in graph.order {
    if nest.enclosing[at] is none { scope.check_member(at, none, edit obstacles) }
  }

  can_return = graph.can_return(code)
  for Loop { head, members } in nest.loops {
    label = scope.loop_label(head)
    for at in members { scope.check_member(at, label, edit obstacles) }
    if not can_return[head] {
      obstacles.add(scope.obstacle(head, :no_way_out(label)))
    } else if scope.has_two_names(head) {
      obstacles.add(scope.obstacle(head, :shared_head(label)))
    } else {
      scope.check_limits(head, label, edit obstacles)
    }
  }

  nest
}

// A loop's limit has to be on its own label.
fn Scope.check_limits(self, head: Size, label: Str, edit obstacles: Set<Obstacle>) {
  winner = @context.limit_at(@firmware, head) else {
    @add_missing_limit(head, label, edit obstacles)
    return
  }

  if winner.label != label {
    obstacles.add(@obstacle(head, :limit_on_other_label(label, winner.label)))
  } else if @code[head].has_several_labels {
    // A limit on another label may be meant for a second loop too, even though it loses.
    for limit in @context.all_limits_at(@firmware, head) {
      if limit.label != label { obstacles.add(@stray_limit(head, limit, label)) }
    }
  }
}

// If the loop has limits for other calls, it's the calls that lack one that are listed.
fn Scope.add_missing_limit(self, head: Size, label: Str, edit obstacles: Set<Obstacle>) {
  place = Place { function: @context.function, at: head }
  if @call_lines.is_empty() or not @firmware.limits.has_chain_to(place) {
    obstacles.add(@obstacle(head, :no_limit(label)))
  } else {
    for line in @call_lines {
      obstacles.add(@obstacle(head, :no_limit_for_call(label, line)))
    }
  }
}

// A limit where no loop starts was meant for some loop, which may repeat more than its own limit
// says. `around` is the label of the loop that the instruction is directly inside, if there is one.
fn Scope.check_member(self, at: Size, around: Str?, edit obstacles: Set<Obstacle>) {
  if @code[at].label == "" or @graph.is_loop_head(at) { return }
  if @context.limit_at(@firmware, at) is some(limit) {
    obstacles.add(@stray_limit(at, limit, around))
  }
}

fn Scope.stray_limit(self, at: Size, limit: Limit, around: Str?) -> Obstacle {
  label = around else return @obstacle(at, :stray_limit(limit.label))
  @obstacle(at, :stray_limit_in_loop(label, limit.label))
}

fn Scope.obstacle(self, at: Size, take reason: Reason) -> Obstacle {
  Obstacle { function: @context.function, at, reason }
}

// A loop goes by the label that it jumps back up to, or else by the last on its head. The head's
// other labels may belong to a loop around it, and so may a limit that's written for one of them.
fn Scope.loop_label(self, head: Size) -> Str {
  upward =
    @graph.edges_into(head).first_where(edge => @graph.closes_cycle(edge) and edge.from >= head)
  if upward is some(edge) { @code[edge.from].destination } else { @code[head].label }
}

// Ways back to one instruction by two labels were meant as two loops. The graph shows only one, so
// one limit would quietly stand for both. Falling through names no label, so it could mean any.
fn Scope.has_two_names(self, head: Size) -> Bool {
  if not @code[head].has_several_labels { return false }
  names = @graph.edges_into(head)
    .filter(edge => @graph.closes_cycle(edge))
    .map(edge => if edge.is_taken { @code[edge.from].destination } else { "" })
  names.any(name => name != names[0])
}
