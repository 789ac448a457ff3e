// Finds the contexts that a routine can reach, in an order that they can be timed in, and the calls
// that are recursive.
import ./context { Context }
import ./control_flow { Graph }
import ./firmware { Firmware }
import ./limit_table { LimitTable, Place }

pub data Reached { context: Context, graph: Graph }

pub data CallOrder {
  // Each comes after those that it calls, unless the call is recursive.
  callees_first: List<Reached>,
  recursive_calls: Set<Place>,
  // By each context's position, the lines of the calls that lead straight to it. The routine's own
  // function has none, even if it's recursive, since it runs without being called.
  call_lines: List<List<Size>>,
}

pub fn CallOrder.of(firmware: Firmware, routine: Size) -> CallOrder {
  var order = search(firmware, routine)

  // Chains can change which call a search finds to close a cycle, so recursion is found without
  // them.
  if not order.recursive_calls.is_empty() and firmware.limits.chain_count() > 0 {
    without_chains = Firmware { ..firmware, limits: LimitTable() }
    order.recursive_calls = search(without_chains, routine).recursive_calls
  }

  order
}

// `searched` is how many of the function's instructions have been searched for calls.
type Frame { context: Context, graph: Graph, searched: Size = 0 }
type Progress = unseen | open | done

// The search keeps its own stack, since calls may nest to any depth.
fn search(firmware: Firmware, routine: Size) -> CallOrder {
  count = context.count(firmware)
  var order = CallOrder {
    callees_first: [],
    recursive_calls: Set(),
    call_lines: List.filled(count, []),
  }

  var progress = List.filled(count, Progress.unseen)
  var stack: List<Frame> = [Frame.of(firmware, Context { function: routine })]
  progress[routine] = :open
  while edit stack.last() is some(caller) {
    at = caller.graph.order.get(caller.searched) else {
      Frame { context, graph, .. } = stack.remove(stack.size - 1)
      progress[context.position(firmware)] = :done
      order.callees_first.push(Reached { context, graph })
      continue
    }

    caller.searched += 1
    callee = caller.context.callee(firmware, at) else continue
    position = callee.position(firmware)
    function = caller.context.function
    if callee.function != routine {
      order.call_lines[position].push(firmware.functions[function].code[at].line)
    }

    match progress[position] {
      :unseen => {
        progress[position] = :open
        stack.push(Frame.of(firmware, callee))
      }
      :open => order.recursive_calls.add(Place { function, at })
      :done => {}
    }
  }

  order
}

fn Frame.of(firmware: Firmware, take context: Context) -> Frame {
  Frame { graph: Graph.of(firmware.functions[context.function].code), context }
}
