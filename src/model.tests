// A slow and obvious analyzer that tries every path. It calls nothing in the real program.
import ./samples { Sample, Step }

// Each place that an instruction can go, and its own cycles if it does.
pub fn moves(steps: [Step], at: Int) -> List<(Int, Int)> {
  price = steps[at].price
  match steps[at].op {
    :plain | :call(_) => [(at + 1, price.cycles)]
    :branch(to) => [(at + 1, price.cycles), (to, price.cycles_if_taken)]
    :jump(to) => [(to, price.cycles)]
    :ret => []
  }
}

// The instructions that a path has passed, with its finished cycles cut out, and how often it has
// come back to each.
pub type Trail = List<(Int, Int)>

// Returns none if going there would break a limit.
pub fn extended(steps: [Step], trail: Trail, to: Int) -> Trail? {
  earlier = trail.find_where(visit => visit.0 == to) else return trail + [(to, 0)]
  repeats = trail[earlier].1 + 1
  if repeats > try steps[to].limit { return none }
  trail[..earlier] + [(to, repeats)]
}

// The cycles of the costliest path through a function, which has to be one that `has_bound`.
pub fn longest(sample: Sample, function: Int) -> Int {
  var known = Map<Trail, Int?>()
  steps = sample.functions[function].steps
  inside_calls = List.filled_by(steps.size, at => {
    if steps[at].op is :call(callee) and reachable(steps, 0).has(at) {
      longest(sample, callee)
    } else {
      0
    }
  })

  longest_rest(steps, inside_calls, [(0, 0)], edit known) else panic("no path returns")
}

fn longest_rest(
  steps: [Step],
  inside_calls: [Int],
  trail: Trail,
  edit known: Map<Trail, Int?>,
) -> Int? {
  at = trail[trail.size - 1].0
  if steps[at].op is :ret { return steps[at].price.cycles }
  if known.get(trail) is some(answer) { return answer }
  var totals = List<Int>()
  for (to, cycles) in moves(steps, at) {
    longer = extended(steps, trail, to) else continue
    rest = longest_rest(steps, inside_calls, longer, edit known) else continue
    totals.push(cycles + inside_calls[at] + rest)
  }

  known[trail] = totals.max()
  totals.max()
}

pub fn has_bound(sample: Sample, function: Int, callers: List<Int> = []) -> Bool {
  if callers.has(function) { return false }
  steps = sample.functions[function].steps
  for at in reachable(steps, 0) {
    if not reachable(steps, at).any(end => steps[end].op is :ret) { return false }
    if steps[at].op is :call(callee) and not has_bound(sample, callee, callers + [function]) {
      return false
    }
  }

  cycles_are_limited(steps, [0])
    and not has_shared_head(steps)
    and loop_labels(steps).all((head, label) => steps[head].limit_label == label)
    and not within_loops(steps).any(at => steps[at].limit is not none)
}

// The instructions that a path can pass more than once, though no loop starts there.
pub fn within_loops(steps: [Step]) -> Set<Int> {
  heads = loop_labels(steps)
  reachable(steps, 0).filter(at => {
    not heads.has(at) and moves(steps, at).any(((to, _)) => reachable(steps, to).has(at))
  })
}

// Whenever a path comes back to an instruction, that one has a limit and is the only way in.
fn cycles_are_limited(steps: [Step], path: List<Int>) -> Bool {
  at = path[path.size - 1]
  moves(steps, at).all(((to, _)) => {
    if not path.has(to) { return cycles_are_limited(steps, path + [to]) }
    steps[to].limit is not none and not reachable(steps, 0, avoiding: to).has(at)
  })
}

// The label of the loop at each head: the one that it jumps back up to, or else the head's last.
pub fn loop_labels(steps: [Step]) -> Map<Int, Text> {
  var labels = Map<Int, Text>()
  for way in ways_back(steps, [0]) {
    _ = labels.get_or_insert(
      way.head,
      steps[way.head].labels.last() else panic("a head has a label"),
    )
    if way.from >= way.head { labels[way.head] = steps[way.from].destination }
  }

  labels
}

// The function and the position of each loop that a function can reach. It can't be recursive.
pub fn loop_heads(sample: Sample, function: Int) -> Set<(Int, Int)> {
  steps = sample.functions[function].steps
  var heads = Set.of(ways_back(steps, [0]).map(way => (function, way.head)))
  for at in reachable(steps, 0) {
    if steps[at].op is :call(callee) { heads.add_all(loop_heads(sample, callee)) }
  }

  heads
}

// Paths come back to an instruction that has several labels, and not all by the same one.
fn has_shared_head(steps: [Step]) -> Bool {
  ways = ways_back(steps, [0])
  ways.any(way => {
    steps[way.head].labels.size > 1
      and ways.any(other => other.head == way.head and other.label != way.label)
  })
}

// A step that comes back to an instruction on its path, and the label that it names, if it jumps.
data WayBack { from: Int, head: Int, label: Text? }

fn ways_back(steps: [Step], path: List<Int>) -> List<WayBack> {
  at = path[path.size - 1]
  var ways = List<WayBack>()
  for choice, (to, _) in moves(steps, at) {
    jumps = choice == 1 or steps[at].op is :jump(_)
    if not path.has(to) {
      ways += ways_back(steps, path + [to])
    } else {
      ways.push(WayBack {
        from: at,
        head: to,
        label: if jumps { steps[at].destination } else { none },
      })
    }
  }

  ways
}

fn reachable(steps: [Step], from: Int, avoiding: Int? = none) -> Set<Int> {
  var seen = Set<Int>(), pending: List<Int> = [from]
  while pending.pop() is some(at) {
    if at == avoiding or seen.has(at) { continue }
    seen.add(at)
    for (to, _) in moves(steps, at) { pending.push(to) }
  }

  seen
}
