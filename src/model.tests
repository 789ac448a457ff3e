// A slow and obvious analyzer that tries every path. It calls nothing in the real program.
import ./samples { Name, Sample, Step }

// The function and the position of each call that led here from the routine, outermost first.
pub type Calls = List<(Int, Int)>

pub fn places(names: [Name]) -> Calls { names.map(name => (name.function, name.at)) }

fn ends_with(calls: Calls, chain: [Name]) -> Bool { calls.last_items(chain.size) == places(chain) }

// A function's steps, each with the limit that wins after these calls.
pub fn steps_after(sample: Sample, calls: Calls, function: Int) -> List<Step> {
  var steps = copy sample.functions[function].steps
  for limit in sample.chained.sorted_by(limit => limit.calls.size) {
    if limit.target.function != function or not ends_with(calls, limit.calls) { continue }
    edit step = steps[limit.target.at]
    (step.limit, step.limit_label) = (limit.repeats, limit.target.label)
  }

  steps
}

// The labels of all the limits that apply to an instruction after these calls, even those that
// lose.
pub fn limited_labels(sample: Sample, calls: Calls, function: Int, at: Int) -> List<Text> {
  step = sample.functions[function].steps[at]
  var labels = sample.chained
    .filter(limit => (limit.target.function, limit.target.at) == (function, at))
    .filter(limit => ends_with(calls, limit.calls))
    .map(limit => limit.target.label)
  if step.limit is not none { labels.push(step.limit_label) }
  labels
}

// The longest chain that leads here and that some limit's chain begins with, and then the function.
pub fn call_name(sample: Sample, calls: Calls, function: Int) -> Text {
  var chain = List<Name>()
  for limit in sample.chained {
    for size in chain.size + 1..=limit.calls.size {
      if ends_with(calls, limit.calls[..size]) { chain = limit.calls[..size] }
    }
  }

  all_calls = sample.chained.flat_map(limit => limit.calls)
  var name = ""
  for call in chain {
    first = all_calls.first_where(other => (other.function, other.at) == (call.function, call.at))
      else panic("the call is in a chain")
    name += "{sample.functions[call.function].name}.{first.label} > "
  }

  name + sample.functions[function].name
}

// Each place that an instruction can go, and its own cycles if it does.
pub fn moves(steps: [Step], at: Int) -> List<(Int, Int)> {
  price = steps[at].price
  match steps[at].op {
    :plain | :call(_) => [(at + 1, price.cycles)]
    :branch(to) => [(at + 1, price.cycles), (to, price.cycles_if_taken)]
    :jump(to) => [(to, price.cycles)]
    :ret => []
  }
}

// The instructions that a path has passed, with its finished cycles cut out, and how often it has
// come back to each.
pub type Trail = List<(Int, Int)>

// Returns none if going there would break a limit.
pub fn extended(steps: [Step], trail: Trail, to: Int) -> Trail? {
  earlier = trail.find_where(visit => visit.0 == to) else return trail + [(to, 0)]
  repeats = trail[earlier].1 + 1
  if repeats > try steps[to].limit { return none }
  trail[..earlier] + [(to, repeats)]
}

// The cycles of the costliest path through a function, which has to be one that `has_bound`.
pub fn longest(sample: Sample, function: Int, calls: Calls = []) -> Int {
  var known = Map<Trail, Int?>()
  steps = steps_after(sample, calls, function)
  inside_calls = List.filled_by(steps.size, at => {
    if steps[at].op is :call(callee) and reachable(steps, 0).has(at) {
      longest(sample, callee, calls + [(function, at)])
    } else {
      0
    }
  })

  longest_rest(steps, inside_calls, [(0, 0)], edit known) else panic("no path returns")
}

fn longest_rest(
  steps: [Step],
  inside_calls: [Int],
  trail: Trail,
  edit known: Map<Trail, Int?>,
) -> Int? {
  at = trail[trail.size - 1].0
  if steps[at].op is :ret { return steps[at].price.cycles }
  if known.get(trail) is some(answer) { return answer }
  var totals = List<Int>()
  for (to, cycles) in moves(steps, at) {
    longer = extended(steps, trail, to) else continue
    rest = longest_rest(steps, inside_calls, longer, edit known) else continue
    totals.push(cycles + inside_calls[at] + rest)
  }

  known[trail] = totals.max()
  totals.max()
}

pub fn has_bound(sample: Sample, function: Int, calls: Calls = []) -> Bool {
  if calls.any(call => call.0 == function) { return false }
  steps = steps_after(sample, calls, function)
  for at in reachable(steps, 0) {
    if steps[at].op is :call(callee) and not has_bound(sample, callee, calls + [(function, at)]) {
      return false
    }
  }

  has_good_loops(steps)
    and loop_labels(steps).all(
      (head, label) => limited_labels(sample, calls, function, head).all(other => other == label)
    )
}

pub fn has_good_loops(steps: [Step]) -> Bool {
  reachable(steps, 0).all(at => reachable(steps, at).any(end => steps[end].op is :ret))
    and cycles_are_limited(steps, [0])
    and not has_shared_head(steps)
    and loop_labels(steps).all((head, label) => steps[head].limit_label == label)
    and not non_heads(steps).any(at => steps[at].limit is not none)
}

// The instructions that a path can reach, and where no loop starts.
pub fn non_heads(steps: [Step]) -> Set<Int> {
  heads = loop_labels(steps)
  reachable(steps, 0).filter(at => not heads.has(at))
}

pub fn is_in_loop(steps: [Step], at: Int) -> Bool {
  moves(steps, at).any(((to, _)) => reachable(steps, to).has(at))
}

// Whenever a path comes back to an instruction, that one has a limit and is the only way in.
fn cycles_are_limited(steps: [Step], path: List<Int>) -> Bool {
  at = path[path.size - 1]
  moves(steps, at).all(((to, _)) => {
    if not path.has(to) { return cycles_are_limited(steps, path + [to]) }
    steps[to].limit is not none and not reachable(steps, 0, avoiding: to).has(at)
  })
}

// The label of the loop at each head: the one that it jumps back up to, or else the head's last.
pub fn loop_labels(steps: [Step]) -> Map<Int, Text> {
  var labels = Map<Int, Text>()
  for way in ways_back(steps, [0]) {
    _ = labels.get_or_insert(
      way.head,
      steps[way.head].labels.last() else panic("a head has a label"),
    )
    if way.from >= way.head { labels[way.head] = steps[way.from].destination }
  }

  labels
}

// The function and the position of each loop that a function can reach. It can't be recursive.
pub fn loop_heads(sample: Sample, function: Int) -> Set<(Int, Int)> {
  steps = sample.functions[function].steps
  var heads = Set.of(ways_back(steps, [0]).map(way => (function, way.head)))
  for at in reachable(steps, 0) {
    if steps[at].op is :call(callee) { heads.add_all(loop_heads(sample, callee)) }
  }

  heads
}

// Each way that calls can lead to a function, from one that isn't recursive.
pub fn ways_to(sample: Sample, target: Int, function: Int, calls: Calls = []) -> List<Calls> {
  if function == target { return [calls] }
  steps = sample.functions[function].steps
  var ways = List<Calls>()
  for at in reachable(steps, 0) {
    if steps[at].op is :call(callee) {
      ways += ways_to(sample, target, callee, calls + [(function, at)])
    }
  }

  ways
}

// Whether the routine can reach a label, by calls that end with this chain.
pub fn reaches(sample: Sample, chain: [Name], name: Name) -> Bool {
  reachable(sample.functions[name.function].steps, 0).has(name.at)
    and ways_to(sample, name.function, sample.routine).any(calls => ends_with(calls, chain))
}

// Paths come back to an instruction that has several labels, and not all by the same one.
fn has_shared_head(steps: [Step]) -> Bool {
  ways = ways_back(steps, [0])
  ways.any(way => {
    steps[way.head].labels.size > 1
      and ways.any(other => other.head == way.head and other.label != way.label)
  })
}

// A step that comes back to an instruction on its path, and the label that it names, if it jumps.
data WayBack { from: Int, head: Int, label: Text? }

fn ways_back(steps: [Step], path: List<Int>) -> List<WayBack> {
  at = path[path.size - 1]
  var ways = List<WayBack>()
  for choice, (to, _) in moves(steps, at) {
    jumps = choice == 1 or steps[at].op is :jump(_)
    if not path.has(to) {
      ways += ways_back(steps, path + [to])
    } else {
      ways.push(WayBack {
        from: at,
        head: to,
        label: if jumps { steps[at].destination } else { none },
      })
    }
  }

  ways
}

fn reachable(steps: [Step], from: Int, avoiding: Int? = none) -> Set<Int> {
  var seen = Set<Int>(), pending: List<Int> = [from]
  while pending.pop() is some(at) {
    if at == avoiding or seen.has(at) { continue }
    seen.add(at)
    for (to, _) in moves(steps, at) { pending.push(to) }
  }

  seen
}
