// A slow and obvious analyzer that tries every path, and random firmware to compare it on. It calls
// nothing in the real program, and has its own copy of the costs in helpers.tests.
import random

pub type Op = nop | mul | beq(Int) | jmp(Int) | call(Int) | ret

// Instruction `at` has the label `l{at}`, and function `n` is named `f{n}`.
pub data Step { op: Op, limit: Int? }
pub data Sample { functions: List<List<Step>> }

// Jumps go anywhere, so the loops nest, overlap and are left in every way. Faults are kept rare,
// so that many samples have a bound.
pub fn random_sample(seed: u64) -> Sample {
  var rng = random.new(seed), functions = List<List<Step>>()
  count = 1 + rng.below(3)
  for function in 0..count {
    size = 2 + rng.below(9)
    var steps = List<Step>()
    for at in 0..size {
      op: Op = match rng.below(50) {
        _ if at == size - 1 => if rng.below(6) == 0 { :jmp(rng.below(size)) } else { :ret }
        0 => :call(rng.below(count))
        1..=8 if function + 1 < count => :call(function + 1 + rng.below(count - function - 1))
        9..=11 => :jmp(rng.below(size))
        12 | 13 => :ret
        14..=24 => :beq(rng.below(size))
        25..=34 => :beq(rng.below(at + 1))
        35..=42 => :mul
        else => :nop
      }

      steps.push(Step { op, limit: if rng.below(30) == 0 { none } else { rng.below(4) } })
    }

    functions.push(steps)
  }

  Sample { functions }
}

pub fn Sample.firmware_text(self) -> Text {
  var text = ""
  for function, steps in @functions {
    text += "func f{function}\n"
    for at, step in steps {
      text += "l{at}: " + match step.op {
        :nop => "nop\n"
        :mul => "mul r1, r1, r1\n"
        :beq(to) => "beq r0, r1, l{to}\n"
        :jmp(to) => "jmp l{to}\n"
        :call(callee) => "call f{callee}\n"
        :ret => "ret\n"
      }
    }
  }

  text
}

pub fn Sample.limits_text(self) -> Text {
  var text = ""
  for function, steps in @functions {
    for at, step in steps {
      if step.limit is some(limit) { text += "f{function}.l{at} {limit}\n" }
    }
  }

  text
}

// Each place that an instruction can go, and its own cycles if it does.
pub fn moves(steps: [Step], at: Int) -> List<(Int, Int)> {
  match steps[at].op {
    :nop => [(at + 1, 1)]
    :mul => [(at + 1, 10)]
    :beq(to) => [(at + 1, 1), (to, 3)]
    :jmp(to) => [(to, 2)]
    :call(_) => [(at + 1, 4)]
    :ret => []
  }
}

pub const ret_cycles = 5

// The instructions that a path has passed, with its finished cycles cut out, and how often it has
// come back to each.
pub type Trail = List<(Int, Int)>

// Returns none if going there would break a limit.
pub fn extended(steps: [Step], trail: Trail, to: Int) -> Trail? {
  earlier = trail.find_where(visit => visit.0 == to) else return trail + [(to, 0)]
  repeats = trail[earlier].1 + 1
  if repeats > try steps[to].limit { return none }
  trail[..earlier] + [(to, repeats)]
}

// The cycles of the costliest path through a function, which has to be one that `has_bound`.
pub fn Sample.longest(self, function: Int) -> Int {
  var known = Map<Trail, Int?>()
  steps = @functions[function]
  inside_calls = List.filled_by(steps.size, at => {
    if steps[at].op is :call(callee) and reachable(steps, 0).has(at) { @longest(callee) } else { 0 }
  })

  longest_rest(steps, inside_calls, [(0, 0)], edit known) else panic("no path returns")
}

fn longest_rest(
  steps: [Step],
  inside_calls: [Int],
  trail: Trail,
  edit known: Map<Trail, Int?>,
) -> Int? {
  at = trail[trail.size - 1].0
  if steps[at].op is :ret { return ret_cycles }
  if known.get(trail) is some(answer) { return answer }
  var totals = List<Int>()
  for (to, cycles) in moves(steps, at) {
    longer = extended(steps, trail, to) else continue
    rest = longest_rest(steps, inside_calls, longer, edit known) else continue
    totals.push(cycles + inside_calls[at] + rest)
  }

  known[trail] = totals.max()
  totals.max()
}

pub fn Sample.has_bound(self, function: Int, callers: List<Int> = []) -> Bool {
  if callers.has(function) { return false }
  steps = @functions[function]
  for at in reachable(steps, 0) {
    if not reachable(steps, at).any(end => steps[end].op is :ret) { return false }
    if steps[at].op is :call(callee) and not @has_bound(callee, callers + [function]) {
      return false
    }
  }

  cycles_are_limited(steps, [0])
}

// Whenever a path comes back to an instruction, that one has a limit and is the only way in.
fn cycles_are_limited(steps: [Step], path: List<Int>) -> Bool {
  at = path[path.size - 1]
  moves(steps, at).all(((to, _)) => {
    if not path.has(to) { return cycles_are_limited(steps, path + [to]) }
    steps[to].limit is not none and not reachable(steps, 0, avoiding: to).has(at)
  })
}

fn reachable(steps: [Step], from: Int, avoiding: Int? = none) -> Set<Int> {
  var seen = Set<Int>(), pending: List<Int> = [from]
  while pending.pop() is some(at) {
    if at == avoiding or seen.has(at) { continue }
    seen.add(at)
    for (to, _) in moves(steps, at) { pending.push(to) }
  }

  seen
}
