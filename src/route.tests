import ./analysis { NoBound }
import ./helpers { limited, loaded }
import ./model { Trail }
import ./samples { Op, Sample }

// Follows a route one instruction at a time, by the model's rules.
type Replay {
  sample: Sample,
  parts: List<Part>,
  runs: List<Int>,
  cycles: Int = 0,
  last_op: Op = :plain,
}

fn Replay.follow(edit self, function: Int, head: Size?, edit trail: Trail) {
  position = @parts.find_where(part => part.context.function == function and part.head == head)
    else panic("the route leads to a part that it doesn't have")
  @runs[position] += 1
  for step in copy @parts[position].steps {
    before = @cycles
    match step.leg {
      :stretch(stretch) => for at in stretch.first..=stretch.last {
        @execute(function, at, stretch.is_taken and at == stretch.last, edit trail)
      }
      :inside_call(callee) => {
        expect @last_op == :call(callee.function)
        @call(callee.function)
      }
      :repeats(inner, count, _) => for _ in 0..count { @follow(function, inner, edit trail) }
    }

    expect @cycles - before == step.cycles
  }
}

// A `ret` empties the trail.
fn Replay.execute(edit self, function: Int, at: Int, is_taken: Bool, edit trail: Trail) {
  steps = @sample.functions[function].steps
  expect trail.last()?.0 == at
  @last_op = steps[at].op
  moves = model.moves(steps, at)
  (to, cycles) = (if is_taken { moves.last() } else { moves.first() }) else {
    @cycles += steps[at].price.cycles
    trail.clear()
    return
  }

  trail = model.extended(steps, trail, to) else panic("the route breaks a limit")
  @cycles += cycles
}

fn Replay.call(edit self, function: Int) {
  var trail: Trail = [(0, 0)]
  @follow(function, none, edit trail)
  expect trail.is_empty()
}

fn check_route(seed: u64) {
  sample = samples.draw(seed)
  firmware = loaded(sample)
  timed = analysis.analyze(firmware, sample.routine) catch NoBound { .. } { return }
  parts = Route.of(firmware, sample.routine, timed).parts
  var replay = Replay { sample, parts, runs: List.filled(parts.size, 0) }
  replay.call(sample.routine)
  expect replay.cycles == timed.bound
  expect replay.runs == parts.map(part => Int(part.runs))
}

test "the route is a real path within the limits, and costs the bound" (seed: u64) {
  check_route(seed)
}

test "the same on fixed samples" {
  set_time_limit(120s)
  for seed in 0..5000 { check_route(u64(seed)) }
}

test "a function that's off the route, or a loop that never repeats, has no part" {
  firmware = limited(
    "func f\na: beq r0, r0, a\nbeq r0, r0, b\ncall g\nret\nb: div r1, r1, r1\nret\nfunc g\nret",
    "f.a 0",
  )
  expect Route.of(firmware, 0, analysis.analyze(firmware, 0)).parts.size == 1
}
