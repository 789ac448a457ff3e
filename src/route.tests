import ./analysis
import ./helpers { limited, printed }
import ./model
import ./printed_route
import ./samples

fn check_printed_route(seed: u64) {
  sample = samples.draw(seed)
  if not model.has_bound(sample, sample.routine) { return }
  printed_route.check(sample, printed(sample), model.longest(sample, sample.routine))
}

test "the printed route is a real path within the limits, and costs the bound" (seed: u64) {
  check_printed_route(seed)
}

test "the printed route is a real path that costs the bound, on fixed samples" {
  set_time_limit(120s)
  for seed in 0..5000 { check_printed_route(u64(seed)) }
}

test "a function that's off the route, or a loop that never repeats, has no part" {
  firmware = limited(
    "func f\na: beq r0, r0, a\nbeq r0, r0, b\ncall g\nret\nb: div r1, r1, r1\nret\nfunc g\nret",
    "f.a 0",
  )
  expect Route.of(firmware, 0, analysis.analyze(firmware, 0)).parts.size == 1
}
