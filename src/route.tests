import server/scenarios { CommandResult }
import ./analysis
import ./helpers { limited, printed, tested_at_bottom }
import ./main { Files, run_on, with_command }
import ./model
import ./printed_route
import ./samples

fn check_printed_route(seed: u64) {
  sample = samples.draw(seed)
  if not model.has_bound(sample, sample.routine) { return }
  printed_route.check(sample, printed(sample), model.longest(sample, sample.routine))
}

test "the printed route is a real path within the limits, and costs the bound" (seed: u64) {
  check_printed_route(seed)
}

test "the printed route is a real path that costs the bound, on fixed samples" {
  set_time_limit(120s)
  for seed in 0..5000 { check_printed_route(u64(seed)) }
}

test "a function that's off the route, or a loop that never repeats, has no part" {
  firmware = limited(
    "func f\na: beq r0, r0, a\nbeq r0, r0, b\ncall g\nret\nb: div r1, r1, r1\nret\nfunc g\nret",
    "f.a 0",
  )
  expect Route.of(firmware, 0, analysis.analyze(firmware, 0)).parts.size == 1
}

test "a route can leave two loops at once, after the repeats of both" with scenarios {
  files = Files { asm: tested_at_bottom, limits: "tick.more 8\ntick.wait 5" }
  with_command(() => {
    expect run_on(files, "tick --deadline 500") == CommandResult {
      stdout: """
        PASS: tick meets its deadline
          Bound     430  cycles
          Deadline  500  cycles
          Margin     70  cycles

        Costliest route
          One call of tick: 430 cycles
              3  lines 2-3, jumping to more
            360  8 repeats of tick.more, at 45 each
              3  line 9, jumping to tower
              1  line 4
             35  5 repeats of tick.wait, at 7 each
              6  lines 5-6, jumping to fault
             22  lines 11-12, returning
          One repeat of tick.more: 45 cycles
              3  line 9, jumping to tower
              1  line 4
             35  5 repeats of tick.wait, at 7 each
              6  lines 5-8
          One repeat of tick.wait: 7 cycles
              7  lines 5-7, jumping to wait

        Breakdown
          Part       Runs  Own cycles  Total
          tick          1          35     35
          tick.more     8          10     80
          tick.wait    45           7    315
          Bound                          430

        """,
    }
  })
}
