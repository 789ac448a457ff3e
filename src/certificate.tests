// That the check rejects every wrong bound is proved. These show that it accepts the right ones.
import ./analysis { NoBound }
import ./helpers { limited, loaded }
import ./samples

test "the analysis's bound is confirmed, and no longer is with a cycle taken off" {
  set_time_limit(120s)
  (has_chains, count) = each((false, 10_000), (true, 3000))
  for seed in 0..count {
    sample = samples.draw(u64(seed), has_chains)
    firmware = loaded(sample)
    timed = analysis.analyze(firmware, sample.routine) catch NoBound { .. } { continue }
    expect confirms(firmware, timed.timings, sample.routine, timed.bound)

    var lowered = copy timed.timings
    edit timing = lowered[sample.routine] else panic("the routine is timed")
    timing.bound -= 1
    expect not confirms(firmware, lowered, sample.routine, timed.bound - 1)
  }
}

test "one call's timing isn't taken for another's" {
  text = "func f\na: call g\nb: call g\nret\nfunc g\nc: beq r0, r0, c\nret"
  firmware = limited(text, "f.a > g.c 1\nf.b > g.c 9")
  timed = analysis.analyze(limited(text, "f.a > g.c 1\nf.b > g.c 1"), 0)
  var swapped = copy timed.timings
  swapped[3] = swapped[2]
  expect not confirms(firmware, swapped, 0, timed.bound)
}

test "a bound isn't confirmed for a higher limit, or for none" {
  text = "func f\na: call g\nbeq r0, r0, a\nret\nfunc g\nb: beq r0, r0, b\nret"
  timed = analysis.analyze(limited(text, "f.a 0\ng.b 2"), 0)
  changed = limited(text, each("f.a 1\ng.b 2", "f.a 0\ng.b 3", "f.a 0", "g.b 2"))
  expect not confirms(changed, timed.timings, 0, timed.bound)
}

test "a bound isn't confirmed for a limit where no loop starts" {
  text = "func f\nstart: call g\na: nop\nbody: beq r0, r0, a\nret\nfunc g\nend: ret"
  timed = analysis.analyze(limited(text, "f.a 2"), 0)
  expect confirms(limited(text, "f.a 2"), timed.timings, 0, timed.bound)
  changed = limited(text, "f.a 2\n{each("f.start", "f.body", "g.end")} 1")
  expect not confirms(changed, timed.timings, 0, timed.bound)
}
