// Decides whether a routine passes.
import ./analysis { Analysis, NoBound }
import ./certificate
import ./firmware { Firmware }
import ./obstacle { Obstacle }
import ./runs
import ./source { Count }

pub type Verdict = passes(Analysis) | too_slow(Analysis) | no_bound(List<Obstacle>)

pub fn judge(firmware: Firmware, routine: Size, deadline: Count) -> Verdict {
  // No path that respects the loop limits costs more than the bound. It's checked on every call.
  claim if result is :passes(timed) | :too_slow(timed) {
    runs.takes_at_most(firmware, routine, timed.bound)
  }

  // A routine that has a bound passes exactly when the bound meets the deadline.
  claim if result is :passes(timed) { timed.bound <= deadline }
  claim if result is :too_slow(timed) { timed.bound > deadline }

  // A routine that passes has a limit for each loop that it can reach, and can't overrun within
  // them.
  claim if result is :passes(_) { runs.has_every_limit(firmware, routine) }
  claim if result is :passes(_) { runs.takes_at_most(firmware, routine, deadline) }

  // A routine has no bound while a limit applies to code that it reaches, and no loop starts there.
  claim if result is :passes(_) | :too_slow(_) { runs.has_no_stray_limit(firmware, routine) }

  timed = analysis.analyze(firmware, routine) catch NoBound { obstacles } {
    return :no_bound(obstacles)
  }

  if not certificate.confirms(firmware, timed.timings, routine, timed.bound) {
    panic("the analysis gave a bound that its check doesn't confirm")
  }

  if timed.bound <= deadline { :passes(timed) } else { :too_slow(timed) }
}
