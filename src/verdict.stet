// Decides whether a routine passes.
import ./analysis { Analysis, NoBound, Obstacle }
import ./firmware { Firmware }
import ./source { Count }

pub type Verdict = passes(Analysis) | too_slow(Analysis) | no_bound(List<Obstacle>)

pub fn judge(firmware: Firmware, routine: Size, deadline: Count) -> Verdict {
  claim if result is :passes(timed) { timed.bound <= deadline }
  claim if result is :too_slow(timed) { timed.bound > deadline }

  timed = analysis.analyze(firmware, routine) catch NoBound { obstacles } {
    return :no_bound(obstacles)
  }

  if timed.bound <= deadline { :passes(timed) } else { :too_slow(timed) }
}
