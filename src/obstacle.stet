// The reasons that a routine can have no bound.

// `label` is a loop's own label, and `limit_label` is one that a limit was written for instead.
pub type Reason =
  | no_limit(label: Text)
  // The loop has limits only for other calls than the one on this line.
  | no_limit_for_call(label: Text, call_line: Size)
  // The limit that wins at the loop's instruction is on another of its labels.
  | limit_on_other_label(label: Text, limit_label: Text)
  // No loop starts at the limit's label, which is outside every loop or else inside this one.
  | stray_limit(limit_label: Text)
  | stray_limit_in_loop(label: Text, limit_label: Text)
  | no_way_out(label: Text)
  | second_entrance(label: Text)
  // Two loops start at one instruction.
  | shared_head(label: Text)
  | recursion
  // A path as far as the instruction takes 2^63 cycles or more.
  | too_long

// Something that prevents a bound, at one instruction of one function.
pub data Obstacle { function: Size, at: Size, reason: Reason }

// At one instruction, the calls that lack a limit come last. The rest stay as they were found.
pub fn in_source_order(obstacles: Set<Obstacle>) -> List<Obstacle> {
  obstacles.keys().sorted_by(each => {
    call_line = if each.reason is :no_limit_for_call(_, line) { line } else { 0 }
    (each.function, each.at, call_line)
  })
}
