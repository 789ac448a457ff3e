// Puts a verdict into words.
import unicode
import ./analysis { Analysis, Obstacle }
import ./firmware { Firmware, Function }
import ./source { Count }
import ./verdict { Verdict }

pub fn render(firmware: Firmware, routine: Size, deadline: Count, verdict: Verdict) -> Text {
  name = firmware.functions[routine].name
  match verdict {
    :passes(timed) => "PASS: {name} meets its deadline\n" + details(timed, deadline)
    :too_slow(timed) => "FAIL: {name} can miss its deadline\n" + details(timed, deadline)
    :no_bound(obstacles) =>
      "FAIL: {name} has no bound\n" + obstacles.map(each => explain(firmware, each)).join("")
  }
}

fn details(timed: Analysis, deadline: Count) -> Text {
  rows: [(Str, Int); 3] = [
    ("Bound", timed.bound),
    ("Deadline", deadline),
    ("Margin", deadline - timed.bound),
  ]
  unicode.format_table(
    rows.map(((title, cycles)) => ["  {title}", cycles.with_commas(), "cycles"]),
    [:left, :right],
  )
}

fn explain(firmware: Firmware, obstacle: Obstacle) -> Text {
  function = firmware.functions[obstacle.function]
  instruction = function.code[obstacle.at]
  name = loop_name(function, obstacle.at)
  reason = match obstacle.cause {
    :no_limit => "the loop {name} has no limit"
    :no_way_out => "the loop {name} has no way out"
    :second_entrance => "the loop {name} can also be entered in its middle, so no limit applies"
    :shared_head => "two loops start at {name}; put a nop between their labels, and limit each"
    :recursion => "{function.name} calls {instruction.destination} recursively"
    :too_long => "a path through {function.name} takes 2^63 cycles or more"
  }

  "  line {instruction.line}: {reason}\n"
}

// This is how the table of limits names it.
fn loop_name(function: Function, head: Size) -> Text {
  "{function.name}.{function.code[head].label}"
}
