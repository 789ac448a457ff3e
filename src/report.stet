// Puts a verdict into words.
import unicode
import ./analysis { Analysis }
import ./clock { Hertz }
import ./context { Context }
import ./firmware { Firmware }
import ./obstacle { Obstacle }
import ./route { Leg, Part, Route }
import ./source { Count }
import ./verdict { Verdict }

pub fn render(
  firmware: Firmware,
  routine: Size,
  deadline: Count,
  verdict: Verdict,
  rate: Hertz? = none,
) -> Text {
  claim result.starts_with(if verdict is :passes(_) { "PASS" } else { "FAIL" })

  name = firmware.functions[routine].name
  match verdict {
    :passes(timed) =>
      "PASS: {name} meets its deadline\n" + details(firmware, routine, timed, deadline, rate)
    :too_slow(timed) =>
      "FAIL: {name} can miss its deadline\n" + details(firmware, routine, timed, deadline, rate)
    :no_bound(obstacles) =>
      "FAIL: {name} has no bound\n" + obstacles.map(each => explain(firmware, each)).join("")
  }
}

fn details(
  firmware: Firmware,
  routine: Size,
  timed: Analysis,
  deadline: Count,
  rate: Hertz?,
) -> Text {
  costliest = Route.of(firmware, routine, timed)
  var text = summary(timed.bound, deadline, rate)
  text.add("\nCostliest route\n")
  width = timed.bound.with_commas().size
  for part in costliest.parts { add_part(edit text, firmware, part, width) }
  text.add("\nBreakdown\n")
  text.add(breakdown(firmware, costliest))
  text
}

// No time is rounded in the routine's favor.
fn summary(bound: Count, deadline: Count, rate: Hertz?) -> Text {
  rows = [
    summary_row("Bound", bound, rate, :ceiling),
    summary_row("Deadline", deadline, rate, :floor),
    summary_row("Margin", deadline - bound, rate, :floor),
  ]

  unicode.format_table(rows, [:left, :right, :left, :right])
}

fn summary_row(title: Str, cycles: Int, rate: Hertz?, rounding: Round) -> List<Text> {
  var cells: List<Text> = ["  {title}", cycles.with_commas(), "cycles"]
  if rate is some(hertz) { cells += [clock.microseconds(cycles, hertz, rounding), "us"] }
  cells
}

fn add_part(edit text: Text, firmware: Firmware, part: Part, width: Size) {
  unit = if part.head is none { "call" } else { "repeat" }
  cycles = part.steps.sum(step => step.cycles)
  text.add("  One {unit} of {part_name(firmware, part)}: {cycles.with_noun("cycle")}\n")
  for step in part.steps {
    text.add("    {step.cycles.with_commas().pad_start(width)}  ")
    add_leg(edit text, firmware, part.context, step.leg)
    text.add("\n")
  }
}

fn add_leg(edit text: Text, firmware: Firmware, context: Context, leg: Leg) {
  code = firmware.functions[context.function].code
  match leg {
    :stretch(stretch) => {
      (first, last) = (code[stretch.first], code[stretch.last])
      if stretch.first == stretch.last {
        text.add("line {first.line}")
      } else {
        text.add("lines {first.line}-{last.line}")
      }

      if stretch.is_taken { text.add(", jumping to {last.destination}") }
      if last.flow is :ret { text.add(", returning") }
    }
    :inside_call(callee) => text.add("inside {call_name(firmware, callee)}")
    :repeats(head, count, cycles_each) => text.add(
      "{count.with_noun("repeat")} of {loop_name(firmware, context, head)}, at {cycles_each.with_commas()} each"
    )
  }
}

// The last row is the bound, and not a sum of the rows above it. A Route's claim says that they
// agree.
fn breakdown(firmware: Firmware, costliest: Route) -> Text {
  var rows: List<List<Text>> = [["  Part", "Runs", "Own cycles", "Total"]]
  for part in costliest.parts {
    rows.push([
      "  {part_name(firmware, part)}",
      part.runs.with_commas(),
      part.own_cycles.with_commas(),
      (part.runs * part.own_cycles).with_commas(),
    ])
  }

  rows.push(["  Bound", "", "", costliest.bound.with_commas()])
  unicode.format_table(rows, [:left, :right, :right, :right])
}

fn part_name(firmware: Firmware, part: Part) -> Text {
  head = part.head else return call_name(firmware, part.context)
  loop_name(firmware, part.context, head)
}

// A call goes by the longest of its chains, and then its function.
fn call_name(firmware: Firmware, context: Context) -> Text {
  var name = ""
  if context.chains.first() is some(chain) {
    for call in firmware.limits.named_calls(chain) {
      name.add("{firmware.functions[call.place.function].name}.{call.label} > ")
    }
  }

  name + firmware.functions[context.function].name
}

fn loop_name(firmware: Firmware, context: Context, head: Size) -> Text {
  limit = context.limit_at(firmware, head) else panic("a loop on a route has a limit")
  "{call_name(firmware, context)}.{limit.label}"
}

fn explain(firmware: Firmware, obstacle: Obstacle) -> Text {
  function = firmware.functions[obstacle.function]
  instruction = function.code[obstacle.at]
  name = function.name
  reason = match obstacle.reason {
    :no_limit(label) => "the loop {name}.{label} has no limit"
    :no_limit_for_call(label, call_line) =>
      "the loop {name}.{label} has no limit for the call on line {call_line}"
    :limit_on_other_label(label, limit_label) =>
      "the loop {name}.{label} has no limit; the one for {name}.{limit_label} doesn't apply to it"
    :stray_limit(limit_label) => "no loop starts at {name}.{limit_label}, so its limit can't apply"
    :stray_limit_in_loop(label, limit_label) => "no loop starts at {name}.{limit_label}, so its limit can't apply; the one for {name}.{label} has to count every way back"
    :no_way_out(label) => "the loop {name}.{label} has no way out"
    :second_entrance(label) =>
      "the loop {name}.{label} can also be entered in its middle, so no limit applies"
    :shared_head(label) =>
      "two loops start at {name}.{label}; put a nop between their labels, and limit each"
    :recursion => "{name} calls {instruction.destination} recursively"
    :too_long => "a path through {name} takes 2^63 cycles or more"
  }

  "  line {instruction.line}: {reason}\n"
}
