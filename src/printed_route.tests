// Follows the route that a report prints, as a person would with the firmware beside them. It knows
// only the report's text and the sample, and moves one instruction at a time by the model's rules.
import ./model { Trail }
import ./samples { Sample, Step }

pub fn number(word: Str) -> Int {
  word.replace(",", "").to_int() else panic("'{word}' isn't a number")
}

// `legs` are its printed lines. `runs` and `own_cycles` are what the replay has counted.
data Part { cycles: Int, legs: List<Text>, runs: Int = 0, own_cycles: Int = 0 }

// Where a replay is in one call. A `ret` empties the trail.
data Frame { function: Int, trail: Trail = [(0, 0)], waiting_for: Int? = none }

type Replay { sample: read Sample, parts: Map<Text, Part> }

// Expects a real path that respects the limits and costs `bound`, and a breakdown of that path.
pub fn check(sample: Sample, report: Str, bound: Int) {
  [_, route, breakdown] = report.split_text("\n\n") else panic("a report has three sections")
  var replay = Replay { sample, parts: parts_in(route) }
  expect replay.call(sample.routine) == bound

  rows = breakdown.lines()[2..].map(line => line.words().list())
  expect rows[..rows.size - 1].map(row => ("{row[0]}", number(row[1]), number(row[3])))
    == replay.parts.map((name, part) => (name, part.runs, part.own_cycles))
  expect replay.parts.all((_, part) => part.runs > 0)
}

fn parts_in(route: Str) -> Map<Text, Part> {
  var parts = Map<Text, Part>()
  for section in route.split_text("\n  One ")[1..] {
    lines = section.lines()
    [unit, "of", title, cycles, _] = lines[0].words().list() else panic("'{lines[0]}' is no title")
    name = title.trim_suffix(":")
    expect unit == if name.has('.') { "repeat" } else { "call" }
    part = Part { cycles: number(cycles), legs: lines[1..].map(line => "{line}") }
    expect parts.put(name, part) is none
  }

  parts
}

fn Replay.call(edit self, function: Int) -> Int {
  var frame = Frame { function }
  cycles = @follow(copy @sample.functions[function].name, edit frame)
  expect frame.trail.is_empty()
  cycles
}

// Goes through a part once, and returns the cycles that the firmware takes to do so.
fn Replay.follow(edit self, name: Str, edit frame: Frame) -> Int {
  part = copy @parts.get(name) else panic("the route leads to {name}, which it doesn't show")
  @parts[name].runs += 1
  var total = 0
  for leg in part.legs {
    words = leg.words().map(word => word.trim_suffix(","))
    expect (frame.waiting_for is not none) == (words[1] == "inside")
    cycles = match words[1..] {
      ["inside", callee] => @enter(callee, edit frame)
      [count, "repeat" | "repeats", "of", inner, "at", each, "each"] =>
        @repeat(inner, number(count), number(each), edit frame)
      ["line" | "lines", lines, ..] => {
        own = walk(@sample.functions[frame.function].steps, lines, words[3..], edit frame)
        @parts[name].own_cycles += own
        own
      }
      else => panic("'{leg}' is no leg of a route")
    }

    expect cycles == number(words[0])
    total += cycles
  }

  expect total == part.cycles and frame.waiting_for is none
  total
}

fn Replay.enter(edit self, name: Str, edit frame: Frame) -> Int {
  callee = frame.waiting_for.take() else panic("nothing has called {name}")
  expect @sample.functions[callee].name == name
  @call(callee)
}

fn Replay.repeat(edit self, name: Str, count: Int, cycles_each: Int, edit frame: Frame) -> Int {
  head = position(frame)
  function = @sample.functions[frame.function]
  expect name == "{function.name}.{function.steps[head].limit_label}"
  for _ in 0..count {
    expect @follow(name, edit frame) == cycles_each
    expect position(frame) == head
  }

  count * cycles_each
}

fn position(frame: Frame) -> Int {
  frame.trail.last()?.0 else panic("the function has returned")
}

// Executes lines such as "5-8", of which only the last may call, jump or return.
fn walk(steps: [Step], lines: Str, ending: [Str], edit frame: Frame) -> Int {
  (first, last) = lines.cut('-')
  expect steps[position(frame)].line == number(first)
  var cycles = 0
  while steps[position(frame)].line != number(last else first) {
    cycles += execute(steps, [], edit frame)
    expect frame.waiting_for is none
  }

  cycles + execute(steps, ending, edit frame)
}

fn execute(steps: [Step], ending: [Str], edit frame: Frame) -> Int {
  at = position(frame)
  step = steps[at]
  moves = model.moves(steps, at)
  (to, cycles) = match (step.op, ending) {
    (:plain | :branch(_) | :call(_), []) => moves[0]
    (:branch(_) | :jump(_), ["jumping", "to", label]) if label == step.destination =>
      moves[moves.size - 1]
    (:ret, ["returning"]) => {
      frame.trail.clear()
      return step.price.cycles
    }
    else => panic("line {step.line} can't be left by '{ending.join(" ")}'")
  }

  if step.op is :call(callee) { frame.waiting_for = callee }
  frame.trail = model.extended(steps, frame.trail, to) else panic("the route breaks a limit")
  cycles
}
