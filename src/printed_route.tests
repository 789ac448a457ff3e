// Follows the route that a report prints, as a person would with the firmware beside them. It knows
// only the report's text and the sample, and moves one instruction at a time by the model's rules.
import ./model { Calls, Trail }
import ./samples { Sample, Step }

pub fn number(word: Str) -> Int {
  word.replace(",", "").to_int() else panic("'{word}' isn't a number")
}

// A name with a chain counts as one word.
pub fn words_in(line: Str) -> List<Text> {
  line.replace(" > ", ">").words().map(word => word.replace(">", " > "))
}

// `legs` are its printed lines. `runs` and `own_cycles` are what the replay has counted.
data Part { cycles: Int, legs: List<Text>, runs: Int = 0, own_cycles: Int = 0 }

// Where a replay is in one call. A `ret` empties the trail.
data Frame {
  function: Int,
  calls: Calls,
  steps: List<Step>,
  trail: Trail = [(0, 0)],
  waiting_for: Int? = none,  // The position of the call that it has just made.
}

type Replay { sample: read Sample, parts: Map<Text, Part> }

// Expects a real path that respects the limits and costs `bound`, and a breakdown of that path.
pub fn check(sample: Sample, report: Str, bound: Int) {
  [_, route, breakdown] = report.split_text("\n\n") else panic("a report has three sections")
  var replay = Replay { sample, parts: parts_in(route) }
  expect replay.call(sample.routine, []) == bound

  rows = breakdown.lines()[2..].map(line => words_in(line))
  expect rows[..rows.size - 1].map(row => (row[0], number(row[1]), number(row[3])))
    == replay.parts.map((name, part) => (name, part.runs, part.own_cycles))
  expect replay.parts.all((_, part) => part.runs > 0)
}

fn parts_in(route: Str) -> Map<Text, Part> {
  var parts = Map<Text, Part>()
  for section in route.split_text("\n  One ")[1..] {
    lines = section.lines()
    [unit, "of", title, cycles, _] = words_in(lines[0]) else panic("'{lines[0]}' is no title")
    name = title.trim_suffix(":")
    expect unit == if name.split_text(" > ").last()?.has('.') == true { "repeat" } else { "call" }
    part = Part { cycles: number(cycles), legs: lines[1..].map(line => "{line}") }
    expect parts.put(name, part) is none
  }

  parts
}

fn Replay.call(edit self, function: Int, calls: Calls) -> Int {
  var frame = Frame { function, calls, steps: model.steps_after(@sample, calls, function) }
  cycles = @follow(model.call_name(@sample, calls, function), edit frame)
  expect frame.trail.is_empty()
  cycles
}

// Goes through a part once, and returns the cycles that the firmware takes to do so.
fn Replay.follow(edit self, name: Str, edit frame: Frame) -> Int {
  part = copy @parts.get(name) else panic("the route leads to {name}, which it doesn't show")
  @parts[name].runs += 1
  var total = 0
  for leg in part.legs {
    printed = words_in(leg)
    words = printed.map(word => word.trim_suffix(","))
    expect (frame.waiting_for is not none) == (words[1] == "inside")
    cycles = match words[1..] {
      ["inside", callee] => @enter(callee, edit frame)
      [count, "repeat" | "repeats", "of", inner, "at", each, "each"] =>
        @repeat(inner, number(count), number(each), edit frame)
      ["line" | "lines", lines, ..] => {
        own = walk(copy frame.steps, lines, words[3..], edit frame)
        @parts[name].own_cycles += own
        own
      }
      else => panic("'{leg}' is no leg of a route")
    }

    expect cycles == number(words[0])
    total += cycles
  }

  expect total == part.cycles and frame.waiting_for is none
  total
}

fn Replay.enter(edit self, name: Str, edit frame: Frame) -> Int {
  at = frame.waiting_for.take() else panic("nothing has called {name}")
  :call(callee) = frame.steps[at].op else panic("only a call is waited for")
  calls = frame.calls + [(frame.function, at)]
  expect model.call_name(@sample, calls, callee) == name
  @call(callee, calls)
}

fn Replay.repeat(edit self, name: Str, count: Int, cycles_each: Int, edit frame: Frame) -> Int {
  head = position(frame)
  call_name = model.call_name(@sample, frame.calls, frame.function)
  expect name == "{call_name}.{frame.steps[head].limit_label}"
  for _ in 0..count {
    expect @follow(name, edit frame) == cycles_each
    expect position(frame) == head
  }

  count * cycles_each
}

fn position(frame: Frame) -> Int {
  frame.trail.last()?.0 else panic("the function has returned")
}

// Executes lines such as "5-8", of which only the last may call, jump or return.
fn walk(steps: [Step], lines: Str, ending: [Str], edit frame: Frame) -> Int {
  (first, last) = lines.cut('-')
  expect steps[position(frame)].line == number(first)
  var cycles = 0
  while steps[position(frame)].line != number(last else first) {
    cycles += execute(steps, [], edit frame)
    expect frame.waiting_for is none
  }

  cycles + execute(steps, ending, edit frame)
}

fn execute(steps: [Step], ending: [Str], edit frame: Frame) -> Int {
  at = position(frame)
  step = steps[at]
  moves = model.moves(steps, at)
  (to, cycles) = match (step.op, ending) {
    (:plain | :branch(_) | :call(_), []) => moves[0]
    (:branch(_) | :jump(_), ["jumping", "to", label]) if label == step.destination =>
      moves[moves.size - 1]
    (:ret, ["returning"]) => {
      frame.trail.clear()
      return step.price.cycles
    }
    else => panic("line {step.line} can't be left by '{ending.join(" ")}'")
  }

  if step.op is :call(_) { frame.waiting_for = at }
  frame.trail = model.extended(steps, frame.trail, to) else panic("the route breaks a limit")
  cycles
}
