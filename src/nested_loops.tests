// Nested loops as their developer thinks of them. The model and the proofs find loops in the graph,
// as the program does, so they can't tell if a limit went to the loop that it was meant for. Here
// each loop is written with labels of its own, and its cycles are counted as it's written.
import random
import ./analysis
import ./helpers { assembled }
import ./layout { pick }
import ./limits

// `limits` are the lines of the table that the developer wrote for one loop.
data Intended { limits: Text, has_own_start: Bool = true }

// The costs are: nop 1, mul 10, beq 1 or 3 if taken, jmp 2 and ret 5.
type Writer { rng: random.Rng, text: Text = "func f\n", loops: List<Intended> = [], next: Int = 0 }

// Writes some code, and returns its cycles if every loop in it uses up its repeats.
fn Writer.block(edit self, depth: Int) -> Int {
  var cycles = 0
  for _ in 0..1 + @rng.below(2) {
    cycles += if depth > 0 and @rng.below(2) == 0 { @any_loop(depth - 1) } else { @plain() }
  }

  cycles
}

fn Writer.plain(edit self) -> Int {
  (text, cycles) = pick(edit @rng, [("nop", 1), ("mul r1, r1, r1", 10)])
  @text += "{text}\n"
  cycles
}

fn Writer.any_loop(edit self, depth: Int) -> Int {
  id = @next
  @next += 1
  repeats = @rng.below(6)
  match @rng.below(10) {
    0..=2 => @tested_at_bottom(id, repeats, depth)
    3..=5 => @tested_at_top(id, repeats, depth)
    6..=8 => @entered_at_test(id, repeats, depth)
    else => @entered_at_inner_loop(id, repeats, depth)
  }
}

fn Writer.tested_at_bottom(edit self, id: Int, repeats: Int, depth: Int) -> Int {
  @loops.push(Intended { limits: "f.top{id} {repeats}\n" })
  @text += "top{id}:\n"
  body = @block(depth)
  @text += "beq r1, r2, top{id}\n"
  repeats * (body + 3) + body + 1
}

fn Writer.tested_at_top(edit self, id: Int, repeats: Int, depth: Int) -> Int {
  @loops.push(Intended { limits: "f.top{id} {repeats}\n" })
  @text += "top{id}: beq r1, r2, end{id}\n"
  body = @block(depth)
  @text += "jmp top{id}\nend{id}:\n"
  repeats * (1 + body + 2) + 3
}

// A developer may take either label for this loop's, or limit both to be sure.
fn Writer.entered_at_test(edit self, id: Int, repeats: Int, depth: Int) -> Int {
  (on_body, on_test) = ("f.body{id} {repeats}\n", "f.test{id} {repeats}\n")
  @loops.push(Intended { limits: pick(edit @rng, [on_body, on_test, on_test, on_body + on_test]) })
  @text += "jmp test{id}\nbody{id}:\n"
  body = @block(depth)
  @text += "test{id}:\n"
  condition = @block(depth)
  @text += "beq r1, r2, body{id}\n"
  2 + repeats * (condition + 3 + body) + condition + 1
}

// Its test begins with a loop, and it jumps straight to that, past the nop between their labels.
fn Writer.entered_at_inner_loop(edit self, id: Int, repeats: Int, depth: Int) -> Int {
  inner = @next
  @next += 1
  label = pick(edit @rng, ["body", "test"])
  @loops.push(Intended { limits: "f.{label}{id} {repeats}\n", has_own_start: false })
  @text += "jmp top{inner}\nbody{id}:\n"
  body = @block(depth)
  @text += "test{id}: nop\n"
  condition = @tested_at_bottom(inner, @rng.below(6), depth)
  @text += "beq r1, r2, body{id}\n"
  2 + repeats * (condition + 3 + body + 1) + condition + 1
}

data Program { text: Text, loops: List<Intended>, cycles: Int }

fn draw(seed: Int) -> Program {
  var writer = Writer { rng: random.new(u64(seed)) }
  cycles = writer.block(3)
  Program { text: writer.text + "ret\n", loops: writer.loops, cycles: cycles + 5 }
}

// It's none if the limits are refused, or the routine has no bound.
fn bound_of(text: Str, loops: [Intended]) -> Int? {
  table = loops.map(each => each.limits).join("")
  var firmware = assembled(text)
  limits.apply(table, edit firmware) catch _ { return none }
  timed = analysis.analyze(firmware, 0) catch _ { return none }
  timed.bound
}

test "forgetting any one loop's limit prevents a bound" {
  set_time_limit(120s)
  for seed in 0..5000 {
    program = draw(seed)
    for forgotten in 0..program.loops.size {
      // Without its limit, nothing shows that this is a loop. README.md warns of that.
      if not program.loops[forgotten].has_own_start { continue }
      var others = copy program.loops
      _ = others.remove(forgotten)
      expect bound_of(program.text, others) is none
    }
  }
}

test "with a limit for each loop, a bound is just what the loops take" {
  set_time_limit(120s)
  var with_several_loops = 0
  for seed in 0..10_000 {
    program = draw(seed)
    bound = bound_of(program.text, program.loops) else continue
    expect bound == program.cycles
    if program.loops.size > 2 { with_several_loops += 1 }
  }

  expect with_several_loops > 300
}
