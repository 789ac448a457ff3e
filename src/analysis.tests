import ./helpers { loaded, outcome }
import ./model
import ./processor { Opcode }
import ./samples

// The costs are: nop 1, beq 1 or 3 if taken, jmp 2, call 4 and ret 5.

test "a call costs its own cycles and the callee's bound, each time that it's made" {
  text = "func f\na: call g\nbeq r0, r0, a\ncall g\nret\nfunc g\nb: beq r0, r0, b\nret"
  call = 4 + (2 * 3 + 1 + 5)
  expect outcome(text, "f.a 3\ng.b 2") == "{3 * (call + 3) + call + 1 + call + 5}"
}

test "2^50 calls are counted without being listed" {
  var text = ""
  for level in 0..50 {
    text += "func f{level}\ncall f{level + 1}\ncall f{level + 1}\nret\n"
  }

  expect outcome(text + "func f50\nret") == "{13 * ((1 << 50) - 1) + 5 * (1 << 50)}"
}

test "what the routine can't reach doesn't matter" {
  expect outcome("func f\nret\na: call g\njmp a\nfunc g\ncall g\nb: jmp b") == "5"
}

// Returns the analysis, if there's a bound.
fn compare_with_model(seed: u64) -> Analysis? {
  sample = samples.draw(seed)
  analysis = analyze(loaded(sample), sample.routine) catch NoBound { .. } {
    expect not model.has_bound(sample, sample.routine)
    return none
  }

  expect model.has_bound(sample, sample.routine)
  expect analysis.bound == model.longest(sample, sample.routine)
  analysis
}

test "the bound is the costliest of all paths" (seed: u64) { _ = compare_with_model(seed) }

test "the bound is the model's on fixed samples, of which many have nested loops or calls" {
  set_time_limit(120s)
  var refused = 0, with_nested_loops = 0, with_calls = 0
  for seed in 0..20_000 {
    analysis = compare_with_model(u64(seed)) else {
      refused += 1
      continue
    }

    Timing { marks, .. } =
      analysis.timings[analysis.callers_first[0]] else panic("the routine is timed")
    if marks.any(each => each is some(mark) and mark.repeat > 0 and mark.enclosing is not none) {
      with_nested_loops += 1
    }

    if analysis.callers_first.size > 1 { with_calls += 1 }
  }

  expect refused > 1000 and with_nested_loops > 1000 and with_calls > 1000
}

test "the samples use every instruction, and branches that are dearer either way" {
  steps = List
    .filled_by(200, seed => samples.draw(u64(seed)))
    .flat_map(sample => sample.functions[0].steps)
  expect Set.of(steps.map(step => step.mnemonic)) == Set.of(Opcode.all.map(each => "{each.name}"))
  expect steps.count(step => step.price.cycles < step.price.cycles_if_taken) > 100
  expect steps.count(step => step.price.cycles > step.price.cycles_if_taken) > 100
}
