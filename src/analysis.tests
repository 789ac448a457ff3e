import ./helpers { loaded, outcome }
import ./model
import ./processor { Opcode }
import ./samples

// The costs are: nop 1, beq 1 or 3 if taken, jmp 2, call 4 and ret 5.

test "a call costs its own cycles and the callee's bound, each time that it's made" {
  text = "func f\na: call g\nbeq r0, r0, a\ncall g\nret\nfunc g\nb: beq r0, r0, b\nret"
  call = 4 + (2 * 3 + 1 + 5)
  expect outcome(text, "f.a 3\ng.b 2") == "{3 * (call + 3) + call + 1 + call + 5}"
}

test "2^50 calls are counted without being listed" {
  var text = ""
  for level in 0..50 {
    text += "func f{level}\ncall f{level + 1}\ncall f{level + 1}\nret\n"
  }

  expect outcome(text + "func f50\nret") == "{13 * ((1 << 50) - 1) + 5 * (1 << 50)}"
}

test "what the routine can't reach doesn't matter" {
  expect outcome("func f\nret\na: call g\njmp a\nfunc g\ncall g\nb: jmp b") == "5"
}

test "a limit doesn't excuse a loop that can't be left" {
  expect outcome("func f\nbeq r0, r0, halt\nret\nhalt: jmp halt", "f.halt 3") == "no_way_out at 4"
}

test "two loops can't share one head and one limit" {
  text = "func f\nouter:\ninner: nop\nbeq r0, r0, inner\nbeq r0, r0, outer\nret"
  expect outcome(text, "f.inner 3") == "shared_head at 3"
  expect outcome("func f\nbeq r0, r0, skip\nskip: a: beq r0, r0, a\nret", "f.a 1") == "12"
}

test "nor can they if one of them goes back by falling through" {
  entry = each("outer", "inner")
  labels = each("outer:\ninner:", "inner:\nouter:")
  text = """
    func f
      jmp {entry}
    body: div r1, r1, r1
    {labels} mul r1, r1, r1
      beq r1, r2, inner
      beq r3, r4, body
      ret
    """
  expect outcome(text, each("f.inner 4", "f.outer 4", "")) == "shared_head at 5"
  expect outcome(text, "f.inner 4\nf.body 4") == "stray_limit_in_loop at 3, shared_head at 5"
}

test "a nop between the labels makes them two loops, which need a limit each" {
  text = "func f\njmp outer\nbody: div r1, r1, r1\nouter: nop\ninner: mul r1, r1, r1\n"
    + "beq r1, r2, inner\nbeq r3, r4, body\nret"
  pass = 1 + 4 * 13 + 11
  expect outcome(text, "f.inner 4") == "no_limit at 4"
  expect outcome(text, "f.inner 4\nf.outer 2") == "{2 + 2 * (pass + 3 + 100) + pass + 1 + 5}"
}

test "one loop can go back by falling through, if it has one label or no other way back" {
  one_label = "func f\njmp a\nbody: beq r0, r0, a\nnop\na: beq r0, r0, body\nret"
  expect outcome(one_label, "f.a 2") == "{2 + 2 * 6 + 1 + 5}"
  one_way = "func f\njmp b\nbody: nop\nb: a: beq r0, r0, body\nret"
  expect outcome(one_way, "f.a 2") == "{2 + 2 * 4 + 1 + 5}"
}

expect outcome("func f\ncall f\nret") == "recursion at 2"
expect outcome("func f\ncall g\nret\nfunc g\nbeq r0, r0, a\ncall f\na: ret") == "recursion at 6"

expect outcome("func f\nbeq r0, r0, b\na: nop\nb: beq r0, r0, a\nret", "f.a 1\nf.b 1")
  == "second_entrance at 4"

expect outcome("func f\ncall g\nret\nfunc g\na: beq r0, r0, a\nret", "g.a 9223372036854775807")
  == "too_long at 5"

// Returns the analysis, if there's a bound.
fn compare_with_model(seed: u64) -> Analysis? {
  sample = samples.draw(seed)
  analysis = analyze(loaded(sample), sample.routine) catch NoBound { .. } {
    expect not model.has_bound(sample, sample.routine)
    return none
  }

  expect model.has_bound(sample, sample.routine)
  expect analysis.bound == model.longest(sample, sample.routine)
  analysis
}

test "the bound is the costliest of all paths" (seed: u64) { _ = compare_with_model(seed) }

test "the same on fixed samples, of which many have nested loops or calls" {
  set_time_limit(120s)
  var refused = 0, with_nested_loops = 0, with_calls = 0
  for seed in 0..20_000 {
    analysis = compare_with_model(u64(seed)) else {
      refused += 1
      continue
    }

    Timing { marks, .. } =
      analysis.timings[analysis.callers_first[0]] else panic("the routine is timed")
    if marks.any(each => each is some(mark) and mark.repeat > 0 and mark.enclosing is not none) {
      with_nested_loops += 1
    }

    if analysis.callers_first.size > 1 { with_calls += 1 }
  }

  expect refused > 1000 and with_nested_loops > 1000 and with_calls > 1000
}

test "the samples use every instruction, and branches that are dearer either way" {
  steps = List
    .filled_by(200, seed => samples.draw(u64(seed)))
    .flat_map(sample => sample.functions[0].steps)
  expect Set.of(steps.map(step => step.mnemonic)) == Set.of(Opcode.all.map(each => "{each.name}"))
  expect steps.count(step => step.price.cycles < step.price.cycles_if_taken) > 100
  expect steps.count(step => step.price.cycles > step.price.cycles_if_taken) > 100
}
