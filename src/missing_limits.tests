// A loop without a limit prevents a pass, even if it lacks one for just one call.
import server/scenarios { CommandResult, run_command }
import ./chains { three_copies, three_sends }
import ./helpers { limited, outcome, printed, reasons, report_of, tested_at_bottom }
import ./main { Files, run_on, with_command, with_example }
import ./model
import ./printed_route
import ./samples { Sample }

// A loop that has no limit at all.

test "loops without limits prevent a pass, whatever the deadline" with scenarios {
  with_example(() => {
    expect run_command("asm check_towers --costs costs --deadline {Int.max_value()}")
      == CommandResult {
        exit_code: 1,
        stdout: """
          FAIL: check_towers has no bound
            line 8: the loop check_towers.next_tower has no limit
            line 28: the loop read_angle.sample has no limit
            line 30: the loop read_angle.wait has no limit

          """,
      }

    expect run_command("asm drive_motor --costs costs --deadline 35").exit_code == 0
  })
}

test "every loop without a limit is reported, in callees too" {
  text = "func f\na: call g\nb: beq r0, r0, b\nbeq r0, r0, a\nret\nfunc g\nc: beq r0, r0, c\nret"
  expect outcome(text) == "no_limit at 2, no_limit at 3, no_limit at 7"
  expect outcome(text, "f.a 1\nf.b 1") == "no_limit at 7"
}

test "a loop without a limit counts even inside one that never repeats" {
  text = "func f\na: beq r0, r0, out\nb: beq r0, r0, b\njmp a\nout: ret"
  expect outcome(text, "f.a 0") == "no_limit at 3"
}

test "a loop that's entered at its test is listed by the test's label" with scenarios {
  with_command(() => {
    expect run_on(Files { asm: tested_at_bottom }, "tick --deadline 500") == CommandResult {
      exit_code: 1,
      stdout: """
        FAIL: tick has no bound
          line 5: the loop tick.wait has no limit
          line 9: the loop tick.more has no limit

        """,
    }
  })
}

// Takes away one limit at a time, from firmware that passes.
fn check_missing_limits(seed: u64) {
  sample = samples.draw(seed)
  if not model.has_bound(sample, sample.routine) { return }
  for (function, at) in model.loop_heads(sample, sample.routine) {
    without = sample.without_limit(function, at)
    listing = sample.functions[function]
    head = listing.steps[at]
    expect run_on(Files.of(without), "{without.routine_name()} --deadline {Int.max_value()}")
      == CommandResult {
        exit_code: 1,
        stdout: "FAIL: {sample.routine_name()} has no bound\n"
          + "  line {head.line}: the loop {listing.name}.{head.limit_label} has no limit\n",
      }
  }
}

test "any one loop without its limit prevents a pass, and is named" with scenarios {
  set_time_limit(120s)
  with_command(() => for seed in 0..300 { check_missing_limits(u64(seed)) })
}

// A loop that has limits for some calls.

test "each call that's left without a limit is listed" {
  expect report_of(limited(three_copies, "tick.status > copy.word 1")) == """
    FAIL: tick has no bound
      line 10: the loop copy.word has no limit for the call on line 5
      line 10: the loop copy.word has no limit for the call on line 7

    """
}

test "a loop that lacks a limit is listed by its direct calls, each once" {
  expect reasons(three_sends, "tick.log > send.body > copy.word 1") == [
    "line 11: the loop copy.word has no limit for the call on line 7",
    "line 11: the loop copy.word has no limit for the call on line 8",
  ]
}

test "a loop needs no plain limit if every call is covered" {
  expect report_of(limited(three_sends, "send.header > copy.word 1\nsend.body > copy.word 2"))
    .starts_with("PASS")
}

test "the routine's own loop, and one with no limit anywhere, just have no limit" {
  expect reasons(three_copies, "tick.status > copy.word 1", "copy")
    == ["line 10: the loop copy.word has no limit"]
  text = "func tick\na: call g\nb: call g\nret\nfunc g\nx: beq r0, r0, x\ny: beq r0, r0, y\nret"
  expect reasons(text, "tick.a > g.y 1") == [
    "line 6: the loop g.x has no limit",
    "line 7: the loop g.y has no limit for the call on line 3",
  ]
}

// The lines for a loop that has no plain limit, in a sample that has no other fault.
fn expected_reasons(sample: Sample, function: Int, at: Int, label: Str) -> List<Text> {
  uncovered = model.ways_to(sample, function, sample.routine)
    .filter(calls => model.steps_after(sample, calls, function)[at].limit is none)
  if uncovered.is_empty() { return [] }
  listing = sample.functions[function]
  reason = "  line {listing.steps[at].line}: the loop {listing.name}.{label} has no limit"
  has_other_limits =
    sample.chained.any(limit => (limit.target.function, limit.target.at) == (function, at))
  if function == sample.routine or not has_other_limits { return [reason] }
  lines = uncovered.filter_map(
    calls => calls.last().map(((caller, call)) => sample.functions[caller].steps[call].line)
  )
  Set.of(lines).keys().sorted().map(line => "{reason} for the call on line {line}")
}

test "without a loop's plain limit, just the calls that needed it are listed" {
  set_time_limit(120s)
  var covered = 0, with_several_calls = 0
  for seed in 0..2000 {
    sample = samples.draw(u64(seed), has_chains: true)
    if not model.has_bound(sample, sample.routine) { continue }
    for (function, at) in model.loop_heads(sample, sample.routine) {
      without = sample.without_limit(function, at)
      label = model.loop_labels(sample.functions[function].steps)[at]
      reasons = expected_reasons(without, function, at, label)
      if reasons.is_empty() {
        printed_route.check(without, printed(without), model.longest(sample, sample.routine))
        covered += 1
      } else {
        expect printed(without).lines()[1..].map(line => "{line}") == reasons
        if reasons.size > 1 { with_several_calls += 1 }
      }
    }
  }

  expect covered > 100 and with_several_calls > 100
}
