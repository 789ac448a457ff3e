// A limit has to be on a loop's own label. One that's anywhere else that the routine reaches
// prevents a bound, and is listed.
import server/scenarios { CommandResult }
import ./helpers { limited, outcome, printed, reasons, report_of }
import ./main { Files, run_on, with_command }
import ./model
import ./printed_route
import ./samples { ChainedLimit, Name, Sample }

fn stray(line: Int, name: Str, loop_name: Str) -> Text {
  "line {line}: no loop starts at {name}, so its limit can't apply; "
    + "the one for {loop_name} has to count every way back"
}

// On another label of a loop's instruction.

test "a loop's limit goes on the label that it jumps back up to, or else on its last label" {
  upward = "func f\na: b: beq r0, r0, a\nret"
  expect outcome(upward, "f.a 2") == "{2 * 3 + 1 + 5}"
  expect outcome(upward, "f.b 2") == "limit_on_other_label at 2"
  from_above = "func f\njmp test\nbody: jmp end\nend: test: beq r0, r0, body\nret"
  expect outcome(from_above, "f.test 2") == "{2 + 2 * 5 + 1 + 5}"
  expect outcome(from_above, "f.end 2") == "limit_on_other_label at 4"
}

// The loop over the towers is entered at `more`, and its body begins with the loop at `wait`.
const towers = """
  func f
    jmp more
  next_tower:
  wait: inp r1, 0x12
    beq r1, r0, wait
    addi r2, r2, 1
  more: blt r2, r3, next_tower
    ret
  """

test "a loop can't borrow the limit of another label on its instruction" with scenarios {
  borrowed = Files { asm: towers, limits: "f.next_tower 2\nf.more 2" }
  own = Files { asm: towers, limits: "f.wait 50\nf.more 2" }
  with_command(() => {
    expect run_on(borrowed, "f --deadline 99") == CommandResult {
      exit_code: 1,
      stdout: "FAIL: f has no bound\n"
        + "  line 4: the loop f.wait has no limit; the one for f.next_tower doesn't apply to it\n",
    }

    expect run_on(own, "f --deadline 623").exit_code == 0
    expect run_on(own, "f --deadline 622").exit_code == 1
  })
}

test "a limit on another label is listed before a call that has no limit" with scenarios {
  asm = """
    func tick
    status: call copy
    log:    call copy
    spare:  call copy
            ret
    func copy
    row:
    word:   ld   r2, r3, 0
            bne  r1, r0, word
            ret
    """
  files = Files { asm, limits: "tick.status > copy.word 1\ntick.spare > copy.row 7" }
  with_command(() => {
    expect run_on(files, "tick --deadline 9000") == CommandResult {
      exit_code: 1,
      stdout: """
        FAIL: tick has no bound
          line 8: the loop copy.word has no limit; the one for copy.row doesn't apply to it
          line 8: the loop copy.word has no limit for the call on line 3

        """,
    }
  })
}

test "a limit on the wrong label is refused wherever it wins, and is listed once" {
  text = "func tick\na: call g\nb: call g\nc: call g\nret\n"
    + "func g\nx: other: nop\ninside: beq r0, r0, x\nret\nfunc idle\nd: call g\nret"
  wrong = "line 7: the loop g.x has no limit; the one for g.other doesn't apply to it"
  expect reasons(text, "g.x 1\ntick.a > g.other 1\ntick.b > g.other 2") == [wrong]
  expect reasons(text, "tick.a > g.x 1\ntick.c > g.other 1")
    == [wrong, "line 7: the loop g.x has no limit for the call on line 3"]
  expect reasons(text, "g.x 1\ntick.a > g.inside 1\ntick.b > g.inside 2") == [
    "line 8: no loop starts at g.inside, so its limit can't apply; "
      + "the one for g.x has to count every way back",
  ]

  expect report_of(limited(text, "g.x 1\nidle.d > g.other 1\nidle.d > g.inside 1"))
    .starts_with("PASS")
  expect reasons(text, "g.other 1\ntick.a > g.x 1\ntick.b > g.x 1\ntick.c > g.x 1")
    == [stray(7, "g.other", "g.x")]
}

test "a limit that loses to a longer chain isn't ignored, if it may be for a second loop" {
  text = """
    func tick
    log:  call copy
          ret
    func copy
    row:
    word: ld   r2, r3, 0
          bne  r1, r0, word
          addi r4, r4, -1
          bne  r4, r0, word
          ret
    """
  expect report_of(limited(text, "copy.row 7\ntick.log > copy.word 63\n"), "tick", 1000)
    == "FAIL: tick has no bound\n  {stray(6, "copy.row", "copy.word")}\n"
}

// Three limits can apply, and each is left out or is on one of the instruction's labels.
test "if the winner is on the loop's label, each other label that has a loser is listed once" {
  text = "func tick\na: call g\nret\nfunc g\nb: call h\nret\nfunc h\nx: y: z: beq r0, r0, x\nret"
  var limit_lines = "", longest_first = List<Str>()
  for chain in ["tick.a > g.b > ", "g.b > ", ""] {
    label = each("", "x", "y", "z")
    if label == "" { continue }
    limit_lines += "{chain}h.{label} 1\n"
    longest_first.push(label)
  }

  missing = "line 8: the loop h.x has no limit"
  strays = Set.of(longest_first).keys().filter(label => label != "x")
  match longest_first {
    [] => expect reasons(text, limit_lines) == [missing]
    ["x", ..] if strays.is_empty() =>
      expect report_of(limited(text, limit_lines)).starts_with("PASS")
    ["x", ..] =>
      expect reasons(text, limit_lines) == strays.map(label => stray(8, "h.{label}", "h.x"))
    [winner, ..] =>
      expect reasons(text, limit_lines) == ["{missing}; the one for h.{winner} doesn't apply to it"]
  }
}

test "a losing limit on another label only matters after calls that the routine makes" {
  text = "func tick\na: call g\nret\nfunc idle\nb: call g\nret\nfunc g\nx: y: beq r0, r0, x\nret"
  expect report_of(limited(text, "tick.a > g.x 1\nidle.b > g.y 1")).starts_with("PASS")
}

test "a losing limit isn't listed for a loop that's refused anyway" {
  (body, reason) = each(
    ("y: x: jmp x", "line 5: the loop g.x has no way out"),
    (
      "y: x: beq r0, r0, x\nbeq r0, r0, y\nret",
      "line 5: two loops start at g.x; put a nop between their labels, and limit each",
    ),
  )
  expect reasons("func tick\na: call g\nret\nfunc g\n{body}", "g.y 1\ntick.a > g.x 1") == [reason]
}

// The lines for a loop whose plain limit is on another label, in a sample that has no other fault.
fn expected_for_moved(sample: Sample, moved: Name, label: Str) -> Set<Text> {
  listing = sample.functions[moved.function]
  (own, other) = ("{listing.name}.{label}", "{listing.name}.{moved.label}")
  Set.of(model.ways_to(sample, moved.function, sample.routine).map(calls => {
    winner = model.steps_after(sample, calls, moved.function)[moved.at].limit_label
    "  line {listing.steps[moved.at].line}: "
      + if winner == label {
        "no loop starts at {other}, so its limit can't apply; the one for {own} has to count every way back"
      } else {
        "the loop {own} has no limit; the one for {other} doesn't apply to it"
      }
  }))
}

test "a plain limit on another label of a loop's instruction prevents a bound, win or lose" {
  set_time_limit(120s)
  var only_lost = 0
  for seed in 0..2000 {
    sample = samples.draw(u64(seed), has_chains: true)
    if not model.has_bound(sample, sample.routine) { continue }
    for (function, at) in model.loop_heads(sample, sample.routine) {
      steps = sample.functions[function].steps
      label = model.loop_labels(steps)[at]
      for other in steps[at].labels.filter(each => each != label) {
        moved = Name { function, at, label: other }
        faulty = sample.with_limit(moved)
        expect not model.has_bound(faulty, faulty.routine)
        reasons = printed(faulty).lines()[1..].map(line => "{line}")
        expect reasons.sorted() == expected_for_moved(faulty, moved, label).keys().sorted()
        if reasons.all(line => line.contains("no loop starts")) { only_lost += 1 }
      }
    }
  }

  expect only_lost > 50
}

// On an instruction where no loop starts.

test "a limit where no loop starts prevents a bound, unless it can't be reached" {
  text = "func f\nbefore: jmp test\nbody: nop\ntest: beq r0, r0, body\nafter: ret\ndead: jmp dead"
  expect outcome(text, "f.body 2") == "stray_limit_in_loop at 3, no_limit at 4"
  expect outcome(text, "f.body 2\nf.test 2") == "stray_limit_in_loop at 3"
  expect outcome(text, "f.test 2\nf.before 9\nf.after 9\nf.dead 9")
    == "stray_limit at 2, stray_limit at 5"
  expect outcome(text, "f.test 2\nf.dead 9") == "{2 + 2 * 4 + 1 + 5}"
}

// The outer loop is entered at `inner`, so the nop doesn't give it a start of its own.
const entered_inside = """
  func f
    jmp inner
  body: div r1, r1, r1
  outer: nop
  inner: mul r1, r1, r1
    beq r1, r2, inner
    beq r3, r4, body
    ret
  """

test "a limit inside a loop isn't dropped without a word" with scenarios {
  files = Files { asm: entered_inside, limits: "f.inner 4\nf.outer 4" }
  with_command(() => {
    expect run_on(files, "f --deadline 150") == CommandResult {
      exit_code: 1,
      stdout: "FAIL: f has no bound\n  line 4: no loop starts at f.outer, so its limit can't apply; "
        + "the one for f.inner has to count every way back\n",
    }
  })
}

const two_copies = """
  func tick
  status: call copy
  log:    call copy
          ret
  func copy
  start:  li   r5, 0
  word:   ld   r2, r3, 0
  put:    st   r2, r4, 0
          addi r1, r1, -1
          bne  r1, r0, word
  done:   ret
  spare:  ret
  func idle
  rest:   ret
  """

test "a limit outside every loop prevents a bound, and is listed with its line" with scenarios {
  at_start = "  line 6: no loop starts at copy.start, so its limit can't apply\n"
  at_done = "  line 11: no loop starts at copy.done, so its limit can't apply\n"
  (limit_lines, reasons) = each(
    ("copy.word 1\ntick.log > copy.start 63", at_start),
    ("copy.word 1\ntick.log > copy.done 63", at_done),
    (
      "copy.word 1\ntick.log 63",
      "  line 3: no loop starts at tick.log, so its limit can't apply\n",
    ),
    ("tick.log > copy.done 63", "  line 7: the loop copy.word has no limit\n" + at_done),
    ("copy.done 9\ncopy.word 63\ntick.status > copy.word 1\ntick.log > copy.word 7", at_done),
    (
      "copy.word 1\ntick.log > copy.put 63\ntick.status > copy.start 3",
      at_start
        + "  line 8: no loop starts at copy.put, so its limit can't apply; "
        + "the one for copy.word has to count every way back\n",
    ),
  )
  with_command(() => {
    expect run_on(Files { asm: two_copies, limits: limit_lines }, "tick --deadline 200")
      == CommandResult { exit_code: 1, stdout: "FAIL: tick has no bound\n{reasons}" }
  })
}

test "a limit does nothing if the routine doesn't go through its whole chain" with scenarios {
  limit_lines = "copy.word 1\ntick.log > copy.start 63\ntick.status 3"
  files = Files { asm: two_copies, limits: limit_lines }
  with_command(() => {
    expect run_on(files, "copy --deadline 200") == CommandResult {
      stdout: """
        PASS: copy meets its deadline
          Bound      19  cycles
          Deadline  200  cycles
          Margin    181  cycles

        Costliest route
          One call of copy: 19 cycles
             1  line 6
             8  1 repeat of copy.word, at 8 each
            10  lines 7-11, returning
          One repeat of copy.word: 8 cycles
             8  lines 7-10, jumping to word

        Breakdown
          Part       Runs  Own cycles  Total
          copy          1          11     11
          copy.word     1           8      8
          Bound                           19

        """,
    }
  })
}

test "a limit does nothing if the routine can't reach its instruction" with scenarios {
  limit_lines = "copy.word 1\ntick.log > copy.word 63\ncopy.spare 5\nidle.rest 5"
  files = Files { asm: two_copies, limits: limit_lines }
  with_command(() => {
    expect run_on(files, "tick --deadline 200") == CommandResult {
      exit_code: 1,
      stdout: """
        FAIL: tick can miss its deadline
          Bound      546  cycles
          Deadline   200  cycles
          Margin    -346  cycles

        Costliest route
          One call of tick: 546 cycles
              4  line 2
             19  inside copy
              4  line 3
            515  inside tick.log > copy
              4  line 4, returning
          One call of tick.log > copy: 515 cycles
              1  line 6
            504  63 repeats of tick.log > copy.word, at 8 each
             10  lines 7-11, returning
          One repeat of tick.log > copy.word: 8 cycles
              8  lines 7-10, jumping to word
          One call of copy: 19 cycles
              1  line 6
              8  1 repeat of copy.word, at 8 each
             10  lines 7-11, returning
          One repeat of copy.word: 8 cycles
              8  lines 7-10, jumping to word

        Breakdown
          Part                  Runs  Own cycles  Total
          tick                     1          12     12
          tick.log > copy          1          11     11
          tick.log > copy.word    63           8    504
          copy                     1          11     11
          copy.word                1           8      8
          Bound                                     546

        """,
    }
  })
}

test "where no loop starts, each winner's label is listed once, inside a loop or outside" {
  (body, advice) = each(
    ("x: nop\nm: n: beq r0, r0, x\nret", "; the one for g.x has to count every way back"),
    ("x: beq r0, r0, x\nm: n: ret", ""),
  )
  text = "func tick\na: call g\nb: call g\nret\nfunc g\n{body}"
  (limit_lines, labels) = each(
    ("tick.a > g.m 1\ntick.b > g.m 2", "m"),
    ("tick.a > g.m 1\ntick.b > g.m 2\ng.n 3", "m"),
    ("tick.a > g.m 1\ng.n 3", "m n"),
  )
  expect reasons(text, "g.x 1\n{limit_lines}") == labels.words()
    .map(label => "line 7: no loop starts at g.{label}, so its limit can't apply{advice}")
}

test "a misplaced limit isn't listed while a loop of its function has more than one way in" {
  text = "func tick\nbefore: beq r0, r0, x\ny: nop\nx: beq r0, r0, y\nret"
  expect reasons(text, "tick.before 1")
    == ["line 4: the loop tick.x can also be entered in its middle, so no limit applies"]
}

// On any label at all.

type Fate = unreached | used | refused_in_loop | refused_outside

// Adds one limit to a sample that has a bound, and checks what the report makes of it.
fn fate_of_limit(sample: Sample, calls: [Name], target: Name) -> Fate {
  changed = if calls.is_empty() {
    sample.with_limit(target)
  } else {
    sample.with_chained(ChainedLimit { calls, target, repeats: 1 })
  }

  text = printed(changed)
  if not model.reaches(sample, calls, target) {
    expect text.cut_text("\n\n").0 == printed(sample).cut_text("\n\n").0
    return :unreached
  }

  // The only labels that may have a limit are those that the report asks for, if it's given none.
  listing = sample.functions[target.function]
  name = "{listing.name}.{target.label}"
  if printed(Sample { ..sample, limits_text: "" }).contains("the loop {name} has no limit\n") {
    printed_route.check(changed, text, model.longest(changed, changed.routine))
    return :used
  }

  [top, reason, ..] = text.lines() else panic("a report has several lines")
  expect top.ends_with(" has no bound")
  line = "  line {listing.steps[target.at].line}: "
  if model.is_in_loop(listing.steps, target.at) {
    expect reason.starts_with(line) and reason.replace(",", " ").contains(" {name} ")
    return :refused_in_loop
  }

  expect text == "{top}\n{line}no loop starts at {name}, so its limit can't apply\n"
  :refused_outside
}

// Tries every label, with a plain limit and with one for each labeled call of its function.
test "a limit on any label that the routine reaches is used or refused, and never dropped" {
  set_time_limit(120s)
  var plain = List<Fate>(), chained = List<Fate>()
  for seed in 0..300 {
    sample = samples.draw(u64(seed), has_chains: true)
    if not model.has_bound(sample, sample.routine) { continue }
    labels = sample.labels()
    for target in labels {
      plain.push(fate_of_limit(sample, [], target))
      for call in labels {
        if sample.functions[call.function].steps[call.at].op != :call(target.function) { continue }
        chained.push(fate_of_limit(sample, [call], target))
      }
    }
  }

  for fate in Fate.all {
    expect plain.count(each => each == fate) > 100 and chained.count(each => each == fate) > 100
  }
}
