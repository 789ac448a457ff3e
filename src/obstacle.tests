// What prevents a bound, apart from the limits in missing_limits.tests and misplaced_limits.tests.
import server/scenarios { CommandResult }
import ./helpers { outcome, reasons }
import ./main { Files, run_on, with_command }

// A loop that has no way out, or a second way in.

test "a limit doesn't excuse a loop that can't be left" {
  expect outcome("func f\nbeq r0, r0, halt\nret\nhalt: jmp halt", "f.halt 3") == "no_way_out at 4"
}

expect outcome("func f\nbeq r0, r0, b\na: nop\nb: beq r0, r0, a\nret", "f.a 1\nf.b 1")
  == "second_entrance at 4"

// Two loops at one instruction.

test "two loops can't share one head and one limit" {
  text = "func f\nouter:\ninner: nop\nbeq r0, r0, inner\nbeq r0, r0, outer\nret"
  expect outcome(text, "f.inner 3") == "shared_head at 3"
  expect outcome("func f\nbeq r0, r0, skip\nskip: a: beq r0, r0, a\nret", "f.a 1") == "12"
}

test "two loops can't share one head if one of them goes back by falling through" {
  entry = each("outer", "inner")
  labels = each("outer:\ninner:", "inner:\nouter:")
  text = """
    func f
      jmp {entry}
    body: div r1, r1, r1
    {labels} mul r1, r1, r1
      beq r1, r2, inner
      beq r3, r4, body
      ret
    """
  expect outcome(text, each("f.inner 4", "f.outer 4", "")) == "shared_head at 5"
  expect outcome(text, "f.inner 4\nf.body 4") == "stray_limit_in_loop at 3, shared_head at 5"
}

test "a nop between two labels makes two loops, which need a limit each" {
  text = "func f\njmp outer\nbody: div r1, r1, r1\nouter: nop\ninner: mul r1, r1, r1\n"
    + "beq r1, r2, inner\nbeq r3, r4, body\nret"
  pass = 1 + 4 * 13 + 11
  expect outcome(text, "f.inner 4") == "no_limit at 4"
  expect outcome(text, "f.inner 4\nf.outer 2") == "{2 + 2 * (pass + 3 + 100) + pass + 1 + 5}"
}

test "one loop can go back by falling through, if it has one label or no other way back" {
  one_label = "func f\njmp a\nbody: beq r0, r0, a\nnop\na: beq r0, r0, body\nret"
  expect outcome(one_label, "f.a 2") == "{2 + 2 * 6 + 1 + 5}"
  one_way = "func f\njmp b\nbody: nop\nb: a: beq r0, r0, body\nret"
  expect outcome(one_way, "f.a 2") == "{2 + 2 * 4 + 1 + 5}"
}

// Recursion.

expect outcome("func f\ncall f\nret") == "recursion at 2"
expect outcome("func f\ncall g\nret\nfunc g\nbeq r0, r0, a\ncall f\na: ret") == "recursion at 6"

test "chains don't change which call is blamed for recursion" {
  text = "func tick\ncall g\na: call h\nret\nfunc g\nb: call h\nx: beq r0, r0, x\nret\n"
    + "func h\nc: call g\nret"
  limit_lines = each("", "tick.a > h.c > g.x 1", "h.c > g.x 1", "g.b > h.c > g.b > h.c > g.x 1")
  expect reasons(text, "g.x 1\n{limit_lines}") == ["line 10: h calls g recursively"]
}

// A path of 2^63 cycles or more.

expect outcome("func f\ncall g\nret\nfunc g\na: beq r0, r0, a\nret", "g.a 9223372036854775807")
  == "too_long at 5"

test "a path of 2^63 cycles is listed at the line where it gets there" with scenarios {
  files = Files {
    asm: "func tick\nwait: beq r1, r0, wait\nret",
    limits: "tick.wait 3074457345618258601",
  }

  with_command(() => {
    expect run_on(files, "tick --deadline {Int.max_value()}") == CommandResult {
      exit_code: 1,
      stdout: "FAIL: tick has no bound\n  line 3: a path through tick takes 2^63 cycles or more\n",
    }
  })
}

test "a path that's too long is only found if its callees have no other obstacle" {
  text = "func f\ncall g\na: beq r0, r0, a\nret\nfunc g\nb: beq r0, r0, b\nret"
  expect outcome(text, "g.b {Int.max_value()}") == "no_limit at 3, too_long at 6"
  expect outcome(text, "f.a {Int.max_value()}") == "no_limit at 6"
}

// How they're listed.

test "a loop that can't be timed, a recursion and a path that's too long are each explained"
    with scenarios {
  (body, reason) = each(
    ("a: jmp a", "line 2: the loop f.a has no way out"),
    (
      "a: call f\nret",
      "line 2: f calls f recursively\n  line 2: no loop starts at f.a, so its limit can't apply",
    ),
    ("a: beq r0, r1, a\nret", "line 2: a path through f takes 2^63 cycles or more"),
    (
      "beq r0, r1, a\nb: nop\na: beq r0, r1, b\nret",
      "line 4: the loop f.a can also be entered in its middle, so no limit applies",
    ),
    (
      "b: a: beq r0, r1, a\nbeq r0, r1, b\nret",
      "line 2: two loops start at f.a; put a nop between their labels, and limit each",
    ),
  )
  files = Files { asm: "func f\n{body}", limits: "f.a {Int.max_value()}" }
  with_command(() => {
    expect run_on(files, "f --deadline 99")
      == CommandResult { exit_code: 1, stdout: "FAIL: f has no bound\n  {reason}\n" }
  })
}

test "reasons of different kinds are listed together, in the order of their lines" with scenarios {
  asm = """
    func tick
            call walk
            call mixed
            call twice
            beq  r1, r0, halt
            ret
    halt:   jmp  halt
    func walk
            beq  r1, r0, leaf
            call walk
    leaf:   ret
    func mixed
            beq  r0, r1, test
    body:   nop
    test:   beq  r0, r1, body
            ret
    func twice
    row:
    word:   ld   r2, r3, 0
            bne  r1, r0, word
            bne  r4, r0, row
            ret
    """
  files = Files { asm, limits: "tick.halt 3\nmixed.test 2\ntwice.word 7" }
  with_command(() => {
    expect run_on(files, "tick --deadline 9000") == CommandResult {
      exit_code: 1,
      stdout: """
        FAIL: tick has no bound
          line 7: the loop tick.halt has no way out
          line 10: walk calls walk recursively
          line 15: the loop mixed.test can also be entered in its middle, so no limit applies
          line 19: two loops start at twice.word; put a nop between their labels, and limit each

        """,
    }
  })
}

test "a reason that several named calls share is listed once, with plain names" {
  (body, reason) = each(
    ("x: jmp x", "line 6: the loop g.x has no way out"),
    ("x: call g\nbeq r0, r0, x\nret", "line 6: g calls g recursively"),
    ("x: beq r0, r0, x\nret", "line 6: a path through g takes 2^63 cycles or more"),
    (
      "beq r0, r0, x\ny: nop\nx: beq r0, r0, y\nret",
      "line 8: the loop g.x can also be entered in its middle, so no limit applies",
    ),
    (
      "y: x: beq r0, r0, x\nbeq r0, r0, y\nret",
      "line 6: two loops start at g.x; put a nop between their labels, and limit each",
    ),
  )
  limit_lines = "g.x 1\ntick.a > g.x {Int.max_value()}\ntick.b > g.x {Int.max_value()}"
  expect reasons("func tick\na: call g\nb: call g\nret\nfunc g\n{body}", limit_lines) == [reason]
}
