// Limits that depend on the call that reaches a loop, as the report shows them.
import server/scenarios { CommandResult }
import ./helpers { example_costs, limited, printed, report_of }
import ./main { Files, run_on, with_command }
import ./model
import ./printed_route
import ./samples

pub const three_copies = """
  func tick
           li   r1, 2
  status:  call copy
           li   r1, 64
           call copy
           li   r1, 2
  command: call copy
           ret
  func copy
  word:    ld   r2, r3, 0
           st   r2, r4, 0
           addi r1, r1, -1
           bne  r1, r0, word
           ret
  """

pub const three_sends = """
  func tick
  status:  call send
  log:     call send
           call send
           ret
  func send
  header:  call copy
  body:    call copy
           ret
  func copy
  word:    ld   r2, r3, 0
           st   r2, r4, 0
           addi r1, r1, -1
           bne  r1, r0, word
           ret
  """

const polling = """
  func tick
           li   r1, 8
  next:    call poll
           beq  r2, r0, fault
  again:
  retry:   call poll
           jmp  done
  fault:   div  r2, r2, r3
  done:    addi r1, r1, -1
           bne  r1, r0, next
           ret
  func poll
  wait:    inp  r2, 0x12
           beq  r2, r0, wait
           ret
  """

const send_limits = """
  tick.log > send.body > copy.word 99
  send.body > copy.word 7
  copy.word 3
  tick.status > send.body > copy.word 0
  """

test "each call is charged for its own limit" {
  limit_lines = """
    copy.word 63
    tick.status > copy.word 1  ; two words
    tick.command > copy.word 1
    """
  firmware = limited(three_copies, limit_lines, example_costs)
  expect report_of(firmware, "tick", 600) == """
    PASS: tick meets its deadline
      Bound     569  cycles
      Deadline  600  cycles
      Margin     31  cycles

    Costliest route
      One call of tick: 569 cycles
          5  lines 2-3
         18  inside tick.status > copy
          5  lines 4-5
        514  inside copy
          5  lines 6-7
         18  inside tick.command > copy
          4  line 8, returning
      One call of tick.command > copy: 18 cycles
          8  1 repeat of tick.command > copy.word, at 8 each
         10  lines 10-14, returning
      One repeat of tick.command > copy.word: 8 cycles
          8  lines 10-13, jumping to word
      One call of copy: 514 cycles
        504  63 repeats of copy.word, at 8 each
         10  lines 10-14, returning
      One repeat of copy.word: 8 cycles
          8  lines 10-13, jumping to word
      One call of tick.status > copy: 18 cycles
          8  1 repeat of tick.status > copy.word, at 8 each
         10  lines 10-14, returning
      One repeat of tick.status > copy.word: 8 cycles
          8  lines 10-13, jumping to word

    Breakdown
      Part                      Runs  Own cycles  Total
      tick                         1          19     19
      tick.command > copy          1          10     10
      tick.command > copy.word     1           8      8
      copy                         1          10     10
      copy.word                   63           8    504
      tick.status > copy           1          10     10
      tick.status > copy.word      1           8      8
      Bound                                         569

    """
}

test "the longest chain wins, and names the calls that it begins with" {
  firmware = limited(three_sends, send_limits, example_costs)
  expect report_of(firmware, "tick", 1100) == """
    PASS: tick meets its deadline
      Bound     1,032  cycles
      Deadline  1,100  cycles
      Margin       68  cycles

    Costliest route
      One call of tick: 1,032 cycles
            4  line 2
           56  inside tick.status > send
            4  line 3
          848  inside tick.log > send
            4  line 4
          112  inside send
            4  line 5, returning
      One call of send: 112 cycles
            4  line 7
           34  inside copy
            4  line 8
           66  inside send.body > copy
            4  line 9, returning
      One call of send.body > copy: 66 cycles
           56  7 repeats of send.body > copy.word, at 8 each
           10  lines 11-15, returning
      One repeat of send.body > copy.word: 8 cycles
            8  lines 11-14, jumping to word
      One call of tick.log > send: 848 cycles
            4  line 7
           34  inside copy
            4  line 8
          802  inside tick.log > send.body > copy
            4  line 9, returning
      One call of tick.log > send.body > copy: 802 cycles
          792  99 repeats of tick.log > send.body > copy.word, at 8 each
           10  lines 11-15, returning
      One repeat of tick.log > send.body > copy.word: 8 cycles
            8  lines 11-14, jumping to word
      One call of tick.status > send: 56 cycles
            4  line 7
           34  inside copy
            4  line 8
           10  inside tick.status > send.body > copy
            4  line 9, returning
      One call of tick.status > send.body > copy: 10 cycles
           10  lines 11-15, returning
      One call of copy: 34 cycles
           24  3 repeats of copy.word, at 8 each
           10  lines 11-15, returning
      One repeat of copy.word: 8 cycles
            8  lines 11-14, jumping to word

    Breakdown
      Part                              Runs  Own cycles  Total
      tick                                 1          16     16
      send                                 1          12     12
      send.body > copy                     1          10     10
      send.body > copy.word                7           8     56
      tick.log > send                      1          12     12
      tick.log > send.body > copy          1          10     10
      tick.log > send.body > copy.word    99           8    792
      tick.status > send                   1          12     12
      tick.status > send.body > copy       1          10     10
      copy                                 3          10     30
      copy.word                            9           8     72
      Bound                                               1,032

    """
}

test "a chain that begins outside the routine has no effect" {
  firmware = limited(three_sends, send_limits, example_costs)
  expect report_of(firmware, "send", 112) == """
    PASS: send meets its deadline
      Bound     112  cycles
      Deadline  112  cycles
      Margin      0  cycles

    Costliest route
      One call of send: 112 cycles
          4  line 7
         34  inside copy
          4  line 8
         66  inside send.body > copy
          4  line 9, returning
      One call of send.body > copy: 66 cycles
         56  7 repeats of send.body > copy.word, at 8 each
         10  lines 11-15, returning
      One repeat of send.body > copy.word: 8 cycles
          8  lines 11-14, jumping to word
      One call of copy: 34 cycles
         24  3 repeats of copy.word, at 8 each
         10  lines 11-15, returning
      One repeat of copy.word: 8 cycles
          8  lines 11-14, jumping to word

    Breakdown
      Part                   Runs  Own cycles  Total
      send                      1          12     12
      send.body > copy          1          10     10
      send.body > copy.word     7           8     56
      copy                      1          10     10
      copy.word                 3           8     24
      Bound                                      112

    """
}

test "a call's label may be a loop's own, or be inside one" {
  limit_lines = """
    tick.next 7
    poll.wait 50
    tick.next > poll.wait 5
    tick.again > poll.wait 0
    """
  firmware = limited(polling, limit_lines, example_costs)
  expect report_of(firmware, "tick", 1000) == """
    PASS: tick meets its deadline
      Bound       539  cycles
      Deadline  1,000  cycles
      Margin      461  cycles

    Costliest route
      One call of tick: 539 cycles
          1  line 2
        469  7 repeats of tick.next, at 67 each
          4  line 3
         38  inside tick.next > poll
          3  line 4, jumping to fault
         24  lines 8-11, returning
      One repeat of tick.next: 67 cycles
          4  line 3
         38  inside tick.next > poll
          3  line 4, jumping to fault
         22  lines 8-10, jumping to next
      One call of tick.next > poll: 38 cycles
         30  5 repeats of tick.next > poll.wait, at 6 each
          8  lines 13-15, returning
      One repeat of tick.next > poll.wait: 6 cycles
          6  lines 13-14, jumping to wait

    Breakdown
      Part                   Runs  Own cycles  Total
      tick                      1          32     32
      tick.next                 7          29    203
      tick.next > poll          8           8     64
      tick.next > poll.wait    40           6    240
      Bound                                      539

    """
}

// The first column of the breakdown.
fn part_names(text: Str) -> List<Text> {
  rows = text.split_text("\nBreakdown\n")[1].lines()
  rows[1..rows.size - 1].map(row => "{row.trim().cut_text("  ").0}")
}

test "a call with several labels goes by the first that the table's chains use for it" {
  text = "func tick\na: b: c: call g\nbeq r0, r0, c\nret\nfunc g\nx: beq r0, r0, x\ny: beq r0, r0, y\nret"
  (first, second) = each(("b", "a"), ("b", "c"), ("a", "c"))
  limit_lines = "tick.c 5\ntick.{first} > g.y 1\ntick.{second} > g.x 1"
  expect part_names(report_of(limited(text, limit_lines)))
    == ["tick", "tick.c", "tick.{first} > g", "tick.{first} > g.x", "tick.{first} > g.y"]
}

test "a call goes by its first label in the table, whatever the file's line endings"
    with scenarios {
  asm = """
    func tick
    again:
    retry:  call poll
            ret
    func poll
    wait:   inp  r2, 0x12
            beq  r2, r0, wait
    settle: bne  r3, r0, settle
            ret
    """
  files = Files { asm, limits: "\u{feff}tick.retry > poll.settle 2\r\ntick.again > poll.wait 1" }
  with_command(() => {
    expect run_on(files, "tick --deadline 29") == CommandResult {
      stdout: """
        PASS: tick meets its deadline
          Bound     29  cycles
          Deadline  29  cycles
          Margin     0  cycles

        Costliest route
          One call of tick: 29 cycles
             4  line 3
            21  inside tick.retry > poll
             4  line 4, returning
          One call of tick.retry > poll: 21 cycles
             6  1 repeat of tick.retry > poll.wait, at 6 each
             4  lines 6-7
             6  2 repeats of tick.retry > poll.settle, at 3 each
             5  lines 8-9, returning
          One repeat of tick.retry > poll.wait: 6 cycles
             6  lines 6-7, jumping to wait
          One repeat of tick.retry > poll.settle: 3 cycles
             3  line 8, jumping to settle

        Breakdown
          Part                      Runs  Own cycles  Total
          tick                         1           8      8
          tick.retry > poll            1           9      9
          tick.retry > poll.wait       1           6      6
          tick.retry > poll.settle     2           3      6
          Bound                                          29

        """,
    }
  })
}

test "all of a named call's loops take its name, and a call below it may not" {
  text = "func tick\na: call g\nret\nfunc g\nx: beq r0, r0, x\ny: call h\nret\n"
    + "func h\nz: beq r0, r0, z\nret"
  expect part_names(report_of(limited(text, "tick.a > g.x 1\nh.z 1")))
    == ["tick", "tick.a > g", "tick.a > g.x", "h", "h.z"]
  expect part_names(report_of(limited(text, "g.x 1\ntick.a > g.y > h.z 1")))
    == ["tick", "tick.a > g", "tick.a > g.x", "tick.a > g.y > h", "tick.a > g.y > h.z"]
}

test "a shorter chain still applies inside a call that a longer one names" {
  text = "func tick\na: call g\nret\nfunc g\nb: call h\nret\n"
    + "func h\nx: beq r0, r0, x\ny: beq r0, r0, y\nret"
  shown = report_of(limited(text, "tick.a > g.b > h.x 2\ng.b > h.y 3\nh.x 9\nh.y 9"))
  expect shown.contains("2 repeats of tick.a > g.b > h.x")
  expect shown.contains("3 repeats of tick.a > g.b > h.y")
}

test "a mistake in a chain is refused with its line, even where the routine doesn't reach it" {
  (text, limit_lines, routine, line) = each(
    (polling, "tick.next 7\npoll.wait 5\ntick.done > poll.wait 1", "poll", 3),
    (three_sends, "copy.word 3\ntick.status > copy.word 1", "copy", 2),
    (
      polling,
      "tick.next 7\ntick.again > poll.wait 1\npoll.wait 5\ntick.retry > poll.wait 2",
      "poll",
      4,
    ),
  )
  _ = report_of(limited(text, limit_lines, example_costs), each("tick", routine)) catch mistake {
    expect mistake.line == line
    return
  }

  panic("the mistake was accepted")
}

// Returns the report, if there's a bound.
fn check_chains(seed: u64) -> Text? {
  sample = samples.draw(seed, has_chains: true)
  text = printed(sample)
  if not model.has_bound(sample, sample.routine) {
    expect text.starts_with("FAIL: {sample.routine_name()} has no bound\n  line ")
    expect Set.of(text.lines()).size == text.lines().size and not text.has('>')
    return none
  }

  printed_route.check(sample, text, model.longest(sample, sample.routine))
  text
}

test "with chains, the bound, the route and the names are the model's" (seed: u64) {
  _ = check_chains(seed)
}

test "the report is the model's on fixed samples, of which many have chains on their routes" {
  set_time_limit(120s)
  reports = List.filled_by(4000, seed => check_chains(u64(seed)))
  for (calls, fewest) in [(1, 800), (2, 150), (3, 10)] {
    expect reports.count(
      each => each is some(text) and text.lines().any(line => line.count(" > ") == calls)
    ) > fewest
  }

  expect reports.count(each => each is none) > 400
}
