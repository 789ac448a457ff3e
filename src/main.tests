// These tests run the real main on a simulated machine. Those of other files do so by `run_on`.
import server/scenarios { CommandResult, run_command, start_command, write_file }
import ./helpers { example_costs }
import ./model
import ./printed_route
import ./samples { Sample }

const pivot_asm: [u8] = embed "../example/pivot.asm"
const pivot_limits: [u8] = embed "../example/pivot.limits"
const pivot_report: [u8] = embed "../example/pivot.report"

// The machine starts with the example's three files.
pub fn with_example(scene: fn()) {
  files: List<(Str, [u8])> = [
    ("asm", pivot_asm),
    ("costs", example_costs),
    ("limits", pivot_limits),
  ]
  scenarios.run(main, autostart: false, files: files, scene)
}

// The machine starts with no files, and `run_on` writes them.
pub fn with_command(scene: fn()) { scenarios.run(main, autostart: false, scene) }

// Without any limits, the command isn't given `--limits`.
pub data Files { asm: Str, costs: Str = example_costs, limits: Str? = none }

pub fn Files.of(sample: Sample) -> Files {
  Files { asm: sample.firmware_text, costs: sample.costs_text, limits: sample.limits_text }
}

// `arguments` are the routine, and the options that don't name a file.
pub fn run_on(files: Files, arguments: Str) -> CommandResult {
  write_file("asm", files.asm)
  write_file("costs", files.costs)
  limits = files.limits else return run_command("asm {arguments} --costs costs")
  write_file("limits", limits)
  run_command("asm {arguments} --costs costs --limits limits")
}

fn check_towers(options: Str) -> CommandResult {
  run_command("asm check_towers --costs costs --limits limits {options}")
}

// By hand: a reading takes 3 + 5 * 6 + 4 + 5 = 42, so read_angle takes 5 + 3 * 45 + 43 + 6 = 189.
// drive_motor takes 35, so a tower takes 193 + 4 + 39 + 1 = 237, and the routine takes
// 2 + 7 * 240 + 238 + 4 = 1,924.
test "a routine passes at its bound, and fails a cycle below it" with scenarios {
  with_example(() => {
    exact = check_towers("--deadline 1924")
    expect exact.exit_code == 0 and exact.stderr == ""
    expect exact.stdout.starts_with("""
      PASS: check_towers meets its deadline
        Bound     1,924  cycles
        Deadline  1,924  cycles
        Margin        0  cycles
      """)

    late = check_towers("--deadline 1923")
    expect late.exit_code == 1 and late.stderr == ""
    expect late.stdout.starts_with("""
      FAIL: check_towers can miss its deadline
        Bound     1,924  cycles
        Deadline  1,923  cycles
        Margin       -1  cycles
      """)
  })
}

test "the example's whole report" with scenarios {
  with_example(() => {
    expect check_towers("--deadline 2000") == CommandResult { stdout: pivot_report.utf8_lossy() }
  })
}

test "a clock adds times to the three rows at the top, and changes nothing else" with scenarios {
  with_example(() => {
    top = """
      PASS: check_towers meets its deadline
        Bound     1,924  cycles  240.5  us
        Deadline  2,000  cycles  250.0  us
        Margin       76  cycles    9.5  us
      """
    rest = pivot_report.utf8_lossy().cut_text("\n\n").1 else panic("a report has sections")
    expect check_towers("--clock 8MHz --deadline 2000")
      == CommandResult { stdout: "{top}\n\n{rest}" }

    no_limits = "asm check_towers --costs costs --deadline 2000"
    expect run_command("{no_limits} --clock 8MHz") == run_command(no_limits)
  })
}

test "a routine that's late by less than a tenth of a microsecond shows it" with scenarios {
  with_example(() => {
    late = check_towers("--clock 100MHz --deadline 1923")
    expect late.exit_code == 1
    expect late.stdout.starts_with("""
      FAIL: check_towers can miss its deadline
        Bound     1,924  cycles  19.3  us
        Deadline  1,923  cycles  19.2  us
        Margin       -1  cycles  -0.1  us
      """)
  })
}

test "a bad clock is refused by name, even if there's no bound" with scenarios {
  clock = each("8", "-8MHz", "0Hz", "7.3728kHz", "9223372036854775808Hz", "1Hz --clock 1Hz", "")
  with_example(() => {
    result = run_command("asm check_towers --costs costs --deadline 9 --clock {clock}")
    expect result.exit_code == 2 and result.stdout == ""
    expect result.stderr.starts_with("longest-time: --clock ")
  })
}

// At 7,372,800 Hz, the bound of 1,924 cycles takes 260.959201388… us.
test "a routine that misses a time by part of a cycle fails" with scenarios {
  (time, exit_code) = each(("260.959201388us", 1), ("0.26095ms", 1), ("260.959201389us", 0))
  with_example(() => {
    expect check_towers("--clock 7372800Hz --deadline {time}").exit_code == exit_code
  })
}

const copy_words = """
  func tick
        li   r1, 64
  log:  call copy
        ret
  func copy
  word: ld   r2, r3, 0
        st   r2, r4, 0
        addi r1, r1, -1
        bne  r1, r0, word
        ret
  """

const copy_words_details = """
  Costliest route
    One call of tick: 523 cycles
        5  lines 2-3
      514  inside copy
        4  line 4, returning
    One call of copy: 514 cycles
      504  63 repeats of copy.word, at 8 each
       10  lines 6-10, returning
    One repeat of copy.word: 8 cycles
        8  lines 6-9, jumping to word

  Breakdown
    Part       Runs  Own cycles  Total
    tick          1           9      9
    copy          1          10     10
    copy.word    63           8    504
    Bound                          523

  """

fn expect_top(options: Str, exit_code: u8, top: Str) {
  expect run_on(Files { asm: copy_words, limits: "copy.word 63" }, "tick {options}")
    == CommandResult { exit_code, stdout: "{top}\n\n{copy_words_details}" }
}

test "with a clock, the deadline may be a time in any unit, or cycles" with scenarios {
  with_command(() => {
    expect_top("--clock 2MHz --deadline 300us", 0, """
      PASS: tick meets its deadline
        Bound     523  cycles  261.5  us
        Deadline  600  cycles  300.0  us
        Margin     77  cycles   38.5  us
      """)
    expect_top("--clock 2500kHz --deadline 0.2ms", 1, """
      FAIL: tick can miss its deadline
        Bound     523  cycles  209.2  us
        Deadline  500  cycles  200.0  us
        Margin    -23  cycles   -9.2  us
      """)
    expect_top("--clock 5000000Hz --deadline 0.0001046s", 0, """
      PASS: tick meets its deadline
        Bound     523  cycles  104.6  us
        Deadline  523  cycles  104.6  us
        Margin      0  cycles    0.0  us
      """)
    expect_top("--clock 0.1MHz --deadline 12000", 0, """
      PASS: tick meets its deadline
        Bound        523  cycles    5,230.0  us
        Deadline  12,000  cycles  120,000.0  us
        Margin    11,477  cycles  114,770.0  us
      """)
  })
}

test "a deadline's microseconds come from its whole cycles, and not from the time given"
    with scenarios {
  files = Files { asm: "func tick\nwait: beq r1, r0, wait\nret", limits: "tick.wait 10" }
  with_command(() => {
    expect run_on(files, "tick --clock 32.768kHz --deadline 1.068ms") == CommandResult {
      exit_code: 1,
      stdout: """
        FAIL: tick can miss its deadline
          Bound     35  cycles  1,068.2  us
          Deadline  34  cycles  1,037.5  us
          Margin    -1  cycles    -30.6  us

        Costliest route
          One call of tick: 35 cycles
            30  10 repeats of tick.wait, at 3 each
             5  lines 2-3, returning
          One repeat of tick.wait: 3 cycles
             3  line 2, jumping to wait

        Breakdown
          Part       Runs  Own cycles  Total
          tick          1           5      5
          tick.wait    10           3     30
          Bound                           35

        """,
    }
  })
}

test "a mistake in a time or a rate names its option" with scenarios {
  (options, message) = each(
    ("--deadline 250us", "--deadline is a time, so --clock is needed"),
    ("--clock 7.3728kHz --deadline 1s", "--clock has to be a whole number of hertz"),
    ("--clock 8MHz --deadline 2000000000000s", "--deadline is out of range"),
    (
      "--clock 8MHz --deadline 1ns",
      "--deadline has to be an integer, or a time such as 250us, 0.25ms or 1s",
    ),
  )
  with_command(() => {
    expect run_on(Files { asm: copy_words, limits: "copy.word 63" }, "tick {options}")
      == refusal("{message} (see --help)")
  })
}

fn check_command(sample: Sample) {
  if not model.has_bound(sample, sample.routine) {
    refused = run_on(Files.of(sample), "{sample.routine_name()} --deadline {Int.max_value()}")
    expect refused.exit_code == 1 and refused.stdout.starts_with("FAIL") and refused.stderr == ""
    return
  }

  bound = model.longest(sample, sample.routine)
  for (deadline, exit_code, word) in [(bound, 0, "PASS"), (bound - 1, 1, "FAIL")] {
    result = run_on(Files.of(sample), "{sample.routine_name()} --deadline {deadline}")
    expect result.exit_code == exit_code and result.stdout.starts_with(word) and result.stderr == ""
    printed_route.check(sample, result.stdout, bound)
  }
}

test "random firmware passes at the model's bound, and fails a cycle below it" with scenarios {
  set_time_limit(120s)
  has_chains = each(false, true)
  with_command(() => for seed in 0..200 { check_command(samples.draw(u64(seed), has_chains)) })
}

fn refusal(message: Str) -> CommandResult {
  CommandResult { exit_code: 2, stderr: "longest-time: {message}\n" }
}

test "a mistake is reported with its file and line" with scenarios {
  with_example(() => {
    expect run_command("asm towers --costs costs --deadline 9")
      == refusal("asm: there's no function 'towers'")
    expect run_command("asm f --costs gone --deadline 9") == refusal("gone: no such file or folder")
    write_file("limits", "\nread_angle.wiat 5")
    expect check_towers("--deadline 9") == refusal("limits:2: read_angle has no label 'wiat'")
    write_file("asm", "func f\n\u{1b}[2J")
    expect check_towers("--deadline 9") == refusal("asm:2: there's no instruction '\\x1b[2J'")
    write_file("costs", "nop")
    expect check_towers("--deadline 9") == refusal("costs:1: expected 'nop CYCLES'")
  })
}

const bad_lines: List<(Str, Str)> = [
  ("asm", "fly"),
  ("asm", "li r16, 0"),
  ("asm", "add r1, r2"),
  ("asm", "nop nop"),
  ("asm", "jmp nowhere"),
  ("asm", "beq r0, r1, nowhere"),
  ("asm", "call nobody"),
  ("asm", "two words: nop"),
  ("asm", "twice: twice: nop"),
  ("asm", "ret r1"),
  ("costs", "fly 1"),
  ("costs", "nop"),
  ("costs", "nop 0"),
  ("costs", "beq 1"),
  ("costs", "nop 1 2"),
  ("limits", "nobody.a 1"),
  ("limits", "a 1"),
  ("limits", "f.a"),
  ("limits", "f.a 1 2"),
  ("limits", "> f.a 1"),
  ("limits", "f.a > 1"),
  ("limits", "nobody.a > f.a 1"),
]

// Puts a bad line among good ones, where the routine may not even reach it.
test "a mistake anywhere in random files is refused with its line" (seed: u64, place: u16)
    with scenarios {
  with_command(
    () => for (name, bad_line) in bad_lines {
      var sample = samples.draw(seed)
      steps = sample.functions.flat_map(function => function.steps)
      edit text = match name {
        "asm" => sample.firmware_text
        "costs" => sample.costs_text
        else => sample.limits_text
      }

      var lines = text.split('\n').map(line => "{line}")
      at = if name == "asm" { steps[place % steps.size].line - 1 } else { 1 + place % lines.size }
      lines.insert(at, bad_line)
      text = lines.join("\n")
      result = run_on(Files.of(sample), "{sample.routine_name()} --deadline {Int.max_value()}")
      expect result.exit_code == 2 and result.stdout == ""
      expect result.stderr.starts_with("longest-time: {name}:{at + 1}: ")
    }
  )
}

test "a file that isn't UTF-8 is refused with its line" with scenarios {
  name = each("asm", "costs", "limits")
  with_example(() => {
    write_file(name, concat(["; 90°\r\n\n; 90", [0xb0], "\n"]))
    expect check_towers("--deadline 9") == refusal("{name}:3: this line isn't UTF-8")
  })
}

test "a comment can't hide an instruction behind a carriage return" with scenarios {
  hidden = each(
    "func f\r\nnop ; Wait.\rdiv r1, r1, r1\r\nret\r\n",
    "func f\n  nop  ; Wait.\r  div  r1, r1, r1\n  ret\n",
  )
  harmless = "func f\r\r\nnop ; Wait.\r\nret\r"
  with_command(() => {
    expect run_on(Files { asm: hidden }, "f --deadline 9")
      == refusal("asm:2: a line has to end with LF or CR LF, and not CR")
    expect run_on(Files { asm: harmless }, "f --deadline 9").exit_code == 0
  })
}

test "there has to be one deadline, which isn't negative" with scenarios {
  deadline = each("", "--deadline=-1", "--deadline soon", "--deadline 1 --deadline 99")
  with_example(() => {
    result = run_command("asm drive_motor --costs costs {deadline}")
    expect result.exit_code == 2 and result.stdout == ""
  })
}

test "a reader that goes away ends the tool with 141" with scenarios {
  with_example(() => {
    process = start_command("asm drive_motor --costs costs --deadline 99")
    process.close_output()
    expect process.wait_for_exit(1m) == 141
  })
}

// Changes one byte of one of the three inputs, or cuts the input short there.
test "a damaged input gives a report or a refusal, and never a crash" (position: u16, new_byte: u8?)
    with scenarios {
  name = each("asm", "costs", "limits")
  with_example(() => {
    var input = scenarios.read_file_bytes(name) else panic("the example has this file")
    at = Int(position) % input.size
    if new_byte is some(byte) { input[at] = byte } else { input.truncate(at) }
    write_file(name, input)
    result = check_towers("--deadline 2000")
    match result.exit_code {
      0 => expect result.stdout.starts_with("PASS") and result.stderr == ""
      1 => expect result.stdout.starts_with("FAIL") and result.stderr == ""
      else => expect result.exit_code == 2 and result.stdout == "" and result.stderr != ""
    }
  })
}
