// What the tests of several modules share.
import ./analysis
import ./assembly
import ./costs
import ./firmware { Firmware }
import ./limits
import ./report
import ./samples { Sample }
import ./source { Count }
import ./verdict

// The instructions that tests add up by hand have costs that are easy to tell apart.
const cost_table = "nop 1\nli 1\nadd 1\naddi 1\nld 2\nst 2\nmul 10\ndiv 100\n"
  + "beq 1 3\nbne 1 3\njmp 2\ncall 4\nret 5\n"

// The README's example has these, and so do the reports that the owner wrote out.
pub const example_costs: Str = embed "../example/pivot.costs"

pub fn assembled(text: Str, cost_lines: Str = cost_table) -> Firmware {
  assembly.parse(text, costs.parse(cost_lines))
}

pub fn limited(text: Str, limit_lines: Str, cost_lines: Str = cost_table) -> Firmware {
  var firmware = assembled(text, cost_lines)
  limits.apply(limit_lines, edit firmware)
  firmware
}

pub fn loaded(sample: Sample) -> Firmware {
  limited(sample.firmware_text, sample.limits_text, sample.costs_text)
}

pub fn report_of(firmware: Firmware, routine: Str = "tick", deadline: Count = 9000) -> Text {
  position = firmware.by_name[routine]
  report.render(firmware, position, deadline, verdict.judge(firmware, position, deadline))
}

pub fn printed(sample: Sample, deadline: Count = 0) -> Text {
  report_of(loaded(sample), sample.routine_name(), deadline)
}

// The first function's bound, or else each of its obstacles, as in "no_limit at 2".
pub fn outcome(text: Str, limit_lines: Str = "") -> Text {
  firmware = limited(text, limit_lines)
  timed = analysis.analyze(firmware, 0) catch e {
    return e.obstacles
      .map(each => {
        reason = "{each.reason}"
        "{reason.cut('(').0} at {firmware.functions[each.function].code[each.at].line}"
      })
      .join(", ")
  }

  "{timed.bound}"
}

// What a report gives as its reasons for having no bound.
pub fn reasons(text: Str, limit_lines: Str, routine: Str = "tick") -> List<Text> {
  lines = report_of(limited(text, limit_lines), routine).lines()
  expect lines[0] == "FAIL: {routine} has no bound"
  lines[1..].map(line => "{line.trim()}")
}

// Its outer loop is entered at its test, and the jump to `fault` leaves both loops.
pub const tested_at_bottom = """
  func tick
          li   r1, 8
          jmp  more
  tower:  nop
  wait:   inp  r2, 0x12
          blt  r2, r0, fault
          beq  r2, r0, wait
          addi r1, r1, -1
  more:   bne  r1, r0, tower
          ret
  fault:  div  r2, r2, r3
          ret
  """
