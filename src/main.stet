// longest-time FIRMWARE ROUTINE --costs FILE [--limits FILE] [--clock RATE] --deadline CYCLES|TIME
//
// Exits with 0 if the routine passes, 1 if it doesn't, 2 if an input can't be read or has a
// mistake, and 3 if the report couldn't be written.
import cli
import io
import system
import ./assembly
import ./clock
import ./costs
import ./firmware { Firmware }
import ./limits
import ./meaning
import ./report
import ./source { Mistake }
import ./verdict

// Bounds the cycles that a routine can take, and checks the bound against a deadline.
data Options {
  firmware: cli.File,  // assembly text for the Pivot-16
  routine: Text,       // the function to time
  costs: cli.File,     // the cycles of each instruction
  limits: cli.File?,   // the most repeats of each loop
  clock: Text?,        // the processor's rate, as in 8MHz, 32.768kHz or 7372800Hz
  deadline: Text,      // cycles, or with --clock a time, as in 250us, 0.25ms or 1s
}

Options is cli.Cli {
  firmware as "FIRMWARE",
  routine as "ROUTINE",
  clock as "--clock RATE",
  deadline as "--deadline CYCLES|TIME"
}

// Each case holds the message for the user.
type Failure = bad_input(Text) | write_failed(Text)

fn read(file: cli.File) -> List<u8> {
  io.read(file.path()) catch e { fail Failure.bad_input(e.unquoted()) }
}

fn located(file: cli.File, mistake: Mistake) -> Failure {
  :bad_input("{file.text()}:{mistake.line}: {mistake.message}")
}

fn misused(problem: clock.Problem) -> Failure { :bad_input("{problem.message} (see --help)") }

// The contents of the three files. Without `--limits`, that one is empty.
data Inputs { costs: List<u8>, firmware: List<u8>, limits: List<u8> }

fn read_inputs(options: Options) -> Inputs {
  Inputs {
    costs: read(options.costs),
    firmware: read(options.firmware),
    limits: if options.limits is some(file) { read(file) } else { [] },
  }
}

fn load(options: Options, inputs: Inputs) -> Firmware {
  from inputs

  claim if succeeds {
    meaning.is_reading(result, inputs.firmware, inputs.costs, inputs.limits)
  }

  cost_table = costs.parse(source.decode(inputs.costs)) catch e { fail located(options.costs, e) }
  var firmware = assembly.parse(source.decode(inputs.firmware), cost_table) catch e {
    fail located(options.firmware, e)
  }

  limits.apply(source.decode(inputs.limits), edit firmware) catch e {
    fail located(options.limits else panic("an empty table has no mistakes"), e)
  }

  firmware
}

// The options give this deadline, in cycles.
spec fn is_deadline(options: Options, cycles: Int) -> Bool {
  rate = if options.clock is some(text) { meaning.hertz(text) } else { none }
  meaning.deadline(options.deadline, rate) == cycles
}

// Prints the report, and returns whether the routine passes.
fn run(options: Options) -> Bool {
  // It's true only if the routine was judged to pass, against the deadline that the user gave.
  claim if succeeds and result {
    any verdict.judge(_, _, deadline) returned judged {
      is_deadline(options, deadline) and judged is :passes(_)
    }
  }

  // What's judged is the routine that the user named, in the firmware that the files describe.
  claim before verdict.judge(firmware, routine, _) {
    firmware.functions.get(routine)?.name == options.routine
      and any read_inputs(_) returned inputs {
        meaning.is_reading(firmware, inputs.firmware, inputs.costs, inputs.limits)
      }
  }

  // What's printed is the report of that verdict.
  claim if succeeds {
    any report.render returned text { io.printed() == text.bytes }
  }

  claim before report.render(_, _, deadline, shown, _) {
    is_deadline(options, deadline)
      and last verdict.judge returned judged
      and identical(judged, shown)
  }

  rate = options.clock.map(text => clock.parse_rate(text)) catch e { fail misused(e) }
  allowed = clock.parse_deadline(options.deadline, rate) catch e { fail misused(e) }
  inputs = read_inputs(options)
  firmware = load(options, inputs)
  routine = firmware.by_name.get(options.routine) else fail Failure.bad_input(
    "{options.firmware.text()}: there's no function '{options.routine}'"
  )
  judged = verdict.judge(firmware, routine, allowed)
  output = report.render(firmware, routine, allowed, judged, rate)
  io.with_stdout(print => print(output)) catch e {
    fail Failure.write_failed("the report is incomplete: {e.text()}")
  }

  judged is :passes(_)
}

fn report_error(exit_code: u8, message: Str) -> u8 {
  io.report(exit_code, "longest-time: {system.unquoted_line(message)}")
}

fn main() -> u8 {
  // Apart from `--help`, it exits with 0 only for a pass.
  claim if result == 0 { run returned true or cli.read failed _ }

  options = cli.read<Options>("longest-time", reject_repeats: true) catch e { return cli.report(e) }
  passes = run(options) catch failure {
    return match failure {
      :bad_input(message) => report_error(2, message)
      :write_failed(message) => report_error(3, message)
    }
  }

  if passes { 0 } else { 1 }
}
