import ./assembly
import ./costs
import ./firmware { Firmware }
import ./limits
import ./samples { Sample }

pub const cost_table = "nop 1\nli 1\nadd 1\nld 2\nmul 10\ndiv 100\nbeq 1 3\njmp 2\ncall 4\nret 5\n"

pub fn assembled(text: Str) -> Firmware { assembly.parse(text, costs.parse(cost_table)) }

pub fn limited(text: Str, limit_table: Str) -> Firmware {
  var firmware = assembled(text)
  limits.apply(limit_table, edit firmware)
  firmware
}

pub fn loaded(sample: Sample) -> Firmware {
  var firmware = assembly.parse(sample.firmware_text, costs.parse(sample.costs_text))
  limits.apply(sample.limits_text, edit firmware)
  firmware
}
