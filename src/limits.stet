// The limits of loops. A line is `check_towers.next_tower 7`, which says that the loop at that
// label repeats at most 7 times, each time that it's entered.
import ./firmware { Firmware }
import ./limit_table { Limit, LimitTable, Place }
import ./meaning
import ./source { Mistake }

// Gives the firmware these limits, in place of any that it had.
pub fn apply(text: Str, edit firmware: Firmware) {
  from text, firmware

  claim identical(firmware, Firmware { ..old firmware, limits: firmware.limits })
  claim if succeeds { meaning.has_limits(firmware, meaning.entries(text)) }

  firmware.limits = LimitTable()
  spec var done: [(Int, [u8])] = []
  for (line, entry) in source.entries(text) {
    invariant done + _rest.remaining() == meaning.entries(text)
    invariant meaning.has_limits(firmware, done)

    spec done += [(line, entry)]
    [name, repeats] = entry.words().list() else fail Mistake { line, message: malformed }
    (place, label) = locate(firmware, line, name)
    if firmware.limits.get([], place) is not none {
      fail Mistake { line, message: "the instruction at {name} already has a limit" }
    }

    firmware.limits.put([], place, Limit { repeats: source.parse_count(line, repeats), label })
  }
}

const malformed = "expected 'FUNCTION.LABEL REPEATS'"

// Returns the instruction that a name such as `f.again` is on, and the name's label.
fn locate(firmware: Firmware, line: Size, name: Str) -> (Place, Str) {
  from name

  (function_name, some(label)) = name.cut('.') else fail Mistake { line, message: malformed }
  function = firmware.by_name.get(function_name)
    else fail Mistake { line, message: "there's no function '{function_name}'" }
  at = firmware.functions[function].labels.get(label)
    else fail Mistake { line, message: "{function_name} has no label '{label}'" }
  (Place { function, at }, label)
}
