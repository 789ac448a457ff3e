// The limits of loops. A line is `check_towers.next_tower 7`, which says that the loop at that
// label repeats at most 7 times, each time that it's entered.
import ./firmware { Firmware }
import ./source { Mistake }

// Puts each limit on the instruction where its loop starts.
pub fn apply(text: Str, edit firmware: Firmware) {
  for (line, entry) in source.entries(text) {
    malformed = "expected 'FUNCTION.LABEL REPEATS'"
    [name, repeats] = entry.words().list() else fail Mistake { line, message: malformed }
    (function_name, some(label)) = name.cut('.') else fail Mistake { line, message: malformed }
    position = firmware.by_name.get(function_name)
      else fail Mistake { line, message: "there's no function '{function_name}'" }
    edit function = firmware.functions[position]
    at = function.labels.get(label)
      else fail Mistake { line, message: "{function_name} has no label '{label}'" }
    if function.code[at].limit is not none {
      fail Mistake { line, message: "the instruction at {name} already has a limit" }
    }

    function.code[at].limit = source.parse_count(line, repeats)
  }
}
