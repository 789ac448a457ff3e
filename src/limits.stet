// The limits of loops. A line is `check_towers.next_tower 7`, which says that the loop at that
// label repeats at most 7 times, each time that it's entered.
import ./firmware { Firmware, Instruction, Limit }
import ./meaning
import ./source { Mistake }

// Nothing differs but the limits.
pub spec fn is_same_code(a: Firmware, b: Firmware) -> Bool {
  identical(a.by_name, b.by_name)
    and a.functions.size == b.functions.size
    and every f in 0..a.functions.size {
      (one, other) = (a.functions[f], b.functions[f])
      one.name == other.name
        and identical(one.labels, other.labels)
        and one.code.size == other.code.size
        and every at in 0..one.code.size {
          Instruction { ..one.code[at], limit: none }
            == Instruction { ..other.code[at], limit: none }
        }
    }
}

// Puts each limit on the instruction where its loop starts.
pub fn apply(text: Str, edit firmware: Firmware) {
  from text, firmware

  claim if succeeds { is_same_code(firmware, old firmware) }
  claim if succeeds and meaning.has_limits(old firmware, []) {
    meaning.has_limits(firmware, meaning.entries(text))
  }

  spec var done: [(Int, [u8])] = []
  for (line, entry) in source.entries(text) {
    invariant done + _rest.remaining() == meaning.entries(text)
    invariant if meaning.has_limits(old firmware, []) { meaning.has_limits(firmware, done) }

    spec before = firmware
    malformed = "expected 'FUNCTION.LABEL REPEATS'"
    [name, repeats] = entry.words().list() else fail Mistake { line, message: malformed }
    (function_name, some(label)) = name.cut('.') else fail Mistake { line, message: malformed }
    position = firmware.by_name.get(function_name)
      else fail Mistake { line, message: "there's no function '{function_name}'" }
    edit function = firmware.functions[position]
    at = function.labels.get(label)
      else fail Mistake { line, message: "{function_name} has no label '{label}'" }
    if function.code[at].limit is not none {
      fail Mistake { line, message: "the instruction at {name} already has a limit" }
    }

    function.code[at].limit = Limit { repeats: source.parse_count(line, repeats), label }
    prove meaning.limited_by(entry, firmware) == (position, at)
    prove every place: (Int, Int) {
      meaning.entries_at(done, firmware, place) == meaning.entries_at(done, before, place)
    } by {
      entries_stay(done, firmware, before, place)
    }

    spec done += [(line, entry)]
  }
}

proof fn entries_stay(table: [(Int, [u8])], a: Firmware, b: Firmware, place: (Int, Int)) {
  require is_same_code(a, b)
  claim meaning.entries_at(table, a, place) == meaning.entries_at(table, b, place)
}

pub proof fn code_is_still_assembled(
  before: Firmware,
  after: Firmware,
  assembly: [u8],
  costs: [u8],
) {
  require is_same_code(after, before), meaning.is_assembled(before, assembly, costs)
  claim meaning.is_assembled(after, assembly, costs)
}
