// The limits of loops. A line is `check_towers.next_tower 7`, which says that the loop at that
// label repeats at most 7 times, each time that it's entered. It may begin with a chain of calls,
// as in `tick.log > send.body > copy.word 7`, and is then only for those calls.
import ./firmware { Firmware }
import ./limit_table { Limit, LimitTable, Place }
import ./meaning
import ./source { Mistake }

// Gives the firmware these limits, in place of any that it had.
pub fn apply(text: Str, edit firmware: Firmware) {
  from text, firmware

  claim identical(firmware, Firmware { ..old firmware, limits: firmware.limits })
  claim if succeeds { meaning.has_limits(firmware, meaning.entries(text)) }

  firmware.limits = LimitTable()
  spec var done: [(Int, [u8])] = []
  for (line, entry) in source.entries(text) {
    invariant done + _rest.remaining() == meaning.entries(text)
    invariant meaning.has_limits(firmware, done)

    spec done += [(line, entry)]
    words = entry.words().list()
    check_form(line, words)
    var calls = List<Place>()
    var (place, label) = locate(firmware, line, words[0])
    for step in 1..words.size / 2 {
      (next, next_label) = locate(firmware, line, words[2 * step])
      check_call(firmware, line, words[2 * step - 2], place, next.function)
      firmware.limits.name_call(place, label)
      calls.push(place)
      (place, label) = (next, next_label)
    }

    if firmware.limits.get(calls, place) is not none {
      scope = if calls.is_empty() { "" } else { " for these calls" }
      fail Mistake {
        line,
        message: "the instruction at {words[words.size - 2]} already has a limit{scope}",
      }
    }

    repeats = source.parse_count(line, words[words.size - 1])
    firmware.limits.put(calls, place, Limit { repeats, label })
  }
}

const malformed = "expected 'FUNCTION.LABEL REPEATS'"

// The words have to be names with a `>` between each two, and then one more.
fn check_form(line: Size, words: [Str]) {
  var is_well_formed = words.size >= 2 and words.size % 2 == 0
  for at, word in words {
    if (word == ">") != (at % 2 == 1 and at < words.size - 1) { is_well_formed = false }
  }

  if is_well_formed { return }
  if not words.any(word => word.has('>')) { fail Mistake { line, message: malformed } }
  fail Mistake {
    line,
    message: "expected 'FUNCTION.LABEL > FUNCTION.LABEL REPEATS', with a name and a space on each side of '>'",
  }
}

fn check_call(firmware: Firmware, line: Size, name: Str, place: Place, callee: Size) {
  instruction = firmware.functions[place.function].code[place.at]
  :call(called) = instruction.flow else fail Mistake { line, message: "{name} isn't on a call" }
  if called != callee {
    fail Mistake {
      line,
      message: "{name} calls {instruction.destination}, and not {firmware.functions[callee].name}",
    }
  }
}

// Returns the instruction that a name such as `f.again` is on, and the name's label.
fn locate(firmware: Firmware, line: Size, name: Str) -> (Place, Str) {
  from name

  (function_name, some(label)) = name.cut('.') else fail Mistake { line, message: malformed }
  function = firmware.by_name.get(function_name)
    else fail Mistake { line, message: "there's no function '{function_name}'" }
  at = firmware.functions[function].labels.get(label)
    else fail Mistake { line, message: "{function_name} has no label '{label}'" }
  (Place { function, at }, label)
}
