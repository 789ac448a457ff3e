// The limits of loops. A line is `check_towers.next_tower 7`, which says that the loop at that
// label repeats at most 7 times, each time that it's entered. It may begin with a chain of calls,
// as in `tick.log > send.body > copy.word 7`, and is then only for those calls.
import ./firmware { Firmware }
import ./limit_table { Limit, LimitTable, Named, Place, places }
import ./meaning
import ./source { Mistake }

// Gives the firmware these limits, in place of any that it had.
pub fn apply(text: Str, edit firmware: Firmware) {
  from text, firmware

  claim identical(firmware, Firmware { ..old firmware, limits: firmware.limits })
  claim if succeeds { meaning.has_limits(firmware, meaning.entries(text)) }

  firmware.limits = LimitTable()
  spec var done: [(Int, [u8])] = []
  for (line, entry) in source.entries(text) {
    invariant done + _rest.remaining() == meaning.entries(text)
    invariant meaning.has_limits(firmware, done)

    spec done += [(line, entry)]
    words = entry.words().list()
    check_form(line, words)
    Subject { calls, target } = parse_subject(firmware, line, words[..words.size - 1])
    if firmware.limits.get(places(calls), target.place) is not none {
      scope = if calls.is_empty() { "" } else { " for these calls" }
      fail Mistake {
        line,
        message: "the instruction at {words[words.size - 2]} already has a limit{scope}",
      }
    }

    repeats = source.parse_count(line, words[words.size - 1])
    prove meaning.limited_by(entry, firmware.functions, firmware.by_name)
      == (places(calls), target.place)
    firmware.limits.put(calls, target.place, Limit { repeats, label: target.label })
  }
}

// What a limit is for: the calls of its chain, and then its own instruction.
type Subject { calls: List<Named>, target: Named }

// `words` are a line without its number: a name and `>` for each call, and then one more name.
fn parse_subject(firmware: Firmware, line: Size, words: [Str]) -> Subject {
  from words

  require words.size % 2 == 1
  proved require every at in 0..words.size / 2 { words[2 * at + 1] == ">" }

  claim if succeeds {
    meaning.calls_in(words[..words.size - 1], firmware.functions, firmware.by_name)
        == places(result.calls)
      and meaning.place_of(words[words.size - 1], firmware.functions, firmware.by_name)
        == result.target.place
      and words[words.size - 1].cut('.').1 == result.target.label
  }

  var calls = List<Named>(), target = locate(firmware, line, words[0])
  for step in 0..words.size / 2 {
    invariant meaning.calls_in(words[..2 * step], firmware.functions, firmware.by_name)
      == places(calls)
    invariant meaning.place_of(words[2 * step], firmware.functions, firmware.by_name)
      == target.place
    invariant words[2 * step].cut('.').1 == target.label

    next = locate(firmware, line, words[2 * step + 2])
    check_call(firmware, line, words[2 * step], target.place, next.place.function)
    calls.push(target)
    target = next
  }

  Subject { calls, target }
}

const malformed = "expected 'FUNCTION.LABEL REPEATS'"

// A line has two words for each call of its chain, a name and `>`, and then two for the limit
// itself, a name and a number.
fn check_form(line: Size, words: [Str]) {
  claim if succeeds {
    words.size >= 2
      and words.size % 2 == 0
      and every at in 0..words.size / 2 - 1 { words[2 * at + 1] == ">" }
  }

  var calls: Size = 0
  while words[2 * calls..] is [name, ">", ..] and name != ">" { calls += 1 }

  if words[2 * calls..] is [name, repeats] and name != ">" and repeats != ">" { return }
  if not words.any(word => word.has('>')) { fail Mistake { line, message: malformed } }
  fail Mistake {
    line,
    message: "expected 'FUNCTION.LABEL > FUNCTION.LABEL REPEATS', with a name and a space on each side of '>'",
  }
}

fn check_call(firmware: Firmware, line: Size, name: Str, place: Place, callee: Size) {
  instruction = firmware.functions[place.function].code[place.at]
  :call(called) = instruction.flow else fail Mistake { line, message: "{name} isn't on a call" }
  if called != callee {
    fail Mistake {
      line,
      message: "{name} calls {instruction.destination}, and not {firmware.functions[callee].name}",
    }
  }
}

// Returns the instruction that a name such as `f.again` is on, and the name's label.
fn locate(firmware: Firmware, line: Size, name: Str) -> Named {
  from name

  claim if succeeds {
    meaning.place_of(name, firmware.functions, firmware.by_name) == result.place
      and name.cut('.').1 == result.label
  }

  (function_name, some(label)) = name.cut('.') else fail Mistake { line, message: malformed }
  function = firmware.by_name.get(function_name)
    else fail Mistake { line, message: "there's no function '{function_name}'" }
  at = firmware.functions[function].labels.get(label)
    else fail Mistake { line, message: "{function_name} has no label '{label}'" }
  Named { place: Place { function, at }, label }
}
