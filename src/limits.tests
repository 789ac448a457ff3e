import ./helpers { assembled }

const two_functions = "func f\nnop\na: b: beq r0, r0, a\nret\nfunc g\na: beq r0, r0, a\nret"

fn mistake_in(text: Str) -> Text {
  var firmware = assembled(two_functions)
  apply(text, edit firmware) catch e { return "{e.line}: {e.message}" }
  "accepted"
}

fn plain_limits(firmware: Firmware, function: Size) -> List<Limit?> {
  size = firmware.functions[function].code.size
  List.filled_by(size, at => firmware.limits.get([], Place { function, at }))
}

test "a limit goes on its own function's label" {
  var firmware = assembled(two_functions)
  apply("g.a 0 ; once through\nf.b 7", edit firmware)
  expect plain_limits(firmware, 0) == [none, Limit { repeats: 7, label: "b" }, none]
  expect plain_limits(firmware, 1) == [Limit { repeats: 0, label: "a" }, none]
}

expect mistake_in("f.a") == "1: expected 'FUNCTION.LABEL REPEATS'"
expect mistake_in("a 3") == "1: expected 'FUNCTION.LABEL REPEATS'"
expect mistake_in("h.a 3") == "1: there's no function 'h'"
expect mistake_in("g.b 3") == "1: g has no label 'b'"
expect mistake_in("f.a -1") == "1: expected a whole number below 2^63, but found '-1'"
expect mistake_in("f.a 3\nf.a 3") == "2: the instruction at f.a already has a limit"
expect mistake_in("f.a 3\nf.b 4") == "2: the instruction at f.b already has a limit"
