import ./helpers { assembled }

const two_functions = "func f\nnop\na: b: beq r0, r0, a\nret\nfunc g\na: beq r0, r0, a\nret"

fn mistake_in(text: Str, limit_lines: Str) -> Text {
  var firmware = assembled(text)
  apply(limit_lines, edit firmware) catch e { return "{e.line}: {e.message}" }
  "accepted"
}

fn plain_limits(firmware: Firmware, function: Size) -> List<Limit?> {
  size = firmware.functions[function].code.size
  List.filled_by(size, at => firmware.limits.get([], Place { function, at }))
}

test "a limit goes on its own function's label" {
  var firmware = assembled(two_functions)
  apply("g.a 0 ; once through\nf.b 7", edit firmware)
  expect plain_limits(firmware, 0) == [none, Limit { repeats: 7, label: "b" }, none]
  expect plain_limits(firmware, 1) == [Limit { repeats: 0, label: "a" }, none]
}

expect mistake_in(two_functions, "f.a") == "1: expected 'FUNCTION.LABEL REPEATS'"
expect mistake_in(two_functions, "a 3") == "1: expected 'FUNCTION.LABEL REPEATS'"
expect mistake_in(two_functions, "h.a 3") == "1: there's no function 'h'"
expect mistake_in(two_functions, "g.b 3") == "1: g has no label 'b'"

expect mistake_in(two_functions, "f.a -1")
  == "1: expected a whole number below 2^63, but found '-1'"

expect mistake_in(two_functions, "f.a 3\nf.a 3") == "2: the instruction at f.a already has a limit"
expect mistake_in(two_functions, "f.a 3\nf.b 4") == "2: the instruction at f.b already has a limit"

const chained = """
  func f
  one: first: call g
  two: call g
  idle: nop
    ret
  func g
  down: call h
    ret
  func h
  a: b: beq r0, r0, a
    ret
  """

test "a chain's limit is for just its calls, and doesn't limit their labels" {
  var firmware = assembled(chained)
  apply("f.two > g.down\t>   h.b 7\ng.down > h.a 2", edit firmware)
  (two, down) = (Place { function: 0, at: 1 }, Place { function: 1, at: 0 })
  head = Place { function: 2, at: 0 }
  expect firmware.limits.get([two, down], head) == Limit { repeats: 7, label: "b" }
  expect firmware.limits.get([down], head) == Limit { repeats: 2, label: "a" }
  expect firmware.limits.get([two], down) is none
  expect plain_limits(firmware, each(0..3)).all(limit => limit is none)
}

test "a '>' needs a name and a space on each side" {
  text = each(
    ">",
    "> 1",
    "> h.a 1",
    "g.down >",
    "g.down > 1",
    "g.down > h.a",
    "g.down > > h.a 1",
    "g.down > h.a > 1",
    "g.down > h.a >",
    "> > h.a 1",
    "g.down > > 1",
    "g.down> h.a 1",
    "g.down >h.a 1",
    "f.one g.down > h.a 1",
    "g.down > h.a 1 2",
  )
  expect mistake_in(chained, text)
    == "1: expected 'FUNCTION.LABEL > FUNCTION.LABEL REPEATS', "
      + "with a name and a space on each side of '>'"
}

expect mistake_in(chained, "g.down>h.a 1") == "1: g has no label 'down>h.a'"
expect mistake_in(chained, "g.down < h.a 1") == "1: expected 'FUNCTION.LABEL REPEATS'"
expect mistake_in(chained, "g > h.a 1") == "1: expected 'FUNCTION.LABEL REPEATS'"
expect mistake_in(chained, "e.one > g.down > h.a 1") == "1: there's no function 'e'"
expect mistake_in(chained, "f.one > g.up > h.a 1") == "1: g has no label 'up'"
expect mistake_in(chained, "f.one > g.down > h.c 1") == "1: h has no label 'c'"
expect mistake_in(chained, "f.idle > g.down > h.a 1") == "1: f.idle isn't on a call"
expect mistake_in(chained, "f.one > h.a 1") == "1: f.one calls g, and not h"
expect mistake_in(chained, "f.one > g.down > f.two 1") == "1: g.down calls h, and not f"
expect mistake_in(chained, "f.one > g.down > h.a 1\nf.two > g.down > h.a 1\nh.a 1") == "accepted"

expect mistake_in(chained, "f.one > g.down > h.a 1\nf.first > g.down > h.b 1")
  == "2: the instruction at h.b already has a limit for these calls"
