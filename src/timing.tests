import ./helpers { limited }

// The costs are: nop 1, mul 10, div 100, beq 1 or 3 if taken, jmp 2 and ret 5.
fn bound_of(body: Str, limits: Str = "") -> Int {
  firmware = limited("func f\n{body}", limits)
  graph = Graph.of(firmware.functions[0].code)
  Timing.of(firmware, Context { function: 0 }, graph, Nest.of(graph), []).bound
}

const mul = "mul r1, r1, r1"
const div = "div r1, r1, r1"

test "the dearer side of each branch is counted" {
  expect bound_of("ret") == 5
  expect bound_of("beq r0, r0, a\n{mul}\na: ret") == 1 + 10 + 5
  expect bound_of("beq r0, r0, a\nnop\na: ret") == 3 + 5
  expect bound_of("beq r0, r0, a\na: ret") == 3 + 5
  expect bound_of("beq r0, r0, a\nret\na: {div}\nret") == 3 + 100 + 5
}

test "a loop costs its repeats, and then the way out" {
  limit = each(0, 1, 8)
  expect bound_of("a: {mul}\nbeq r0, r0, a\nret", "f.a {limit}") == limit * 13 + 11 + 5
  expect bound_of("a: beq r0, r0, b\n{mul}\njmp a\nb: ret", "f.a {limit}") == limit * 13 + 3 + 5
}

test "an inner loop has its whole limit each time that it's entered" {
  inner = 4 * 13 + 11
  expect bound_of("a: nop\nb: {mul}\nbeq r0, r0, b\nbeq r0, r0, a\nret", "f.a 2\nf.b 4")
    == 2 * (1 + inner + 3) + (1 + inner + 1) + 5
}

test "a jump can leave two loops at once" {
  body = "a: nop\nb: beq r0, r0, out\nbeq r0, r0, b\njmp a\nout: {div}\nret"
  expect bound_of(body, "f.a 2\nf.b 4") == 2 * (1 + 4 * 4 + 2 + 2) + (1 + 4 * 4 + 3) + 105
}

test "a bound is exact up to the largest number, and is never wrapped" {
  body = "nop\na: beq r0, r0, a\nret"
  expect bound_of(body, "f.a 3074457345618258600") == Int.max_value()
  expect bound_of(body, "f.a 3074457345618258601") fails TooLong { .. }
  expect bound_of(body, "f.a 9223372036854775807") fails TooLong { .. }
}
