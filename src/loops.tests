import ./helpers { assembled }

fn loops_in(body: Str) -> List<(Size, List<Size>)> {
  graph = Graph.of(assembled("func f\n{body}").functions[0].code)
  Nest.of(graph).loops.map(found => (found.head, found.members))
}

test "an inner loop comes first, and is one member of the outer" {
  expect loops_in("""
    outer: nop
    inner: nop
      beq r0, r0, outer
      beq r0, r0, inner
      beq r0, r0, outer
      ret
    """)
    == [(1, [2, 3]), (0, [1, 4])]
}

test "a loop that's entered at its test starts there" {
  expect loops_in("jmp test\nbody: nop\ntest: beq r0, r0, body\nret") == [(2, [1])]
}

test "a jump backward isn't a loop unless it closes a cycle" {
  expect loops_in("beq r0, r0, rare\nback: ret\nrare: nop\njmp back") == []
}

test "a way out of a loop isn't in it" {
  expect loops_in("a: beq r0, r0, b\nnop\nret\nb: jmp a") == [(0, [3])]
}

expect loops_in("a: beq r0, r0, a\nret") == [(0, [])]
expect loops_in("ret\nunreachable: jmp unreachable") == []
expect loops_in("beq r0, r0, b\na: nop\nb: beq r0, r0, a\nret") fails SecondEntrance { .. }

test "an instruction can't return if every path from it stays in a loop" {
  code = assembled("func f\nbeq r0, r0, out\nnop\nhalt: jmp halt\nout: ret").functions[0].code
  expect Graph.of(code).can_return(code) == [true, false, false, true]
}
