import ./helpers { limited }

const diamond = "func f\ncall g\ncall h\nret\nfunc g\ncall h\nret\nfunc h\nret"

fn functions_in(order: CallOrder) -> List<Size> {
  order.callees_first.map(each => each.context.function)
}

test "a function that's called twice is reached once, and comes before its callers" {
  order = CallOrder.of(limited(diamond, ""), 0)
  expect functions_in(order) == [2, 1, 0] and order.recursive_calls.is_empty()
  expect order.call_lines == [[], [2], [6, 3]]
}

test "a function is reached again for each name that chains give it" {
  text = "func f\na: call g\nb: call g\ncall g\ncall g\nret\nfunc g\nx: beq r0, r0, x\nret"
  expect functions_in(CallOrder.of(limited(text, "f.a > g.x 1\nf.b > g.x 2"), 0)) == [1, 1, 1, 0]
}
