fn mistake_in(text: Str) -> Text {
  _ = parse(text) catch e { return "{e.line}: {e.message}" }
  "accepted"
}

test "a branch has two costs, and anything else has one" {
  costs = parse("\u{feff}; From the data sheet\r\n\r\n  mul\t4 ; slow\r\nbeq 1 3")
  expect costs.get(:mul) == Cost { cycles: 4, cycles_if_taken: 4 }
  expect costs.get(:beq) == Cost { cycles: 1, cycles_if_taken: 3 }
  expect costs.get(:add) is none
}

expect mistake_in("nop 1\n\nfly 2") == "3: there's no instruction 'fly'"
expect mistake_in("nop 1\nnop 2") == "2: nop already has a cost"
expect mistake_in("beq 1") == "1: expected 'beq CYCLES CYCLES_IF_TAKEN'"
expect mistake_in("jmp 1 3") == "1: expected 'jmp CYCLES'"
expect mistake_in("nop") == "1: expected 'nop CYCLES'"
expect mistake_in("nop 0") == "1: an instruction takes at least 1 cycle"
expect mistake_in("nop -1") == "1: expected a whole number below 2^63, but found '-1'"
expect mistake_in("nop 9223372036854775807") == "accepted"

expect mistake_in("nop 9223372036854775808")
  == "1: expected a whole number below 2^63, but found '9223372036854775808'"
