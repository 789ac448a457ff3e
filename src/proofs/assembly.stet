part of assembly

proof fn last_is_replaced(
  before: Firmware,
  after: Firmware,
  listed: [Listing],
  current: Listing,
  costs: [(Int, [u8])],
) {
  spec last = listed.size - 1

  require last >= 0, meaning.has_functions(before, listed, costs), current.name == listed[last].name
  require identical(after.by_name, before.by_name), after.functions.size == listed.size
  require every at in 0..last { identical(after.functions[at], before.functions[at]) }
  require meaning.is_function(after.functions[last], current, costs)

  claim meaning.has_functions(after, listed[..last] + [current], costs)
}

spec fn without_target(instruction: Instruction) -> Instruction {
  flow: Flow = match instruction.flow {
    :jump(_) => :jump(0)
    :branch(_) => :branch(0)
    :call(_) => :call(0)
    :next | :ret => instruction.flow
  }

  Instruction { ..instruction, flow }
}

spec fn differs_only_in_targets(a: Function, b: Function) -> Bool {
  a.name == b.name
    and identical(a.labels, b.labels)
    and a.code.size == b.code.size
    and every at in 0..a.code.size { without_target(a.code[at]) == without_target(b.code[at]) }
}

proof fn linking_keeps_meaning(
  before: Function,
  after: Function,
  listing: Listing,
  costs: [(Int, [u8])],
) {
  require differs_only_in_targets(after, before), meaning.is_function(before, listing, costs)
  claim meaning.is_function(after, listing, costs)
}
