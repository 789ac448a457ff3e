import ./helpers { assembled, loaded }
import ./limit_table { Place }
import ./samples { Op }

fn mistake_in(text: Str) -> Text {
  _ = assembled(text) catch e { return "{e.line}: {e.message}" }
  "accepted"
}

fn mistake_in_instruction(text: Str) -> Text { mistake_in("func f\n{text}\nret") }

test "labels belong to their function, and a call can come before its function" {
  firmware = assembled("""
    func main  ; comment: with a colon
    top:
    again: beq r1,r2 , done
      call helper
      jmp top
    done: ret

    func\thelper
      nop
    done: jmp done
    """)
  [first, second] = firmware.functions else panic("expected two functions")
  expect first.code.map(each => each.flow) == [:branch(3), :call(1), :jump(0), :ret]
  expect first.code.map(each => each.line) == [3, 4, 5, 6]
  expect first.code.map(each => each.label) == ["again", "", "", "done"]
  expect second.code.map(each => each.flow) == [:next, :jump(1)]
}

fn op_of(flow: Flow) -> Op {
  match flow {
    :next => :plain
    :branch(to) => :branch(to)
    :jump(to) => :jump(to)
    :call(callee) => :call(callee)
    :ret => :ret
  }
}

// This looks at every instruction, even one that can't be reached or isn't on the costliest route.
fn check_reading(seed: u64) {
  sample = samples.draw(seed)
  read = loaded(sample)
  expect read.functions.size == sample.functions.size
  for position, listing in sample.functions {
    function = read.functions[position]
    expect function.name == listing.name and read.by_name.get(listing.name) == position
    expect function.code.size == listing.steps.size
    for at, step in listing.steps {
      instruction = function.code[at]
      expect instruction.line == step.line and op_of(instruction.flow) == step.op
      expect instruction.cost.cycles == step.price.cycles
      expect instruction.cost.cycles_if_taken == step.price.cycles_if_taken
      limit = read.limits.get([], Place { function: position, at })
      expect limit?.repeats == step.limit
      expect (limit?.label else "") == step.limit_label
      expect instruction.destination == step.destination
      expect instruction.label == (step.labels.last() else "")
      expect instruction.has_several_labels == (step.labels.size > 1)
    }
  }
}

test "the three files are read as they were meant, however they're laid out" (seed: u64) {
  check_reading(seed)
}

test "the three files are read as they were meant, on fixed samples" {
  set_time_limit(120s)
  for seed in 0..3000 { check_reading(u64(seed)) }
}

test "a branch's two edges have their own costs" {
  code = assembled("func f\na: beq r0, r0, a\nret").functions[0].code
  expect firmware.edge_from(code, 0, false) is some(edge) and (edge.to, edge.cycles) == (1, 1)
  expect firmware.edge_from(code, 0, true) is some(edge) and (edge.to, edge.cycles) == (0, 3)
  expect firmware.edge_from(code, 1, each(false, true)) is none
}

test "operands are checked" {
  for good in ["li r15, -32768", "li r0, 65535", "li r9, 0xFFff", "ld r1, r2, 0", "func: nop"] {
    expect mistake_in_instruction(good) == "accepted"
  }

  for bad in [
    "r16, 0", "r01, 0", "r1", "r1,", "r1, 65536", "r1, -32769", "r1, 0x10000", "r1, 1, 2",
  ] {
    expect mistake_in_instruction("li {bad}") == "2: expected 'li rD, NUMBER'"
  }

  expect mistake_in_instruction("add r1, r2, 3") == "2: expected 'add rD, rA, rB'"
  expect mistake_in_instruction("nop ret") == "2: expected 'nop'"
  expect mistake_in_instruction("jmp 12") == "2: expected 'jmp LABEL'"
}

expect mistake_in_instruction("fly") == "2: there's no instruction 'fly'"
expect mistake_in_instruction("mov r1, r2") == "2: no cost is given for mov"
expect mistake_in_instruction("jmp away") == "2: f has no label 'away'"
expect mistake_in_instruction("call g") == "2: there's no function 'g'"
expect mistake_in_instruction("a: a: nop") == "2: f already has a label 'a'"
expect mistake_in_instruction("a b: nop") == "2: 'a b' isn't a valid name"
expect mistake_in("nop") == "1: expected 'func NAME' before any code"
expect mistake_in("func") == "1: '' isn't a valid name"
expect mistake_in("func f\nret\nfunc f\nret") == "3: there's already a function 'f'"
expect mistake_in("func f\nfunc g\nret") == "1: f has no instructions"
expect mistake_in("func f\nnop\nfunc g\nret") == "2: f has to end with ret or jmp"
expect mistake_in("func f\nret\nend:") == "3: no instruction follows the label 'end'"
expect mistake_in("func f\nret\n\nend:\nfunc g\nret") == "4: no instruction follows the label 'end'"
expect mistake_in("func f\njmp a\nfunc g\na: ret") == "2: f has no label 'a'"
