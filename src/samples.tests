// Random firmware with a random table of costs, both as data for the model and as text for the
// program. It calls nothing in the real program, and has its own copy of the instruction set.
import random
import ./layout { Page, pick, shuffled }
import ./model

pub type Op = plain | branch(Int) | jump(Int) | call(Int) | ret

// The two are drawn apart for a branch, so either way through it may be the dearer.
pub data Price { cycles: Int, cycles_if_taken: Int }

pub data Step {
  mnemonic: Text,
  op: Op,
  price: Price,
  labels: List<Text> = [],
  destination: Text = "",  // The label or the function that it names.
  limit: Int? = none,
  limit_label: Text = "",  // The label that the limit is written for.
  line: Int = 0,
}

pub data Listing { name: Text, steps: List<Step> }

// A label as a limit names it.
pub data Name { function: Int, at: Int, label: Text }

// A limit that begins with one call or more. A Step has only its plain limit.
pub data ChainedLimit { calls: List<Name>, target: Name, repeats: Int }

fn ChainedLimit.places(self) -> List<(Int, Int)> { model.places(@calls + [@target]) }

pub data Sample {
  functions: List<Listing>,
  routine: Int,
  chained: List<ChainedLimit>,  // In the table's order.
  prices: Map<Text, Price>,
  costs_text: Text,
  firmware_text: Text,
  limits_text: Text,
}

// The instructions that only go on to the next, and their operands, as README.md lists them.
const plain_operands: Map<Text, Text> = Map.of_pairs([
  ("nop", ""),
  ("mov", "r1, r2"),
  ("li", "r1, -3"),
  ("inp", "r1, 0x40"),
  ("outp", "r1, 64"),
  ("add", "r1, r2, r3"),
  ("sub", "r1, r2, r3"),
  ("mul", "r1, r2, r3"),
  ("div", "r1, r2, r3"),
  ("andr", "r4, r5, r6"),
  ("orr", "r7, r8, r9"),
  ("xor", "r10, r11, r12"),
  ("shl", "r13, r14, r15"),
  ("shr", "r0, r0, r0"),
  ("addi", "r1, r2, -1"),
  ("ld", "r1, r2, 0x100"),
  ("st", "r1, r2, 0"),
])

const plain_mnemonics = plain_operands.keys()
const branches: List<Text> = ["beq", "bne", "blt", "bge"]
const mnemonics: List<Text> = plain_mnemonics + branches + ["jmp", "call", "ret"]

// Functions and labels share these, and they're easy to mistake for each other or for code.
const names: List<Text> = [
  "a", "A", "a1", "a10", "a_", "_a", "aa", "b", "B", "f", "g", "loop", "loop2", "Loop", "done",
  "top", "func", "func2", "ret", "jmp", "call", "beq", "nop", "div", "r0", "r1", "r15", "r16",
  "x40", "_",
]

// Faults are kept rare, so that many samples have a bound.
pub fn draw(seed: u64, has_chains: Bool = false) -> Sample {
  var rng = random.new(seed)
  prices = draw_prices(edit rng)
  count = if has_chains { 2 + rng.below(3) } else { 1 + rng.below(3) }
  function_names = rng.sample(names, count)
  callers_first = shuffled(edit rng, List.filled_by(count, at => Int(at)))
  var functions = List<Listing>()
  for position, name in function_names {
    rank = callers_first.find(position) else panic("every function is in the order")
    safe_callees = callers_first[rank + 1..]
    var steps = List<Step>()

    // A chain has to go through several good functions to matter, so a faulty one is drawn again.
    for _ in 0..if has_chains { 4 } else { 1 } {
      steps.clear()
      for drawn in draw_ops(edit rng, count, safe_callees) {
        is_extra_call = has_chains and drawn is :plain and not safe_callees.is_empty()
        op = if is_extra_call {
          Op.call(pick(edit rng, safe_callees.first_items(2)))
        } else {
          drawn
        }

        mnemonic = draw_mnemonic(edit rng, op)
        destination = if op is :call(callee) { function_names[callee] } else { "" }
        steps.push(Step { mnemonic, op, price: prices[mnemonic], destination })
      }

      draw_labels(edit rng, edit steps)
      draw_limits(edit rng, edit steps)
      if has_chains and model.has_good_loops(steps) { break }
    }

    functions.push(Listing { name, steps })
  }

  costs_text = write_costs(edit rng, prices)
  firmware_text = write_firmware(edit rng, edit functions)
  chained = if has_chains { draw_chains(edit rng, functions) } else { [] }
  limits_text = write_limits(edit rng, functions, chained)
  Sample {
    functions,
    routine: callers_first[0],
    chained,
    prices,
    costs_text,
    firmware_text,
    limits_text,
  }
}

pub fn Sample.routine_name(self) -> Str { @functions[@routine].name }

pub fn Sample.without_limit(self, function: Int, at: Int) -> Sample {
  var functions = copy @functions, rng = random.new(0)
  edit step = functions[function].steps[at]
  (step.limit, step.limit_label) = (none, "")
  limits_text = write_limits(edit rng, functions, @chained)
  Sample { ..self, functions, limits_text }
}

// The same, but with a plain limit on this label, in place of any that its instruction had.
pub fn Sample.with_limit(self, name: Name) -> Sample {
  var functions = copy @functions, rng = random.new(0)
  edit step = functions[name.function].steps[name.at]
  (step.limit, step.limit_label) = (1, name.label)
  limits_text = write_limits(edit rng, functions, @chained)
  Sample { ..self, functions, limits_text }
}

// The same, but with this limit, in place of any for the same calls and instruction.
pub fn Sample.with_chained(self, limit: ChainedLimit) -> Sample {
  var rng = random.new(0)
  chained = @chained.filter(other => other.places() != limit.places()) + [limit]
  limits_text = write_limits(edit rng, @functions, chained)
  Sample { ..self, chained, limits_text }
}

pub fn Sample.labels(self) -> List<Name> {
  var found = List<Name>()
  for function, listing in @functions { found += names_in(function, listing.steps) }
  found
}

// The same firmware on a processor that's `factor` times as slow.
pub fn Sample.slowed(self, factor: Int) -> Sample {
  var functions = copy @functions, prices = copy @prices, rng = random.new(0)
  for mnemonic, price in @prices {
    prices[mnemonic] = Price {
      cycles: price.cycles * factor,
      cycles_if_taken: price.cycles_if_taken * factor,
    }
  }

  for edit function in functions {
    for edit step in function.steps { step.price = prices[step.mnemonic] }
  }

  costs_text = write_costs(edit rng, prices)
  Sample { ..self, functions, prices, costs_text }
}

// Jumps go anywhere, so the loops nest, overlap and are left in every way. A call to one of
// `safe_callees` can't recurse.
fn draw_ops(edit rng: random.Rng, functions: Int, safe_callees: [Int]) -> List<Op> {
  size = 2 + rng.below(9)
  List.filled_by(size, at => match rng.below(50) {
    _ if at == size - 1 => if rng.below(6) == 0 { Op.jump(rng.below(size)) } else { :ret }
    0 => :call(rng.below(functions))
    1..=8 if not safe_callees.is_empty() => :call(pick(edit rng, safe_callees))
    9..=11 => :jump(rng.below(size))
    12 | 13 => :ret
    14..=24 => :branch(rng.below(size))
    25..=34 => :branch(rng.below(at + 1))
    else => :plain
  })
}

// Labels each instruction that's jumped to and some that aren't.
fn draw_labels(edit rng: random.Rng, edit steps: List<Step>) {
  var unused = shuffled(edit rng, names)
  for at in 0..steps.size {
    is_target = steps.any(step => step.op is :branch(to) | :jump(to) and to == at)
    if not is_target and rng.below(2) == 0 { continue }
    steps[at].labels = unused.split_off(unused.size - pick(edit rng, [1, 1, 1, 1, 1, 2, 2, 3]))
  }

  for at in 0..steps.size {
    if steps[at].op is :branch(to) | :jump(to) {
      steps[at].destination = pick(edit rng, steps[to].labels)
    }
  }
}

// Puts limits on the labels, whether or not a loop starts there. A loop's is usually on its own
// label, and there's seldom one on other code that's reached, since either fault prevents a bound.
fn draw_limits(edit rng: random.Rng, edit steps: List<Step>) {
  loop_labels = model.loop_labels(steps)
  non_heads = model.non_heads(steps)
  for at, edit step in steps {
    if step.labels.is_empty() or rng.below(30) == 0 { continue }
    if non_heads.has(at) and rng.below(20) > 0 { continue }
    step.limit = rng.below(4)
    step.limit_label = if loop_labels.get(at) is some(label) and rng.below(5) > 0 {
      label
    } else {
      pick(edit rng, step.labels)
    }
  }
}

// Chains start anywhere, so they overlap, and the routine may not go through them. As with plain
// limits, they seldom end on a label that would prevent a bound.
fn draw_chains(edit rng: random.Rng, functions: [Listing]) -> List<ChainedLimit> {
  var chained = List<ChainedLimit>()
  for _ in 0..rng.below(30) {
    var calls = List<Name>(), function = Int(rng.below(functions.size))
    for _ in 0..1 + rng.below(4) {
      steps = functions[function].steps
      call = rng.choice(names_in(function, steps).filter(name => steps[name.at].op is :call(_)))
        else break
      calls.push(call)
      if steps[call.at].op is :call(callee) { function = callee }
    }

    loop_labels = model.loop_labels(functions[function].steps)
    is_careless = rng.below(20) == 0
    targets = names_in(function, functions[function].steps)
      .filter(name => is_careless or loop_labels.get(name.at) == name.label)
    target = rng.choice(targets) else continue
    is_second = chained.any(other => other.places() == model.places(calls + [target]))
    if calls.is_empty() or is_second { continue }
    chained.push(ChainedLimit { calls, target, repeats: rng.below(5) })
  }

  chained
}

fn names_in(function: Int, steps: [Step]) -> List<Name> {
  var found = List<Name>()
  for at, step in steps {
    for label in step.labels { found.push(Name { function, at, label }) }
  }

  found
}

// Small costs make routes tie, and large ones tell every instruction from every other.
fn draw_prices(edit rng: random.Rng) -> Map<Text, Price> {
  most = pick(edit rng, [2, 20, 5000, 1 << 40])
  var prices = Map<Text, Price>()
  for mnemonic in shuffled(edit rng, mnemonics) {
    cycles = rng.between(1, most)
    cycles_if_taken = if branches.has(mnemonic) { rng.between(1, most) } else { cycles }
    prices[mnemonic] = Price { cycles, cycles_if_taken }
  }

  prices
}

fn draw_mnemonic(edit rng: random.Rng, op: Op) -> Text {
  match op {
    :plain => pick(edit rng, plain_mnemonics)
    :branch(_) => pick(edit rng, branches)
    :jump(_) => "jmp"
    :call(_) => "call"
    :ret => "ret"
  }
}

fn write_costs(edit rng: random.Rng, prices: Map<Text, Price>) -> Text {
  var page = Page.new(rng.next())
  for mnemonic, price in prices {
    var entry = "{mnemonic}{page.gap()}{price.cycles}"
    if branches.has(mnemonic) { entry += "{page.gap()}{price.cycles_if_taken}" }
    _ = page.add(entry)
  }

  page.finish()
}

// Also notes the line that each instruction lands on.
fn write_firmware(edit rng: random.Rng, edit functions: List<Listing>) -> Text {
  var page = Page.new(rng.next())
  for edit function in functions {
    _ = page.add("func{page.gap()}{function.name}")
    for edit step in function.steps {
      var entry = ""
      for label in step.labels {
        entry += "{label}:{page.padding()}"
        if rng.below(2) == 0 { _ = page.add(replace(edit entry, "")) }
      }

      operands = operands_of(step).replace(", ", "{page.padding()},{page.padding()}")
      step.line = page.add("{entry}{step.mnemonic}{page.gap()}{operands}")
    }
  }

  page.finish()
}

fn operands_of(step: Step) -> Text {
  match step.op {
    :plain => plain_operands[step.mnemonic]
    :branch(_) => "r0, r1, {step.destination}"
    :jump(_) | :call(_) | :ret => step.destination
  }
}

fn write_limits(edit rng: random.Rng, functions: [Listing], chained: [ChainedLimit]) -> Text {
  var page = Page.new(rng.next()), entries = List<Text>()
  for function in functions {
    for step in function.steps {
      limit = step.limit else continue
      entries.push("{function.name}.{step.limit_label}{page.gap()}{limit}")
    }
  }

  entries = shuffled(edit rng, entries)
  var at = 0
  for limit in chained {
    written =
      (limit.calls + [limit.target]).map(name => "{functions[name.function].name}.{name.label}")
    at += rng.below(entries.size - at + 1)
    entries.insert(at, "{written.join("{page.gap()}>{page.gap()}")}{page.gap()}{limit.repeats}")
    at += 1
  }

  for entry in entries { _ = page.add(entry) }
  page.finish()
}
