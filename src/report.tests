import ./helpers { printed }
import ./model
import ./printed_route { number, words_in }
import ./samples { Sample }

// Reads the numbers back from the text, as a person who checks the report would.
fn check_printed_sums(sample: Sample, deadline: Count) {
  text = printed(sample, deadline)
  if not model.has_bound(sample, sample.routine) {
    expect text.starts_with("FAIL: {sample.routine_name()} has no bound\n  line ")
    return
  }

  bound = model.longest(sample, sample.routine)
  [top, middle, bottom] = text.split_text("\n\n") else panic("a report has three sections")
  expect top.starts_with(if bound <= deadline { "PASS" } else { "FAIL" })
  expect top.lines()[1..].map(line => number(line.words().list()[1]))
    == [bound, deadline, deadline - bound]

  for position, part in middle.split_text("\n  One ")[1..] {
    lines = part.lines().map(line => words_in(line))
    total = number(lines[0][3])
    expect lines[1..].sum(words => number(words[0])) == total
    if position == 0 { expect total == bound }
  }

  rows = bottom.lines()[2..].map(line => words_in(line)[1..].map(word => number(word)))
  parts = rows[..rows.size - 1]
  expect parts.all(row => row[0] * row[1] == row[2])
  expect parts.sum(row => row[2]) == bound and rows[rows.size - 1] == [bound]
}

test "the printed numbers add up" (seed: u64, deadline: Count) {
  check_printed_sums(samples.draw(seed, has_chains: each(false, true)), deadline)
}

test "the printed numbers add up on fixed samples" {
  set_time_limit(120s)
  for seed in 0..3000 { check_printed_sums(samples.draw(u64(seed)), 100) }
}

// Each time is the nearest tenth of a microsecond on the safe side of its cycles.
test "the printed times never favor the routine" (bound: Count, deadline: Count, rate: Hertz) {
  rows = summary(bound, deadline, rate).lines()
  expect rows.size == 3 and rows.all(row => row.size == rows[0].size and row.ends_with("  us"))
  for at, cycles in [bound, deadline, deadline - bound] {
    [_, shown_cycles, "cycles", time, "us"] = words_in(rows[at]) else panic("a row has five words")
    expect number(shown_cycles) == cycles and time.cut('.').1?.size == 1
    tenths = i128.parse(time.replace(",", "").replace(".", ""))
    excess = tenths * rate - i128(cycles) * 10_000_000
    expect if at == 0 { 0 <= excess < rate } else { -rate < excess <= 0 }
  }
}

// Slows each sample until its bound is just over 2^63, and then until it's just under.
test "a bound near 2^63 is exact or is refused, and is never wrapped" {
  set_time_limit(120s)
  var exact = 0
  for seed in 0..2000 {
    sample = samples.draw(u64(seed))
    if not model.has_bound(sample, sample.routine) { continue }
    bound = model.longest(sample, sample.routine)

    // Each cost has to stay below 2^63 too, or the table would be refused.
    if sample.prices.any((_, price) => max(price.cycles, price.cycles_if_taken) >= bound) {
      continue
    }

    factor = Int.max_value() / bound
    expect printed(sample.slowed(factor + 1)).ends_with("takes 2^63 cycles or more\n")

    // Even so, a path that a limit rules out may be too long, which NOTES.md allows.
    slow = sample.slowed(factor)
    text = printed(slow)
    if text.ends_with("takes 2^63 cycles or more\n") { continue }
    printed_route.check(slow, text, bound * factor)
    exact += 1
  }

  expect exact > 500
}
