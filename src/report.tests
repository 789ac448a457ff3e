import ./helpers { loaded }
import ./model
import ./printed_route { number }
import ./samples { Sample }

// Reads the numbers back from the text, as a person who checks the report would.
fn check_printed_sums(seed: u64, deadline: Count) {
  sample = samples.draw(seed)
  firmware = loaded(sample)
  text =
    render(firmware, sample.routine, deadline, verdict.judge(firmware, sample.routine, deadline))
  if not model.has_bound(sample, sample.routine) {
    expect text.starts_with("FAIL: {sample.functions[sample.routine].name} has no bound\n  line ")
    return
  }

  bound = model.longest(sample, sample.routine)
  [top, middle, bottom] = text.split_text("\n\n") else panic("a report has three sections")
  expect top.starts_with(if bound <= deadline { "PASS" } else { "FAIL" })
  expect top.lines()[1..].map(line => number(line.words().list()[1]))
    == [bound, deadline, deadline - bound]

  for position, part in middle.split_text("\n  One ")[1..] {
    lines = part.lines().map(line => line.words().list())
    total = number(lines[0][3])
    expect lines[1..].sum(words => number(words[0])) == total
    if position == 0 { expect total == bound }
  }

  rows = bottom.lines()[2..].map(line => line.words().list()[1..].map(word => number(word)))
  parts = rows[..rows.size - 1]
  expect parts.all(row => row[0] * row[1] == row[2])
  expect parts.sum(row => row[2]) == bound and rows[rows.size - 1] == [bound]
}

test "the printed numbers add up" (seed: u64, deadline: Count) {
  check_printed_sums(seed, deadline)
}

test "the same on fixed samples" {
  set_time_limit(120s)
  for seed in 0..3000 { check_printed_sums(u64(seed), 100) }
}

fn printed(sample: Sample) -> Text {
  firmware = loaded(sample)
  render(firmware, sample.routine, 0, verdict.judge(firmware, sample.routine, 0))
}

fn check_printed_route(seed: u64) {
  sample = samples.draw(seed)
  if not model.has_bound(sample, sample.routine) { return }
  printed_route.check(sample, printed(sample), model.longest(sample, sample.routine))
}

test "the printed route is a real path within the limits, and costs the bound" (seed: u64) {
  check_printed_route(seed)
}

test "the printed route, on fixed samples" {
  set_time_limit(120s)
  for seed in 0..5000 { check_printed_route(u64(seed)) }
}

// Slows each sample until its bound is just over 2^63, and then until it's just under.
test "a bound near 2^63 is exact or is refused, and is never wrapped" {
  set_time_limit(120s)
  var exact = 0
  for seed in 0..2000 {
    sample = samples.draw(u64(seed))
    if not model.has_bound(sample, sample.routine) { continue }
    bound = model.longest(sample, sample.routine)

    // Each cost has to stay below 2^63 too, or the table would be refused.
    if sample.prices.any((_, price) => max(price.cycles, price.cycles_if_taken) >= bound) {
      continue
    }

    factor = Int.max_value() / bound
    expect printed(sample.slowed(factor + 1)).ends_with("takes 2^63 cycles or more\n")

    // Even so, a path that a limit rules out may be too long, which NOTES.md allows.
    slow = sample.slowed(factor)
    text = printed(slow)
    if text.ends_with("takes 2^63 cycles or more\n") { continue }
    printed_route.check(slow, text, bound * factor)
    exact += 1
  }

  expect exact > 500
}
