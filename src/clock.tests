import random

test "a rate is read exactly" {
  (text, hertz) = each(
    ("8MHz", 8_000_000),
    ("32.768kHz", 32_768),
    ("7372800Hz", 7_372_800),
    ("7.3728MHz", 7_372_800),
    ("0.000001MHz", 1),
    ("1.000000000Hz", 1),
    ("{"0".repeat(6000)}8kHz", 8000),
    ("9223372036854775807Hz", Int.max_value()),
    ("9223372036854.775807MHz", Int.max_value()),
  )
  expect parse_rate(text) == hertz
}

test "a rate in any other form is a mistake" {
  text = each(
    "",
    "8",
    "Hz",
    "MHz",
    "8 MHz",
    " 8MHz",
    "8MHz ",
    "8mhz",
    "8mHz",
    "8KHz",
    "8GHz",
    "8M",
    "8kMHz",
    "8HzHz",
    "8us",
    "+8MHz",
    "-8MHz",
    ".5MHz",
    "8.MHz",
    "8.+5MHz",
    "8.0.0MHz",
    "8.0000000000MHz",
    "8,000Hz",
    "8_000Hz",
    "8e6Hz",
    "0x8Hz",
    "８MHz",
  )
  expect parse_rate(text) fails :bad_rate
}

test "a rate has to be whole hertz, from 1 to below 2^63" {
  expect parse_rate(each("0Hz", "0.000MHz")) fails :zero_rate
  expect parse_rate(each("0.5Hz", "7.3728kHz", "8.000000001MHz")) fails :fractional_rate
  expect parse_rate(
    each("9223372036854775808Hz", "9223372036854.775808MHz", "{"9".repeat(50)}kHz")
  ) fails :huge_rate
}

test "a time is the whole cycles that fit in it" {
  (text, rate, cycles) = each(
    ("250us", 8_000_000, 2000),
    ("0.25ms", 8_000_000, 2000),
    ("1s", 32_768, 32_768),
    ("300us", 32_768, 9),
    ("249.999999999us", 8_000_000, 1999),
    ("0.000000001us", 8_000_000, 0),
    ("0s", 1, 0),
    ("0.000000001us", Int.max_value(), 9223),
    ("1s", Int.max_value(), Int.max_value()),
    ("9223372036854775807999999.999999999us", 1, Int.max_value()),
  )
  expect parse_deadline(text, rate) == cycles
  expect parse_deadline(text, none) fails :no_rate
}

test "a bare number is cycles, with a clock or without" {
  rate: Hertz? = each(none, some(8_000_000))
  (text, cycles) =
    each(("2000", 2000), ("+5", 5), ("-0", 0), ("007", 7), ("{Int.max_value()}", Int.max_value()))
  expect parse_deadline(text, rate) == cycles
  expect parse_deadline("-1", rate) fails :negative_deadline
  expect parse_deadline("9223372036854775808", rate) fails :huge_deadline
}

test "a deadline in any other form is a mistake" {
  for text in "|s|us|2.5|250 us| 1s|1s |1S|1MS|1µs|1ns|1m|1sec|1ss|1ums|1s1ms|1Hz|+1s|-1s|-0us|.5s|1.s|1.-5s|1.0.0s|0.0000000001s|1,000us|1_000us|1e3us".split(
    '|'
  ) {
    expect parse_deadline(text, 1) fails :bad_cycles_or_time
    expect parse_deadline(text, none) fails :bad_cycles
  }
}

test "a time has to be below 2^63 cycles" {
  (text, rate) = each(
    ("9223372036854775808s", 1),
    ("9223372036854775808000000us", 1),
    ("1000000.000000001us", Int.max_value()),
    ("2000000000000s", 8_000_000),
    ("{"9".repeat(6000)}ms", 1),
  )
  expect parse_deadline(text, rate) fails :huge_deadline
}

// Writes a number with its point moved left by some places.
fn shifted(number: Int, places: Int, unit: Str) -> Text {
  digits = number.zero_pad(places + 1)
  if places == 0 { return digits + unit }
  "{digits[..digits.size - places]}.{digits[digits.size - places..]}{unit}"
}

// It's as likely to be short as to be long.
fn draw_number(edit rng: random.Rng) -> Int { Int(rng.next() >> rng.between(1, 63)) }

test "a time and a rate give the same cycles in every unit" (seed: u64) {
  var rng = random.new(seed)
  (nanoseconds, hertz) = (draw_number(edit rng), max(draw_number(edit rng), 1))
  cycles = nanoseconds.mul_div(hertz, 1_000_000_000, :floor)
  for (rate_places, rate_unit) in [(0, "Hz"), (3, "kHz"), (6, "MHz")] {
    rate = parse_rate(shifted(hertz, rate_places, rate_unit))
    expect rate == hertz
    for (places, unit) in [(3, "us"), (6, "ms"), (9, "s")] {
      time = shifted(nanoseconds, places, unit)
      if cycles is some(expected) {
        expect parse_deadline(time, rate) == expected
      } else {
        expect parse_deadline(time, rate) fails :huge_deadline
      }
    }
  }
}

test "microseconds have one decimal place, and commas" {
  (cycles, rate, below, above) = each(
    (0, 1, "0.0", "0.0"),
    (1924, 8_000_000, "240.5", "240.5"),
    (1, 32_768, "30.5", "30.6"),
    (-100, 32_768, "-3,051.8", "-3,051.7"),
    (1, Int.max_value(), "0.0", "0.1"),
    (-1, Int.max_value(), "-0.1", "0.0"),
    (99_999, 100_000_000, "999.9", "1,000.0"),
  )
  expect microseconds(cycles, rate, :floor) == below
  expect microseconds(cycles, rate, :ceiling) == above
}

expect microseconds(Int.max_value(), 1, :ceiling) == "9,223,372,036,854,775,807,000,000.0"
expect microseconds(-Int.max_value(), 1, :floor) == "-9,223,372,036,854,775,807,000,000.0"
