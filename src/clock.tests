test "a rate is read exactly" {
  (text, hertz) = each(
    ("8MHz", 8_000_000),
    ("32.768kHz", 32_768),
    ("7372800Hz", 7_372_800),
    ("7.3728MHz", 7_372_800),
    ("0.000001MHz", 1),
    ("1.000000000Hz", 1),
    ("{"0".repeat(6000)}8kHz", 8000),
    ("9223372036854775807Hz", Int.max_value()),
    ("9223372036854.775807MHz", Int.max_value()),
  )
  expect parse_rate(text) == hertz
}

test "a rate in any other form is a mistake" {
  text = each(
    "",
    "8",
    "Hz",
    "MHz",
    "8 MHz",
    " 8MHz",
    "8MHz ",
    "8mhz",
    "8mHz",
    "8KHz",
    "8GHz",
    "8M",
    "8kMHz",
    "8HzHz",
    "8us",
    "+8MHz",
    "-8MHz",
    ".5MHz",
    "8.MHz",
    "8.+5MHz",
    "8.0.0MHz",
    "8.0000000000MHz",
    "8,000Hz",
    "8_000Hz",
    "8e6Hz",
    "0x8Hz",
    "８MHz",
  )
  expect parse_rate(text) fails :bad_rate
}

test "a rate has to be whole hertz, from 1 to below 2^63" {
  expect parse_rate(each("0Hz", "0.000MHz")) fails :zero_rate
  expect parse_rate(each("0.5Hz", "7.3728kHz", "8.000000001MHz")) fails :fractional_rate
  expect parse_rate(
    each("9223372036854775808Hz", "9223372036854.775808MHz", "{"9".repeat(50)}kHz")
  ) fails :huge_rate
}

test "microseconds have one decimal place, and commas" {
  (cycles, rate, below, above) = each(
    (0, 1, "0.0", "0.0"),
    (1924, 8_000_000, "240.5", "240.5"),
    (1, 32_768, "30.5", "30.6"),
    (-100, 32_768, "-3,051.8", "-3,051.7"),
    (1, Int.max_value(), "0.0", "0.1"),
    (-1, Int.max_value(), "-0.1", "0.0"),
    (99_999, 100_000_000, "999.9", "1,000.0"),
  )
  expect microseconds(cycles, rate, :floor) == below
  expect microseconds(cycles, rate, :ceiling) == above
}

expect microseconds(Int.max_value(), 1, :ceiling) == "9,223,372,036,854,775,807,000,000.0"
expect microseconds(-Int.max_value(), 1, :floor) == "-9,223,372,036,854,775,807,000,000.0"
