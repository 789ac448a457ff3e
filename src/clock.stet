// Rates and times, as they're written on the command line, and the cycles that they stand for.
//
// The arithmetic is exact, and is rounded just once, so the unit can't change an answer. A time
// that's below 2^63 cycles may be far above 2^63 microseconds, so it's done in big integers.
import big { Integer, Nat }
import ./meaning
import ./source { Count }

pub type Hertz = Int where it >= 1

pub table Problem    | message: Str {
  bad_rate           | "--clock has to be a rate, such as 8MHz, 32.768kHz or 7372800Hz"
  zero_rate          | "--clock can't be zero"
  fractional_rate    | "--clock has to be a whole number of hertz"
  huge_rate          | "--clock has to be below 2^63 hertz"
  no_rate            | "--deadline is a time, so --clock is needed"
  bad_cycles         | "--deadline has to be an integer"
  bad_cycles_or_time | "--deadline has to be an integer, or a time such as 250us, 0.25ms or 1s"
  negative_deadline  | "--deadline must be at least 0"
  huge_deadline      | "--deadline is out of range"
}

const billion = 1_000_000_000

pub fn parse_rate(text: Str) -> Hertz {
  claim succeeds == (meaning.hertz(text) is some(hertz) and 1 <= hertz <= Int.max_value())
  claim if succeeds { meaning.hertz(text) == result }

  nanohertz = measure(text, "Hz", 1)
    else measure(text, "kHz", 1000)
    else measure(text, "MHz", 1_000_000)
    else fail Problem.bad_rate
  division = nanohertz.div_rem_floor(Integer.from_int(billion)) else never
  if not division.remainder.is_zero() { fail Problem.fractional_rate }
  hertz = division.quotient.to_int() else fail Problem.huge_rate
  Hertz.of(hertz) else fail Problem.zero_rate
}

// A time is rounded down, since a routine that takes the next whole cycle would miss it.
pub fn parse_deadline(text: Str, rate: Hertz?) -> Count {
  claim succeeds
    == (meaning.deadline(text, rate) is some(cycles) and 0 <= cycles <= Int.max_value())
  claim if succeeds { meaning.deadline(text, rate) == result }

  // Cycles meet the deadline exactly when they take no longer than the time that was written.
  claim if succeeds and meaning.femtoseconds(text) is some(time) {
    rate is some(hertz) and every cycles: Count {
      (cycles <= result) == (cycles * 1_000_000_000_000_000 <= time * hertz)
    }
  }

  femtoseconds = measure(text, "us", 1)
    else measure(text, "ms", 1000)
    else measure(text, "s", 1_000_000)
    else return parse_cycles(text, rate)
  hertz = rate else fail Problem.no_rate
  division =
    femtoseconds.mul_int(hertz).div_rem_floor(Integer.from_int(1_000_000 * billion)) else never
  division.quotient.to_int() else fail Problem.huge_deadline
}

fn parse_cycles(text: Str, rate: Hertz?) -> Count {
  cycles = text.parse_int() catch e {
    fail match e {
      :malformed => if rate is none { Problem.bad_cycles } else { Problem.bad_cycles_or_time }
      :too_large => Problem.huge_deadline
    }
  }

  Count.of(cycles) else fail Problem.negative_deadline
}

// If the text is a number and then this unit, returns the number's billionths times `scale`.
fn measure(text: Str, unit: Str, scale: Int) -> Integer? {
  claim if text.ends_with(unit)
      and meaning.billionths(text.bytes[..text.size - unit.size]) is some(number) {
    result is some(scaled) and scaled.value() == number * scale
  } else {
    result is none
  }

  (whole, fraction) = (try text.strip_suffix(unit)).cut('.')
  units = (try Nat.parse_decimal(whole, max_digits: whole.size)).to_integer()
  billionths = if fraction is some(digits) { try parse_fraction(digits) } else { 0 }
  units.mul_int(billion).add_int(billionths).mul_int(scale)
}

// Returns the billionths that the digits after a point stand for.
fn parse_fraction(digits: Str) -> Int? {
  if digits.size > 9 { return none }
  (try digits.parse_digits(10)) * 10.pow(9 - digits.size)
}

// The time that some cycles take, to one decimal place, as in "-1,234.5".
pub fn microseconds(cycles: Int, rate: Hertz, rounding: Round) -> Text {
  tenths = (i128(cycles) * 10_000_000).div_round(rate, rounding) else never
  sign = if tenths < 0 { "-" } else { "" }
  "{sign}{tenths.abs() / 10}.{tenths.abs() % 10}".with_commas()
}

// Neither a time's unit nor a rate's changes the cycles, or whether they're refused.
pub proof fn units_agree(time: [u8], same_time: [u8], rate: [u8], same_rate: [u8]) {
  require meaning.femtoseconds(time) is not none
  require meaning.femtoseconds(time) == meaning.femtoseconds(same_time)
  require meaning.nanohertz(rate) == meaning.nanohertz(same_rate)

  claim meaning.hertz(rate) == meaning.hertz(same_rate)
  claim meaning.deadline(time, meaning.hertz(rate))
    == meaning.deadline(same_time, meaning.hertz(same_rate))
}
