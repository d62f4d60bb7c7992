// Numbers as they were written. Floating point makes 2.66 - 2.65 more than 2.65 - 2.64.
import big { Integer }

// Returns the numbers in a unit that makes them all whole. That's exact to 15 significant digits.
pub fn in_one_unit(numbers: [F64]) -> List<Integer> {
  written = numbers.map(number => number.decimal_digits() else panic("a number is finite"))
  unit = written.map(((_, exponent)) => exponent).min() else return []
  written.map(((digits, exponent)) => Integer.from_int(10).pow(exponent - unit).mul_int(digits))
}

expect in_one_unit([2.65, -0.1, 0, 3e3]) == [265, -10, 0, 300_000].map(n => Integer.from_int(n))

// Whether only rounding parts two readings, as it does 8 and 9 if all are whole numbers.
pub fn are_consecutive(low: F64, high: F64, all: [F64]) -> Bool {
  for places in 0..=15 {
    if (high - low) * F64(10).powi(places) > 1.5 { return false }
    if all.all(reading => reading.round_to(places) == reading) { return true }
  }

  false
}

pub fn differ_only_by_rounding(readings: [F64]) -> Bool {
  (some(low), some(high)) = (readings.min(), readings.max()) else return true
  are_consecutive(low, high, readings)
}

// Returns a number above `low` and at most `high` that's near their middle, and is easy to type.
pub fn round_number_between(low: F64, high: F64) -> F64 {
  middle = (low + high) / 2
  for places in 0..=15 {
    rounded = middle.round_to(places)
    if rounded > low and (rounded - middle).abs() <= (high - low) / 4 { return rounded }
  }

  if middle > low { middle } else { high }
}
