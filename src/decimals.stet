// Numbers as they were written. Floating point makes 2.66 - 2.65 more than 2.65 - 2.64.
import big { Integer }

// Returns the numbers in a unit that makes them all whole. That's exact to 15 significant digits.
pub fn in_one_unit(numbers: [F64]) -> List<Integer> {
  written = numbers.map(number => number.decimal_digits() else panic("a number is finite"))
  unit = written.map(((_, exponent)) => exponent).min() else return []
  written.map(((digits, exponent)) => Integer.from_int(10).pow(exponent - unit).mul_int(digits))
}

expect in_one_unit([2.65, -0.1, 0, 3e3]) == [265, -10, 0, 300_000].map(n => Integer.from_int(n))
