// The real size of a cell, and how lengths and volumes are shown.

// From a nanometer to a kilometer.
pub type Millimeters = F64 where 1e-6 <= it <= 1e6, "has to be from 0.000001 to 1000000"

// `across` is a cell's size within a slice, and `down` is the distance from one slice to the next.
// If they aren't known, both are 1 and lengths are in cells.
pub data Scale { across: Millimeters = 1, down: Millimeters = 1, is_known: Bool = false }

pub fn Scale.unit(self) -> Str {
  if @is_known { "mm" } else { "cells" }
}

pub fn Scale.length_text(self, length: F64) -> Text { "{number_text(length)} {@unit_of(length)}" }

// This is for a length that was given, which keeps all its digits.
pub fn Scale.exact_length_text(self, length: F64) -> Text {
  "{length.without_exponent()} {@unit_of(length)}"
}

fn Scale.unit_of(self, length: F64) -> Str {
  if length == 1 and not @is_known { "cell" } else { @unit() }
}

pub fn Scale.volume_text(self, cells: Int) -> Text {
  if not @is_known {
    return cells.with_commas() + if cells == 1 { " cell" } else { " cells" }
  }

  "{number_text(F64(cells) * @across * @across * @down).with_commas()} mm³"
}

// Rounds to six significant digits, but keeps all of a whole part.
pub fn number_text(value: F64) -> Text {
  if value == 0 { return "0" }
  places = shown_places(value)
  text = value.to_fixed(places)
  if places == 0 { text } else { text.without_trailing_zeros() }
}

fn shown_places(value: F64) -> Int { (5 - value.abs().log10().floor()).to_int_clamped(0, 100) }

// Drops the digits that `number_text` would round, so that a thickness never shows too much rock.
// The allowance is for floating-point error, which makes 3 * 0.7 a little less than 2.1.
pub fn rounded_down(thickness: F64) -> F64 {
  if thickness == 0 { return 0 }
  unit = F64(10).powi(shown_places(thickness))
  (thickness * unit * (1 + 1e-15)).floor() / unit
}

expect [0.0, 0.1234567, 3 * 0.7, 0.9999999, 1234567.8].map(rounded_down)
  == [0, 0.123456, 2.1, 0.999999, 1234567]

expect Scale {}.volume_text(1234) == "1,234 cells"
expect Scale { across: 1.5, down: 1, is_known: true }.volume_text(1001) == "2,252.25 mm³"
expect Scale { across: 0.1, down: 0.3, is_known: true }.volume_text(7) == "0.021 mm³"
expect [0.0, 100.0, 0.1 * 3, 1234567.8].map(number_text) == ["0", "100", "0.3", "1234568"]
