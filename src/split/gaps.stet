// Three rules that part readings at an empty gap, where a histogram may show no valley. Each takes
// the readings sorted, and returns the density in the middle of the gap.
import ../decimals { are_consecutive, round_number_between }
import ./spread { range_of }

// This many readings that lie apart from the rest are a group, as they could be a fragment of the
// size that's kept by default.
const smallest_group = 8

// A small block has too few readings to make peaks. Its split is still clear if an empty gap covers
// over half of their range, with at least a hundredth of them on each side.
pub fn over_half_the_range(sorted: [F64]) -> F64? {
  fewest = sorted.size.ceil_div(100)
  range = range_of(sorted)
  for i in fewest..=sorted.size - fewest {
    // The rough test is quick, and leaves at most a few gaps for the exact one.
    (low, high) = (sorted[i - 1], sorted[i])
    if (high - low) * 4 > range and is_wider(low, high, sorted, times: 2) {
      return round_number_between(low, high)
    }
  }

  none
}

// Readings with no noise may have just two values. Those fill neighboring bins, with no valley.
pub fn between_two_values(sorted: [F64]) -> F64? {
  at = try widest_gap(sorted)
  has_two_values = sorted[0] == sorted[at - 1] and sorted[at] == sorted[sorted.size - 1]
  if has_two_values { middle_if_apart(sorted[..at], sorted[at..], sorted) } else { none }
}

// Three groups that are too small or too exact to make peaks still leave two gaps.
pub fn around_middle_group(sorted: [F64]) -> List<F64>? {
  widest = try widest_gap(sorted)
  next = try widest_gap(sorted, apart_from: widest)
  (from, to) = (min(widest, next), max(widest, next))
  (lightest, middle, densest) = (sorted[..from], sorted[from..to], sorted[to..])
  [try middle_if_apart(lightest, middle, sorted), try middle_if_apart(middle, densest, sorted)]
}

// Returns the index just after the widest gap that leaves room for a group between it and each end,
// and between it and the gap at `apart_from`.
fn widest_gap(sorted: [F64], apart_from: Int = 0) -> Int? {
  var widest: Int? = none, width = 0.0
  for i in smallest_group..=sorted.size - smallest_group {
    if sorted[i] - sorted[i - 1] > width and (i - apart_from).abs() >= smallest_group {
      widest = i
      width = sorted[i] - sorted[i - 1]
    }
  }

  widest
}

// Returns the middle of the gap between two groups, if it's wider than either of them.
fn middle_if_apart(lighter: [F64], denser: [F64], all: [F64]) -> F64? {
  (low, high) = (lighter[lighter.size - 1], denser[0])
  if not is_wider(low, high, lighter) or not is_wider(low, high, denser) { return none }
  if are_consecutive(low, high, all) { return none }
  round_number_between(low, high)
}

// Whether so many `times` a gap is more than the range of some readings, as they're all written.
fn is_wider(low: F64, high: F64, sorted: [F64], times: Int = 1) -> Bool {
  whole = decimals.in_one_unit([low, high, sorted[0], sorted[sorted.size - 1]])
  whole[1].sub(whole[0]).mul_int(times).compare(whole[3].sub(whole[2])) > 0
}
