// Chooses the density that divides bone from stone, from the histogram of the readings.
//
// Bone may be well under a hundredth of a block. A method that balances two groups, such as Otsu's,
// then cuts the stone in half, so this looks for a deep valley between two peaks.
import parallel
import ./decimals { are_consecutive, round_number_between }
import ./medians
import ./split/histograms { Histogram, histogram_of }
import ./split/spread {
  outlier_count, range_of, resolution, steps_between_values, without_outliers,
}
import ./split/valleys

const max_outlier_bins = 8

// This many readings that lie apart from the rest are a group, as they could be a fragment of the
// size that's kept by default.
const smallest_group = 8

pub type Split =
  | clear(threshold: F64)
  | one_group
  | several(thresholds: List<F64>)  // The readings fall into three or more groups.

// `lightest` and `densest` count the readings that `histogram` leaves out, if there are any.
pub data Analysis {
  histogram: Histogram,
  lightest: Histogram?,
  densest: Histogram?,
  split: Split,
  sorted: List<F64>,
}

pub fn analyze(take readings: List<F64>) -> Analysis {
  require not readings.is_empty()

  parallel.sort_with(edit readings, (a, b) => a < b)
  step = resolution(readings)
  outliers = outlier_count(readings)
  is_rounding = are_consecutive(readings[0], readings[readings.size - 1], readings)
  Analysis {
    histogram: histogram_of(without_outliers(readings), step),
    lightest: outlier_histogram(readings.first_items(outliers), step),
    densest: outlier_histogram(readings.last_items(outliers), step),
    split: if is_rounding { :one_group } else { find_split(readings, step) },
    sorted: readings,
  }
}

// Whether the median of the readings below a clear split is less than a third of that of the rest.
pub fn Analysis.suggests_air(self, threshold: F64) -> Bool {
  middle = @sorted.partition_point(reading => reading < threshold)
  is_under_a_third(medians.of_sorted(@sorted[..middle]), medians.of_sorted(@sorted[middle..]))
}

// The margin is for floating-point error, which would make 0.7 less than a third of 2.1.
pub fn is_under_a_third(lighter: F64, denser: F64) -> Bool {
  denser - 3 * lighter > 2 * F64.epsilon() * denser.abs()
}

// Returns the lowest place where the readings part. Here, two values that are one last digit apart
// do part, since 0 and 1 may stand for air and stone.
pub fn lowest_valley(take readings: List<F64>) -> F64? {
  if readings.is_empty() { return none }
  parallel.sort_with(edit readings, (a, b) => a < b)
  match find_split(readings, resolution(readings)) {
    :one_group => none
    :clear(threshold) => threshold
    :several(thresholds) => thresholds[0]
  }
}

fn outlier_histogram(sorted: [F64], step: F64) -> Histogram? {
  if sorted.is_empty() { none } else { histogram_of(sorted, step, max_outlier_bins) }
}

fn find_split(sorted: [F64], step: F64) -> Split {
  found = valleys.find(sorted, step)
  if found.size > 1 { return :several(found) }
  if gaps_around_middle_group(without_outliers(sorted)) is some(gaps) { return :several(gaps) }
  threshold = found.first()
    else gap_threshold(sorted)
    else two_value_threshold(without_outliers(sorted))
    else return :one_group

  // Each side gets a histogram of its own, since two groups there may have shared a few bins.
  middle = sorted.partition_point(reading => reading < threshold)
  below = thresholds_within(sorted[..middle], step, sorted)
  above = thresholds_within(sorted[middle..], step, sorted)
  if below.is_empty() and above.is_empty() { return :clear(threshold) }
  :several(below + [threshold] + above)
}

// Returns the places where one side of a split parts again. A pin's blurred edge can stretch the
// side so far that stone and bone share a few bins, so this looks ever closer at its middle.
fn thresholds_within(side: [F64], step: F64, all: [F64]) -> List<F64> {
  var found = valleys.find(side, step), near = side
  if not found.is_empty() or not is_squeezed(side) { return found }

  // A blurred edge's readings lie far apart, so they can make `step` too coarse.
  finest = steps_between_values(all).min() else panic("squeezed readings differ")
  while found.is_empty() and is_squeezed(near) {
    // This is three of the next look's bins, unless an empty stretch makes those narrower.
    width = 1.5 * histogram_of(without_outliers(near), finest).bin_width
    near = nearer_half(near)
    found = valleys.find(near, finest).filter(at => sets_a_group_apart(side, at, width))
  }

  found
}

// Whether the middle half of the readings spans less than an eighth of their histogram.
fn is_squeezed(sorted: [F64]) -> Bool {
  if sorted.is_empty() { return false }
  (charted, quarter) = (without_outliers(sorted), sorted.size / 4)
  range_of(sorted[quarter..sorted.size - quarter]) * 8 < range_of(charted)
}

// Keeps the readings that are at most half as far from the median as their histogram reaches.
fn nearer_half(sorted: [F64]) -> [F64] {
  (charted, middle) = (without_outliers(sorted), medians.of_sorted(sorted))
  reach = max(middle - charted[0], charted[charted.size - 1] - middle) / 2
  from = sorted.partition_point(reading => middle - reading > reach)
  to = sorted.partition_point(reading => reading - middle <= reach)
  sorted[from..to]
}

// Up close, a blurred edge has bumps of its own, especially once it's smoothed. So a fifth of all
// that's on the lesser side of the threshold has to lie within `width`.
fn sets_a_group_apart(sorted: [F64], threshold: F64, width: F64) -> Bool {
  at = sorted.partition_point(reading => reading < threshold)
  lesser = if at * 2 < sorted.size { sorted[..at] } else { sorted[at..] }
  fifth = lesser.size.ceil_div(5)
  for from in 0..=lesser.size - fifth {
    if range_of(lesser[from..from + fifth]) < width { return true }
  }

  false
}

// A small block has too few readings to make peaks. Its split is still clear if an empty gap covers
// over half of their range, with at least a hundredth of them on each side.
fn gap_threshold(sorted: [F64]) -> F64? {
  fewest = sorted.size.ceil_div(100)
  range = range_of(sorted)
  for i in fewest..=sorted.size - fewest {
    // The rough test is quick, and leaves at most a few gaps for the exact one.
    (low, high) = (sorted[i - 1], sorted[i])
    if (high - low) * 4 > range and is_wider(low, high, sorted, times: 2) {
      return round_number_between(low, high)
    }
  }

  none
}

// Whether so many `times` a gap is more than the range of some readings, as they're all written.
fn is_wider(low: F64, high: F64, sorted: [F64], times: Int = 1) -> Bool {
  whole = decimals.in_one_unit([low, high, sorted[0], sorted[sorted.size - 1]])
  whole[1].sub(whole[0]).mul_int(times).compare(whole[3].sub(whole[2])) > 0
}

// Readings with no noise may have just two values. Those fill neighboring bins, with no valley.
fn two_value_threshold(sorted: [F64]) -> F64? {
  at = try widest_gap(sorted)
  has_two_values = sorted[0] == sorted[at - 1] and sorted[at] == sorted[sorted.size - 1]
  if has_two_values { gap_between(sorted[..at], sorted[at..], sorted) } else { none }
}

// Three groups that are too small or too exact to make peaks still leave two gaps. This returns the
// density in the middle of each.
fn gaps_around_middle_group(sorted: [F64]) -> List<F64>? {
  widest = try widest_gap(sorted)
  next = try widest_gap(sorted, apart_from: widest)
  (from, to) = (min(widest, next), max(widest, next))
  (lightest, middle, densest) = (sorted[..from], sorted[from..to], sorted[to..])
  [try gap_between(lightest, middle, sorted), try gap_between(middle, densest, sorted)]
}

// Returns the index just after the widest gap that leaves room for a group between it and each end,
// and between it and the gap at `apart_from`.
fn widest_gap(sorted: [F64], apart_from: Int = 0) -> Int? {
  var widest: Int? = none, width = 0.0
  for i in smallest_group..=sorted.size - smallest_group {
    if sorted[i] - sorted[i - 1] > width and (i - apart_from).abs() >= smallest_group {
      widest = i
      width = sorted[i] - sorted[i - 1]
    }
  }

  widest
}

// Returns the middle of the gap between two groups, if it's wider than either of them.
fn gap_between(lighter: [F64], denser: [F64], all: [F64]) -> F64? {
  (low, high) = (lighter[lighter.size - 1], denser[0])
  if not is_wider(low, high, lighter) or not is_wider(low, high, denser) { return none }
  if are_consecutive(low, high, all) { return none }
  round_number_between(low, high)
}
