// Looks for a third group that a pin hides. A pin's blurred edge can stretch one side of a split so
// far that stone and bone share a few bins.
import ../medians
import ./histograms { histogram_of }
import ./spread { range_of, steps_between_values, without_outliers }
import ./valleys

// Readings are squeezed if their histogram is over this many times as wide as their middle half.
const squeeze_ratio = 8.0

// A group is told from a bump in the edge by how closely one in this many of its readings lie.
const core_share = 5

// They have to lie within this many of the last look's bins. That's three of the next look's,
// unless an empty stretch makes those narrower.
const core_bins = 1.5

// Returns the valleys that show as the histogram closes in on the median of a squeezed side.
pub fn hidden_valleys(side: [F64], all: [F64]) -> List<F64> {
  if not is_squeezed(side) { return [] }

  // A blurred edge's readings lie far apart, so they can make the usual step too coarse.
  finest = steps_between_values(all).min() else panic("squeezed readings differ")
  var found = List<F64>(), near = side
  while found.is_empty() and is_squeezed(near) {
    width = core_bins * histogram_of(without_outliers(near), finest).bin_width
    near = nearer_half(near)
    found = valleys.find(near, finest).filter(at => sets_a_group_apart(side, at, width))
  }

  found
}

fn is_squeezed(sorted: [F64]) -> Bool {
  if sorted.is_empty() { return false }
  (charted, quarter) = (without_outliers(sorted), sorted.size / 4)
  range_of(sorted[quarter..sorted.size - quarter]) * squeeze_ratio < range_of(charted)
}

// Keeps the readings that are at most half as far from the median as their histogram reaches.
fn nearer_half(sorted: [F64]) -> [F64] {
  (charted, middle) = (without_outliers(sorted), medians.of_sorted(sorted))
  reach = max(middle - charted[0], charted[charted.size - 1] - middle) / 2
  from = sorted.partition_point(reading => middle - reading > reach)
  to = sorted.partition_point(reading => reading - middle <= reach)
  sorted[from..to]
}

// Up close, a blurred edge has bumps of its own, especially once it's smoothed. So the core of all
// that's on the lesser side of the threshold has to lie within `width`.
fn sets_a_group_apart(sorted: [F64], threshold: F64, width: F64) -> Bool {
  at = sorted.partition_point(reading => reading < threshold)
  lesser = if at * 2 < sorted.size { sorted[..at] } else { sorted[at..] }
  core = lesser.size.ceil_div(core_share)
  for from in 0..=lesser.size - core {
    if range_of(lesser[from..from + core]) < width { return true }
  }

  false
}
