// Chooses the density that divides bone from stone, from the histogram of the readings.
//
// Bone may be well under a hundredth of a block. A method that balances two groups, such as Otsu's,
// then cuts the stone in half, so this looks for a deep valley between two peaks.
import parallel
import ./decimals { are_consecutive }
import ./medians
import ./split/closer_look
import ./split/gaps
import ./split/histograms { Histogram, histogram_of }
import ./split/spread { outlier_count, resolution, without_outliers }
import ./split/valleys

const max_outlier_bins = 8

pub type Split =
  | clear(threshold: F64)
  | one_group
  | several(thresholds: List<F64>)  // The readings fall into three or more groups.

// `lightest` and `densest` count the readings that `histogram` leaves out, if there are any.
pub data Analysis {
  histogram: Histogram,
  lightest: Histogram?,
  densest: Histogram?,
  split: Split,
  sorted: List<F64>,
}

pub fn analyze(take readings: List<F64>) -> Analysis {
  require not readings.is_empty()

  parallel.sort_with(edit readings, (a, b) => a < b)
  step = resolution(readings)
  outliers = outlier_count(readings)
  is_rounding = are_consecutive(readings[0], readings[readings.size - 1], readings)
  Analysis {
    histogram: histogram_of(without_outliers(readings), step),
    lightest: outlier_histogram(readings.first_items(outliers), step),
    densest: outlier_histogram(readings.last_items(outliers), step),
    split: if is_rounding { :one_group } else { find_split(readings, step) },
    sorted: readings,
  }
}

// Of the two groups of a clear split.
pub data Medians { lighter: F64, denser: F64 }

pub fn Analysis.medians_around(self, threshold: F64) -> Medians {
  at = @sorted.partition_point(reading => reading < threshold)
  Medians { lighter: medians.of_sorted(@sorted[..at]), denser: medians.of_sorted(@sorted[at..]) }
}

// Returns the lowest place where the readings part. Here, two values that are one last digit apart
// do part, since 0 and 1 may stand for air and stone.
pub fn lowest_valley(take readings: List<F64>) -> F64? {
  if readings.is_empty() { return none }
  parallel.sort_with(edit readings, (a, b) => a < b)
  match find_split(readings, resolution(readings)) {
    :one_group => none
    :clear(threshold) => threshold
    :several(thresholds) => thresholds[0]
  }
}

fn outlier_histogram(sorted: [F64], step: F64) -> Histogram? {
  if sorted.is_empty() { none } else { histogram_of(sorted, step, max_outlier_bins) }
}

fn find_split(sorted: [F64], step: F64) -> Split {
  found = valleys.find(sorted, step)
  if found.size > 1 { return :several(found) }
  if gaps.around_middle_group(without_outliers(sorted)) is some(both) { return :several(both) }
  threshold = found.first()
    else gaps.over_half_the_range(sorted)
    else gaps.between_two_values(without_outliers(sorted))
    else return :one_group

  middle = sorted.partition_point(reading => reading < threshold)
  below = further_thresholds(sorted[..middle], step, sorted)
  above = further_thresholds(sorted[middle..], step, sorted)
  if below.is_empty() and above.is_empty() { return :clear(threshold) }
  :several(below + [threshold] + above)
}

// One side of a split gets a histogram of its own, since two groups there may have shared a few
// bins.
fn further_thresholds(side: [F64], step: F64, all: [F64]) -> List<F64> {
  found = valleys.find(side, step)
  if found.is_empty() { closer_look.hidden_valleys(side, all) } else { found }
}
