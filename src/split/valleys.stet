// Finds the clear valleys between the peaks of a histogram.
import ../decimals { round_number_between }
import ./histograms { Histogram, histogram_of }
import ./spread { without_outliers }

// How many standard deviations of counting noise a peak has to rise above its valley.
const min_significance = 4.0

// Returns the density in the middle of each clear valley, from the lightest.
pub fn find(sorted: [F64], step: F64) -> List<F64> {
  if sorted.is_empty() { return [] }
  histogram = histogram_of(without_outliers(sorted), step)
  search_bins(histogram, heights_of(histogram.counts), first_bin: 0)
}

// `heights` are those of the bins from `first_bin` on.
fn search_bins(histogram: Histogram, heights: [Int], first_bin: Int) -> List<F64> {
  if middle_peak(heights) is some(peak) {
    return search_bins(histogram, heights[..peak + 1], first_bin)
      + search_bins(histogram, heights[peak..], first_bin + peak)
  }

  (from, to) = valley_floor(heights) else return []
  [round_number_between(histogram.edge(first_bin + from), histogram.edge(first_bin + to))]
}

// Returns the tallest bin that has a clear valley on each side of it. Beside large groups, a small
// one would otherwise pass for a bump in the floor of one wide valley.
fn middle_peak(heights: [Int]) -> Int? {
  List
    .filled_by(heights.size, bin => bin)
    .filter(
      bin => valley_floor(heights[..bin + 1]) is not none
        and valley_floor(heights[bin..]) is not none
    )
    .max_by(bin => heights[bin])
}

// Returns the first bin of the clearest valley's floor and the one after its last, if any is clear.
fn valley_floor(heights: [Int]) -> (Int, Int)? {
  var valleys = List<Valley>()
  for bin in 0..heights.size {
    if clear_valley_at(heights, bin) is some(found) { valleys.push(found) }
  }

  valley = try valleys.max_by(valley => valley.significance)

  // Cells that are part bone and part stone make the floor wide and flat. Only chance decides where
  // its lowest point is, so this takes the middle of all that's near that level.
  level = valley.floor + (min(valley.peaks.0, valley.peaks.1) - valley.floor) / 4
  floor = valleys.filter(other => other.floor <= level and other.peaks == valley.peaks)
  (floor[0].bin, floor[floor.size - 1].bin + 1)
}

// `peaks` are the greatest heights to its left and to its right.
data Valley { bin: Int, floor: Int, peaks: (Int, Int), significance: F64 }

// A valley is clear if it's at most half as high as the peaks on both sides, and deeper than
// chance would make it.
fn clear_valley_at(heights: [Int], bin: Int) -> Valley? {
  claim if result is not none { dips_by_half(heights, bin) }

  floor = heights[bin]
  peaks = (try heights[..bin].max(), try heights[bin + 1..].max())
  lower_peak = min(peaks.0, peaks.1)
  if lower_peak == 0 or floor * 2 > lower_peak { return none }
  significance = F64(lower_peak - floor) / (height_variance * F64(lower_peak + floor)).sqrt()
  if significance < min_significance { return none }
  Valley { bin, floor, peaks, significance }
}

spec fn dips_by_half(heights: [Int], bin: Int) -> Bool {
  0 <= bin < heights.size
    and (any left in heights[..bin] { 2 * heights[bin] <= left })
    and (any right in heights[bin + 1..] { 2 * heights[bin] <= right })
}

// A bin's height takes in its neighbors' counts too, so that chance makes fewer dips.
const neighbor_weights = [1, 2, 3, 2, 1]

// The variance of a bin's height, for each unit of that height.
const height_variance =
  F64(neighbor_weights.sum(weight => weight * weight)) / F64(neighbor_weights.sum())

fn heights_of(counts: [Int]) -> List<Int> {
  List.filled_by(counts.size, bin => {
    var height = 0
    for i, weight in neighbor_weights {
      if counts.get(bin + i - neighbor_weights.size / 2) is some(count) { height += weight * count }
    }

    height
  })
}
