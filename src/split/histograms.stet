// Counts sorted readings into bins of equal width.

const max_bins = 64

pub data Histogram { start: F64, bin_width: F64, counts: List<Int> }

pub fn Histogram.edge(self, bin: Int) -> F64 { @start + F64(bin) * @bin_width }

// Each bin is a whole number of steps wide. Otherwise some would hold more of the possible values
// than others, or none, and that would look like a valley.
pub fn histogram_of(sorted: [F64], step: F64, most_bins: Int = max_bins) -> Histogram {
  (low, high) = (sorted[0], sorted[sorted.size - 1])
  span = high - low + step
  narrowest = span / F64(most_bins)

  // A step that's far too fine to matter is ignored, as dividing by it could overflow.
  bin_width = if narrowest > step * 1e9 {
    narrowest
  } else {
    max((narrowest / step).ceil(), 1) * step
  }

  var histogram = Histogram { start: low - step / 2, bin_width, counts: [] }
  var counted = 0
  while counted < sorted.size {
    edge = histogram.edge(histogram.counts.size + 1)
    is_last = histogram.counts.size + 1 == most_bins
    count = sorted[counted..].partition_point(reading => is_last or reading < edge)
    histogram.counts.push(count)
    counted += count
  }

  histogram
}
