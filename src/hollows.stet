// Notices a hollow by where its cells lie. If its edge is blurred, the histogram doesn't show it.
import parallel
import ./block { Block }
import ./medians
import ./split { is_under_a_third }

pub const smallest_hollow = 8

// Returns the median of the readings below the threshold, if it's above 0 and there's a hollow of
// touching cells that each read under a third of it.
pub fn median_around_hollow(block: Block, threshold: F64) -> F64? {
  // The median is below the threshold, so most scans needn't have it worked out.
  if not block.readings.any(reading => reading * 3 < threshold) { return none }

  lighter = parallel.filter(block.readings, reading => reading < threshold)
  if lighter.is_empty() { return none }
  median = medians.of_many(lighter)
  if median <= 0 { return none }
  for index, reading in block.readings {
    if is_under_a_third(reading, median) and is_in_hollow(block, index, median) { return median }
  }

  none
}

// Spreads out from a light cell, but only until it has found enough of them.
fn is_in_hollow(block: Block, start: Int, median: F64) -> Bool {
  var found: List<Int> = [start], visited = 0
  while visited < found.size < smallest_hollow {
    for other in block.grid.neighborhood(found[visited]) {
      if is_under_a_third(block.readings[other], median) { found.push_unique(other) }
    }

    visited += 1
  }

  found.size >= smallest_hollow
}
