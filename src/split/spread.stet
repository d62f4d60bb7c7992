// How readings are spread out. Each function takes them sorted, from the lightest.
import parallel
import ../medians

// This share of the readings at each end is left out of a histogram, so that a few wild ones can't
// squeeze all the others into one bin.
const outlier_share = 10_000

pub fn outlier_count(sorted: [F64]) -> Int { sorted.size / outlier_share }

pub fn without_outliers(sorted: [F64]) -> [F64] {
  outliers = outlier_count(sorted)
  sorted[outliers..sorted.size - outliers]
}

pub fn range_of(sorted: [F64]) -> F64 { sorted[sorted.size - 1] - sorted[0] }

// Returns the usual distance from one value to the next, such as 1 for whole numbers.
pub fn resolution(sorted: [F64]) -> F64 {
  var steps = steps_between_values(sorted)
  if steps.is_empty() { return 1 }
  parallel.sort_with(edit steps, (a, b) => a < b)
  medians.of_sorted(steps)
}

pub fn steps_between_values(sorted: [F64]) -> List<F64> {
  var steps = List<F64>()
  for i in 1..sorted.size {
    if sorted[i] > sorted[i - 1] { steps.push(sorted[i] - sorted[i - 1]) }
  }

  steps
}
