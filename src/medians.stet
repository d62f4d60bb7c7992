// The median, wherever it's needed. The three ways to find it differ only in what they cost.
import sorted

// Of an even count, the median is the lower of the two in the middle.
fn middle_of(count: Int) -> Int { (count - 1) / 2 }

// Readings that are in order already needn't be copied or searched.
pub fn of_sorted(readings: [F64]) -> F64 { readings[middle_of(readings.size)] }

// This takes n log n time at worst, so it suits a whole block's readings.
pub fn of_many(take readings: List<F64>) -> F64 {
  middle = middle_of(readings.size)
  sorted.select_nth(edit readings, middle, (a, b) => a < b)
  readings[middle]
}

// This is for smoothing, which needs one for every cell. It selects by hand, since neighbors often
// read the same and it drops all such ties at once. With `of_many`, a smoothed survey takes a fifth
// longer on a practice block, and up to twice as long with no noise. But a run of bad guesses takes
// quadratic time, so it's no good for a whole block.
pub fn of_few(take readings: List<F64>) -> F64 {
  claim any reading in old readings { identical(reading, result) }

  // Each round keeps the side of a guess that has the median, which is `rank` from its lightest.
  var rank = middle_of(readings.size)
  loop {
    invariant every kept in readings {
      any reading in old readings { identical(reading, kept) }
    }

    guess = readings[readings.size / 2]
    lighter = readings.count(reading => reading < guess)
    no_denser = readings.count(reading => reading <= guess)
    if rank < lighter {
      readings.retain(reading => reading < guess)
    } else if rank >= no_denser {
      rank -= no_denser
      readings.retain(reading => reading > guess)
    } else {
      return guess
    }
  }
}
