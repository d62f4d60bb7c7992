// Finds the nearest source for every cell in a line. Doing that along each axis in turn gives
// straight-line distances, in a time that doesn't depend on how far they reach.

// How many cells lie between two places on a line.
pub fn gap(a: Int, b: Int) -> Int { max((a - b).abs() - 1, 0) }

// A source costs what it's listed at, plus the square of the gap to it.
fn cost(costs: [Int], at: Int, source: Int) -> Int {
  costs[source] + gap(at, source) * gap(at, source)
}

// The square of the distance between two cells' nearest ends. The claims share no code with `gap`.
pub spec fn squared_gap(a: Int, b: Int) -> Int {
  if a < b {
    (b - (a + 1)) * (b - (a + 1))
  } else if b < a {
    (a - (b + 1)) * (a - (b + 1))
  } else {
    0
  }
}

spec fn is_no_dearer(costs: [Int], at: Int, source: Int, other: Int) -> Bool {
  0 <= source < costs.size
    and 0 <= other < costs.size
    and costs[source] + squared_gap(at, source) <= costs[other] + squared_gap(at, other)
}

spec fn are_cheapest(costs: [Int], sources: [Int]) -> Bool {
  every at, source in sources {
    0 <= source < costs.size
      and every other in 0..costs.size { is_no_dearer(costs, at, source, other) }
  }
}

// Whether the cells from `start` up to `end` need no source before `first` or after `last`.
spec fn lie_between(costs: [Int], start: Int, end: Int, first: Int, last: Int) -> Bool {
  every at in start..end {
    (every other in 0..first { is_no_dearer(costs, at, first, other) })
      and (every other in last + 1..costs.size { is_no_dearer(costs, at, last, other) })
  }
}

// Two cells never gain by crossing over to each other's source.
proof fn crossing_gains_nothing(earlier: Int, later: Int, first: Int, last: Int) {
  require earlier <= later and first <= last
  claim squared_gap(earlier, first) + squared_gap(later, last)
    <= squared_gap(earlier, last) + squared_gap(later, first)
}

// Returns the cheapest source for each cell.
fn cheapest_sources(costs: [Int]) -> List<Int> {
  claim result.size == costs.size and are_cheapest(costs, result)

  var sources = List<Int>()
  sources.reserve(costs.size)
  add_sources(costs, edit sources, end: costs.size, first: 0, last: costs.size - 1)
  sources
}

// Returns the marked cell that's nearest to each cell, or an unmarked one if none is marked.
pub fn nearest_marked(marks: [Bool]) -> List<Int> {
  claim result.size == marks.size
  claim every at, nearest in result {
    0 <= nearest < marks.size and every other in 0..marks.size {
      if marks[other] {
        marks[nearest] and squared_gap(at, nearest) <= squared_gap(at, other)
      }
    }
  }

  farther_than_any = marks.size * marks.size
  costs = marks.map(is_marked => if is_marked { 0 } else { farther_than_any })
  cheapest_sources(costs)
}

// Returns what each cell's cheapest source costs.
pub fn least_costs(costs: [Int]) -> List<Int> {
  claim result.size == costs.size
  claim every at, least in result {
    (every source in 0..costs.size { least <= costs[source] + squared_gap(at, source) })
      and (any source in 0..costs.size { least == costs[source] + squared_gap(at, source) })
  }

  sources = cheapest_sources(costs)
  List.filled_by(costs.size, at => cost(costs, at, sources[at]))
}

// Adds the sources for the cells up to `end`, which all lie from `first` to `last`. A later cell
// never needs an earlier source, so the middle cell's source divides the search for the others.
fn add_sources(costs: [Int], edit sources: List<Int>, end: Int, first: Int, last: Int) {
  proved require sources.size <= end <= costs.size and are_cheapest(costs, sources)
  proved require sources.size == end or 0 <= first <= last < costs.size
  proved require lie_between(costs, sources.size, end, first, last)
  claim sources.size == end and are_cheapest(costs, sources)

  if sources.size == end { return }
  middle = (sources.size + end) / 2
  source = cheapest_between(costs, middle, first, last)
  prove every other in 0..costs.size { is_no_dearer(costs, middle, source, other) }

  // A later source that's no cheaper for the middle cell is no cheaper for an earlier cell.
  prove every at in sources.size..middle {
    every other in source + 1..costs.size { is_no_dearer(costs, at, source, other) }
  } by {
    crossing_gains_nothing(at, middle, source, other)
  }

  // The same goes the other way.
  prove every at in middle + 1..end {
    every other in 0..source { is_no_dearer(costs, at, source, other) }
  } by {
    crossing_gains_nothing(middle, at, other, source)
  }

  add_sources(costs, edit sources, middle, first, source)
  sources.push(source)
  add_sources(costs, edit sources, end, source, last)
}

fn cheapest_between(costs: [Int], at: Int, first: Int, last: Int) -> Int {
  proved require 0 <= first <= last < costs.size
  claim first <= result <= last
  claim every other in first..=last { is_no_dearer(costs, at, result, other) }

  var cheapest = first, least = cost(costs, at, first)
  for source in first + 1..last + 1 {
    invariant first <= cheapest < source and least == costs[cheapest] + squared_gap(at, cheapest)
    invariant every other in first..source { is_no_dearer(costs, at, cheapest, other) }

    offered = cost(costs, at, source)
    if offered < least {
      cheapest = source
      least = offered
    }
  }

  cheapest
}
