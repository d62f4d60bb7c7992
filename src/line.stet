// Finds the nearest source for every cell in a line. Doing that along each axis in turn gives
// straight-line distances, in a time that doesn't depend on how far they reach.

// How many cells lie between two places on a line.
pub fn gap(a: Int, b: Int) -> Int { max((a - b).abs() - 1, 0) }

// A source costs what it's listed at, plus the square of the gap to it.
fn cost(costs: [Int], at: Int, source: Int) -> Int {
  costs[source] + gap(at, source) * gap(at, source)
}

// Returns the cheapest source for each cell.
pub fn cheapest_sources(costs: [Int]) -> List<Int> {
  var sources = List<Int>()
  sources.reserve(costs.size)
  add_sources(costs, edit sources, end: costs.size, first: 0, last: costs.size - 1)
  sources
}

// Returns what each cell's cheapest source costs.
pub fn least_costs(costs: [Int]) -> List<Int> {
  sources = cheapest_sources(costs)
  List.filled_by(costs.size, at => cost(costs, at, sources[at]))
}

// Adds the sources for the cells up to `end`, which all lie from `first` to `last`. A later cell
// never needs an earlier source, so the middle cell's source divides the search for the others.
fn add_sources(costs: [Int], edit sources: List<Int>, end: Int, first: Int, last: Int) {
  if sources.size >= end { return }
  middle = (sources.size + end) / 2
  source = cheapest_between(costs, middle, first, last)
  add_sources(costs, edit sources, middle, first, source)
  sources.push(source)
  add_sources(costs, edit sources, end, source, last)
}

fn cheapest_between(costs: [Int], at: Int, first: Int, last: Int) -> Int {
  var cheapest = first, least = cost(costs, at, first)
  for source in first + 1..last + 1 {
    offered = cost(costs, at, source)
    if offered < least {
      cheapest = source
      least = offered
    }
  }

  cheapest
}
