// Groups touching bone cells into numbered fragments.
import ./grid { Grid }
import ./materials { Material }

// `numbers` has each cell's fragment, from 1 to `count`, or 0 if the cell isn't bone.
pub data Numbering { numbers: List<Int>, count: Size }

pub spec fn numbers_only_bone(cells: [Material], numbers: [Int], count: Int) -> Bool {
  numbers.size == cells.size and every i in 0..cells.size {
    if cells[i] is :bone { 1 <= numbers[i] <= count } else { numbers[i] == 0 }
  }
}

// A number with no cells would be counted as a fragment of noise.
pub spec fn uses_every_number(numbers: [Int], count: Int) -> Bool {
  every number in 1..=count { numbers.has(number) }
}

// Whether bone cells that touch have the same number.
pub spec fn is_unbroken(grid: Grid, cells: [Material], numbers: [Int]) -> Bool {
  numbers.size == cells.size and every a in 0..cells.size {
    every b in 0..cells.size {
      if cells[a] is :bone and cells[b] is :bone and grid.touches(a, b) { numbers[a] == numbers[b] }
    }
  }
}

// Whether cells share a number only if they're joined by bone. If a fragment had two parts that
// didn't touch, some other unbroken numbering would tell them apart.
pub spec fn is_joined(grid: Grid, cells: [Material], numbers: [Int]) -> Bool {
  every other: List<Int> {
    if is_unbroken(grid, cells, other) { splits_no_fragment(numbers, other) }
  }
}

pub spec fn splits_no_fragment(numbers: [Int], other: [Int]) -> Bool {
  numbers.size == other.size and every a in 0..numbers.size {
    every b in 0..numbers.size {
      if numbers[a] != 0 and numbers[a] == numbers[b] { other[a] == other[b] }
    }
  }
}

// The largest fragment is number 1. Those of the same size go in the order of their first cells.
pub fn find(grid: Grid, cells: [Material]) -> Numbering {
  require cells.size == grid.cell_count()
  claim numbers_only_bone(cells, result.numbers, result.count)
  claim is_unbroken(grid, cells, result.numbers)
  claim is_joined(grid, cells, result.numbers)
  claim uses_every_number(result.numbers, result.count)

  found = number_as_found(grid, cells)
  ranks = ranks_by_size(cell_counts(found))
  numbers = found.numbers.map(number => if number == 0 { 0 } else { ranks[number - 1] })
  prove every i in 0..ranks.size {
    if found.numbers.has(i + 1) { numbers.has(ranks[i]) }
  }

  Numbering { numbers, count: found.count }
}

fn number_as_found(grid: Grid, cells: [Material]) -> Numbering {
  require cells.size == grid.cell_count()
  claim numbers_only_bone(cells, result.numbers, result.count)
  claim is_unbroken(grid, cells, result.numbers)
  claim is_joined(grid, cells, result.numbers)
  claim uses_every_number(result.numbers, result.count)

  var numbers = List.filled(cells.size, 0), count = 0
  for start, material in cells {
    // Between floods, each fragment is either wholly numbered or not yet begun.
    invariant is_unbroken(grid, cells, numbers) and uses_every_number(numbers, count)
    invariant every i in 0..cells.size {
      0 <= numbers[i] <= count
        and if cells[i] is :bone { i >= start or numbers[i] != 0 } else { numbers[i] == 0 }
    }

    if material is :bone and numbers[start] == 0 {
      count += 1
      flood(grid, cells, edit numbers, start, count)
    }
  }

  Numbering { numbers, count }
}

// Gives `number` to the cell at `start`, and to all the bone that it's joined to.
fn flood(grid: Grid, cells: [Material], edit numbers: [Int], start: Int, number: Int) {
  proved require cells.size == grid.cell_count() and is_unbroken(grid, cells, numbers)
  proved require 0 <= start < cells.size and cells[start] is :bone and numbers[start] == 0
  proved require number > 0 and not numbers.has(number) and is_joined(grid, cells, numbers)
  claim is_joined(grid, cells, numbers)
  claim is_unbroken(grid, cells, numbers) and numbers[start] == number
  claim has_only_gained(cells, old numbers, numbers, number)

  numbers[start] = number
  var pending: List<Int> = [start]
  while not pending.is_empty() {
    invariant numbers[start] == number and has_only_gained(cells, old numbers, numbers, number)
    invariant is_spreading(grid, cells, numbers, number, pending, -1)
    invariant every i in pending { 0 <= i < cells.size and cells[i] is :bone }

    index = pending.remove(pending.size - 1)
    neighbors = grid.neighborhood(index)
    for at, other in neighbors {
      invariant every i in pending { 0 <= i < cells.size and numbers[i] == number }
      invariant is_spreading(grid, cells, numbers, number, pending, index)

      // A cell only ever gets its number from one that it touches.
      invariant is_joined(grid, cells, numbers) and numbers[index] == number
      invariant every i in neighbors[..at] {
        if cells[i] is :bone { numbers[i] != 0 }
      }

      if cells[other] is :bone and numbers[other] == 0 {
        numbers[other] = number
        pending.push(other)
      }
    }
  }
}

spec fn has_only_gained(cells: [Material], before: [Int], after: [Int], number: Int) -> Bool {
  before.size == cells.size and after.size == cells.size and every i in 0..cells.size {
    after[i] == before[i] or (cells[i] is :bone and before[i] == 0 and after[i] == number)
  }
}

// Like `is_unbroken`, but `number` has still to spread from the pending cells and the current one.
spec fn is_spreading(
  grid: Grid,
  cells: [Material],
  numbers: [Int],
  number: Int,
  pending: [Int],
  current: Int,
) -> Bool {
  numbers.size == cells.size and every a in 0..cells.size {
    every b in 0..cells.size {
      if numbers[a] != 0 and cells[a] is :bone and cells[b] is :bone and grid.touches(a, b) {
        numbers[b] == numbers[a]
          or (numbers[b] == 0 and numbers[a] == number and (a == current or pending.has(a)))
      }
    }
  }
}

// Returns how many cells each fragment has, starting with number 1.
pub fn cell_counts(numbering: Numbering) -> List<Int> {
  proved require every number in numbering.numbers { 0 <= number <= numbering.count }
  claim result.size == numbering.count
  claim every i in 0..result.size {
    result[i] == numbering.numbers.count(number => number == i + 1)
  }

  claim result.sum() == numbering.numbers.count(number => number != 0)

  var counts = List.filled(numbering.count, 0)
  for number in numbering.numbers {
    if number != 0 { counts[number - 1] += 1 }
  }

  counts
}

// Returns each size's place, where the largest is 1.
fn ranks_by_size(sizes: [Int]) -> List<Int> {
  claim result.size == sizes.size
  claim every rank in result { 1 <= rank <= sizes.size }
  claim uses_every_number(result, sizes.size)
  claim every a in 0..sizes.size {
    every b in 0..sizes.size { (result[a] == result[b]) == (a == b) }
  }

  order = List.filled_by(sizes.size, i => i).sorted_by(i => -sizes[i])
  var ranks = List.filled(sizes.size, 1)
  for place, i in order {
    invariant every done in order[..place] { order[ranks[done] - 1] == done }

    ranks[i] = place + 1
  }

  ranks
}
