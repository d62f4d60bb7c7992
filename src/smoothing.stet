// Takes the grain out of a scan, with a median filter.
import parallel
import ./block { Block }
import ./grid { Cell }
import ./materials { Air, is_air }
import ./medians

// How many cells a median reaches along each axis.
pub type Radius = Int where 0 <= it <= 2, "has to be 0, 1 or 2"

// Air stays as it is, and counts in no median. With a radius of 0, the result shares the scanned
// block, which may be too large to copy.
pub fn smooth(take scanned: Frozen<Block>, radius: Radius, air: Air) -> Frozen<Block> {
  claim result.grid == scanned.grid

  // It never turns air into rock, or rock into air.
  claim every i, reading in scanned.readings {
    if is_air(reading, air) {
      identical(result.readings[i], reading)
    } else {
      not is_air(result.readings[i], air)
    }
  }

  if radius == 0 { return scanned }
  readings =
    parallel.filled_by(scanned.readings.size, i => smoothed_at(scanned.value, i, radius, air))
  Frozen.of(Block { grid: scanned.grid, readings })
}

fn smoothed_at(block: Block, index: Int, radius: Radius, air: Air) -> F64 {
  require 0 <= index < block.readings.size
  claim if is_air(block.readings[index], air) {
    identical(result, block.readings[index])
  } else {
    not is_air(result, air)
  }

  if is_air(block.readings[index], air) { return block.readings[index] }
  medians.of_few(solid_around(block, block.grid.cell_at(index), radius, air))
}

fn solid_around(block: Block, center: Cell, radius: Radius, air: Air) -> List<F64> {
  claim every reading in result { not is_air(reading, air) }

  grid = block.grid
  (left, right) = (max(center.x - radius, 0), min(center.x + radius + 1, grid.columns))
  var found = List<F64>()
  found.reserve((2 * radius + 1).pow(3))
  for z in max(center.z - radius, 0)..min(center.z + radius + 1, grid.slices) {
    for y in max(center.y - radius, 0)..min(center.y + radius + 1, grid.rows) {
      row = grid.index_of(Cell { x: 0, y, z })
      found.extend(block.readings[row + left..row + right])
    }
  }

  found.retain(reading => not is_air(reading, air))
  found
}
