// Finds the cells that are too near the bone to chip away.
//
// The distance between two cells is the straight line between their nearest points. It's compared
// in whole numbers, since in floating point three cells of 0.3 would fall short of 0.9.
import big { Integer }
import parallel
import ./grid { Cell, Grid }
import ./line { gap }
import ./scale { Scale }
import ./survey { Survey }

// It's in millimeters if the scale is known, and otherwise in cells.
pub type Margin = F64 where it >= 0, "can't be negative"

// The squares of the margin and of a cell's two sizes, in a unit that makes all three whole.
pub data Squares { margin: Integer, across: Integer, down: Integer }

fn Squares.new(margin: Margin, scale: Scale) -> Squares {
  lengths = [F64(margin), scale.across, scale.down].map(
    length => length.decimal_digits() else panic("a length is finite")
  )
  unit = min(lengths[0].1, min(lengths[1].1, lengths[2].1))
  squares = lengths.map(((digits, exponent)) => {
    Integer.from_int(10).pow(exponent - unit).mul_int(digits).pow(2)
  })

  Squares { margin: squares[0], across: squares[1], down: squares[2] }
}

// With this many slices between them, two cells are too near if the squares of their gaps in rows
// and in columns add up to less than the result. No two cells of the grid need more than `enough`.
fn Squares.reach(self, slices_between: Int, enough: Int) -> Int {
  left = @margin.sub(@down.mul_int(slices_between * slices_between))
  if left.sign() <= 0 { return 0 }
  if left.compare(@across.mul_int(enough)) > 0 { return enough }
  division = left.sub_int(1).div_rem_floor(@across) else panic("a cell has a size")
  (division.quotient.to_int() else panic("it's less than enough")) + 1
}

// The kept fragments, and all the cells that are less than the margin from one.
pub type Zone {
  pub readonly survey: read Survey,
  pub readonly margin: Margin,
  pub readonly scale: Scale,
  pub readonly squares: Squares,
  pub readonly is_too_near: List<Bool>,
}

pub fn Zone.new(survey: Survey, margin: Margin, scale: Scale) -> Zone {
  squares = Squares(margin, scale)
  is_too_near = if squares.margin.is_zero() {
    parallel.map(survey.numbers, number => survey.is_kept(number))
  } else {
    cells_within_margin(survey, squares)
  }

  Zone { survey, margin, scale, squares, is_too_near }
}

pub spec fn Zone.has(self, index: Int) -> Bool { @is_too_near.get(index) is some(true) }

// Each pass takes in the bone along one more axis. A cell's excess is how far it is beyond the
// reach of that bone, in squares of gaps, so it's negative for a cell that's too near.
fn cells_within_margin(survey: Survey, squares: Squares) -> List<Bool> {
  grid = survey.grid
  by_slice = excess_along_rows(grid, excess_along_columns(grid, excess_upright(survey, squares)))
  parallel.filled_by(grid.cell_count(), index => {
    cell = grid.cell_at(index)
    by_slice[cell.z][cell.y][cell.x] < 0
  })
}

// A number for each cell, in lines that run along the last of its three indexes.
type Lines = List<List<List<Int>>>

// Takes in the bone straight above and below each cell. The result is indexed by y, x and z.
fn excess_upright(survey: Survey, squares: Squares) -> Lines {
  grid = survey.grid
  enough = grid.columns * grid.columns + grid.rows * grid.rows
  reaches = parallel.filled_by(grid.slices, between => squares.reach(between, enough))
  parallel.filled_by(grid.rows, y => parallel.filled_by(grid.columns, x => {
    is_kept = List.filled_by(
      grid.slices,
      z => survey.is_kept(survey.numbers[grid.index_of(Cell { x, y, z })]),
    )

    excess_in_line(is_kept, reaches)
  }))
}

fn excess_in_line(is_kept: [Bool], reaches: [Int]) -> List<Int> {
  farther_than_any = is_kept.size * is_kept.size
  nearest = line.cheapest_sources(is_kept.map(kept => if kept { 0 } else { farther_than_any }))
  List.filled_by(is_kept.size, z => if is_kept[nearest[z]] {
    -reaches[gap(z, nearest[z])]
  } else {
    0
  })
}

// The result is indexed by x, z and y.
fn excess_along_columns(grid: Grid, take upright: Lines) -> Lines {
  parallel.filled_by(grid.columns, x => parallel.filled_by(grid.slices, z => {
    line.least_costs(List.filled_by(grid.rows, y => upright[y][x][z]))
  }))
}

// The result is indexed by z, y and x.
fn excess_along_rows(grid: Grid, take by_column: Lines) -> Lines {
  parallel.filled_by(grid.slices, z => parallel.filled_by(grid.rows, y => {
    line.least_costs(List.filled_by(grid.columns, x => by_column[x][z][y]))
  }))
}

// Returns the kept fragment that's nearest to a cell of the zone, or the lower number in a tie.
pub fn Zone.nearest_fragment(self, index: Int) -> Int {
  survey = @survey
  if survey.is_kept(survey.numbers[index]) { return survey.numbers[index] }

  from = survey.grid.cell_at(index)
  var nearest: (Integer, Int)? = none
  for z, found in parallel.filled_by(survey.grid.slices, z => nearest_in_slice(survey, from, z)) {
    (level, number) = found else continue
    square = @squares.across.mul_int(level).add(@squares.down.mul_int(gap(from.z, z).pow(2)))
    if nearest is some((least, lowest)) and (least.compare(square), lowest) <= (0, number) {
      continue
    }

    nearest = (square, number)
  }

  nearest?.1 else panic("a cell of the zone is near some fragment")
}

// Returns the squares of the gaps in rows and in columns, added up, and the fragment's number.
fn nearest_in_slice(survey: Survey, from: Cell, z: Int) -> (Int, Int)? {
  var nearest: (Int, Int)? = none
  for y in 0..survey.grid.rows {
    for x in 0..survey.grid.columns {
      number = survey.numbers[survey.grid.index_of(Cell { x, y, z })]
      if not survey.is_kept(number) { continue }
      found = (gap(from.x, x).pow(2) + gap(from.y, y).pow(2), number)
      nearest = min(found, nearest else found)
    }
  }

  nearest
}
