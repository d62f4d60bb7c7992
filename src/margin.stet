// Finds the cells that are too near the bone to chip away.
//
// The distance between two cells is the straight line between their nearest points. It's compared
// in whole numbers, since in floating point three cells of 0.3 would fall short of 0.9.
part margin_proofs

import big { Integer }
import parallel
import ./decimals
import ./grid { Cell, Grid, place_of }
import ./line { gap, squared_gap }
import ./scale { Scale }
import ./survey { Choice, Survey }

// It's in millimeters if the scale is known, and otherwise in cells.
pub type Margin = F64 where it >= 0, "can't be negative"

// The squares of the margin and of a cell's two sizes, in a unit that makes all three whole.
pub data Squares { margin: Integer, across: Integer, down: Integer }
  where margin.sign() >= 0 and across.sign() > 0 and down.sign() > 0

// `level` is the squares of the gaps in rows and in columns, added up, and `upright` is the square
// of the gap in slices.
spec fn Squares.of_distance(self, level: Int, upright: Int) -> Int {
  @across.value() * level + @down.value() * upright
}

spec fn level_between(a: Cell, b: Cell) -> Int { squared_gap(a.x, b.x) + squared_gap(a.y, b.y) }

spec fn Squares.between(self, a: Cell, b: Cell) -> Int {
  @of_distance(level_between(a, b), squared_gap(a.z, b.z))
}

pub spec fn Squares.is_within_margin(self, a: Cell, b: Cell) -> Bool {
  @between(a, b) < @margin.value()
}

fn Squares.new(margin: Margin, scale: Scale) -> Squares {
  squares =
    decimals.in_one_unit([F64(margin), scale.across, scale.down]).map(length => length.pow(2))
  Squares { margin: squares[0], across: squares[1], down: squares[2] }
}

// With this many slices between them, two cells are too near if the squares of their gaps in rows
// and in columns add up to less than the result. No two cells of the grid need more than `enough`.
fn Squares.reach(self, slices_between: Int, enough: Int) -> Int {
  require slices_between >= 0 and enough >= 0
  claim 0 <= result <= enough
  claim every level in 0..enough {
    (level < result) == (@of_distance(level, slices_between * slices_between) < @margin.value())
  }

  left = @margin.sub(@down.mul_int(slices_between * slices_between))
  if left.sign() <= 0 { return 0 }
  if left.compare(@across.mul_int(enough)) > 0 { return enough }
  division = left.sub_int(1).div_rem_floor(@across) else panic("a cell has a size")
  (division.quotient.to_int() else panic("it's less than enough")) + 1
}

// One fragment, and all the cells that are less than the margin from it.
pub data Focus { fragment: Int, is_too_near: List<Bool> }

pub spec fn Focus.has(self, index: Int) -> Bool { @is_too_near.get(index) is some(true) }

// The kept fragments, and all the cells that are less than the margin from one. A focus picks out
// the part that's to be mapped. It takes nothing from the zone, since the rest is still in the way.
pub type Zone {
  pub readonly survey: read Survey,
  pub readonly margin: Margin,
  pub readonly scale: Scale,
  pub readonly squares: Squares,
  pub readonly is_too_near: List<Bool>,
  pub readonly focus: Focus?,
}
  claim marks_the_zone(@survey, :all, @squares, @is_too_near)
  claim if @focus is some(focus) {
    marks_the_zone(@survey, :only(focus.fragment), @squares, focus.is_too_near)
  }

spec fn marks_the_zone(survey: Survey, choice: Choice, squares: Squares, marks: [Bool]) -> Bool {
  marks.size == survey.cells.size and every cell: Cell {
    if survey.grid.has(cell) {
      marks.get(place_of(survey.grid, cell.x, cell.y, cell.z)) is some(is_marked)
        and is_marked
          == (survey.is_in(choice, cell) or is_near_fossil(survey, choice, squares, cell))
    }
  }
}

spec fn is_near_fossil(survey: Survey, choice: Choice, squares: Squares, cell: Cell) -> Bool {
  any bone: Cell {
    survey.is_in(choice, bone) and squares.is_within_margin(cell, bone)
  }
}

pub fn Zone.new(survey: Survey, margin: Margin, scale: Scale, fragment: Int? = none) -> Zone {
  claim identical(result.survey, survey) and identical(result.squares, Squares(margin, scale))
  claim result.focus?.fragment == fragment

  squares = Squares(margin, scale)
  is_too_near = cells_too_near(survey, :all, squares)
  focus: Focus? = if fragment is some(number) {
    Focus { fragment: number, is_too_near: cells_too_near(survey, :only(number), squares) }
  } else {
    none
  }

  Zone { survey, margin, scale, squares, is_too_near, focus }
}

pub spec fn Zone.has(self, index: Int) -> Bool { @is_too_near.get(index) is some(true) }

fn cells_too_near(survey: Survey, choice: Choice, squares: Squares) -> List<Bool> {
  claim marks_the_zone(survey, choice, squares, result)

  if squares.margin.is_zero() {
    chosen_cells(survey, choice, squares)
  } else {
    cells_within_margin(survey, choice, squares)
  }
}

fn chosen_cells(survey: Survey, choice: Choice, squares: Squares) -> List<Bool> {
  proved require squares.margin.value() == 0
  claim marks_the_zone(survey, choice, squares, result)

  prove every a: Cell {
    every b: Cell { not squares.is_within_margin(a, b) }
  }

  parallel.map(survey.numbers, number => survey.is_chosen(choice, number))
}

// Each pass takes in the bone along one more axis. A cell's excess is how far it is beyond the
// reach of that bone, in squares of gaps, so it's negative for a cell that's too near.
fn cells_within_margin(survey: Survey, choice: Choice, squares: Squares) -> List<Bool> {
  proved require squares.margin.value() > 0
  claim marks_the_zone(survey, choice, squares, result)

  grid = survey.grid
  upright = excess_upright(survey, choice, squares)
  spec first = upright
  by_column = excess_along_first(upright, grid.rows, grid.columns, grid.slices)  // x, z and y
  spec second = by_column
  by_slice = excess_along_first(by_column, grid.columns, grid.slices, grid.rows)  // z, y and x
  prove every cell: Cell {
    if grid.has(cell) {
      (by_slice[cell.z][cell.y][cell.x] < 0) == is_near_fossil(survey, choice, squares, cell)
    }
  } by {
    passes_add_up(survey, choice, squares, first, second, by_slice, cell)
  }

  parallel.filled_by(grid.cell_count(), index => {
    cell = grid.cell_at(index)
    by_slice[cell.z][cell.y][cell.x] < 0
  })
}

// A number for each cell, in lines that run along the last of its three indexes.
type Lines = List<List<List<Int>>>

// Takes in the bone straight above and below each cell. The result is indexed by y, x and z.
fn excess_upright(survey: Survey, choice: Choice, squares: Squares) -> Lines {
  claim is_upright_pass(survey, choice, squares, result)

  grid = survey.grid
  enough = grid.columns * grid.columns + grid.rows * grid.rows
  reaches = parallel.filled_by(grid.slices, between => squares.reach(between, enough))
  prove are_reaches(grid, squares, reaches)

  parallel.filled_by(grid.rows, y => parallel.filled_by(grid.columns, x => {
    excess_in_line(survey, choice, squares, reaches, x, y)
  }))
}

fn excess_in_line(
  survey: Survey,
  choice: Choice,
  squares: Squares,
  reaches: [Int],
  x: Int,
  y: Int,
) -> List<Int> {
  proved require 0 <= x < survey.grid.columns and 0 <= y < survey.grid.rows
  proved require are_reaches(survey.grid, squares, reaches)
  claim result.size == survey.grid.slices
  claim every z, excess in result { is_upright_excess(survey, choice, squares, x, y, z, excess) }

  grid = survey.grid
  is_chosen = List.filled_by(
    grid.slices,
    z => survey.is_chosen(choice, survey.numbers[grid.index_of(Cell { x, y, z })]),
  )

  nearest = line.nearest_marked(is_chosen)
  excesses = List.filled_by(grid.slices, z => if is_chosen[nearest[z]] {
    -reaches[gap(z, nearest[z])]
  } else {
    0
  })

  prove every z in 0..grid.slices {
    is_upright_excess(survey, choice, squares, x, y, z, excesses[z])
  } by {
    between = gap(z, nearest[z])
    nearest_gives_the_excess(
      survey,
      choice,
      squares,
      x,
      y,
      z,
      nearest[z],
      reaches[between],
      excesses[z],
    )
  }

  excesses
}

// Takes in the bone along the first index, which becomes the last. The sizes are those of `lines`.
fn excess_along_first(take lines: Lines, first: Int, second: Int, third: Int) -> Lines {
  proved require first > 0 and second > 0 and third > 0 and has_shape(lines, first, second, third)
  claim is_level_pass(old lines, result, first, second, third)

  parallel.filled_by(second, j => parallel.filled_by(third, k => {
    line.least_costs(List.filled_by(first, i => lines[i][j][k]))
  }))
}

// Returns the kept fragment that's nearest to a cell of the zone, or the lower number in a tie.
pub fn Zone.nearest_fragment(self, index: Int) -> Int {
  claim every cell: Cell {
    if @survey.is_fossil(cell) and index == place_of(@survey.grid, cell.x, cell.y, cell.z) {
      result == @survey.numbers[index]
    }
  }

  survey = @survey
  if survey.is_kept(survey.numbers[index]) { return survey.numbers[index] }

  from = survey.grid.cell_at(index)
  var nearest: (Integer, Int)? = none
  for z, found in parallel.filled_by(survey.grid.slices, z => nearest_in_slice(survey, from, z)) {
    (level, number) = found else continue
    square = @squares.across.mul_int(level).add(@squares.down.mul_int(gap(from.z, z).pow(2)))
    if nearest is some((least, lowest)) and (least.compare(square), lowest) <= (0, number) {
      continue
    }

    nearest = (square, number)
  }

  nearest?.1 else panic("a cell of the zone is near some fragment")
}

// Returns the squares of the gaps in rows and in columns, added up, and the fragment's number.
fn nearest_in_slice(survey: Survey, from: Cell, z: Int) -> (Int, Int)? {
  var nearest: (Int, Int)? = none
  for y in 0..survey.grid.rows {
    for x in 0..survey.grid.columns {
      number = survey.numbers[survey.grid.index_of(Cell { x, y, z })]
      if not survey.is_kept(number) { continue }
      found = (gap(from.x, x).pow(2) + gap(from.y, y).pow(2), number)
      nearest = min(found, nearest else found)
    }
  }

  nearest
}
