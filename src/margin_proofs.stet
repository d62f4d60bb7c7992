// What each pass along an axis finds, and why the three together find the cells within the margin.
part of margin

spec fn has_shape(lines: Lines, first: Int, second: Int, third: Int) -> Bool {
  lines.size == first and every i in 0..first {
    lines[i].size == second and every j in 0..second { lines[i][j].size == third }
  }
}

// Any two cells of a grid have a lower level between them than this.
spec fn level_limit(grid: Grid) -> Int { grid.columns * grid.columns + grid.rows * grid.rows }

spec fn are_reaches(grid: Grid, squares: Squares, reaches: [Int]) -> Bool {
  opaque
  reaches.size == grid.slices and every between, reach in reaches {
    every level in 0..level_limit(grid) {
      (level < reach) == (squares.of_distance(level, between * between) < squares.margin.value())
    }
  }
}

// Whether an excess says just how far to the side the bone above and below a cell still reaches.
spec fn is_upright_excess(
  survey: Survey,
  choice: Choice,
  squares: Squares,
  x: Int,
  y: Int,
  z: Int,
  excess: Int,
) -> Bool {
  opaque
  grid = survey.grid
  every level in 0..level_limit(grid) {
    (excess + level < 0) == any other in 0..grid.slices {
      survey.is_in(choice, Cell { x, y, z: other })
        and squares.of_distance(level, squared_gap(z, other)) < squares.margin.value()
    }
  }
}

spec fn is_upright_pass(survey: Survey, choice: Choice, squares: Squares, after: Lines) -> Bool {
  grid = survey.grid
  has_shape(after, grid.rows, grid.columns, grid.slices) and every y in 0..grid.rows {
    every x in 0..grid.columns {
      every z in 0..grid.slices {
        is_upright_excess(survey, choice, squares, x, y, z, after[y][x][z])
      }
    }
  }
}

// Whether `after` has the least costs along the first index of `before`, which becomes its last.
spec fn is_level_pass(before: Lines, after: Lines, first: Int, second: Int, third: Int) -> Bool {
  has_shape(before, first, second, third)
    and has_shape(after, second, third, first)
    and every j in 0..second {
      every k in 0..third {
        every i in 0..first {
          (every source in 0..first {
            after[j][k][i] <= before[source][j][k] + squared_gap(i, source)
          })
            and (any source in 0..first {
              after[j][k][i] == before[source][j][k] + squared_gap(i, source)
            })
        }
      }
    }
}

proof fn passes_add_up(
  survey: Survey,
  choice: Choice,
  squares: Squares,
  upright: Lines,
  by_column: Lines,
  by_slice: Lines,
  cell: Cell,
) {
  grid = survey.grid

  require grid.has(cell) and is_upright_pass(survey, choice, squares, upright)
  require is_level_pass(upright, by_column, grid.rows, grid.columns, grid.slices)
  require is_level_pass(by_column, by_slice, grid.columns, grid.slices, grid.rows)

  claim (by_slice[cell.z][cell.y][cell.x] < 0) == is_near_fossil(survey, choice, squares, cell)

  excess = by_slice[cell.z][cell.y][cell.x]
  prove every bone: Cell {
    if survey.is_in(choice, bone) and squares.is_within_margin(cell, bone) { excess < 0 }
  } by {
    prove 0 <= level_between(cell, bone) < level_limit(grid)
    prove is_upright_excess(
      survey,
      choice,
      squares,
      bone.x,
      bone.y,
      cell.z,
      upright[bone.y][bone.x][cell.z],
    )
    prove by_column[bone.x][cell.z][cell.y]
      <= upright[bone.y][bone.x][cell.z] + squared_gap(cell.y, bone.y)
  }

  prove every x in 0..grid.columns {
    every y in 0..grid.rows {
      if upright[y][x][cell.z] + squared_gap(cell.x, x) + squared_gap(cell.y, y) < 0 {
        is_near_fossil(survey, choice, squares, cell)
      }
    }
  } by {
    level = squared_gap(cell.x, x) + squared_gap(cell.y, y)
    prove 0 <= level < level_limit(grid)
    prove is_upright_excess(survey, choice, squares, x, y, cell.z, upright[y][x][cell.z])
    prove any z in 0..grid.slices {
      survey.is_in(choice, Cell { x, y, z }) and squares.is_within_margin(cell, Cell { x, y, z })
    }
  }
}

proof fn nearest_gives_the_excess(
  survey: Survey,
  choice: Choice,
  squares: Squares,
  x: Int,
  y: Int,
  z: Int,
  nearest: Int,
  reach: Int,
  excess: Int,
) {
  grid = survey.grid

  require 0 <= nearest < grid.slices
  require every other in 0..grid.slices {
    if survey.is_in(choice, Cell { x, y, z: other }) {
      survey.is_in(choice, Cell { x, y, z: nearest })
        and squared_gap(z, nearest) <= squared_gap(z, other)
    }
  }

  require every level in 0..level_limit(grid) {
    (level < reach)
      == (squares.of_distance(level, squared_gap(z, nearest)) < squares.margin.value())
  }

  require excess == if survey.is_in(choice, Cell { x, y, z: nearest }) { -reach } else { 0 }

  claim is_upright_excess(survey, choice, squares, x, y, z, excess)
}
