// The shape of a block, and where each of its cells is stored.
//
// The first slice is the top of the block. Seen from above, a slice looks as it's written: its
// first row is at the back, and its first column is on the left.

pub type Extent = Int where 1 <= it

// A cell's place, counted from 0: x is its column, y its row and z its slice.
pub data Cell { x: Int, y: Int, z: Int }

pub fn Cell.min(self, other: Cell) -> Cell {
  Cell { x: min(@x, other.x), y: min(@y, other.y), z: min(@z, other.z) }
}

pub fn Cell.max(self, other: Cell) -> Cell {
  Cell { x: max(@x, other.x), y: max(@y, other.y), z: max(@z, other.z) }
}

pub data Grid { columns: Extent, rows: Extent, slices: Extent }

pub fn Grid.cell_count(self) -> Int { @columns * @rows * @slices }

pub fn Grid.has(self, cell: Cell) -> Bool {
  0 <= cell.x < @columns and 0 <= cell.y < @rows and 0 <= cell.z < @slices
}

// Cells are stored in the order in which they're written.
pub fn Grid.index_of(self, cell: Cell) -> Int { (cell.z * @rows + cell.y) * @columns + cell.x }

pub fn Grid.cell_at(self, index: Int) -> Cell {
  line = index / @columns
  Cell { x: index % @columns, y: line % @rows, z: line / @rows }
}

// A cell's place among the readings, as they're written.
pub spec fn place_of(grid: Grid, x: Int, y: Int, z: Int) -> Int {
  (z * grid.rows + y) * grid.columns + x
}

// `touches` relies on `cell_at`, and this ties that to the order in which cells are written.
pub proof fn index_leads_back(grid: Grid, index: Int) {
  require 0 <= index < grid.cell_count()
  claim grid.has(grid.cell_at(index)) and grid.index_of(grid.cell_at(index)) == index
}

// Whether two cells share a face, an edge or a corner, or are the same cell.
pub spec fn Grid.touches(self, first: Int, second: Int) -> Bool {
  is_beside(@cell_at(first), @cell_at(second))
}

// Returns the indexes of a cell and of those that touch it.
pub fn Grid.neighborhood(self, index: Int) -> List<Int> {
  require 0 <= index < @cell_count()
  claim every other in result { 0 <= other < @cell_count() and @touches(index, other) }
  claim every other in 0..@cell_count() {
    if @touches(index, other) { result.has(other) }
  }

  cells = @cells_around(@cell_at(index))
  prove every cell in cells {
    0 <= @index_of(cell) < @cell_count() and @cell_at(@index_of(cell)) == cell
  }

  cells.map(cell => @index_of(cell))
}

spec fn is_beside(a: Cell, b: Cell) -> Bool {
  (a.x - b.x).abs() <= 1 and (a.y - b.y).abs() <= 1 and (a.z - b.z).abs() <= 1
}

fn Grid.cells_around(self, center: Cell) -> List<Cell> {
  claim every cell in result { @has(cell) and is_beside(center, cell) }
  claim every cell: Cell {
    if @has(cell) and is_beside(center, cell) { result.has(cell) }
  }

  var found = List<Cell>()
  for z in center.z - 1..center.z + 2 {
    for y in center.y - 1..center.y + 2 {
      for x in center.x - 1..center.x + 2 {
        invariant every cell: Cell {
          if @has(cell)
              and is_beside(center, cell)
              and (cell.z < z or (cell.z == z and (cell.y < y or (cell.y == y and cell.x < x)))) {
            found.has(cell)
          }
        }

        if @has(Cell { x, y, z }) { found.push(Cell { x, y, z }) }
      }
    }
  }

  found
}

test "each index names one cell of the grid" {
  grid = Grid { columns: each(1..4), rows: each(1..4), slices: each(1..4) }
  for index in 0..grid.cell_count() {
    expect grid.has(grid.cell_at(index))
    expect grid.index_of(grid.cell_at(index)) == index
  }
}
