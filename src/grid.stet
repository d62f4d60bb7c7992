// The shape of a block, and where each of its cells is stored.
//
// The first slice is the top of the block. Seen from above, a slice looks as it's written: its
// first row is at the back, and its first column is on the left.

pub type Extent = Int where 1 <= it

// A cell's place, counted from 0: x is its column, y its row and z its slice.
pub data Cell { x: Int, y: Int, z: Int }

pub data Grid { columns: Extent, rows: Extent, slices: Extent }

pub fn Grid.cell_count(self) -> Int { @columns * @rows * @slices }

pub fn Grid.has(self, cell: Cell) -> Bool {
  0 <= cell.x < @columns and 0 <= cell.y < @rows and 0 <= cell.z < @slices
}

// Cells are stored in the order in which they're written.
pub fn Grid.index_of(self, cell: Cell) -> Int { (cell.z * @rows + cell.y) * @columns + cell.x }

pub fn Grid.cell_at(self, index: Int) -> Cell {
  line = index / @columns
  Cell { x: index % @columns, y: line % @rows, z: line / @rows }
}

test "each index names one cell of the grid" {
  grid = Grid { columns: each(1..4), rows: each(1..4), slices: each(1..4) }
  for index in 0..grid.cell_count() {
    expect grid.has(grid.cell_at(index))
    expect grid.index_of(grid.cell_at(index)) == index
  }
}
