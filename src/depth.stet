// Measures the rock that lies over the bone, straight in from each face of the block.
import parallel
import ./grid { Cell, Grid }
import ./scale { Scale, number_text }
import ./survey { Survey }

// A face's map shows it from outside the block. `above` and `beside` name the faces that it meets
// along the map's upper and left edges.
pub table Face | above: Str | beside: Str {
  top          | "back"     | "left"
  bottom       | "front"    | "left"
  front        | "top"      | "left"
  back         | "top"      | "right"
  left         | "top"      | "back"
  right        | "top"      | "front"
}

// Sizes in the three directions of a face: across its map, down its map, and into the block.
pub data Axes<T> { across: T, down: T, inward: T }

fn Face.axes<T: Copy>(self, x: T, y: T, z: T) -> Axes<T> {
  match self {
    :top | :bottom => Axes { across: x, down: y, inward: z }
    :front | :back => Axes { across: x, down: z, inward: y }
    :left | :right => Axes { across: y, down: z, inward: x }
  }
}

pub fn Face.cell_size(self, scale: Scale) -> Axes<F64> {
  @axes<F64>(scale.across, scale.across, scale.down)
}

fn Face.cell(self, grid: Grid, across: Int, down: Int, inward: Int) -> Cell {
  match self {
    :top => Cell { x: across, y: down, z: inward }
    :bottom => Cell { x: across, y: grid.rows - 1 - down, z: grid.slices - 1 - inward }
    :front => Cell { x: across, y: grid.rows - 1 - inward, z: down }
    :back => Cell { x: grid.columns - 1 - across, y: inward, z: down }
    :left => Cell { x: inward, y: across, z: down }
    :right => Cell { x: grid.columns - 1 - inward, y: grid.rows - 1 - across, z: down }
  }
}

// How many cells of rock lie over the first kept fragment on a line, and that fragment's number.
pub data Cover { rock: Int, fragment: Int }

spec fn is_fossil(survey: Survey, index: Int) -> Bool {
  survey.cells.get(index) is some(:bone)
    and survey.numbers.get(index) is some(number)
    and survey.sizes.get(number - 1) is some(size)
    and size >= survey.smallest
}

spec fn solid_cells(survey: Survey, line: [Int]) -> Int {
  line.count(index => survey.cells.get(index) is not some(:air))
}

// `line` has the indexes of the cells that a drill would pass through. Noise counts as rock.
fn cover_along(survey: Survey, line: [Int]) -> Cover? {
  claim (result is none) == every index in line { not is_fossil(survey, index) }

  // Taking away that much rock cuts into no fragment, and it does lay one bare.
  claim if result is some(cover) {
    every at in 0..line.size {
      if is_fossil(survey, line[at]) { cover.rock <= solid_cells(survey, line[..at]) }
    }
  }

  claim if result is some(cover) {
    any at in 0..line.size {
      is_fossil(survey, line[at])
        and survey.numbers[line[at]] == cover.fragment
        and cover.rock == solid_cells(survey, line[..at])
    }
  }

  at = try line.find_where(index => survey.is_kept(survey.numbers[index]))
  rock = line[..at].count(index => survey.cells[index] is not :air)
  Cover { rock, fragment: survey.numbers[line[at]] }
}

// `covers` goes row by row, and has none where there's no bone below.
pub data DepthMap { face: Face, width: Int, height: Int, covers: List<Cover?> }

pub fn measure(survey: Survey, face: Face) -> DepthMap {
  grid = survey.grid
  size = face.axes<Int>(grid.columns, grid.rows, grid.slices)
  covers = parallel.filled_by(size.across * size.down, spot => {
    line = List.filled_by(size.inward, inward => {
      grid.index_of(face.cell(grid, spot % size.across, spot / size.across, inward))
    })

    cover_along(survey, line)
  })

  DepthMap { face, width: size.across, height: size.down, covers }
}

pub fn DepthMap.thickness(self, cover: Cover, scale: Scale) -> F64 {
  F64(cover.rock) * @face.cell_size(scale).inward
}

// Where the bone comes nearest to a face. `across` and `down` are counted from 0, on its map.
pub data Spot { across: Int, down: Int, cover: Cover }

pub fn DepthMap.thinnest(self) -> Spot? {
  least = try @covers.filter_map(cover => cover?.rock).min()
  at = try @covers.find_where(cover => cover?.rock == least)
  Spot { across: at % @width, down: at / @width, cover: try @covers[at] }
}

// A spot with no bone below it has a dash, since an empty field is easily read as 0.
pub fn DepthMap.csv(self, scale: Scale) -> Text {
  fields = @covers.map(spot => if spot is some(cover) {
    number_text(@thickness(cover, scale))
  } else {
    "-"
  })

  fields.chunks(@width).map(row => row.join(",") + "\n").join("")
}
