// Measures the rock that lies over the bone and its margin, straight in from each face of the
// block.
import parallel
import ./grid { Cell, Grid, place_of }
import ./margin { Zone }
import ./scale { Scale, number_text, rounded_down }
import ./survey { Survey }

// A face's map shows it from outside the block. `above` and `beside` name the faces that it meets
// along the map's upper and left edges.
pub table Face | above: Face | beside: Face {
  top          | :back       | :left
  bottom       | :front      | :left
  front        | :top        | :left
  back         | :top        | :right
  left         | :top        | :back
  right        | :top        | :front
}

// Sizes in the three directions of a face: across its map, down its map, and into the block.
pub data Axes<T> { across: T, down: T, inward: T }

fn Face.axes<T: Copy>(self, x: T, y: T, z: T) -> Axes<T> {
  match self {
    :top | :bottom => Axes { across: x, down: y, inward: z }
    :front | :back => Axes { across: x, down: z, inward: y }
    :left | :right => Axes { across: y, down: z, inward: x }
  }
}

fn Face.extent(self, grid: Grid) -> Axes<Int> { @axes<Int>(grid.columns, grid.rows, grid.slices) }

pub fn Face.cell_size(self, scale: Scale) -> Axes<F64> {
  @axes<F64>(scale.across, scale.across, scale.down)
}

fn Face.cell(self, grid: Grid, across: Int, down: Int, inward: Int) -> Cell {
  match self {
    :top => Cell { x: across, y: down, z: inward }
    :bottom => Cell { x: across, y: grid.rows - 1 - down, z: grid.slices - 1 - inward }
    :front => Cell { x: across, y: grid.rows - 1 - inward, z: down }
    :back => Cell { x: grid.columns - 1 - across, y: inward, z: down }
    :left => Cell { x: inward, y: across, z: down }
    :right => Cell { x: grid.columns - 1 - inward, y: grid.rows - 1 - across, z: down }
  }
}

// How many cells of rock lie over the first cell on a line that's too near, and that cell's index.
// With no margin, it's the first cell of a kept fragment.
pub data Cover { rock: Int, end: Int }

spec fn solid_cells(survey: Survey, line: [Int]) -> Int {
  line.count(index => survey.cells.get(index) is not some(:air))
}

// `line` has the indexes of the cells that a drill would pass through. Noise counts as rock.
fn cover_along(zone: Zone, line: [Int]) -> Cover? {
  claim (result is none) == every index in line { not zone.has(index) }

  // Taking away that much rock cuts into no cell of the zone, and it does lay one bare.
  claim if result is some(cover) {
    every at in 0..line.size {
      if zone.has(line[at]) { cover.rock <= solid_cells(zone.survey, line[..at]) }
    }
  }

  claim if result is some(cover) {
    any at in 0..line.size {
      zone.has(line[at])
        and line[at] == cover.end
        and cover.rock == solid_cells(zone.survey, line[..at])
    }
  }

  at = try line.find_where(index => zone.is_too_near[index])
  rock = line[..at].count(index => zone.survey.cells[index] is not :air)
  Cover { rock, end: line[at] }
}

// `covers` goes row by row, and has none where nothing below is too near. On a map of one
// `fragment`, it has none wherever a spot isn't over that one, though other bone may lie below.
pub data DepthMap {
  face: Face,
  width: Int,
  height: Int,
  covers: List<Cover?>,
  fragment: Int? = none,
}

// The claims about a map start from a cell and look out toward the face, where the code starts from
// the face and looks in. So they share none of its geometry.

// How many cells lie between a cell and a face.
spec fn Face.distance(self, grid: Grid, cell: Cell) -> Int {
  match self {
    :top => cell.z
    :bottom => grid.slices - 1 - cell.z
    :back => cell.y
    :front => grid.rows - 1 - cell.y
    :left => cell.x
    :right => grid.columns - 1 - cell.x
  }
}

// The places of the cells between a face and a cell, from the outside in.
spec fn Face.way_to(self, grid: Grid, cell: Cell) -> [Int] {
  range_list(0, @distance(grid, cell)).map(step => {
    (x, y, z) = match self {
      :top => (cell.x, cell.y, step)
      :bottom => (cell.x, cell.y, grid.slices - 1 - step)
      :back => (cell.x, step, cell.z)
      :front => (cell.x, grid.rows - 1 - step, cell.z)
      :left => (step, cell.y, cell.z)
      :right => (grid.columns - 1 - step, cell.y, cell.z)
    }

    place_of(grid, x, y, z)
  })
}

// Whether a cell shows at a spot on the map, going by the faces that its edges are named for.
spec fn Face.is_behind(self, grid: Grid, across: Int, down: Int, cell: Cell) -> Bool {
  grid.has(cell) and @beside.distance(grid, cell) == across and @above.distance(grid, cell) == down
}

// Whether a spot is on the map. With a focus, some of that has to lie behind it.
spec fn is_mapped(zone: Zone, face: Face, across: Int, down: Int) -> Bool {
  opaque
  grid = zone.survey.grid
  zone.focus is not some(focus) or any cell: Cell {
    face.is_behind(grid, across, down, cell) and focus.has(place_of(grid, cell.x, cell.y, cell.z))
  }
}

// Whether taking away the rock that's shown at a spot leaves all of the zone behind it whole.
spec fn is_safe(zone: Zone, face: Face, across: Int, down: Int, shown: Cover?) -> Bool {
  opaque
  grid = zone.survey.grid
  every cell: Cell {
    at = place_of(grid, cell.x, cell.y, cell.z)
    if face.is_behind(grid, across, down, cell) and zone.has(at) {
      shown is some(cover) and cover.rock <= solid_cells(zone.survey, face.way_to(grid, cell))
    }
  }
}

// Whether it lays bare the cell that the cover ends at, and that's in the zone.
spec fn is_exact(zone: Zone, face: Face, across: Int, down: Int, cover: Cover) -> Bool {
  opaque
  grid = zone.survey.grid
  any cell: Cell {
    at = place_of(grid, cell.x, cell.y, cell.z)
    face.is_behind(grid, across, down, cell)
      and zone.has(at)
      and at == cover.end
      and cover.rock == solid_cells(zone.survey, face.way_to(grid, cell))
  }
}

fn cover_at(zone: Zone, face: Face, across: Int, down: Int) -> Cover? {
  proved require 0 <= across < face.extent(zone.survey.grid).across
    and 0 <= down < face.extent(zone.survey.grid).down
  claim if is_mapped(zone, face, across, down) {
    is_safe(zone, face, across, down, result)
  } else {
    result is none
  }

  claim if result is some(cover) { is_exact(zone, face, across, down, cover) }

  grid = zone.survey.grid
  line = List.filled_by(
    face.extent(grid).inward,
    inward => grid.index_of(face.cell(grid, across, down, inward)),
  )
  prove every cell: Cell {
    if face.is_behind(grid, across, down, cell) {
      0 <= face.distance(grid, cell) < line.size
        and line[face.distance(grid, cell)] == place_of(grid, cell.x, cell.y, cell.z)
        and line[..face.distance(grid, cell)] == face.way_to(grid, cell)
    }
  }

  prove every at in 0..line.size {
    face.is_behind(grid, across, down, face.cell(grid, across, down, at))
      and face.distance(grid, face.cell(grid, across, down, at)) == at
  }

  if zone.focus is some(focus) and not line.any(index => focus.is_too_near[index]) { return none }

  // Even on the way to a focus, chipping has to stop at any other fragment, or at its margin.
  cover_along(zone, line)
}

pub fn measure(zone: Zone, face: Face) -> DepthMap {
  claim result.face == face and result.covers.size == result.width * result.height
  claim result.fragment == zone.focus?.fragment

  // The map covers the whole face.
  claim every cell: Cell {
    if zone.survey.grid.has(cell) {
      0 <= face.beside.distance(zone.survey.grid, cell) < result.width
        and 0 <= face.above.distance(zone.survey.grid, cell) < result.height
    }
  }

  // Chipping as deep as it shows takes nothing that's too near, and does reach a cell that is.
  claim every spot, shown in result.covers {
    if is_mapped(zone, face, spot % result.width, spot / result.width) {
      is_safe(zone, face, spot % result.width, spot / result.width, shown)
        and if shown is some(cover) {
          is_exact(zone, face, spot % result.width, spot / result.width, cover)
        }
    } else {
      shown is none
    }
  }

  size = face.extent(zone.survey.grid)
  covers = parallel.filled_by(size.across * size.down, spot => {
    cover_at(zone, face, spot % size.across, spot / size.across)
  })

  DepthMap { face, width: size.across, height: size.down, covers, fragment: zone.focus?.fragment }
}

// Chipping as deep as a map shows, or right through a blank spot, takes no kept bone, and no cell
// that's nearer than the margin to any. A map of one fragment has no blank spots, only ones that
// are left out.
pub proof fn chipping_keeps_the_margin(zone: Zone, face: Face, spot: Int, taken: Cell, bone: Cell) {
  grid = zone.survey.grid
  map = measure(zone, face)
  claim if 0 <= spot < map.covers.size
      and face.is_behind(grid, spot % map.width, spot / map.width, taken)
      and (if map.covers[spot] is some(cover) {
        solid_cells(zone.survey, face.way_to(grid, taken)) < cover.rock
      } else {
        map.fragment is none
      })
      and zone.survey.is_fossil(bone) {
    taken != bone and not zone.squares.is_within_margin(taken, bone)
  }
}

// A map of one fragment shows just the spots whose lines have a cell that's too near to it.
pub proof fn a_focus_shows_the_spots_over_it(zone: Zone, face: Face, spot: Int) {
  survey = zone.survey
  map = measure(zone, face)
  claim if 0 <= spot < map.covers.size and map.fragment is some(number) {
    (map.covers[spot] is not none) == any cell: Cell {
      face.is_behind(survey.grid, spot % map.width, spot / map.width, cell) and any bone: Cell {
        survey.is_in(:only(number), bone)
          and (cell == bone or zone.squares.is_within_margin(cell, bone))
      }
    }
  }
}

// This is rounded down to the digits that are shown, so that none of them adds any rock.
pub fn DepthMap.thickness(self, cover: Cover, scale: Scale) -> F64 {
  rounded_down(@unrounded_thickness(cover, scale))
}

// This is only for choosing colors. Printed, it could round up.
pub fn DepthMap.unrounded_thickness(self, cover: Cover, scale: Scale) -> F64 {
  F64(cover.rock) * @face.cell_size(scale).inward
}

// Where the zone comes nearest to a face. `across` and `down` are counted from 0, on its map.
pub data Spot { across: Int, down: Int, cover: Cover }

pub fn DepthMap.thinnest(self) -> Spot? {
  claim (result is none) == every shown in @covers { shown is none }
  claim if result is some(spot) and @width > 0 {
    0 <= spot.across < @width
      and @covers.get(spot.down * @width + spot.across) is some(some(cover))
      and cover == spot.cover
  }

  claim if result is some(spot) {
    every shown in @covers {
      if shown is some(cover) { spot.cover.rock <= cover.rock }
    }
  }

  least = try @covers.filter_map(cover => cover?.rock).min()
  at = try @covers.find_where(cover => cover?.rock == least)
  Spot { across: at % @width, down: at / @width, cover: try @covers[at] }
}

// A blank spot has a dash, since an empty field is easily read as 0. One that's left out has an x,
// since a dash would say that it's safe to chip right through.
pub fn DepthMap.csv(self, scale: Scale) -> Text {
  no_depth = if @fragment is none { "-" } else { "x" }
  fields = @covers.map(spot => if spot is some(cover) {
    number_text(@thickness(cover, scale))
  } else {
    no_depth
  })

  fields.chunks(@width).map(row => row.join(",") + "\n").join("")
}
