// Where a view is seen from. It has no perspective, so lengths can be compared across the picture.
//
// Points are in cells: the cell at x, y, z spans from there to x + 1, y + 1, z + 1. Cells needn't
// be cubes, so angles and lengths are worked out in real units.
import vectors { vec2, vec3 }
import ./grid { Grid }
import ./scale { Scale }

pub type Vector = vectors.Vec3<F64>
pub type Pixel = vectors.Vec2<F64>

// In degrees. `turn` goes from the front toward the right, and `tilt` up from level.
pub data Viewpoint { turn: F64, tilt: F64 }

// A much wider picture would overflow the length of a PNG's data.
pub type Width = Int where 16 <= it <= 30_000, "has to be from 16 to 30000"

// The share of the picture's width or height that the block fills.
const fill = 0.9

pub data Camera {
  width: Int,
  height: Int,
  zoom: F64,       // pixels for each real unit
  corner: Vector,  // the block's far corner, in cells
  cell_size: Vector,

  // These have length 1, in real units.
  right: Vector,
  down: Vector,
  forward: Vector,
}

pub fn Camera.new(grid: Grid, scale: Scale, viewpoint: Viewpoint, width: Width) -> Camera {
  turn = viewpoint.turn.floor_mod(360).to_radians()
  tilt = viewpoint.tilt.floor_mod(360).to_radians()
  right = vec3(turn.cos(), -turn.sin(), 0.0)
  down = vec3(turn.sin() * tilt.sin(), turn.cos() * tilt.sin(), tilt.cos())
  corner = vec3(F64(grid.columns), F64(grid.rows), F64(grid.slices))
  cell_size = vec3<F64>(scale.across, scale.across, scale.down)
  size = corner.times(cell_size)
  height = width * 3 / 4
  zoom = fill * min(F64(width) / size.dot(right.abs()), F64(height) / size.dot(down.abs()))
  Camera { width, height, zoom, corner, cell_size, right, down, forward: right.cross(down) }
}

fn Camera.middle(self) -> Pixel { vec2(F64(@width), F64(@height)).scale(0.5) }

pub fn Camera.project(self, point: Vector) -> Pixel {
  offset = (point - @corner.scale(0.5)).times(@cell_size)
  @middle() + vec2(offset.dot(@right), offset.dot(@down)).scale(@zoom)
}

// The part of a line that's inside the block. `direction` is one cell long, and `length` is in
// cells. `normal` points out of the face that it enters by.
pub data Ray { start: Vector, direction: Vector, length: F64, normal: Vector }

pub fn Ray.at(self, distance: F64) -> Vector { @start + @direction.scale(distance) }

// Turns a real direction into a step of one cell.
pub fn Camera.in_cells(self, direction: Vector) -> Vector {
  direction.over(@cell_size).normalize_or_zero()
}

// Returns none if the line through this point of the picture misses the block.
pub fn Camera.ray_through(self, pixel: Pixel) -> Ray? {
  offset = (pixel - @middle()).scale(1 / @zoom)
  origin = @corner.scale(0.5) + (@right.scale(offset.x) + @down.scale(offset.y)).over(@cell_size)
  direction = @in_cells(@forward)
  var enter = -F64.infinity(), leave = F64.infinity(), normal = Vector.zero()
  for axis in [vec3(1.0, 0.0, 0.0), vec3(0.0, 1.0, 0.0), vec3(0.0, 0.0, 1.0)] {
    (from, speed, end) = (origin.dot(axis), direction.dot(axis), @corner.dot(axis))
    if speed == 0 {
      if from < 0 or from > end { return none }
      continue
    }

    (first, second) = (-from / speed, (end - from) / speed)
    if min(first, second) > enter {
      enter = min(first, second)
      normal = axis.scale(-speed.sign())
    }

    leave = min(leave, max(first, second))
  }

  if enter >= leave { return none }
  Ray { start: origin + direction.scale(enter), direction, length: leave - enter, normal }
}
