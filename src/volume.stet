// The block as rays see it: smooth bone, in stone that has a grain.
import parallel
import vectors { vec3 }
import ./camera { Vector }
import ./grid { Cell, Grid }
import ./survey { Survey }

// The surface of the bone is where `bone_level` crosses this.
pub const surface_level = 128.0

// Blurring alone would wear away thin bone and fill narrow gaps, so a cell's level is held on its
// own side of the surface.
const least_bone_level: u8 = 190
const greatest_stone_level: u8 = 100

pub data Voxel {
  blurred: u8,  // how much of the neighborhood is in a kept fragment
  level: u8,
  stone: u8,  // 0 for air or kept bone, and otherwise higher for denser stone
}

pub type Volume { grid: Grid, voxels: List<Voxel> }

pub fn Volume.new(survey: Survey, readings: [F64]) -> Volume {
  grid = survey.grid
  mask = parallel.map(survey.numbers, number => if survey.is_kept(number) { u8(255) } else { 0 })
  along_rows = blur(mask, stride: 1, extent: grid.columns)
  in_slices = blur(along_rows, stride: grid.columns, extent: grid.rows)
  blurred = blur(in_slices, stride: grid.columns * grid.rows, extent: grid.slices)
  (mean, spread) = stone_statistics(survey, readings)
  voxels = parallel.filled_by(mask.size, i => {
    deviations = if survey.cells[i] is :stone and spread > 0 {
      (readings[i] - mean) / spread
    } else {
      0.0
    }

    Voxel {
      blurred: blurred[i],
      level: if mask[i] > 0 {
        max(blurred[i], least_bone_level)
      } else {
        min(blurred[i], greatest_stone_level)
      },
      stone: if survey.cells[i] is :air or mask[i] > 0 {
        0
      } else {
        u8((128 + 50 * deviations).to_int_clamped(1, 255))
      },
    }
  })

  Volume { grid, voxels }
}

// Blurs along one axis, whose cells are `stride` apart.
fn blur(values: [u8], stride: Int, extent: Int) -> List<u8> {
  parallel.filled_by(values.size, i => {
    position = i / stride % extent
    before = if position > 0 { Int(values[i - stride]) } else { 0 }
    after = if position < extent - 1 { Int(values[i + stride]) } else { 0 }
    u8((before + 2 * Int(values[i]) + after) / 4)
  })
}

// Returns the mean and the standard deviation of the stone's readings.
fn stone_statistics(survey: Survey, readings: [F64]) -> (F64, F64) {
  var count = 0.0, mean = 0.0, squares = 0.0
  for i, reading in readings {
    if survey.cells[i] is not :stone { continue }
    count += 1
    step = reading - mean
    mean += step / count
    squares += step * (reading - mean)
  }

  (mean, (squares / max(count, 1)).sqrt())
}

// Returns the cell that a point is in. It may be outside the grid.
pub fn cell_of(point: Vector) -> Cell {
  whole = point.map(value => value.floor())
  limit = 1 << 60
  Cell {
    x: whole.x.to_int_clamped(-limit, limit),
    y: whole.y.to_int_clamped(-limit, limit),
    z: whole.z.to_int_clamped(-limit, limit),
  }
}

// Returns the fragment that a point on the surface belongs to. The cells around a point all touch,
// so there's only one.
pub fn fragment_near(survey: Survey, point: Vector) -> Int {
  first = cell_of(point - vec3(0.5, 0.5, 0.5))
  for corner in 0..8 {
    cell = Cell { x: first.x + corner % 2, y: first.y + corner / 2 % 2, z: first.z + corner / 4 }
    if not survey.grid.has(cell) { continue }
    number = survey.numbers[survey.grid.index_of(cell)]
    if survey.is_kept(number) { return number }
  }

  panic("the surface is always beside a kept cell")
}

// Outside the block, there's only air.
pub fn Volume.at(self, cell: Cell) -> Voxel {
  if @grid.has(cell) {
    @voxels[@grid.index_of(cell)]
  } else {
    Voxel { blurred: 0, level: 0, stone: 0 }
  }
}

pub fn Volume.bone_level(self, point: Vector) -> F64 { @interpolate(point, voxel => voxel.level) }

// Returns the share of a point's surroundings that's bone.
pub fn Volume.nearby_bone(self, point: Vector) -> F64 {
  @interpolate(point, voxel => voxel.blurred) / 255
}

// Points away from the bone. It's a slope for each cell, and has no set length.
pub fn Volume.outward(self, point: Vector) -> Vector {
  vec3(
    @fall_along(point, vec3(1.0, 0.0, 0.0)),
    @fall_along(point, vec3(0.0, 1.0, 0.0)),
    @fall_along(point, vec3(0.0, 0.0, 1.0)),
  )
}

fn Volume.fall_along(self, point: Vector, step: Vector) -> F64 {
  @nearby_bone(point - step) - @nearby_bone(point + step)
}

// Mixes a value from the eight cells whose centers are around a point.
fn Volume.interpolate(self, point: Vector, value: fn(Voxel) -> u8) -> F64 {
  shifted = point - vec3(0.5, 0.5, 0.5)
  first = cell_of(shifted)
  far = shifted - shifted.map(part => part.floor())
  var total = 0.0
  for dz, z_weight in [1 - far.z, far.z] {
    for dy, y_weight in [1 - far.y, far.y] {
      for dx, x_weight in [1 - far.x, far.x] {
        voxel = @at(Cell { x: first.x + dx, y: first.y + dy, z: first.z + dz })
        total += F64(value(voxel)) * x_weight * y_weight * z_weight
      }
    }
  }

  total
}
