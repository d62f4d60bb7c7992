// Invents a block to practice on: a skull and a few loose bones in layered, speckled stone.
import random { Rng }
import vectors { vec2, vec3 }
import ./block { Block }
import ./grid { Cell, Grid }
import ./skeleton { Point, Skeleton, between }

// A skull needs this many columns to show up at all.
pub type Columns = u16 where it >= 32, "has to be at least 32"

// How much denser the bone is than the stone, or lighter if it's negative.
pub type Contrast = i16

const stone_density = 100.0
const layer_swing = 7.0
const grain = 4.0  // The standard deviation of the noise in each reading.
const cells_for_each_speck = 20_000

// The block's length in the skeleton's units, and where its middle is in them.
const block_length = 3.2
const middle = vec3(-0.33, 0.0, 0.04)

// How the skeleton and the stone's layers lie in the block. The angles are in radians.
data Burial { skeleton: Skeleton, yaw: F64, pitch: F64, roll: F64, layers: Point }

fn bury(edit rng: Rng, cell: F64) -> Burial {
  Burial {
    skeleton: Skeleton(edit rng, cell),
    yaw: between(edit rng, -0.15, 0.15),
    pitch: between(edit rng, -0.1, 0.1),
    roll: between(edit rng, -0.3, 0.3),
    layers: vec3(between(edit rng, -2, 2), between(edit rng, -2, 2), 11.0),
  }
}

fn Burial.distance_to_bone(self, point: Point) -> F64 {
  level = point.xy().rotate(vec2(@yaw.cos(), @yaw.sin()))
  upright = vec2(level.x, point.z).rotate(vec2(@pitch.cos(), @pitch.sin()))
  across = vec2(level.y, upright.y).rotate(vec2(@roll.cos(), @roll.sin()))
  @skeleton.distance(middle + vec3(upright.x, across.x, across.y))
}

fn Burial.stone_at(self, point: Point) -> F64 {
  height = point.dot(@layers) + 0.5 * (point.x * 2.3).sin()
  stone_density + layer_swing * (0.6 * height.sin() + 0.4 * (height * 2.7 + 1).sin())
}

// Returns the middle of a cell, from the middle of the block, with z up.
fn point_of(grid: Grid, cell: Cell) -> Point {
  vec3(
    F64(2 * cell.x + 1 - grid.columns),
    F64(2 * cell.y + 1 - grid.rows),
    F64(grid.slices - 2 * cell.z - 1),
  ).scale(block_length / F64(2 * grid.columns))
}

pub fn invent(seed: Int, columns: Columns, contrast: Contrast) -> Block {
  cell_size = block_length / F64(columns)
  grid = Grid { columns, rows: Int(columns) * 9 / 16, slices: Int(columns) * 10 / 16 }
  var rng = random.new(seed)
  burial = bury(edit rng, cell_size)

  // Each row has its own stream of noise, so the block is the same on any number of cores.
  var readings = List.filled(grid.cell_count(), 0.0)
  readings.parallel_chunks(grid.columns, (start, edit row) => {
    var noise = random.stream(seed, start + 1)
    for x, edit reading in row {
      point = point_of(grid, grid.cell_at(start + x))
      bone_share = (0.5 - 2 * burial.distance_to_bone(point) / cell_size).clamp(0, 1)
      reading =
        (burial.stone_at(point) + F64(contrast) * bone_share + grain * noise.normal()).round()
    }
  })

  // Specks of mineral look like bone, and are there to be dropped as noise.
  for _ in 0..readings.size.ceil_div(cells_for_each_speck) {
    start = rng.below(readings.size - 2)
    for edit reading in readings[start..start + rng.between(1, 3)] {
      reading = stone_density + F64(contrast)
    }
  }

  Block { grid, readings }
}
