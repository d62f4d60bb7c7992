import random
import ./grid { Grid }

fn smooth_row(readings: [F64], radius: Radius, air: Air = :unknown) -> List<F64> {
  grid = Grid { columns: readings.size, rows: 1, slices: 1 }
  smooth(Frozen.of(Block { grid, readings }), radius, air).readings
}

test "an edge has fewer readings, and an even count takes the lower middle one" {
  expect smooth_row([9.0, 2, 7, 4, 5], 1) == [2, 7, 4, 5, 4]
  expect smooth_row([9.0, 2, 7, 4, 5], 2) == [7, 4, 5, 4, 5]
}

test "a crack of air stays open, and a lone cell of rock stays in the air" {
  expect smooth_row([5.0, 6, -1, 7, 8], 1, air: :up_to(0)) == [5, 5, -1, 7, 7]
  expect smooth_row([0.0, -2, 5, -1, 0], 2, air: :up_to(0)) == [0, -2, 5, -1, 0]
}

// The model looks at every pair of cells, and finds a median by counting.
test "each reading becomes the median of the solid ones around it" {
  var rng = random.new(each(0..40))
  (radius, air) = (each(0, 1, 2), each(Air.unknown, Air.up_to(-1)))
  grid = Grid { columns: rng.between(1, 7), rows: rng.between(1, 6), slices: rng.between(1, 6) }
  spread = if rng.chance(0.5) { 3 } else { 1000 }
  readings = List.filled_by(grid.cell_count(), _ => F64(rng.between(-spread, 2 * spread)) / 2)
  solid = List.filled_by(readings.size, i => i).filter(i => air is :unknown or readings[i] > -1)

  var expected = copy readings
  for i in solid {
    near = solid.filter(other => {
      (a, b) = (grid.cell_at(i), grid.cell_at(other))
      [a.x - b.x, a.y - b.y, a.z - b.z].all(offset => offset.abs() <= radius)
    })

    values = near.map(other => readings[other])
    upper_half = values.filter(value => 2 * values.count(other => other <= value) >= values.size)
    expected[i] = try upper_half.min()
  }

  expect smooth(Frozen.of(Block { grid, readings }), radius, air).value
    == Block { grid, readings: expected }
}
