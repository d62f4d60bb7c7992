import ./grid { Cell }

pub fn center_of(cell: Cell) -> Vector {
  vec3(F64(cell.x) + 0.5, F64(cell.y) + 0.5, F64(cell.z) + 0.5)
}

const small_grid = Grid { columns: 6, rows: 4, slices: 3 }

fn camera_at(turn: F64, tilt: F64, spacing: F64 = 1) -> Camera {
  Camera(small_grid, Scale { down: spacing }, Viewpoint { turn, tilt }, 400)
}

test "the six straight views look at the six faces" {
  (turn, tilt, normal) = each(
    (0.0, 0.0, vec3(0.0, 1.0, 0.0)),
    (90.0, 0.0, vec3(1.0, 0.0, 0.0)),
    (180.0, 0.0, vec3(0.0, -1.0, 0.0)),
    (-90.0, 0.0, vec3(-1.0, 0.0, 0.0)),
    (0.0, 90.0, vec3(0.0, 0.0, -1.0)),
    (0.0, -90.0, vec3(0.0, 0.0, 1.0)),
  )

  expect camera_at(turn, tilt).ray_through(vec2(200.0, 150.0))?.normal == normal
}

test "the whole block is in the picture, and a point's ray passes through it" (
  turn: i16,
  tilt: i16,
) {
  camera = camera_at(F64(turn), F64(tilt), spacing: each(0.25, 1.0, 3.0))
  for index in 0..small_grid.cell_count() {
    point = center_of(small_grid.cell_at(index))
    pixel = camera.project(point)
    expect 0 < pixel.x < 400 and 0 < pixel.y < 300
    ray = camera.ray_through(pixel) else panic("the ray missed the block")
    distance = (point - ray.start).dot(ray.direction)
    expect 0 < distance < ray.length and (ray.at(distance) - point).length() < 1e-9
  }

  expect camera.ray_through(vec2(1.0, 150.0)) is none
}

test "slices that are further apart are drawn further apart" {
  camera = camera_at(0, 0, spacing: 2)
  step = camera.project(vec3(1.0, 0.0, 1.0)) - camera.project(vec3(0.0, 0.0, 0.0))
  expect step.y.is_near(2 * step.x, 1e-9) and step.x > 0
}
