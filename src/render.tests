import ./camera { Viewpoint }
import ./depth { Face }
import ./grid { Cell }
import ./margin { Zone }
import ./scale { Millimeters, Scale }
import ./sketches { block_of, survey_of }

fn look(
  sketch: Str,
  turn: F64 = 0,
  tilt: F64 = 0,
  opacity: Opacity = 50,
  scale: Scale = Scale {},
) -> (Camera, View) {
  block = block_of(sketch)
  camera = Camera(block.grid, scale, Viewpoint { turn, tilt }, 64)
  (camera, render(survey_of(sketch), block.readings, camera, opacity))
}

fn pixel_of(seen_by: Camera, cell: Cell) -> Int {
  at = seen_by.project(camera.center_of(cell))
  at.y.floor().to_int_clamped() * seen_by.width + at.x.floor().to_int_clamped()
}

fn brightness(sketch: Str, opacity: Opacity) -> Int {
  (_, view) = look(sketch, opacity: opacity)
  view.picture.pixels[24 * 64 + 32].sum(level => Int(level))
}

test "a lone cell of bone shows from any angle, where it should" (turn: i16, tilt: i16) {
  (seen_by, view) = look("... ..# | ... ...", F64(turn), F64(tilt))
  expect view.fragments[pixel_of(seen_by, Cell { x: 2, y: 1, z: 0 })] == 1
  expect view.fragments.count(fragment => fragment == 1) < 200
}

test "a straight view shows the same fragments as that face's map" {
  (face, turn, tilt) = each(
    (Face.top, 0.0, 90.0),
    (Face.bottom, 0.0, -90.0),
    (Face.front, 0.0, 0.0),
    (Face.back, 180.0, 0.0),
    (Face.left, 270.0, 0.0),
    (Face.right, 90.0, 0.0),
  )

  sketch = "##.# .... #... | .... .... #..# | #... .... ...#"
  (seen_by, view) = look(sketch, turn, tilt)
  survey = survey_of(sketch)
  map = depth.measure(Zone(survey, 0, Scale {}), face)
  for spot, cover in map.covers {
    x = 32 + (F64(spot % map.width) + 0.5 - F64(map.width) / 2) * seen_by.zoom
    y = 24 + (F64(spot / map.width) + 0.5 - F64(map.height) / 2) * seen_by.zoom
    shown = view.fragments[y.floor().to_int_clamped() * 64 + x.floor().to_int_clamped()]
    expect shown == (cover.map(found => survey.numbers[found.end]) else 0)
  }
}

test "bone is dimmer behind more stone, or stone that's more opaque" {
  expect brightness(". . . # .", 80) > brightness(". # . . .", 80)
  expect brightness(". # . . .", 20) > brightness(". # . . .", 80)
  expect brightness(". # _ _ _", 80) == brightness(". # _ _ _", 0)
}

test "any block can be drawn at any scale, from any angle" (
  turn: F64,
  tilt: F64,
  across: Millimeters,
  down: Millimeters,
) {
  if not turn.is_finite() or not tilt.is_finite() { return }  // The command line refuses these.
  (_, view) = look(each("#", "_", "#. _#|.. ##"), turn, tilt, scale: Scale { across, down })
  expect view.picture.pixels.size == 64 * 48
}
