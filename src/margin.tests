import random
import ./block { Block }
import ./sketches { bone_reading, sketch_rule, stone_reading, survey_of }

// Draws each cell that's too near as an x, in the order written.
fn drawn(is_too_near: [Bool]) -> Text {
  is_too_near.map(is_near => if is_near { "x" } else { "." }).join("")
}

fn marks(sketch: Str, margin: Margin, scale: Scale = Scale {}, smallest: Int = 1) -> Text {
  survey = survey_of(sketch, smallest)
  drawn(Zone(survey, margin, scale).is_too_near)
}

test "with no margin, only the bone is too near, and the least margin adds what touches it" {
  expect marks("..#..", 0) == "..x.."
  expect marks("..#..", each(5e-324, 0.5, 1.0)) == ".xxx."
}

test "noise gets no margin, and air doesn't stop one" {
  expect marks("#....##___.", 2, smallest: 2) == "...xxxxxx.."
}

test "exactly the margin is far enough, as the numbers are written" {
  scale = Scale { across: 0.3, down: 0.3, is_known: true }
  sketch = each("#.....", "# . . . . .", "#|.|.|.|.|.")
  expect marks(sketch, 0.9, scale) == "xxxx.."
  expect marks(sketch, 0.900000000000001, scale) == "xxxxx."
}

test "exactly the margin is far enough at a slant, as the numbers are written" {
  // The last cell is 3 columns of 0.1 and 2 slices of 0.2 from the bone.
  sketch = "#....|.....|.....|....."
  scale = Scale { across: 0.1, down: 0.2, is_known: true }
  expect marks(sketch, 0.5, scale) == "x".repeat(19) + "."
  expect marks(sketch, 0.500000000000001, scale) == "x".repeat(20)
}

test "a margin can be larger than the block, whatever the scale" {
  scale = Scale { across: each(1e-6, 1e6), down: each(1e-6, 1e6), is_known: true }
  margin = each(1e7, F64.max_value())
  expect marks("#.. ... ...|... ... ...|... ... ...", margin, scale) == "x".repeat(27)
  expect marks("... ...|... ...", margin, scale) == ".".repeat(12)
}

test "a focus has just the cells that are too near one fragment, and the zone keeps the rest" {
  (margin, fragment, expected) = each(
    (0.0, 1, "......xx..."),
    (0.0, 2, "...x......."),
    (2.0, 1, "....xxxxxx."),
    (2.0, 2, ".xxxxx....."),
    (3.0, 2, "xxxxxxx...."),
  )

  sketch = "...#..##..."
  survey = survey_of(sketch)
  zone = Zone(survey, margin, Scale {}, fragment)
  expect zone.focus is some(focus) and drawn(focus.is_too_near) == expected
  expect drawn(zone.is_too_near) == marks(sketch, margin)
}

// The model looks at every pair of cells, and has whole tenths of a millimeter.
test "a cell is too near just if some kept cell is less than the margin from it" {
  var rng = random.new(each(0..200))
  grid = Grid { columns: rng.between(1, 10), rows: rng.between(1, 10), slices: rng.between(1, 10) }
  readings = List.filled_by(grid.cell_count(), _ => if rng.chance(0.02) {
    bone_reading
  } else {
    stone_reading
  })

  survey = Survey(Block { grid, readings }, sketch_rule, 1)
  (across, down, margin) = (rng.between(1, 4), rng.between(1, 7), rng.between(1, 16))
  cells = List.filled_by(readings.size, index => grid.cell_at(index))
  bone = cells.filter(cell => readings[grid.index_of(cell)] == bone_reading)
  expected = cells.map(a => bone.any(b => {
    sides = [(a.x - b.x, across), (a.y - b.y, across), (a.z - b.z, down)]
    sides.sum(((offset, size)) => ((offset.abs() - offset.sign().abs()) * size).pow(2))
      < margin * margin
  }))

  scale = Scale { across: F64(across) / 10, down: F64(down) / 10, is_known: true }
  expect Zone(survey, F64(margin) / 10, scale).is_too_near == expected
}

// The fragment that's nearest to each cell, in the order written.
fn nearest(sketch: Str, scale: Scale = Scale {}, smallest: Int = 1) -> Text {
  survey = survey_of(sketch, smallest)
  zone = Zone(survey, 100, scale)
  List.filled_by(survey.cells.size, index => "{zone.nearest_fragment(index)}").join("")
}

test "the nearest fragment is named, or the lower number in a tie" {
  expect nearest(each("#.....##", "# . . . . . # #", "#|.|.|.|.|.|#|#")) == "22211111"
  expect nearest(each("##.....#", "# # . . . . . #", "#|#|.|.|.|.|.|#")) == "11111222"
  expect nearest("#.....##", smallest: 2) == "11111111"
}

test "a tie between a slice and a row goes by the numbers as written" {
  // From the first cell, fragment 1 is three columns off, and fragment 2 is one slice down.
  sketch = "....##|......|#....."
  expect nearest(sketch, Scale { across: 0.1, down: 0.3, is_known: true }).starts_with("1")
  expect nearest(sketch, Scale { across: 0.1, down: 0.299, is_known: true }).starts_with("2")
}
