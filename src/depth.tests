import ./sketches { survey_of }

fn map_of(sketch: Str, face: Face, smallest: Int = 1) -> DepthMap {
  survey = survey_of(sketch, smallest)
  measure(Zone(survey, 0, Scale {}), face)
}

fn csv(sketch: Str, face: Face, smallest: Int = 1, scale: Scale = Scale {}) -> Text {
  map_of(sketch, face, smallest).csv(scale).trim().replace("\n", " ")
}

// One bone cell, near the left, the back and the top.
const lone_cell = "..... ..... ..... | ..... .#... ..... | ..... ..... ..... | ..... ..... ....."
const corner_cell = "#.. ... | ... ..."

test "each face is seen from outside" {
  expect csv(corner_cell, :top) == "0,-,- -,-,-"
  expect csv(corner_cell, :bottom) == "-,-,- 1,-,-"
  expect csv(corner_cell, :front) == "1,-,- -,-,-"
  expect csv(corner_cell, :back) == "-,-,0 -,-,-"
  expect csv(corner_cell, :left) == "0,- -,-"
  expect csv(corner_cell, :right) == "-,2 -,-"
}

test "thickness is in millimeters, with slices spaced differently from rows" {
  scale = Scale { across: 0.5, down: 3, is_known: true }
  thinnest = Face.all.map(face => {
    map = map_of(lone_cell, face)
    map.thinnest().map(spot => map.thickness(spot.cover, scale))
  })

  expect thinnest == [3.0, 6.0, 0.5, 0.5, 0.5, 1.5]
}

// The size of a cell is a whole number of nanometers here, so that the thickness is known exactly.
type Nanometers = Int where 1 <= it <= 1_000_000_000

test "a thickness loses only the digits after its sixth" (rock: u16, cell: Nanometers) {
  exact = Int(rock) * cell
  var last_digit = 1
  while exact / last_digit >= 1_000_000 and last_digit < 1_000_000 { last_digit *= 10 }
  kept = exact - exact % last_digit
  expected = "{kept / 1_000_000}.{(kept % 1_000_000).zero_pad(6)}".without_trailing_zeros()

  map = DepthMap { face: :top, width: 1, height: 1, covers: [Cover { rock, end: 0 }] }
  expect map.csv(Scale { down: F64(cell) / 1e6, is_known: true }) == "{expected}\n"
}

test "air isn't rock, and noise is" {
  expect csv("__._#.##.", :left, smallest: 2) == "3"
  expect csv("__._#.##.", :left, smallest: 1) == "1"
  expect csv("__._#.##.", :left, smallest: 3) == "-"
}

test "the thinnest spot is the first of those with the least rock" {
  expect map_of("#.... ..... ...## ...##", :right).thinnest()
    == Spot { across: 0, down: 0, cover: Cover { rock: 0, end: 19 } }
  expect map_of("...", :top).thinnest() is none
}

fn fragment_csv(
  sketch: Str,
  fragment: Int,
  face: Face,
  margin: F64 = 0,
  smallest: Int = 1,
) -> Text {
  survey = survey_of(sketch, smallest)
  map = measure(Zone(survey, margin, Scale {}, fragment), face)
  map.csv(Scale {}).trim().replace("\n", " ")
}

test "a map of one fragment spans the face, and leaves out the spots that aren't over it" {
  sketch = "......_ | ##..... | ......#"
  expect fragment_csv(sketch, 1, :top) == "1,1,x,x,x,x,x"
  expect fragment_csv(sketch, 2, :top) == "x,x,x,x,x,x,1"
  expect fragment_csv(sketch, 2, :top, margin: 1) == "x,x,x,x,x,1,0"
}

test "the way to one fragment stops at another, but not at noise" {
  sketch = "..... | .#... | ..... | ..... | ###.."
  expect fragment_csv(sketch, 1, :top) == "4,1,4,x,x"
  expect fragment_csv(sketch, 1, :top, smallest: 2) == "4,4,4,x,x"

  // A fragment that's wholly hidden still has its spots.
  expect fragment_csv(sketch, 2, :bottom) == "x,0,x,x,x"
}

test "the way to one fragment stops at another's margin, even if that one is off to the side" {
  sketch = "...... | ...... | ....#. | ...... | ...... | ...... | ###..."
  expect fragment_csv(sketch, 1, :top, margin: 1) == "5,5,5,1,x,x"
}

// The model starts from each bone cell, where the code starts from each spot on the face.
test "no bone is nearer to a face than its map says" (marks: [Bool; 24], face: Face) {
  rows = marks.chunks(4).map(row => row.map(is_bone => if is_bone { "#" } else { "." }).join(""))
  map = map_of(rows.chunks(3).map(slice => slice.join(" ")).join("|"), face)
  var expected = List.filled<Int?>(map.covers.size, none)
  for index, is_bone in marks {
    if not is_bone { continue }
    (x, y, z) = (index % 4, index / 4 % 3, index / 12)
    (spot, rock) = match face {
      :top => (y * 4 + x, z)
      :bottom => ((2 - y) * 4 + x, 1 - z)
      :front => (z * 4 + x, 2 - y)
      :back => (z * 4 + 3 - x, y)
      :left => (z * 3 + y, x)
      :right => (z * 3 + 2 - y, 3 - x)
    }

    expected[spot] = min(rock, expected[spot] else rock)
  }

  expect map.covers.map(cover => cover?.rock) == expected
}
