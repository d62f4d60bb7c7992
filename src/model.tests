// Random blocks, and a slow, plain account of what's in them. It uses none of the program's code.
import random

// A reading of 0 is air, 1 is stone and 9 is bone. `fragment` is 0 unless it's bone.
data Point { x: Int, y: Int, z: Int, reading: Int, fragment: Int = 0 }

pub type Specimen {
  pub columns: Int,
  pub rows: Int,
  pub slices: Int,
  pub cell: F64,
  pub spacing: F64,
  pub smallest: Int,
  pub margin: F64,
  pub mapped: Int? = none,  // The one fragment that's to be mapped.
  points: List<Point>,
}

// These lengths give sums and products that print exactly.
const lengths = [0.5, 1.0, 2.0, 3.0, 7.0]

pub fn Specimen.new(seed: Int, has_margin: Bool) -> Specimen {
  var rng = random.new(seed), points = List<Point>()
  (columns, rows, slices) = (rng.between(1, 7), rng.between(1, 5), rng.between(1, 5))

  // A margin around much bone would cover the whole block.
  bone_percent = rng.between(5, 25) / if has_margin { 3 } else { 1 }
  for z in 0..slices {
    for y in 0..rows {
      for x in 0..columns {
        reading = if rng.below(100) < bone_percent { 9 } else if rng.chance(0.2) { 0 } else { 1 }
        points.push(Point { x, y, z, reading })
      }
    }
  }

  number_fragments(edit points)
  (cell, spacing) = (lengths[rng.below(lengths.size)], lengths[rng.below(lengths.size)])
  smallest = rng.between(1, if has_margin { 2 } else { 3 })
  margin = if has_margin { cell * F64(rng.between(1, 5)) / 2 } else { 0.0 }
  Specimen { columns, rows, slices, cell, spacing, smallest, margin, points }
}

// The same block once for each kept fragment, with that one to be mapped.
pub fn Specimen.one_at_a_time(self) -> List<Specimen> {
  kept = @pieces().filter(piece => piece.is_kept)
  kept.map(piece => Specimen { ..self, mapped: piece.number })
}

// Each chosen cell in turn merges all the groups that it touches.
fn groups_of(points: [Point], is_chosen: fn(Int) -> Bool) -> List<List<Int>> {
  var groups = List<List<Int>>()
  for i, point in points {
    if not is_chosen(point.reading) { continue }
    touched = groups.filter(group => group.any(other => touch(point, points[other])))
    groups.retain(group => not touched.has(group))
    groups.push(touched.flat_map(group => copy group) + [i])
  }

  groups
}

// Whether 8 or more touching cells each read under a third of a median that's above 0.
pub fn has_hollow(readings: [Int], columns: Int, rows: Int, median: Int) -> Bool {
  points = List.filled_by(readings.size, i => {
    Point { x: i % columns, y: i / columns % rows, z: i / columns / rows, reading: readings[i] }
  })

  median > 0 and groups_of(points, reading => 3 * reading < median).any(group => group.size >= 8)
}

fn number_fragments(edit points: List<Point>) {
  groups = groups_of(points, reading => reading == 9)
  for place, group in groups.sorted_by(group => (-group.size, group.sorted()[0])) {
    for i in group { points[i].fragment = place + 1 }
  }
}

fn touch(a: Point, b: Point) -> Bool {
  [a.x - b.x, a.y - b.y, a.z - b.z].all(gap => -1 <= gap <= 1)
}

pub fn Specimen.options(self) -> Text {
  "--threshold 5 --air 0 --smallest {@smallest} --cell {@cell} --spacing {@spacing}"
}

pub fn Specimen.map_options(self) -> Text {
  "{@options()} --margin {@margin}"
    + if @mapped is some(number) { " --fragment {number}" } else { "" }
}

pub fn Specimen.readings(self) -> Text { @slices_of(point => point.reading) }
pub fn Specimen.labels(self) -> Text { @slices_of(point => point.fragment) }

fn Specimen.slices_of(self, value: fn(Point) -> Int) -> Text {
  lines = @points.chunks(@columns).map(row => row.map(point => "{value(point)}").join(" ") + "\n")
  lines.chunks(@rows).map(slice => slice.join("")).join("\n")
}

// `ranges` has the columns, rows and slices that it spans.
pub data Piece { number: Int, volume: F64, is_kept: Bool, ranges: Text }

pub fn Specimen.pieces(self) -> List<Piece> {
  List.filled_by(@points.map(point => point.fragment).max() else 0, i => {
    own = @points.filter(point => point.fragment == i + 1)
    Piece {
      number: i + 1,
      volume: F64(own.size) * @cell * @cell * @spacing,
      is_kept: own.size >= @smallest,
      ranges: [own.map(point => point.x), own.map(point => point.y), own.map(point => point.z)]
        .map(places => "{places.sorted()[0] + 1}-{places.sorted()[places.size - 1] + 1}")
        .join(" "),
    }
  })
}

// Each face, and those that are at the left and upper edges of its map.
pub data Side { face: Text, beside: Text, above: Text }

pub const sides: List<Side> = [
  Side { face: "top", beside: "left", above: "back" },
  Side { face: "bottom", beside: "left", above: "front" },
  Side { face: "front", beside: "left", above: "top" },
  Side { face: "back", beside: "right", above: "top" },
  Side { face: "left", beside: "back", above: "top" },
  Side { face: "right", beside: "front", above: "top" },
]

fn Specimen.cells_from(self, face: Str, point: Point) -> Int {
  match face {
    "left" => point.x
    "right" => @columns - 1 - point.x
    "back" => point.y
    "front" => @rows - 1 - point.y
    "top" => point.z
    else => @slices - 1 - point.z
  }
}

// The millimeters from one cell to the next, going away from a face.
pub fn Specimen.pitch(self, face: Str) -> F64 {
  if face is "top" | "bottom" { @spacing } else { @cell }
}

// The square of the distance between two cells' nearest points.
fn Specimen.squared_distance(self, a: Point, b: Point) -> F64 {
  [(a.x, b.x, @cell), (a.y, b.y, @cell), (a.z, b.z, @spacing)].sum(((first, second, size)) => {
    (lower_end, upper_start) = (F64(min(first, second) + 1) * size, F64(max(first, second)) * size)
    if first == second { 0.0 } else { (upper_start - lower_end) * (upper_start - lower_end) }
  })
}

// The millimeters of rock over the first cell that's too near, and the fragment nearest to that.
pub data Burial { across: Int, down: Int, rock: F64, fragment: Int }

// Returns the map's rows.
pub fn Specimen.map(self, side: Side) -> List<List<Burial?>> {
  kept = @pieces().filter(piece => piece.is_kept).map(piece => piece.number)
  bone = @points.filter(point => kept.has(point.fragment))
  var rows = List<List<Burial?>>()
  for row in @sorted_layers(@points, side.above) {
    rows.push(@sorted_layers(row, side.beside).map(line => {
      if @mapped is some(number) and not @is_over(line, number) { return none }
      inward = line.sorted_by(point => @cells_from(side.face, point))
      at = try inward.find_where(
        point => kept.has(point.fragment)
          or bone.any(other => @squared_distance(point, other) < @margin * @margin)
      )
      nearest = bone.sorted_by(other => (@squared_distance(inward[at], other), other.fragment))[0]
      Burial {
        across: @cells_from(side.beside, inward[at]),
        down: @cells_from(side.above, inward[at]),
        rock: F64(inward[..at].count(point => point.reading != 0)) * @pitch(side.face),
        fragment: nearest.fragment,
      }
    }))
  }

  rows
}

// Whether a line has a cell of a fragment, or one that's too near to it.
fn Specimen.is_over(self, line: [Point], fragment: Int) -> Bool {
  own = @points.filter(point => point.fragment == fragment)
  line.any(
    point => own.has(point) or own.any(other => @squared_distance(point, other) < @margin * @margin)
  )
}

// Groups points by their distance from a face, with the nearest first.
fn Specimen.sorted_layers(self, points: [Point], face: Str) -> List<List<Point>> {
  sorted = points.sorted_by(point => @cells_from(face, point))
  sorted.chunks_by(point => @cells_from(face, point)).map(layer => copy layer)
}

pub fn Specimen.thinnest(self, side: Side) -> Burial? {
  burials = @map(side).flat_map(row => row.filter_map(spot => spot))
  burials.sorted_by(burial => burial.rock).first()
}

// Of an even count, it's the lower of the two in the middle.
pub fn model_median(values: [Int]) -> Int {
  values.filter(value => values.count(other => other <= value) * 2 >= values.size).sorted()[0]
}
