// Compares what's printed and mapped for small random blocks with the plain model.
import server/scenarios { run_command, write_file }
import ../main { with_tool }
import ../model { Piece, Side, Specimen, sides }
import ../sheet_reader { Panel, Sheet, read_sheet }

test "the survey, the labels and the CSV maps agree with a plain model" with scenarios {
  specimen = Specimen(each(0..40), has_margin: each(false, true))
  with_tool(() => {
    write_file("block", specimen.readings())
    surveyed = run_command("survey block {specimen.map_options()}").stdout
    expect surveyed.lines().map(line => line.words().list().join(" ")) == model_survey(specimen)
    expect run_command("labels block {specimen.options()}").stdout == specimen.labels()
    expect_csv_maps(specimen, no_depth: "-")
  })
}

test "a depth sheet, read by its own legend and rulers, agrees with a plain model" with scenarios {
  seed = each(0..40)
  specimen = Specimen(seed, has_margin: each(false, true))
  with_tool(() => {
    write_file("block", specimen.readings())
    expect_sheets(specimen, sides[seed % sides.size])
  })
}

test "the sheets and the CSV maps of each fragment agree with a plain model" with scenarios {
  seed = each(0..40)
  block = Specimen(seed, has_margin: each(false, true))
  with_tool(() => {
    write_file("block", block.readings())
    for specimen in block.one_at_a_time() {
      expect_csv_maps(specimen, no_depth: "x")
      expect_sheets(specimen, sides[seed % sides.size])
    }
  })
}

// What a survey should print, without the padding between its columns.
fn model_survey(specimen: Specimen) -> List<Text> {
  pieces = specimen.pieces()
  (kept, noise) = (pieces.filter(piece => piece.is_kept), pieces.filter(piece => not piece.is_kept))
  var lines: List<Text> = [
    "Block: {specimen.columns} x {specimen.rows} x {specimen.slices} cells (columns x rows x slices)",
    "Bone: density 5 or more (as given)",
    "Air: density 0 or less",
    "Kept: {count_of(kept)}",
    "Dropped as noise (under {specimen.smallest.with_noun("cell", "cells")} each): {count_of(noise)}",
    "All bone: {volume_of(pieces)}",
  ]

  if specimen.margin > 0 { lines.push("Margin: {specimen.margin} mm") }
  if kept.is_empty() { return lines }
  lines.append(["", "fragment volume columns rows slices"])
  for piece in kept {
    lines.push("{piece.number} {volume_of([piece])} {piece.ranges}")
  }

  heading = if specimen.margin > 0 { "safe depth" } else { "thinnest rock" }
  lines.append(["", "face {heading} over at"])
  for side in sides {
    spot = specimen.thinnest(side) else panic("a kept fragment lies under every face")
    across = (F64(spot.across) + 0.5) * specimen.pitch(side.beside)
    down = (F64(spot.down) + 0.5) * specimen.pitch(side.above)
    lines.push(
      "{side.face} {spot.rock} mm fragment {spot.fragment} "
        + "{across} mm from the {side.beside}, {down} mm from the {side.above}"
    )
  }

  lines
}

fn volume_of(pieces: [Piece]) -> Text {
  "{"{pieces.sum(piece => piece.volume)}".with_commas()} mm³"
}

fn count_of(pieces: [Piece]) -> Text {
  "{pieces.size.with_noun("fragment", "fragments")}, {volume_of(pieces)}"
}

fn expect_csv_maps(specimen: Specimen, no_depth: Str) {
  for side in sides {
    rows = specimen
      .map(side)
      .map(row => row.map(spot => spot.map(burial => "{burial.rock}") else no_depth))
    expect run_command(
      "depth block {specimen.map_options()} --face {side.face} --format csv"
    ).stdout == rows.map(row => row.join(",") + "\n").join("")
  }
}

// Reads the sheet of all six faces, and that of just one.
fn expect_sheets(specimen: Specimen, one_side: Side) {
  for (option, shown) in [("", sides), ("--face {one_side.face}", List.filled(1, one_side))] {
    sheet = read_sheet(run_command("depth block {specimen.map_options()} {option}").stdout)
    expect sheet.panels.map(panel => copy panel.face) == shown.map(side => copy side.face)
    zoom = sheet.panels[0].cell_size.0 / specimen.pitch(shown[0].beside)
    for i, panel in sheet.panels {
      expect sheet.panels[..i].all(earlier => is_past(panel, earlier))
      expect_colors(panel, sheet, specimen, shown[i])
      expect_to_scale(panel, zoom, specimen, shown[i])
      expect_ring_and_captions(panel, specimen, shown[i])
    }
  }
}

fn is_past(later: Panel, earlier: Panel) -> Bool {
  later.corner.0 > earlier.corner.0 + earlier.size.0
    or later.corner.1 > earlier.corner.1 + earlier.size.1
}

// Each spot has the color of the last thickness in the legend that its rock reaches.
fn expect_colors(panel: Panel, sheet: Sheet, specimen: Specimen, side: Side) {
  legend = sheet.legend
  if not legend.is_empty() {
    expect sheet.notes[1..] == match (specimen.margin > 0, specimen.mapped) {
      (true, none) => ["mm or more of safe depth", "safe right through"]
      (false, none) => ["mm or more", "no fragment below"]
      (true, some(fragment)) => ["mm or more of safe depth", "not over fragment {fragment}"]
      (false, some(fragment)) => ["mm or more", "not over fragment {fragment}"]
    }

    expect panel.bare_color == sheet.bare_color
  }

  expect Set.of(legend.map(swatch => copy swatch.color) + [panel.bare_color]).size
    == legend.size + 1
  burials = specimen.map(side).flat_map(row => row.filter_map(spot => spot))
  expect panel.colors == Map.of(burials, burial => {
    swatch = legend.last_where(swatch => swatch.thickness <= burial.rock)
      else panic("every color promises more than {burial.rock} mm")
    ((burial.across, burial.down), copy swatch.color)
  })
}

// `zoom` is in pixels for each millimeter.
fn expect_to_scale(panel: Panel, zoom: F64, specimen: Specimen, side: Side) {
  rows = specimen.map(side)
  (width, height) = (specimen.pitch(side.beside) * zoom, specimen.pitch(side.above) * zoom)
  expect panel.cell_size.0.is_near(width, 1e-9) and panel.cell_size.1.is_near(height, 1e-9)
  expect is_at(panel.size.0, F64(rows[0].size) * width)
  expect is_at(panel.size.1, F64(rows.size) * height)
  for (marks, length) in [(panel.marks_across, panel.size.0), (panel.marks_down, panel.size.1)] {
    expect marks[0].distance == 0
    for mark in marks {
      expect is_at(mark.at, mark.distance * zoom) and mark.at <= length
    }
  }
}

// The sheet gives places to a tenth of a pixel.
fn is_at(drawn: F64, exact: F64) -> Bool { (drawn - exact).abs() < 0.051 }

fn expect_ring_and_captions(panel: Panel, specimen: Specimen, side: Side) {
  expect panel.captions[..2]
    == [side.face.upper_ascii(), "{side.above} edge up, {side.beside} edge on the left"]
  thinnest = specimen.thinnest(side)
  expect panel.rings.is_empty() == (thinnest is none)
  spot = thinnest else return
  least = if specimen.margin > 0 { "Least safe depth" } else { "Thinnest" }
  expect panel.captions[2] == "{least} at the ring: {spot.rock} mm, over fragment {spot.fragment}"
  for (x, y) in panel.rings {
    expect is_at(x, (F64(spot.across) + 0.5) * panel.cell_size.0)
    expect is_at(y, (F64(spot.down) + 0.5) * panel.cell_size.1)
  }
}
