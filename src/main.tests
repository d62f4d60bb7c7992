// What the tests in scenes/ share. Those run the real main on a simulated machine.
import random
import server/scenarios {
  CommandResult, check_concurrent, read_file, read_file_bytes, run_command, write_file,
}
import ./model { Piece, Side, Specimen, has_hollow, sides }
import ./sheet_reader { Panel, Sheet, elements, number, read_sheet, words_in }
import ./sketches { readings_of, text_of }

pub fn with_tool(scene: fn()) { scenarios.run(main, autostart: false, scene) }

pub fn refusal(exit_code: u8, message: Str) -> CommandResult {
  CommandResult { exit_code, stderr: "fossil: {message}\n" }
}

pub const ask_for_threshold = "Look at `fossil histogram`, and give a threshold with --threshold"

pub const no_clear_split =
  refusal(1, "the densities show no clear split between bone and stone. {ask_for_threshold}.")

// `sign` is what suggests air, and `density` is offered for it.
pub fn question_about_air(sign: Str, density: F64) -> CommandResult {
  refusal(
    1,
    "{sign}. If the lightest group is air, leave it out with --air={density}. "
      + "If the scan has no air, say so with --air=none.",
  )
}

pub const commands_that_survey: List<Text> = ["survey", "depth", "labels", "view --width 16"]

// A block whose slices, from the top, each have one density in all their 4 x 2 cells.
pub fn layers(densities: [Int]) -> Text {
  densities.map(density => "{density} {density} {density} {density}\n".repeat(2)).join("\n")
}

// A plate of bone in stone, with air on its left. Each reading is off by up to `noise`.
pub fn boulder(air: Int, stone: Int, bone: Int, noise: Int) -> Text {
  var rng = random.new(1)
  row = [air, air, stone, stone, stone, bone, stone, stone]
  rows = List.filled_by(60, _ => row.map(mean => "{mean + rng.between(-noise, noise)}").join(" "))
  rows.join("\n")
}

// Air, a plaster jacket, and stone with a layer of bone.
pub const jacketed_layers = [-1000, 400, 1500, 1500, 2200, 1500]

// The crack is one cell wide, so that a median closes it.
pub const cracked_block =
  "{"1500 1500 -1000 1500 1500 1500 2200 2200 2200\n".repeat(4)}\n".repeat(3)

// One fragment of 3 cells, and two specks.
pub const small_block = """
  1 1 1 1 1 1
  1 1 1 1 1 9
  1 1 1 1 1 1

  1 1 1 1 1 1
  1 9 9 1 1 1
  1 1 1 1 1 1

  1 1 1 1 1 1
  1 1 1 1 1 1
  1 1 8 1 1 9
  """

test "thin bone shows on a wide block's sheet" with scenarios {
  stone = "{"100 ".repeat(1000)}\n".repeat(10)
  bones = "{"{"100 ".repeat(25)}170 {"100 ".repeat(24)}".repeat(20)}\n".repeat(10)
  with_tool(() => {
    sheet = read_sheet(run_command("depth -", input: [stone, stone, bones].join("\n")).stdout)
    expect sheet.legend[2].thickness == 2
    for bone in 0..20 {
      expect sheet.panels[0].color_at((F64(bone) * 50 + 25.5) * 0.44, 2) == sheet.legend[2].color
    }
  })
}

const two_fragments = readings_of("""
  ........ ........ ........ |
  .#...... ........ ........ |
  ##...... .#...... ........ |
  ##...... ......#. ......##
  """)

test "a map of one fragment has an x at every other spot" with scenarios {
  with_tool(() => {
    write_file("two.txt", two_fragments)
    command = "depth two.txt -t 135 --smallest 1 --format csv"
    top = run_command("{command} --face top --fragment 1")
    expect top.exit_code == 0
      and top.stdout == "2,1,x,x,x,x,x,x\nx,2,x,x,x,x,x,x\nx,x,x,x,x,x,x,x\n"
    expect run_command("{command} --face back --fragment 2") == CommandResult {
      stdout: "x,x,x,x,x,x,x,x\n".repeat(3) + "2,1,x,x,x,x,x,x\n",
      stderr: """
        Block: 8 x 3 x 4 cells (columns x rows x slices)
        Bone: density 135 or more (as given)
        Kept: 2 fragments, 9 cells
        Dropped as noise (under 1 cell each): 0 fragments, 0 cells
        All bone: 9 cells
        Mapped: fragment 2

        """,
    }
  })
}

// Two fragments, under some air and a speck.
const worn_block = readings_of("""
  __..... _...._. | _...#.. ....... | ....... ....... |
  ....##. .....#. | ##..... ....... | ##..... #......
  """)

test "over one fragment, air isn't counted and noise is rock" with scenarios {
  with_tool(() => {
    options = "-t 135 --air 50 --smallest 2 --cell 0.5 --spacing 1.5 --face top --format csv"
    mapped = run_command("depth - {options} --fragment 2", input: worn_block)
    expect mapped.exit_code == 0 and mapped.stdout == "x,x,x,x,4.5,4.5,x\nx,x,x,x,x,3,x\n"
  })
}

const far_apart = readings_of(
  "............ ............ |".repeat(3) + ".#.......... ............ | .#.......#.. .#.........."
)

test "with a margin, a map of one fragment has the spots that come too near it" with scenarios {
  with_tool(() => {
    options = "-t 135 --smallest 1 --cell 2 --margin 3 --face top --format csv"
    mapped = run_command("depth - {options} --fragment 2", input: far_apart)
    expect mapped.exit_code == 0 and mapped.stdout == "x,x,x,x,x,x,x,4,4,4,4,4\n".repeat(2)
    expect mapped.stderr.ends_with("All bone: 32 mm³\nMargin: 3 mm\nMapped: fragment 2\n")
  })
}

test "a map of one fragment never has me chip through another, or into its margin" with scenarios {
  with_tool(() => {
    write_file("block", readings_of("..... | ..... | ###.. | ..... | ..... | ..... | ..##."))
    command = "depth block -t 135 --smallest 1 --face top --format csv --fragment 2"
    expect run_command(command).stdout == "x,x,2,6,x\n"
    expect run_command("{command} --margin 1").stdout == "x,1,1,1,5\n"
  })
}

test "choosing a fragment adds a line under a sheet, and changes no total" with scenarios {
  with_tool(() => {
    write_file("block", worn_block)
    command = "depth block -t 135 --air 50 --smallest 2 --face top {each("", "--margin 1")}"
    (whole, one) = (run_command(command), run_command("{command} --fragment 2 -o one.svg"))
    expect one == CommandResult { stderr: "{whole.stderr}Mapped: fragment 2\n" }
    sheet = read_sheet(read_file("one.svg") else panic("it wasn't saved"))
    expect sheet.panels[0].captions[3..].map(line => "{line}\n").join("") == one.stderr
  })
}

test "a fragment is chosen by its number in the smoothed block" with scenarios {
  with_tool(() => {
    // Smoothing erases the speck, and joins the two halves into what's then the larger fragment.
    write_file("block", readings_of("####....#....###.###..."))
    command = "depth block -t 135 --smallest 1 --face top --format csv --smooth 1"
    expect run_command("{command} --fragment 1").stdout == "x,".repeat(13) + "0,0,0,0,0,0,0,x,x,x\n"
    expect run_command("{command} --fragment 3") == not_kept("3", "2 fragments were")
  })
}

fn not_kept(number: Str, kept: Str) -> CommandResult {
  refusal(2, "--fragment {number} isn't in the survey's table, where {kept} kept")
}

test "noise, or a number that no fragment has, is refused with the count that was kept"
    with scenarios {
  with_tool(() => {
    write_file("worn.txt", worn_block)
    number = each("3", "4", "9223372036854775807", "99999999999999999999")
    command = "depth worn.txt -t 135 --air 50 --face top --format csv --fragment {number}"
    for (smallest, kept) in [
      (2, "2 fragments were"),
      (4, "1 fragment was"),
      (8, "0 fragments were"),
    ] {
      expect run_command("{command} --smallest {smallest}") == not_kept(number, kept)
      expect run_command("{command} --smallest {smallest} -o out") == not_kept(number, kept)
    }

    expect read_file("out") is none
    expect run_command("depth - -t 135 --smallest 1 --fragment 3", input: far_apart)
      == not_kept("3", "2 fragments were")
  })
}

test "a stop for air, or for no clear split, comes before the refusal of a --fragment"
    with scenarios {
  with_tool(() => {
    options = "--smallest 2 --face top --format csv --fragment 9"
    expect run_command("depth - -t 135 {options}", input: worn_block)
      == question_about_air("the densities below the threshold part at 50", 50)
    expect run_command("depth - {options}", input: "1 2 3 4 5") == no_clear_split
  })
}

test "--fragment takes only a whole number of 1 or more" with scenarios {
  with_tool(() => {
    write_file("block", far_apart)
    command = "depth block -t 135 --smallest 1"
    expect run_command("{command} --fragment {each("0", "-1")}")
      == refusal(2, "--fragment: has to be at least 1 (see --help)")
    expect run_command("{command} --fragment={each("1.5", "x", "1,2", "")}")
      == refusal(2, "--fragment must be a whole number (see --help)")
  })
}

test "only depth takes a fragment" with scenarios {
  with_tool(() => {
    command = "{each("histogram", "survey", "view --width 16", "labels")} -"
    block = layers([100, 200, 100])
    expect run_command(command, input: block).exit_code == 0
    expect run_command("{command} --fragment 1", input: block).exit_code == 2
  })
}

test "a survey lists the fragments, and counts the noise" with scenarios {
  with_tool(() => {
    expect run_command("survey - --air none --smallest 2", input: small_block) == CommandResult {
      stdout: """
        Block: 6 x 3 x 3 cells (columns x rows x slices)
        Bone: density 5 or more (chosen from the histogram)
        Kept: 1 fragment, 3 cells
        Dropped as noise (under 2 cells each): 2 fragments, 2 cells
        All bone: 5 cells

        fragment   volume  columns  rows  slices
               1  3 cells  2-3      2-3   2-3

        face    thinnest rock  over        at
        top            1 cell  fragment 1  1.5 cells from the left, 1.5 cells from the back
        bottom        0 cells  fragment 1  2.5 cells from the left, 0.5 cells from the front
        front         0 cells  fragment 1  2.5 cells from the left, 2.5 cells from the top
        back           1 cell  fragment 1  3.5 cells from the right, 1.5 cells from the top
        left           1 cell  fragment 1  1.5 cells from the back, 1.5 cells from the top
        right         3 cells  fragment 1  1.5 cells from the front, 1.5 cells from the top

        """,
    }
  })
}

test "a fragment of 8 cells is kept and one of 7 is counted as noise, even on a sheet"
    with scenarios {
  with_tool(() => {
    write_file("block", "9 ".repeat(8) + "1 ".repeat(20) + "9 ".repeat(7))
    shown = run_command("{each("survey", "depth", "view --width 16")} block --air none").stdout
    expect shown.contains("Kept: 1 fragment, 8 cells")
    expect shown.contains("Dropped as noise (under 8 cells each): 1 fragment, 7 cells")
  })
}

test "volumes are in cubic millimeters once a cell's size is known" with scenarios {
  with_tool(() => {
    write_file("block", small_block)
    expect run_command("survey block --air none --cell 2").stdout.contains("All bone: 40 mm³\n")
    expect run_command("survey block --air none --cell 2 --spacing 0.5").stdout
      .contains("All bone: 10 mm³\n")
    expect run_command(
      "survey block --air none {each("--spacing 1", "--cell 0", "--smallest 0")}"
    ).exit_code == 2
  })
}

test "bone can be lighter than the stone, and a block that's mostly bone gets a warning"
    with scenarios {
  with_tool(() => {
    write_file("block", "9 9 1 9 9")
    lighter = run_command("survey block --air none --bone lighter")
    expect lighter.stdout.contains("All bone: 1 cell\n") and lighter.stderr == ""
    expect lighter.stdout.contains("Bone: density less than 5 (chosen from the histogram)\n")
    expect run_command("survey block --air none").stderr.contains("more bone than stone")
  })
}

test "a face's thicknesses come as CSV" with scenarios {
  with_tool(() => {
    expect run_command(
      "depth - --air none --face top --format csv --smallest 2 --cell 0.5",
      input: small_block,
    )
      == CommandResult {
        stdout: "-,-,-,-,-,-\n-,0.5,0.5,-,-,-\n-,-,1,-,-,-\n",
        stderr: """
            Block: 6 x 3 x 3 cells (columns x rows x slices)
            Bone: density 5 or more (chosen from the histogram)
            Kept: 1 fragment, 0.375 mm³
            Dropped as noise (under 2 cells each): 2 fragments, 0.25 mm³
            All bone: 0.625 mm³

            """,
      }
  })
}

test "a thickness is rounded down, wherever it's shown" with scenarios {
  with_tool(() => {
    write_file("block", "1 9 1")
    options = "block --air none --smallest 1 --cell 0.1234567"
    expect run_command("depth {options} --face left --format csv").stdout == "0.123456\n"
    expect run_command("depth {options} --face left").stdout.contains("ring: 0.123456 mm")
    expect run_command("survey {options}").stdout.contains("0.123456 mm  fragment 1")
  })
}

test "a view can be a PPM picture, which changes with the viewpoint" with scenarios {
  with_tool(() => {
    write_file("block", small_block)
    expect run_command("view block --air none --smallest 2 --width 40 -o a.ppm").exit_code == 0
    expect run_command(
      "view block --air none --smallest 2 --width 40 --turn -70 -o b.ppm"
    ).exit_code == 0
    picture = read_file_bytes("a.ppm") else panic("it wasn't saved")
    header = "P6\n40 30\n255\n"
    expect picture.starts_with(header) and picture.size == header.size + 40 * 30 * 3
    expect read_file_bytes("b.ppm") != picture
    refused = each("--turn nan", "--tilt inf", "--width 15", "--opacity 100")
    expect run_command("view block --air none {refused}").exit_code == 2
  })
}

test "a view follows its options for the viewpoint and the spacing" with scenarios {
  with_tool(() => {
    write_file("block", small_block)
    drawn = run_command("view block --air none --width 16 --turn 135 --tilt=-30").stdout
    expect Face.all.filter(face => drawn.contains(">{face.name.upper_ascii()}<"))
      == [:bottom, :back, :right]

    for spacing in [1, 3] {
      _ = run_command(
        "view block --air none --width 16 --cell 1 --spacing {spacing} -o {spacing}.ppm"
      )
    }

    expect read_file_bytes("1.ppm") != read_file_bytes("3.ppm")
  })
}

test "changing the viewpoint never changes a volume" (turn: i16, tilt: i16) with scenarios {
  with_tool(() => {
    write_file("block", small_block)
    options = "--smallest 1 --cell 2 --spacing 3"
    viewed = run_command("view block --air none {options} --width 16 --turn {turn} --tilt {tilt}")
    volumes = viewed.stdout.lines().filter(line => line.contains("font-size=\"14\""))
    expect volumes.map(line => line.cut('>').1)
      == ["36 mm³</text>", "12 mm³</text>", "12 mm³</text>"]
    expect viewed.stderr.contains("All bone: 60 mm³\n")
  })
}

test "every bone cell has a label, and noise has the last numbers" with scenarios {
  with_tool(() => {
    expect run_command("labels - --air none --smallest 2", input: small_block).stdout == """
      0 0 0 0 0 0
      0 0 0 0 0 2
      0 0 0 0 0 0

      0 0 0 0 0 0
      0 1 1 0 0 0
      0 0 0 0 0 0

      0 0 0 0 0 0
      0 0 0 0 0 0
      0 0 1 0 0 3

      """
  })
}

fn volume_of(pieces: [Piece]) -> Text {
  "{"{pieces.sum(piece => piece.volume)}".with_commas()} mm³"
}

fn count_of(pieces: [Piece]) -> Text {
  "{pieces.size.with_noun("fragment", "fragments")}, {volume_of(pieces)}"
}

// What a survey should print, without the padding between its columns.
fn model_survey(specimen: Specimen) -> List<Text> {
  pieces = specimen.pieces()
  (kept, noise) = (pieces.filter(piece => piece.is_kept), pieces.filter(piece => not piece.is_kept))
  var lines: List<Text> = [
    "Block: {specimen.columns} x {specimen.rows} x {specimen.slices} cells (columns x rows x slices)",
    "Bone: density 5 or more (as given)",
    "Air: density 0 or less",
    "Kept: {count_of(kept)}",
    "Dropped as noise (under {specimen.smallest.with_noun("cell", "cells")} each): {count_of(noise)}",
    "All bone: {volume_of(pieces)}",
  ]

  if specimen.margin > 0 { lines.push("Margin: {specimen.margin} mm") }
  if kept.is_empty() { return lines }
  lines.append(["", "fragment volume columns rows slices"])
  for piece in kept {
    lines.push("{piece.number} {volume_of([piece])} {piece.ranges}")
  }

  heading = if specimen.margin > 0 { "safe depth" } else { "thinnest rock" }
  lines.append(["", "face {heading} over at"])
  for side in sides {
    spot = specimen.thinnest(side) else panic("a kept fragment lies under every face")
    across = (F64(spot.across) + 0.5) * specimen.pitch(side.beside)
    down = (F64(spot.down) + 0.5) * specimen.pitch(side.above)
    lines.push(
      "{side.face} {spot.rock} mm fragment {spot.fragment} "
        + "{across} mm from the {side.beside}, {down} mm from the {side.above}"
    )
  }

  lines
}

test "the survey, the labels and the CSV maps agree with a plain model" with scenarios {
  specimen = Specimen(each(0..40), has_margin: each(false, true))
  with_tool(() => {
    write_file("block", specimen.readings())
    surveyed = run_command("survey block {specimen.map_options()}").stdout
    expect surveyed.lines().map(line => line.words().list().join(" ")) == model_survey(specimen)
    expect run_command("labels block {specimen.options()}").stdout == specimen.labels()
    expect_csv_maps(specimen, no_depth: "-")
  })
}

fn expect_csv_maps(specimen: Specimen, no_depth: Str) {
  for side in sides {
    rows = specimen
      .map(side)
      .map(row => row.map(spot => spot.map(burial => "{burial.rock}") else no_depth))
    expect run_command(
      "depth block {specimen.map_options()} --face {side.face} --format csv"
    ).stdout == rows.map(row => row.join(",") + "\n").join("")
  }
}

// Each spot has the color of the last thickness in the legend that its rock reaches.
fn expect_colors(panel: Panel, sheet: Sheet, specimen: Specimen, side: Side) {
  legend = sheet.legend
  if not legend.is_empty() {
    expect sheet.notes[1..] == match (specimen.margin > 0, specimen.mapped) {
      (true, none) => ["mm or more of safe depth", "safe right through"]
      (false, none) => ["mm or more", "no fragment below"]
      (true, some(fragment)) => ["mm or more of safe depth", "not over fragment {fragment}"]
      (false, some(fragment)) => ["mm or more", "not over fragment {fragment}"]
    }

    expect panel.bare_color == sheet.bare_color
  }

  expect Set.of(legend.map(swatch => copy swatch.color) + [panel.bare_color]).size
    == legend.size + 1
  burials = specimen.map(side).flat_map(row => row.filter_map(spot => spot))
  expect panel.colors == Map.of(burials, burial => {
    swatch = legend.last_where(swatch => swatch.thickness <= burial.rock)
      else panic("every color promises more than {burial.rock} mm")
    ((burial.across, burial.down), copy swatch.color)
  })
}

// The sheet gives places to a tenth of a pixel.
fn is_at(drawn: F64, exact: F64) -> Bool { (drawn - exact).abs() < 0.051 }

// `zoom` is in pixels for each millimeter.
fn expect_to_scale(panel: Panel, zoom: F64, specimen: Specimen, side: Side) {
  rows = specimen.map(side)
  (width, height) = (specimen.pitch(side.beside) * zoom, specimen.pitch(side.above) * zoom)
  expect panel.cell_size.0.is_near(width, 1e-9) and panel.cell_size.1.is_near(height, 1e-9)
  expect is_at(panel.size.0, F64(rows[0].size) * width)
  expect is_at(panel.size.1, F64(rows.size) * height)
  for (marks, length) in [(panel.marks_across, panel.size.0), (panel.marks_down, panel.size.1)] {
    expect marks[0].distance == 0
    for mark in marks {
      expect is_at(mark.at, mark.distance * zoom) and mark.at <= length
    }
  }
}

fn is_past(later: Panel, earlier: Panel) -> Bool {
  later.corner.0 > earlier.corner.0 + earlier.size.0
    or later.corner.1 > earlier.corner.1 + earlier.size.1
}

fn expect_ring_and_captions(panel: Panel, specimen: Specimen, side: Side) {
  expect panel.captions[..2]
    == [side.face.upper_ascii(), "{side.above} edge up, {side.beside} edge on the left"]
  thinnest = specimen.thinnest(side)
  expect panel.rings.is_empty() == (thinnest is none)
  spot = thinnest else return
  least = if specimen.margin > 0 { "Least safe depth" } else { "Thinnest" }
  expect panel.captions[2] == "{least} at the ring: {spot.rock} mm, over fragment {spot.fragment}"
  for (x, y) in panel.rings {
    expect is_at(x, (F64(spot.across) + 0.5) * panel.cell_size.0)
    expect is_at(y, (F64(spot.down) + 0.5) * panel.cell_size.1)
  }
}

// Reads the sheet of all six faces, and that of just one.
fn expect_sheets(specimen: Specimen, one_side: Side) {
  for (option, shown) in [("", sides), ("--face {one_side.face}", List.filled(1, one_side))] {
    sheet = read_sheet(run_command("depth block {specimen.map_options()} {option}").stdout)
    expect sheet.panels.map(panel => copy panel.face) == shown.map(side => copy side.face)
    zoom = sheet.panels[0].cell_size.0 / specimen.pitch(shown[0].beside)
    for i, panel in sheet.panels {
      expect sheet.panels[..i].all(earlier => is_past(panel, earlier))
      expect_colors(panel, sheet, specimen, shown[i])
      expect_to_scale(panel, zoom, specimen, shown[i])
      expect_ring_and_captions(panel, specimen, shown[i])
    }
  }
}

test "a depth sheet, read by its own legend and rulers, agrees with a plain model" with scenarios {
  seed = each(0..40)
  specimen = Specimen(seed, has_margin: each(false, true))
  with_tool(() => {
    write_file("block", specimen.readings())
    expect_sheets(specimen, sides[seed % sides.size])
  })
}

test "the sheets and the CSV maps of each fragment agree with a plain model" with scenarios {
  seed = each(0..40)
  block = Specimen(seed, has_margin: each(false, true))
  with_tool(() => {
    write_file("block", block.readings())
    for specimen in block.one_at_a_time() {
      expect_csv_maps(specimen, no_depth: "x")
      expect_sheets(specimen, sides[seed % sides.size])
    }
  })
}
