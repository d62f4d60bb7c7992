// What the tests in scenes/ share. Those run the real main on a simulated machine.
import random
import server/scenarios {
  CommandResult, check_concurrent, read_file, read_file_bytes, run_command, write_file,
}
import ./sheet_reader { Panel, Sheet, elements, number, read_sheet, words_in }

pub fn with_tool(scene: fn()) { scenarios.run(main, autostart: false, scene) }

pub fn refusal(exit_code: u8, message: Str) -> CommandResult {
  CommandResult { exit_code, stderr: "fossil: {message}\n" }
}

pub const ask_for_threshold = "Look at `fossil histogram`, and give a threshold with --threshold"

pub const no_clear_split =
  refusal(1, "the densities show no clear split between bone and stone. {ask_for_threshold}.")

// `sign` is what suggests air, and `density` is offered for it.
pub fn question_about_air(sign: Str, density: F64) -> CommandResult {
  refusal(
    1,
    "{sign}. If the lightest group is air, leave it out with --air={density}. "
      + "If the scan has no air, say so with --air=none.",
  )
}

pub const commands_that_survey: List<Text> = ["survey", "depth", "labels", "view --width 16"]

// A block whose slices, from the top, each have one density in all their 4 x 2 cells.
pub fn layers(densities: [Int]) -> Text {
  densities.map(density => "{density} {density} {density} {density}\n".repeat(2)).join("\n")
}

// A plate of bone in stone, with air on its left. Each reading is off by up to `noise`.
pub fn boulder(air: Int, stone: Int, bone: Int, noise: Int) -> Text {
  var rng = random.new(1)
  row = [air, air, stone, stone, stone, bone, stone, stone]
  rows = List.filled_by(60, _ => row.map(mean => "{mean + rng.between(-noise, noise)}").join(" "))
  rows.join("\n")
}

// Air, a plaster jacket, and stone with a layer of bone.
pub const jacketed_layers = [-1000, 400, 1500, 1500, 2200, 1500]

// The crack is one cell wide, so that a median closes it.
pub const cracked_block =
  "{"1500 1500 -1000 1500 1500 1500 2200 2200 2200\n".repeat(4)}\n".repeat(3)

// One fragment of 3 cells, and two specks.
pub const small_block = """
  1 1 1 1 1 1
  1 1 1 1 1 9
  1 1 1 1 1 1

  1 1 1 1 1 1
  1 9 9 1 1 1
  1 1 1 1 1 1

  1 1 1 1 1 1
  1 1 1 1 1 1
  1 1 8 1 1 9
  """

test "thin bone shows on a wide block's sheet" with scenarios {
  stone = "{"100 ".repeat(1000)}\n".repeat(10)
  bones = "{"{"100 ".repeat(25)}170 {"100 ".repeat(24)}".repeat(20)}\n".repeat(10)
  with_tool(() => {
    sheet = read_sheet(run_command("depth -", input: [stone, stone, bones].join("\n")).stdout)
    expect sheet.legend[2].thickness == 2
    for bone in 0..20 {
      expect sheet.panels[0].color_at((F64(bone) * 50 + 25.5) * 0.44, 2) == sheet.legend[2].color
    }
  })
}

test "a survey lists the fragments, and counts the noise" with scenarios {
  with_tool(() => {
    expect run_command("survey - --air none --smallest 2", input: small_block) == CommandResult {
      stdout: """
        Block: 6 x 3 x 3 cells (columns x rows x slices)
        Bone: density 5 or more (chosen from the histogram)
        Kept: 1 fragment, 3 cells
        Dropped as noise (under 2 cells each): 2 fragments, 2 cells
        All bone: 5 cells

        fragment   volume  columns  rows  slices
               1  3 cells  2-3      2-3   2-3

        face    thinnest rock  over        at
        top            1 cell  fragment 1  1.5 cells from the left, 1.5 cells from the back
        bottom        0 cells  fragment 1  2.5 cells from the left, 0.5 cells from the front
        front         0 cells  fragment 1  2.5 cells from the left, 2.5 cells from the top
        back           1 cell  fragment 1  3.5 cells from the right, 1.5 cells from the top
        left           1 cell  fragment 1  1.5 cells from the back, 1.5 cells from the top
        right         3 cells  fragment 1  1.5 cells from the front, 1.5 cells from the top

        """,
    }
  })
}

test "a fragment of 8 cells is kept and one of 7 is counted as noise, even on a sheet"
    with scenarios {
  with_tool(() => {
    write_file("block", "9 ".repeat(8) + "1 ".repeat(20) + "9 ".repeat(7))
    shown = run_command("{each("survey", "depth", "view --width 16")} block --air none").stdout
    expect shown.contains("Kept: 1 fragment, 8 cells")
    expect shown.contains("Dropped as noise (under 8 cells each): 1 fragment, 7 cells")
  })
}

test "volumes are in cubic millimeters once a cell's size is known" with scenarios {
  with_tool(() => {
    write_file("block", small_block)
    expect run_command("survey block --air none --cell 2").stdout.contains("All bone: 40 mm³\n")
    expect run_command("survey block --air none --cell 2 --spacing 0.5").stdout
      .contains("All bone: 10 mm³\n")
    expect run_command(
      "survey block --air none {each("--spacing 1", "--cell 0", "--smallest 0")}"
    ).exit_code == 2
  })
}

test "bone can be lighter than the stone, and a block that's mostly bone gets a warning"
    with scenarios {
  with_tool(() => {
    write_file("block", "9 9 1 9 9")
    lighter = run_command("survey block --air none --bone lighter")
    expect lighter.stdout.contains("All bone: 1 cell\n") and lighter.stderr == ""
    expect lighter.stdout.contains("Bone: density less than 5 (chosen from the histogram)\n")
    expect run_command("survey block --air none").stderr.contains("more bone than stone")
  })
}

test "a face's thicknesses come as CSV" with scenarios {
  with_tool(() => {
    expect run_command(
      "depth - --air none --face top --format csv --smallest 2 --cell 0.5",
      input: small_block,
    )
      == CommandResult {
        stdout: "-,-,-,-,-,-\n-,0.5,0.5,-,-,-\n-,-,1,-,-,-\n",
        stderr: """
            Block: 6 x 3 x 3 cells (columns x rows x slices)
            Bone: density 5 or more (chosen from the histogram)
            Kept: 1 fragment, 0.375 mm³
            Dropped as noise (under 2 cells each): 2 fragments, 0.25 mm³
            All bone: 0.625 mm³

            """,
      }
  })
}

test "a thickness is rounded down, wherever it's shown" with scenarios {
  with_tool(() => {
    write_file("block", "1 9 1")
    options = "block --air none --smallest 1 --cell 0.1234567"
    expect run_command("depth {options} --face left --format csv").stdout == "0.123456\n"
    expect run_command("depth {options} --face left").stdout.contains("ring: 0.123456 mm")
    expect run_command("survey {options}").stdout.contains("0.123456 mm  fragment 1")
  })
}

test "a view can be a PPM picture, which changes with the viewpoint" with scenarios {
  with_tool(() => {
    write_file("block", small_block)
    expect run_command("view block --air none --smallest 2 --width 40 -o a.ppm").exit_code == 0
    expect run_command(
      "view block --air none --smallest 2 --width 40 --turn -70 -o b.ppm"
    ).exit_code == 0
    picture = read_file_bytes("a.ppm") else panic("it wasn't saved")
    header = "P6\n40 30\n255\n"
    expect picture.starts_with(header) and picture.size == header.size + 40 * 30 * 3
    expect read_file_bytes("b.ppm") != picture
    refused = each("--turn nan", "--tilt inf", "--width 15", "--opacity 100")
    expect run_command("view block --air none {refused}").exit_code == 2
  })
}

test "a view follows its options for the viewpoint and the spacing" with scenarios {
  with_tool(() => {
    write_file("block", small_block)
    drawn = run_command("view block --air none --width 16 --turn 135 --tilt=-30").stdout
    expect Face.all.filter(face => drawn.contains(">{face.name.upper_ascii()}<"))
      == [:bottom, :back, :right]

    for spacing in [1, 3] {
      _ = run_command(
        "view block --air none --width 16 --cell 1 --spacing {spacing} -o {spacing}.ppm"
      )
    }

    expect read_file_bytes("1.ppm") != read_file_bytes("3.ppm")
  })
}

test "changing the viewpoint never changes a volume" (turn: i16, tilt: i16) with scenarios {
  with_tool(() => {
    write_file("block", small_block)
    options = "--smallest 1 --cell 2 --spacing 3"
    viewed = run_command("view block --air none {options} --width 16 --turn {turn} --tilt {tilt}")
    volumes = viewed.stdout.lines().filter(line => line.contains("font-size=\"14\""))
    expect volumes.map(line => line.cut('>').1)
      == ["36 mm³</text>", "12 mm³</text>", "12 mm³</text>"]
    expect viewed.stderr.contains("All bone: 60 mm³\n")
  })
}

test "every bone cell has a label, and noise has the last numbers" with scenarios {
  with_tool(() => {
    expect run_command("labels - --air none --smallest 2", input: small_block).stdout == """
      0 0 0 0 0 0
      0 0 0 0 0 2
      0 0 0 0 0 0

      0 0 0 0 0 0
      0 1 1 0 0 0
      0 0 0 0 0 0

      0 0 0 0 0 0
      0 0 0 0 0 0
      0 0 1 0 0 3

      """
  })
}
