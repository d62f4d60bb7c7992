// What the tests in scenes/ share. Those run the real main on a simulated machine.
import random
import server/scenarios { CommandResult }

pub fn with_tool(scene: fn()) { scenarios.run(main, autostart: false, scene) }

pub fn refusal(exit_code: u8, message: Str) -> CommandResult {
  CommandResult { exit_code, stderr: "fossil: {message}\n" }
}

pub const ask_for_threshold = "Look at `fossil histogram`, and give a threshold with --threshold"

pub const no_clear_split =
  refusal(1, "the densities show no clear split between bone and stone. {ask_for_threshold}.")

// `sign` is what suggests air, and `density` is offered for it.
pub fn question_about_air(sign: Str, density: F64) -> CommandResult {
  refusal(
    1,
    "{sign}. If the lightest group is air, leave it out with --air={density}. "
      + "If the scan has no air, say so with --air=none.",
  )
}

pub const commands_that_survey: List<Text> = ["survey", "depth", "labels", "view --width 16"]

// A block whose slices, from the top, each have one density in all their 4 x 2 cells.
pub fn layers(densities: [Int]) -> Text {
  densities.map(density => "{density} {density} {density} {density}\n".repeat(2)).join("\n")
}

// A plate of bone in stone, with air on its left. Each reading is off by up to `noise`.
pub fn boulder(air: Int, stone: Int, bone: Int, noise: Int) -> Text {
  var rng = random.new(1)
  row = [air, air, stone, stone, stone, bone, stone, stone]
  rows = List.filled_by(60, _ => row.map(mean => "{mean + rng.between(-noise, noise)}").join(" "))
  rows.join("\n")
}

// Air, a plaster jacket, and stone with a layer of bone.
pub const jacketed_layers = [-1000, 400, 1500, 1500, 2200, 1500]

// The crack is one cell wide, so that a median closes it.
pub const cracked_block =
  "{"1500 1500 -1000 1500 1500 1500 2200 2200 2200\n".repeat(4)}\n".repeat(3)

// One fragment of 3 cells, and two specks.
pub const small_block = """
  1 1 1 1 1 1
  1 1 1 1 1 9
  1 1 1 1 1 1

  1 1 1 1 1 1
  1 9 9 1 1 1
  1 1 1 1 1 1

  1 1 1 1 1 1
  1 1 1 1 1 1
  1 1 8 1 1 9
  """
