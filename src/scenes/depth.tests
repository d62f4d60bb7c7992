// The depth command's maps of a whole block.
import server/scenarios { CommandResult, run_command, write_file }
import ../main { small_block, with_tool }
import ../sheet_reader { read_sheet }

test "a face's thicknesses come as CSV" with scenarios {
  with_tool(() => {
    expect run_command(
      "depth - --air none --face top --format csv --smallest 2 --cell 0.5",
      input: small_block,
    )
      == CommandResult {
        stdout: "-,-,-,-,-,-\n-,0.5,0.5,-,-,-\n-,-,1,-,-,-\n",
        stderr: """
            Block: 6 x 3 x 3 cells (columns x rows x slices)
            Bone: density 5 or more (chosen from the histogram)
            Kept: 1 fragment, 0.375 mm³
            Dropped as noise (under 2 cells each): 2 fragments, 0.25 mm³
            All bone: 0.625 mm³

            """,
      }
  })
}

test "a thickness is rounded down, wherever it's shown" with scenarios {
  with_tool(() => {
    write_file("block", "1 9 1")
    options = "block --air none --smallest 1 --cell 0.1234567"
    expect run_command("depth {options} --face left --format csv").stdout == "0.123456\n"
    expect run_command("depth {options} --face left").stdout.contains("ring: 0.123456 mm")
    expect run_command("survey {options}").stdout.contains("0.123456 mm  fragment 1")
  })
}

test "thin bone shows on a wide block's sheet" with scenarios {
  stone = "{"100 ".repeat(1000)}\n".repeat(10)
  bones = "{"{"100 ".repeat(25)}170 {"100 ".repeat(24)}".repeat(20)}\n".repeat(10)
  with_tool(() => {
    sheet = read_sheet(run_command("depth -", input: [stone, stone, bones].join("\n")).stdout)
    expect sheet.legend[2].thickness == 2
    for bone in 0..20 {
      expect sheet.panels[0].color_at((F64(bone) * 50 + 25.5) * 0.44, 2) == sheet.legend[2].color
    }
  })
}
