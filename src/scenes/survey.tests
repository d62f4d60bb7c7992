// The survey and labels commands.
import server/scenarios { CommandResult, run_command, write_file }
import ../main { small_block, with_tool }
import ../sketches { readings_of }

test "a survey lists the fragments, and counts the noise" with scenarios {
  with_tool(() => {
    expect run_command("survey - --air none --smallest 2", input: small_block) == CommandResult {
      stdout: """
        Block: 6 x 3 x 3 cells (columns x rows x slices)
        Bone: density 5 or more (chosen from the histogram)
        Kept: 1 fragment, 3 cells
        Dropped as noise (under 2 cells each): 2 fragments, 2 cells
        All bone: 5 cells

        fragment   volume  columns  rows  slices
               1  3 cells  2-3      2-3   2-3

        face    thinnest rock  over        at
        top            1 cell  fragment 1  1.5 cells from the left, 1.5 cells from the back
        bottom        0 cells  fragment 1  2.5 cells from the left, 0.5 cells from the front
        front         0 cells  fragment 1  2.5 cells from the left, 2.5 cells from the top
        back           1 cell  fragment 1  3.5 cells from the right, 1.5 cells from the top
        left           1 cell  fragment 1  1.5 cells from the back, 1.5 cells from the top
        right         3 cells  fragment 1  1.5 cells from the front, 1.5 cells from the top

        """,
    }
  })
}

test "a fragment of 8 cells is kept and one of 7 is counted as noise, even on a sheet"
    with scenarios {
  with_tool(() => {
    write_file("block", "9 ".repeat(8) + "1 ".repeat(20) + "9 ".repeat(7))
    shown = run_command("{each("survey", "depth", "view --width 16")} block --air none").stdout
    expect shown.contains("Kept: 1 fragment, 8 cells")
    expect shown.contains("Dropped as noise (under 8 cells each): 1 fragment, 7 cells")
  })
}

test "volumes are in cubic millimeters once a cell's size is known" with scenarios {
  with_tool(() => {
    write_file("block", small_block)
    expect run_command("survey block --air none --cell 2").stdout.contains("All bone: 40 mm³\n")
    expect run_command("survey block --air none --cell 2 --spacing 0.5").stdout
      .contains("All bone: 10 mm³\n")
    expect run_command(
      "survey block --air none {each("--spacing 1", "--cell 0", "--smallest 0")}"
    ).exit_code == 2
  })
}

test "bone can be lighter than the stone, and a block that's mostly bone gets a warning"
    with scenarios {
  with_tool(() => {
    write_file("block", "9 9 1 9 9")
    lighter = run_command("survey block --air none --bone lighter")
    expect lighter.stdout.contains("All bone: 1 cell\n") and lighter.stderr == ""
    expect lighter.stdout.contains("Bone: density less than 5 (chosen from the histogram)\n")
    expect run_command("survey block --air none").stderr.contains("more bone than stone")
  })
}

test "every bone cell has a label, and noise has the last numbers" with scenarios {
  with_tool(() => {
    expect run_command("labels - --air none --smallest 2", input: small_block).stdout == """
      0 0 0 0 0 0
      0 0 0 0 0 2
      0 0 0 0 0 0

      0 0 0 0 0 0
      0 1 1 0 0 0
      0 0 0 0 0 0

      0 0 0 0 0 0
      0 0 0 0 0 0
      0 0 1 0 0 3

      """
  })
}

test "a survey of lighter bone gives its lengths by --cell and --spacing" with scenarios {
  sketch = """
    ...... ...... ...... ...... |
    ...... .##... .##... ...... |
    ...... .##... .###.. ...... |
    ...... ...... ...... ...... |
    .....# ...... ...... ......
    """

  block = readings_of(sketch).replace("170", "60")
  with_tool(() => {
    options = "--bone lighter --cell 2 --spacing 0.5"
    expect run_command("survey - {options}", input: block) == CommandResult {
      stdout: """
        Block: 6 x 4 x 5 cells (columns x rows x slices)
        Bone: density less than 80 (chosen from the histogram)
        Kept: 1 fragment, 18 mm³
        Dropped as noise (under 8 cells each): 1 fragment, 2 mm³
        All bone: 20 mm³

        fragment  volume  columns  rows  slices
               1  18 mm³  2-4      2-3   2-3

        face    thinnest rock  over        at
        top            0.5 mm  fragment 1  3 mm from the left, 3 mm from the back
        bottom           1 mm  fragment 1  3 mm from the left, 3 mm from the front
        front            2 mm  fragment 1  3 mm from the left, 0.75 mm from the top
        back             2 mm  fragment 1  7 mm from the right, 0.75 mm from the top
        left             2 mm  fragment 1  3 mm from the back, 0.75 mm from the top
        right            4 mm  fragment 1  3 mm from the front, 1.25 mm from the top

        """,
    }
  })
}
