// What --margin does.
import server/scenarios { CommandResult, run_command, write_file }
import ../main { layers, with_tool }
import ../model { Specimen }
import ../sheet_reader { read_sheet }
import ../sketches { readings_of }

test "with a margin, a survey gives the safe depth" with scenarios {
  block = readings_of("""
    .....#....... ............. ............. .............
    ............. ............. ............. ............. |
    ............. ............. ............. .............
    ............. ............. ............. ...........#. |
    ............. ............. ............. .............
    ............. ............. ............. ............. |
    ............. ............. ............. ......####...
    ......####... ......####... ......####... ............. |
    ............. ............. ###.......... ###...####...
    ###...#.##... ###...####... ......####... ............. |
    ............. ............. ###.......... ###...####...
    ###...####... ###...####... ......####... ............. |
    ............. ............. ###.......... ###...####...
    ###...####... ###...####... ......####... ............. |
    ............. ............. ###.......... ###..........
    ###.......... ###.......... ............. .............
    """)

  with_tool(() => {
    expect run_command("survey - --cell 2 --smooth 1 --margin 3", input: block) == CommandResult {
      stdout: """
        Block: 13 x 8 x 8 cells (columns x rows x slices)
        Smoothed: median of 3 x 3 x 3 cells
        Bone: density 135 or more (chosen from the histogram)
        Kept: 2 fragments, 528 mm³
        Dropped as noise (under 8 cells each): 0 fragments, 0 mm³
        All bone: 528 mm³
        Margin: 3 mm

        fragment   volume  columns  rows  slices
               1  272 mm³  1-3      3-6   5-8
               2  256 mm³  7-10     4-7   4-7

        face    safe depth  over        at
        top           2 mm  fragment 2  13 mm from the left, 5 mm from the back
        bottom        0 mm  fragment 1  1 mm from the left, 1 mm from the front
        front         0 mm  fragment 2  13 mm from the left, 3 mm from the top
        back          0 mm  fragment 1  21 mm from the right, 7 mm from the top
        left          0 mm  fragment 1  3 mm from the back, 5 mm from the top
        right         2 mm  fragment 2  3 mm from the front, 5 mm from the top

        """,
    }
  })
}

test "a margin spreads the marked area sideways, but not from noise" with scenarios {
  row = "......... "
  (stone, speck) = (row.repeat(7), "........# {row.repeat(6)}")
  bone = "{row.repeat(3)} ...#..... {row.repeat(3)}"
  block = readings_of([stone, speck, stone, stone, stone, bone, bone].join("|"))
  with_tool(() => {
    options = "-t 135 --smallest 2 --margin 2.5 --face top --format csv"
    mapped = run_command("depth - {options}", input: block)
    expect mapped.exit_code == 0
      and mapped.stderr.ends_with("All bone: 3 cells\nMargin: 2.5 cells\n")
    expect mapped.stdout == """
      -,3,3,3,3,3,-,-,-
      3,2,2,2,2,2,3,-,-
      3,2,2,2,2,2,3,-,-
      3,2,2,2,2,2,3,-,-
      3,2,2,2,2,2,3,-,-
      3,2,2,2,2,2,3,-,-
      -,3,3,3,3,3,-,-,-

      """
  })
}

test "a map stops at air that's too near, and just the margin is far enough" with scenarios {
  block = readings_of("___________|" + "......_____|".repeat(5) + "...#.......|...#.......")
  with_tool(() => {
    options = "-t 135 --air 0 --smallest 2 --cell 0.3 --spacing 0.5 --margin 0.9"
    mapped = run_command("depth - {options} --face top --format csv", input: block)
    expect mapped.exit_code == 0 and mapped.stdout == "1.5,1.5,1.5,1.5,1.5,1.5,0,-,-,-,-\n"
  })
}

test "a sheet with a margin speaks only of safe depth" with scenarios {
  with_tool(() => {
    write_file("block", layers([100, 100, 100, 100, 200, 100]))
    drawn = run_command("depth block --cell 2 --margin 3 --face top").stdout
    title = "Safe depth, with a margin of 3 mm from the bone"
    sheet = read_sheet(drawn)
    expect drawn.contains("<title>{title}</title>")
    expect sheet.notes == [title, "mm or more of safe depth", "safe right through"]
    expect sheet.panels[0].captions[2] == "Least safe depth at the ring: 4 mm, over fragment 1"
    expect sheet.panels[0].captions.last_items(2) == ["All bone: 64 mm³", "Margin: 3 mm"]
    expect not drawn.contains("Thickness") and not drawn.contains("Thinnest")
  })
}

test "a margin changes no fragment or volume" with scenarios {
  specimen = Specimen(each(0..10), has_margin: true)
  with_tool(() => {
    write_file("block", specimen.readings())
    plain = run_command("survey block {specimen.options()}").stdout
    with_margin = run_command("survey block {specimen.map_options()}").stdout
    expect with_margin.replace("Margin: {specimen.margin} mm\n", "").cut_text("\nface ").0
      == plain.cut_text("\nface ").0
  })
}

test "only survey and depth take a margin" with scenarios {
  with_tool(() => {
    command = each("histogram", "view", "labels")
    expect run_command("{command} - --margin 1", input: layers([100, 200, 100])).exit_code == 2
  })
}

test "the margin is shown as it was given" with scenarios {
  (options, shown) = each(
    ("--margin 1", "1 cell"),
    ("--margin 2.50", "2.5 cells"),
    ("--margin 1e9", "1000000000 cells"),
    ("--margin 1 --cell 2", "1 mm"),
    ("--margin 2.9999999 --cell 2", "2.9999999 mm"),
  )

  with_tool(() => {
    expect run_command("survey - -t 135 {options}", input: "100 170").stdout
      .ends_with("\nMargin: {shown}\n")
  })
}

test "a margin can't be negative, and has to be a number" with scenarios {
  with_tool(() => {
    margin = each("-1", "-0.001", "x", "3mm", "nan", "inf", "")
    refused =
      run_command("{each("survey", "depth")} - -t 135 --margin={margin}", input: "100 170\n")
    expect refused.exit_code == 2 and refused.stdout == "" and refused.stderr.contains("--margin")
  })
}

test "a margin of 0 changes nothing" with scenarios {
  with_tool(() => {
    write_file("block", layers([100, 100, 200, 100]))
    command = "{each("survey", "depth", "depth --face top --format csv")} block"
    expect run_command("{command} --margin={each("0", "0.0", "-0")}") == run_command(command)
  })
}
