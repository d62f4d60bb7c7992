// Reading a block from its files.
import server/scenarios { CommandResult, read_file, run_command, write_file }
import ../main { refusal, with_tool }
import ../sketches { readings_of }

test "slices can come in several files, or on standard input" with scenarios {
  with_tool(() => {
    write_file("a", "1,1,1\r\n1,9,1\r\n")
    write_file("b", "1 1 1\n1 9 1\n\n1 1 1\n1 1 1")
    expect run_command("survey a b --air none").stdout.starts_with("Block: 3 x 2 x 3 cells")
    expect run_command("survey - --air none", input: "1 9\n").stdout
      .starts_with("Block: 2 x 1 x 1 cells")
  })
}

test "slices that are headed by comments don't run together" with scenarios {
  stone = "100 100 100 100\n"
  bone = "{stone}100 200 200 100 # rescanned\n100 200 200 100\n{stone}"
  with_tool(() => {
    write_file(
      "block.txt",
      "# slice 1\n{stone.repeat(4)}# slice 2\n{bone}# slice 3\n{bone}# slice 4\n{stone.repeat(4)}",
    )

    expect run_command("survey block.txt") == CommandResult {
      stdout: """
        Block: 4 x 4 x 4 cells (columns x rows x slices)
        Bone: density 150 or more (chosen from the histogram)
        Kept: 1 fragment, 8 cells
        Dropped as noise (under 8 cells each): 0 fragments, 0 cells
        All bone: 8 cells

        fragment   volume  columns  rows  slices
               1  8 cells  2-3      2-3   2-3

        face    thinnest rock  over        at
        top            1 cell  fragment 1  1.5 cells from the left, 1.5 cells from the back
        bottom         1 cell  fragment 1  1.5 cells from the left, 1.5 cells from the front
        front          1 cell  fragment 1  1.5 cells from the left, 1.5 cells from the top
        back           1 cell  fragment 1  1.5 cells from the right, 1.5 cells from the top
        left           1 cell  fragment 1  1.5 cells from the back, 1.5 cells from the top
        right          1 cell  fragment 1  1.5 cells from the front, 1.5 cells from the top

        """,
    }
  })
}

test "the first file is the top of the block" with scenarios {
  with_tool(() => {
    write_file("bone", "1 9")
    write_file("stone", "1 1")
    map_top = "--face top --format csv --smallest 1 --air none"
    expect run_command("depth bone stone stone {map_top}").stdout == "-,0\n"
    expect run_command("depth stone - bone {map_top}", input: "1 1").stdout == "-,2\n"
  })
}

test "files that a shell has put out of order get a warning" with scenarios {
  with_tool(() => {
    for name in ["s1", "s2", "s10"] { write_file(name, "1 1 9") }
    expect run_command("survey s1 s10 s2 --air none").stderr
      .contains("their numbers are out of order")
    expect run_command("survey s1 s2 s10 --air none").stderr == ""
  })
}

test "files out of order get a warning even if another number follows the slice's" with scenarios {
  with_tool(() => {
    for slice in [1, 2, 10] { write_file("s{slice}_16bit", "1 1 9") }
    expect run_command("survey s1_16bit s10_16bit s2_16bit --air none").stderr
      .contains("out of order")
  })
}

fn write_numbered_slices() {
  for (name, sketch) in [
    ("s1.csv", "#.... ..... ....."),
    ("s2.csv", "..... ..... ..##."),
    ("s10.csv", "..... .#... ....."),
  ] {
    write_file(name, readings_of(sketch).replace(" ", ","))
  }
}

test "files are stacked as they're given, whatever their numbers" with scenarios {
  with_tool(() => {
    write_numbered_slices()
    shuffled = run_command("labels s1.csv s10.csv s2.csv -t 135 --smallest 4")
    expect shuffled.exit_code == 0 and shuffled.stderr.contains("out of order")
    expect shuffled.stdout
      == [
        "1 0 0 0 0\n0 0 0 0 0\n0 0 0 0 0\n",
        "0 0 0 0 0\n0 1 0 0 0\n0 0 0 0 0\n",
        "0 0 0 0 0\n0 0 0 0 0\n0 0 1 1 0\n",
      ].join("\n")

    options = "-t 135 --smallest 1 --cell 0.1234567 --face right --format csv"
    mapped = run_command("depth s1.csv s2.csv s10.csv {options}")
    expect mapped.exit_code == 0 and mapped.stdout == "-,-,0.493826\n0.123456,-,-\n-,0.37037,-\n"
  })
}

test "a slice that's named as the output, and not as an input, is kept" with scenarios {
  with_tool(() => {
    write_numbered_slices()
    slice = read_file("s2.csv")
    expect run_command("depth s1.csv s10.csv -t 135 --face top -o s2.csv")
      == refusal(2, "s2.csv may hold readings. Remove it first, or give --out another name")
    expect read_file("s2.csv") == slice
  })
}

test "a damaged file is refused, with the place of the damage" with scenarios {
  with_tool(() => {
    write_file("good", "1 2\n3 4\n")
    write_file("short", "1 2\n")
    write_file("empty", "")
    expect run_command("survey -", input: "1 2\n3 x\n")
      == refusal(2, "standard input, line 2: \"x\" isn't a density reading")
    expect run_command("survey good short good") == refusal(
      2,
      "short, line 1: slice 2 has 1 row, but the first has 2. "
        + "A slice ends at a blank line, a line with only a comment, or the end of a file.",
    )
    expect run_command("survey good empty good") == refusal(2, "empty: there are no readings")
    expect run_command("survey lost") == refusal(2, "\"lost\": no such file or folder")
  })
}

test "damage in the last line leaves nothing printed or saved, by any command" with scenarios {
  with_tool(() => {
    (last_line, message) = each(
      ("1,,9", "a reading is missing beside a comma"),
      ("1", "this row has 1 reading, but the first has 3"),
      ("1 1 1\r9 9 9", "lines have to end in LF or CR LF, and not in CR alone"),
    )

    write_file("block", "1 1 9\n{last_line}")
    command = each("histogram", "survey", "labels", "view -o out.svg", "depth -o out.svg")
    expect run_command("{command} block") == refusal(2, "block, line 2: {message}")
    expect read_file("out.svg") is none
  })
}

test "a spreadsheet's error mark doesn't drop readings" with scenarios {
  with_tool(() => {
    slice = "#N/A,170,170\n100,100,100\n100,100,170\n"
    expect run_command("survey - -t 135 --smallest 1", input: "{slice}\n{slice}")
      == refusal(2, "standard input, line 1: \"#N/A\" isn't a density reading")
    expect run_command("labels - -t 135", input: "100\t170\t#DIV/0!\n100\t100\t#DIV/0!\n")
      == refusal(2, "standard input, line 1: \"#DIV/0!\" isn't a density reading")

    remarks =
      "#slice 1\n100 100 100 # was #N/A\n100 100 100 #Note\n# N/A\n100 170 100\n100 100 170\n"
    expect run_command("labels - -t 135", input: remarks).stdout == "0 0 0\n0 0 0\n\n0 1 0\n0 0 1\n"
  })
}
