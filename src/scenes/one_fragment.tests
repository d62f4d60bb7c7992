// What depth --fragment does.
import server/scenarios { CommandResult, read_file, run_command, write_file }
import ../main { layers, no_clear_split, question_about_air, refusal, with_tool }
import ../sheet_reader { read_sheet }
import ../sketches { readings_of }

const two_fragments = readings_of("""
  ........ ........ ........ |
  .#...... ........ ........ |
  ##...... .#...... ........ |
  ##...... ......#. ......##
  """)

test "a map of one fragment has an x at every other spot" with scenarios {
  with_tool(() => {
    write_file("two.txt", two_fragments)
    command = "depth two.txt -t 135 --smallest 1 --format csv"
    top = run_command("{command} --face top --fragment 1")
    expect top.exit_code == 0
      and top.stdout == "2,1,x,x,x,x,x,x\nx,2,x,x,x,x,x,x\nx,x,x,x,x,x,x,x\n"
    expect run_command("{command} --face back --fragment 2") == CommandResult {
      stdout: "x,x,x,x,x,x,x,x\n".repeat(3) + "2,1,x,x,x,x,x,x\n",
      stderr: """
        Block: 8 x 3 x 4 cells (columns x rows x slices)
        Bone: density 135 or more (as given)
        Kept: 2 fragments, 9 cells
        Dropped as noise (under 1 cell each): 0 fragments, 0 cells
        All bone: 9 cells
        Mapped: fragment 2

        """,
    }
  })
}

// Two fragments, under some air and a speck.
const worn_block = readings_of("""
  __..... _...._. | _...#.. ....... | ....... ....... |
  ....##. .....#. | ##..... ....... | ##..... #......
  """)

test "over one fragment, air isn't counted and noise is rock" with scenarios {
  with_tool(() => {
    options = "-t 135 --air 50 --smallest 2 --cell 0.5 --spacing 1.5 --face top --format csv"
    mapped = run_command("depth - {options} --fragment 2", input: worn_block)
    expect mapped.exit_code == 0 and mapped.stdout == "x,x,x,x,4.5,4.5,x\nx,x,x,x,x,3,x\n"
  })
}

const far_apart = readings_of(
  "............ ............ |".repeat(3) + ".#.......... ............ | .#.......#.. .#.........."
)

test "with a margin, a map of one fragment has the spots that come too near it" with scenarios {
  with_tool(() => {
    options = "-t 135 --smallest 1 --cell 2 --margin 3 --face top --format csv"
    mapped = run_command("depth - {options} --fragment 2", input: far_apart)
    expect mapped.exit_code == 0 and mapped.stdout == "x,x,x,x,x,x,x,4,4,4,4,4\n".repeat(2)
    expect mapped.stderr.ends_with("All bone: 32 mm³\nMargin: 3 mm\nMapped: fragment 2\n")
  })
}

test "a map of one fragment never has me chip through another, or into its margin" with scenarios {
  with_tool(() => {
    write_file("block", readings_of("..... | ..... | ###.. | ..... | ..... | ..... | ..##."))
    command = "depth block -t 135 --smallest 1 --face top --format csv --fragment 2"
    expect run_command(command).stdout == "x,x,2,6,x\n"
    expect run_command("{command} --margin 1").stdout == "x,1,1,1,5\n"
  })
}

test "choosing a fragment adds a line under a sheet, and changes no total" with scenarios {
  with_tool(() => {
    write_file("block", worn_block)
    command = "depth block -t 135 --air 50 --smallest 2 --face top {each("", "--margin 1")}"
    (whole, one) = (run_command(command), run_command("{command} --fragment 2 -o one.svg"))
    expect one == CommandResult { stderr: "{whole.stderr}Mapped: fragment 2\n" }
    sheet = read_sheet(read_file("one.svg") else panic("it wasn't saved"))
    expect sheet.panels[0].captions[3..].map(line => "{line}\n").join("") == one.stderr
  })
}

fn not_kept(number: Str, kept: Str) -> CommandResult {
  refusal(2, "--fragment {number} isn't in the survey's table, where {kept} kept")
}

test "a fragment is chosen by its number in the smoothed block" with scenarios {
  with_tool(() => {
    // Smoothing erases the speck, and joins the two halves into what's then the larger fragment.
    write_file("block", readings_of("####....#....###.###..."))
    command = "depth block -t 135 --smallest 1 --face top --format csv --smooth 1"
    expect run_command("{command} --fragment 1").stdout == "x,".repeat(13) + "0,0,0,0,0,0,0,x,x,x\n"
    expect run_command("{command} --fragment 3") == not_kept("3", "2 fragments were")
  })
}

test "noise, or a number that no fragment has, is refused with the count that was kept"
    with scenarios {
  with_tool(() => {
    write_file("worn.txt", worn_block)
    number = each("3", "4", "9223372036854775807", "99999999999999999999")
    command = "depth worn.txt -t 135 --air 50 --face top --format csv --fragment {number}"
    for (smallest, kept) in [
      (2, "2 fragments were"),
      (4, "1 fragment was"),
      (8, "0 fragments were"),
    ] {
      expect run_command("{command} --smallest {smallest}") == not_kept(number, kept)
      expect run_command("{command} --smallest {smallest} -o out") == not_kept(number, kept)
    }

    expect read_file("out") is none
    expect run_command("depth - -t 135 --smallest 1 --fragment 3", input: far_apart)
      == not_kept("3", "2 fragments were")
  })
}

test "a stop for air, or for no clear split, comes before the refusal of a --fragment"
    with scenarios {
  with_tool(() => {
    options = "--smallest 2 --face top --format csv --fragment 9"
    expect run_command("depth - -t 135 {options}", input: worn_block)
      == question_about_air("the densities below the threshold part at 50", 50)
    expect run_command("depth - {options}", input: "1 2 3 4 5") == no_clear_split
  })
}

test "--fragment takes only a whole number of 1 or more" with scenarios {
  with_tool(() => {
    write_file("block", far_apart)
    command = "depth block -t 135 --smallest 1"
    expect run_command("{command} --fragment {each("0", "-1")}")
      == refusal(2, "--fragment: has to be at least 1 (see --help)")
    expect run_command("{command} --fragment={each("1.5", "x", "1,2", "")}")
      == refusal(2, "--fragment must be a whole number (see --help)")
  })
}

test "only depth takes a fragment" with scenarios {
  with_tool(() => {
    command = "{each("histogram", "survey", "view --width 16", "labels")} -"
    block = layers([100, 200, 100])
    expect run_command(command, input: block).exit_code == 0
    expect run_command("{command} --fragment 1", input: block).exit_code == 2
  })
}
