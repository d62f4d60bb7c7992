// What --smooth does to a survey. The files on air and on the histogram have their own tests of it.
import server/scenarios { CommandResult, read_file_bytes, run_command, write_file }
import ../main { commands_that_survey, layers, with_tool }
import ../sheet_reader { elements, words_in }

// Bone of about 165 in stone of about 100, with noise of a third of the contrast.
const grainy_block = """
  101 110 90 108 120 109 134
  81 101 84 83 96 105 109
  111 149 119 65 104 86 89
  129 95 57 107 94 74 80
  86 99 91 102 140 82 82
  95 124 84 132 71 77 99
  81 86 110 116 103 94 130

  109 95 127 80 104 115 100
  87 108 88 87 77 129 88
  125 108 154 175 166 163 70
  102 120 171 182 193 169 143
  67 95 104 178 162 197 92
  55 128 130 132 156 174 89
  104 59 138 99 103 113 104

  104 80 98 110 123 97 102
  107 113 105 94 89 125 106
  100 177 179 179 163 138 125
  98 101 183 182 165 160 146
  113 77 177 163 161 175 105
  144 104 166 186 148 182 99
  126 81 109 65 90 100 111

  143 140 71 83 128 110 70
  111 75 81 72 94 149 108
  98 155 150 157 154 169 93
  132 94 172 165 141 139 99
  50 100 162 163 158 168 92
  114 64 180 141 171 150 91
  83 129 76 74 105 106 101

  79 86 120 77 113 116 103
  73 142 103 104 92 79 94
  104 82 163 185 170 158 123
  120 120 143 120 178 161 92
  111 90 146 200 125 178 122
  139 106 171 140 161 114 88
  99 98 90 126 65 103 91

  101 101 143 77 129 131 97
  87 73 81 145 53 110 85
  142 107 70 89 104 103 79
  94 90 111 106 105 87 117
  88 82 91 93 93 58 130
  114 129 91 116 104 101 139
  87 113 62 112 96 78 87
  """

test "a grainy scan is surveyed by its smoothed readings" with scenarios {
  with_tool(() => {
    expect run_command("survey - -t 130 --air=none --smooth 1", input: grainy_block)
      == CommandResult {
        stdout: """
          Block: 7 x 7 x 6 cells (columns x rows x slices)
          Smoothed: median of 3 x 3 x 3 cells
          Bone: density 130 or more (as given)
          Kept: 1 fragment, 47 cells
          Dropped as noise (under 8 cells each): 0 fragments, 0 cells
          All bone: 47 cells

          fragment    volume  columns  rows  slices
                 1  47 cells  3-7      3-7   1-5

          face    thinnest rock  over        at
          top           0 cells  fragment 1  4.5 cells from the left, 3.5 cells from the back
          bottom         1 cell  fragment 1  3.5 cells from the left, 2.5 cells from the front
          front         0 cells  fragment 1  3.5 cells from the left, 2.5 cells from the top
          back          2 cells  fragment 1  1.5 cells from the right, 2.5 cells from the top
          left          2 cells  fragment 1  2.5 cells from the back, 2.5 cells from the top
          right         0 cells  fragment 1  2.5 cells from the front, 2.5 cells from the top

          """,
      }
  })
}

test "every command says how it smoothed, just after the block's size" with scenarios {
  (radius, cube) = each((1, "3 x 3 x 3"), (2, "5 x 5 x 5"))
  with_tool(() => {
    write_file("block", grainy_block)
    answer = run_command("{each(commands_that_survey)} block -t 130 --air none --smooth {radius}")
    lines = "(columns x rows x slices)\nSmoothed: median of {cube} cells\nBone: "
    expect (answer.stdout + answer.stderr).contains(lines)
    if answer.stdout.starts_with("<svg ") {
      expect elements(answer.stdout, "text").map(text => words_in(text)).join("\n").contains(lines)
    }
  })
}

test "a view shows the smoothed stone" with scenarios {
  with_tool(() => {
    write_file("speckled", "100 100 120 100 100 200 200 200")
    write_file("plain", "100 100 100 100 100 200 200 200")
    options = "-t 150 --air none --smallest 1 --width 32"
    _ = run_command("view speckled {options} --smooth 1 -o smoothed.ppm")
    for name in ["speckled", "plain"] { _ = run_command("view {name} {options} -o {name}.ppm") }
    expect read_file_bytes("smoothed.ppm") == read_file_bytes("plain.ppm")
    expect read_file_bytes("smoothed.ppm") != read_file_bytes("speckled.ppm")
  })
}

test "smoothing leaves declared air as it is, and counts it in no median" with scenarios {
  with_tool(() => {
    write_file("block", "0 0 0 0 0 0 0\n0 90 90 40 90 40 40\n0 90 0 0 0 40 90\n0 0 0 90 90 90 40\n")
    labeled = run_command("labels block -t 60 --air 0 --smooth 1 --smallest 1")
    expect labeled.stdout == "0 0 0 0 0 0 0\n0 1 1 1 0 0 0\n0 1 0 0 0 0 0\n0 0 0 2 2 2 0\n"
    expect labeled.exit_code == 0 and labeled.stderr.contains("Smoothed")
  })
}

test "the threshold is chosen from the smoothed readings" with scenarios {
  with_tool(() => {
    write_file("block", "100 100 900 100 100 100 200 200 200\n".repeat(8))
    expect run_command("survey block").exit_code == 1
    expect run_command("survey block --smooth 1").stdout.contains(
      "Bone: density 150 or more (chosen from the histogram)\nKept: 1 fragment, 24 cells\n"
    )
  })
}

test "--smooth takes only 0, 1 or 2, and 0 changes nothing" with scenarios {
  with_tool(() => {
    write_file("block", layers([100, 100, 200, 100]))
    command = "{each(commands_that_survey + ["histogram"])} block"
    expect run_command("{command} --smooth 0") == run_command(command)
    for radius in ["3", "-1", "1.5", "x", ""] {
      refused = run_command("{command} --smooth={radius}")
      expect refused.exit_code == 2 and refused.stderr.contains("--smooth")
    }
  })
}
