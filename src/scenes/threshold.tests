// Choosing the threshold, or asking for one.
import random
import server/scenarios { read_file, run_command, write_file }
import ../block { Block }
import ../grid { Cell, Grid }
import ../main { ask_for_threshold, no_clear_split, refusal, with_tool }
import ../sketches { text_of }

test "a small fossil is found in readings that have no noise" with scenarios {
  with_tool(() => {
    write_file("block", "100 ".repeat(992) + "200 ".repeat(8))
    expect run_command("survey block").stdout.contains("Kept: 1 fragment, 8 cells")
  })
}

// Up close, the blurred edges of these blocks' bones have bumps that could pass for a third group.
test "practice blocks keep their thresholds and fragments, even with very dense bone"
    with scenarios {
  (options, radius, threshold, kept) = each(
    ("--seed 7 --columns 48 --contrast 150", 1, 176, "2 fragments, 956 cells"),
    ("--seed 7 --columns 64 --contrast 300", 0, 258, "7 fragments, 2,446 cells"),
    ("--seed 8 --columns 40 --contrast 1000", 2, 245, "1 fragment, 303 cells"),
    ("--seed 17 --columns 40 --contrast 5000", 0, 2599, "3 fragments, 1,027 cells"),
  )

  with_tool(() => {
    _ = run_command("invent {options} -o block")
    expect run_command("survey block --air none --smooth {radius}").stdout
      .contains("density {threshold} or more (chosen from the histogram)\nKept: {kept}\n")
  })
}

test "with no clear split, a survey asks for a threshold and then uses it" with scenarios {
  with_tool(() => {
    write_file("ramp", "1 2 3 4 5")
    expect run_command("survey ramp") == no_clear_split
    expect run_command("histogram ramp").stdout.lines().size == 6
    expect run_command("survey ramp -t 4").stdout.contains("Bone: density 4 or more (as given)\n")
    expect run_command("survey ramp -t {each("nan", "inf", "x")}").exit_code == 2
  })
}

test "no command draws or prints anything without a clear split" with scenarios {
  with_tool(() => {
    write_file("ramp", "1 2 3 4 5")
    command = each("labels ramp", "view ramp -o out.svg", "depth ramp -o out.svg")
    expect run_command(command) == run_command("survey ramp")
    expect read_file("out.svg") is none
  })
}

test "plain stone isn't split by its rounding" with scenarios {
  with_tool(() => {
    expect run_command("survey - --smallest 1", input: "100 101 100 101 101 100\n")
      == no_clear_split
  })
}

test "plain stone isn't split if it has three neighboring values with decimals" with scenarios {
  (low, middle, high) = each(("264", "265", "266"), ("2.64", "2.65", "2.66"))
  stone = "{low} ".repeat(20) + "{middle} ".repeat(60) + "{high} ".repeat(20)
  with_tool(() => {
    expect run_command("survey -", input: stone) == no_clear_split
  })
}

test "a mask of 0 and 1 needs a threshold, even with air around it" with scenarios {
  (air, options) = each(("", ""), ("", "--air none"), ("-1000.5 -999 ", "--air=-999"))
  with_tool(() => {
    write_file("mask", "{air}0 0 1\n".repeat(8))
    asked = run_command("survey mask {options}")
    expect asked.exit_code == 1 and asked.stderr.ends_with("{ask_for_threshold}.\n")
    expect run_command("survey mask {options} --threshold 1").stdout
      .contains("Kept: 1 fragment, 8 cells")
  })
}

test "air around the block makes a third group, until it's left out" with scenarios {
  with_tool(() => {
    write_file("block", "-50 -49 10 11 12 60 61\n".repeat(40))
    advice = "{ask_for_threshold}. If the lightest group is air, leave it out with --air=-20."
    expect run_command("survey block")
      == refusal(1, "the densities show no clear split, as they part at -20 and 36. {advice}")
    expect run_command("survey block --air=-20").stdout
      .contains("Bone: density 36 or more (chosen from the histogram)\nAir: density -20 or less\n")
    expect run_command("histogram block --air=-20").stdout.lines()[1].trim().starts_with("9.5 ")
    expect run_command("survey block --air 61")
      == refusal(2, "every reading is air, so --air is too high")
  })
}

test "air, stone and bone are three groups even if the readings have no noise" with scenarios {
  with_tool(() => {
    write_file("block", "0 0 0 100 255 100 0\n".repeat(40))
    advice = "{ask_for_threshold}. If the lightest group is air, leave it out with --air=50."
    expect run_command("survey block")
      == refusal(1, "the densities show no clear split, as they part at 50 and 178. {advice}")
  })
}

// 20 x 12 x 12 cells, with a box of bone. A slanting pin's edge fades over one cell.
fn pinned_block(stone: Int) -> Text {
  var rng = random.new(1)
  grid = Grid { columns: 20, rows: 12, slices: 12 }
  readings = List.filled_by(grid.cell_count(), index => {
    Cell { x, y, z } = grid.cell_at(index)
    bone = if 11 <= x < 18 and 3 <= y < 9 and 3 <= z < 9 { 70.0 } else { 0.0 }
    from_pin = (F64(x) - 3.2 - F64(z) / 7).hypot(F64(y) - 6 + F64(z) / 13)
    (F64(stone) + bone + 2000 * (2.7 - from_pin).clamp(0, 1) + 5 * rng.normal()).round()
  })

  text_of(Block { grid, readings })
}

test "a pin with a blurred edge isn't taken for the fossil" with scenarios {
  (stone, command) = each((2100, "survey -"), (100, "depth - --air none --face top --format csv"))
  with_tool(() => {
    asked = run_command(command, input: pinned_block(stone))
    expect asked.exit_code == 1 and asked.stdout == "" and asked.stderr.contains(ask_for_threshold)
    expect run_command("survey - -t {stone + 35}", input: pinned_block(stone)).stdout
      .contains("252 cells  12-18")
  })
}
