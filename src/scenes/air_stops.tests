// The three signs of air, each of which stops a command that was given no --air.
import random
import server/scenarios { CommandResult, read_file_bytes, run_command, write_file }
import ../main {
  ask_for_threshold, boulder, commands_that_survey, cracked_block, jacketed_layers, layers,
  no_clear_split, question_about_air, with_tool,
}
import ../model { has_hollow, model_median }
import ../split

test "no command takes air for rock or bone without naming --air" with scenarios {
  (air, stone, bone, options) = each(
    (-1000, 100, 200, ""),
    (-1000, 100, 200, "--threshold 150"),
    (-1000, 100, 200, "--threshold 150 --air=-1001"),
    (0, 100, 104, "--threshold 104"),
    (0, 100, 60, "--threshold 80 --bone lighter"),
    (0, 1, 2, "--threshold 2"),
  )

  noise = each(0, stone / 40)
  with_tool(() => {
    write_file("block", boulder(air, stone, bone, noise))
    command = each("survey", "depth", "labels", "view --width 16")
    expect run_command("{command} block {options}").stderr.contains("leave it out with --air=")
  })
}

// Groups below the threshold.

test "with a threshold but no --air, signs of air stop the map" with scenarios {
  with_tool(() => {
    block = layers([-1000, -1000, 100, 100, 200, 100])
    expect run_command("depth - -t 150 --face top --format csv", input: block)
      == question_about_air("the densities below the threshold part at -450", -450)
  })
}

test "no command prints or saves anything until it's told whether the lightest group is air"
    with scenarios {
  (air, stone, bone, options) = each(
    (-1000, 100, 200, "--threshold 150"),
    (0, 100, 104, "--threshold 104"),
    (0, 100, 60, "--threshold 80 --bone lighter"),
    (0, 1, 2, "--threshold 2"),
  )

  noise = each(0, stone / 40)
  with_tool(() => {
    write_file("block", boulder(air, stone, bone, noise))
    saving: List<Text> = [
      "depth --face top --format csv -o out",
      "view --width 16 --format ppm -o out",
    ]
    command = "{each(commands_that_survey + saving)} block {options}"
    stopped = run_command(command)
    expect stopped.exit_code == 1 and stopped.stdout == "" and read_file_bytes("out") is none

    // Either answer that it offers lets the command go on.
    offers = stopped.stderr.words().filter_map(word => word.strip_prefix("--air="))
    [density, "none"] = offers.map(offer => offer.trim_suffix(".")) else panic("{stopped.stderr}")
    expect density.to_float() is some(limit)
      and F64(air + noise) <= limit < F64(min(stone, bone) - noise)
    expect run_command("{command} --air={each(density, "none")}").exit_code == 0
  })
}

test "with three groups below the threshold, the stop names the lowest place where they part"
    with scenarios {
  with_tool(() => {
    expect run_command("labels - -t 1850", input: layers(jacketed_layers))
      == question_about_air("the densities below the threshold part at -300", -300)
  })
}

test "a crack that smoothing would hide stops every command, whoever chose the threshold"
    with scenarios {
  with_tool(() => {
    write_file("block", cracked_block)
    command = "{each(commands_that_survey)} block --smooth {each(1, 2)} {each("", "-t 1850")}"
    expect run_command(command)
      == question_about_air("the densities below the threshold part at 250", 250)
    answered = run_command("{command} --air={each("250", "none")}")
    expect answered.exit_code == 0 and not answered.stderr.contains("warning")
  })
}

// A lighter group that's under a third as dense as the other.

fn light_group_sign(threshold: F64) -> Text {
  "the densities part at {threshold}, and the lighter group is under a third as dense as the other"
}

test "a barren boulder isn't reported as a fossil" with scenarios {
  with_tool(() => {
    write_file("block", layers([-1000, -1000, -1000, 1500]))
    expect run_command("survey block") == question_about_air(light_group_sign(250), 250)
    expect run_command("survey block --air=250") == no_clear_split
  })
}

test "no command takes the air around a barren boulder for stone or bone, unless it's told to"
    with scenarios {
  (air, stone) = each((-1000, 1500), (0, 255), (-1000, 0))
  command = "{each(commands_that_survey)} block --bone {each("denser", "lighter")}"
  with_tool(() => {
    write_file("block", boulder(air, stone, bone: stone, noise: each(0, 20)))
    stopped = run_command(command)
    expect stopped.exit_code == 1 and stopped.stdout == "" and stopped.stderr.contains("--air=none")
    expect run_command("{command} --air none").exit_code == 0
    expect run_command("{command} --air=-2000").exit_code == 0
    expect run_command("{command} --threshold={(air + stone) / 2}").exit_code == 0
  })
}

test "two groups stop just if the lighter's median is under a third of the denser's"
    with scenarios {
  var rng = random.new(each(0..60))
  lighter = List.filled_by(rng.between(1, 6), _ => 700 + 7 * rng.between(-2, 2))
  denser = List.filled_by(rng.between(1, 6), _ => 2100 + 21 * rng.between(-2, 2))
  var readings = lighter + denser
  rng.shuffle(edit readings)

  // The model has whole numbers, so that 0.7 is exactly a third of 2.1.
  unit = each("", "e-3")
  with_tool(() => {
    write_file("block", readings.map(reading => "{reading}{unit}").join(" "))
    (answer, declared) = (run_command("survey block"), run_command("survey block --air none"))
    chosen = declared.stdout.lines()[1].words().filter_map(word => word.to_float())[0]
    if 3 * model_median(lighter) < model_median(denser) {
      expect answer == question_about_air(light_group_sign(chosen), chosen)
    } else {
      expect answer == declared
    }
  })
}

test "a lighter group that's just a third as dense is stone" with scenarios {
  with_tool(() => {
    expect run_command("survey -", input: layers([100, 100, 300, 100])) == CommandResult {
      stdout: """
        Block: 4 x 2 x 4 cells (columns x rows x slices)
        Bone: density 200 or more (chosen from the histogram)
        Kept: 1 fragment, 8 cells
        Dropped as noise (under 8 cells each): 0 fragments, 0 cells
        All bone: 8 cells

        fragment   volume  columns  rows  slices
               1  8 cells  1-4      1-2   3-3

        face    thinnest rock  over        at
        top           2 cells  fragment 1  0.5 cells from the left, 0.5 cells from the back
        bottom         1 cell  fragment 1  0.5 cells from the left, 0.5 cells from the front
        front         0 cells  fragment 1  0.5 cells from the left, 2.5 cells from the top
        back          0 cells  fragment 1  0.5 cells from the right, 2.5 cells from the top
        left          0 cells  fragment 1  0.5 cells from the back, 2.5 cells from the top
        right         0 cells  fragment 1  0.5 cells from the front, 2.5 cells from the top

        """,
    }
  })
}

test "the rule about a third goes by the smoothed readings" with scenarios {
  with_tool(() => {
    // The lighter group's median is 100 as scanned, and 99 once it's smoothed.
    write_file("block", "100 99 99 100 99 99 101 100 100 300 300 300")
    expect run_command("survey block").exit_code == 0
    expect run_command("survey block --smooth 1") == question_about_air(light_group_sign(200), 200)
  })
}

// A hollow.

fn hollow_sign(median: F64) -> Text {
  "8 or more touching cells read under a third of {median}, which is the median below the threshold"
}

// The hollow is over the bone. Seven of its cells read under 40, and `eighth` may too.
fn hollowed_block(eighth: Int) -> Text {
  [
    ("46 0 6 52", "58 12 18 64"),
    ("70 24 30 76", "82 35 {eighth} 88"),
    ("120 94 100 120", "120 106 112 120"),
    ("120 120 120 120", "120 120 120 120"),
    ("120 200 200 120", "120 200 200 120"),
    ("120 200 200 120", "120 200 200 120"),
  ]
    .map(
      ((back, front)) => "{"120 ".repeat(6)}\n120 {back} 120\n120 {front} 120\n{"120 ".repeat(6)}\n"
    )
    .join("\n")
}

test "a hollow with a blurred edge doesn't count as rock" with scenarios {
  with_tool(() => {
    map_top = "depth - -t 160 --face top --format csv"
    expect run_command(map_top, input: hollowed_block(39))
      == question_about_air(hollow_sign(120), 60)
    for (air, eighth, rock) in [("", 40, 4), ("--air=none", 39, 4), ("--air=60", 39, 2)] {
      mapped = run_command("{map_top} {air}", input: hollowed_block(eighth))
      expect mapped.exit_code == 0
        and mapped.stdout == "-,-,-,-,-,-\n" + "-,-,{rock},{rock},-,-\n".repeat(2) + "-,-,-,-,-,-\n"
    }
  })
}

test "lighter bone that reads near 0 passes for a hollow, until --air none answers" with scenarios {
  (stone, bone) = ("100 ".repeat(29), List.filled_by(29, i => "{2 * i} ").join(""))
  block = "{stone}\n{bone}\n{stone}\n\n".repeat(2)
  with_tool(() => {
    command = "labels - -t 70 --bone lighter"
    expect run_command(command, input: block) == question_about_air(hollow_sign(28), 14)
    expect run_command("{command} --air none", input: block).exit_code == 0
  })
}

fn scaled(digits: Int, unit: Str) -> F64 { "{digits}{unit}".to_float() else panic("it's a number") }

// The model has whole numbers, so that 0.07 is exactly a third of 0.21.
test "a block stops for a hollow just if a plain model finds one, as it was scanned"
    with scenarios {
  var rng = random.new(each(0..300))
  (columns, rows, slices) = (rng.between(3, 6), rng.between(2, 5), rng.between(1, 4))
  (lightest, densest) = (rng.between(-12, 3), rng.between(6, 40))
  readings = List.filled_by(columns * rows * slices, _ => {
    if rng.chance(0.1) { 90 } else { rng.between(lightest, densest) }
  })

  unit = ["", "e-1", "e-2"][rng.below(3)]
  lines =
    readings.chunks(columns).map(row => row.map(reading => "{reading}{unit} ").join("") + "\n")
  options = ["", "--smooth 1", "--smallest 1", "--smallest 30", "--bone lighter"][rng.below(5)]
  command = "{commands_that_survey[rng.below(4)]} block -t 90{unit} {options}"
  lighter = readings.filter(reading => reading < 90)
  median = model_median(lighter)
  with_tool(() => {
    write_file("block", lines.chunks(rows).map(slice => slice.join("")).join("\n"))
    (answer, declared) = (run_command(command), run_command("{command} --air none"))
    expect declared.exit_code == 0 and run_command("{command} --air=-99").exit_code == 0
    if split.lowest_valley(lighter.map(reading => scaled(reading, unit))) is some(valley) {
      expect answer
        == question_about_air("the densities below the threshold part at {valley}", valley)
    } else if has_hollow(readings, columns, rows, median) {
      expect answer
        == question_about_air(hollow_sign(scaled(median, unit)), scaled(median, unit) / 2)
    } else {
      expect answer == declared
    }
  })
}

// Which stop comes first.

test "a crack is named even if the rule about a third would stop the command too" with scenarios {
  with_tool(() => {
    expect run_command("survey - --smooth 1", input: cracked_block.replace("2200", "9000"))
      == question_about_air("the densities below the threshold part at 250", 250)
  })
}

test "a hollow stops a chosen threshold too, but the other stops come first" with scenarios {
  with_tool(() => {
    stone = "{"118 119 120 121 122 ".repeat(40)}{List.filled_by(60, i => "{2 * i} ").join("")}"
    expect run_command("survey -", input: stone + "300 ".repeat(40))
      == question_about_air(hollow_sign(119), 59.5)
    expect run_command("survey -", input: stone + "900 ".repeat(40)).stderr
      .contains("the lighter group is under a third")
    expect run_command("survey -", input: stone).stderr.contains(ask_for_threshold)
  })
}
