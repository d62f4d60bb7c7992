// What --air does, and the warning that it may be too low.
import server/scenarios { run_command, write_file }
import ../main {
  ask_for_threshold, boulder, commands_that_survey, cracked_block, jacketed_layers, layers, refusal,
  with_tool,
}
import ../sheet_reader { elements, number, words_in }

test "--air takes only a number or none" with scenarios {
  with_tool(() => {
    expect run_command("{each("survey", "histogram")} block --air={each("no", "nan", "inf", "")}")
      == refusal(2, "--air has to be a number, or none (see --help)")
  })
}

test "--help names no default for --air" with scenarios {
  with_tool(() => {
    help = run_command("{each("survey", "histogram")} --help").stdout
    expect help.contains("; none if the scan has no air\n")
  })
}

test "with --air none, the lightest group is rock, and nothing is said about air" with scenarios {
  with_tool(() => {
    write_file("block", layers([-1000, -1000, 100, 100, 200, 100]))
    options = "block -t 150 --air none"
    expect run_command("depth {options} --face top --format csv").stdout == "4,4,4,4\n4,4,4,4\n"
    answer = run_command("{each(commands_that_survey)} {options}")
    expect answer.exit_code == 0
    expect not (answer.stdout + answer.stderr).lower_ascii().contains("air")
  })
}

test "with --air none, three groups still ask for a threshold" with scenarios {
  with_tool(() => {
    write_file("block", layers([-1000, -1000, 100, 100, 200, 100]))
    expect run_command("{each(commands_that_survey)} block --air none") == refusal(
      1,
      "the densities show no clear split, as they part at -450 and 150. {ask_for_threshold}.",
    )
  })
}

test "--air none changes nothing in any command's answer" with scenarios {
  with_tool(() => {
    _ = run_command("invent --columns 32 --contrast {each(70, -50)} -o block")
    options = each("", "--bone lighter", "-t 70")
    for command in commands_that_survey.map(name => "{name} {options}") + ["histogram"] {
      answer = run_command("{command} block")
      expect answer.exit_code == 0 and run_command("{command} block --air none") == answer
    }
  })
}

test "a block with no air gets no warning, whatever the threshold is in its valley" with scenarios {
  with_tool(() => {
    _ = run_command("invent --columns 32 --seed {each(1..4)} -o block")
    expect run_command("survey block {each("", "-t 125", "-t 155")}").stderr == ""
  })
}

test "with an --air that's too low, a map that counts air as rock comes with a warning"
    with scenarios {
  with_tool(() => {
    write_file("block", "-50 -49 10 60 11\n".repeat(40))
    map_left = "depth block --threshold 36 --face left --format csv"
    expect run_command("{map_left} --air=-60").stderr.starts_with(
      "fossil: warning: the densities below the threshold part at -20. If the lightest group is "
        + "air, leave it out with --air=-20, or the maps will be wrong.\n"
    )

    mended = run_command("{map_left} --air=-20")
    expect mended.stdout == "1,".repeat(39) + "1\n" and not mended.stderr.contains("warning")
  })
}

test "air that reads above --air counts as rock, and the warning offers a density for it"
    with scenarios {
  with_tool(() => {
    block = layers([-1000, -1000, 100, 100, 200, 100])
    mapped = run_command("depth - -t 150 --air=-2000 --face top --format csv", input: block)
    expect mapped.exit_code == 0 and mapped.stdout == "4,4,4,4\n4,4,4,4\n"
    expect mapped.stderr.contains("--air=-450")
  })
}

test "the warning about air names the lowest place where the groups that --air leaves part"
    with scenarios {
  (air, valley) = each((-2000, -300), (-300, 950))
  with_tool(() => {
    warned = run_command("labels - -t 1850 --air={air}", input: layers(jacketed_layers))
    expect warned.exit_code == 0
      and warned.stderr.starts_with(
        "fossil: warning: the densities below the threshold part at {valley}. If the lightest group "
          + "is air, leave it out with --air={valley}, or the maps will be wrong.\n"
      )
  })
}

test "with an --air that's too low, a crack that smoothing hides gets a warning, on the sheet too"
    with scenarios {
  with_tool(() => {
    drawn =
      run_command("depth - --smooth 1 --air=-2000 {each("", "-t 1850")}", input: cracked_block)
    expect drawn.exit_code == 0 and drawn.stdout.contains("--air=250")
    expect drawn.stderr.starts_with(
      "fossil: warning: the densities below the threshold part at 250."
    )
  })
}

test "every sheet shows the whole warning about air just when standard error does" with scenarios {
  noisy = boulder(-1000, 100, 200, noise: 2)
  (block, air, offered) = each<(Text, Text, Int?)>(
    (layers([-1000, -1000, 100, 100, 200, 100]), "-2000", -450),
    (noisy, "-2000", -445),
    (noisy, "-1000", -451),
    (noisy, "-450", none),
    (noisy, "none", none),
  )

  command = each("depth", "depth --face top", "view --width 16", "view --width 400")
  with_tool(() => {
    write_file("block", block)
    drawn = run_command("{command} block -t 150 --air={air}")
    warnings = drawn.stderr.lines().filter_map(line => line.strip_prefix("fossil: warning: "))
    texts = elements(drawn.stdout, "text")
    shown = texts.map(text => words_in(text)).join(" ")
    expect warnings.size == (if offered is none { 0 } else { 1 })
      and shown.count("Warning") == warnings.size
    if offered is some(density) { expect shown.contains("--air={density},") }
    expect warnings.all(warning => shown.contains("Warning: {warning} Block: "))
    height = number(elements(drawn.stdout, "svg")[0], "height")
    expect texts.all(text => number(text, "y") < height)
  })
}
