// The histogram command.
import random
import server/scenarios { CommandResult, run_command, write_file }
import ../main { refusal, with_tool }

// The start and the count of each row of a histogram.
fn chart_rows(chart: Str) -> List<(F64, Int)> {
  chart.lines().filter_map(line => {
    words = line.replace(",", "").words().map(word => copy word)
    (try (try words.first()).to_float(), try words[1].to_int())
  })
}

test "the histogram shows a fossil that's too small to make a split" with scenarios {
  with_tool(() => {
    write_file("block", "100 101 101 102 ".repeat(20_000) + "180 ".repeat(8))
    expect run_command("survey block").exit_code == 1
    expect run_command("histogram block").stdout.lines().any(line => line.starts_with("179.5 "))
  })
}

test "the histogram counts every reading once, from the lightest to the densest" with scenarios {
  var rng = random.new(1)
  (stray, strays) = (each(-900, 100, 900), each(1, 5))
  readings =
    List.filled_by(each(50, 9_999, 30_000), _ => rng.between(90, 110)) + List.filled(strays, stray)
  with_tool(() => {
    write_file("block", readings.map(reading => "{reading}").join(" "))
    rows = chart_rows(run_command("histogram block").stdout)
    expect rows.sum(row => row.1) == readings.size
    expect readings.all(reading => rows[0].0 <= F64(reading))

    // The widest row spans an eighth of the way to a stray.
    expect readings.all(reading => F64(reading) < rows[rows.size - 1].0 + 102)
  })
}

test "--under shows stone and bone apart, though there's a metal pin" with scenarios {
  with_tool(() => {
    write_file("block", "99 100 101 ".repeat(71_000) + "180 ".repeat(2904) + "65535 ".repeat(96))
    rows = chart_rows(run_command("histogram block --under 1000").stdout)
    expect rows.filter(row => row.0 < 140).sum(row => row.1) == 213_000
    expect rows.filter(row => row.0 > 140).sum(row => row.1) == 2904
  })
}

test "--under charts a scan exactly as if the rest weren't in it" with scenarios {
  var rng = random.new(1)

  // There are enough to have outliers charted apart, until --under leaves some out.
  readings = List.filled_by(10_000, _ => rng.between(90, 110)) + [-1000, -1000, 180, 65535]
  (limit, air) = (each(100, 180, 181, 70_000), each("", "--air none", "--air 95"))
  with_tool(() => {
    write_file("whole", readings.map(reading => "{reading}").join(" "))
    write_file(
      "part",
      readings.filter(reading => reading < limit).map(reading => "{reading}").join(" "),
    )
    charted = run_command("histogram whole --under {limit} {air}")
    expect charted.exit_code == 0 and charted == run_command("histogram part {air}")
  })
}

test "--under works with --air, and has to leave a reading" with scenarios {
  with_tool(() => {
    write_file("block", "-1000 100 100 101 65535\n103 103 103 9000 0\n")
    expect run_command("histogram block --air 0 --under 9000") == CommandResult {
      stdout: """
         from  cells  log scale
         99.5      2  ################################
        100.5      1  ####################
        101.5      0
        102.5      3  ########################################

        """,
    }

    expect run_command("histogram block {each("--under -1000", "--air 0 --under 100")}")
      == refusal(2, "no reading is left to chart, so --under is too low")
    expect run_command("histogram block --air 65535 --under 100")
      == refusal(2, "every reading is air, so --air is too high")
  })
}

test "the histogram is smoothed before --under leaves anything out" with scenarios {
  with_tool(() => {
    write_file("block", "10 12 11 900 13 12 14 11 700 800 750 900\n")
    expect run_command("histogram block --smooth 2 --under 100") == CommandResult {
      stdout: """
        from  cells  log scale
        10.5      2  ################################
        11.5      2  ################################
        12.5      3  ########################################
        13.5      1  ####################

        """,
    }
  })
}

test "air counts in no median of the histogram" with scenarios {
  with_tool(() => {
    expect run_command("histogram - --smooth 1 --air 0", input: "0 7 0 5 9 5 0")
      == run_command("histogram -", input: "7 5 5 5")
  })
}
