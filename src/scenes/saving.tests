// Saving what's made, without ever replacing readings.
import server/scenarios {
  CommandResult, check_concurrent, read_file, read_file_bytes, run_command, write_file,
}
import ../main { refusal, small_block, with_tool }

test "an invented block can be printed or saved, and then surveyed" with scenarios {
  with_tool(() => {
    printed = run_command("invent --columns 32").stdout
    expect run_command("invent --columns 32 -o block") == CommandResult {}
    expect read_file("block") == printed
    expect run_command("survey block").stdout.starts_with("Block: 32 x 18 x 20 cells")
    expect run_command("invent -o lost/block --columns 32").exit_code == 3
  })
}

test "a map's format goes by its file's name" with scenarios {
  with_tool(() => {
    write_file("block", small_block)
    expect run_command("depth block --air none").stdout.starts_with("<svg ")
    expect run_command("depth block --air none -o MAP.SVG").stdout == ""
    expect read_file("MAP.SVG") == run_command("depth block --air none").stdout
    expect run_command("depth block -o map.csv") == refusal(2, "a CSV map needs --face")
    expect run_command("depth block -o map.png")
      == refusal(2, "--out has to end in .svg or .csv, unless you give --format")
  })
}

test "the readings are never overwritten" with scenarios {
  with_tool(() => {
    write_file("a.csv", small_block)
    write_file("b.csv", small_block)
    command = each("depth --face top", "depth --format svg", "view --format ppm --width 16")
    expect run_command("{command} a.csv b.csv --air none -o {each("a.csv", "./b.csv")}")
      == refusal(2, "--out would overwrite the readings")
    expect read_file("a.csv") == small_block and read_file("b.csv") == small_block
  })
}

// Every way to save a file. Those that read a block take it from the file "block".
const saving_commands: List<Text> = [
  "invent --columns 32",
  "view block --air none --width 16 --format svg",
  "view block --air none --width 16 --format ppm",
  "depth block --air none --format svg",
  "depth block --air none --format csv --face top",
]

test "a scan that the command wasn't given is kept too, even a damaged one" with scenarios {
  with_tool(() => {
    scan = each(small_block, "1,1\n1,9\n", "-,0\n1,-\n", "# Block 7\n1 x\n")
    write_file("block", small_block)
    write_file("scan", scan)
    expect run_command("{each(saving_commands)} -o scan")
      == refusal(2, "scan may hold readings. Remove it first, or give --out another name")
    expect read_file("scan") == scan
  })
}

test "a slice with a dash for a lost reading is kept, though it looks like a map" with scenarios {
  with_tool(() => {
    write_file("slice1.csv", "1,-\n2,9\n")
    write_file("slice2.csv", "1,1\n1,9\n")
    expect run_command("depth --air none --face top -o slice1.csv slice2.csv").exit_code == 2
    expect read_file("slice1.csv") == "1,-\n2,9\n"
  })
}

test "a picture can be drawn again under the same name" with scenarios {
  with_tool(() => {
    write_file("block", small_block)
    command = each(saving_commands[1..4])
    expect run_command("{command} -o drawn").exit_code == 0
    expect run_command("{command} --smallest 1 -o drawn").exit_code == 0
    expect run_command("{command} --smallest 1 -o fresh").exit_code == 0
    expect read_file_bytes("drawn") == read_file_bytes("fresh")
  })
}

test "a block that's saved while a map is being made is kept" with scenarios {
  with_tool(() => {
    write_file("block", small_block)
    check_concurrent("depth block --air none --format svg -o same", "invent --columns 32 -o same")
  })
}
