// These tests run the real main on a simulated machine.
import server/scenarios { CommandResult, run_command, write_file }

fn with_tool(scene: fn()) { scenarios.run(main, autostart: false, scene) }

fn refusal(exit_code: u8, message: Str) -> CommandResult {
  CommandResult { exit_code, stderr: "fossil: {message}\n" }
}

test "slices can come in several files, or on standard input" with scenarios {
  with_tool(() => {
    write_file("a", "1,1,1\r\n1,9,1\r\n")
    write_file("b", "1 1 1\n1 9 1\n\n1 1 1\n1 1 1")
    expect run_command("survey a b").stdout.starts_with("Block: 3 x 2 x 3 cells")
    expect run_command("survey -", input: "1 9\n").stdout.starts_with("Block: 2 x 1 x 1 cells")
  })
}

test "a damaged file is refused, with the place of the damage" with scenarios {
  with_tool(() => {
    write_file("good", "1 2\n3 4\n")
    write_file("short", "1 2\n")
    write_file("empty", "")
    expect run_command("survey -", input: "1 2\n3 x\n")
      == refusal(2, "standard input, line 2: \"x\" isn't a density reading")
    expect run_command("survey good short good")
      == refusal(2, "short, line 1: slice 2 has 1 row, but the first has 2")
    expect run_command("survey good empty good") == refusal(2, "empty: there are no readings")
    expect run_command("survey lost") == refusal(2, "\"lost\": no such file or folder")
  })
}
