// The command line. This is the only module that reads or writes anything.
import cli
import io
import system
import ./block { Block, Parser, Problem }

// Shows where a fossil lies inside a block, from slices of density readings.
type Command =
  | survey(slices: Slices)  // describe the block

type Slices = List<cli.FileOrDash> where it.size > 0

Command is cli.Cli

// The ways that a run can fail. Each one holds the message for the user.
type Failure = bad_input(Text) | write_failed(Text)

fn read_block(slices: Slices) -> Block {
  var parser = Parser.new()
  for file in slices {
    name = if file.file() is none { "standard input" } else { file.text() }
    var line_number = 0
    {
      io.reader_or_stdin(file.path()).each_line(line => {
        line_number += 1
        parser.add_line(line)
      })

      parser.end_file()
    } catch e {
      fail Failure.bad_input(match e {
        Problem(:no_readings) => "{name}: {Problem.no_readings.message()}"
        Problem(problem) => "{name}, line {line_number}: {problem.message()}"
        io.Error(error) => "{error}"
      })
    }
  }

  parser.finish()
}

fn print(text: Str) {
  io.with_stdout(add => add(text)) catch e {
    fail Failure.write_failed("the output is incomplete: {e}")
  }
}

fn run(command: Command) {
  match command {
    :survey(slices) => {
      grid = read_block(slices).grid
      print("Block: {grid.columns} x {grid.rows} x {grid.slices} cells (columns x rows x slices)\n")
    }
  }
}

fn report_error(exit_code: u8, message: Str) -> u8 {
  io.report(exit_code, "fossil: {system.unquoted_line(message)}")
}

fn main() -> u8 {
  command = cli.read<Command>("fossil") catch e { return cli.report(e) }
  run(command) catch failure {
    return match failure {
      :bad_input(message) => report_error(2, message)
      :write_failed(message) => report_error(3, message)
    }
  }

  0
}
