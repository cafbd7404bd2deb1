// linkstate [--maps] [--seed N] [FILE]
//
// Reads a scenario from the named file, or from standard input if there's none, runs it and prints
// the report.
import cli
import io
import system
import ./parser { Mistake }
import ./simulation

// Simulates link-state routers through a timeline of faults, and prints what they believe.
data Options {
  file: cli.File?,  // the scenario (standard input if it's left out)
  maps: Bool,       // print each router's map below its table
  seed: Int = 1,    // chooses which packets are lost or delayed
}

Options is cli.Cli { file as "FILE" }

fn complain(exit_code: u8, message: Str) -> u8 {
  io.report(exit_code, "linkstate: {system.unquoted_line(message)}")
}

fn describe(mistake: Mistake) -> Text {
  number = mistake.line_number else return mistake.message
  "line {number}: {mistake.message}"
}

fn main() -> u8 {
  options = cli.read<Options>("linkstate") catch e { return cli.report(e) }
  input = io.reader_or_stdin(options.file?.path()).read_all() catch e { return complain(2, "{e}") }
  text = input.utf8() else return complain(1, "the scenario isn't UTF-8")
  scenario = parser.parse(text) catch mistake { return complain(1, describe(mistake)) }

  io.with_stdout(
    write => simulation.run(scenario, options.seed, options.maps, piece => write(piece))
  ) catch e {
    return complain(3, "the output is incomplete: {e}")
  }

  0
}
