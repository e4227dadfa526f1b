// cutlist [--steps] [FILE]
//
// Reads a plan from the named file, or from standard input, and prints the report on it.
import cli
import io
import system
import ./report { report_on }

const finished: u8 = 0
const unfinished: u8 = 1
const unreadable: u8 = 2
const output_lost: u8 = 3

// Works out a cut list from a plan's equations.
data Options {
  file: cli.FileOrDash?,
  steps: Bool,  // also show what each statement settled when it was met
}

Options is cli.Cli { file as "FILE" }

// Prints the message on standard error, with any control characters escaped, and returns the code.
fn complain(exit_code: u8, message: Str) -> u8 {
  io.report(exit_code, "cutlist: {system.unquoted_line(message)}")
}

fn main() -> u8 {
  options = cli.read<Options>("cutlist") catch e { return cli.report(e) }
  bytes = io.reader_or_stdin(options.file?.path()).read_all() catch e {
    return complain(unreadable, "{e}")
  }

  text = bytes.utf8() else return complain(unreadable, "the plan isn't UTF-8 text")
  report = report_on(text, options.steps) catch mistake {
    return complain(unreadable, "line {mistake.line}: {mistake.message}")
  }

  io.with_stdout(print => print(report.text)) catch e {
    return complain(output_lost, "the output is incomplete: {e}")
  }

  if report.is_finished { finished } else { unfinished }
}
