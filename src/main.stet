// cutlist [--steps] [--group] [FILE]
//
// Reads a plan from the named file, or from standard input, and prints the report on it.
import cli
import cores
import io
import system
import tasks
import ./report { Report, report_on }
import ./syntax { Mistake }

const finished: u8 = 0
const unfinished: u8 = 1
const unreadable: u8 = 2
const output_lost: u8 = 3

// A short plan can ask for any amount of work. These leave room for a million plain statements.
const max_memory_gib = 2
const max_seconds = 60

// Works out a cut list from a plan's equations.
data Options {
  file: cli.FileOrDash?,
  steps: Bool,  // also show what each statement settled when it was met
  group: Bool,  // put parts on one row if their sizes on the tape, exact thickness and sheet match
}

Options is cli.Cli { file as "FILE" }

type NotUtf8 {}

// Prints the message on standard error, with any control characters escaped, and returns the code.
fn complain(exit_code: u8, message: Str) -> u8 {
  io.report(exit_code, "cutlist: {system.unquoted_line(message)}")
}

// Reads the plan and works it out, within the limits on memory and time.
fn report_for(options: Options) -> Report {
  limits = tasks.Limits { cpu: :total(1s * max_seconds), memory: max_memory_gib << 30 }
  tasks.isolated(limits: limits, () => {
    bytes = io.reader_or_stdin(options.file?.path()).read_all()
    text = bytes.utf8() else fail NotUtf8 {}
    cores.compute(() => report_on(text, options.steps, options.group))
      else panic("nothing cancels this")
  })
}

fn stop_message(reason: tasks.StopReason) -> Text {
  match reason {
    :memory => "the plan needs more than {max_memory_gib} GiB of memory"
    :cpu => "the plan needs more than {max_seconds} seconds of computing"
    :panic | :canceled | :shutdown => panic("a bug stopped the work, and the plan isn't at fault")
  }
}

fn main() -> u8 {
  options = cli.read<Options>("cutlist") catch e { return cli.report(e) }
  report = report_for(options) catch e {
    return complain(unreadable, match e {
      io.Error(error) => "{error}"
      NotUtf8(_) => "the plan isn't UTF-8 text"
      Mistake(mistake) => "line {mistake.line}: {mistake.message}"
      tasks.StopReport(stop) => stop_message(stop.reason)
    })
  }

  io.with_stdout(print => print(report.text)) catch e {
    return complain(output_lost, "the output is incomplete: {e}")
  }

  if report.is_finished { finished } else { unfinished }
}
