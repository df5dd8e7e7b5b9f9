import cli
import io
import system
import ./input

// Checks a count series.
data Options {
  file: cli.FileOrDash?,  // lines of start (s), live time (s) and count, or standard input
}

Options is cli.Cli { file as "FILE" }

table Failure | exit_code: u8 {
  bad_series  | 1
  unreadable  | 2
  output_lost | 4
}

// Prints the message on standard error, and returns the exit code.
fn stop(failure: Failure, message: Str) -> u8 {
  io.report(failure.exit_code, "deadtime: {system.unquoted_line(message)}")
}

fn read_all(file: cli.FileOrDash?) -> List<u8> {
  reader = io.reader_or_stdin(file?.path())
  reader.read_all()
}

fn main() -> u8 {
  options = cli.read<Options>("deadtime") catch e { return cli.report(e) }
  bytes = read_all(options.file) catch e { return stop(:unreadable, "{e}") }
  series = input.parse(bytes) catch e { return stop(:bad_series, "line {e.number}: {e.reason}") }
  if series.intervals.is_empty() { return stop(:bad_series, "there are no intervals") }

  io.with_stdout(add => add("{series.intervals.size} intervals\n")) catch e {
    return stop(:output_lost, "the output is incomplete: {e}")
  }

  0
}
