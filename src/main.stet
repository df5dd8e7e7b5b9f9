import cli
import io
import system
import ./fit
import ./input
import ./report

// Fits the initial rate, half-life and dead time to the counts from a decaying source.
data Options {
  file: cli.FileOrDash?,  // lines of start (s), live time (s) and count, or standard input
  max_condition: fit.ConditionLimit = fit.default_limit,  // the largest condition number to accept
}

Options is cli.Cli { file as "FILE" }

table Failure | exit_code: u8 {
  bad_series  | 1
  unreadable  | 2
  no_fit      | 3
  output_lost | 4
}

// Prints the message on standard error, and returns the exit code.
fn stop(failure: Failure, message: Str) -> u8 {
  io.report(failure.exit_code, "deadtime: {system.unquoted_line(message)}")
}

fn read_all(file: cli.FileOrDash?) -> List<u8> {
  reader = io.reader_or_stdin(file?.path())
  reader.read_all()
}

fn main() -> u8 {
  options = cli.read<Options>("deadtime") catch e { return cli.report(e) }
  bytes = read_all(options.file) catch e { return stop(:unreadable, "{e}") }
  series = input.parse(bytes) catch e { return stop(:bad_series, "line {e.number}: {e.reason}") }
  if series.intervals.is_empty() { return stop(:bad_series, "there are no intervals") }

  best = fit.of(series, options.max_condition) catch refusal {
    return stop(:no_fit, "no fit: {report.of_refusal(refusal, options.max_condition)}")
  }

  io.with_stdout(add => add(report.of_fit(series, best))) catch e {
    return stop(:output_lost, "the output is incomplete: {e}")
  }

  0
}
