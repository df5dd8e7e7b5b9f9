import cli
import io
import system
import ./background { Background, Rate }
import ./findings
import ./fit
import ./input
import ./measurement { Measurement }
import ./report
import ./series { Series }

// Fits the initial rate, half-life and dead time to the counts from a decaying source.
data Options {
  file: cli.FileOrDash?,  // lines of start (s), live time (s) and count, or standard input
  max_condition: fit.ConditionLimit = fit.default_limit,  // the largest condition number to accept
  background: BackgroundOption?,  // the background's true rate per second, or fit to fit it
  blank: cli.File?,  // intervals counted with no source, to help fit the background
  at: Time?,  // give the initial rate at this time (s) on the series' clock, not at its first start
}
  where blank is none or background is not some(:hold(_)),
    "--blank fits the background, so --background can't hold it"

Options is cli.Cli {
  file as "FILE", background as "--background RATE", blank as "--blank FILE", at as "--at TIME"
}

type Time = F64 where it.is_finite()

type BackgroundOption = hold(Rate) | fit

BackgroundOption is Shown {
  fn text(self) -> Text {
    if self is :hold(rate) { "{rate}" } else { "fit" }
  }
}

BackgroundOption is FromText {
  misfit = "must be a finite rate of zero or more, or the word fit"

  fn read(text: Str) -> BackgroundOption? {
    if text == "fit" { return :fit }

    rate = try Rate.of(try text.to_float())
    :hold(rate.abs())  // "-0" would be printed with its sign.
  }
}

table Failure | exit_code: u8 {
  bad_input   | 1
  unreadable  | 2
  no_fit      | 3
  output_lost | 4
}

// Prints the message on standard error, and returns the exit code.
fn stop(failure: Failure, message: Str) -> u8 {
  io.report(failure.exit_code, "deadtime: {system.unquoted_line(message)}")
}

// Counts how often --blank is given. The parser keeps only an option's last value. It would keep
// them all in a List, but then the help would say that --blank can be repeated.
//
// Counting words is safe once the parser has accepted them. It takes no short form of --blank, and
// refuses a separate value that looks like an option. So before any "--", each such word is the
// option itself, and after it every word is a file's name.
fn blanks_named() -> Size {
  words = Env.args()
  end = words.find_where(word => word == "--") else words.size
  words[..end].count(word => word == "--blank" or word.starts_with("--blank="))
}

fn read_all(file: cli.FileOrDash?) -> List<u8> {
  reader = io.reader_or_stdin(file?.path())
  reader.read_all()
}

fn main() -> u8 {
  // Nothing but the help and a fit's report goes to standard output.
  claim never uses Stdout except [cli.read, cli.report, fit_and_print]

  // The input and the options are those that the command line gave.
  claim before fit_and_print(bytes, given) {
    any cli.read<Options>(_, _, _, _, _) returned options {
      identical(given, options) and any read_all(file) returned contents {
        identical(file, options.file) and contents == bytes
      }
    }
  }

  claim after read_all(_) returned _ { fit_and_print called }
  claim every fit_and_print(_, _) returned code { result == code }

  options = cli.read<Options>("deadtime") catch e { return cli.report(e) }
  if blanks_named() > 1 {
    return cli.report(cli.invalid("deadtime", "--blank can be given only once"))
  }

  bytes = read_all(options.file) catch e { return stop(:unreadable, "{e}") }
  fit_and_print(bytes, options)
}

// Why a series or a blank can't be used.
data Unusable { failure: Failure, message: Text }

// Reads the series or the blank. Any message begins with `prefix`, which says which of them it is.
fn parse_intervals(prefix: Str, bytes: [u8]) -> Series {
  series = input.parse(bytes) catch e {
    fail Unusable { failure: :bad_input, message: "{prefix}line {e.number}: {e.reason}" }
  }

  if series.intervals.is_empty() {
    fail Unusable { failure: :bad_input, message: "{prefix}there are no intervals" }
  }

  series
}

fn background_of(options: Options) -> Background {
  claim if options.blank is none {
    succeeds and match options.background {
      some(:hold(given)) => result is :held(rate) and identical(rate, given)
      some(:fit) => result is :fitted(blank) and blank.intervals.is_empty()
      none => result is :ignored
    }
  }

  // The blank is all of the file that was named, or else its first bad line is reported.
  claim before io.read(path, _) {
    options.blank is some(named) and identical(path, named.path())
  }

  claim if options.blank is not none and succeeds { io.read returned _ }
  claim if io.read failed _ { fails bad and bad.failure == :unreadable }
  claim every io.read(_, _) returned contents {
    options.blank is some(named)
      and if input.parse(contents) fails rejected {
        fails bad
          and bad.failure == :bad_input
          and bad.message == "{named.text()}: line {rejected.number}: {rejected.reason}"
      } else if input.parse(contents) returns blank and not blank.intervals.is_empty() {
        succeeds and result is :fitted(used) and identical(used, blank)
      } else {
        fails bad
          and bad.failure == :bad_input
          and bad.message == "{named.text()}: there are no intervals"
      }
  }

  file = options.blank else return match options.background {
    some(:hold(rate)) => :held(rate)
    some(:fit) => :fitted(Series())
    none => :ignored
  }

  bytes = io.read(file.path()) catch e { fail Unusable { failure: :unreadable, message: "{e}" } }
  :fitted(parse_intervals("{file.text()}: ", bytes))
}

// Returns the exit code.
fn fit_and_print(bytes: [u8], options: Options) -> u8 {
  claim never uses Stdout except [io.with_stdout]

  // It succeeds only by printing the report of this input's fit, with the rate at the chosen time.
  claim if result == 0 {
    any background_of(_) returned background {
      input.parse(bytes) returns series
        and fit.of(Measurement(series, background), options.max_condition) returns best
        and findings.of(best, options.at) returns found
        and io.printed() == report.of_findings(found).bytes
    }
  }

  claim before background_of(given) { identical(given, options) }

  // A bad series is reported before a bad blank.
  claim if input.parse(bytes) fails rejected {
    result == 1
      and io.with_stdout never called
      and any stop(_, message) returned _ { message == "line {rejected.number}: {rejected.reason}" }
  }

  claim if input.parse(bytes) returns series and not series.intervals.is_empty() {
    background_of called
  } else {
    background_of never called
  }

  claim after background_of(_) failed bad {
    result == bad.failure.exit_code
      and io.with_stdout never called
      and any stop(_, message) returned _ { message == bad.message }
  }

  // A series that's refused gets the same words, whatever time was chosen.
  claim after background_of(_) returned background {
    if input.parse(bytes) returns series {
      if fit.of(Measurement(series, background), options.max_condition) fails refusal {
        result == 3
          and io.with_stdout never called
          and any stop(_, message) returned _ { message == "no fit: {report.of_refusal(refusal)}" }
      } else if fit.of(Measurement(series, background), options.max_condition) returns best
          and findings.of(best, options.at) fails refusal {
        result == 3
          and io.with_stdout never called
          and any stop(_, message) returned _ { message == "no fit: {report.of_refusal(refusal)}" }
      } else {
        io.with_stdout called
      }
    }
  }

  series = parse_intervals("", bytes) catch e { return stop(e.failure, e.message) }
  background = background_of(options) catch e { return stop(e.failure, e.message) }
  measurement = Measurement(series, background)
  found = findings.of(fit.of(measurement, options.max_condition), options.at) catch refusal {
    return stop(:no_fit, "no fit: {report.of_refusal(refusal)}")
  }

  io.with_stdout(add => add(report.of_findings(found))) catch e {
    return stop(:output_lost, "the output is incomplete: {e}")
  }

  0
}
