import ./background { Background }
import ./fit { Fit, fit_of }
import ./measurement { Measurement }
import ./readback { says_loose, warnings_in }
import ./reference
import ./samples
import ./search
import ./series { Series }

// Returns the report when no time is chosen.
pub fn report_of(best: Fit) -> Text { of_findings(findings.of(best, none)) }

test "an estimate shows enough digits for its standard error" {
  expect measured(153.21432, 0.185) == "153.214"
  expect measured(153.21432109, 0.0000185) == "153.2143211"
  expect measured(3.970241e-6, 7.25e-8) == "3.97024e-06"
  expect measured(0.0, 7.25e-8) == "0"
}

test "a dead time on its bound is pointed out" {
  series = samples.of_counts(10.0, [8200, 4000, 2000, 1000])
  text = report_of(fit_of(series, fit.default_limit))
  expect text.contains("The dead time is at its bound of zero")
  expect text.contains("with 1 degree of freedom")
}

test "a fitted background on its bound is pointed out after the dead time, and a held one isn't" {
  series = samples.of_counts(10.0, [830000, 400000, 200000, 100000, 45000])
  remark = "is at its bound of zero, so the standard errors are only a guide.\n"
  poor = "The model fits the counts poorly, so the standard errors may all be far too small.\n"
  fitted: Background = :fitted(Series())
  expect report_of(fit_of(series, fit.default_limit, fitted))
    .contains("background.\nThe dead time {remark}The background {remark}{poor}The condition")
  expect report_of(fit_of(series, fit.default_limit, :held(0.0)))
    .contains("background.\nThe dead time {remark}{poor}The condition")
}

test "a fit through every point has residuals that are numbers" (extra: u8) {
  series = samples.of_counts(10.0, [7000 + Int(extra), 4000, 2000])
  text = report_of(fit_of(series, fit.default_limit))
  expect text.contains("The deviance is 0.00, with 0 degrees of freedom")
  expect text.count(" 0.00\n") == 3
}

test "a refusal names its pair" {
  expect of_refusal(:ill_conditioned((:initial_rate, :half_life), 2.5e7, 1e6))
    == "the data can't tell the initial rate from the half-life: "
      + "the condition number is 2.5e+07, and the limit is 1000000"
  expect of_refusal(:unsettled((:half_life, :dead_time)))
    == "the data can't tell the half-life from the dead time: "
      + "the search found no peak in the likelihood"
}

test "a condition number is never rounded to the other side of the limit" {
  series = samples.of_counts(1.0, [900, 500, 260, 130])
  expect report_of(fit_of(series, 653.895)).contains("is 653.89, and the limit is 653.895.")

  (number, limit, shown) = each((286.54, 286.52, "286.54"), (1000000.5, 1e6, "1000000.5"))
  expect of_refusal(:ill_conditioned((:initial_rate, :dead_time), number, limit))
    .ends_with("the condition number is {shown}, and the limit is {limit}")
}

test "a condition number one float from the limit is shown on its own side" (thousandths: u32) {
  limit = 1.0 + F64(thousandths) / 1000.0
  number = limit.nextafter(each(0.0, limit, F64.infinity()))
  shown = condition_text(number, limit).to_float() else panic("it's a number")
  expect (shown > limit) == (number > limit)
  expect (shown / number).is_near(1.0, 5e-4)
}

fn numbers_in(line: Str) -> List<F64> {
  line.words().filter_map(word => word.trim_suffix(",").to_float())
}

test "the report reads back as the fit, with the textbook residual for each interval" (seed: u32) {
  series = samples.experiment(seed).series
  best = fit_of(series, fit.default_limit) catch _ { return }  // fit.tests checks these refusals.
  text = report_of(best)
  lines = text.lines()

  (estimates, errors) = (best.estimates, best.standard_errors)
  expect_row(lines[1], "initial rate", estimates.initial_rate, errors.initial_rate)
  expect_row(lines[2], "half-life", estimates.half_life, errors.half_life)
  expect_row(lines[3], "dead time", estimates.dead_time, errors.dead_time)
  expect text.contains("at its bound of zero") == (estimates.dead_time == 0.0)

  heading = lines.find_where(line => line.ends_with("residual")) else panic("there's a table")
  expect lines.size - heading - 1 == series.intervals.size
  var deviance = 0.0
  for i, interval in series.intervals {
    mean = samples.mean_count(estimates, interval.start - series.intervals[0].start, interval.live)
    deviance += expect_residual(lines[heading + 1 + i], interval, mean)
  }

  [shown_deviance, freedom] = numbers_in(lines[heading - 2]) else panic("the line has two numbers")
  expect shown_deviance.is_near(deviance, 0.0051) and freedom == F64(series.intervals.size - 3)
}

// Checks an interval's row against the textbook, and returns the interval's deviance.
fn expect_residual(line: Str, interval: Interval, mean: F64) -> F64 {
  count = F64(interval.count)
  square = reference.count_deviance(count, mean)
  [start, live, shown_count, expected, residual] =
    numbers_in(line) else panic("a row has five numbers")
  expect (start, live, shown_count) == (interval.start, interval.live, count)
  expect expected.is_near(mean, 0.0051)
  expect residual.is_near(square.abs().sqrt().copysign(count - mean), 0.0051)
  square
}

fn expect_row(line: Str, label: Str, estimate: F64, error: F64) {
  [shown_estimate, shown_error] = numbers_in(line) else panic("a row has two numbers")
  expect line.starts_with(label)
  expect shown_estimate.is_near(estimate, 0.0051 * error)
  expect shown_error.is_near(error, 0.0051 * error)
}

test "each interval of a blank reads back with its textbook residual, and adds to the deviance" (
  seed: u32,
) {
  experiment = samples.background_experiment(seed)
  (series, blank) = (experiment.series, samples.blank_for(experiment, seed))
  best = fit_of(series, 1e12, :fitted(blank)) catch _ {
    // search.tests checks why.
    expect not search.most_likely(Measurement(series, :fitted(blank))).is_settled
    return
  }

  lines = report_of(best).lines()
  expect_row(
    lines[4],
    "background",
    best.estimates.get(:background),
    best.standard_errors.get(:background),
  )

  heading = lines.size - blank.intervals.size - 1
  expect lines[heading].words().first() == "blank"
  var deviance = likelihood.misfit(Measurement(series, :ignored), best.estimates) * 2.0
  for i, interval in blank.intervals {
    mean = samples.mean_blank_count(best.estimates, interval.live)
    deviance += expect_residual(lines[heading + 1 + i], interval, mean)
  }

  summary_line =
    lines.first_where(line => line.starts_with("The deviance")) else panic("it's there")
  [shown_deviance, freedom] = numbers_in(summary_line) else panic("the line has two numbers")
  expect shown_deviance.is_near(deviance, 0.0051)
  expect freedom == F64(series.intervals.size + blank.intervals.size - 4)
}

test "a chosen time changes only the rate's row, its sentence and the warning" (
  seed: u32,
  quarters: i8,
) {
  experiment = samples.background_experiment(seed)
  series = experiment.series
  background = samples.background_for(experiment, samples.way_for(seed, samples.Way.all), seed)
  best = fit_of(series, 1e12, background) catch _ { return }  // fit.tests checks these refusals.
  quoted = findings.of(best, F64(quarters) / 4.0 * best.estimates.half_life)
  text = of_findings(quoted)
  expect words_of_the_rest(text) == words_of_the_rest(report_of(best))

  // This series starts at 0 s.
  lines = text.lines()
  sentence = lines.first_where(line => line.contains("true rate at")) else panic("it's there")
  [time] = numbers_in(sentence) else panic("it names one time")
  expect time == F64(quarters) / 4.0 * best.estimates.half_life
  expect_row(
    lines[1],
    "initial rate",
    samples.true_rate(best.estimates, time),
    quoted.quote.standard_error,
  )
}

// A longer rate may widen its column.
fn words_of_the_rest(report: Str) -> List<Text> {
  of_loose_rate = warnings_in(report).filter(line => says_loose(line))
  report.lines()
    .filter(line => not line.contains("initial rate") and not of_loose_rate.has(line))
    .map(line => line.words().list().join(" "))
}
