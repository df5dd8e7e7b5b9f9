// Puts a fit, or the reason that there's none, into words.
import printf
import unicode
import ./findings { Findings }
import ./fit { ConditionLimit, Refusal }
import ./likelihood { Comparison }
import ./model { Parameter }
import ./series { Interval }
import ./warning { Warning, errors_away, loose_percent }

pub fn of_findings(findings: Findings) -> Text {
  fit = findings.fit
  (series, blank) = (fit.measurement.series, fit.measurement.background.blank_intervals())
  of_series = likelihood.compare(series, fit.estimates)
  of_blank = likelihood.compare_blank(blank, fit.estimates)
  var sections: List<Text> = [
    estimates_table(findings),
    summary(findings, of_series + of_blank),
    residuals_table("start", series.intervals, of_series),
  ]

  if not blank.is_empty() { sections.push(residuals_table("blank", blank, of_blank)) }
  sections.join("\n")
}

fn estimates_table(findings: Findings) -> Text {
  fit = findings.fit
  background = fit.measurement.background
  var rows: List<List<Text>> = [["parameter", "estimate", "standard error", "unit"]]
  for parameter in background.fitted_parameters() {
    (estimate, error) = if parameter == :initial_rate {
      (findings.quote.rate, findings.quote.standard_error)
    } else {
      (fit.estimates.get(parameter), fit.standard_errors.get(parameter))
    }

    rows.push([parameter.label, measured(estimate, error), significant(error, 3), parameter.unit])
  }

  if background is :held(rate) {
    rows.push([Parameter.background.label, "{rate}", "held", Parameter.background.unit])
  }

  unicode.format_table(rows, [:left, :right, :right, :left])
}

fn summary(findings: Findings, comparisons: [Comparison]) -> Text {
  fit = findings.fit
  background = fit.measurement.background
  deviance = comparisons.sum(each => each.residual * each.residual)
  freedom = fit.measurement.degrees_of_freedom().with_noun("degree", "degrees")

  aside = if background is :ignored { "" } else { ", without the background" }
  var text = "The initial rate is the true rate at {findings.quote.time} s{aside}.\n"
  for parameter in background.fitted_parameters() {
    if fit.estimates.get(parameter) == 0.0 {
      text += "The {parameter.label} is at its bound of zero, so the standard errors are only a guide.\n"
    }
  }

  for each in findings.warnings { text += "{warning_text(each, findings)}\n" }
  text += "The condition number is {condition_text(fit.condition_number, fit.limit)}, and the limit is {fit.limit}.\n"
  text + "The deviance is {deviance.to_fixed(2)}, with {freedom} of freedom.\n"
}

fn warning_text(warning: Warning, findings: Findings) -> Text {
  (time, start) = (findings.quote.time, findings.fit.first_start())
  loose = "is uncertain by over {loose_percent}%"
  doubt = "so the standard errors may all be far too small."
  match warning {
    :poor_fit => "The model fits the counts poorly, {doubt}"
    :loose_fit if time == start => "The initial rate or the half-life {loose}, {doubt}"
    :loose_fit => "The rate at {start} s or the half-life {loose}, {doubt}"
    :other_half_life => "A half-life {errors_away} errors away fits nearly as well, {doubt}"
    :higher_background => "A background {errors_away} errors higher fits nearly as well, "
      + "so its standard error is too small."
    :loose_quote => "The rate at {time} s {loose}, so its standard error is only a guide."
  }
}

fn residuals_table(heading: Str, intervals: [Interval], comparisons: [Comparison]) -> Text {
  var rows: List<List<Text>> = [[heading, "live", "count", "expected", "residual"]]
  for i, interval in intervals {
    rows.push([
      "{interval.start}",
      "{interval.live}",
      "{interval.count}",
      comparisons[i].expected.to_fixed(2),
      residual_text(comparisons[i].residual),
    ])
  }

  unicode.format_table(rows, [:right, :right, :right, :right, :right])
}

fn residual_text(residual: F64) -> Text {
  text = residual.to_fixed(2)
  if text == "-0.00" { "0.00" } else { text }
}

pub fn of_refusal(refusal: Refusal) -> Text {
  match refusal {
    :no_counts(blank_has_counts) => {
      aside = if blank_has_counts { ", apart from the blank's" } else { "" }
      "{cannot_tell((:half_life, :dead_time))}: every count is zero{aside}"
    }
    :ill_conditioned(pair, condition_number, limit) => {
      number = condition_text(condition_number, limit)
      "{cannot_tell(pair)}: the condition number is {number}, and the limit is {limit}"
    }
    :unsettled(pair) => "{cannot_tell(pair)}: the search found no peak in the likelihood"
    :out_of_range => out_of_range
    :out_of_range_at(time) => "{out_of_range}: --at {time} is too far from the run"
  }
}

const out_of_range = "the times or rates are too large or too small to compute with"

fn cannot_tell(pair: (Parameter, Parameter)) -> Text {
  "the data can't tell the {pair.0.label} from the {pair.1.label}"
}

// Shows four digits, or more if rounding would put the number on the other side of the limit.
fn condition_text(number: F64, limit: ConditionLimit) -> Text {
  if not number.is_finite() { return "infinite" }
  for digits in 4..17 {
    text = significant(number, digits)
    if text.to_float() is some(shown) and (shown > limit) == (number > limit) { return text }
  }

  "{number}"
}

// Shows six digits, or more if it takes more to reach the third digit of the standard error.
fn measured(estimate: F64, error: F64) -> Text {
  digits = estimate.log10().floor() - error.log10().floor() + 3.0
  significant(estimate, digits.to_int_clamped(6, 17))
}

fn significant(x: F64, digits: Size) -> Text { printf.format_double(x, 'g', digits) }
