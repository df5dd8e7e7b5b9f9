// Decides what a report says against its own standard errors.
import ./fit { Fit, is_physical, is_physical_spec }
import ./landscape { Pin }
import ./likelihood
import ./measurement { Measurement }
import ./model { Parameters }
import ./quote { Quote }
import ./refit

pub type Warning = poor_fit | loose_fit | other_half_life | higher_background | loose_quote

// Returns the warnings in the order that they're printed. One that doubts every error comes alone.
pub fn of(fit: Fit, quote: Quote) -> List<Warning> {
  // The claims spell out each threshold, so that they check the constants below.
  spec best = fit.estimates
  spec error_of = fit.standard_errors
  spec lowest = 2.0 * likelihood.misfit(fit.measurement, best)
  spec is_poor = lowest > 2.0 * F64(fit.measurement.degrees_of_freedom()) + 20.0
  spec is_loose_fit =
    error_of.initial_rate / best.initial_rate > 0.1 or error_of.half_life / best.half_life > 0.1
  spec is_loose_quote = quote.standard_error / quote.rate > 0.1

  // Looking for warnings can't cost a fit its report. The search's recursion is one level deep.
  claim never panics except ["deep recursion"]

  // Each warning is true.
  claim if result.has(:poor_fit) { is_poor }
  claim if result.has(:loose_fit) { is_loose_fit }
  claim if result.has(:loose_quote) { is_loose_quote }
  claim if result.has(:other_half_life) {
    has_fit(fit.measurement, lowest, :half_life(best.half_life - 5.0 * error_of.half_life))
      or has_fit(fit.measurement, lowest, :half_life(best.half_life + 5.0 * error_of.half_life))
  }

  claim if result.has(:higher_background) {
    error_of.background is some(error)
      and has_fit(fit.measurement, lowest, :background(best.get(:background) + 5.0 * error))
  }

  // Nothing that's poor or loose goes without a warning, and the gravest one hides the others.
  claim if is_poor {
    result == [:poor_fit]
  } else if is_loose_fit {
    result == [:loose_fit]
  } else if result.has(:other_half_life) {
    result.size == 1
  } else if is_loose_quote {
    result == [:loose_quote] or result == [:higher_background, :loose_quote]
  } else {
    result.is_empty() or result == [:higher_background]
  }

  (estimates, errors) = (fit.estimates, fit.standard_errors)
  if deviance(fit.measurement, estimates) > deviance_limit(fit.measurement) { return [:poor_fit] }

  // This goes by the rate at the first start, since a precise quote doesn't mend a loose fit.
  if is_loose(estimates.initial_rate, errors.initial_rate)
      or is_loose(estimates.half_life, errors.half_life) {
    return [:loose_fit]
  }

  // The half-life isn't loose, so the shorter one is still positive.
  reach = errors_away * errors.half_life
  if fits_nearly_as_well(fit, :half_life(estimates.half_life - reach))
      or fits_nearly_as_well(fit, :half_life(estimates.half_life + reach)) {
    return [:other_half_life]
  }

  var warnings = List<Warning>()
  if errors.background is some(error) {
    higher = estimates.get(:background) + errors_away * error
    if fits_nearly_as_well(fit, :background(higher)) { warnings.push(:higher_background) }
  }

  if is_loose(quote.rate, quote.standard_error) { warnings.push(:loose_quote) }
  warnings
}

// Some source within the bounds has the pinned value, and a deviance under 8 above the lowest.
spec fn has_fit(measurement: Measurement, lowest: F64, pin: Pin) -> Bool {
  any other: Parameters<F64> {
    is_physical_spec(other)
      and 2.0 * likelihood.misfit(measurement, other) < lowest + 8.0
      and refit.keeps_pin(measurement.background, pin, other)
  }
}

// Where the model holds, the deviance averages about one for each degree of freedom. Allowing twice
// that lets a long series scatter up to 1.4 times as much as it should.
const deviance_per_degree = 2.0

// With few degrees of freedom, chance alone often doubles the deviance, but seldom adds this much.
const deviance_margin = 20.0

fn deviance_limit(measurement: Measurement) -> F64 {
  deviance_per_degree * F64(measurement.degrees_of_freedom()) + deviance_margin
}

// The information matrix describes only the top of the peak. In simulations, errors beyond this
// size begin to miss the truth, even the dead time's when it looks precise.
pub const loose_percent = 10.0

fn is_loose(estimate: F64, error: F64) -> Bool { error / estimate > loose_percent / 100.0 }

// If the errors were right, the deviance would rise by about 25 this far from the estimate.
pub const errors_away = 5.0
const small_rise = 8.0

fn fits_nearly_as_well(fit: Fit, pin: Pin) -> Bool {
  claim if result {
    has_fit(fit.measurement, deviance(fit.measurement, fit.estimates), pin)
  }

  highest = deviance(fit.measurement, fit.estimates) + small_rise

  // Once a parameter is pinned, a lesser peak may be the better one. But pinning can't raise it.
  for peak in fit.peaks() {
    if not (deviance(fit.measurement, peak) < highest) { continue }

    other = refit.from_peak(fit.measurement, peak, pin)
    if is_physical(other) and deviance(fit.measurement, other) < highest { return true }
  }

  false
}

fn deviance(measurement: Measurement, parameters: Parameters<F64>) -> F64 {
  2.0 * likelihood.misfit(measurement, parameters)
}
