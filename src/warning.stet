// Decides what a report says against its own standard errors.
import ./background { Background }
import ./fit { Fit }
import ./likelihood
import ./model { Parameters }
import ./search { Pin }
import ./series { Series }

pub type Warning = poor_fit | loose_fit | other_half_life | higher_background | loose_quote

// Returns the warnings in the order that they're printed. One that doubts every error comes alone.
pub fn of(series: Series, fit: Fit, background: Background) -> List<Warning> {
  (estimates, errors) = (fit.estimates, fit.standard_errors)
  highest_deviance = 2.0 * F64(background.degrees_of_freedom(series)) + 20.0
  if deviance(series, estimates, background) > highest_deviance { return [:poor_fit] }

  // This goes by the rate at the first start, since a precise quote doesn't mend a loose fit.
  if is_loose(estimates.initial_rate, errors.initial_rate)
      or is_loose(estimates.half_life, errors.half_life) {
    return [:loose_fit]
  }

  // The half-life isn't loose, so the shorter one is still positive.
  reach = errors_away * errors.half_life
  if fits_nearly_as_well(series, fit, background, :half_life(estimates.half_life - reach))
      or fits_nearly_as_well(series, fit, background, :half_life(estimates.half_life + reach)) {
    return [:other_half_life]
  }

  var warnings = List<Warning>()
  if errors.background is some(error) {
    higher = estimates.get(:background) + errors_away * error
    if fits_nearly_as_well(series, fit, background, :background(higher)) {
      warnings.push(:higher_background)
    }
  }

  if is_loose(fit.quote.rate, fit.quote.standard_error) { warnings.push(:loose_quote) }
  warnings
}

// The information matrix describes only the top of the peak. In simulations, errors beyond this
// size begin to miss the truth, even the dead time's when it looks precise.
pub const loose_percent = 10.0

fn is_loose(estimate: F64, error: F64) -> Bool { error / estimate > loose_percent / 100.0 }

// If the errors were right, the deviance would rise by about 25 this far from the estimate.
pub const errors_away = 5.0
const small_rise = 8.0

fn fits_nearly_as_well(series: Series, fit: Fit, background: Background, pin: Pin) -> Bool {
  highest = deviance(series, fit.estimates, background) + small_rise

  // A lesser peak may be the better one once a parameter is pinned, but it's no better than before.
  ([fit.estimates].list() + fit.rivals).any(peak => {
    deviance(series, peak, background) < highest
      and deviance(series, search.refit(series, background, peak, pin), background) < highest
  })
}

fn deviance(series: Series, parameters: Parameters<F64>, background: Background) -> F64 {
  2.0 * likelihood.misfit(series, parameters, background)
}
