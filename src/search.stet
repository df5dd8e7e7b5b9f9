// Finds the most likely parameters, by Newton's method on exact derivatives. It climbs from each of
// several starts, and takes the highest peak.
import parallel
import ./cliff
import ./climb
import ./landscape { Landscape, rounding_error }
import ./likelihood
import ./measurement { Measurement }
import ./model { Parameters }
import ./refit
import ./starts

// If it isn't settled, the likelihood was still rising, was flat or is higher toward a cliff, and
// `parameters` is only where the search gave up. `rivals` has the other places where a climb ended.
pub data Outcome {
  parameters: Parameters<F64>,
  misfit: F64,
  is_settled: Bool,
  rivals: List<Parameters<F64>>,
}

pub fn most_likely(measurement: Measurement) -> Outcome {
  require measurement.series.intervals.any(interval => interval.count > 0)

  claim identical(result.misfit, likelihood.misfit(measurement, result.parameters))
  claim measurement.background.is_kept_by(result.parameters)

  // It only settles for a peak that beats the cliff by more than a tie.
  spec margin = 1e-6 + 1e-12 * (result.misfit + (result.misfit * measurement.total_count()).sqrt())
  claim if result.misfit - cliff.best(measurement).misfit > -margin { not result.is_settled }

  (best_cliff, total_count) = (cliff.best(measurement), measurement.total_count())
  landscape = Landscape(measurement)
  peaks =
    parallel.map(starts.of(landscape, best_cliff.end), start => climb.to_peak(landscape, start))
  var best = peaks[0]
  for other in peaks[1..] {
    gain = best.misfit - other.misfit
    is_tie = gain.abs() <= tie_margin(total_count, best.misfit)
    is_better = if is_tie { other.is_settled and not best.is_settled } else { gain > 0.0 }
    if is_better { best = other }
  }

  // A peak that's lower than the cliff is only a local one, and one that ties is the cliff itself.
  loses_to_cliff = best.misfit - best_cliff.misfit > -tie_margin(total_count, best.misfit)
  Outcome {
    parameters: best.parameters,
    misfit: best.misfit,
    is_settled: best.is_settled and not loses_to_cliff,
    rivals: refit.rivals_of(landscape, best.parameters, peaks),
  }
}

const negligible_misfit = 1e-6

fn tie_margin(total_count: F64, misfit: F64) -> F64 {
  negligible_misfit + rounding_error(total_count, misfit)
}
