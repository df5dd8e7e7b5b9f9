// Finds the most likely parameters, by Newton's method on exact derivatives.
import parallel
import ./background { Background }
import ./cliff
import ./climb
import ./estimate { Estimate }
import ./guesses
import ./landscape { Landscape, rounding_error }
import ./likelihood
import ./model { Parameters }
import ./refit
import ./series { Series }

// If it isn't settled, the likelihood was still rising, was flat or is higher toward a cliff, and
// `parameters` is only where the search gave up. `rivals` has the other places where a climb ended.
pub data Outcome {
  parameters: Parameters<F64>,
  misfit: F64,
  is_settled: Bool,
  rivals: List<Parameters<F64>>,
}

pub fn most_likely(series: Series, background: Background = :ignored) -> Outcome {
  require series.intervals.any(interval => interval.count > 0)

  claim identical(result.misfit, likelihood.misfit(series, result.parameters, background))
  claim background.is_kept_by(result.parameters)

  // It only settles for a peak that beats the cliff by more than a tie.
  spec margin =
    1e-6 + 1e-12 * (result.misfit + (result.misfit * background.total_count(series)).sqrt())
  claim if result.misfit - cliff.best(series, background).misfit > -margin { not result.is_settled }

  (best_cliff, total_count) = (cliff.best(series, background), background.total_count(series))
  landscape = Landscape(series, background)
  starts = unsaturated_starts(landscape) + saturated_starts(landscape, best_cliff.end)
  peaks = parallel.map(starts, start => climb.to_peak(landscape, start))
  var best = peaks[0]
  for other in peaks[1..] {
    gain = best.misfit - other.misfit
    is_tie = gain.abs() <= tie_margin(total_count, best.misfit)
    is_better = if is_tie { other.is_settled and not best.is_settled } else { gain > 0.0 }
    if is_better { best = other }
  }

  // A peak that's lower than the cliff is only a local one, and one that ties is the cliff itself.
  loses_to_cliff = best.misfit - best_cliff.misfit > -tie_margin(total_count, best.misfit)
  Outcome {
    parameters: best.parameters,
    misfit: best.misfit,
    is_settled: best.is_settled and not loses_to_cliff,
    rivals: refit.rivals_of(landscape, best.parameters, peaks),
  }
}

const negligible_misfit = 1e-6

fn tie_margin(total_count: F64, misfit: F64) -> F64 {
  negligible_misfit + rounding_error(total_count, misfit)
}

// The most likely comes first, and any that overflowed come last.
fn unsaturated_starts(landscape: Landscape) -> List<Estimate> {
  (series, background) = (landscape.series, landscape.background)
  if background.is_zero() { return [guess(series, log_undercount: 0.0)] }

  guesses.unsaturated(series, background)
    .sorted_by(start => likelihood.misfit(series, start, background))
    .map(start => landscape.estimate_of(start))
}

// These run from 1 to 256, since the largest float is only about e^709. Two peaks can lie within a
// factor of about two, so there are three to each doubling.
const surveyed_log_undercounts: List<F64> = List.filled_by(25, i => (F64(i) / 3.0).exp2())

// Counts that fall slowly may come from a long half-life, or from a short one behind a saturated
// detector, and each can have a peak of its own. So this finds the best fit at each saturation. It
// leaves out those whose slope leads to a better neighbor, and so keeps one beside each peak.
fn saturated_starts(landscape: Landscape, duration: F64) -> List<Estimate> {
  survey = parallel.map(surveyed_log_undercounts, saturation => {
    climb.at_saturation(landscape, best_guess(landscape, duration, saturation))
  })

  var starts = List<Estimate>()
  for i, estimate in survey {
    here = landscape.expand(estimate)
    (step, _) = climb.downhill_step(landscape, here) else continue
    neighbor = survey.get(if step.log_undercount > 0.0 { i + 1 } else { i - 1 })
    if neighbor is some(next) and landscape.misfit_at(next) < here.misfit { continue }
    starts.push(estimate)
  }

  starts
}

const final_log_loads = [-2.0, 0.0, 2.0, 4.0, 6.0]

// If the detector stays saturated to the end, no count falls, and the misfit is a plateau with no
// slope to follow. A start that beats the plateau can't step onto it, so this also tries the
// half-lives at which the counts fall only after about `duration`, as the best cliff's do.
fn best_guess(landscape: Landscape, duration: F64, log_undercount: F64) -> Estimate {
  (series, background) = (landscape.series, landscape.background)
  var tries = List<Estimate>()
  if background.is_zero() { tries.push(guess(series, log_undercount)) }
  for final_log_load in final_log_loads {
    half_lives = (log_undercount - final_log_load) / F64(2).ln()
    if not (half_lives > 0.0) { continue }

    half_life = duration / half_lives
    tries.push(
      if background.is_zero() {
        matching_total(series, half_life.ln(), log_undercount)
      } else {
        start = guesses.saturated(series, background, half_life, log_undercount.expm1())
        landscape.estimate_of(start)
      }
    )
  }

  tries.min_by(estimate => landscape.misfit_at(estimate)) else panic("there's a guess")
}

// Roughly matches the mean time of the counts. A saturated detector's counts stay level for about
// log_undercount half-lives and then fall.
fn guess(series: Series, log_undercount: F64) -> Estimate {
  total = series.total_count()
  mean_time = series.intervals.sum(interval => {
    F64(interval.count) / total * (series.elapsed(interval) + interval.live / 2.0)
  })

  matching_total(series, (mean_time / (1.0 + log_undercount / 2.0)).ln(), log_undercount)
}

// Chooses the rate at which the expected counts add up to the real ones.
fn matching_total(series: Series, log_half_life: F64, log_undercount: F64) -> Estimate {
  unit_rate = Parameters {
    initial_rate: 1.0,
    half_life: log_half_life.exp(),
    dead_time: log_undercount.expm1(),
  }

  rate = series.total_count() / likelihood.compare(series, unit_rate).sum(each => each.expected)
  Estimate { log_rate: rate.ln(), log_half_life, log_undercount }
}
