// Finds the most likely parameters, by Newton's method on exact derivatives.
import parallel
import ./background { Background }
import ./cliff
import ./estimate { Estimate }
import ./guesses
import ./landscape { Landscape, Pin, rounding_error }
import ./likelihood
import ./model { Parameters }
import ./newton { Expansion }
import ./series { Series }

// If it isn't settled, the likelihood was still rising, was flat or is higher toward a cliff, and
// `parameters` is only where the search gave up. `rivals` has the other places where a climb ended.
pub data Outcome {
  parameters: Parameters<F64>,
  misfit: F64,
  is_settled: Bool,
  rivals: List<Parameters<F64>> = [],
}

pub fn most_likely(series: Series, background: Background = :ignored) -> Outcome {
  require series.intervals.any(interval => interval.count > 0)

  claim identical(result.misfit, likelihood.misfit(series, result.parameters, background))
  claim keeps_to(background, result.parameters)

  // It only settles for a peak that beats the cliff by more than a tie.
  spec margin =
    1e-6 + 1e-12 * (result.misfit + (result.misfit * background.total_count(series)).sqrt())
  claim if result.misfit - cliff.best(series, background).misfit > -margin { not result.is_settled }

  (best_cliff, total_count) = (cliff.best(series, background), background.total_count(series))
  landscape = Landscape(series, background)
  starts = unsaturated_starts(landscape) + saturated_starts(landscape, best_cliff.end)
  peaks = parallel.map(starts, start => climb(landscape, start))
  var best = peaks[0]
  for other in peaks[1..] {
    gain = best.misfit - other.misfit
    is_tie = gain.abs() <= tie_margin(total_count, best.misfit)
    is_better = if is_tie { other.is_settled and not best.is_settled } else { gain > 0.0 }
    if is_better { best = other }
  }

  // A peak that's lower than the cliff is only a local one, and one that ties is the cliff itself.
  if best.misfit - best_cliff.misfit > -tie_margin(total_count, best.misfit) {
    best.is_settled = false
  }

  best.rivals = rivals_of(landscape, best.parameters, peaks)
  best
}

const same_peak = 1e-3  // Most climbs end on one peak, and much closer together than this.

fn rivals_of(
  landscape: Landscape,
  best: Parameters<F64>,
  peaks: [Outcome],
) -> List<Parameters<F64>> {
  var seen: List<Estimate> = [landscape.estimate_of(best)]
  var rivals = List<Parameters<F64>>()
  for peak in peaks {
    here = landscape.estimate_of(peak.parameters)
    if seen.any(other => (here - other).length() <= same_peak) { continue }

    seen.push(here)
    rivals.push(peak.parameters)
  }

  rivals
}

// Pins one parameter, and climbs from a peak to the most likely values of the others.
pub fn refit(
  series: Series,
  background: Background,
  peak: Parameters<F64>,
  pin: Pin,
) -> Parameters<F64> {
  claim keeps_pin(background, pin, result) and keeps_to(background, result)

  pinned = Landscape(series, background).pinning(pin)
  climb(pinned, pinned.estimate_of(peak)).parameters
}

// A background that isn't fitted stays as it was given.
spec fn keeps_to(background: Background, parameters: Parameters<F64>) -> Bool {
  match background {
    :ignored => parameters.background is none
    :held(rate) => parameters.get(:background) == rate
    :fitted(_) => parameters.background is not none
  }
}

// Only a fitted background can be pinned.
pub spec fn keeps_pin(background: Background, pin: Pin, parameters: Parameters<F64>) -> Bool {
  match pin {
    :half_life(pinned) => identical(parameters.half_life, pinned)
    :background(pinned) =>
      background is not :fitted(_) or identical(parameters.get(:background), pinned)
  }
}

const negligible_misfit = 1e-6

fn tie_margin(total_count: F64, misfit: F64) -> F64 {
  negligible_misfit + rounding_error(total_count, misfit)
}

// The most likely comes first, and any that overflowed come last.
fn unsaturated_starts(landscape: Landscape) -> List<Estimate> {
  (series, background) = (landscape.series, landscape.background)
  if background.is_zero() { return [guess(series, log_undercount: 0.0)] }

  guesses.unsaturated(series, background)
    .sorted_by(start => likelihood.misfit(series, start, background))
    .map(start => landscape.estimate_of(start))
}

// These run from 1 to 256, since the largest float is only about e^709. Two peaks can lie within a
// factor of about two, so there are three to each doubling.
const surveyed_log_undercounts: List<F64> = List.filled_by(25, i => (F64(i) / 3.0).exp2())

// Counts that fall slowly may come from a long half-life, or from a short one behind a saturated
// detector, and each can have a peak of its own. So this finds the best fit at each saturation. It
// leaves out those whose slope leads to a better neighbor, and so keeps one beside each peak.
fn saturated_starts(landscape: Landscape, duration: F64) -> List<Estimate> {
  survey = parallel.map(surveyed_log_undercounts, saturation => {
    best_at(landscape, best_guess(landscape, duration, saturation), max_steps)
  })

  var starts = List<Estimate>()
  for i, estimate in survey {
    here = landscape.expand(estimate)
    (step, _) = downhill_step(landscape, here) else continue
    neighbor = survey.get(if step.log_undercount > 0.0 { i + 1 } else { i - 1 })
    if neighbor is some(next) and landscape.misfit_at(next) < here.misfit { continue }
    starts.push(estimate)
  }

  starts
}

const rough_gain = 1e-3  // A start needn't be exact, so it stops at a step that gains this little.

// Fits the other parameters at the start's saturation.
fn best_at(landscape: Landscape, start: Estimate, steps: Size) -> Estimate {
  held = landscape.holding(:saturation)
  var estimate = start
  for _ in 0..steps {
    here = held.expand(estimate)
    (step, gain) = downhill_step(held, here) else break
    estimate = estimate + step
    if gain <= rough_gain + here.rounding { break }
  }

  estimate
}

const final_log_loads = [-2.0, 0.0, 2.0, 4.0, 6.0]

// If the detector stays saturated to the end, no count falls, and the misfit is a plateau with no
// slope to follow. A start that beats the plateau can't step onto it, so this also tries the
// half-lives at which the counts fall only after about `duration`, as the best cliff's do.
fn best_guess(landscape: Landscape, duration: F64, log_undercount: F64) -> Estimate {
  (series, background) = (landscape.series, landscape.background)
  var tries = List<Estimate>()
  if background.is_zero() { tries.push(guess(series, log_undercount)) }
  for final_log_load in final_log_loads {
    half_lives = (log_undercount - final_log_load) / F64(2).ln()
    if not (half_lives > 0.0) { continue }

    half_life = duration / half_lives
    tries.push(
      if background.is_zero() {
        matching_total(series, half_life.ln(), log_undercount)
      } else {
        start = guesses.saturated(series, background, half_life, log_undercount.expm1())
        landscape.estimate_of(start)
      }
    )
  }

  tries.min_by(estimate => landscape.misfit_at(estimate)) else panic("there's a guess")
}

// Roughly matches the mean time of the counts. A saturated detector's counts stay level for about
// log_undercount half-lives and then fall.
fn guess(series: Series, log_undercount: F64) -> Estimate {
  total = series.total_count()
  mean_time = series.intervals.sum(interval => {
    F64(interval.count) / total * (series.elapsed(interval) + interval.live / 2.0)
  })

  matching_total(series, (mean_time / (1.0 + log_undercount / 2.0)).ln(), log_undercount)
}

// Chooses the rate at which the expected counts add up to the real ones.
fn matching_total(series: Series, log_half_life: F64, log_undercount: F64) -> Estimate {
  unit_rate = Parameters {
    initial_rate: 1.0,
    half_life: log_half_life.exp(),
    dead_time: log_undercount.expm1(),
  }

  rate = series.total_count() / likelihood.compare(series, unit_rate).sum(each => each.expected)
  Estimate { log_rate: rate.ln(), log_half_life, log_undercount }
}

const settled_step = 1e-7  // Newton's method converges so fast that the next would be about 1e-14.

// On a very flat peak, rounding error keeps the steps from shrinking.
const settled_idle_step = 1e-4
const longest_step = 2.0
const max_steps = 200
const max_corrections = 5
const max_idle_steps = 5  // A step is idle if it gains no more than rounding error.

fn climb(landscape: Landscape, start: Estimate) -> Outcome {
  claim identical(
    result.misfit,
    likelihood.misfit(landscape.series, result.parameters, landscape.background),
  )
  claim landscape.allows(result.parameters)

  var estimate = start, idle_steps = 0, is_settled = false
  for _ in 0..max_steps {
    here = landscape.expand(estimate)
    tolerance = if idle_steps == 0 { settled_step } else { settled_idle_step }
    if here.newton_step(damping: 0.0) is some(step) and is_final(here, step, tolerance) {
      estimate = estimate + step
      is_settled = true
      break
    }

    (step, gain) = downhill_step(landscape, here) else break
    estimate = estimate + step
    idle_steps = if gain > here.rounding { 0 } else { idle_steps + 1 }
    if idle_steps == max_idle_steps { break }
  }

  parameters = landscape.parameters_at(estimate.components())
  Outcome { parameters, misfit: landscape.misfit_at(estimate), is_settled }
}

// If only the floor can explain a count, its steps away from zero start out tiny, but each gains.
fn is_final(here: Expansion, step: Estimate, tolerance: F64) -> Bool {
  step.length() <= tolerance and -here.gradient[3] * step.log_floor <= rough_gain
}

// Returns the least damped step that doesn't make the fit worse, and how far it lowers the misfit.
// Damping shortens a step and turns it toward the steepest descent, as in Levenberg's method.
fn downhill_step(landscape: Landscape, here: Expansion) -> (Estimate, F64)? {
  scale = here.gradient.sum(x => x.abs()) + here.hessian.sum(row => row.sum(x => x.abs()))
  var reach = longest_step
  for doublings in 0..80 {
    damping = F64.epsilon() * scale * (F64(doublings).exp2() - 1.0)
    step = here.newton_step(damping) else continue
    if not (step.length() <= reach) { continue }

    gain = here.misfit - landscape.misfit_at(here.at + step)
    if gain >= -here.rounding { return (step, gain) }

    // A background can make a valley so narrow that a straight step leaves it at once. So the
    // other components get a chance to lead back into it, at the new saturation.
    if not landscape.background.is_zero() and step.log_undercount != 0.0 {
      bent = best_at(landscape, here.at + step, max_corrections)
      bent_gain = here.misfit - landscape.misfit_at(bent)
      if bent_gain > here.rounding { return (bent - here.at, bent_gain) }
    }

    reach = step.length() / 2.0
  }

  none
}
