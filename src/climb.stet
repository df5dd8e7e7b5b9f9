// Climbs from one start to a peak of the likelihood, by damped Newton steps.
import ./estimate { Estimate }
import ./landscape { Landscape }
import ./likelihood
import ./model { Parameters }
import ./newton { Expansion }

// If it isn't settled, the likelihood was still rising or was flat, and `parameters` is only where
// the climb gave up.
pub data Peak { parameters: Parameters<F64>, misfit: F64, is_settled: Bool }

const settled_step = 1e-7  // Newton's method converges so fast that the next would be about 1e-14.

// On a very flat peak, rounding error keeps the steps from shrinking.
const settled_idle_step = 1e-4
const longest_step = 2.0
const max_steps = 200
const max_corrections = 5
const max_idle_steps = 5  // A step is idle if it gains no more than rounding error.

pub fn to_peak(landscape: Landscape, start: Estimate) -> Peak {
  claim identical(result.misfit, likelihood.misfit(landscape.measurement, result.parameters))
  claim landscape.allows(result.parameters)

  var estimate = start, idle_steps = 0, is_settled = false
  for _ in 0..max_steps {
    here = landscape.expand(estimate)
    tolerance = if idle_steps == 0 { settled_step } else { settled_idle_step }
    if here.newton_step(damping: 0.0) is some(step) and is_final(here, step, tolerance) {
      estimate = estimate + step
      is_settled = true
      break
    }

    (step, gain) = downhill_step(landscape, here) else break
    estimate = estimate + step
    idle_steps = if gain > here.rounding { 0 } else { idle_steps + 1 }
    if idle_steps == max_idle_steps { break }
  }

  parameters = landscape.parameters_at(estimate.components())
  Peak { parameters, misfit: landscape.misfit_at(estimate), is_settled }
}

// If only the floor can explain a count, its steps away from zero start out tiny, but each gains.
fn is_final(here: Expansion, step: Estimate, tolerance: F64) -> Bool {
  step.length() <= tolerance and -here.gradient[3] * step.log_floor <= rough_gain
}

const rough_gain = 1e-3  // A start needn't be exact, so it stops at a step that gains this little.

// Fits the other parameters at the start's saturation.
pub fn at_saturation(landscape: Landscape, start: Estimate, steps: Size = max_steps) -> Estimate {
  held = landscape.holding(:saturation)
  var estimate = start
  for _ in 0..steps {
    here = held.expand(estimate)
    (step, gain) = downhill_step(held, here) else break
    estimate = estimate + step
    if gain <= rough_gain + here.rounding { break }
  }

  estimate
}

// Returns the least damped step that doesn't make the fit worse, and how far it lowers the misfit.
// Damping shortens a step and turns it toward the steepest descent, as in Levenberg's method.
pub fn downhill_step(landscape: Landscape, here: Expansion) -> (Estimate, F64)? {
  scale = here.gradient.sum(x => x.abs()) + here.hessian.sum(row => row.sum(x => x.abs()))
  var reach = longest_step
  for doublings in 0..80 {
    damping = F64.epsilon() * scale * (F64(doublings).exp2() - 1.0)
    step = here.newton_step(damping) else continue
    if not (step.length() <= reach) { continue }

    gain = here.misfit - landscape.misfit_at(here.at + step)
    if gain >= -here.rounding { return (step, gain) }

    // A background can make a valley so narrow that a straight step leaves it at once. So the
    // other components get a chance to lead back into it, at the new saturation.
    if not landscape.measurement.background.is_zero() and step.log_undercount != 0.0 {
      bent = at_saturation(landscape, here.at + step, max_corrections)
      bent_gain = here.misfit - landscape.misfit_at(bent)
      if bent_gain > here.rounding { return (bent - here.at, bent_gain) }
    }

    reach = step.length() / 2.0
  }

  none
}
