// Chooses where the search's climbs begin, so that there's a start beside each peak.
import parallel
import ./climb
import ./estimate { Estimate }
import ./guesses
import ./landscape { Landscape }

// `duration` is how long the counts stay level, by the best cliff's account.
pub fn of(landscape: Landscape, duration: F64) -> List<Estimate> {
  guesses.unsaturated(landscape) + saturated(landscape, duration)
}

// These run from 1 to 256, since the largest float is only about e^709. Two peaks can lie within a
// factor of about two, so there are three to each doubling.
const surveyed_log_undercounts: List<F64> = List.filled_by(25, i => (F64(i) / 3.0).exp2())

// Counts that fall slowly may come from a long half-life, or from a short one behind a saturated
// detector, and each can have a peak of its own. So this finds the best fit at each saturation. It
// leaves out those whose slope leads to a better neighbor, and so keeps one beside each peak.
fn saturated(landscape: Landscape, duration: F64) -> List<Estimate> {
  survey = parallel.map(surveyed_log_undercounts, saturation => {
    climb.at_saturation(landscape, guesses.best_guess(landscape, duration, saturation))
  })

  var starts = List<Estimate>()
  for i, estimate in survey {
    here = landscape.expand(estimate)
    (step, _) = climb.downhill_step(landscape, here) else continue
    neighbor = survey.get(if step.log_undercount > 0.0 { i + 1 } else { i - 1 })
    if neighbor is some(next) and landscape.misfit_at(next) < here.misfit { continue }
    starts.push(estimate)
  }

  starts
}
