// Carries a fit's rate, and its error, to a time that the user chooses.
import ./fit { Fit, Refusal }
import ./model

// The source's true rate, without any background, at a time on the series' clock.
pub data Quote { time: F64, rate: F64, standard_error: F64 }

// It's the fitted source's rate at the time that it names, with that rate's own error.
pub spec fn Quote.is_of(self, fit: Fit) -> Bool {
  if @time == fit.first_start() {
    identical(@rate, fit.estimates.initial_rate)
      and identical(@standard_error, fit.standard_errors.initial_rate)
  } else {
    identical(self, carried_to(fit, @time))
  }
}

// The rate is the initial one times 2^(-(time - start) / half-life). It's worked out in halves, to
// round as it has to where a part would overflow.
spec fn carried_to(fit: Fit, time: F64) -> Quote {
  half_lives = (time / 2.0 - fit.first_start() / 2.0) / fit.estimates.half_life * 2.0
  rate = fit.estimates.initial_rate * (-half_lives / 2.0).exp2() * (-half_lives / 2.0).exp2()
  Quote { time, rate, standard_error: fit.matrix.log_rate_variance(half_lives).sqrt() * rate }
}

pub fn at(fit: Fit, time: F64) -> Quote {
  claim if succeeds { result.time == time and result.is_of(fit) }

  // A time is refused only if its rate or its error is beyond the normal floats.
  spec carried = carried_to(fit, time)
  claim succeeds
    == (time == fit.first_start()
      or (has_all_digits_spec(carried.rate) and has_all_digits_spec(carried.standard_error)))
  claim if fails refusal {
    refusal is :out_of_range_at(named) and identical(named, time)
  }

  (start, estimates) = (fit.first_start(), fit.estimates)
  if time == start {
    standard_error = fit.standard_errors.initial_rate
    return Quote { time: start, rate: estimates.initial_rate, standard_error }
  }

  // The times are halved because their difference may overflow.
  half_lives = (time / 2.0 - start / 2.0) / estimates.half_life * 2.0
  rate = model.decayed(estimates.initial_rate, half_lives)
  standard_error = fit.matrix.relative_rate_error(half_lives) * rate
  if not (has_all_digits(rate) and has_all_digits(standard_error)) {
    fail Refusal.out_of_range_at(time)
  }

  Quote { time, rate, standard_error }
}

// A rate that decays below the normal floats loses its digits before it reaches zero.
fn has_all_digits(x: F64) -> Bool {
  claim result == has_all_digits_spec(x)

  F64.smallest_normal() <= x < F64.infinity()
}

// The twin that checks has_all_digits. They stay apart, so that one slip can't change both.
spec fn has_all_digits_spec(x: F64) -> Bool { x >= 2.2250738585072014e-308 and x.is_finite() }
