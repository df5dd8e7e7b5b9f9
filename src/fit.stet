// Decides whether a series has a fit that may be reported.
import ./information { Information }
import ./measurement { Measurement }
import ./model { Parameter, Parameters }
import ./search

// Beyond 1e12, rounding error is a noticeable part of a condition number.
pub type ConditionLimit = F64 where 1.0 <= it <= 1e12, "must be from 1 to 1e12"

pub const default_limit: ConditionLimit = 1e6

// The source's true rate, without any background, at a time on the series' clock.
pub data Quote { time: F64, rate: F64, standard_error: F64 }

// Only this module can make a Fit, and a report needs one. The background has a standard error only
// if it was fitted. The estimates' rate is always the one at the start of the first interval, and
// the quote has the rate to report. The rivals are where the search's other climbs ended.
pub type Fit {
  pub readonly measurement: Measurement,
  pub readonly estimates: Parameters<F64>,
  pub readonly standard_errors: Parameters<F64>,
  pub readonly condition_number: F64,
  pub readonly limit: ConditionLimit,
  pub readonly quote: Quote,
  pub readonly rivals: List<Parameters<F64>>,
  pub readonly start: F64,
  matrix: Information,
}
  claim @estimates.dead_time >= 0.0 and @estimates.dead_time.is_finite()
  claim @estimates.half_life > 0.0 and @estimates.half_life.is_finite()
  claim @estimates.initial_rate > 0.0 and @estimates.initial_rate.is_finite()
  claim @estimates.get(:background) >= 0.0 and @estimates.get(:background).is_finite()
  claim @condition_number <= @limit
  claim is_usable_error(@standard_errors.initial_rate)
    and is_usable_error(@standard_errors.half_life)
    and is_usable_error(@standard_errors.dead_time)
  claim if @standard_errors.background is some(error) { is_usable_error(error) }

  // The quote is the fitted source's rate at the time that it names, with that rate's own error.
  claim if @quote.time == @start {
    identical(@quote.rate, @estimates.initial_rate)
      and identical(@quote.standard_error, @standard_errors.initial_rate)
  } else {
    identical(@quote, carried_to(@quote.time, @start, @estimates, @matrix))
  }

  // However far off the time is, a source never reads as gone, as infinite or as exactly known.
  claim @quote.rate > 0.0 and @quote.rate.is_finite() and is_usable_error(@quote.standard_error)

spec fn is_usable_error(error: F64) -> Bool { error > 0.0 and error.is_finite() }

// The rate is the initial one times 2^(-(time - start) / half-life). It's worked out in halves, to
// round as it has to where a part would overflow.
spec fn carried_to(time: F64, start: F64, source: Parameters<F64>, matrix: Information) -> Quote {
  half_lives = (time / 2.0 - start / 2.0) / source.half_life * 2.0
  rate = source.initial_rate * (-half_lives / 2.0).exp2() * (-half_lives / 2.0).exp2()
  Quote { time, rate, standard_error: matrix.log_rate_variance(half_lives).sqrt() * rate }
}

// A refusal holds all that its message needs.
pub type Refusal =
  | no_counts(blank_has_counts: Bool)
  | ill_conditioned(pair: (Parameter, Parameter), condition_number: F64, limit: ConditionLimit)
  | unsettled(pair: (Parameter, Parameter))
  | out_of_range
  | out_of_range_at(time: F64)

pub fn of(measurement: Measurement, limit: ConditionLimit) -> Fit {
  // The limit is the caller's, and it's judged at the estimates that are returned.
  claim if succeeds {
    result.limit == limit
      and information.at(measurement, result.estimates) is some(matrix)
      and matrix.condition_number() == result.condition_number
  }

  claim if succeeds {
    is_fit_at(measurement, search.most_likely(measurement), result)
  }

  claim (fails :no_counts(_))
    == every interval in measurement.series.intervals { interval.count == 0 }
  claim if fails refusal and refusal is :no_counts(blank_has_counts) {
    blank_has_counts
      == any interval in measurement.background.blank_intervals() { interval.count != 0 }
  }

  // A held background is used as it was given, and one that's ignored is zero.
  claim if succeeds and measurement.background is :held(rate) {
    result.estimates.get(:background) == rate
  }

  claim if succeeds and measurement.background is :ignored { result.estimates.background is none }

  // A refusal names only parameters that were fitted.
  claim if fails refusal and refusal is :ill_conditioned(pair, _, _) | :unsettled(pair) {
    measurement.background is :fitted(_) or (pair.0 != :background and pair.1 != :background)
  }

  // Every other refusal has a true reason too, so a fit that may be reported always is.
  claim if fails refusal and refusal is not :no_counts(_) {
    is_reason_against(measurement, search.most_likely(measurement), limit, refusal)
  }

  if not measurement.series.intervals.any(interval => interval.count > 0) {
    blank = measurement.background.blank_intervals()
    fail Refusal.no_counts(blank.any(interval => interval.count > 0))
  }

  judge(measurement, search.most_likely(measurement), limit)
}

// The search settled on the estimates, and each standard error is its own parameter's, from the
// information matrix at those estimates. The rate is quoted at the start of the first interval.
spec fn is_fit_at(measurement: Measurement, found: search.Outcome, fit: Fit) -> Bool {
  matrix = information.at(measurement, fit.estimates) else return false
  found.is_settled
    and identical(fit.measurement, measurement)
    and identical(fit.estimates, found.parameters)
    and identical(fit.matrix, matrix)
    and measurement.series.intervals.first() is some(first)
    and fit.start == first.start
    and fit.quote.time == first.start
    and identical(fit.standard_errors.initial_rate, matrix.standard_error(:initial_rate))
    and identical(fit.standard_errors.half_life, matrix.standard_error(:half_life))
    and identical(fit.standard_errors.dead_time, matrix.standard_error(:dead_time))
    and match fit.standard_errors.background {
      some(error) => measurement.background is :fitted(_)
        and identical(error, matrix.standard_error(:background))
      none => measurement.background is not :fitted(_)
    }
}

// What the refusal says is true of the place where the search ended.
spec fn is_reason_against(
  measurement: Measurement,
  found: search.Outcome,
  limit: ConditionLimit,
  refusal: Refusal,
) -> Bool {
  matrix = information.at(measurement, found.parameters) else return refusal is :out_of_range
  match refusal {
    :ill_conditioned(pair, condition_number, named_limit) => named_limit == limit
      and condition_number > limit
      and condition_number == matrix.condition_number()
      and matrix.is_most_alike(pair)
    :unsettled(pair) => not found.is_settled and matrix.is_most_alike(pair)
    :out_of_range => not is_possible(found.parameters) or any parameter in Parameter.all {
      matrix.has_row(parameter) and not is_usable_error(matrix.standard_error(parameter))
    }
    :no_counts(_) | :out_of_range_at(_) => false
  }
}

pub spec fn is_possible(source: Parameters<F64>) -> Bool {
  source.initial_rate > 0.0
    and source.half_life > 0.0
    and source.dead_time >= 0.0
    and source.get(:background) >= 0.0
    and source.initial_rate.is_finite()
    and source.half_life.is_finite()
    and source.dead_time.is_finite()
    and source.get(:background).is_finite()
}

fn judge(measurement: Measurement, outcome: search.Outcome, limit: ConditionLimit) -> Fit {
  claim if succeeds { is_fit_at(measurement, outcome, result) }
  claim if fails refusal { is_reason_against(measurement, outcome, limit, refusal) }

  estimates = outcome.parameters
  if not is_physical(estimates) { fail Refusal.out_of_range }

  matrix = information.at(measurement, estimates) else fail Refusal.out_of_range
  condition_number = matrix.condition_number()
  if not (condition_number <= limit) {
    fail Refusal.ill_conditioned(matrix.confounded_pair(), condition_number, limit)
  }

  if not outcome.is_settled { fail Refusal.unsettled(matrix.confounded_pair()) }

  standard_errors = Parameters {
    initial_rate: matrix.standard_error(:initial_rate),
    half_life: matrix.standard_error(:half_life),
    dead_time: matrix.standard_error(:dead_time),
    background: if measurement.background is :fitted(_) {
      matrix.standard_error(:background)
    } else {
      none
    },
  }

  if not is_in_range(standard_errors) { fail Refusal.out_of_range }

  start = measurement.series.intervals[0].start
  quote = quote_at_start(start, estimates, standard_errors)
  rivals = outcome.rivals
  Fit {
    measurement,
    estimates,
    standard_errors,
    condition_number,
    limit,
    quote,
    rivals,
    start,
    matrix,
  }
}

// The search keeps to these bounds, unless its floats overflow or underflow.
pub fn is_physical(estimates: Parameters<F64>) -> Bool {
  0.0 < estimates.initial_rate < F64.infinity()
    and 0.0 < estimates.half_life < F64.infinity()
    and 0.0 <= estimates.dead_time < F64.infinity()
    and 0.0 <= estimates.get(:background) < F64.infinity()
}

// An error can be many times its estimate, so it may overflow where the estimate doesn't.
fn is_in_range(errors: Parameters<F64>) -> Bool {
  0.0 < errors.initial_rate < F64.infinity()
    and 0.0 < errors.half_life < F64.infinity()
    and 0.0 < errors.dead_time < F64.infinity()
    and (errors.background is none or 0.0 < errors.get(:background) < F64.infinity())
}

// Returns the same fit, with its rate quoted at the given time, or else at the start.
pub fn Fit.quoted_at(self, chosen: F64?) -> Fit {
  spec wanted = chosen else @start
  claim if succeeds { result.quote.time == wanted }

  // The time changes nothing else, and at the start it changes nothing at all.
  claim if succeeds { identical(result, Fit { ..self, quote: result.quote }) }
  claim if wanted == @start and @quote.time == @start { succeeds and result.quote == @quote }

  // A time is refused only if its rate or its error is beyond the normal floats.
  spec carried = carried_to(wanted, @start, @estimates, @matrix)
  claim succeeds
    == (wanted == @start or (is_normal(carried.rate) and is_normal(carried.standard_error)))
  claim if fails refusal {
    refusal is :out_of_range_at(named) and identical(named, wanted)
  }

  time = chosen else @start
  if time == @start {
    return Fit { ..self, quote: quote_at_start(@start, @estimates, @standard_errors) }
  }

  // The times are halved because their difference may overflow.
  half_lives = (time / 2.0 - @start / 2.0) / @estimates.half_life * 2.0
  rate = model.decayed(@estimates.initial_rate, half_lives)
  standard_error = @matrix.relative_rate_error(half_lives) * rate
  if not (has_all_digits(rate) and has_all_digits(standard_error)) {
    fail Refusal.out_of_range_at(time)
  }

  Fit { ..self, quote: Quote { time, rate, standard_error } }
}

spec fn is_normal(x: F64) -> Bool { x >= 2.2250738585072014e-308 and x.is_finite() }

fn quote_at_start(start: F64, estimates: Parameters<F64>, errors: Parameters<F64>) -> Quote {
  Quote { time: start, rate: estimates.initial_rate, standard_error: errors.initial_rate }
}

// A rate that decays below the normal floats loses its digits before it reaches zero.
fn has_all_digits(x: F64) -> Bool { F64.smallest_normal() <= x < F64.infinity() }
