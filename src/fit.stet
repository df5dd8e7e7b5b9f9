// Decides whether a series has a fit that may be reported.
import ./information { Information }
import ./measurement { Measurement }
import ./model { Parameter, Parameters }
import ./search

// Beyond 1e12, rounding error is a noticeable part of a condition number.
pub type ConditionLimit = F64 where 1.0 <= it <= 1e12, "must be from 1 to 1e12"

pub const default_limit: ConditionLimit = 1e6

// Only this module can make a Fit, and a report needs one. Its rate is the one at the first start.
// The background has a standard error only if it was fitted.
pub type Fit {
  pub readonly measurement: Measurement,
  pub readonly estimates: Parameters<F64>,
  pub readonly standard_errors: Parameters<F64>,
  pub readonly condition_number: F64,
  pub readonly limit: ConditionLimit,
  pub readonly matrix: Information,
  rivals: List<Parameters<F64>>,
}
  claim @measurement.series.intervals.size > 0
  claim @estimates.dead_time >= 0.0 and @estimates.dead_time.is_finite()
  claim @estimates.half_life > 0.0 and @estimates.half_life.is_finite()
  claim @estimates.initial_rate > 0.0 and @estimates.initial_rate.is_finite()
  claim @estimates.get(:background) >= 0.0 and @estimates.get(:background).is_finite()
  claim @condition_number <= @limit
  claim is_usable_error_spec(@standard_errors.initial_rate)
    and is_usable_error_spec(@standard_errors.half_life)
    and is_usable_error_spec(@standard_errors.dead_time)
  claim if @standard_errors.background is some(error) { is_usable_error_spec(error) }

pub fn Fit.first_start(self) -> F64 {
  claim @measurement.series.intervals.first() is some(first) and result == first.start

  @measurement.series.intervals[0].start
}

// Returns the estimates, and then the other places where a climb ended, for a refit to start from.
pub fn Fit.peaks(self) -> List<Parameters<F64>> { [@estimates].list() + @rivals }

// A refusal holds all that its message needs.
pub type Refusal =
  | no_counts(blank_has_counts: Bool)
  | ill_conditioned(pair: (Parameter, Parameter), condition_number: F64, limit: ConditionLimit)
  | unsettled(pair: (Parameter, Parameter))
  | out_of_range
  | out_of_range_at(time: F64)

pub fn of(measurement: Measurement, limit: ConditionLimit) -> Fit {
  // The limit is the caller's, and it's judged at the estimates that are returned.
  claim if succeeds {
    result.limit == limit
      and information.at(measurement, result.estimates) is some(matrix)
      and matrix.condition_number() == result.condition_number
  }

  claim if succeeds {
    is_fit_at(measurement, search.most_likely(measurement), result)
  }

  claim (fails :no_counts(_))
    == every interval in measurement.series.intervals { interval.count == 0 }
  claim if fails refusal and refusal is :no_counts(blank_has_counts) {
    blank_has_counts
      == any interval in measurement.background.blank_intervals() { interval.count != 0 }
  }

  // A held background is used as it was given, and one that's ignored is zero.
  claim if succeeds and measurement.background is :held(rate) {
    result.estimates.get(:background) == rate
  }

  claim if succeeds and measurement.background is :ignored { result.estimates.background is none }

  // A refusal names only parameters that were fitted.
  claim if fails refusal and refusal is :ill_conditioned(pair, _, _) | :unsettled(pair) {
    measurement.background is :fitted(_) or (pair.0 != :background and pair.1 != :background)
  }

  // Every other refusal has a true reason too, so a fit that may be reported always is.
  claim if fails refusal and refusal is not :no_counts(_) {
    is_reason_against(measurement, search.most_likely(measurement), limit, refusal)
  }

  if not measurement.series.intervals.any(interval => interval.count > 0) {
    blank = measurement.background.blank_intervals()
    fail Refusal.no_counts(blank.any(interval => interval.count > 0))
  }

  judge(measurement, search.most_likely(measurement), limit)
}

// The search settled on the estimates, and each standard error is its own parameter's, from the
// information matrix at those estimates.
spec fn is_fit_at(measurement: Measurement, found: search.Outcome, fit: Fit) -> Bool {
  matrix = information.at(measurement, fit.estimates) else return false
  found.is_settled
    and identical(fit.measurement, measurement)
    and identical(fit.estimates, found.parameters)
    and identical(fit.matrix, matrix)
    and identical(fit.standard_errors.initial_rate, matrix.standard_error(:initial_rate))
    and identical(fit.standard_errors.half_life, matrix.standard_error(:half_life))
    and identical(fit.standard_errors.dead_time, matrix.standard_error(:dead_time))
    and match fit.standard_errors.background {
      some(error) => measurement.background is :fitted(_)
        and identical(error, matrix.standard_error(:background))
      none => measurement.background is not :fitted(_)
    }
}

// What the refusal says is true of the place where the search ended.
spec fn is_reason_against(
  measurement: Measurement,
  found: search.Outcome,
  limit: ConditionLimit,
  refusal: Refusal,
) -> Bool {
  matrix = information.at(measurement, found.parameters) else return refusal is :out_of_range
  match refusal {
    :ill_conditioned(pair, condition_number, named_limit) => named_limit == limit
      and condition_number > limit
      and condition_number == matrix.condition_number()
      and matrix.is_most_alike(pair)
    :unsettled(pair) => not found.is_settled and matrix.is_most_alike(pair)
    :out_of_range => not is_physical_spec(found.parameters) or any parameter in Parameter.all {
      matrix.has_row(parameter) and not is_usable_error_spec(matrix.standard_error(parameter))
    }
    :no_counts(_) | :out_of_range_at(_) => false
  }
}

fn judge(measurement: Measurement, outcome: search.Outcome, limit: ConditionLimit) -> Fit {
  require not measurement.series.intervals.is_empty()

  claim if succeeds { is_fit_at(measurement, outcome, result) }
  claim if fails refusal { is_reason_against(measurement, outcome, limit, refusal) }

  estimates = outcome.parameters
  if not is_physical(estimates) { fail Refusal.out_of_range }

  matrix = information.at(measurement, estimates) else fail Refusal.out_of_range
  condition_number = matrix.condition_number()
  if not (condition_number <= limit) {
    fail Refusal.ill_conditioned(matrix.confounded_pair(), condition_number, limit)
  }

  if not outcome.is_settled { fail Refusal.unsettled(matrix.confounded_pair()) }

  standard_errors = Parameters {
    initial_rate: matrix.standard_error(:initial_rate),
    half_life: matrix.standard_error(:half_life),
    dead_time: matrix.standard_error(:dead_time),
    background: if measurement.background is :fitted(_) {
      matrix.standard_error(:background)
    } else {
      none
    },
  }

  if not are_usable(standard_errors) { fail Refusal.out_of_range }

  Fit {
    measurement,
    estimates,
    standard_errors,
    condition_number,
    limit,
    matrix,
    rivals: outcome.rivals,
  }
}

// The search keeps to these bounds, unless its floats overflow or underflow.
pub fn is_physical(estimates: Parameters<F64>) -> Bool {
  claim result == is_physical_spec(estimates)

  0.0 < estimates.initial_rate < F64.infinity()
    and 0.0 < estimates.half_life < F64.infinity()
    and 0.0 <= estimates.dead_time < F64.infinity()
    and 0.0 <= estimates.get(:background) < F64.infinity()
}

// The twin that checks is_physical. They stay apart, so that one slip can't change both.
pub spec fn is_physical_spec(source: Parameters<F64>) -> Bool {
  source.initial_rate > 0.0
    and source.half_life > 0.0
    and source.dead_time >= 0.0
    and source.get(:background) >= 0.0
    and source.initial_rate.is_finite()
    and source.half_life.is_finite()
    and source.dead_time.is_finite()
    and source.get(:background).is_finite()
}

fn are_usable(errors: Parameters<F64>) -> Bool {
  is_usable_error(errors.initial_rate)
    and is_usable_error(errors.half_life)
    and is_usable_error(errors.dead_time)
    and (errors.background is none or is_usable_error(errors.get(:background)))
}

// An error can be many times its estimate, so it may overflow where the estimate doesn't.
fn is_usable_error(error: F64) -> Bool {
  claim result == is_usable_error_spec(error)

  0.0 < error < F64.infinity()
}

// The twin that checks is_usable_error. They stay apart, so that one slip can't change both.
pub spec fn is_usable_error_spec(error: F64) -> Bool { error > 0.0 and error.is_finite() }
