// The Poisson likelihood of a series and any blank, and what follows from it.
import extra/dual { Elementary }
import ./measurement { Measurement }
import ./model { Parameters }
import ./series { Interval, Series }

// Returns the negative log-likelihood, less that of a model that matches every count. That's half
// of the deviance, and it stays small enough to compare precisely however large the counts are.
// The search spends its time here, so the background's part is worked out before the loop.
pub fn misfit<T: Elementary>(measurement: Measurement, parameters: Parameters<T>) -> T {
  (series, background) = (measurement.series, measurement.background)
  var sum = T(0.0)
  if parameters.background is none and background is not :fitted(_) {
    for interval in series.intervals {
      log_expected = parameters.log_from_source(series.elapsed(interval), interval.live)
      sum = sum + count_misfit(F64(interval.count), log_expected)
    }

    return sum
  }

  (floor, source) = (parameters.floor(), parameters.above_floor())
  for interval in series.intervals {
    from_source = source.log_from_source(series.elapsed(interval), interval.live).exp()
    sum = sum + interval_misfit(interval, floor * interval.live + from_source)
  }

  for interval in background.blank_intervals() {
    sum = sum + interval_misfit(interval, floor * interval.live)
  }

  sum
}

// Where nothing is expected, the logarithm would have no derivative by the background.
fn interval_misfit<T: Elementary>(interval: Interval, expected: T) -> T {
  if interval.count == 0 { expected } else { count_misfit(F64(interval.count), expected.ln()) }
}

pub inline fn count_misfit<T: Elementary>(count: F64, log_expected: T) -> T {
  if count == 0.0 { return log_expected.exp() }

  log_ratio = log_expected - count.ln()
  count * (log_ratio.expm1() - log_ratio)
}

// `residual` is the deviance residual, which is positive if there were more counts than expected.
pub data Comparison { expected: F64, residual: F64 }

// Returns a comparison for each interval, in order.
pub fn compare(series: Series, parameters: Parameters<F64>) -> List<Comparison> {
  claim result.size == series.intervals.size

  series.intervals.map(interval => {
    comparison(interval.count, parameters.log_expected(series.elapsed(interval), interval.live))
  })
}

// Returns a comparison for each interval of a blank, in order.
pub fn compare_blank(blank: [Interval], parameters: Parameters<F64>) -> List<Comparison> {
  claim result.size == blank.size

  blank.map(interval => comparison(interval.count, (parameters.floor() * interval.live).ln()))
}

fn comparison(count: Int, log_expected: F64) -> Comparison {
  expected = log_expected.exp()
  size = (2.0 * count_misfit(F64(count), log_expected)).sqrt()
  Comparison { expected, residual: size.copysign(F64(count) - expected) }
}
