// The Poisson likelihood of a series, and what follows from it.
import extra/dual { Elementary }
import ./model { Parameters }
import ./series { Series }

// Returns the negative log-likelihood, less that of a model that matches every count. That's half
// of the deviance, and it stays small enough to compare precisely however large the counts are.
pub fn misfit<T: Elementary>(series: Series, parameters: Parameters<T>) -> T {
  var sum = T(0.0)
  for interval in series.intervals {
    log_expected = parameters.log_expected(series.elapsed(interval), interval.live)
    sum = sum + interval_misfit(interval.count, log_expected)
  }

  sum
}

fn interval_misfit<T: Elementary>(count: Int, log_expected: T) -> T {
  if count == 0 { return log_expected.exp() }

  log_ratio = log_expected - F64(count).ln()
  F64(count) * (log_ratio.expm1() - log_ratio)
}

// `residual` is the deviance residual, which is positive if there were more counts than expected.
pub data Comparison { expected: F64, residual: F64 }

// Returns a comparison for each interval, in order.
pub fn compare(series: Series, parameters: Parameters<F64>) -> List<Comparison> {
  series.intervals.map(interval => {
    log_expected = parameters.log_expected(series.elapsed(interval), interval.live)
    expected = log_expected.exp()
    size = (2.0 * interval_misfit(interval.count, log_expected)).sqrt()
    Comparison { expected, residual: size.copysign(F64(interval.count) - expected) }
  })
}
