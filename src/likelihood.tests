import extra/dual { Dual }
import ./samples { source, with_background }

test "the misfit falls by as much as the log-likelihood rises" {
  series = samples.of_counts(2.0, [90, 61, 0, 14, 1])
  (a, b) = (source(70.0, 2.0, 0.004), source(55.0, 3.0, 0.0))
  rise = samples.log_likelihood(series, b) - samples.log_likelihood(series, a)
  measurement = Measurement(series, :ignored)
  expect (misfit(measurement, a) - misfit(measurement, b)).is_near(rise, 1e-10)
}

test "with a background too, the misfit falls by as much as the log-likelihood rises" {
  series = samples.of_counts(2.0, [90, 61, 0, 14, 1])
  a = with_background(source(70.0, 2.0, 0.004), 3.0)
  b = with_background(source(55.0, 3.0, 0.0), 0.5)
  rise = samples.log_likelihood(series, b) - samples.log_likelihood(series, a)
  measurement = Measurement(series, :ignored)
  expect (misfit(measurement, a) - misfit(measurement, b)).is_near(rise, 1e-10)
}

test "an empty interval long after the source is gone has a slope by a background of zero" {
  [initial_rate, half_life, dead_time, background] = Dual.variables([70.0, 1.0, 0.0, 0.0])
  parameters = Parameters { initial_rate, half_life, dead_time, background }
  empty = Measurement(samples.of_counts(2000.0, [0, 0, 0]), :ignored)
  expect misfit(empty, parameters).d[3].is_near(6000.0, 1e-9)
}

test "residuals are deviance residuals, signed as count minus expected" {
  // This source gives 400, 200 and 100 counts.
  halving = source(800.0 * F64(2).ln(), 1.0, 0.0)
  [high, exact, empty] =
    compare(samples.of_counts(1.0, [440, 200, 0]), halving) else panic("there are three intervals")

  expect high.expected.is_near(400.0, 1e-9)
  expect high.residual.is_near((2.0 * (440.0 * F64(1.1).ln() - 40.0)).sqrt(), 1e-9)
  expect exact.residual.is_near(0.0, 1e-9)
  expect empty.residual.is_near(-F64(200).sqrt(), 1e-9)
}

test "a count where almost none is expected has a finite residual" {
  late = compare(samples.of_counts(2000.0, [100, 0, 1]), source(70.0, 1.0, 0.0))
  expect late[1].residual == 0.0
  expect late[2].residual.is_near(74.4, 0.1)
}

test "every interval of a blank joins the likelihood, and has a residual" (counts: List<u8>) {
  series = samples.of_counts(2.0, [90, 61, 0, 14, 1])
  blank = samples.of_counts(30.0, counts.map(count => Int(count)))
  [a, b] = [(70.0, 0.04, 3.0), (55.0, 0.0, 0.5)].map(((rate, dead_time, background)) => {
    with_background(source(rate, 2.0, dead_time), background)
  }) else panic("there are two")

  rise = samples.log_likelihood(series, b)
    - samples.log_likelihood(series, a)
    + samples.blank_log_likelihood(blank.intervals, b)
    - samples.blank_log_likelihood(blank.intervals, a)

  // A sum's rounding error grows with its size, and with its number of terms.
  rounding = 1e-12 * F64(counts.size + 5).powi(2)
  measurement = Measurement(series, :fitted(blank))
  expect (misfit(measurement, a) - misfit(measurement, b)).is_near(rise, rounding)

  deviance =
    (compare(series, a) + compare_blank(blank.intervals, a)).sum(each => each.residual.powi(2))
  expect deviance.is_near(2.0 * misfit(measurement, a), rounding)
}

test "a blank without counts matches a background of zero" {
  parameters = with_background(source(70.0, 2.0, 0.004), 0.0)
  expect compare_blank(samples.of_counts(9.0, [0]).intervals, parameters)
    == [Comparison { expected: 0.0, residual: 0.0 }]
}
