import ./samples { source }

test "the misfit falls by as much as the log-likelihood rises" {
  series = samples.of_counts(2.0, [90, 61, 0, 14, 1])
  (a, b) = (source(70.0, 2.0, 0.004), source(55.0, 3.0, 0.0))
  rise = samples.log_likelihood(series, b) - samples.log_likelihood(series, a)
  expect (misfit(series, a) - misfit(series, b)).is_near(rise, 1e-10)
}

test "residuals are deviance residuals, signed as count minus expected" {
  // This source gives 400, 200 and 100 counts.
  halving = source(800.0 * F64(2).ln(), 1.0, 0.0)
  [high, exact, empty] =
    compare(samples.of_counts(1.0, [440, 200, 0]), halving) else panic("there are three intervals")

  expect high.expected.is_near(400.0, 1e-9)
  expect high.residual.is_near((2.0 * (440.0 * F64(1.1).ln() - 40.0)).sqrt(), 1e-9)
  expect exact.residual.is_near(0.0, 1e-9)
  expect empty.residual.is_near(-F64(200).sqrt(), 1e-9)
}

test "a count where almost none is expected has a finite residual" {
  late = compare(samples.of_counts(2000.0, [100, 0, 1]), source(70.0, 1.0, 0.0))
  expect late[1].residual == 0.0
  expect late[2].residual.is_near(74.4, 0.1)
}
