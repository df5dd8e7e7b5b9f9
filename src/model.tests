import extra/dual { Dual }

// Integrates the observed rate by Simpson's rule, straight from its definition.
fn integrated<T: Elementary>(source: Parameters<T>, elapsed: F64, live: F64) -> T {
  pieces = 2000
  var sum = T(0.0)
  for i in 0..=pieces {
    time = elapsed + live * F64(i) / F64(pieces)
    rate = source.initial_rate * (-time / source.half_life).exp2() + (source.background else T(0.0))
    weight = if i == 0 or i == pieces { 1.0 } else if i % 2 == 1 { 4.0 } else { 2.0 }
    sum = sum + weight * rate / (1.0 + rate * source.dead_time)
  }

  sum * live / F64(3 * pieces)
}

test "with no dead time, half of the nuclei are counted in one half-life" {
  source = Parameters { initial_rate: 1000.0 * ln_2, half_life: 10.0, dead_time: 0.0 }
  expect source.log_expected(0.0, 10.0).exp().is_near(5000.0, 1e-9)
  expect source.log_expected(20.0, 10.0).exp().is_near(1250.0, 1e-9)
}

test "a saturated detector counts once per dead time" {
  source = Parameters { initial_rate: 1e18, half_life: 10.0, dead_time: 1e-3 }
  expect source.log_expected(0.0, 2.0).exp().is_near(2000.0, 1e-6)
}

test "the logarithm is still right where the count underflows" {
  source = Parameters { initial_rate: 2.0 * ln_2, half_life: 1.0, dead_time: 1e-3 }
  expect source.log_expected(5000.0, 1.0).is_near(-5000.0 * ln_2, 1e-9)
}

test "the count and its first and second derivatives match the integral's" {
  // The dead times lie on both sides of the switch to a series.
  dead_time = each(0.0, 1e-12, 1e-5, 0.0100, 0.0104, 0.3, 50.0)
  (elapsed, live) = each((0.0, 5.0), (0.0, 0.001), (3.0, 0.7))
  [rate, half_life, dead] = Dual.variables(Dual.variables([1.0, 1.0, dead_time]))
  source = Parameters { initial_rate: rate, half_life, dead_time: dead }

  actual = source.log_expected(elapsed, live)
  expected = integrated(source, elapsed, live).ln()
  expect actual.v.v.is_near(expected.v.v, 1e-11)
  for i in 0..3 {
    expect actual.v.d[i].is_near(expected.v.d[i], 1e-10)
    for j in 0..3 { expect actual.d[i].d[j].is_near(expected.d[i].d[j], 1e-9) }
  }
}

test "with a background, the count and its derivatives by all four match the integral's" {
  (dead_time, rate_without_source) = (each(0.0, 1e-5, 0.3, 50.0), each(0.0, 0.01, 7.0))
  (elapsed, live) = each((0.0, 5.0), (3.0, 0.7))
  [rate, half_life, dead, background] =
    Dual.variables(Dual.variables([1.0, 1.0, dead_time, rate_without_source]))
  source = Parameters { initial_rate: rate, half_life, dead_time: dead, background }

  actual = source.log_expected(elapsed, live)
  expected = integrated(source, elapsed, live).ln()
  expect actual.v.v.is_near(expected.v.v, 1e-11)
  for i in 0..4 {
    expect actual.v.d[i].is_near(expected.v.d[i], 1e-10)
    for j in 0..4 { expect actual.d[i].d[j].is_near(expected.d[i].d[j], 1e-9) }
  }
}

test "once the source is gone, the background is left, less the dead time's share" {
  source = Parameters { initial_rate: 1e6, half_life: 1.0, dead_time: 0.01, background: 25.0 }
  expect source.expected(5000.0, 3.0).is_near(60.0, 1e-12)
}

test "a rate halves with each half-life, and doubles with each one back" {
  expect [0.0, 2.0, -4.0].map(half_lives => decayed(1000.0, half_lives)) == [1000.0, 250.0, 16000.0]
  expect decayed(1000.0, 0.5).is_near(707.1067811865, 1e-9)
}

test "a rate that's in range is exact, though the factor that leads to it isn't in range" {
  (high, low) = (F64(3).ldexp(1000), F64(3).ldexp(-1000))
  expect decayed(high, 2000.0) == low and decayed(low, -2000.0) == high
}
