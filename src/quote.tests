import random
import ./background { Background }
import ./findings
import ./fit { default_limit, fit_if_identified, fit_of }
import ./input
import ./reference
import ./samples { source }
import ./series { Interval, Series }

test "a quote is the fitted source's rate at its time, with the reference's error" (
  seed: u32,
  sixteenths: i8,
) {
  series = samples.experiment(seed).series
  fit = fit_if_identified(series) else return
  start = series.intervals[0].start
  time = start + F64(sixteenths) / 16.0 * fit.estimates.half_life
  quote = at(fit, time)
  error = reference.fisher(series, fit.estimates, :ignored).rate_error(fit.estimates, time - start)
  expect quote.time == time
  expect (quote.rate / samples.true_rate(fit.estimates, time - start)).is_near(1.0, 1e-12)
  expect (quote.standard_error / error).is_near(1.0, 1e-6)
}

// This uses no formula for carrying a rate or an error. An interval that's too short to expect any
// counts tells the fit nothing, but it does move the first start.
test "a quote before the run is what a fit that began then would give" {
  background: Background = each(:ignored, :held(50.0), :fitted(Series()))
  run = "0 1 9000\n1 1 5000\n2 1 2600\n3 1 1350\n4 1 700\n5 1 380\n"
  quote = at(fit_of(input.parse(run), default_limit, background), -2.5)
  earlier = fit_of(input.parse("-2.5 1e-15 0\n{run}"), default_limit, background)
  expect (quote.rate / earlier.estimates.initial_rate).is_near(1.0, 1e-6)
  expect (quote.standard_error / earlier.standard_errors.initial_rate).is_near(1.0, 1e-6)
}

test "a quote at the first start is the fit's own" {
  fit = fit_of(input.parse("7 1 900\n8 1 500\n9 1 260\n10 1 130\n"), default_limit)
  own = Quote {
    time: 7.0,
    rate: fit.estimates.initial_rate,
    standard_error: fit.standard_errors.initial_rate,
  }

  expect at(fit, 7.0) == own and findings.of(fit, none).quote == own
  expect findings.of(findings.of(fit, 9.0).fit, 7.0).quote == own
}

test "a time whose rate or error would overflow, or lose its digits, is refused" {
  // The rate starts at about 2^10.7. Some 1,000 half-lives away, its error is 100 times its size.
  fit = fit_of(samples.of_counts(1.0, [900, 500, 260, 130]), default_limit)
  for half_lives in [-1000.0, 1025.0] {
    quote = at(fit, half_lives * fit.estimates.half_life)
    expect quote.rate.log2().is_near(fit.estimates.initial_rate.log2() - half_lives, 1e-9)
  }

  for half_lives in [-1e308, -1020.0, -1011.0, 1040.0, 2000.0, 1e308] {
    time = half_lives * fit.estimates.half_life
    expect at(fit, time) fails :out_of_range_at(named) and named == time
  }
}

test "a quote is right though the time since the start overflows" {
  var series = Series()
  for i, count in [820000, 400000, 200000, 100000] {
    series.add(Interval { start: 1e308 + F64(i) * 1e306, live: 1e306, count })
  }

  fit = fit_of(series, default_limit)
  doublings = (at(fit, -1e308).rate / fit.estimates.initial_rate).log2()
  expect doublings.is_near(1e308 / fit.estimates.half_life * 2.0, 1e-9)
}

test "over repeated experiments, quotes scatter about the truth by their standard errors" {
  set_time_limit(120s)
  var rng = random.new(2)
  truth = source(5e4, 153.0, 4e-6)
  fits = List.filled_by(400, _ => fit_of(samples.noisy(edit rng, truth, 8, 100.0), default_limit))
  for time in [-600.0, 250.0, 500.0, 3000.0] {
    pulls = fits.map(fit => {
      quote = at(fit, time)
      (quote.rate - samples.true_rate(truth, time)) / quote.standard_error
    })

    // Each tolerance is three standard deviations, for 400 experiments.
    expect (pulls.sum() / 400.0).is_near(0.0, 0.15)
    expect (pulls.sum(pull => pull * pull) / 400.0).sqrt().is_near(1.0, 0.106)
  }
}
