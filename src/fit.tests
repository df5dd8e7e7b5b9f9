import random
import ./background { Background, Rate }
import ./input
import ./reference
import ./samples { source, with_background }
import ./series { Interval, Series }

// The fit keeps the background, so what's done with it later can't use another.
pub fn fit_of(series: Series, limit: ConditionLimit, background: Background = :ignored) -> Fit {
  of(Measurement(series, background), limit)
}

test "over repeated experiments, estimates scatter about the truth by their standard errors" {
  set_time_limit(120s)
  var rng = random.new(1)
  truth = each(source(5e4, 153.0, 4e-6), source(2e3, 100.0, 2e-3))
  var fits = List<Fit>()
  for _ in 0..400 {
    fits.push(fit_of(samples.noisy(edit rng, truth, 20, 40.0), default_limit))
  }

  for parameter in samples.first_three {
    pulls = fits.map(fit => {
      (fit.estimates.get(parameter) - truth.get(parameter)) / fit.standard_errors.get(parameter)
    })

    // Each tolerance is three standard deviations, for 400 experiments.
    expect (pulls.sum() / 400.0).is_near(0.0, 0.15)
    expect (pulls.sum(pull => pull * pull) / 400.0).sqrt().is_near(1.0, 0.106)
  }
}

// A few experiments have no peak, or are over the limit by the reference's own account.
pub fn fit_if_identified(series: Series) -> Fit? {
  fit_of(series, default_limit) catch _ {
    found = search.most_likely(Measurement(series, :ignored))
    expect not found.is_settled
      or reference.fisher(series, found.parameters, :ignored).condition_number() > default_limit
    return none
  }
}

test "a fit's standard errors and condition number match the reference's" (seed: u32) {
  series = samples.experiment(seed).series
  fit = fit_if_identified(series) else return
  expected = reference.fisher(series, fit.estimates, :ignored)
  expect (fit.condition_number / expected.condition_number()).is_near(1.0, 1e-6)
  for parameter in samples.first_three {
    expect (fit.standard_errors.get(parameter) / expected.standard_error(parameter)).is_near(
      1.0,
      1e-6,
    )
  }
}

test "a refusal's condition number and pair match the reference's" (seed: u32) {
  series = samples.experiment(seed).series
  fit = fit_if_identified(series) else return
  expected = reference.fisher(series, fit.estimates, :ignored)
  _ = fit_of(series, 0.999 * expected.condition_number()) catch :ill_conditioned(pair, number, _) {
    expect (number / expected.condition_number()).is_near(1.0, 1e-6)
    expect expected.likeness(pair.0, pair.1).is_near(expected.greatest_likeness(), 1e-9)
    return
  }

  panic("a fit over the limit wasn't refused")
}

test "the limit is inclusive" {
  series = samples.noiseless(source(5e4, 153.0, 4e-6), 20, 40.0)
  condition_number = fit_of(series, default_limit).condition_number
  expect fit_of(series, condition_number).condition_number == condition_number
  expect fit_of(series, condition_number.nextafter(0.0)) fails :ill_conditioned(_, _, _)
}

test "a small part of one half-life can't tell the rate from the dead time" {
  series = samples.noiseless(source(1e8, 1000.0, 2e-9), 20, 2.0)
  expect fit_of(series, default_limit) fails :ill_conditioned((:initial_rate, :dead_time), _, _)
  expect fit_of(series, 1e12).estimates.half_life.is_near(1000.0, 0.1)
}

test "a detector that's saturated until near the end can't tell the rate from the half-life" {
  series = samples.noiseless(source(1e14, 10.0, 1e-9), 20, 7.0)
  expect fit_of(series, 100.0) fails :ill_conditioned((:initial_rate, :half_life), _, _)
}

test "counts that are too few, or that vanish at once, are ill-conditioned" {
  counts: List<Int> = each([900], [900, 400], [900, 0, 0, 0])
  expect fit_of(samples.of_counts(1.0, counts), default_limit) fails :ill_conditioned(_, _, _)
}

test "rising counts are refused, since an ever more saturated detector explains them best" {
  expect fit_of(samples.of_counts(1.0, [1, 2, 4, 8]), default_limit) fails :ill_conditioned(
    (:initial_rate, :dead_time),
    _,
    _,
  )
}

test "constant counts can't tell the rate from the dead time" {
  expect fit_of(samples.of_counts(1.0, [500, 500, 500, 500]), default_limit) fails :ill_conditioned(
    (:initial_rate, :dead_time),
    _,
    _,
  )
}

test "a source that doesn't decay is refused, whatever its noise looks like" {
  var rng = random.new(each(0..100))
  series = samples.noisy(edit rng, source(1e6, 1e9, 1e-7), 20, 1.0)
  expect fit_of(series, default_limit) fails :ill_conditioned(_, _, _)
}

test "a series without counts is refused" {
  expect fit_of(samples.of_counts(1.0, List.filled(each(0, 5), 0)), default_limit) fails :no_counts(
    false
  )
}

test "a drop from a plateau to nothing, somewhere in a gap, has no best fit" {
  var series = samples.of_counts(1.0, [100, 100, 100])
  series.add(Interval { start: 10.0, live: 1.0, count: 0 })
  expect fit_of(series, default_limit) fails :ill_conditioned((:initial_rate, :half_life), _, _)
}

test "a search that didn't settle, or that left the physical range, is refused" {
  measurement = Measurement(samples.of_counts(1.0, [900, 500, 260, 130]), :ignored)
  found = search.most_likely(measurement)
  expect judge(
    measurement,
    search.Outcome { ..found, is_settled: false },
    default_limit,
  ) fails :unsettled(_)

  parameters = each(
    source(1e3, 1.0, -1e-9),
    source(1e3, 0.0, 0.0),
    source(F64.nan(), 1.0, 0.0),
    with_background(found.parameters, -1e-9),
  )
  expect judge(
    measurement,
    search.Outcome { ..found, parameters },
    default_limit,
  ) fails :out_of_range
}

test "times beyond the range of floats are refused" {
  counts = [900, 500, 260, 130]
  expect fit_of(samples.of_counts(1e-300, counts), default_limit).condition_number
    .is_near(653.9, 0.1)
  expect fit_of(samples.of_counts(1e-310, counts), default_limit) fails :out_of_range
}

test "a standard error that overflows is refused, though its estimate doesn't" {
  expect fit_of(samples.of_counts(1e-306, [53, 36, 22]), default_limit) fails :out_of_range
}

test "another unit of time gives the same fit, or at the ends of the range a refusal" {
  exponent = each(-307, -306, -305, -304, -300, -150, -9, 9, 150, 300, 305, 306, 307)
  unit = F64(10).powi(exponent)
  counts: List<Int> = each([53, 36, 22], [9, 5, 2, 1], [8200, 4000, 2000, 1000])
  plain = fit_of(samples.of_counts(1.0, counts), default_limit)
  scaled = fit_of(samples.of_counts(unit, counts), default_limit) catch refusal {
    // A search can't settle on a peak whose rate would overflow.
    expect exponent < -300 and refusal is :out_of_range | :unsettled(_)
    return
  }

  for (parameter, factor) in [
    (Parameter.initial_rate, unit),
    (Parameter.half_life, 1.0 / unit),
    (Parameter.dead_time, 1.0 / unit),
  ] {
    error = plain.standard_errors.get(parameter)
    expect (scaled.estimates.get(parameter) * factor).is_near(
      plain.estimates.get(parameter),
      1e-6 * error,
    )
    expect (scaled.standard_errors.get(parameter) * factor).is_near(error, 1e-6 * error)
  }
}

test "any counts get a refusal, or a fit with usable errors" (counts: List<u16>) {
  fit = fit_of(samples.of_counts(1.0, counts.map(count => Int(count))), 1e12) catch _ { return }
  for parameter in samples.first_three {
    expect 0.0 < fit.standard_errors.get(parameter) < F64.infinity()
  }
}

test "across sources and schedules, the standard errors cover the truth as often as they should" {
  set_time_limit(120s)
  var fits = List<(Parameters<F64>, Fit)>()
  for seed in 0..600 {
    samples.Experiment { truth, series } = samples.experiment(u32(seed))

    // Near its bound, the dead time's error is only a guide.
    if truth.dead_time
        > 5.0 * reference.fisher(series, truth, :ignored).standard_error(:dead_time) {
      fits.push((truth, fit_of(series, default_limit)))
    }
  }

  expect fits.size >= 300
  for parameter in samples.first_three {
    covered = fits.count(((truth, fit)) => {
      fit.estimates.get(parameter).is_near(truth.get(parameter), fit.standard_errors.get(parameter))
    })

    // The tolerance is three standard deviations, for 300 experiments.
    expect (F64(covered) / F64(fits.size)).is_near(0.683, 0.081)
  }
}

// A separate grid search found deviances of 20.36 and 1164.92, at loads of about e^51 and e^113.
test "a lesser peak isn't reported where the highest one is over the limit" {
  (text, deviance) = each(
    ("0 8 1172;8 16 2424;317 16 2243;333 17 2358;350 16 2141;417 8 957;425 12 1062", 20.36),
    (
      "0 17 116872;17 19 130525;164 14 90264;178 11 70853;189 19 122384;"
        + "1035 5 30149;1040 6 35832;1162 15 84423;1177 8 35700",
      1164.92,
    ),
  )
  series = input.parse(text.replace(";", "\n"))
  expect (2.0 * search.most_likely(Measurement(series, :ignored)).misfit).is_near(deviance, 0.01)
  expect fit_of(series, default_limit) fails :ill_conditioned((:initial_rate, :half_life), _, _)
}

test "with a background, estimates scatter about the truth by their standard errors" {
  set_time_limit(120s)
  var rng = random.new(1)
  truth = with_background(source(2e4, 153.0, 1e-4), 40.0)
  way = each(samples.ways_to_allow)
  var pulls = List<List<F64>>()
  for seed in 0..100 {
    series = samples.noisy(edit rng, truth, 10, 200.0)
    background = samples.background_for(samples.Experiment { truth, series }, way, u32(seed))
    fit = fit_of(series, default_limit, background)
    pulls.push(background.fitted_parameters().map(parameter => {
      (fit.estimates.get(parameter) - truth.get(parameter)) / fit.standard_errors.get(parameter)
    }))
  }

  // Each tolerance is three standard deviations, for 100 experiments.
  for i in 0..pulls[0].size {
    expect (pulls.sum(each => each[i]) / 100.0).is_near(0.0, 0.3)
    expect (pulls.sum(each => each[i] * each[i]) / 100.0).sqrt().is_near(1.0, 0.212)
  }
}

test "a peak is refused if a drop to the background is more likely" {
  series = samples.of_counts(1.0, [2000, 2050, 1980, 2010, 1000, 1020, 990, 1005])
  expect fit_of(series, 1e12, :held(1000.0)) fails :unsettled(_)
  expect fit_of(series, 10.0, :held(1000.0)) fails :ill_conditioned(_, _, _)
}

test "fewer intervals than parameters are ill-conditioned, and a blank stands for just one" {
  blank: Background = :fitted(samples.of_counts(1.0, [20, 24, 17]))
  expect fit_of(
    samples.of_counts(1.0, [9000, 5000, 2600]),
    1e12,
    :fitted(Series()),
  ) fails :ill_conditioned(_, _, _)
  expect fit_of(samples.of_counts(1.0, [9000, 5000]), 1e12, blank) fails :ill_conditioned(_, _, _)
  expect fit_of(
    samples.of_counts(1.0, [9000, 5000, 2600]),
    default_limit,
    blank,
  ).estimates.half_life > 0.0
}

test "another unit of time gives the same fit with a background" {
  unit = F64(10).powi(each(-300, -150, -9, 9, 150, 300))
  is_held = each(true, false)
  [plain, scaled] = [1.0, unit].map(live => {
    background: Background = if is_held {
      :held(50.0 / live)
    } else {
      :fitted(samples.of_counts(live, [47]))
    }

    fit_of(samples.of_counts(live, [9000, 5000, 2600, 1350, 700, 380]), default_limit, background)
  }) else panic("there are two")

  expect (scaled.condition_number / plain.condition_number).is_near(1.0, 1e-6)
  expect (scaled.estimates.half_life / unit / plain.estimates.half_life).is_near(1.0, 1e-6)
  expect (scaled.estimates.get(:background) * unit / plain.estimates.get(:background)).is_near(
    1.0,
    1e-6,
  )
}

test "any counts and any held rate get a fit that keeps the rate, or a refusal that leaves it out" (
  counts: [u16; 5],
  rate: Rate,
) {
  series = samples.of_counts(1.0, counts.map(count => Int(count)))
  fit = fit_of(series, 1e12, :held(rate)) catch refusal {
    if refusal is :ill_conditioned(pair, _, _) | :unsettled(pair) {
      expect pair.0 != :background and pair.1 != :background
    }

    return
  }

  expect fit.estimates.get(:background) == rate and fit.standard_errors.background is none
}

test "any counts and any blank get a fit, or a refusal that names a pair" (
  counts: [u16; 5],
  in_blank: u16?,
) {
  series = samples.of_counts(1.0, counts.map(count => Int(count)))
  blank = if in_blank is some(count) { samples.of_counts(1.0, [Int(count)]) } else { Series() }
  fit = fit_of(series, 1e12, :fitted(blank)) catch refusal {
    expect refusal is not :out_of_range
    return
  }

  expect fit.estimates.get(:background) >= 0.0 and fit.standard_errors.get(:background) > 0.0
}
