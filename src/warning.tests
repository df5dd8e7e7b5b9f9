// These tests read the warnings from the report, as its user does.
import random
import ./background { Background }
import ./findings
import ./fit { fit_of }
import ./input
import ./model { Parameter }
import ./readback { notes_in, says_loose, warnings_in }
import ./reference
import ./report { report_of }
import ./samples { Experiment }
import ./series { Interval, Series }

const poor_fit =
  "The model fits the counts poorly, so the standard errors may all be far too small."

const other_half_life =
  "A half-life 5 errors away fits nearly as well, so the standard errors may all be far too small."

const higher_background =
  "A background 5 errors higher fits nearly as well, so its standard error is too small."

fn warnings_of(best: Fit) -> List<Text> { warnings_in(report_of(best)) }

fn is_precise(best: Fit) -> Bool {
  best.standard_errors.initial_rate <= 0.1 * best.estimates.initial_rate
    and best.standard_errors.half_life <= 0.1 * best.estimates.half_life
}

// Returns whether every estimate is within 5 standard errors of the truth.
fn covers(best: Fit, truth: Parameters<F64>) -> Bool {
  best.measurement.background.fitted_parameters().all(each => {
    best.estimates.get(each).is_near(truth.get(each), 5.0 * best.standard_errors.get(each))
  })
}

// Returns whether the deviance rises by under 8, with a parameter held this many errors higher.
fn fits_by_reference(best: Fit, held: Parameter, errors: F64) -> Bool {
  (series, background) = (best.measurement.series, best.measurement.background)
  value = best.estimates.get(held) + errors * best.standard_errors.get(held)
  var moved = copy best.estimates
  if held == :half_life { moved.half_life = value } else { moved.background = value }
  reference.refitted_deviance(series, moved, background, held)
    < reference.deviance(series, best.estimates, background) + 8.0
}

// A poor fit

// Moves one count by up to 15 of its standard deviations, or now and then cuts off its last digit.
fn damaged(edit rng: random.Rng, series: Series) -> Series {
  at = rng.below(series.intervals.size)
  var changed = Series()
  for i, interval in series.intervals {
    change = (F64(interval.count) + 1.0).sqrt().to_int_clamped(1, 1_000_000) * rng.between(-15, 15)
    count = if rng.chance(0.1) { interval.count / 10 } else { max(interval.count + change, 0) }
    changed.add(if i == at { Interval { ..interval, count } } else { interval })
  }

  changed
}

test "damage to a series or a blank is warned of, and alone, just when the deviance is too high" {
  set_time_limit(120s)
  var rng = random.new(3), warned = 0, passed = 0
  for seed in u32(0)..200 {
    experiment = if seed % 4 == 0 {
      samples.experiment(seed)
    } else {
      samples.background_experiment(seed)
    }

    var series = copy experiment.series
    var background: Background = if seed % 4 == 0 {
      :ignored
    } else {
      samples.background_for(experiment, samples.way_for(seed), seed)
    }

    if background is :fitted(blank) and not blank.intervals.is_empty() {
      background = :fitted(damaged(edit rng, blank))
    } else {
      series = damaged(edit rng, series)
    }

    best = fit_of(series, 1e12, background) catch _ { continue }
    freedom = series.intervals.size
      + background.blank_intervals().size
      - if background is :fitted(_) { 4 } else { 3 }
    warnings = warnings_of(best)
    if reference.deviance(series, best.estimates, background) > F64(2 * freedom + 20) {
      expect warnings == [poor_fit]
      warned += 1
    } else {
      expect not warnings.has(poor_fit)
      passed += 1
    }
  }

  expect warned >= 40 and passed >= 40
}

test "the deviance's limit is twice the degrees of freedom, plus 20" {
  (last, deviance, is_poor) = each((65334, "33.97", false), (65330, "34.11", true))
  var series = Series()
  for i, count in [
    2233931,
    1566118,
    1077832,
    736413,
    497423,
    334661,
    225348,
    150150,
    100183,
    last,
  ] {
    series.add(Interval { start: 90.0 * F64(i), live: 60.0, count })
  }

  text = report_of(fit_of(series, fit.default_limit))
  expect text.contains("The deviance is {deviance}, with 7 degrees of freedom.")
  expect text.contains(poor_fit) == is_poor
}

// A loose rate or half-life

// These were drawn with a half-life of 80 s and a dead time of 1 ms, and from a steady source.
test "a fit that's many standard errors from the truth comes with a warning" {
  counts: List<Int> =
    each([508, 463, 453, 424, 420, 396, 320, 264], [500, 505, 533, 505, 485, 519, 478, 456])
  series = samples.of_counts(10.0, counts)
  best = fit_of(series, fit.default_limit)
  expect best.estimates.dead_time - 1e-3 > 15.0 * best.standard_errors.dead_time
  expect not warnings_of(best).is_empty()
}

test "however few the counts or short the run, errors without a warning cover the truth" {
  set_time_limit(120s)
  var rng = random.new(1), worst_pulls = List<F64>()
  for _ in 0..800 {
    rate = F64(10).pow(1.0 + 6.0 * rng.float())
    truth = samples.source(rate, 1.0, F64(10).pow(3.0 * rng.float() - 2.0) / rate)
    (size, half_lives) = (rng.between(4, 12), F64(10).pow(2.0 * rng.float() - 1.0))
    series = samples.noisy(edit rng, truth, size, half_lives / F64(size))
    best = fit_of(series, fit.default_limit) catch _ { continue }
    (text, estimates, errors) = (report_of(best), best.estimates, best.standard_errors)
    expect warnings_in(text).any(line => says_loose(line)) != is_precise(best)
    if not notes_in(text).is_empty() { continue }

    pulls = samples.first_three.map(each => {
      (estimates.get(each) - truth.get(each)).abs() / errors.get(each)
    })

    worst_pulls.push(pulls.max() else panic("there are three"))
  }

  // Normal errors would put one of three estimates beyond 3 in at most 0.8% of fits.
  expect worst_pulls.count(pull => pull > 5.0) == 0
  expect worst_pulls.count(pull => pull > 3.0) <= worst_pulls.size / 50
  expect worst_pulls.size >= 100  // Warning of every fit won't do.
}

test "a precise fit gets the warning at a time where its rate is uncertain by over 10%" {
  series = samples.noiseless(samples.source(5e4, 153.0, 4e-6), 10, 60.0)
  (half_lives, is_far) =
    each((-300.0, true), (-30.0, false), (0.0, false), (30.0, false), (300.0, true))
  quoted = findings.of(fit_of(series, fit.default_limit), 153.0 * half_lives)
  expect (quoted.quote.standard_error > 0.1 * quoted.quote.rate) == is_far
  text = report.of_findings(quoted)
  expect if is_far {
    warnings_in(text).any(line => says_loose(line))
  } else {
    notes_in(text).is_empty()
  }
}

test "a loose fit keeps its warning at a time where its rate looks precise" {
  series = samples.of_counts(10.0, [7000, 4000, 2100])
  quoted = findings.of(fit_of(series, fit.default_limit), 25.0)
  expect quoted.quote.standard_error < 0.1 * quoted.quote.rate
  expect quoted.fit.standard_errors.half_life < 0.1 * quoted.fit.estimates.half_life
  expect warnings_in(report.of_findings(quoted)).any(line => says_loose(line))
}

test "however near or far the time, a rate's error without a warning covers the truth" {
  set_time_limit(120s)
  var rng = random.new(2), worst_pulls = List<F64>()
  for _ in 0..400 {
    rate = F64(10).pow(2.0 + 5.0 * rng.float())
    truth = samples.source(rate, 1.0, F64(10).pow(3.0 * rng.float() - 2.0) / rate)
    (size, half_lives) = (rng.between(4, 12), F64(10).pow(rng.float()))
    series = samples.noisy(edit rng, truth, size, half_lives / F64(size))
    best = fit_of(series, fit.default_limit) catch _ { continue }

    var pulls = List<F64>()
    for time in [-300.0, -30.0, -3.0, 0.5 * half_lives, half_lives, 30.0, 300.0] {
      quoted = findings.of(best, time) catch :out_of_range_at(_) { continue }
      if not notes_in(report.of_findings(quoted)).is_empty() { continue }

      miss = quoted.quote.rate - samples.true_rate(truth, time)
      pulls.push(miss.abs() / quoted.quote.standard_error)
    }

    if pulls.max() is some(worst) { worst_pulls.push(worst) }
  }

  // A rate's miss is a mix of two normal ones, which puts the worst beyond 3 in at most 1.1% of
  // fits.
  expect worst_pulls.count(pull => pull > 5.0) == 0
  expect worst_pulls.count(pull => pull > 3.0) <= worst_pulls.size / 50
  expect worst_pulls.size >= 100  // Warning of every fit won't do.
}

test "at any time, each warning about a loose rate is true, and no loose fit goes without one" {
  set_time_limit(120s)
  var rng = random.new(4), seen = Set<Text>()
  for _ in 0..150 {
    rate = F64(10).pow(2.0 + 4.0 * rng.float())
    truth = samples.source(rate, 1.0, F64(10).pow(3.0 * rng.float() - 2.0) / rate)
    start = F64(rng.between(-3, 3))
    var series = Series()
    for interval in samples.noisy(edit rng, truth, rng.between(4, 12), 0.5).intervals {
      series.add(Interval { ..interval, start: start + interval.start })
    }

    best = fit_of(series, fit.default_limit) catch _ { continue }
    for time in [start, start + 3.0, 0.0, -40.0] {
      quoted = findings.of(best, time) catch :out_of_range_at(_) { continue }
      warnings = warnings_in(report.of_findings(quoted))
      loose = "is uncertain by over 10%, so"
      doubt = "or the half-life {loose} the standard errors may all be far too small."
      (kind, expected) = if warnings == [poor_fit]
          or (warnings == [other_half_life] and is_precise(best)) {
        continue
      } else if not is_precise(best) and time == start {
        ("the table's", ["The initial rate {doubt}"].list())
      } else if not is_precise(best) {
        ("the start's", ["The rate at {start} s {doubt}"].list())
      } else if quoted.quote.standard_error > 0.1 * quoted.quote.rate {
        ("the time's", ["The rate at {time} s {loose} its standard error is only a guide."].list())
      } else {
        ("none", List<Text>())
      }

      expect warnings == expected
      seen.add(kind)
    }
  }

  expect seen.size == 4
}

// Another half-life that fits nearly as well

test "however long the gap after a short run, errors without a warning cover the truth" {
  set_time_limit(120s)
  var misses = List<u32>(), trusted = 0
  for seed in u32(0)..600 {
    experiment = samples.gapped_experiment(seed)
    background = samples.background_for(experiment, samples.way_for(seed), seed)
    best = fit_of(experiment.series, fit.default_limit, background) catch _ { continue }
    if not warnings_of(best).is_empty() { continue }

    trusted += 1
    if not covers(best, experiment.truth) { misses.push(seed) }
  }

  expect misses == []
  expect trusted >= 100  // Warning of every fit won't do.
}

test "a precise fit is warned of just when the reference fits a half-life 5 errors away as well" {
  set_time_limit(120s)
  var warned = 0, trusted = 0
  for seed in u32(1000)..1400 {
    experiment = samples.gapped_experiment(seed)
    (series, background) =
      (experiment.series, samples.background_for(experiment, samples.way_for(seed), seed))
    best = fit_of(series, 1e12, background) catch _ { continue }
    if not is_precise(best) { continue }

    is_near = [-5.0, 5.0].any(errors => { fits_by_reference(best, :half_life, errors) })

    expect (seed, warnings_of(best).has(other_half_life)) == (seed, is_near)
    if is_near { warned += 1 } else { trusted += 1 }
  }

  expect warned >= 5 and trusted >= 50
}

// A separate search found that the deviance rises by 50.8 below, and by 7.0 above.
test "a longer half-life is tried too" {
  series = input.parse("""
    0       7.03877 65790395
    7.03877 7.03877 64826055
    14.0776 7.03877 63873207
    24.6357 7.03877 62442777
    31.6745 7.03877 61463495
    42.2326 7.03877 60033428
    4812.56 26.6193 237
    7045.47 21.8081 120
    """)
  background: Background = :fitted(samples.of_counts(159.603, [1174]))
  expect warnings_of(fit_of(series, 1e12, background)) == [other_half_life]
}

test "the chosen time never hides or changes a warning about the half-life" {
  series =
    input.parse("0 20 165510\n20 20 162722\n40 20 160310\n60 20 157804\n80 20 153986\n7200 600 327")
  quoted = findings.of(fit_of(series, fit.default_limit, :held(0.5)), -2000.0)
  expect quoted.quote.standard_error > 0.1 * quoted.quote.rate
  expect warnings_in(report.of_findings(quoted)) == [other_half_life]
}

// A higher background that fits nearly as well

// It expects from 0.02 to 30 counts.
fn short_blank(experiment: Experiment, seed: u32) -> Background {
  :fitted(samples.blank_for(experiment, seed, share: if seed % 2 == 0 { 0.002 } else { 0.02 }))
}

test "however few counts a blank has, errors without a warning cover the truth" {
  set_time_limit(120s)
  var misses = List<u32>(), trusted = 0
  for seed in u32(0)..200 {
    experiment = samples.quiet_experiment(seed)
    background = short_blank(experiment, seed)
    best = fit_of(experiment.series, fit.default_limit, background)
    if not warnings_of(best).is_empty() { continue }

    trusted += 1
    if not covers(best, experiment.truth) { misses.push(seed) }
  }

  expect misses == []
  expect trusted >= 100  // Warning of every fit won't do.
}

test "a background is warned of just when the reference fits one 5 errors higher as well" {
  set_time_limit(120s)
  var warned = 0, trusted = 0
  for seed in u32(1000)..1150 {
    experiment = if seed % 5 == 0 {
      samples.background_experiment(seed)
    } else {
      samples.quiet_experiment(seed)
    }

    series = experiment.series
    background: Background = if seed % 3 == 0 {
      :fitted(Series())
    } else {
      short_blank(experiment, seed)
    }

    best = fit_of(series, 1e12, background) catch _ { continue }
    warnings = warnings_of(best)
    if warnings.any(line => line.ends_with("may all be far too small.")) {
      expect warnings.size == 1
      continue
    }

    is_near = fits_by_reference(best, :background, 5.0)
    expect (seed, warnings == [higher_background]) == (seed, is_near)
    if is_near { warned += 1 } else { trusted += 1 }
  }

  expect warned >= 10 and trusted >= 50
}

test "a higher background is warned of though it only fits well from a lesser peak" {
  series = input.parse("""
    0        11.94694 4097508
    11.94694 11.94694 4076330
    29.86735 11.94694 4057104
    41.81429 11.94694 4024283
    5468.198 387.0861 21
    6863.703 303.9525 2
    15880    24.26946 0
    """)
  background: Background = :fitted(Series())
  best = fit_of(series, fit.default_limit, background)
  higher = best.estimates.get(:background) + 5.0 * best.standard_errors.get(:background)
  from_best = refit.from_peak(best.measurement, best.estimates, :background(higher))
  expect deviance(best.measurement, from_best) > deviance(best.measurement, best.estimates) + 8.0
  expect fits_by_reference(best, :background, 5.0)
  expect warnings_of(best) == [higher_background]
}

test "another unit of time gives the same warnings" {
  unit = F64(10).powi(each(-290, -9, 0, 9, 290))
  var gapped = samples.of_counts(20.0 * unit, [165510, 162722, 160310, 157804, 153986])
  gapped.add(Interval { start: 7200.0 * unit, live: 600.0 * unit, count: 327 })
  held: Background = :held(0.5 / unit)
  expect warnings_of(fit_of(gapped, fit.default_limit, held)) == [other_half_life]

  quiet = samples.of_counts(18.0 * unit, [641773, 207058, 66160, 21457, 6974, 2216, 674, 252])
  blank: Background = :fitted(samples.of_counts(unit, [0]))
  expect warnings_of(fit_of(quiet, fit.default_limit, blank)) == [higher_background]
}
