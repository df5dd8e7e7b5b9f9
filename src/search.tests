import random
import ./background { Background }
import ./guesses
import ./input
import ./reference
import ./samples { source, with_background }
import ./series { Interval, Series }

fn outcome_of(series: Series, background: Background = :ignored) -> Outcome {
  most_likely(Measurement(series, background))
}

test "recovers the source behind noiseless counts, on any time scale and at any load" {
  half_life = each(1e-3, 153.0, 1e9)
  load = each(0.001, 0.3, 5.0, 300.0)
  half_lives = each(2.0, 10.0, 40.0)
  rate = 1e16 / half_life
  truth = source(rate, half_life, load / rate)

  outcome = outcome_of(samples.noiseless(truth, 40, half_lives * half_life / 40.0))
  expect outcome.is_settled
  for parameter in samples.first_three {
    expect (outcome.parameters.get(parameter) / truth.get(parameter)).is_near(1.0, 1e-6)
  }
}

test "counts that call for a negative dead time get exactly zero" {
  series = samples.noiseless(source(1e4, 10.0, -1e-5), 20, 2.0)
  outcome = outcome_of(series)
  expect outcome.is_settled and outcome.parameters.dead_time == 0.0
  expect_peak(series, outcome.parameters)
}

// Checks by the textbook formula that no small change makes the counts more likely.
fn expect_peak(series: Series, found: Parameters<F64>) {
  peak = samples.log_likelihood(series, found)
  nudges = [-1e-4, 0.0, 1e-4]
  for rate in nudges {
    for half_life in nudges {
      for load in nudges {
        nearby = source(
          found.initial_rate * (1.0 + rate),
          found.half_life * (1.0 + half_life),
          max(found.dead_time + load / found.initial_rate, 0.0),
        )
        expect samples.log_likelihood(series, Parameters { ..nearby, background: found.background })
          <= peak + 1e-14 * peak.abs()
      }
    }
  }
}

// Checks by the reference that the likelihood has no slope along any fitted parameter, unless it
// rises toward a bound that the parameter is on.
fn expect_level(
  series: Series,
  background: Background,
  found: Parameters<F64>,
  except: model.Parameter? = none,
) {
  // The reference divides by each mean, and a blank's may be zero.
  nearby = with_background(found, found.get(:background) + 1e-100)
  for parameter in background.fitted_parameters().filter(each => each != except) {
    score = reference.score(series, nearby, parameter, background)
    expect found.get(parameter) >= 0.0
    expect score <= 1e-6 and (found.get(parameter) == 0.0 or score >= -1e-6)
  }
}

test "noisy counts settle on a peak that's at least as likely as the truth" (seed: u32) {
  var rng = random.new(seed)
  rate = F64(10).pow(3.0 + 4.0 * rng.float())
  load = if rng.chance(0.25) { 0.0 } else { F64(10).pow(4.0 * rng.float() - 3.0) }
  truth = source(rate, 1.0, load / rate)
  series = samples.noisy(edit rng, truth, rng.between(10, 40), 0.3 + rng.float())

  outcome = outcome_of(series)
  expect outcome.is_settled
  expect samples.log_likelihood(series, outcome.parameters) >= samples.log_likelihood(series, truth)
  expect_peak(series, outcome.parameters)
}

test "with gaps and unequal intervals, the likelihood is level at the estimates" (seed: u32) {
  expect_most_likely(samples.experiment(seed))
}

fn expect_most_likely(experiment: samples.Experiment) {
  samples.Experiment { truth, series } = experiment
  outcome = outcome_of(series)
  found = outcome.parameters
  expect samples.log_likelihood(series, found) >= samples.log_likelihood(series, truth)

  // Now and then, a run that ends while the detector is saturated looks most like a cliff.
  if not outcome.is_settled {
    expect cliff.misfit_without_background(series) <= outcome.misfit + 1e-6
    return
  }

  expect_level(series, :ignored, found)
}

test "no source on a wide grid is more likely than the search's best, or the cliff" (seed: u32) {
  series = if each(true, false) { samples.batches(seed) } else { samples.experiment(seed).series }
  outcome = outcome_of(series)
  cliff_gain = max(outcome.misfit - cliff.misfit_without_background(series), 0.0)
  highest = samples.log_likelihood(series, outcome.parameters) + cliff_gain
  expect reference.best_on_grid(series) <= highest + 0.005
}

test "counts that don't decay, or that vanish at once, have no peak to settle on" {
  counts: List<Int> = each([500, 500, 500, 500], [100, 200, 400, 800], [900, 0, 0, 0])
  expect not outcome_of(samples.of_counts(1.0, counts)).is_settled
}

// The expected values in the next two tests come from a separate Nelder-Mead search.
test "finds a higher peak that lies behind a saturated detector" {
  outcome = outcome_of(input.parse("""
    0                  0.3400763935001973  4072695
    0.3400763935001973 0.20865611403019318 2501959
    0.5487325075303905 0.1951078864450882  2336327
    0.8930419097343736 0.1951078864450882  2336583
    """))
  expect outcome.is_settled and outcome.misfit.is_near(2.982809 / 2.0, 1e-6)
  expect outcome.parameters.half_life.is_near(0.12459, 1e-5)
}

test "settles on a peak that's so flat that rounding error moves the steps" {
  counts = [96155463, 96169375, 96150638, 96126222]
  outcome = outcome_of(samples.of_counts(0.31393387036525544, counts))
  expect outcome.is_settled and outcome.misfit.is_near(1.380736 / 2.0, 1e-6)
  expect outcome.parameters.half_life.is_near(0.14777, 1e-5)
}

// A separate grid search put this peak at a load of about e^18.
test "finds a higher peak that only a heavily saturated start leads to" {
  outcome = outcome_of(input.parse("0 8 115\n8 3 30\n15 2 16\n17 8 75\n25 1 2"))
  expect outcome.is_settled and outcome.misfit <= 7.4013 / 2.0
  expect (outcome.parameters.initial_rate * outcome.parameters.dead_time).ln().is_near(18.0, 2.0)
}

// A separate grid search put this peak at a load of e^138. There's a lesser one at e^22.
test "finds a higher peak that lies just short of the plateau where nothing decays" {
  outcome = outcome_of(samples.batches(270931592))
  expect outcome.is_settled and outcome.misfit.is_near(762.8687, 1e-4)
}

// A separate grid search put the peaks at loads of e^5.5 and e^12.5.
test "finds the higher of two peaks that are close together" {
  outcome = outcome_of(samples.batches(39206160))
  expect outcome.is_settled and outcome.misfit.is_near(419.8956, 1e-4)
}

test "a peak isn't the best fit if a level rate that stops at once is more likely" {
  series = input.parse("""
    0     0.049 6
    0.275 0.047 3
    1.009 0.251 9
    1.26  0.061 2
    1.322 0.176 16
    1.499 0.255 19
    1.755 0.036 1
    """)
  measurement = Measurement(series, :ignored)
  peak = climb.to_peak(Landscape(measurement), guesses.guess(series, log_undercount: 0.0))
  steep = source(64.0 * F64(900).exp2(), 1.7706 / 900.0, 1.0 / 64.0)
  expect peak.is_settled and likelihood.misfit(measurement, steep) < peak.misfit - 0.1
  expect not outcome_of(series).is_settled
}

test "a saturated run whose last interval alone falls has no peak, and the search nears the cliff" {
  experiment = samples.experiment(902687882)
  expect_most_likely(experiment)

  series = experiment.series
  outcome = outcome_of(series)
  expect not outcome.is_settled
  expect outcome.misfit.is_near(cliff.misfit_without_background(series), 1e-4)
}

test "recovers the source above a held background, however strong and at any load" {
  half_life = each(1e-3, 1e9)
  rate = 1e16 / half_life
  (load, held) = (each(0.001, 0.3, 30.0), rate * each(1e-7, 0.01, 3.0))
  truth = with_background(source(rate, half_life, load / rate), held)

  outcome = outcome_of(samples.noiseless(truth, 30, half_life / 2.0), :held(held))
  expect outcome.is_settled and outcome.parameters.background == held
  for parameter in samples.first_three {
    expect (outcome.parameters.get(parameter) / truth.get(parameter)).is_near(1.0, 1e-6)
  }
}

test "with a held background, noisy counts settle on a peak that's as likely as the truth" (
  seed: u32,
) {
  samples.Experiment { truth, series } = samples.background_experiment(seed)
  held: Background = :held(truth.get(:background))
  outcome = outcome_of(series, held)
  expect samples.log_likelihood(series, outcome.parameters) >= samples.log_likelihood(series, truth)
  if lost_to_cliff(series, held, outcome) { return }

  expect_peak(series, outcome.parameters)
}

// Now and then, a weak source looks most like a cliff. Nothing else may keep a search unsettled.
fn lost_to_cliff(series: Series, background: Background, outcome: Outcome) -> Bool {
  expect outcome.is_settled
    or cliff.best(Measurement(series, background)).misfit <= outcome.misfit + 1e-6
  not outcome.is_settled
}

test "a weak source's peak is found, but doesn't count if a drop to the background beats it" {
  samples.Experiment { truth, series } = samples.background_experiment(1214703260)
  held: Background = :held(truth.get(:background))
  outcome = outcome_of(series, held)
  expect_peak(series, outcome.parameters)
  expect not outcome.is_settled
    and cliff.best(Measurement(series, held)).misfit < outcome.misfit - 1.0
}

test "a held background of zero changes nothing" (seed: u32) {
  series = samples.batches(seed)
  expect outcome_of(series, :held(0.0)) == outcome_of(series)
}

test "a held background with no source, or a drop to it, has no peak to settle on" {
  counts: List<Int> = each([500, 500, 500, 500], [400, 400, 400, 400], [900, 900, 500, 500])
  expect not outcome_of(samples.of_counts(1.0, counts), :held(500.0)).is_settled
}

// The expected value comes from a separate Nelder-Mead search.
test "finds a slow decay that makes up for a held background that's too low" {
  series = input.parse("""
    0       0.941881 275158
    34.9484 3.12985  905
    51.5418 1.14431  307
    53.301  2.15208  574
    55.4531 2.85828  793
    58.3114 2.97207  814
    61.2835 1.34903  356
    98.6229 2.37989  616
    101.003 0.411    111
    101.414 0.778    199
    102.192 0.376278 103
    107.835 3.2586   909
    """)
  outcome = outcome_of(series, :held(104.13))
  expect outcome.is_settled and outcome.misfit.is_near(1565.2, 0.5)
}

test "recovers all four parameters from noiseless counts, however strong the background" {
  half_life = each(1e-3, 1e9)
  rate = 1e16 / half_life
  load = each(0.001, 0.3, 30.0)
  truth = with_background(source(rate, half_life, load / rate), rate * each(1e-5, 0.01, 1.0))

  outcome = outcome_of(samples.noiseless(truth, 30, half_life / 2.0), :fitted(Series()))
  expect outcome.is_settled
  for parameter in model.Parameter.all {
    expect (outcome.parameters.get(parameter) / truth.get(parameter)).is_near(1.0, 1e-6)
  }
}

test "with a fitted background, the likelihood of the series and any blank peaks at the estimates" (
  seed: u32,
) {
  experiment = samples.background_experiment(seed)
  samples.Experiment { truth, series } = experiment
  background = samples.background_for(experiment, each(:blank, :fitted), seed)
  outcome = outcome_of(series, background)
  (found, blank) = (outcome.parameters, background.blank_intervals())
  expect samples.log_likelihood(series, found) + samples.blank_log_likelihood(blank, found)
    >= samples.log_likelihood(series, truth) + samples.blank_log_likelihood(blank, truth)
  if lost_to_cliff(series, background, outcome) { return }

  expect_level(series, background, found)
}

test "counts that call for a negative background get exactly zero, and the fit without one" {
  truth = with_background(source(1e4, 10.0, each(1e-5, -1e-5)), -20.0)
  series = samples.noiseless(truth, 20, 4.0)
  (outcome, without) = (outcome_of(series, :fitted(Series())), outcome_of(series))
  expect outcome.is_settled and outcome.parameters.get(:background).bits() == 0
  for parameter in samples.first_three {
    expected = without.parameters.get(parameter)
    expect outcome.parameters.get(parameter).is_near(expected, 1e-9 * expected)
  }
}

test "a long empty tail gives a background of zero, where the source's counts underflow" {
  var series = samples.of_counts(1.0, [9000, 5000, 2600, 1300])
  series.add(Interval { start: 1e5, live: 100.0, count: 0 })
  outcome = outcome_of(series, :fitted(Series()))
  expect outcome.is_settled and outcome.parameters.background == 0.0
}

test "a climb from a floor of zero doesn't settle until the floor explains a stray count" {
  var series = samples.of_counts(1.0, [9000, 5000, 2600, 1300])
  series.add(Interval { start: 70.0, live: 100.0, count: 1 })
  measurement = Measurement(series, :fitted(Series()))
  landscape = Landscape(measurement)
  outcome = climb.to_peak(landscape, landscape.estimate_of(outcome_of(series).parameters))
  expect outcome.is_settled and outcome.parameters.get(:background).is_near(0.01, 1e-3)
}

test "a level rate, or a drop from one to another, has no peak with a fitted background" {
  counts: List<Int> =
    each([500, 500, 500, 500, 500], [900, 900, 900, 50, 50], [900, 50, 50, 50, 50])
  expect not outcome_of(samples.of_counts(1.0, counts), :fitted(Series())).is_settled
}

// The expected value comes from a separate Nelder-Mead search.
test "follows a valley that's too narrow for straight steps" {
  series = input.parse("""
    0                    0.033821059276176499 117592352
    0.033821059276176499 0.11978209053857462  412801137
    0.15360314981475112  0.16761645646414666  567315215
    0.32121960627889778  0.14802434630354988  490290417
    0.46924395258244767  0.12007949217149307  389931138
    0.58932344475394072  0.073259081324792003 234325088
    0.66258252607873269  0.25950530831366453  806912106
    1.2791772562616246   0.098224423963528415 274125612
    """)
  outcome = outcome_of(series, :fitted(Series()))
  expect outcome.is_settled and outcome.misfit.is_near(3.851841, 1e-5)
}

test "a refit keeps the pinned half-life, and the likelihood is level along the others" (
  seed: u32,
) {
  experiment = samples.background_experiment(seed)
  samples.Experiment { truth, series } = experiment
  background = samples.background_for(experiment, samples.way_for(seed), seed)
  found =
    refit.from_peak(Measurement(series, background), truth, :half_life(1.01 * truth.half_life))
  expect found.half_life == 1.01 * truth.half_life
  expect_level(series, background, found, except: :half_life)
}

test "a refit keeps the pinned background, and still counts the blank" (seed: u32) {
  experiment = samples.background_experiment(seed)
  samples.Experiment { truth, series } = experiment
  background = samples.background_for(experiment, :blank, seed)
  pinned = 1.001 * truth.get(:background)
  found = refit.from_peak(Measurement(series, background), truth, :background(pinned))
  expect found.background == pinned
  expect_level(series, background, found, except: :background)
}

test "a lesser peak is kept as a rival, once, and a lone peak has none" {
  [rival] = outcome_of(samples.batches(39206160)).rivals else panic("the grid had two peaks")
  expect (rival.initial_rate * rival.dead_time).ln().is_near(5.5, 0.1)
  expect outcome_of(samples.noiseless(source(5e4, 153.0, 4e-6), 10, 90.0)).rivals.is_empty()
}
