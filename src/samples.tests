// Makes series for other tests. It calls none of the model's code, so that it can judge it.
import random
import ./background { Background }
import ./model { Parameter, Parameters }
import ./series { Interval, Series }

// The parameters that every fit has.
pub const first_three: List<Parameter> = [:initial_rate, :half_life, :dead_time]

pub fn source(initial_rate: F64, half_life: F64, dead_time: F64) -> Parameters<F64> {
  Parameters { initial_rate, half_life, dead_time }
}

pub fn with_background(truth: Parameters<F64>, background: F64) -> Parameters<F64> {
  Parameters { ..truth, background }
}

// The textbook form of the source's own rate.
pub fn true_rate(truth: Parameters<F64>, elapsed: F64) -> F64 {
  truth.initial_rate * (-F64(2).ln() * elapsed / truth.half_life).exp()
}

// The textbook form of the expected count.
pub fn mean_count(truth: Parameters<F64>, start: F64, live: F64) -> F64 {
  decay_constant = F64(2).ln() / truth.half_life
  first = truth.initial_rate * (-decay_constant * start).exp()
  last = truth.initial_rate * (-decay_constant * (start + live)).exp()
  background = truth.background else 0.0
  if truth.dead_time == 0.0 { return (first - last) / decay_constant + background * live }

  idle = 1.0 + background * truth.dead_time
  from_source = ((first * truth.dead_time / idle).log1p() - (last * truth.dead_time / idle).log1p())
    / (decay_constant * truth.dead_time)
  (from_source + background * live) / idle
}

// Intervals start at time zero and follow each other without gaps.
pub fn of_counts(live: F64, counts: [Int]) -> Series {
  var series = Series()
  for i, count in counts { series.add(Interval { start: F64(i) * live, live, count }) }
  series
}

// Each count is the nearest whole number to its mean.
pub fn noiseless(truth: Parameters<F64>, size: Size, live: F64) -> Series {
  of_counts(live, List.filled_by(size, i => nearest(mean_count(truth, F64(i) * live, live))))
}

pub fn noisy(edit rng: random.Rng, truth: Parameters<F64>, size: Size, live: F64) -> Series {
  var counts = List<Int>()
  for i in 0..size {
    counts.push(poisson(edit rng, mean_count(truth, F64(i) * live, live)))
  }

  of_counts(live, counts)
}

pub data Experiment { truth: Parameters<F64>, series: Series }

// A lab's run, from no dead time to a heavy load. Its intervals have unequal lengths and some gaps,
// and the clock doesn't start at zero.
pub fn experiment(seed: u32) -> Experiment {
  var rng = random.new(seed)
  half_life = F64(10).pow(8.0 * rng.float() - 3.0)
  rate = F64(10).pow(4.0 + 4.0 * rng.float()) / half_life
  load = if rng.chance(0.25) { 0.0 } else { F64(10).pow(4.0 * rng.float() - 2.0) }
  truth = source(rate, half_life, load / rate)

  first_start = half_life * (200.0 * rng.float() - 100.0)
  var series = Series(), start = first_start
  for _ in 0..rng.between(8, 16) {
    live = half_life * (0.2 + 0.8 * rng.float())
    count = poisson(edit rng, mean_count(truth, start - first_start, live))
    series.add(Interval { start, live, count })
    start += live
    if rng.chance(0.5) { start += half_life * rng.float() }
  }

  Experiment { truth, series }
}

// A run of 4 to 30 half-lives, whose background starts out 1 to 100,000 times weaker than the
// source.
pub fn background_experiment(seed: u32) -> Experiment {
  var rng = random.new(seed)
  half_life = F64(10).pow(8.0 * rng.float() - 3.0)
  rate = F64(10).pow(4.0 + 4.0 * rng.float()) / half_life
  load = if rng.chance(0.25) { 0.0 } else { F64(10).pow(3.0 * rng.float() - 2.0) }
  truth =
    with_background(source(rate, half_life, load / rate), rate * F64(10).pow(-5.0 * rng.float()))

  var series = Series(), start = 0.0
  for _ in 0..rng.between(10, 20) {
    live = half_life * (0.4 + 0.6 * rng.float())
    series.add(Interval { start, live, count: poisson(edit rng, mean_count(truth, start, live)) })
    start += live
    if rng.chance(0.5) { start += half_life * rng.float() / 2.0 }
  }

  Experiment { truth, series }
}

// A run of a few half-lives at most, at a heavy load, and two counts when the source is all but
// gone.
pub fn gapped_experiment(seed: u32) -> Experiment {
  var rng = random.new(seed)
  rate = F64(10).pow(6.0 + 2.0 * rng.float())
  truth = with_background(
    source(rate, 1.0, F64(10).pow(1.2 * rng.float()) / rate),
    F64(10).pow(1.0 + 2.0 * rng.float()),
  )

  var series = Series(), start = 0.0, live = F64(10).pow(rng.float() - 1.4)
  for left in reverse 0..rng.between(6, 8) {
    if left < 2 {
      start += 15.0 + 30.0 * rng.float()
      live = 1.0 + 4.0 * rng.float()
    }

    series.add(Interval { start, live, count: poisson(edit rng, mean_count(truth, start, live)) })
    start += live
  }

  Experiment { truth, series }
}

// A strong source, counted for 8 to 16 half-lives above a background of 1 to 100 counts in each.
pub fn quiet_experiment(seed: u32) -> Experiment {
  var rng = random.new(seed)
  rate = F64(10).pow(5.0 + 2.0 * rng.float())
  truth = with_background(source(rate, 1.0, 0.1 / rate), F64(10).pow(2.0 * rng.float()))
  Experiment { truth, series: noisy(edit rng, truth, 8, 1.0 + rng.float()) }
}

// Counts for a share of the time that the series did, in one to three intervals, on its own clock.
pub fn blank_for(experiment: Experiment, seed: u32, share: F64 = 1.0) -> Series {
  var rng = random.new(~seed)
  size = rng.between(1, 3)
  live = share * experiment.series.total_live() / F64(size)
  var counts = List<Int>()
  for _ in 0..size {
    counts.push(poisson(edit rng, mean_blank_count(experiment.truth, live)))
  }

  of_counts(live, counts)
}

// The ways of giving the background. It's fitted from the series alone, or with a blank.
pub type Way = ignored | held | fitted | blank

pub const ways_to_allow: List<Way> = [:held, :fitted, :blank]

// Takes each of the ways in turn, as the seed goes up.
pub fn way_for(seed: u32, ways: [Way] = ways_to_allow) -> Way { ways[Int(seed) % ways.size] }

// A held background is the true one, and the seed draws a blank.
pub fn background_for(experiment: Experiment, way: Way, seed: u32) -> Background {
  match way {
    :ignored => :ignored
    :held => :held(experiment.truth.get(:background))
    :fitted => :fitted(Series())
    :blank => :fitted(blank_for(experiment, seed))
  }
}

// Short batches with long waits between them. The rate sinks slowly from one batch to the next, and
// may fall fast within the last, so the likelihood often has more than one peak.
pub fn batches(seed: u32) -> Series {
  var rng = random.new(seed), series = Series(), start = 0.0
  var rate = F64(10).pow(4.0 * rng.float())
  for batches_left in reverse 0..rng.between(3, 4) {
    fall = if batches_left == 0 { 1.0 - 0.3 * rng.float() } else { 1.0 }
    for _ in 0..rng.between(2, 3) {
      live = F64(rng.between(5, 20))
      series.add(Interval { start, live, count: poisson(edit rng, rate * live) })
      start += live
      rate *= fall
    }

    start += F64(10).pow(1.5 + 1.5 * rng.float())
    rate *= 1.0 - 0.2 * rng.float()
  }

  series
}

// A large mean is drawn from the normal distribution that approximates it.
fn poisson(edit rng: random.Rng, mean: F64) -> Int {
  if mean > 200.0 { return nearest(mean + mean.sqrt() * rng.normal()) }

  var count = 0, product = rng.float()
  while product > (-mean).exp() {
    count += 1
    product *= rng.float()
  }

  count
}

fn nearest(x: F64) -> Int {
  x.round().to_int() else panic("a sample's count fits in an Int")
}

// The textbook form of the count that's expected with no source.
pub fn mean_blank_count(truth: Parameters<F64>, live: F64) -> F64 {
  background = truth.background else 0.0
  background * live / (1.0 + background * truth.dead_time)
}

// The textbook form of the log-likelihood, without the factorials.
pub fn log_likelihood(series: Series, parameters: Parameters<F64>) -> F64 {
  series.intervals.sum(interval => {
    mean = mean_count(parameters, interval.start - series.intervals[0].start, interval.live)
    F64(interval.count) * mean.ln() - mean
  })
}

pub fn blank_log_likelihood(blank: [Interval], parameters: Parameters<F64>) -> F64 {
  blank.sum(interval => {
    mean = mean_blank_count(parameters, interval.live)
    if interval.count == 0 { -mean } else { F64(interval.count) * mean.ln() - mean }
  })
}
