// Makes series for other tests. It calls none of the model's code, so that it can judge it.
import random
import ./model { Parameters }
import ./series { Interval, Series }

pub fn source(initial_rate: F64, half_life: F64, dead_time: F64) -> Parameters<F64> {
  Parameters { initial_rate, half_life, dead_time }
}

// The textbook form of the expected count.
pub fn mean_count(truth: Parameters<F64>, start: F64, live: F64) -> F64 {
  decay_constant = F64(2).ln() / truth.half_life
  first = truth.initial_rate * (-decay_constant * start).exp()
  last = truth.initial_rate * (-decay_constant * (start + live)).exp()
  if truth.dead_time == 0.0 { return (first - last) / decay_constant }

  ((first * truth.dead_time).log1p() - (last * truth.dead_time).log1p())
    / (decay_constant * truth.dead_time)
}

// Intervals start at time zero and follow each other without gaps.
pub fn of_counts(live: F64, counts: [Int]) -> Series {
  var series = Series()
  for i, count in counts { series.add(Interval { start: F64(i) * live, live, count }) }
  series
}

// Each count is the nearest whole number to its mean.
pub fn noiseless(truth: Parameters<F64>, size: Size, live: F64) -> Series {
  of_counts(live, List.filled_by(size, i => nearest(mean_count(truth, F64(i) * live, live))))
}

pub fn noisy(edit rng: random.Rng, truth: Parameters<F64>, size: Size, live: F64) -> Series {
  var counts = List<Int>()
  for i in 0..size {
    counts.push(poisson(edit rng, mean_count(truth, F64(i) * live, live)))
  }

  of_counts(live, counts)
}

// A large mean is drawn from the normal distribution that approximates it.
fn poisson(edit rng: random.Rng, mean: F64) -> Int {
  if mean > 200.0 { return nearest(mean + mean.sqrt() * rng.normal()) }

  var count = 0, product = rng.float()
  while product > (-mean).exp() {
    count += 1
    product *= rng.float()
  }

  count
}

fn nearest(x: F64) -> Int {
  x.round().to_int() else panic("a sample's count fits in an Int")
}

// The textbook form of the log-likelihood, without the factorials.
pub fn log_likelihood(series: Series, parameters: Parameters<F64>) -> F64 {
  series.intervals.sum(interval => {
    mean = mean_count(parameters, interval.start, interval.live)
    F64(interval.count) * mean.ln() - mean
  })
}
