// Guesses a source from the counts alone, without taking any step.
import ./estimate { Estimate }
import ./landscape { Landscape }
import ./likelihood
import ./measurement { Measurement }
import ./model { Parameters }
import ./series { Series }

// Returns guesses with little or no dead time. The most likely comes first, and any that overflowed
// come last.
pub fn unsaturated(landscape: Landscape) -> List<Estimate> {
  measurement = landscape.measurement
  if measurement.background.is_zero() { return [guess(measurement.series, log_undercount: 0.0)] }

  at_each_time_scale(measurement)
    .sorted_by(start => likelihood.misfit(measurement, start))
    .map(start => landscape.estimate_of(start))
}

const final_log_loads = [-2.0, 0.0, 2.0, 4.0, 6.0]

// Returns the most likely of a few guesses at one saturation.
//
// If the detector stays saturated to the end, no count falls, and the misfit is a plateau with no
// slope to follow. A start that beats the plateau can't step onto it, so this also tries the
// half-lives at which the counts fall only after about `duration`, as the best cliff's do.
pub fn best_guess(landscape: Landscape, duration: F64, log_undercount: F64) -> Estimate {
  (series, background) = (landscape.measurement.series, landscape.measurement.background)
  var tries = List<Estimate>()
  if background.is_zero() { tries.push(guess(series, log_undercount)) }
  for final_log_load in final_log_loads {
    half_lives = (log_undercount - final_log_load) / F64(2).ln()
    if not (half_lives > 0.0) { continue }

    half_life = duration / half_lives
    tries.push(
      if background.is_zero() {
        matching_total(series, half_life.ln(), log_undercount)
      } else {
        start = above_background(landscape.measurement, half_life, log_undercount.expm1())
        landscape.estimate_of(start)
      }
    )
  }

  tries.min_by(estimate => landscape.misfit_at(estimate)) else panic("there's a guess")
}

// Roughly matches the mean time of the counts, with no background. A saturated detector's counts
// stay level for about log_undercount half-lives and then fall.
pub fn guess(series: Series, log_undercount: F64) -> Estimate {
  total = series.total_count()
  mean_time = series.intervals.sum(interval => {
    F64(interval.count) / total * (series.elapsed(interval) + interval.live / 2.0)
  })

  matching_total(series, (mean_time / (1.0 + log_undercount / 2.0)).ln(), log_undercount)
}

// Chooses the rate at which the expected counts add up to the real ones.
fn matching_total(series: Series, log_half_life: F64, log_undercount: F64) -> Estimate {
  unit_rate = Parameters {
    initial_rate: 1.0,
    half_life: log_half_life.exp(),
    dead_time: log_undercount.expm1(),
  }

  rate = series.total_count() / likelihood.compare(series, unit_rate).sum(each => each.expected)
  Estimate { log_rate: rate.ln(), log_half_life, log_undercount }
}

// With a background, the mean time of the counts says little about the half-life, since most of
// them may not come from the source. So this returns a guess for each time scale of the series,
// from within its first interval to beyond its end. A weak source can have a peak at any of them.
fn at_each_time_scale(measurement: Measurement) -> List<Parameters<F64>> {
  series = measurement.series
  var mean_lives: List<F64> = [series.intervals[0].live / 3.0]
  for interval in series.intervals {
    end = series.elapsed(interval) + interval.live
    if end >= 2.0 * mean_lives[mean_lives.size - 1] { mean_lives.push(end) }
  }

  mean_lives.push(4.0 * mean_lives[mean_lives.size - 1])
  mean_lives.map(mean_life => {
    decay = decay_of(series, mean_life * F64(2).ln(), load: 0.0)
    free = decay.above_fitted(measurement)
    held = measurement.background.held_rate() else return free

    tries = [decay.above_held(series, held), lowered_to(free, held)]
    tries.min_by(each => likelihood.misfit(measurement, each)) else panic("there are two")
  })
}

// `load` is what the source adds to the detector's undercount at the start, as a fraction of the
// background's own undercount.
fn above_background(measurement: Measurement, half_life: F64, load: F64) -> Parameters<F64> {
  decay = decay_of(measurement.series, half_life, load)
  held = measurement.background.held_rate() else return decay.above_fitted(measurement)
  decay.above_held(measurement.series, held)
}

// The observed rate is a level floor from the background, and a decay above it. This is the decay's
// shape. `counts` has its count in each interval for an initial rate of one, and `total` their sum.
data Decay { half_life: F64, load: F64, counts: List<F64>, total: F64 }

fn decay_of(series: Series, half_life: F64, load: F64) -> Decay {
  unit_rate = Parameters { initial_rate: 1.0, half_life, dead_time: load }
  counts =
    series.intervals.map(interval => unit_rate.expected(series.elapsed(interval), interval.live))
  Decay { half_life, load, counts, total: counts.sum() }
}

// Chooses the rate at which the expected counts add up to the real ones.
fn Decay.above_held(self, series: Series, held: F64) -> Parameters<F64> {
  (total, live) = (series.total_count(), series.total_live())
  share = zero_of(total, share => {
    (1.0 - share) * total - @with_held(share * total, held).floor() * live
  })

  @with_held(share * total, held)
}

// Returns the source that would give `count` counts in all, with no background.
fn Decay.alone(self, count: F64) -> Parameters<F64> {
  rate = count / @total
  Parameters { initial_rate: rate, half_life: @half_life, dead_time: @load / rate }
}

fn Decay.with_held(self, count: F64, held: F64) -> Parameters<F64> {
  excess = @alone(count)

  // The undercount k is 1 + held * excess.dead_time / k.
  excess.with_background(held, undercount: 0.5 + (0.25 + held * excess.dead_time).sqrt())
}

// Chooses the dead time that lowers a held background to the floor of a guess that has no dead
// time.
fn lowered_to(free: Parameters<F64>, held: F64) -> Parameters<F64> {
  undercount = max(held / free.floor(), 1.0)
  excess = Parameters { ..free.above_floor(), dead_time: (undercount - 1.0) / held * undercount }
  excess.with_background(held, undercount)
}

// Shares the counts between the decay and a floor, in the most likely way.
fn Decay.above_fitted(self, measurement: Measurement) -> Parameters<F64> {
  (total, live) = (measurement.total_count(), measurement.total_live())
  in_blank = measurement.background.blank_intervals().sum(interval => F64(interval.count))
  share = zero_of(total, share => {
    var slope = -in_blank / (1.0 - share)
    for i, interval in measurement.series.intervals {
      (of_decay, of_floor) = (@counts[i] / @total, interval.live / live)
      slope += F64(interval.count) * (of_decay - of_floor)
        / (share * of_decay + (1.0 - share) * of_floor)
    }

    slope
  })

  @alone(share * total).with_floor((1.0 - share) * total / live)
}

// Returns roughly the share of the counts at which a falling function crosses zero. It bisects the
// odds, and stops short of 0 and 1, since either part may have only a count or so.
fn zero_of(total_count: F64, falling: fn(F64) -> F64) -> F64 {
  var log_odds = 0.0, step = min(total_count.ln() + 2.0, -F64.epsilon().ln()) / 2.0
  for _ in 0..20 {
    log_odds += if falling(share_at(log_odds)) > 0.0 { step } else { -step }
    step /= 2.0
  }

  share_at(log_odds)
}

fn share_at(log_odds: F64) -> F64 { 1.0 / (1.0 + (-log_odds).exp()) }
