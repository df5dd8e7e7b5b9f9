// Finds the most likely cliff: a level rate that drops at once to the background, or to nothing if
// there's none. A background with no source is a cliff of no height.
//
// An ever more saturated detector and an ever shorter half-life come to give a cliff. No parameters
// reach one, but they come as near as you like, so a peak has to beat it to be the best fit.
import ./background { Background }
import ./likelihood
import ./measurement { Measurement }
import ./series { Interval, Series }

// It drops during the interval that ends `end` seconds after the series starts.
pub data Cliff { misfit: F64, end: F64 }

pub fn best(measurement: Measurement) -> Cliff {
  require measurement.series.intervals.any(interval => interval.count > 0)

  claim if measurement.background.is_zero() {
    identical(result.misfit, misfit_without_background(measurement.series))
  }

  (series, background) = (measurement.series, measurement.background)
  if background.is_zero() {
    last =
      series.intervals.last_where(interval => interval.count > 0) else panic("there are counts")
    return Cliff {
      misfit: misfit_without_background(series),
      end: series.elapsed(last) + last.live,
    }
  }

  // A blank counts as coming after any drop.
  var blank = Pool {}
  for interval in background.blank_intervals() { blank = blank.joined(pool_of(interval)) }

  var tails: List<Pool> = [blank]
  for interval in reverse series.intervals[1..] {
    tails.push(tails[tails.size - 1].joined(pool_of(interval)))
  }

  var earlier = Pool {}, cliffs = List<Cliff>()
  for interval in series.intervals {
    (here, later) = (pool_of(interval), tails.pop() else panic("each interval has a tail"))
    through = earlier.joined(here)

    // A drop partway through the interval matches any count between the two rates. Otherwise the
    // drop comes between two intervals.
    for (level, floor) in rates(earlier, later, background) + rates(through, later, background) {
      misfit = earlier.misfit(level)
        + here.misfit(min(max(here.rate(), floor), level))
        + later.misfit(floor)
      cliffs.push(Cliff { misfit, end: series.elapsed(interval) + interval.live })
    }

    earlier = through
  }

  cliffs.min_by(cliff => cliff.misfit) else panic("there's an interval")
}

// With no background, the best cliff drops during the last interval that has counts.
pub fn misfit_without_background(series: Series) -> F64 {
  last = series.intervals.find_last_where(interval => interval.count > 0) else return 0.0
  (earlier, through_last) = (series.intervals[..last], series.intervals[..last + 1])

  // If the last one has fewer counts than the level gives, a drop partway through matches it.
  is_cut_short = last > 0 and mean_rate(through_last) < mean_rate(earlier)
  level = if is_cut_short { earlier } else { through_last }
  log_rate = mean_rate(level).ln()
  level.sum(interval => likelihood.count_misfit(F64(interval.count), log_rate + interval.live.ln()))
}

fn mean_rate(intervals: [Interval]) -> F64 {
  intervals.sum(interval => F64(interval.count)) / intervals.sum(interval => interval.live)
}

// Returns the observed rates before and after the drop, for each peak of their likelihood.
fn rates(before: Pool, after: Pool, background: Background) -> List<(F64, F64)> {
  // A dead time can only lower a held background, and a source can only add to any.
  highest_floor = background.held_rate() else F64.infinity()
  (level, floor) = (before.rate(), min(after.rate(), highest_floor))
  if floor >= level {
    common = min(before.joined(after).rate(), highest_floor)
    return [(common, common)]
  }

  // The level allows a dead time of at most 1 / level, which can lower the background only so far.
  held = background.held_rate() else return [(level, floor)]
  if floor >= observed(held, 1.0 / level) { return [(level, floor)] }

  [0.0, 1.0].map(weight => {
    dead_time = saturating_dead_time(before, after, held, weight)
    (1.0 / dead_time, observed(held, dead_time))
  })
}

fn observed(true_rate: F64, dead_time: F64) -> F64 { 1.0 / (1.0 / true_rate + dead_time) }

const max_rounds = 1000

// If the detector is saturated before the drop, each side calls for a dead time of its own. The
// likelihood peaks at a weighted mean of the two, whose weight grows with the dead time. There can
// be two such peaks. A first weight of 0 leads to the shorter dead time, and 1 to the longer.
fn saturating_dead_time(before: Pool, after: Pool, held: F64, first_weight: F64) -> F64 {
  var weight = first_weight, dead_time = 0.0
  for _ in 0..max_rounds {
    next = (before.live + weight * (after.live - after.count / held))
      / (before.count + weight * after.count)
    if (next - dead_time).abs() <= 1e-14 * next { break }
    dead_time = next
    weight = (dead_time * observed(held, dead_time)).powi(2)
  }

  dead_time
}

// Intervals that share one rate. `scatter` is their misfit at their mean rate. Sums of that stay
// precise where sums of log-likelihoods wouldn't.
data Pool { count: F64 = 0.0, live: F64 = 0.0, scatter: F64 = 0.0 }

fn pool_of(interval: Interval) -> Pool { Pool { count: F64(interval.count), live: interval.live } }

fn Pool.rate(self) -> F64 {
  if @count > 0.0 { @count / @live } else { 0.0 }
}

fn Pool.misfit(self, rate: F64) -> F64 {
  if rate == 0.0 and @count > 0.0 { return F64.infinity() }
  @scatter + likelihood.count_misfit(@count, (rate * @live).ln())
}

fn Pool.joined(self, other: Pool) -> Pool {
  both = Pool { count: @count + other.count, live: @live + other.live }
  Pool { ..both, scatter: @misfit(both.rate()) + other.misfit(both.rate()) }
}
