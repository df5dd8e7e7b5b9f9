// A count series, and the rules that its intervals have to meet.

// Times are in seconds.
pub data Interval { start: F64, live: F64, count: Int }

pub table Problem | message: Str {
  no_live_time    | "the live time must be above zero"
  negative_count  | "the count is negative"
  endless         | "the interval's end is too large a number"
  out_of_order    | "the interval doesn't start after the previous one starts"
  overlap         | "the interval starts before the previous one ends"
}

pub type Series { pub readonly intervals: List<Interval> = [] }
  claim every interval in @intervals { is_usable(interval) }
  claim every i in 1..@intervals.size { follows(@intervals[i - 1], @intervals[i]) }

  // The rule between neighbors keeps the whole series in order.
  claim every j in 0..@intervals.size {
    every i in 0..j { @intervals[i].start < @intervals[j].start }
  }

spec fn is_usable(interval: Interval) -> Bool {
  interval.live > 0.0 and interval.count >= 0 and (interval.start + interval.live).is_finite()
}

spec fn follows(earlier: Interval, later: Interval) -> Bool {
  overlap = earlier.start + earlier.live - later.start
  earlier.start < later.start and overlap <= 1e-15 * earlier.start.abs() + 1e-15 * earlier.live
}

pub spec fn may_come_after(earlier: [Interval], interval: Interval) -> Bool {
  is_usable(interval) and match earlier.last() {
    some(previous) => follows(previous, interval)
    none => true
  }
}

pub fn Series.new() -> Series { Series {} }

pub fn Series.add(edit self, interval: Interval) {
  claim succeeds == may_come_after(old @intervals, interval)
  claim if succeeds { identical(@intervals, old @intervals + [interval]) }

  // The problem that's named is one that the interval has.
  claim if fails problem {
    match problem {
      :no_live_time => not (interval.live > 0.0)
      :negative_count => interval.count < 0
      :endless => not (interval.start + interval.live).is_finite()
      :out_of_order => @intervals.last() is some(previous) and not (previous.start < interval.start)
      :overlap => @intervals.last() is some(previous)
        and previous.start < interval.start
        and not follows(previous, interval)
    }
  }

  if not (interval.live > 0.0) { fail Problem.no_live_time }
  if interval.count < 0 { fail Problem.negative_count }
  if not interval.end().is_finite() { fail Problem.endless }
  if @intervals.last() is some(previous) {
    if not (previous.start < interval.start) { fail Problem.out_of_order }
    if not previous.ends_by(interval.start) { fail Problem.overlap }
  }

  @intervals.push(interval)
}

// Returns the time from the start of the series to the start of one of its intervals.
pub fn Series.elapsed(self, interval: Interval) -> F64 { interval.start - @intervals[0].start }

pub fn Series.total_count(self) -> F64 { @intervals.sum(interval => F64(interval.count)) }

pub fn Series.total_live(self) -> F64 { @intervals.sum(interval => interval.live) }

fn Interval.end(self) -> F64 { @start + @live }

// Allows for the rounding of decimals to floats, by which 0.1 + 0.2 comes out later than 0.3.
fn Interval.ends_by(self, time: F64) -> Bool {
  @end() - time <= time_precision * @start.abs() + time_precision * @live
}

const time_precision = 1e-15
