// How many counts a non-paralyzable detector expects from a decaying source and its background.
import extra/dual { Elementary }

pub table Parameter | label: Str     | unit: Str {
  initial_rate      | "initial rate" | "1/s"
  half_life         | "half-life"    | "s"
  dead_time         | "dead time"    | "s"
  background        | "background"   | "1/s"
}

// T is a float, or a dual number where derivatives are wanted. A background of none counts the same
// as one of zero, but it costs no time and has no derivative.
pub data Parameters<T: Elementary> {
  initial_rate: T,
  half_life: T,
  dead_time: T,
  background: T? = none,
}

pub fn Parameters.get<T: Elementary>(self, parameter: Parameter) -> T {
  match parameter {
    :initial_rate => @initial_rate
    :half_life => @half_life
    :dead_time => @dead_time
    :background => @background else T(0.0)
  }
}

pub const ln_2 = F64(2).ln()

// Returns the count that's expected in `live` seconds that begin `elapsed` seconds after the rate
// was the initial one.
pub fn Parameters.expected<T: Elementary>(self, elapsed: F64, live: F64) -> T {
  if @background is none { return @log_from_source(elapsed, live).exp() }
  @floor() * live + @above_floor().log_from_source(elapsed, live).exp()
}

// Returns what's left of a source's true rate after some half-lives, which may be negative. It
// takes two equal steps, since the whole factor can be beyond the range of floats where the rate
// isn't.
pub fn decayed(rate: F64, half_lives: F64) -> F64 {
  step = (-half_lives / 2.0).exp2()
  rate * step * step
}

// Returns the rate that's observed with no source.
pub fn Parameters.floor<T: Elementary>(self) -> T {
  background = @background else return T(0.0)
  background / (1.0 + background * @dead_time)
}

// Returns a source that, with no background, would give the counts that are above the floor.
//
// The detector sees a true rate of r + b as (r + b) / (1 + (r + b) * dead time). With k for the
// background's own undercount, that's b / k, plus what it would see of r / k^2 alone if its dead
// time were k times as long.
pub fn Parameters.above_floor<T: Elementary>(self) -> Parameters<T> {
  undercount = 1.0 + @get(:background) * @dead_time
  Parameters {
    initial_rate: @initial_rate / undercount / undercount,
    half_life: @half_life,
    dead_time: @dead_time * undercount,
  }
}

// Undoes `above_floor`, given the floor.
pub fn Parameters.with_floor<T: Elementary>(self, floor: T) -> Parameters<T> {
  undercount = 1.0 + floor * @dead_time
  @with_background(floor * undercount, undercount)
}

// Undoes `above_floor`, given the background and its true rate over the floor.
pub fn Parameters.with_background<T: Elementary>(
  self,
  background: T,
  undercount: T,
) -> Parameters<T> {
  Parameters {
    initial_rate: @initial_rate * undercount * undercount,
    half_life: @half_life,
    dead_time: @dead_time / undercount,
    background,
  }
}

// With no background, the count itself would underflow late in a long series.
pub fn Parameters.log_expected<T: Elementary>(self, elapsed: F64, live: F64) -> T {
  if @background is none { @log_from_source(elapsed, live) } else { @expected(elapsed, live).ln() }
}

// Returns the logarithm of the count that's expected with no background.
//
// A true rate r is seen as r / (1 + load), where the load is r times the dead time. The integral of
// that is ln((1 + load at start) / (1 + load at end)) / (decay constant * dead time). It's
// rearranged here so that it and its derivatives stay accurate down to a dead time of zero.
pub inline fn Parameters.log_from_source<T: Elementary>(self, elapsed: F64, live: F64) -> T {
  decay_constant = ln_2 / @half_life
  log_remaining = -decay_constant * elapsed
  fraction_decayed = -(-decay_constant * live).expm1()
  start_load = @initial_rate * @dead_time * log_remaining.exp()
  end_load = start_load * (-decay_constant * live).exp()

  drop = fraction_decayed / (1.0 + end_load)
  log_remaining + (@initial_rate * drop / decay_constant * log1p_ratio(start_load * drop)).ln()
}

// Returns ln(1 + x) / x. Near zero that quotient's derivatives cancel, so it sums the series.
fn log1p_ratio<T: Elementary>(x: T) -> T {
  if x.real() > 0.01 { return x.log1p() / x }

  var sum = T(0.0)
  for k in reverse 1..=10 { sum = 1.0 / F64(k) - x * sum }
  sum
}
