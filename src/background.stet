// The ways to allow for what a detector counts with no source near it.
import ./model { Parameter, Parameters }
import ./series { Interval, Series }

// A true rate, per second.
pub type Rate = F64 where 0.0 <= it < F64.infinity()

// A blank was counted with no source. It's empty if the series is all that there is.
pub type Background = ignored | held(Rate) | fitted(blank: Series)

// Returns none for a rate of zero too, so that it gives exactly the fit that ignores it.
pub fn Background.held_rate(self) -> F64? {
  if self is :held(rate) and rate > 0.0 { rate } else { none }
}

// They're in the order of Parameter's cases.
pub fn Background.fitted_parameters(self) -> List<Parameter> {
  if self is :fitted(_) { Parameter.all.list() } else { [:initial_rate, :half_life, :dead_time] }
}

// A background that isn't fitted stays as it was given.
pub spec fn Background.is_kept_by(self, parameters: Parameters<F64>) -> Bool {
  match self {
    :ignored => parameters.background is none
    :held(rate) => parameters.get(:background) == rate
    :fitted(_) => parameters.background is not none
  }
}

pub fn Background.is_zero(self) -> Bool { self is not :fitted(_) and @held_rate() is none }

pub fn Background.blank_intervals(self) -> [Interval] {
  if self is :fitted(blank) { blank.intervals } else { [] }
}
