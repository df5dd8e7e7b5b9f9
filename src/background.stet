// The ways to allow for what a detector counts with no source near it.
import ./model { Parameter }

// A true rate, per second.
pub type Rate = F64 where 0.0 <= it < F64.infinity()

pub type Background = ignored | held(Rate)

// Returns none for a rate of zero too, so that it gives exactly the fit that ignores it.
pub fn Background.held_rate(self) -> F64? {
  if self is :held(rate) and rate > 0.0 { rate } else { none }
}

// They're in the order of Parameter's cases.
pub fn Background.fitted_parameters(self) -> List<Parameter> {
  [:initial_rate, :half_life, :dead_time]
}

pub fn Background.is_zero(self) -> Bool { @held_rate() is none }
