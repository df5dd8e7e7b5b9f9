// The coordinates that the search moves in.

// The search moves in logarithms. They keep the rate and the half-life positive, and they
// straighten the narrow valleys of the likelihood, along which all three change by one factor.
//
// The counts fix the floor that a background leaves much better than its true rate. So where that's
// fitted, the search moves the floor, and the first three describe the counts above it.
pub data Estimate {
  log_rate: F64,
  log_half_life: F64,
  log_undercount: F64,   // ln(true rate / observed rate) at the start, which is never below zero
  log_floor: F64 = 0.0,  // ln(1 + floor / floor_unit), or zero if the search doesn't move it
}

pub Estimate is vector

pub fn Estimate.components(self) -> [F64; 4] {
  [@log_rate, @log_half_life, @log_undercount, @log_floor]
}

pub fn Estimate.length(self) -> F64 { @components().sum(x => x * x).sqrt() }

// These are in the order of an estimate's components.
pub type Axis = rate | half_life | saturation | floor
