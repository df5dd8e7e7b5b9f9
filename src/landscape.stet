// The misfit as the search sees it: a function of an estimate, along the axes that may move.
import extra/dual { Dual, Elementary }
import ./estimate { Axis, Estimate }
import ./likelihood
import ./measurement { Measurement }
import ./model { Parameters }
import ./newton { Expansion }

// A fitted parameter that a refit keeps at one value.
pub type Pin = half_life(F64) | background(F64)

// Where a source's background comes from. Only a moving one comes from the estimate.
type Floor = absent | held(true_rate: F64) | moving(unit: F64)

// No step moves along an axis that `is_held`. A pinned half-life is kept here and not in the
// estimate, whose logarithm would round it.
pub type Landscape {
  pub readonly measurement: read Measurement,
  floor: Floor,
  pinned_half_life: F64?,
  is_held: [Bool; 4],
}

// Every fitted parameter is free to move.
pub fn Landscape.new(measurement: Measurement) -> Landscape {
  free = Landscape { measurement, floor: :absent, pinned_half_life: none, is_held: [false; 4] }

  if measurement.background is :fitted(_) {
    Landscape { ..free, floor: :moving(floor_unit(measurement)) }
  } else if measurement.background.held_rate() is some(rate) {
    Landscape { ..free, floor: :held(rate) }
  } else {
    free
  }
}

// Returns about the highest floor that the counts allow: the lowest rate of the blank together with
// any tail of the series, if that had one more count. Below this the floor's valleys are straight,
// and a logarithm would bend them.
fn floor_unit(measurement: Measurement) -> F64 {
  blank = measurement.background.blank_intervals()
  var count = 1.0 + blank.sum(interval => F64(interval.count))
  var live = blank.sum(interval => interval.live), lowest = F64.infinity()
  for interval in reverse measurement.series.intervals {
    count += F64(interval.count)
    live += interval.live
    lowest = min(lowest, count / live)
  }

  lowest
}

// Steps leave this component of an estimate as it is.
pub fn Landscape.holding(self, axis: Axis) -> Landscape {
  var held = copy self
  held.is_held[Int(axis)] = true
  held
}

// A background that isn't fitted can't be pinned, and stays as it was given.
pub fn Landscape.pinning(self, pin: Pin) -> Landscape {
  match pin {
    :half_life(pinned) => Landscape { ..@holding(:half_life), pinned_half_life: pinned }
    :background(pinned) if @floor is :moving(_) => Landscape { ..self, floor: :held(pinned) }
    :background(_) => self
  }
}

// The source has the background and any half-life that the landscape fixes.
pub spec fn Landscape.allows(self, source: Parameters<F64>) -> Bool {
  if @pinned_half_life is some(pinned) and not identical(source.half_life, pinned) { return false }

  match @floor {
    :absent => source.background is none
    :held(rate) => identical(source.background, some(rate))
    :moving(_) => source.background is not none
  }
}

pub fn Landscape.parameters_at<T: Elementary>(self, components: [T; 4]) -> Parameters<T> {
  [log_rate, log_half_life, log_undercount, log_floor] = components
  (initial_rate, load) = (log_rate.exp(), log_undercount.expm1())
  half_life = if @pinned_half_life is some(pinned) { T(pinned) } else { log_half_life.exp() }
  source = Parameters { initial_rate, half_life, dead_time: load / initial_rate }
  match @floor {
    :absent => source
    :held(rate) => Parameters {
      ..source,
      dead_time: load / (initial_rate + rate),
      background: T(rate),
    }
    :moving(unit) => source.with_floor(log_floor.expm1() * unit)
  }
}

pub fn Landscape.estimate_of(self, parameters: Parameters<F64>) -> Estimate {
  (source, log_floor) = if @floor is :moving(unit) {
    (parameters.above_floor(), (parameters.floor() / unit).log1p())
  } else {
    (parameters, 0.0)
  }

  Estimate {
    log_rate: source.initial_rate.ln(),
    log_half_life: source.half_life.ln(),
    log_undercount: ((source.initial_rate + source.get(:background)) * source.dead_time).log1p(),
    log_floor,
  }
}

pub fn Landscape.misfit_at(self, at: Estimate) -> F64 {
  likelihood.misfit(@measurement, @parameters_at(at.components()))
}

// A floor that doesn't move has no axis at all, since each derivative costs time.
pub fn Landscape.expand(self, at: Estimate) -> Expansion {
  if @floor is :moving(_) { @expand_along<4>(at) } else { @expand_along<3>(at) }
}

// Takes derivatives by only the first n components.
fn Landscape.expand_along<n>(self, at: Estimate) -> Expansion {
  var variables = [Dual<Dual<F64, n>, n>(0.0); 4]
  for i, component in at.components() { variables[i].v.v = component }
  for i in 0..n {
    variables[i].v.d[i] = 1.0
    variables[i].d[i].v = 1.0
  }

  misfit = likelihood.misfit(@measurement, @parameters_at(variables))
  var gradient = [0.0; 4], hessian = [[0.0; 4]; 4]
  for i in 0..n {
    // A held axis has no slope and no coupling to the others, so a step leaves it alone. It needs
    // some curvature, since a step divides by that.
    if @is_held[i] {
      hessian[i][i] = 1.0
      continue
    }

    gradient[i] = misfit.v.d[i]
    for j in 0..n {
      if not @is_held[j] { hessian[i][j] = misfit.d[i].d[j] }
    }
  }

  rounding = rounding_error(@measurement.total_count(), misfit.real())
  Expansion { at, misfit: misfit.real(), rounding, gradient, hessian }
}

// A smaller change in the misfit than this may be only rounding error.
pub fn rounding_error(total_count: F64, misfit: F64) -> F64 {
  1e-12 * (misfit + (misfit * total_count).sqrt())
}
