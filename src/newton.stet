// The algebra of one Newton step, which keeps the dead time and the floor at zero or more.
import ./estimate { Estimate }

// The misfit and its derivatives at one estimate. A smaller change in the misfit than `rounding`
// may be only rounding error.
pub data Expansion {
  at: Estimate,
  misfit: F64,
  rounding: F64,
  gradient: [F64; 4],
  hessian: [[F64; 4]; 4],
}

// Returns the step to the minimum of the damped quadratic, among dead times and floors of zero or
// more, or none if the quadratic curves downward.
pub fn Expansion.newton_step(self, damping: F64) -> Estimate? {
  var h = copy @hessian
  for i in 0..4 { h[i][i] += damping }

  to_bound = -@at.log_floor
  if @step_with_free_floor(h) is some(step) and step.log_floor >= to_bound { return step }

  // Otherwise the floor stops at zero, so long as it would go on falling from there.
  var g = copy @gradient
  for i in 0..4 { g[i] += h[i][3] * to_bound }
  step = try @step_without_floor(h, g)
  if g[3] + dot(h[3], step) < 0.0 { return none }
  Estimate { ..step, log_floor: to_bound }
}

fn dot(row: [F64; 4], step: Estimate) -> F64 {
  [0, 1, 2, 3].sum(i => row[i] * step.components()[i])
}

// Eliminates the floor's component first, and solves for it last.
fn Expansion.step_with_free_floor(self, damped: [[F64; 4]; 4]) -> Estimate? {
  if not (damped[3][3] > 0.0) { return none }

  var h = copy damped, g = copy @gradient
  for row in 0..3 {
    factor = h[row][3] / h[3][3]
    g[row] -= factor * g[3]
    for column in 0..3 { h[row][column] -= factor * h[3][column] }
  }

  step = try @step_without_floor(h, g)
  Estimate { ..step, log_floor: -(g[3] + dot(h[3], step)) / h[3][3] }
}

// Solves for the first three components. The dead time's is eliminated last, so that it can be
// stopped at its bound before the other two are solved for.
fn Expansion.step_without_floor(self, hessian: [[F64; 4]; 4], gradient: [F64; 4]) -> Estimate? {
  var h = copy hessian, g = copy gradient
  for pivot in 0..2 {
    if not (h[pivot][pivot] > 0.0) { return none }
    for row in pivot + 1..3 {
      factor = h[row][pivot] / h[pivot][pivot]
      g[row] -= factor * g[pivot]
      for column in pivot..3 { h[row][column] -= factor * h[pivot][column] }
    }
  }

  to_bound = -@at.log_undercount
  log_undercount = if h[2][2] > 0.0 {
    max(-g[2] / h[2][2], to_bound)
  } else if g[2] >= 0.0 {
    to_bound
  } else {
    return none
  }

  log_half_life = -(g[1] + h[1][2] * log_undercount) / h[1][1]
  log_rate = -(g[0] + h[0][1] * log_half_life + h[0][2] * log_undercount) / h[0][0]
  Estimate { log_rate, log_half_life, log_undercount }
}
