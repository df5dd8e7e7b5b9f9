test "a Newton step lands on the minimum of a quadratic, or on the dead time's bound" {
  // The free minimum is a step of (1, -2, -3) away.
  hessian = [[4.0, 1.0, 2.0, 0.0], [1.0, 3.0, -1.0, 0.0], [2.0, -1.0, 5.0, 0.0], [0.0; 4]]
  (log_undercount, expected) = each((7.0, [1.0, -2.0, -3.0]), (0.8, [-0.4, -0.8, -0.8]))
  at = Estimate { log_rate: 0.0, log_half_life: 0.0, log_undercount }
  quadratic = Expansion { at, misfit: 0.0, rounding: 0.0, gradient: [4.0, 2.0, 11.0, 0.0], hessian }
  step = quadratic.newton_step(damping: 0.0) else panic("it curves upward")
  for i in 0..3 { expect step.components()[i].is_near(expected[i], 1e-12) }
}

test "where the misfit curves down along the dead time, only its bound can stop a step" {
  hessian = [[1.0, 0.0, 0.0, 0.0], [0.0, 1.0, 0.0, 0.0], [0.0, 0.0, -1.0, 0.0], [0.0; 4]]
  at = Estimate { log_rate: 0.0, log_half_life: 0.0, log_undercount: 0.5 }
  rising = Expansion { at, misfit: 0.0, rounding: 0.0, gradient: [0.0, 0.0, 1.0, 0.0], hessian }
  expect rising.newton_step(damping: 0.0) == Estimate { ..at, log_undercount: -0.5 }
  expect Expansion { ..rising, gradient: [0.0, 0.0, -1.0, 0.0] }.newton_step(damping: 0.0) is none
}

test "a Newton step stops the floor at zero, and moves the others to suit" {
  // The free minimum is a step of (1, 0, 0, -2) away.
  hessian = [[2.0, 0.0, 0.0, 1.0], [0.0, 1.0, 0.0, 0.0], [0.0, 0.0, 1.0, 0.0], [1.0, 0.0, 0.0, 2.0]]
  (log_floor, expected) = each((3.0, [1.0, 0.0, 0.0, -2.0]), (0.5, [0.25, 0.0, 0.0, -0.5]))
  at = Estimate { log_rate: 0.0, log_half_life: 0.0, log_undercount: 1.0, log_floor }
  quadratic = Expansion { at, misfit: 0.0, rounding: 0.0, gradient: [0.0, 0.0, 0.0, 3.0], hessian }
  step = quadratic.newton_step(damping: 0.0) else panic("it curves upward")
  for i in 0..4 { expect step.components()[i].is_near(expected[i], 1e-12) }
}
