// How well a series determines the parameters, judged by its Fisher information matrix.
import arrays
import extra/dual { Dual }
import ./eigen { Matrix, Mode }
import ./model { Parameter, Parameters }
import ./series { Series }

// The matrix is kept scaled to a unit diagonal, so that the units of the parameters don't change
// its condition number. Its rows are in the order of Parameter's cases.
pub type Information {
  scales: [F64; 3],  // the square roots of the diagonal, before scaling
  modes: [Mode; 3],  // of the scaled matrix, weakest first
}

// Returns none if the matrix is beyond the range of floats.
pub fn at(series: Series, parameters: Parameters<F64>) -> Information? {
  of_matrix(expected_information(series, parameters))
}

// Unlike the likelihood's Hessian, this can't have a negative eigenvalue when the best dead time
// lies on its bound of zero.
fn expected_information(series: Series, parameters: Parameters<F64>) -> Matrix {
  [initial_rate, half_life, dead_time] =
    Dual.variables([parameters.initial_rate, parameters.half_life, parameters.dead_time])
  variables = Parameters { initial_rate, half_life, dead_time }

  var matrix = [[0.0; 3]; 3]
  for interval in series.intervals {
    log_expected = variables.log_expected(series.elapsed(interval), interval.live)
    expected = log_expected.v.exp()
    for i in 0..3 {
      for j in 0..3 {
        matrix[i][j] += expected * (log_expected.d[i] * log_expected.d[j])
      }
    }
  }

  matrix
}

fn of_matrix(matrix: Matrix) -> Information? {
  if not matrix.all(row => row.all(entry => entry.is_finite())) { return none }

  // A parameter that has no effect keeps its row of zeros, which makes the matrix singular.
  scales = arrays.map([0, 1, 2], i => matrix[i][i].sqrt())
  var scaled = [[0.0; 3]; 3]
  for i in 0..3 {
    for j in 0..3 {
      if scales[i] > 0.0 and scales[j] > 0.0 { scaled[i][j] = matrix[i][j] / scales[i] / scales[j] }
    }
  }

  Information { scales, modes: eigen.modes(scaled) }
}

// An eigenvalue below this can't be told from rounding error.
const resolution = 1e-14

// This is infinite if the matrix is singular.
pub fn Information.condition_number(self) -> F64 {
  [weakest, _, strongest] = @modes
  if weakest.value > resolution { strongest.value / weakest.value } else { F64.infinity() }
}

// Returns the two parameters that move most along the direction that the data determine least.
pub fn Information.confounded_pair(self) -> (Parameter, Parameter) {
  claim result.0 != result.1

  [rate, half_life, dead_time] = arrays.map(@modes[0].vector, x => x.abs())
  if half_life <= min(rate, dead_time) {
    (:initial_rate, :dead_time)
  } else if dead_time <= rate {
    (:initial_rate, :half_life)
  } else {
    (:half_life, :dead_time)
  }
}

// Returns the square root of the parameter's entry on the diagonal of the inverse matrix.
pub fn Information.standard_error(self, parameter: Parameter) -> F64 {
  i = Int(parameter)
  @modes.sum(mode => mode.vector[i] * mode.vector[i] / mode.value).sqrt() / @scales[i]
}
