// How well a series determines the parameters, judged by its Fisher information matrix.
import extra/dual { Dual }
import ./eigen { Matrix, Mode }
import ./model { Parameter, Parameters }
import ./series { Series }

// Each parameter is measured in a unit of its own size, so the unit of time doesn't change the
// condition number. Scaling to a unit diagonal would do that too, but it would hide a parameter
// that has almost no effect on the counts. Rows are in the order of Parameter's cases.
pub type Information { units: [F64; 3], matrix: Matrix, modes: [Mode; 3] }
  claim identical(@modes, eigen.modes(@matrix))
  claim eigen.is_weakest_first(@modes)
  claim every i in 0..3 {
    every j in 0..3 { @matrix[i][j].is_finite() }
  }

// Returns none if the matrix is beyond the range of floats.
pub fn at(series: Series, parameters: Parameters<F64>) -> Information? {
  // The dead time may be zero, so its unit is the mean time between counts at the start.
  between_counts =
    parameters.dead_time + 1.0 / (parameters.initial_rate + parameters.get(:background))
  units = [parameters.initial_rate, parameters.half_life, between_counts]
  of_matrix(expected_information(series, parameters, units), units)
}

// Unlike the likelihood's Hessian, this can't have a negative eigenvalue when the best dead time
// lies on its bound of zero.
fn expected_information(series: Series, parameters: Parameters<F64>, units: [F64; 3]) -> Matrix {
  changes = Dual.variables([0.0, 0.0, 0.0])
  variables = Parameters {
    initial_rate: parameters.initial_rate + units[0] * changes[0],
    half_life: parameters.half_life + units[1] * changes[1],
    dead_time: parameters.dead_time + units[2] * changes[2],
    background: parameters.background.map(rate => Dual<F64, 3>(rate)),
  }

  var matrix = [[0.0; 3]; 3]
  for interval in series.intervals {
    log_expected = variables.log_expected(series.elapsed(interval), interval.live)
    expected = log_expected.v.exp()
    for i in 0..3 {
      for j in 0..3 {
        matrix[i][j] += expected * (log_expected.d[i] * log_expected.d[j])
      }
    }
  }

  matrix
}

fn of_matrix(matrix: Matrix, units: [F64; 3]) -> Information? {
  claim (result is none) == any i in 0..3 {
    any j in 0..3 { not matrix[i][j].is_finite() }
  }

  claim if result is some(made) {
    identical(made.matrix, matrix) and identical(made.units, units)
  }

  if not matrix.all(row => row.all(entry => entry.is_finite())) { return none }
  Information { units, matrix, modes: eigen.modes(matrix) }
}

// From this ratio on, the smallest eigenvalue can't be told from rounding error.
const singular_ratio = 1e14

// This is infinite if the matrix is singular.
pub fn Information.condition_number(self) -> F64 {
  spec smallest = @modes[0].value
  spec largest = @modes[2].value
  claim if smallest > 0.0 and largest / smallest < 1e14 {
    result == largest / smallest and smallest <= @modes[1].value <= largest
  } else {
    result == F64.infinity()
  }

  [weakest, _, strongest] = @modes
  ratio = strongest.value / weakest.value
  if weakest.value > 0.0 and ratio < singular_ratio { ratio } else { F64.infinity() }
}

// Returns the two parameters whose effects on the counts are most alike.
pub fn Information.confounded_pair(self) -> (Parameter, Parameter) {
  claim result.0 != result.1
  claim @is_most_alike(result)

  var pair = (Parameter.initial_rate, Parameter.dead_time)
  if @likeness((:initial_rate, :half_life)) > @likeness(pair) { pair = (:initial_rate, :half_life) }
  if @likeness((:half_life, :dead_time)) > @likeness(pair) { pair = (:half_life, :dead_time) }
  pair
}

// No two parameters are more alike than these two.
pub spec fn Information.is_most_alike(self, pair: (Parameter, Parameter)) -> Bool {
  named = @cosine(pair.0, pair.1)
  pair.0 != pair.1
    and named >= @cosine(:initial_rate, :half_life)
    and named >= @cosine(:initial_rate, :dead_time)
    and named >= @cosine(:half_life, :dead_time)
}

// The matrix holds the inner products of the parameters' effects on the counts, so this is the
// cosine of the angle between two effects, without its sign.
spec fn Information.cosine(self, a: Parameter, b: Parameter) -> F64 {
  lengths = @matrix[Int(a)][Int(a)].sqrt() * @matrix[Int(b)][Int(b)].sqrt()
  if lengths > 0.0 { @matrix[Int(a)][Int(b)].abs() / lengths } else { 1.0 }
}

// This runs from 0 to 1. A parameter that has no effect can't be told from any other.
fn Information.likeness(self, pair: (Parameter, Parameter)) -> F64 {
  (i, j) = (Int(pair.0), Int(pair.1))
  size = @matrix[i][i].sqrt() * @matrix[j][j].sqrt()
  if size > 0.0 { @matrix[i][j].abs() / size } else { 1.0 }
}

// Returns the square root of the parameter's entry on the diagonal of the inverse matrix.
pub fn Information.standard_error(self, parameter: Parameter) -> F64 {
  claim identical(result, @inverse_diagonal(parameter).sqrt() * @units[Int(parameter)])

  i = Int(parameter)
  @modes.sum(mode => mode.vector[i] * mode.vector[i] / mode.value).sqrt() * @units[i]
}

// The inverse has the same eigenvectors as the matrix, and the reciprocals of its eigenvalues.
spec fn Information.inverse_diagonal(self, parameter: Parameter) -> F64 {
  i = Int(parameter)
  var entry = 0.0
  for mode in @modes { entry += mode.vector[i] * mode.vector[i] / mode.value }
  entry
}
