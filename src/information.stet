// How well a series determines the parameters, judged by its Fisher information matrix.
import extra/dual { Dual }
import ./eigen { Matrix, Mode }
import ./measurement { Measurement }
import ./model { Parameter, Parameters }

// Each parameter is measured in a unit of its own size, so the unit of time doesn't change the
// condition number. Scaling to a unit diagonal would do that too, but it would hide a parameter
// that has almost no effect on the counts. There's a row for each fitted parameter, in the order of
// Parameter's cases.
pub type Information { units: [F64; 4], matrix: Matrix, modes: List<Mode> }
  claim 3 <= @matrix.size <= 4 and @modes.size == @matrix.size
  claim every mode in @modes { mode.vector.size == @matrix.size }
  claim identical(@modes, eigen.modes(@matrix))
  claim eigen.is_weakest_first(@modes)
  claim every row in @matrix {
    row.size == @matrix.size and every entry in row { entry.is_finite() }
  }

pub spec fn Information.has_row(self, parameter: Parameter) -> Bool {
  Int(parameter) < @matrix.size
}

// Returns none if the matrix is beyond the range of floats.
pub fn at(measurement: Measurement, estimates: Parameters<F64>) -> Information? {
  claim if result is some(made) {
    made.has_row(:background) == (measurement.background is :fitted(_))
  }

  background = measurement.background

  // Otherwise intervals without counts would make a background of zero look exactly known.
  var parameters = copy estimates
  if background is :fitted(_) {
    parameters.background = max(estimates.get(:background), 1.0 / measurement.total_live())
  }

  // The dead time may be zero, so its unit is the mean time between counts at the start.
  true_rate = parameters.initial_rate + parameters.get(:background)
  between_counts = parameters.dead_time + 1.0 / true_rate
  var units = [
    parameters.initial_rate,
    parameters.half_life,
    between_counts,
    parameters.get(:background),
  ]
  var matrix = expected_information(measurement, parameters, units)
  if background is not :fitted(_) { return of_matrix(corner(matrix, 3), units) }

  // The background's own size would make a low one look ill-conditioned. So its unit is the one
  // that gives it the initial rate's entry on the diagonal, unless it has no effect at all.
  scale = if matrix[3][3] > 0.0 { matrix[0][0].sqrt() / matrix[3][3].sqrt() } else { 1.0 }
  units[3] *= scale
  for i in 0..4 {
    matrix[i][3] *= scale
    matrix[3][i] *= scale
  }

  of_matrix(corner(matrix, 4), units)
}

fn corner(matrix: [[F64; 4]; 4], size: Size) -> Matrix {
  List.filled_by(size, i => List.filled_by(size, j => matrix[i][j]))
}

// Unlike the likelihood's Hessian, this can't have a negative eigenvalue when the best dead time
// lies on its bound of zero.
fn expected_information(
  measurement: Measurement,
  parameters: Parameters<F64>,
  units: [F64; 4],
) -> [[F64; 4]; 4] {
  changes = Dual.variables([0.0, 0.0, 0.0, 0.0])
  variables = Parameters {
    initial_rate: parameters.initial_rate + units[0] * changes[0],
    half_life: parameters.half_life + units[1] * changes[1],
    dead_time: parameters.dead_time + units[2] * changes[2],
    background: parameters.background.map(rate => rate + units[3] * changes[3]),
  }

  (series, background) = (measurement.series, measurement.background)
  var matrix = [[0.0; 4]; 4]
  for interval in series.intervals {
    add_interval(edit matrix, variables.log_expected(series.elapsed(interval), interval.live))
  }

  for interval in background.blank_intervals() {
    add_interval(edit matrix, (variables.floor() * interval.live).ln())
  }

  matrix
}

fn add_interval(edit matrix: [[F64; 4]; 4], log_expected: Dual<F64, 4>) {
  expected = log_expected.v.exp()
  for i in 0..4 {
    for j in 0..4 {
      matrix[i][j] += expected * (log_expected.d[i] * log_expected.d[j])
    }
  }
}

fn of_matrix(matrix: Matrix, units: [F64; 4]) -> Information? {
  require 3 <= matrix.size <= 4 and matrix.all(row => row.size == matrix.size)

  claim (result is none) == any row in matrix {
    any entry in row { not entry.is_finite() }
  }

  claim if result is some(made) {
    identical(made.matrix, matrix) and identical(made.units, units)
  }

  if not matrix.all(row => row.all(entry => entry.is_finite())) { return none }
  Information { units, matrix, modes: eigen.modes(matrix) }
}

// From this ratio on, the smallest eigenvalue can't be told from rounding error.
const singular_ratio = 1e14

// This is infinite if the matrix is singular.
pub fn Information.condition_number(self) -> F64 {
  spec smallest = @modes[0].value
  spec largest = @modes[@modes.size - 1].value
  claim if smallest > 0.0 and largest / smallest < 1e14 {
    result == largest / smallest and every mode in @modes { smallest <= mode.value <= largest }
  } else {
    result == F64.infinity()
  }

  (weakest, strongest) = (@modes[0], @modes[@modes.size - 1])
  ratio = strongest.value / weakest.value
  if weakest.value > 0.0 and ratio < singular_ratio { ratio } else { F64.infinity() }
}

// Returns the two parameters whose effects on the counts are most alike.
pub fn Information.confounded_pair(self) -> (Parameter, Parameter) {
  claim Int(result.0) < Int(result.1) and @has_row(result.1)
  claim @is_most_alike(result)

  var pair = (Parameter.initial_rate, Parameter.dead_time)
  if @likeness((:initial_rate, :half_life)) > @likeness(pair) { pair = (:initial_rate, :half_life) }
  if @likeness((:half_life, :dead_time)) > @likeness(pair) { pair = (:half_life, :dead_time) }
  if @matrix.size == 3 { return pair }

  for other in [Parameter.initial_rate, Parameter.half_life, Parameter.dead_time] {
    if @likeness((other, :background)) > @likeness(pair) { pair = (other, :background) }
  }

  pair
}

// They were both fitted, and no two fitted parameters are more alike than these two.
pub spec fn Information.is_most_alike(self, pair: (Parameter, Parameter)) -> Bool {
  if not (Int(pair.0) < Int(pair.1) and @has_row(pair.1)) { return false }

  named = @likeness_spec(pair.0, pair.1)
  named >= @likeness_spec(:initial_rate, :half_life)
    and named >= @likeness_spec(:initial_rate, :dead_time)
    and named >= @likeness_spec(:half_life, :dead_time)
    and if @has_row(:background) {
      named >= @likeness_spec(:initial_rate, :background)
        and named >= @likeness_spec(:half_life, :background)
        and named >= @likeness_spec(:dead_time, :background)
    } else {
      true
    }
}

// The matrix holds the inner products of the parameters' effects on the counts, so this is the
// cosine of the angle between two effects, without its sign. A parameter that has no effect can't
// be told from any other.
fn Information.likeness(self, pair: (Parameter, Parameter)) -> F64 {
  claim identical(result, @likeness_spec(pair.0, pair.1))

  (i, j) = (Int(pair.0), Int(pair.1))
  size = @matrix[i][i].sqrt() * @matrix[j][j].sqrt()
  if size > 0.0 { @matrix[i][j].abs() / size } else { 1.0 }
}

// The twin that checks likeness. They stay apart, so that one slip can't change both.
spec fn Information.likeness_spec(self, a: Parameter, b: Parameter) -> F64 {
  lengths = @matrix[Int(a)][Int(a)].sqrt() * @matrix[Int(b)][Int(b)].sqrt()
  if lengths > 0.0 { @matrix[Int(a)][Int(b)].abs() / lengths } else { 1.0 }
}

// Returns the square root of the parameter's entry on the diagonal of the inverse matrix.
pub fn Information.standard_error(self, parameter: Parameter) -> F64 {
  require Int(parameter) < @matrix.size

  claim identical(result, @inverse_diagonal(parameter).sqrt() * @units[Int(parameter)])

  i = Int(parameter)
  @modes.sum(mode => mode.vector[i] * mode.vector[i] / mode.value).sqrt() * @units[i]
}

// The inverse has the same eigenvectors as the matrix, and the reciprocals of its eigenvalues.
spec fn Information.inverse_diagonal(self, parameter: Parameter) -> F64 {
  require @has_row(parameter)

  i = Int(parameter)
  var entry = 0.0
  for mode in @modes { entry += mode.vector[i] * mode.vector[i] / mode.value }
  entry
}

// Returns the standard error of the source's rate some half-lives after the start, as a fraction of
// that rate and to first order.
//
// In the matrix's units, the rate's logarithm has a slope of 1 by the initial rate, and of ln 2 for
// each half-life by the half-life. Summing squares over the modes takes in their correlation, with
// no large terms that cancel.
pub fn Information.relative_rate_error(self, half_lives: F64) -> F64 {
  claim identical(result, @log_rate_variance(half_lives).sqrt())

  slope = half_lives * model.ln_2
  @modes
    .sum(mode => {
      along = mode.vector[0] + slope * mode.vector[1]
      along * along / mode.value
    })
    .sqrt()
}

// This is g' M^-1 g, for the matrix M and the gradient g of the rate's logarithm.
pub spec fn Information.log_rate_variance(self, half_lives: F64) -> F64 {
  var variance = 0.0
  for mode in @modes {
    along = mode.vector[Int(Parameter.initial_rate)]
      + half_lives * model.ln_2 * mode.vector[Int(Parameter.half_life)]
    variance += along * along / mode.value
  }

  variance
}
