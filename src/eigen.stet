// Eigenvalues and eigenvectors of a small symmetric matrix.

// It's square.
pub type Matrix = List<List<F64>>

// The vector has a length of one.
pub data Mode { value: F64, vector: List<F64> }

// Jacobi's method converges quadratically, and up to 4 by 4 is done after about six sweeps.
const sweeps = 10

// An eigenvalue that isn't a number goes last.
pub spec fn is_weakest_first(modes: [Mode]) -> Bool {
  every j in 0..modes.size {
    every i in 0..j { modes[j].value.is_nan() or modes[i].value <= modes[j].value }
  }
}

// Returns the modes, with the smallest eigenvalue first.
pub fn modes(symmetric: Matrix) -> List<Mode> {
  claim result.size == symmetric.size
  claim every mode in result { mode.vector.size == symmetric.size }
  claim is_weakest_first(result)

  size = symmetric.size
  var matrix = copy symmetric
  var vectors = List.filled_by(size, i => List.filled_by(size, j => if i == j { 1.0 } else { 0.0 }))
  for _ in 0..sweeps {
    for p in 0..size {
      for q in p + 1..size {
        if matrix[p][q] == 0.0 { continue }

        // Rotating rows and columns p and q by this angle makes matrix[p][q] zero.
        angle = (2.0 * matrix[p][q] / (matrix[q][q] - matrix[p][p])).atan() / 2.0
        matrix = rotate_rows(transpose(rotate_rows(matrix, p, q, angle)), p, q, angle)
        vectors = rotate_rows(vectors, p, q, angle)
      }
    }
  }

  var found = List.filled_by(size, i => Mode { value: matrix[i][i], vector: vectors[i] })
  found.sort_by(mode => mode.value)
  found
}

fn rotate_rows(matrix: Matrix, p: Int, q: Int, angle: F64) -> Matrix {
  claim result.size == matrix.size
    and every i in 0..matrix.size { result[i].size == matrix[i].size }

  (sin, cos) = (angle.sin(), angle.cos())
  var rotated = copy matrix
  for k in 0..matrix.size {
    rotated[p][k] = cos * matrix[p][k] - sin * matrix[q][k]
    rotated[q][k] = sin * matrix[p][k] + cos * matrix[q][k]
  }

  rotated
}

fn transpose(matrix: Matrix) -> Matrix {
  List.filled_by(matrix.size, column => matrix.map(row => row[column]))
}
