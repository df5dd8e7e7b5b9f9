// Eigenvalues and eigenvectors of a symmetric 3 by 3 matrix.

pub type Matrix = [[F64; 3]; 3]

// The vector has a length of one.
pub data Mode { value: F64, vector: [F64; 3] }

// Jacobi's method converges quadratically, and at this size is done after about five sweeps.
const sweeps = 10

// An eigenvalue that isn't a number goes last.
pub spec fn is_weakest_first(modes: [Mode; 3]) -> Bool {
  modes[2].value.is_nan() or modes[0].value <= modes[1].value <= modes[2].value
}

// Returns the three modes, with the smallest eigenvalue first.
pub fn modes(symmetric: Matrix) -> [Mode; 3] {
  claim is_weakest_first(result)

  var matrix = copy symmetric
  var vectors: Matrix = [[1.0, 0.0, 0.0], [0.0, 1.0, 0.0], [0.0, 0.0, 1.0]]
  for _ in 0..sweeps {
    for (p, q) in [(0, 1), (0, 2), (1, 2)] {
      if matrix[p][q] == 0.0 { continue }

      // Rotating rows and columns p and q by this angle makes matrix[p][q] zero.
      angle = (2.0 * matrix[p][q] / (matrix[q][q] - matrix[p][p])).atan() / 2.0
      matrix = rotate_rows(transpose(rotate_rows(matrix, p, q, angle)), p, q, angle)
      vectors = rotate_rows(vectors, p, q, angle)
    }
  }

  var found = [
    Mode { value: matrix[0][0], vector: vectors[0] },
    Mode { value: matrix[1][1], vector: vectors[1] },
    Mode { value: matrix[2][2], vector: vectors[2] },
  ]
  found.sort_by(mode => mode.value)
  found
}

fn rotate_rows(matrix: Matrix, p: Int, q: Int, angle: F64) -> Matrix {
  (sin, cos) = (angle.sin(), angle.cos())
  var rotated = copy matrix
  for k in 0..3 {
    rotated[p][k] = cos * matrix[p][k] - sin * matrix[q][k]
    rotated[q][k] = sin * matrix[p][k] + cos * matrix[q][k]
  }

  rotated
}

fn transpose(matrix: Matrix) -> Matrix {
  [[a, b, c], [d, e, f], [g, h, i]] = matrix
  [[a, d, g], [b, e, h], [c, f, i]]
}
