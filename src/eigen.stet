// Eigenvalues and eigenvectors of a symmetric 3 by 3 matrix.

import arrays

pub type Matrix = [[F64; 3]; 3]

// The vector has a length of one.
pub data Mode { value: F64, vector: [F64; 3] }

// Jacobi's method converges quadratically, and at this size is done after about five sweeps.
const sweeps = 10

// Returns the three modes, with the smallest eigenvalue first.
pub fn modes(symmetric: Matrix) -> [Mode; 3] {
  var matrix = copy symmetric
  var vectors: Matrix = [[1.0, 0.0, 0.0], [0.0, 1.0, 0.0], [0.0, 0.0, 1.0]]
  for _ in 0..sweeps {
    for (p, q) in [(0, 1), (0, 2), (1, 2)] {
      if matrix[p][q] == 0.0 { continue }

      // Rotating rows and columns p and q by this angle makes matrix[p][q] zero.
      angle = (2.0 * matrix[p][q] / (matrix[q][q] - matrix[p][p])).atan() / 2.0
      matrix = rotate_rows(transpose(rotate_rows(matrix, p, q, angle)), p, q, angle)
      vectors = rotate_rows(vectors, p, q, angle)
    }
  }

  var found = arrays.map([0, 1, 2], i => Mode { value: matrix[i][i], vector: vectors[i] })
  found.sort_by(mode => mode.value)
  found
}

fn rotate_rows(matrix: Matrix, p: Int, q: Int, angle: F64) -> Matrix {
  (sin, cos) = (angle.sin(), angle.cos())
  var rotated = copy matrix
  for k in 0..3 {
    rotated[p][k] = cos * matrix[p][k] - sin * matrix[q][k]
    rotated[q][k] = sin * matrix[p][k] + cos * matrix[q][k]
  }

  rotated
}

fn transpose(matrix: Matrix) -> Matrix {
  arrays.map([0, 1, 2], k => [matrix[0][k], matrix[1][k], matrix[2][k]])
}
