test "the modes are in order, are orthonormal and add up to the matrix" (entries: [i8; 6]) {
  [a, b, c, d, e, f] = entries.map(entry => F64(entry)) else panic("there are six")
  expect_modes([[a, b, c], [b, d, e], [c, e, f]])
}

test "a matrix of four rows has such modes too" (entries: [i8; 10]) {
  [a, b, c, d, e, f, g, h, i, j] = entries.map(entry => F64(entry)) else panic("there are ten")
  expect_modes([[a, b, c, d], [b, e, f, g], [c, f, h, i], [d, g, i, j]])
}

fn expect_modes(matrix: Matrix) {
  found = modes(matrix)
  expect found.size == matrix.size
  for i in 1..found.size { expect found[i - 1].value <= found[i].value }
  for i in 0..matrix.size {
    for j in 0..matrix.size {
      expect found.sum(m => m.value * m.vector[i] * m.vector[j]).is_near(matrix[i][j], 1e-11)
      expect found
        .sum(m => m.vector[i] * m.vector[j])
        .is_near(if i == j { 1.0 } else { 0.0 }, 1e-13)
    }
  }
}

test "a tiny eigenvalue is still accurate" {
  r = 1.0 - 1e-12
  weakest = modes([[1.0, r, 0.3], [r, 1.0, 0.3], [0.3, 0.3, 1.0]])[0]
  expect weakest.value.is_near(1e-12, 1e-15)
  expect weakest.vector[2].is_near(0.0, 1e-12)
}
