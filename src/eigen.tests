test "the modes are in order, are orthonormal and add up to the matrix" (entries: [i8; 6]) {
  [a, b, c, d, e, f] = entries.map(entry => F64(entry)) else panic("there are six")
  matrix: Matrix = [[a, b, c], [b, d, e], [c, e, f]]

  found = modes(matrix)
  expect found[0].value <= found[1].value <= found[2].value
  for i in 0..3 {
    for j in 0..3 {
      expect found.sum(m => m.value * m.vector[i] * m.vector[j]).is_near(matrix[i][j], 1e-11)
      expect found
        .sum(m => m.vector[i] * m.vector[j])
        .is_near(if i == j { 1.0 } else { 0.0 }, 1e-13)
    }
  }
}

test "a tiny eigenvalue is still accurate" {
  r = 1.0 - 1e-12
  [weakest, _, _] = modes([[1.0, r, 0.3], [r, 1.0, 0.3], [0.3, 0.3, 1.0]])
  expect weakest.value.is_near(1e-12, 1e-15)
  expect weakest.vector[2].is_near(0.0, 1e-12)
}
