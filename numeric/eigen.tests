import math

test "a matrix scales each eigenvector by its value" (rows: List<[i8; 4]>) {
  var matrix = [[0.0; 4]; 4]
  for row in rows {
    add_outer(edit matrix, [F64(row[0]), F64(row[1]), F64(row[2]), F64(row[3])])
  }

  eigen = decompose(matrix)
  for i, vector in eigen.vectors {
    if i > 0 { expect eigen.values[i] <= eigen.values[i - 1] }
    for j in 0..4 {
      error = math.dot(matrix[j], vector) - eigen.values[i] * vector[j]
      expect error.abs() <= 1e-13 * eigen.values[0]
      expect math.dot(vector, eigen.vectors[j]).is_near(if i == j { 1.0 } else { 0.0 }, 1e-13)
    }
  }
}

test "a matrix may have negative eigenvalues and zeros on its diagonal" {
  eigen = decompose([[0.0, 2.0], [2.0, 0.0]])
  expect eigen.values[0].is_near(2.0, 1e-14) and eigen.values[1].is_near(-2.0, 1e-14)
}
