// Eigenvalues and eigenvectors of small symmetric matrices, by Jacobi's method.

pub type Matrix<n> = [[F64; n]; n]

// The values are in falling order, and vectors[i] is the unit eigenvector of values[i].
pub data Eigen<n> { values: [F64; n], vectors: Matrix<n> }

// Each sweep about doubles the digits that are right, so this is never reached with finite input.
const max_sweeps = 40

// Adds the outer product of `row` with itself.
pub inline fn add_outer<n>(edit matrix: Matrix<n>, row: [F64; n]) {
  for i in 0..n {
    for j in 0..n { matrix[i][j] += row[i] * row[j] }
  }
}

pub fn decompose<n>(symmetric: Matrix<n>) -> Eigen<n> {
  var matrix = copy symmetric, vectors = [[0.0; n]; n]
  for i in 0..n { vectors[i][i] = 1.0 }
  for _ in 0..max_sweeps {
    if not sweep(edit matrix, edit vectors) { break }
  }

  var values = [0.0; n]
  for i in 0..n { values[i] = matrix[i][i] }
  for _ in 0..n {
    for i in 1..n {
      if values[i] > values[i - 1] {
        values.swap(i - 1, i)
        vectors.swap(i - 1, i)
      }
    }
  }

  Eigen { values, vectors }
}

// Rotates away each entry above the diagonal in turn. Returns false if all were negligible.
fn sweep<n>(edit matrix: Matrix<n>, edit vectors: Matrix<n>) -> Bool {
  var has_rotated = false
  for p in 0..n {
    for q in p + 1..n {
      // An entry is judged beside its own row and column, which keeps small eigenvalues accurate.
      negligible = F64.epsilon() * (matrix[p][p] * matrix[q][q]).abs().sqrt()
      if matrix[p][q].abs() <= negligible { continue }

      ratio = (matrix[q][q] - matrix[p][p]) / (2.0 * matrix[p][q])
      tan = F64(1.0).copysign(ratio) / (ratio.abs() + ratio.hypot(1.0))
      cos = 1.0 / tan.hypot(1.0)
      sin = tan * cos
      for k in 0..n {
        (matrix[p][k], matrix[q][k]) = rotate(matrix[p][k], matrix[q][k], cos, sin)
        (vectors[p][k], vectors[q][k]) = rotate(vectors[p][k], vectors[q][k], cos, sin)
      }

      for k in 0..n {
        (matrix[k][p], matrix[k][q]) = rotate(matrix[k][p], matrix[k][q], cos, sin)
      }

      matrix[p][q] = 0.0
      matrix[q][p] = 0.0
      has_rotated = true
    }
  }

  has_rotated
}

fn rotate(a: F64, b: F64, cos: F64, sin: F64) -> (F64, F64) {
  (cos * a - sin * b, sin * a + cos * b)
}
