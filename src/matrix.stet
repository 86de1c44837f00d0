// The little linear algebra that the equations of motion need.
import math

// A square matrix that's symmetric and positive definite, as every mass matrix is.
pub type Matrix { rows: List<List<F64>> }

pub fn Matrix.zero(size: Int) -> Matrix {
  Matrix { rows: List.filled(size, List.filled(size, 0.0)) }
}

pub fn Matrix.row(self, index: Int) -> [F64] { @rows[index] }

pub fn Matrix.add_to_diagonal(edit self, index: Int, amount: F64) { @rows[index][index] += amount }

// Adds `scale` times the vector's outer product with itself.
pub fn Matrix.add_outer(edit self, vector: [F64], scale: F64) {
  for index, factor in vector { add_scaled(edit @rows[index], vector, scale * factor) }
}

pub fn Matrix.times(self, vector: [F64]) -> List<F64> { @rows.map(row => math.dot(row, vector)) }

// Gauss-Jordan elimination. A positive definite matrix needs no exchange of rows.
pub fn Matrix.inverse(self) -> Matrix {
  var rows = copy @rows
  for pivot in 0..rows.size {
    divisor = replace(edit rows[pivot][pivot], 1.0)
    if not (divisor > 0.0) { panic("the matrix isn't positive definite") }

    for edit entry in rows[pivot] { entry /= divisor }
    pivot_row = copy rows[pivot]
    for index in 0..rows.size {
      if index == pivot { continue }
      factor = replace(edit rows[index][pivot], 0.0)
      add_scaled(edit rows[index], pivot_row, -factor)
    }
  }

  Matrix { rows }
}

pub fn add_scaled(edit total: [F64], vector: [F64], scale: F64) {
  require total.size == vector.size

  for index, value in vector { total[index] += scale * value }
}

test "the inverse undoes the matrix" (vectors: List<[i8; 4]>, target: [i8; 4]) {
  var matrix = Matrix.zero(4)
  for index in 0..4 { matrix.add_to_diagonal(index, 1.0) }
  for vector in vectors { matrix.add_outer(vector.map(n => F64(n)), 0.5) }

  back = matrix.inverse().times(matrix.times(target.map(n => F64(n))))
  for index, n in target { expect back[index].is_near(F64(n), 1e-5) }
}
