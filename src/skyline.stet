// Solves symmetric positive definite equations by Cholesky's method. A carton only touches the
// tiers next to its own, so each row is stored from its first nonzero column up to the diagonal.

pub type Matrix { first_columns: List<Size>, rows: List<List<F64>> }

// A matrix of zeros, whose row `i` has room from `first_columns[i]` to `i`.
pub fn Matrix.new(first_columns: [Size]) -> Matrix {
  rows = List.filled_by(first_columns.size, row => List.filled(row - first_columns[row] + 1, 0.0))
  Matrix { first_columns, rows }
}

// Adds to an entry, and so to its mirror image.
pub fn Matrix.add(edit self, row: Size, column: Size, amount: F64) {
  require column <= row

  @rows[row][column - @first_columns[row]] += amount
}

// Returns none if the matrix isn't positive definite, as far as floats can tell.
pub fn Matrix.solve(take self, take values: List<F64>) -> List<F64>? {
  if not @factor() { return none }

  for i, row in @rows {
    diagonal = row.size - 1
    values[i] = (values[i] - dot(row[..diagonal], values[i - diagonal..i])) / row[diagonal]
  }

  for i, row in reverse @rows {
    diagonal = row.size - 1
    values[i] /= row[diagonal]
    for k in 0..diagonal { values[i - diagonal + k] -= row[k] * values[i] }
  }

  values
}

// Replaces the matrix with the lower triangle L for which L times its transpose is the matrix.
fn Matrix.factor(edit self) -> Bool {
  for i, first in @first_columns {
    var row = replace(edit @rows[i], [])
    for j in first..i {
      earlier = @rows[j]
      diagonal = earlier.size - 1
      shared_count = min(j - first, diagonal)
      known =
        dot(row[..j - first].last_items(shared_count), earlier[..diagonal].last_items(shared_count))
      row[j - first] = (row[j - first] - known) / earlier[diagonal]
    }

    pivot = row[i - first] - dot(row[..i - first], row[..i - first])
    if pivot.is_nan() or pivot <= 0.0 { return false }
    row[i - first] = pivot.sqrt()
    @rows[i] = row
  }

  true
}

// Most of a large run is spent here. Four separate sums let the processor overlap the additions.
fn dot(a: [F64], b: [F64]) -> F64 {
  require a.size == b.size

  var sums = [0.0; 4]
  whole = a.size - a.size % 4
  for at in 0..whole by 4 {
    for lane in 0..4 { sums[lane] += a[at + lane] * b[at + lane] }
  }

  for at in whole..a.size { sums[0] += a[at] * b[at] }
  sums[0] + sums[1] + sums[2] + sums[3]
}
