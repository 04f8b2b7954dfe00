import random

test "finds the values that the equations were made from" (seed: u32) {
  var rng = random.new(seed)
  size = rng.between(1, 20)
  first_columns = List.filled_by(size, row => Size(rng.below(row + 1)))
  expected = List.filled_by(size, _ => rng.float())

  var matrix = Matrix(first_columns), totals = List.filled(size, 0.0)
  for row, first in first_columns {
    matrix.add(row, row, 20.0)  // A diagonal this large makes the matrix positive definite.
    totals[row] += 20.0 * expected[row]
    for column in first..row {
      entry = 2.0 * rng.float() - 1.0
      matrix.add(row, column, entry)
      totals[row] += entry * expected[column]
      totals[column] += entry * expected[row]
    }
  }

  found = matrix.solve(totals) else panic("the matrix is positive definite")
  for row in 0..size { expect found[row].is_near(expected[row], 1e-12) }
}

test "a singular matrix has no answer" {
  var matrix = Matrix([0, 0])
  matrix.add(0, 0, 1.0)
  matrix.add(1, 0, 1.0)
  matrix.add(1, 1, 1.0)
  expect matrix.solve([1.0, 2.0]) is none
}
