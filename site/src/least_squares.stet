// One damped Gauss-Newton step: the small change to some unknowns that best cancels a set of
// errors.

// `slopes` says how fast the error grows with each of the unknowns that it depends on.
pub data Condition { error: F64, slopes: List<(Int, F64)> }

// More damping gives a shorter step. Some is always needed, since a frame that can move has changes
// that make no difference to any error.
pub fn step(conditions: [Condition], size: Size, damping: F64) -> List<F64> {
  var matrix = List.filled(size, List.filled(size, 0.0))
  var change = List.filled(size, 0.0)
  for condition in conditions {
    for (i, slope) in condition.slopes {
      change[i] -= slope * condition.error
      for (j, other) in condition.slopes { matrix[i][j] += slope * other }
    }
  }

  factor(edit matrix, damping)
  substitute(matrix, edit change)
  change
}

// Replaces the lower triangle with the Cholesky factor of the damped matrix.
fn factor(edit matrix: List<List<F64>>, damping: F64) {
  for i in 0..matrix.size {
    // The zeros that a row begins with stay zero, and a frame's rows have many.
    first = min(matrix[i].find_where(entry => entry != 0.0) else i, i)
    for j in first..=i {
      rest = matrix[i][j] - dot(matrix[i], matrix[j], first, j)
      matrix[i][j] = if j < i { rest / matrix[j][j] } else { (max(rest, 0.0) + damping).sqrt() }
    }
  }
}

fn substitute(lower: [List<F64>], edit values: List<F64>) {
  for i in 0..values.size {
    values[i] = (values[i] - dot(lower[i], values, 0, i)) / lower[i][i]
  }

  for i in reverse 0..values.size {
    values[i] /= lower[i][i]
    for j in 0..i { values[j] -= lower[i][j] * values[i] }
  }
}

fn dot(a: [F64], b: [F64], from: Int, to: Int) -> F64 {
  var sum = 0.0
  for i in from..to { sum += a[i] * b[i] }
  sum
}
