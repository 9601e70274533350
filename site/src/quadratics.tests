type Small = Int where -3 <= it <= 3

test "squares that add up to zero are all zero, but two that are equal needn't be" {
  expect force_zero([], [[1, 2]], 2) and force_zero([], [[-1, -2]], 2)
  expect not force_zero([], [[1, -1]], 2) and not force_zero([], [[1, 0]], 2)
}

test "squares of both signs are enough, if the other equations leave only one sign" {
  expect force_zero([[1, -2]], [[1, -1]], 2)
  expect not force_zero([[1, -2]], [[1, -4]], 2)
}

test "a solution counts even if it isn't in whole numbers" {
  expect not force_zero([], [[1, -2]], 2)
}

test "one row may only help once another has ruled something out" {
  expect force_zero([], [[1, -50], [0, 1]], 2)
}

test "two rows may only help together" { expect force_zero([], [[2, -1, 1], [1, -2, -1]], 3) }

test "the survivors are the directions that no row rules out" {
  expect survivors(solutions([], 3), [[1, 0, 2]], 3) == [[0, 1, 0]]
}

test "zero is forced just when no direction survives" (
  row: [Small; 4],
  of_squares: [[Small; 4]; 2],
) {
  rows: List<List<Int>> = [row[..].map(it => Int(it))]
  square_rows = of_squares[..].map(other => other[..].map(it => Int(it)))
  expect force_zero(rows, square_rows, 4)
    == survivors(solutions(rows, 4), square_rows, 4).is_empty()
}
