type Small = Int where -3 <= it <= 3

expect force_zero([], 0)
expect not force_zero([], 1)
expect force_zero([[1, 1], [2, 2], [1, -1]], 2)
expect not force_zero([[2, 4], [3, 6], [0, 0]], 2)

test "three equations force zero just when their determinant isn't zero" (m: [Small; 9]) {
  determinant = m[0] * (m[4] * m[8] - m[5] * m[7])
    - m[1] * (m[3] * m[8] - m[5] * m[6])
    + m[2] * (m[3] * m[7] - m[4] * m[6])
  rows: List<List<Int>> = [[m[0], m[1], m[2]], [m[3], m[4], m[5]], [m[6], m[7], m[8]]]
  expect force_zero(rows, 3) == (determinant != 0)
}

test "numbers that are too large give the cautious answer" {
  expect not force_zero([[1, 3_000_000_000], [5_000_000_000, 7_000_000_000]], 2)
}

test "leaving out an unknown leaves what follows for the others" {
  expect consequences([[1, 0, 1], [0, 2, 1]], 3, 2) == [[-1, 2]]
  expect consequences([[1, 0, 1], [2, 0, 2]], 3, 2).is_empty()
  expect consequences([[1, 3, 0]], 3, 2) == [[1, 3]]
}

test "the solutions solve the equations, and none is missing or spare" (m: List<[Small; 5]>) {
  rows = m.map(row => row[..].map(it => Int(it)))
  found = solutions(rows, 5)
  expect found.all(solution => rows.all(row => dot(row, solution) == 0))

  // A solution that's at right angles to all of these would be a new one.
  expect force_zero(rows + found, 5)
  for i in 0..found.size { expect not force_zero(rows + found[..i] + found[i + 1..], 5) }
}

test "numbers that are too large are refused, and don't overflow" {
  huge = [3_000_000_000, 5_000_000_000]
  expect solutions([huge, [1, 7_000_000_000]], 2) fails TooLarge {}
  expect dot(huge, huge) fails TooLarge {}
  expect blend(huge, 5_000_000_000, huge, 1) fails TooLarge {}
}
