type Small = Int where -3 <= it <= 3

expect force_zero([], 0)
expect not force_zero([], 1)
expect force_zero([[1, 1], [2, 2], [1, -1]], 2)
expect not force_zero([[2, 4], [3, 6], [0, 0]], 2)

test "three equations force zero just when their determinant isn't zero" (m: [Small; 9]) {
  determinant = m[0] * (m[4] * m[8] - m[5] * m[7])
    - m[1] * (m[3] * m[8] - m[5] * m[6])
    + m[2] * (m[3] * m[7] - m[4] * m[6])
  rows: List<List<Int>> = [[m[0], m[1], m[2]], [m[3], m[4], m[5]], [m[6], m[7], m[8]]]
  expect force_zero(rows, 3) == (determinant != 0)
}

test "numbers that are too large give the cautious answer" {
  expect not force_zero([[1, 3_000_000_000], [5_000_000_000, 7_000_000_000]], 2)
}
