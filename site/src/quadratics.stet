// Equations about some unknowns, together with equations about their squares, solved exactly.
//
// The first kind leaves some directions `free`. If a row of the second kind is never negative in
// those directions, it rules out all but the ones in which it's zero.
import ./equations { Numbers, TooLarge, blend, dot, follows, solutions, solves, total }

// A row about the squares, and the directions that it doesn't rule out.
data Narrowing { weights: List<Int>, free: List<List<Int>> }

pub spec fn squared(unknowns: [Int]) -> [Int] { unknowns.map(it => it * it) }

// The weighted squares add up to more than zero for every solution but zero itself.
pub spec fn is_definite(weights: [Int], rows: [List<Int>], width: Int) -> Bool {
  every unknowns: Numbers {
    if solves(unknowns.all, rows, width) and total(weights, squared(unknowns.all), width) <= 0 {
      every i in 0..width { unknowns.all[i] == 0 }
    }
  }
}

// Whether the only solution is for every unknown to be zero. It answers false if it isn't sure.
pub fn force_zero(rows: [List<Int>], square_rows: [List<Int>], width: Size) -> Bool fails TooLarge {
  require every row in rows { row.size == width }
  require every row in square_rows { row.size == width }
  claim if succeeds and result {
    any weights: List<Int> {
      follows(weights, square_rows, width) and is_definite(weights, rows, width)
    }
  }

  claim every unknowns: Numbers {
    if succeeds
        and result
        and solves(unknowns.all, rows, width)
        and solves(squared(unknowns.all), square_rows, width) {
      every i in 0..width { unknowns.all[i] == 0 }
    }
  }

  weights = positive_in(solutions(rows, width), square_rows, width) else return false
  is_positive(weights, rows, width)
}

// The directions that are left, when the rows about the squares have ruled out all that they can.
pub fn survivors(
  take free: List<List<Int>>,
  square_rows: [List<Int>],
  width: Size,
) -> List<List<Int>> fails TooLarge {
  require every row in square_rows { row.size == width }

  while narrow(free, square_rows, width) is some(narrowing) { free = narrowing.free }

  free
}

// Whether the weighted squares add up to more than zero for every solution but zero itself. The
// weights are only a proposal until they pass this check, which completes one square at a time.
fn is_positive(weights: [Int], rows: [List<Int>], width: Size) -> Bool fails TooLarge {
  require weights.size == width, every row in rows { row.size == width }
  claim every unknowns: Numbers {
    if succeeds
        and result
        and solves(unknowns.all, rows, width)
        and total(weights, squared(unknowns.all), width) <= 0 {
      every i in 0..width { unknowns.all[i] == 0 }
    }
  }

  free = solutions(rows, width)
  direction = free.first() else return equations.force_zero(rows, width)
  slope = weighted(weights, direction)
  if dot(slope, direction) <= 0 { return false }
  for row in rows {
    if dot(row, direction) != 0 { return false }
  }

  if not is_positive(weights, rows + [copy slope], width) { return false }
  prove every unknowns: Numbers {
    if solves(unknowns.all, rows, width) and total(weights, squared(unknowns.all), width) <= 0 {
      every i in 0..width { unknowns.all[i] == 0 }
    }
  } by {
    one_more_direction(weights, rows, direction, slope, unknowns.all, width)
  }

  true
}

// One row about the squares that rules out every free direction.
fn positive_in(free: [List<Int>], square_rows: [List<Int>], width: Size) -> List<Int>?
    fails TooLarge {
  require every row in square_rows { row.size == width }
  claim if succeeds and result is some(weights) { follows(weights, square_rows, width) }

  if free.is_empty() { return List.filled(width, 0) }
  first = try narrow(free, square_rows, width)
  rest = try positive_in(first.free, square_rows, width)

  // Enough of the first row outweighs the rest, wherever that's negative.
  var times = 1
  loop {
    weights = blend(first.weights, times, rest, 1)
    if left_by(weights, free) is some([]) { return weights }
    times *= 2
  }
}

fn narrow(free: [List<Int>], square_rows: [List<Int>], width: Size) -> Narrowing? fails TooLarge {
  require every row in square_rows { row.size == width }
  claim if succeeds and result is some(narrowing) { follows(narrowing.weights, square_rows, width) }

  // A row that's zero in every free direction can't help, alone or with another.
  var telling = List<List<Int>>()
  for row in square_rows {
    invariant every kept in telling { square_rows.has(kept) }

    if left_by(row, free)?.size != free.size and not telling.has(row) { telling.push(row) }
  }

  for row in telling + in_pairs(telling, width) {
    for sign in [1, -1] {
      weights = blend(row, sign, row, 0)
      if left_by(weights, free) is some(left) and left.size < free.size {
        return Narrowing { weights, free: left }
      }
    }
  }

  none
}

// Two rows that each take both signs may keep to one, once a square that they share is canceled.
fn in_pairs(rows: [List<Int>], width: Size) -> List<List<Int>> fails TooLarge {
  require every row in rows { row.size == width }
  claim if succeeds {
    every row in result { follows(row, rows, width) }
  }

  var pairs = List<List<Int>>()
  for i in 0..width {
    pivot = rows.first_where(row => row[i] != 0) else continue
    for row in rows {
      if row[i] != 0 and row != pivot { pairs.push(blend(row, pivot[i], pivot, -row[i])) }
    }
  }

  pairs
}

// The directions in which the weighted squares add up to zero, or none if they can be negative.
fn left_by(weights: [Int], free: [List<Int>]) -> List<List<Int>>? fails TooLarge {
  var rest = free.list(), left = List<List<Int>>()
  while rest.pop() is some(direction) {
    slope = weighted(weights, direction)
    height = dot(slope, direction)
    if height > 0 {
      rest = rest.map(other => blend(other, height, direction, -dot(slope, other)))
    } else if height == 0 and rest.all(other => dot(slope, other) == 0) {
      left.push(direction)
    } else {
      return none
    }
  }

  left
}

fn weighted(weights: [Int], direction: [Int]) -> List<Int> fails TooLarge {
  require weights.size == direction.size
  claim if succeeds {
    result.size == weights.size
      and every i in 0..result.size { result[i] == weights[i] * direction[i] }
  }

  List.filled_by(weights.size, i => weights[i].checked_mul(direction[i]) else fail TooLarge {})
}

// Any solution is some of `direction` plus one that's at right angles to it, and their sums add up.
proof fn one_more_direction(
  weights: [Int],
  rows: [List<Int>],
  direction: [Int],
  slope: List<Int>,
  unknowns: [Int],
  width: Int,
) {
  require weights.size == width, direction.size == width, slope.size == width
  require every i in 0..width { slope[i] == weights[i] * direction[i] }
  require solves(direction, rows, width), total(slope, direction, width) > 0
  require every other: Numbers {
    if solves(other.all, rows + [slope], width) and total(weights, squared(other.all), width) <= 0 {
      every i in 0..width { other.all[i] == 0 }
    }
  }

  require solves(unknowns, rows, width), total(weights, squared(unknowns), width) <= 0
  claim every i in 0..width { unknowns[i] == 0 }

  (height, along) = (total(slope, direction, width), total(slope, unknowns, width))
  across = Numbers {
    all: range_list(0, width).map(i => height * unknowns[i] - along * direction[i]),
  }

  prove every row in rows { total(row, across.all, width) == 0 } by {
    equations.total_of_difference(row, across.all, unknowns, height, direction, along, width)
  }

  equations.total_of_difference(slope, across.all, unknowns, height, direction, along, width)
  squares_of_difference(weights, slope, across.all, unknowns, height, direction, along, width)

  // The part that's at right angles has no positive sum either, so it's zero.
  prove every i in 0..width { across.all[i] == 0 }
  equations.total_of_zeros(weights, squared(across.all), width)

  // Any of `direction` by itself would have made the sum positive.
  prove along == 0
}

proof fn squares_of_difference(
  weights: [Int],
  slope: [Int],
  difference: [Int],
  a: [Int],
  times_a: Int,
  b: [Int],
  times_b: Int,
  width: Int,
) {
  require 0 <= width <= difference.size, width <= a.size, width <= b.size
  require width <= weights.size, width <= slope.size
  require every i in 0..width { difference[i] == times_a * a[i] - times_b * b[i] }
  require every i in 0..width { slope[i] == weights[i] * b[i] }
  claim total(weights, squared(difference), width)
    == times_a * times_a * total(weights, squared(a), width)
      - 2 * times_a * times_b * total(slope, a, width)
      + times_b * times_b * total(slope, b, width)

  if width > 0 {
    squares_of_difference(weights, slope, difference, a, times_a, b, times_b, width - 1)
  }
}
