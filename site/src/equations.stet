// Linear equations in whole numbers, solved exactly. An equation is a row of coefficients, and says
// that the unknowns add up to zero when each is multiplied by its coefficient.

// Two products of numbers this large can be added without overflow.
const largest_coefficient = 2_000_000_000

// What the first `width` terms of an equation add up to.
pub spec fn total(row: [Int], unknowns: [Int], width: Int) -> Int {
  if width <= 0 or width > row.size or width > unknowns.size { return 0 }
  total(row, unknowns, width - 1) + row[width - 1] * unknowns[width - 1]
}

pub spec fn solves(unknowns: [Int], rows: [List<Int>], width: Int) -> Bool {
  unknowns.size >= width and every row in rows { total(row, unknowns, width) == 0 }
}

// Whether the only solution is for every unknown to be zero. This is Gaussian elimination, from the
// last unknown to the first. If the numbers grow too large, it may answer false when it isn't sure.
pub fn force_zero(rows: [List<Int>], width: Size) -> Bool {
  require every row in rows { row.size == width }
  claim every unknowns: List<Int> {
    if result and solves(unknowns, rows, width) {
      every i in 0..width { unknowns[i] == 0 }
    }
  }

  if width == 0 { return true }
  last = width - 1
  pivot = rows.filter(row => row[last] != 0).min_by(row => row[last].abs()) else return false
  rest = rows.filter_map(row => eliminate(row, pivot, last))
  prove every unknowns: List<Int> {
    if solves(unknowns, rows, width) { solves(unknowns, rest, last) }
  }

  prove every unknowns: List<Int> {
    if unknowns.size >= last and every i in 0..last { unknowns[i] == 0 } {
      total(pivot, unknowns, last) == 0
    }
  } by {
    total_of_zeros(pivot, unknowns, last)
  }

  force_zero(rest, last)
}

// An equation that follows from these two, and leaves out the last unknown.
fn eliminate(row: [Int], pivot: [Int], last: Size) -> List<Int>? {
  require row.size == last + 1, pivot.size == last + 1
  claim if result is some(rest) {
    rest.size == last and every unknowns: List<Int> {
      if unknowns.size > last
          and total(row, unknowns, last + 1) == 0
          and total(pivot, unknowns, last + 1) == 0 {
        total(rest, unknowns, last) == 0
      }
    }
  }

  if is_too_large(row) or is_too_large(pivot) { return none }
  in_lowest_terms(combine(row, pivot[last], pivot, -row[last], last))
}

fn is_too_large(row: [Int]) -> Bool { row.any(it => it.abs() > largest_coefficient) }

// The first `width` coefficients of `a` times `times_a` plus `b` times `times_b`.
pub fn combine(a: [Int], times_a: Int, b: [Int], times_b: Int, width: Size) -> List<Int> {
  require a.size >= width, b.size >= width
  claim result.size == width
  claim every unknowns: List<Int> {
    total(result, unknowns, width)
      == times_a * total(a, unknowns, width) + times_b * total(b, unknowns, width)
  } by {
    total_is_linear(result, a, times_a, b, times_b, unknowns, width)
  }

  List.filled_by(width, i => times_a * a[i] + times_b * b[i])
}

fn in_lowest_terms(row: [Int]) -> List<Int> {
  claim result.size == row.size
  claim every unknowns: List<Int> {
    if total(row, unknowns, row.size) == 0 { total(result, unknowns, row.size) == 0 }
  }

  var divisor = 0
  for coefficient in row { divisor = divisor.gcd(coefficient) }
  if divisor <= 1 or row.any(it => it % divisor != 0) { return row }

  lowest = row.map(it => it / divisor)
  prove every unknowns: List<Int> {
    total(row, unknowns, row.size) == divisor * total(lowest, unknowns, row.size)
  } by {
    total_is_linear(row, lowest, divisor, lowest, 0, unknowns, row.size)
  }

  lowest
}

proof fn total_is_linear(
  sum: [Int],
  a: [Int],
  times_a: Int,
  b: [Int],
  times_b: Int,
  unknowns: [Int],
  width: Int,
) {
  require 0 <= width <= sum.size, width <= a.size, width <= b.size
  require every i in 0..width { sum[i] == times_a * a[i] + times_b * b[i] }
  claim total(sum, unknowns, width)
    == times_a * total(a, unknowns, width) + times_b * total(b, unknowns, width)

  if width > 0 {
    total_is_linear(sum, a, times_a, b, times_b, unknowns, width - 1)
  }
}

proof fn total_of_zeros(row: [Int], unknowns: [Int], width: Int) {
  require 0 <= width <= unknowns.size, every i in 0..width { unknowns[i] == 0 }
  claim total(row, unknowns, width) == 0

  if width > 0 { total_of_zeros(row, unknowns, width - 1) }
}
