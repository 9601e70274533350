// Linear equations in whole numbers, solved exactly. An equation is a row of coefficients, and says
// that the unknowns add up to zero when each is multiplied by its coefficient.

// Two products of numbers this large can be added without overflow.
const largest_coefficient = 2_000_000_000

pub data TooLarge {}

// Whole numbers of any size, where a plain list's would stop at 64 bits.
pub spec data Numbers { all: List<Int> }

// What the first `width` terms of an equation add up to.
pub spec fn total(row: [Int], unknowns: [Int], width: Int) -> Int {
  if width <= 0 or width > row.size or width > unknowns.size { return 0 }
  total(row, unknowns, width - 1) + row[width - 1] * unknowns[width - 1]
}

pub spec fn solves(unknowns: [Int], rows: [List<Int>], width: Int) -> Bool {
  unknowns.size >= width and every row in rows { total(row, unknowns, width) == 0 }
}

// Every solution of the rows solves this one too.
pub spec fn follows(row: [Int], rows: [List<Int>], width: Int) -> Bool {
  row.size == width and every unknowns: Numbers {
    if solves(unknowns.all, rows, width) { total(row, unknowns.all, width) == 0 }
  }
}

// Whether the only solution is for every unknown to be zero. This is Gaussian elimination, from the
// last unknown to the first. If the numbers grow too large, it may answer false when it isn't sure.
pub fn force_zero(rows: [List<Int>], width: Size) -> Bool {
  require every row in rows { row.size == width }
  claim every unknowns: Numbers {
    if result and solves(unknowns.all, rows, width) {
      every i in 0..width { unknowns.all[i] == 0 }
    }
  }

  if width == 0 { return true }
  last = width - 1
  pivot = pivot_for(rows, last) else return false
  force_zero(without_last(rows, pivot, last), last)
}

// Equations that follow from these, and have only the first `kept` of their unknowns.
pub fn consequences(rows: [List<Int>], width: Size, kept: Size) -> List<List<Int>> {
  require kept <= width, every row in rows { row.size == width }
  claim every row in result { row.size == kept }
  claim every unknowns: Numbers {
    if solves(unknowns.all, rows, width) { solves(unknowns.all, result, kept) }
  }

  if width == kept { return rows.filter(row => row.any(it => it != 0)) }
  last = width - 1

  // If no equation has the last unknown, then any of them will do as the pivot.
  pivot = pivot_for(rows, last) else (rows.first() else return [])
  consequences(without_last(rows, pivot, last), last, kept)
}

// The fewest solutions from which all the others can be made, by scaling and adding them.
pub fn solutions(rows: [List<Int>], width: Size) -> List<List<Int>> fails TooLarge {
  require every row in rows { row.size == width }

  if width == 0 { return [] }
  last = width - 1
  pivot = pivot_for(rows, last) else {
    others = solutions(rows.map(row => row[..last].list()), last)
    return others.map(other => other + [0]) + [List.filled(last, 0) + [1]]
  }

  rest = rows.map(row => eliminate(row, pivot, last) else fail TooLarge {})
  only_last = List.filled(last, 0) + [1]
  solutions(rest, last)
    .map(other => blend(other + [0], pivot[last], only_last, -dot(pivot[..last], other)))
}

// The simplest of the equations that have this unknown.
fn pivot_for(rows: [List<Int>], unknown: Size) -> List<Int>? {
  require every row in rows { unknown < row.size }
  claim if result is some(pivot) { rows.has(pivot) and pivot[unknown] != 0 }

  rows.filter(row => row[unknown] != 0).min_by(row => row[unknown].abs())
}

fn without_last(rows: [List<Int>], pivot: [Int], last: Size) -> List<List<Int>> {
  require pivot.size == last + 1, every row in rows { row.size == last + 1 }
  claim every row in result { row.size == last }
  claim every unknowns: Numbers {
    if solves(unknowns.all, rows, last + 1) and total(pivot, unknowns.all, last + 1) == 0 {
      solves(unknowns.all, result, last)
    }
  }

  rows.filter_map(row => eliminate(row, pivot, last))
}

// An equation that follows from these two, and leaves out the last unknown.
fn eliminate(row: [Int], pivot: [Int], last: Size) -> List<Int>? {
  require row.size == last + 1, pivot.size == last + 1
  claim if result is some(rest) {
    rest.size == last and every unknowns: Numbers {
      if unknowns.all.size > last
          and total(row, unknowns.all, last + 1) == 0
          and total(pivot, unknowns.all, last + 1) == 0 {
        total(rest, unknowns.all, last) == 0
      }
    }
  }

  if row[last] == 0 { return row[..last] }
  if is_too_large(row) or is_too_large(pivot) { return none }
  in_lowest_terms(combine(row, pivot[last], pivot, -row[last], last))
}

fn is_too_large(row: [Int]) -> Bool { row.any(it => it.abs() > largest_coefficient) }

// The first `width` coefficients of `a` times `times_a` plus `b` times `times_b`.
pub fn combine(a: [Int], times_a: Int, b: [Int], times_b: Int, width: Size) -> List<Int> {
  require a.size >= width, b.size >= width
  claim result.size == width
  claim every unknowns: Numbers {
    total(result, unknowns.all, width)
      == times_a * total(a, unknowns.all, width) + times_b * total(b, unknowns.all, width)
  } by {
    total_is_linear(result, a, times_a, b, times_b, unknowns.all, width)
  }

  List.filled_by(width, i => times_a * a[i] + times_b * b[i])
}

// Like `combine`, for when only the direction of the answer matters.
pub fn blend(a: [Int], times_a: Int, b: [Int], times_b: Int) -> List<Int> fails TooLarge {
  require a.size == b.size
  claim if succeeds {
    result.size == a.size and every unknowns: Numbers {
      if total(a, unknowns.all, a.size) == 0 and total(b, unknowns.all, a.size) == 0 {
        total(result, unknowns.all, a.size) == 0
      }
    }
  }

  if is_too_large(a) or is_too_large(b) or is_too_large([times_a, times_b]) { fail TooLarge {} }
  in_lowest_terms(combine(a, times_a, b, times_b, a.size))
}

pub fn dot(row: [Int], unknowns: [Int]) -> Int fails TooLarge {
  require row.size == unknowns.size
  claim if succeeds { result == total(row, unknowns, row.size) }

  var sum = 0
  for i in 0..row.size {
    term = row[i].checked_mul(unknowns[i]) else fail TooLarge {}
    sum = sum.checked_add(term) else fail TooLarge {}
  }

  sum
}

fn in_lowest_terms(row: [Int]) -> List<Int> {
  claim result.size == row.size
  claim every unknowns: Numbers {
    if total(row, unknowns.all, row.size) == 0 { total(result, unknowns.all, row.size) == 0 }
  }

  var divisor = 0
  for coefficient in row { divisor = divisor.gcd(coefficient) }
  if divisor <= 1 or row.any(it => it % divisor != 0) { return row }

  lowest = row.map(it => it / divisor)
  prove every unknowns: Numbers {
    total(row, unknowns.all, row.size) == divisor * total(lowest, unknowns.all, row.size)
  } by {
    total_is_linear(row, lowest, divisor, lowest, 0, unknowns.all, row.size)
  }

  lowest
}

proof fn total_is_linear(
  sum: [Int],
  a: [Int],
  times_a: Int,
  b: [Int],
  times_b: Int,
  unknowns: [Int],
  width: Int,
) {
  require 0 <= width <= sum.size, width <= a.size, width <= b.size
  require every i in 0..width { sum[i] == times_a * a[i] + times_b * b[i] }
  claim total(sum, unknowns, width)
    == times_a * total(a, unknowns, width) + times_b * total(b, unknowns, width)

  if width > 0 {
    total_is_linear(sum, a, times_a, b, times_b, unknowns, width - 1)
  }
}

pub proof fn total_of_zeros(row: [Int], unknowns: [Int], width: Int) {
  require 0 <= width <= unknowns.size, every i in 0..width { unknowns[i] == 0 }
  claim total(row, unknowns, width) == 0

  if width > 0 { total_of_zeros(row, unknowns, width - 1) }
}

pub proof fn total_of_difference(
  row: [Int],
  difference: [Int],
  a: [Int],
  times_a: Int,
  b: [Int],
  times_b: Int,
  width: Int,
) {
  require 0 <= width <= difference.size, width <= a.size, width <= b.size
  require every i in 0..width { difference[i] == times_a * a[i] - times_b * b[i] }
  claim total(row, difference, width)
    == times_a * total(row, a, width) - times_b * total(row, b, width)

  if width > 0 {
    total_of_difference(row, difference, a, times_a, b, times_b, width - 1)
  }
}
