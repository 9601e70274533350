// The exact test for a rare kind of frame. It has one way to begin moving, and it isn't locked, but
// its pegs pull apart by the third or a higher power of the time.
import ./bracing { is_among, keeps_all, rate_rows, row_for }
import ./equations { Numbers, TooLarge, dot, solutions, total }
import ./locking { all_keep_up, change_rows, pull_rows }
import ./pegs { Peg }

const most_terms = 4

// A motion is a power series in time, and its first term is the rates that it begins with. In the
// place of a beam's turn, the rates add up to its sine, and the pulls to one minus its cosine.
pub data Term { rates: List<Int>, pulls: List<Int> }

// The frame has only one way to go, which keeps its pegs for some terms and then has no next term.
pub spec fn comes_to_a_stop(beam_count: Int, joints: [Peg]) -> Bool {
  any terms: List<Term> { is_dead_end(terms, beam_count, joints) }
}

spec fn is_dead_end(terms: [Term], beam_count: Int, joints: [Peg]) -> Bool {
  terms.size > 0
    and is_only_way(terms[0].rates, beam_count, joints)
    and (every count, term in terms { is_next(term, terms[..count], beam_count, joints) })
    and has_no_next(terms, beam_count, joints)
}

// No other way to begin moving is at right angles to this one.
spec fn is_only_way(way: [Int], beam_count: Int, joints: [Peg]) -> Bool {
  every rates: Numbers {
    if keeps_all(rates.all, joints, beam_count) and total(way, rates.all, 3 * beam_count) == 0 {
      every rate in rates.all { rate == 0 }
    }
  }
}

spec fn is_next(term: Term, earlier: [Term], beam_count: Int, joints: [Peg]) -> Bool {
  all_keep_up(term.rates, term.pulls, joints, beam_count)
    and every i, pull in term.pulls { 2 * pull == twice_next_pull(earlier, i) }
}

// The scale is there to rule out a term that's made of fractions too.
spec fn has_no_next(terms: [Term], beam_count: Int, joints: [Peg]) -> Bool {
  every scale: Int {
    every rates: Numbers {
      pulls = range_list(0, 3 * beam_count).map(i => scale * twice_next_pull(terms, i))
      if all_keep_up(rates.all, pulls, joints, beam_count) { scale == 0 }
    }
  }
}

// A beam keeps its length if sin² + cos² = 1, which is to say that 2 × pull = sine² + pull².
spec fn twice_next_pull(terms: [Term], i: Int) -> Int {
  if i % 3 != 2 { return 0 }
  range_list(0, terms.size).sum(j => product(terms[j], terms[terms.size - 1 - j], i))
}

spec fn product(a: Term, b: Term, i: Int) -> Int {
  (a.rates.get(i) else 0) * (b.rates.get(i) else 0)
    + (a.pulls.get(i) else 0) * (b.pulls.get(i) else 0)
}

pub fn stalls(beam_count: Size, joints: [Peg]) -> Bool {
  require every peg in joints { is_among(peg, beam_count) }
  claim if result { comes_to_a_stop(beam_count, joints) }

  terms = (follow(beam_count, joints) catch _ { return false }) else return false
  confirms(terms, beam_count, joints) catch _ { false }
}

// Proposes the terms of a motion that comes to a stop.
fn follow(beam_count: Size, joints: [Peg]) -> List<Term>? fails TooLarge {
  width = 3 * beam_count
  [way] = bracing.ways_to_begin(beam_count, joints) else return none

  // A later term could have any amount of the first way in it, which would only change the timing.
  // Leaving the slowest beam's turn out of them all keeps the numbers small.
  turning = List.filled_by(beam_count, beam => Int(beam)).filter(beam => way[3 * beam + 2] != 0)
  slowest = turning.min_by(beam => way[3 * beam + 2].abs()) else return none
  steady = List.filled(width, 0) + row_for(slowest, 0, 0, 1, width)
  rows = change_rows(beam_count, joints) + [steady]
  var terms: List<Term> = [Term { rates: way, pulls: List.filled(width, 0) }]
  while terms.size <= most_terms {
    if confirms_no_next(terms, beam_count, joints) { return terms }

    // The unknowns are a scale for these pulls, and then the rates that make up for them.
    pulls = twice_next_pulls(terms, width)
    found = solutions(rows.map(row => [dot(row[..width], pulls)] + row[width..]), width + 1)
    next = found.first_where(it => it[0] != 0) else return none

    // Time is sped up, so that every term is still in whole numbers.
    var factor = 1
    for edit term in terms {
      factor = factor.checked_mul(next[0])?.checked_mul(2) else fail TooLarge {}
      term = term.times(factor)
    }

    terms.push(Term { rates: next[1..], pulls: scaled(pulls, next[0]) }.times(factor))
  }

  none
}

fn confirms(terms: [Term], beam_count: Size, joints: [Peg]) -> Bool fails TooLarge {
  require every peg in joints { is_among(peg, beam_count) }
  claim if succeeds and result { is_dead_end(terms, beam_count, joints) }

  first = terms.first() else return false
  for count, term in terms {
    if not confirms_next(term, terms[..count], beam_count, joints) { return false }
  }

  equations.force_zero(rate_rows(beam_count, joints) + [first.rates], 3 * beam_count)
    and confirms_no_next(terms, beam_count, joints)
}

fn confirms_next(term: Term, earlier: [Term], beam_count: Size, joints: [Peg]) -> Bool
    fails TooLarge {
  require every peg in joints { is_among(peg, beam_count) }
  claim if succeeds and result { is_next(term, earlier, beam_count, joints) }

  width = 3 * beam_count
  if term.rates.size != width or scaled(term.pulls, 2) != twice_next_pulls(earlier, width) {
    return false
  }

  both = term.pulls + term.rates
  for row in change_rows(beam_count, joints) {
    if dot(row, both) != 0 { return false }
  }

  true
}

fn confirms_no_next(terms: [Term], beam_count: Size, joints: [Peg]) -> Bool fails TooLarge {
  require every peg in joints { is_among(peg, beam_count) }
  claim if succeeds and result { has_no_next(terms, beam_count, joints) }

  width = 3 * beam_count
  needed = twice_next_pulls(terms, width)
  for row in pull_rows(beam_count, joints) {
    if dot(row, needed) == 0 { continue }
    prove every scale: Int {
      every rates: Numbers {
        pulls = range_list(0, width).map(i => scale * twice_next_pull(terms, i))
        if all_keep_up(rates.all, pulls, joints, beam_count) { scale == 0 }
      }
    } by {
      multiple = Numbers { all: range_list(0, width).map(i => scale * twice_next_pull(terms, i)) }
      prove total(row, multiple.all, width) == 0
      equations.total_of_difference(row, multiple.all, needed, scale, needed, 0, width)
    }

    return true
  }

  false
}

fn twice_next_pulls(terms: [Term], width: Size) -> List<Int> fails TooLarge {
  claim if succeeds {
    result.size == width and every i, it in result { it == twice_next_pull(terms, i) }
  }

  List.filled_by(width, i => if i % 3 == 2 { products(terms, i) } else { 0 })
}

fn products(terms: [Term], i: Size) -> Int fails TooLarge {
  claim if succeeds {
    result == range_list(0, terms.size).sum(j => product(terms[j], terms[terms.size - 1 - j], i))
  }

  var sum = 0
  for j, a in terms {
    b = terms[terms.size - 1 - j]
    sum = sum.checked_add(dot([a.rates[i], a.pulls[i]], [b.rates[i], b.pulls[i]]))
      else fail TooLarge {}
  }

  sum
}

fn Term.times(self, factor: Int) -> Term fails TooLarge {
  Term { rates: scaled(@rates, factor), pulls: scaled(@pulls, factor) }
}

fn scaled(numbers: [Int], factor: Int) -> List<Int> fails TooLarge {
  numbers.map(it => it.checked_mul(factor) else fail TooLarge {})
}
