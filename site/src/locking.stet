// The exact test of whether a frame is locked: however it begins to move, it can't go on.
//
// A turning beam's squares go round in circles, so they're pulled inward by the square of its rate
// of turn. The pegs only stay together if the beams' rates can change to make up for those pulls.
import ./bracing { is_among, keeps_all, rate_rows, row_for, velocity }
import ./equations { Numbers, TooLarge, combine, solves, total }
import ./grid { Square }
import ./pegs { Peg }
import ./quadratics { squared }

// `changes` and `pulls` are laid out as the rates are, and a beam's pull is in the place of its
// turn.
spec fn acceleration(changes: [Int], pulls: [Int], beam: Int, square: Square) -> (Int, Int) {
  require 0 <= beam, 3 * beam + 3 <= changes.size, pulls.size == changes.size

  (across, down) = velocity(changes, beam, square)
  (across - pulls[3 * beam + 2] * square.x, down - pulls[3 * beam + 2] * square.y)
}

// The two things that a peg joins speed up together there.
spec fn keeps_up(changes: [Int], pulls: [Int], peg: Peg, beam_count: Int) -> Bool {
  changes.size == 3 * beam_count
    and pulls.size == changes.size
    and is_among(peg, beam_count)
    and acceleration(changes, pulls, peg.beam, peg.square) == match peg.other {
      some(other) => acceleration(changes, pulls, other, peg.square)
      none => (0, 0)
    }
}

pub spec fn all_keep_up(changes: [Int], pulls: [Int], joints: [Peg], beam_count: Int) -> Bool {
  changes.size == 3 * beam_count
    and pulls.size == changes.size
    and every peg in joints { keeps_up(changes, pulls, peg, beam_count) }
}

// No accelerations can keep the pegs together, unless all the velocities are zero.
pub spec fn cannot_go_on(beam_count: Int, joints: [Peg]) -> Bool {
  every rates: Numbers {
    every changes: Numbers {
      if keeps_all(rates.all, joints, beam_count)
          and all_keep_up(changes.all, squared(rates.all), joints, beam_count) {
        every rate in rates.all { rate == 0 }
      }
    }
  }
}

// Having no solution in whole numbers isn't enough, since x² = 2y² has none either. But if the pegs
// make a sum of pulls zero, and all whole velocities make it positive, then so do all real ones.
pub spec fn pulls_tight(beam_count: Int, joints: [Peg]) -> Bool {
  any weights: List<Int> { is_tightening(weights, beam_count, joints) }
}

spec fn is_tightening(weights: [Int], beam_count: Int, joints: [Peg]) -> Bool {
  width = 3 * beam_count
  must_be_zero = every pulls: Numbers {
    every changes: Numbers {
      if all_keep_up(changes.all, pulls.all, joints, beam_count) {
        total(weights, pulls.all, width) == 0
      }
    }
  }

  must_be_zero and every rates: Numbers {
    if keeps_all(rates.all, joints, beam_count) and total(weights, squared(rates.all), width) <= 0 {
      every rate in rates.all { rate == 0 }
    }
  }
}

pub fn is_locked(beam_count: Size, joints: [Peg]) -> Bool fails TooLarge {
  require every peg in joints { is_among(peg, beam_count) }
  claim if succeeds and result { cannot_go_on(beam_count, joints) }
  claim if succeeds and result { pulls_tight(beam_count, joints) }

  quadratics.force_zero(
    rate_rows(beam_count, joints),
    pull_rows(beam_count, joints),
    3 * beam_count,
  )
}

// Any way of beginning to move that could go on is a mix of these rates.
pub fn open_ways(beam_count: Size, joints: [Peg]) -> List<List<Int>> fails TooLarge {
  ways = bracing.ways_to_begin(beam_count, joints)
  quadratics.survivors(ways, pull_rows(beam_count, joints), 3 * beam_count)
}

// What the pegs say about the pulls, however the rates change.
pub fn pull_rows(beam_count: Size, joints: [Peg]) -> List<List<Int>> {
  require every peg in joints { is_among(peg, beam_count) }
  claim every row in result { row.size == 3 * beam_count }
  claim every pulls: Numbers {
    every changes: Numbers {
      if all_keep_up(changes.all, pulls.all, joints, beam_count) {
        solves(pulls.all, result, 3 * beam_count)
      }
    }
  }

  width = 3 * beam_count
  rows = change_rows(beam_count, joints)
  about_pulls = equations.consequences(rows, 2 * width, width)
  prove every pulls: Numbers {
    every changes: Numbers {
      if all_keep_up(changes.all, pulls.all, joints, beam_count) {
        solves(pulls.all, about_pulls, width)
      }
    }
  } by {
    both = Numbers { all: pulls.all + changes.all }
    prove solves(both.all, about_pulls, width)
  }

  about_pulls
}

// The unknowns are all the pulls, and then all the changes.
pub fn change_rows(beam_count: Size, joints: [Peg]) -> List<List<Int>> {
  require every peg in joints { is_among(peg, beam_count) }
  claim every row in result { row.size == 6 * beam_count }
  claim every pulls: Numbers {
    every changes: Numbers {
      if pulls.all.size == 3 * beam_count and changes.all.size == 3 * beam_count {
        all_keep_up(changes.all, pulls.all, joints, beam_count)
          == solves(pulls.all + changes.all, result, 6 * beam_count)
      }
    }
  }

  joints.flat_map(peg => equations_of(peg, beam_count))
}

fn equations_of(peg: Peg, beam_count: Size) -> List<List<Int>> {
  require is_among(peg, beam_count)
  claim every row in result { row.size == 6 * beam_count }
  claim every pulls: Numbers {
    every changes: Numbers {
      if pulls.all.size == 3 * beam_count and changes.all.size == 3 * beam_count {
        keeps_up(changes.all, pulls.all, peg, beam_count)
          == solves(pulls.all + changes.all, result, 6 * beam_count)
      }
    }
  }

  (across, down) = rows_at(peg.beam, peg.square, beam_count)
  other = peg.other else return [across, down]
  (other_across, other_down) = rows_at(other, peg.square, beam_count)
  width = 6 * beam_count
  [combine(across, 1, other_across, -1, width), combine(down, 1, other_down, -1, width)]
}

fn rows_at(beam: Int, square: Square, beam_count: Size) -> (List<Int>, List<Int>) {
  require 0 <= beam < beam_count
  claim result.0.size == 6 * beam_count and result.1.size == 6 * beam_count
  claim every pulls: Numbers {
    every changes: Numbers {
      if pulls.all.size == 3 * beam_count and changes.all.size == 3 * beam_count {
        both = pulls.all + changes.all
        (total(result.0, both, 6 * beam_count), total(result.1, both, 6 * beam_count))
          == acceleration(changes.all, pulls.all, beam, square)
      }
    }
  }

  width = 3 * beam_count
  (
    joined(row_for(beam, 0, 0, -square.x, width), row_for(beam, 1, 0, -square.y, width)),
    joined(row_for(beam, 0, 0, -square.y, width), row_for(beam, 0, 1, square.x, width)),
  )
}

fn joined(a: [Int], b: [Int]) -> List<Int> {
  claim result.size == a.size + b.size
  claim every first: Numbers {
    every second: Numbers {
      if first.all.size == a.size and second.all.size == b.size {
        total(result, first.all + second.all, result.size)
          == total(a, first.all, a.size) + total(b, second.all, b.size)
      }
    }
  } by {
    total_of_joined(a, b, first.all, second.all, b.size)
  }

  a + b
}

proof fn total_of_joined(a: [Int], b: [Int], first: [Int], second: [Int], count: Int) {
  require first.size == a.size, 0 <= count <= b.size, count <= second.size
  claim total(a + b, first + second, a.size + count)
    == total(a, first, a.size) + total(b, second, count)

  if count > 0 { total_of_joined(a, b, first, second, count - 1) }
}
