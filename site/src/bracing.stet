// The exact test of whether a frame is braced, which means that it can't even begin to move.
//
// A beam's motion at an instant has three rates: it slides across, it slides down and it turns. So
// a frame's motion is a list with three numbers for each beam, and each peg is two equations.
import ./equations { Numbers, TooLarge, combine, total }
import ./grid { Square }
import ./pegs { Peg }

// How fast a beam moves across and down, where it passes through a square.
pub spec fn velocity(rates: [Int], beam: Int, square: Square) -> (Int, Int) {
  require 0 <= beam, 3 * beam + 3 <= rates.size

  turn = rates[3 * beam + 2]
  (rates[3 * beam] - turn * square.y, rates[3 * beam + 1] + turn * square.x)
}

// The two things that a peg joins move together there. A stone doesn't move at all.
pub spec fn keeps(rates: [Int], peg: Peg, beam_count: Int) -> Bool {
  rates.size == 3 * beam_count and is_among(peg, beam_count) and match peg.other {
    some(other) => velocity(rates, peg.beam, peg.square) == velocity(rates, other, peg.square)
    none => velocity(rates, peg.beam, peg.square) == (0, 0)
  }
}

pub spec fn keeps_all(rates: [Int], joints: [Peg], beam_count: Int) -> Bool {
  rates.size == 3 * beam_count and every peg in joints { keeps(rates, peg, beam_count) }
}

pub fn is_among(peg: Peg, beam_count: Int) -> Bool {
  0 <= peg.beam < beam_count and 0 <= (peg.other else 0) < beam_count
}

// The only way for a braced frame to keep all of its pegs is to stay still.
pub spec fn cannot_begin(beam_count: Int, joints: [Peg]) -> Bool {
  every rates: Numbers {
    if keeps_all(rates.all, joints, beam_count) {
      every rate in rates.all { rate == 0 }
    }
  }
}

pub fn is_braced(beam_count: Size, joints: [Peg]) -> Bool {
  require every peg in joints { is_among(peg, beam_count) }
  claim if result { cannot_begin(beam_count, joints) }

  equations.force_zero(rate_rows(beam_count, joints), 3 * beam_count)
}

// The ways in which a frame can begin to move. Any rates that keep its pegs are a mix of these.
pub fn ways_to_begin(beam_count: Size, joints: [Peg]) -> List<List<Int>> fails TooLarge {
  equations.solutions(rate_rows(beam_count, joints), 3 * beam_count)
}

// What the pegs say about the rates.
pub fn rate_rows(beam_count: Size, joints: [Peg]) -> List<List<Int>> {
  require every peg in joints { is_among(peg, beam_count) }
  claim every row in result { row.size == 3 * beam_count }
  claim every rates: Numbers {
    if keeps_all(rates.all, joints, beam_count) {
      equations.solves(rates.all, result, 3 * beam_count)
    }
  }

  joints.flat_map(peg => equations_of(peg, beam_count))
}

pub fn equations_of(peg: Peg, beam_count: Size) -> List<List<Int>> {
  require is_among(peg, beam_count)
  claim every row in result { row.size == 3 * beam_count }
  claim every rates: Numbers {
    if keeps(rates.all, peg, beam_count) { equations.solves(rates.all, result, 3 * beam_count) }
  }

  width = 3 * beam_count
  across = row_for(peg.beam, 1, 0, -peg.square.y, width)
  down = row_for(peg.beam, 0, 1, peg.square.x, width)
  other = peg.other else return [across, down]
  [
    combine(across, 1, row_for(other, 1, 0, -peg.square.y, width), -1, width),
    combine(down, 1, row_for(other, 0, 1, peg.square.x, width), -1, width),
  ]
}

// A row that weighs one beam's three rates, and ignores every other beam.
pub fn row_for(beam: Int, across: Int, down: Int, turn: Int, width: Size) -> List<Int> {
  require 0 <= beam, 3 * beam + 3 <= width
  claim result.size == width
  claim every rates: Numbers {
    if rates.all.size == width {
      total(result, rates.all, width)
        == across * rates.all[3 * beam]
          + down * rates.all[3 * beam + 1]
          + turn * rates.all[3 * beam + 2]
    }
  }

  var row = List.filled(width, 0)
  row[3 * beam] = across
  row[3 * beam + 1] = down
  row[3 * beam + 2] = turn
  row
}
