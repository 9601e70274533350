// Where a frame is pegged, to itself and to the stones that it stands on.
//
// Beams that share a square always have the same letter there, so pegs go by their lines alone.
import ./grid { Line, Square }

// `beam` and `other` are places in the list of lines. A peg that has no `other` goes into a stone.
pub data Peg { square: Square, beam: Int, other: Int? }

pub spec fn belongs(peg: Peg, lines: [Line], stones: [Square]) -> Bool {
  0 <= peg.beam < lines.size and lines[peg.beam].covers(peg.square) and match peg.other {
    none => stones.has(peg.square)
    some(other) => 0 <= other < peg.beam and lines[other].covers(peg.square)
  }
}

pub fn find(lines: [Line], stones: [Square]) -> List<Peg> {
  // Beams are joined where they share a square, and nowhere else.
  claim every peg in result { belongs(peg, lines, stones) }
  claim every peg: Peg {
    if belongs(peg, lines, stones) { result.has(peg) }
  }

  var pegs = List<Peg>()
  for beam in 0..lines.size { pegs.append(pegs_of(beam, lines, stones)) }

  pegs
}

// One beam's pegs into the stones, and into the beams that come before it.
fn pegs_of(beam: Int, lines: [Line], stones: [Square]) -> List<Peg> {
  require 0 <= beam < lines.size
  claim every peg in result { belongs(peg, lines, stones) }
  claim every peg: Peg {
    if peg.beam == beam and belongs(peg, lines, stones) { result.has(peg) }
  }

  var pegs = stones
    .filter(stone => lines[beam].covers(stone))
    .map(square => Peg { square, beam, other: none })
  for other in 0..beam {
    invariant every peg: Peg {
      if peg.beam == beam and (peg.other else -1) < other and belongs(peg, lines, stones) {
        pegs.has(peg)
      }
    }

    pegs.append(shared_squares(lines[beam], lines[other])
      .map(square => Peg { square, beam, other }))
  }

  pegs
}

fn shared_squares(a: Line, b: Line) -> List<Square> {
  claim every square: Square {
    result.has(square) == (a.covers(square) and b.covers(square))
  }

  a.squares().filter(square => b.covers(square))
}
