// Where a frame is pegged, to itself and to the stones that it stands on.
import ./frame { Beam }
import ./grid { Square }

// `beam` and `other` are places in the list of beams. A peg that has no `other` goes into a stone.
pub data Peg { square: Square, beam: Int, other: Int? }

pub spec fn belongs(peg: Peg, beams: [Beam], stones: [Square]) -> Bool {
  0 <= peg.beam < beams.size and beams[peg.beam].line.covers(peg.square) and match peg.other {
    none => stones.has(peg.square)
    some(other) => 0 <= other < peg.beam
      and beams[other].letter_at(peg.square) == beams[peg.beam].letter_at(peg.square)
  }
}

pub fn find(beams: [Beam], stones: [Square]) -> List<Peg> {
  // Beams are joined where they have the same letter in the same square, and nowhere else.
  claim every peg in result { belongs(peg, beams, stones) }
  claim every peg: Peg {
    if belongs(peg, beams, stones) { result.has(peg) }
  }

  var pegs = List<Peg>()
  for beam in 0..beams.size { pegs.append(pegs_of(beam, beams, stones)) }

  pegs
}

// One beam's pegs into the stones, and into the beams that were laid before it.
fn pegs_of(beam: Int, beams: [Beam], stones: [Square]) -> List<Peg> {
  require 0 <= beam < beams.size
  claim every peg in result { belongs(peg, beams, stones) }
  claim every peg: Peg {
    if peg.beam == beam and belongs(peg, beams, stones) { result.has(peg) }
  }

  var pegs = stones
    .filter(stone => beams[beam].line.covers(stone))
    .map(square => Peg { square, beam, other: none })
  for other in 0..beam {
    invariant every peg: Peg {
      if peg.beam == beam and (peg.other else -1) < other and belongs(peg, beams, stones) {
        pegs.has(peg)
      }
    }

    pegs.append(shared_squares(beams[beam], beams[other])
      .map(square => Peg { square, beam, other }))
  }

  pegs
}

fn shared_squares(a: Beam, b: Beam) -> List<Square> {
  claim every square: Square {
    result.has(square) == (a.line.covers(square) and a.letter_at(square) == b.letter_at(square))
  }

  a.line.squares().filter(square => a.letter_at(square) == b.letter_at(square))
}
