// Tells how a frame's pegs turn as it begins to move, and from that, which parts might stall.
import ./equations { TooLarge, blend, dot }
import ./parts { Body, Part, joined_by }
import ./pegs { Peg }

// A part that stalls has only one way to go. So however the whole frame begins to move, that part's
// pegs turn in the same proportions, or else not at all. And some of those that turn are in one of
// the `stressed` parts.
pub fn suspects(joints: [Peg], ways: [List<Int>], stressed: [Part]) -> Set<Part> fails TooLarge {
  stiff = joints.filter(peg => is_stiff(peg, ways))
  var found = joined_by(stiff)
  for _, in_step in joints.filter(peg => not stiff.has(peg)).group_by(peg => turns_of(peg, ways)) {
    for part in stressed {
      pulling = in_step.filter(peg => part.owns(peg))
      if pulling.is_empty() { continue }

      // The smaller part goes first, since beams that just follow along make the numbers large.
      found.append(joined_by(pulling + copy stiff) + joined_by(in_step + copy stiff))
    }
  }

  Set.of(found)
}

// Whether a peg turns in none of the ways.
pub fn is_stiff(peg: Peg, ways: [List<Int>]) -> Bool {
  ways.all(way => turn_of(peg.beam, way) == turn_of(peg.other, way))
}

// How fast a peg turns in each of the ways, in lowest terms and without regard to direction.
fn turns_of(peg: Peg, ways: [List<Int>]) -> List<Int> fails TooLarge {
  turns = ways.map(way => dot([1, -1], [turn_of(peg.beam, way), turn_of(peg.other, way)]))
  first = turns.first_where(turn => turn != 0) else return turns
  blend(turns, if first > 0 { 1 } else { -1 }, turns, 0)
}

fn turn_of(body: Body, way: [Int]) -> Int {
  if body is some(beam) { way[3 * beam + 2] } else { 0 }
}
