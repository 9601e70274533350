// Finds the parts of a frame that seem to be stuck, though there's no proof of it.
//
// Such a part gives a hair, within the slack that pegs have for rounding, and a taut line can
// magnify that into what looks like a fold. Or the search loses its way in that hair, and misses a
// real fold. So such a part is held still while a motion is looked for. That never helps a frame to
// stand.
import ./bracing { ways_to_begin }
import ./equations { TooLarge }
import ./hinges { is_stiff }
import ./locking
import ./parts { Body, Part, number_of }
import ./pegs { Peg }
import ./pose { Linkage }
import ./stresses { Stresses }
import ./sway
import ./welding { Welded }

pub fn held_still(take linkage: Linkage) -> Linkage {
  while find_doubtful(linkage) is some(held) {
    linkage = Welded.of(with_welds(linkage, held)).linkage()
  }

  linkage
}

fn with_welds(take linkage: Linkage, held: [Part]) -> Linkage {
  linkage.joints.append(held.flat_map(part => part.welds(linkage)))
  linkage
}

// Pieces can only be stuck if they share a stress, so each such set is leaned on by itself.
fn find_doubtful(linkage: Linkage) -> List<Part>? {
  stressed = Stresses.of(linkage.lines.size, linkage.joints).all() catch _ { return none }
  for stress in stressed {
    pieces = stress.pieces
    tight = tight_hinges(pieces, linkage) catch _ { [] }
    if not tight.is_empty() and gives(pieces, with_welds(copy linkage, tight)) { return tight }
    if not gives(pieces, linkage) { return [stress.part()] }
  }

  none
}

fn gives(pieces: [Part], linkage: Linkage) -> Bool {
  alone = skeleton(pieces, linkage)
  sway.find(alone, alone, :full) is not none
}

// The hinges that can begin to turn, but not in any way that could go on. They may stay pulled
// tight all the while that the other hinges turn. Each is given as one of its sides, seen from the
// other.
fn tight_hinges(pieces: [Part], linkage: Linkage) -> List<Part> fails TooLarge {
  alone = skeleton(pieces, linkage)
  ways = ways_to_begin(alone.lines.size, alone.joints)
  open_ways = locking.open_ways(alone.lines.size, alone.joints)
  alone.joints
    .filter(peg => is_stiff(peg, open_ways) and not is_stiff(peg, ways))
    .map(peg => Part.of([first_body(peg.other, pieces), first_body(peg.beam, pieces)]))
}

// The ground stands in for the first piece, and one beam for each of the others.
fn skeleton(pieces: [Part], linkage: Linkage) -> Linkage {
  beams = pieces[1..].filter_map(piece => piece.base)
  var joints = List<Peg>()
  for peg in linkage.joints {
    a = place_of(peg.beam, pieces) else continue
    b = place_of(peg.other, pieces) else continue
    if a == b { continue }
    other: Body = if min(a, b) == 0 { none } else { min(a, b) - 1 }
    joints.push(Peg { square: peg.square, beam: max(a, b) - 1, other })
  }

  Linkage { lines: beams.map(beam => linkage.lines[beam]), joints }
}

// The first body of the piece that a skeleton's beam, or its ground, stands in for.
fn first_body(stand_in: Body, pieces: [Part]) -> Body { pieces[number_of(stand_in)].base }

fn place_of(body: Body, pieces: [Part]) -> Int? { pieces.find_where(piece => piece.has(body)) }
