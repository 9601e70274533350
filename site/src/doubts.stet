// Finds the parts of a frame that seem to be stuck, though there's no proof of it.
//
// Such a part gives a hair, within the slack that pegs have for rounding, and a taut line can
// magnify that into what looks like a fold. So it's held still while a motion is looked for. That
// never helps a frame to stand.
import ./equations { TooLarge }
import ./hinges { Body, Piece }
import ./pegs { Peg }
import ./pose { Linkage }
import ./sway
import ./welding { Part, Welded }

pub fn held_still(take linkage: Linkage) -> Linkage {
  while find_doubtful(linkage) is some(part) {
    joints = linkage.joints + part.welds(linkage)
    linkage = Welded.of(Linkage { lines: linkage.lines, joints }).linkage()
  }

  linkage
}

// Pieces can only be stuck if they share a stress, so each such set is leaned on by itself.
fn find_doubtful(linkage: Linkage) -> Part? {
  stressed = stressed_sets(linkage) catch _ { return none }
  for pieces in stressed {
    pulling = pieces.filter(piece => not only_hangs(piece, pieces.flatten(), linkage.joints))
    alone = skeleton(pulling, linkage)
    if sway.find(alone, alone, :full) is none { return Part.of(pulling.flatten()) }
  }

  none
}

// Two stresses can be mixed into a third, which shows when a piece that they share is left out.
fn stressed_sets(linkage: Linkage) -> Set<List<Piece>> fails TooLarge {
  var sets = hinges.stresses(linkage.lines.size, linkage.joints)
  shared = sets.flatten().filter(piece => sets.count(pieces => pieces.has(piece)) > 1)
  for piece in Set.of(shared) {
    others = linkage.joints.filter(peg => not piece.has(peg.beam) and not piece.has(peg.other))
    sets.append(hinges.stresses(linkage.lines.size, others))
  }

  Set.of(sets)
}

// Whether a piece meets the other bodies in just one square, where it's free to swing.
fn only_hangs(piece: Piece, bodies: [Body], joints: [Peg]) -> Bool {
  meeting = joints
    .filter(peg => bodies.has(peg.beam) and bodies.has(peg.other))
    .filter(peg => piece.has(peg.beam) != piece.has(peg.other))
  Set.of(meeting.map(peg => peg.square)).size < 2
}

// The ground stands in for the first piece, and one beam for each of the others.
fn skeleton(pieces: [Piece], linkage: Linkage) -> Linkage {
  beams = pieces[1..].filter_map(piece => piece[0])
  var joints = List<Peg>()
  for peg in linkage.joints {
    a = place_of(peg.beam, pieces) else continue
    b = place_of(peg.other, pieces) else continue
    if a == b { continue }
    other: Body = if min(a, b) == 0 { none } else { min(a, b) - 1 }
    joints.push(Peg { square: peg.square, beam: max(a, b) - 1, other })
  }

  Linkage { lines: beams.map(beam => linkage.lines[beam]), joints }
}

fn place_of(body: Body, pieces: [Piece]) -> Int? { pieces.find_where(piece => piece.has(body)) }
