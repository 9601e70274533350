// Finds what seems to be stuck in a frame, though there's no proof of it, and holds that still
// while a motion is looked for. It may be a part that doesn't give when it's leaned on, or some
// hinges that stay pulled tight while the rest of their part gives.
//
// Either gives a hair, within the slack that pegs have for rounding, and a taut line can magnify
// that into what looks like a fold. Or the search loses its way in that hair, and misses a real
// fold. Holding them still never helps a frame to stand.
import ./bracing { ways_to_begin }
import ./equations { TooLarge }
import ./hinges { is_stiff }
import ./locking
import ./parts { Body, Part, number_of }
import ./pegs { Peg }
import ./pose { Linkage }
import ./stresses { Stress, Stresses }
import ./sway
import ./welding { Welded }

// Where a beam can turn on another body.
data Hinge { beam: Int, on: Body }

type Doubt = stuck(Part) | tight(List<Hinge>)

pub fn held_still(take linkage: Linkage) -> Linkage {
  while find_doubt(linkage) is some(doubt) {
    linkage = Welded.of(holding(linkage, doubt)).linkage()
  }

  linkage
}

fn holding(take linkage: Linkage, doubt: Doubt) -> Linkage {
  linkage.joints.append(match doubt {
    :stuck(part) => part.welds(linkage)
    :tight(tight) => tight.flat_map(hinge => parts.weld(hinge.beam, hinge.on, linkage))
  })

  linkage
}

// Pieces can only be stuck if they share a stress, so each stress is leaned on by itself.
fn find_doubt(linkage: Linkage) -> Doubt? {
  carried = Stresses.of(linkage.lines.size, linkage.joints).all() catch _ { return none }
  for stress in carried {
    tight = tight_hinges(stress, linkage) catch _ { [] }
    if not tight.is_empty() and gives(stress, holding(copy linkage, :tight(tight))) {
      return :tight(tight)
    }

    if not gives(stress, linkage) { return :stuck(stress.part()) }
  }

  none
}

fn gives(stress: Stress, linkage: Linkage) -> Bool {
  alone = skeleton(stress, linkage)
  sway.find(alone, alone, :full) is not none
}

// The hinges that can begin to turn, but not in any way that could go on. They may stay pulled
// tight all the while that the other hinges turn.
fn tight_hinges(stress: Stress, linkage: Linkage) -> List<Hinge> fails TooLarge {
  alone = skeleton(stress, linkage)
  ways = ways_to_begin(alone.lines.size, alone.joints)
  open_ways = locking.open_ways(alone.lines.size, alone.joints)
  alone.joints
    .filter(peg => is_stiff(peg, open_ways) and not is_stiff(peg, ways))
    .map(peg => Hinge {
      beam: stood_for(peg.beam, stress) else panic("only the first piece can have the ground"),
      on: stood_for(peg.other, stress),
    })
}

// A frame in which one body stands in for each of a stress's pieces, in order. So the ground stands
// in for the first.
fn skeleton(stress: Stress, linkage: Linkage) -> Linkage {
  beams = stress.pieces[1..].filter_map(piece => piece.base)
  var joints = List<Peg>()
  for peg in linkage.joints {
    a = place_of(peg.beam, stress) else continue
    b = place_of(peg.other, stress) else continue
    if a == b { continue }
    other: Body = if min(a, b) == 0 { none } else { min(a, b) - 1 }
    joints.push(Peg { square: peg.square, beam: max(a, b) - 1, other })
  }

  Linkage { lines: beams.map(beam => linkage.lines[beam]), joints }
}

// The base of the piece that one of a skeleton's bodies stands in for.
fn stood_for(stand_in: Body, stress: Stress) -> Body { stress.pieces[number_of(stand_in)].base }

fn place_of(body: Body, stress: Stress) -> Int? {
  stress.pieces.find_where(piece => piece.has(body))
}
