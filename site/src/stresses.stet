// Finds the stresses that a frame can carry, which is to say the ways in which its pegs can pull
// against each other with no load on it. A part can only be stuck if a stress passes through it.
//
// The frame is taken as braced pieces, with hinges between them. A stress within one piece is left
// out, since it stops nothing from moving.
import ./bracing { rate_rows, ways_to_begin }
import ./equations { TooLarge, solutions }
import ./hinges { is_stiff }
import ./parts { Body, Part, bodies_in, in_order, joined_by }
import ./pegs { Peg }

// The braced pieces that a stress passes through. If one of them has the ground, it comes first.
pub data Stress { pieces: List<Part> }

pub fn Stress.part(self) -> Part { Part.of(@bodies()) }
fn Stress.bodies(self) -> List<Body> { @pieces.flat_map(piece => piece.bodies()) }

// Every stress of a frame is a mix of its `basic` ones.
pub type Stresses {
  beam_count: Size,
  joints: List<Peg>,
  pieces: List<Part>,
  pub readonly basic: List<Stress>,
}

pub fn Stresses.of(beam_count: Size, joints: [Peg]) -> Stresses fails TooLarge {
  pieces = braced_pieces(beam_count, joints)
  Stresses { beam_count, joints, pieces, basic: stresses_between(pieces, beam_count, joints) }
}

// All that are worth trying, each once. The wider ones come last, as they have the most beams.
pub fn Stresses.all(self) -> List<Stress> fails TooLarge {
  Set.of(copy @basic + @mixed() + @wider()).keys()
}

// Two stresses can be mixed into a third, which shows when a piece that they share is left out.
fn Stresses.mixed(self) -> List<Stress> fails TooLarge {
  shared = @basic
    .flat_map(stress => stress.pieces)
    .filter(piece => @basic.count(stress => stress.pieces.has(piece)) > 1)
  Set.of(shared).keys().flat_map(piece => {
    others = @joints.filter(peg => not piece.has(peg.beam) and not piece.has(peg.other))
    Stresses.of(@beam_count, others).basic
  })
}

// The pieces of a stress may be able to move alone, and be stopped by others that carry none of it.
// Those others do carry a stress once the first are made solid, and beams that just follow along
// never do. So this widens each stress by them, again and again, and returns every wider one.
//
// If the numbers grow too large it finds none, so that a search can go on with the rest.
pub fn Stresses.wider(self) -> List<Stress> {
  var found = List<Stress>()
  for basic in @basic {
    var stress = copy basic
    while (@widened(stress) catch _ { return [] }) is some(wider) and not found.has(wider) {
      found.push(wider)
      stress = wider
    }
  }

  found
}

// None if nothing else bears on its pieces.
fn Stresses.widened(self, stress: Stress) -> Stress? fails TooLarge {
  solid = Part.of(in_order(stress.bodies()))
  others = @pieces.filter(piece => not stress.pieces.has(piece))
  bearing =
    stresses_between([solid] + others, @beam_count, @joints).filter(it => it.pieces.has(solid))
  if bearing.is_empty() { return none }
  bodies = in_order(bearing.flat_map(it => it.bodies()))
  Stress { pieces: Set.of(bodies.map(body => piece_of(body, @pieces))).keys() }
}

// With no stress, the hinges' equations are independent, so a frame that can begin to move can go
// on. It answers false if it isn't sure.
pub fn is_free(beam_count: Size, joints: [Peg]) -> Bool {
  ways = ways_to_begin(beam_count, joints) catch _ { return false }
  not ways.is_empty() and (Stresses.of(beam_count, joints).basic.is_empty() catch _ { false })
}

fn stresses_between(pieces: [Part], beam_count: Size, joints: [Peg]) -> List<Stress>
    fails TooLarge {
  between = hinges_between(pieces, joints)
  rows = rate_rows(beam_count, between)
  columns = List.filled_by(3 * beam_count, i => rows.map(row => row[i]))

  // A stress has a force across and a force down for each hinge, which cancel out on every piece.
  solutions(columns, rows.size).map(forces => {
    var loaded = List<Peg>()
    for i, hinge in between {
      if forces[2 * i] != 0 or forces[2 * i + 1] != 0 { loaded.push(hinge) }
    }

    bodies = bodies_in(loaded).filter(body => not only_hangs(body, loaded))
    Stress { pieces: bodies.map(body => piece_of(body, pieces)) }
  })
}

// A body that's loaded in just one square only passes the load on, between the others that meet
// there.
fn only_hangs(body: Body, loaded: [Peg]) -> Bool {
  Set.of(loaded.filter(it => it.beam == body or it.other == body).map(it => it.square)).size < 2
}

// A peg that doesn't turn may only be at the end of its swing, and then it turns once the other
// hinges are left out.
fn braced_pieces(beam_count: Size, joints: [Peg]) -> List<Part> fails TooLarge {
  ways = ways_to_begin(beam_count, joints)
  stiff = joints.filter(peg => is_stiff(peg, ways))
  if stiff.size == joints.size { joined_by(joints) } else { braced_pieces(beam_count, stiff) }
}

// The fewest pegs that join the pieces as the frame does. Each piece goes by its base.
fn hinges_between(pieces: [Part], joints: [Peg]) -> List<Peg> {
  var found = List<Peg>()
  for square, here in joints.group_by(peg => peg.square) {
    meeting = Part.of(in_order(bodies_in(here).map(body => piece_of(body, pieces).base)))
    for beam in meeting.beams { found.push(Peg { square, beam, other: meeting.base }) }
  }

  found
}

// A body that's stiffly joined to nothing is a piece by itself.
fn piece_of(body: Body, pieces: [Part]) -> Part {
  pieces.first_where(piece => piece.has(body)) else Part.of([body])
}
