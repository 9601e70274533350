// Picks out the pieces of a frame that might stall, by how their pegs turn.
//
// A piece that stalls has only one way to go. So however the whole frame begins to move, that
// piece's pegs turn in the same proportions, or else not at all. They can also carry a stress,
// which is to say that they can pull against each other with no load on the frame.
import graph { UnionFind }
import ./bracing { rate_rows, ways_to_begin }
import ./equations { TooLarge, blend, dot, solutions }
import ./pegs { Peg }

// A beam's place in the list of beams, or none for the ground.
pub type Body = Int?

// Some bodies that are pegged together. If the ground is one of them, it comes first.
pub type Piece = List<Body>

pub fn suspects(beam_count: Size, joints: [Peg], ways: [List<Int>]) -> Set<Piece> fails TooLarge {
  stiff = joints.filter(peg => is_stiff(peg, ways))
  stressed = stresses(beam_count, joints).map(pieces => pieces.flatten())
  var found = joined_by(stiff)
  for _, in_step in joints.filter(peg => not stiff.has(peg)).group_by(peg => turns_of(peg, ways)) {
    for bodies in stressed {
      pulling = in_step.filter(peg => bodies.has(peg.beam) and bodies.has(peg.other))
      if pulling.is_empty() { continue }

      // The smaller piece goes first, since beams that just follow along make the numbers large.
      found.append(joined_by(pulling + copy stiff) + joined_by(in_step + copy stiff))
    }
  }

  Set.of(found)
}

// With no stress, the hinges' equations are independent, so a frame that can begin to move can go
// on. It answers false if it isn't sure.
pub fn is_free(beam_count: Size, joints: [Peg]) -> Bool {
  ways = ways_to_begin(beam_count, joints) catch _ { return false }
  not ways.is_empty() and (stresses(beam_count, joints).is_empty() catch _ { false })
}

// For each stress, the braced pieces that it passes through. One within a piece is left out.
pub fn stresses(beam_count: Size, joints: [Peg]) -> List<List<Piece>> fails TooLarge {
  stresses_between(braced_pieces(beam_count, joints), beam_count, joints)
}

// The pieces of a stress may be able to move alone, and be stopped by others that carry none of it.
// Those others do carry a stress once the first are made solid, and beams that just follow along
// never do. So this widens each set by them, again and again, and returns every wider set.
pub fn wider_stresses(beam_count: Size, joints: [Peg]) -> List<List<Piece>> fails TooLarge {
  pieces = braced_pieces(beam_count, joints)
  var found = List<List<Piece>>()
  for stress in stresses_between(pieces, beam_count, joints) {
    var set = copy stress
    while widened(set, pieces, beam_count, joints) is some(wider) and not found.has(wider) {
      found.push(wider)
      set = wider
    }
  }

  found
}

// None if nothing else bears on the set.
fn widened(set: [Piece], pieces: [Piece], beam_count: Size, joints: [Peg]) -> List<Piece>?
    fails TooLarge {
  solid = in_order(set.flatten())
  others = pieces.filter(piece => not set.has(piece))
  bearing = stresses_between([solid] + others, beam_count, joints).filter(it => it.has(solid))
  if bearing.is_empty() { return none }
  bodies = in_order(bearing.flatten().flatten())
  Set.of(bodies.map(body => piece_of(body, pieces))).keys()
}

fn stresses_between(pieces: [Piece], beam_count: Size, joints: [Peg]) -> List<List<Piece>>
    fails TooLarge {
  hinges = between(pieces, joints)
  rows = rate_rows(beam_count, hinges)
  columns = List.filled_by(3 * beam_count, i => rows.map(row => row[i]))

  // A stress has a force across and a force down for each hinge, which cancel out on every piece.
  solutions(columns, rows.size).map(forces => {
    var loaded = List<Peg>()
    for i, hinge in hinges {
      if forces[2 * i] != 0 or forces[2 * i + 1] != 0 { loaded.push(hinge) }
    }

    bodies_in(loaded)
      .filter(body => not only_hangs(body, loaded))
      .map(body => piece_of(body, pieces))
  })
}

// A body that's loaded in just one square only passes the load on, between the others that meet
// there.
fn only_hangs(body: Body, hinges: [Peg]) -> Bool {
  Set.of(hinges.filter(it => it.beam == body or it.other == body).map(it => it.square)).size < 2
}

// A peg that doesn't turn may only be at the end of its swing, and then it turns once the other
// hinges are left out.
fn braced_pieces(beam_count: Size, joints: [Peg]) -> List<Piece> fails TooLarge {
  ways = ways_to_begin(beam_count, joints)
  stiff = joints.filter(peg => is_stiff(peg, ways))
  if stiff.size == joints.size { joined_by(joints) } else { braced_pieces(beam_count, stiff) }
}

// The fewest pegs that join the pieces as the frame does. Each piece goes by its first body.
fn between(pieces: [Piece], joints: [Peg]) -> List<Peg> {
  var hinges = List<Peg>()
  for square, here in joints.group_by(peg => peg.square) {
    meeting = in_order(bodies_in(here).map(body => piece_of(body, pieces)[0]))
    for beam in meeting[1..].filter_map(body => body) {
      hinges.push(Peg { square, beam, other: meeting[0] })
    }
  }

  hinges
}

pub fn is_stiff(peg: Peg, ways: [List<Int>]) -> Bool {
  ways.all(way => turn_of(peg.beam, way) == turn_of(peg.other, way))
}

// How fast a peg turns in each of the ways, in lowest terms and without regard to direction.
fn turns_of(peg: Peg, ways: [List<Int>]) -> List<Int> fails TooLarge {
  turns = ways.map(way => dot([1, -1], [turn_of(peg.beam, way), turn_of(peg.other, way)]))
  first = turns.first_where(turn => turn != 0) else return turns
  blend(turns, if first > 0 { 1 } else { -1 }, turns, 0)
}

fn turn_of(body: Body, way: [Int]) -> Int {
  if body is some(beam) { way[3 * beam + 2] } else { 0 }
}

fn joined_by(joints: [Peg]) -> List<Piece> {
  var pieces = UnionFind()
  for peg in joints { _ = pieces.union(number_of(peg.beam), number_of(peg.other)) }
  bodies_in(joints).group_by(body => pieces.find(number_of(body))).values()
}

fn piece_of(body: Body, pieces: [Piece]) -> Piece {
  pieces.first_where(piece => piece.has(body)) else [body]
}

fn bodies_in(joints: [Peg]) -> List<Body> {
  in_order(joints.flat_map(peg => [some(peg.beam), peg.other]))
}

fn in_order(bodies: [Body]) -> List<Body> { Set.of(bodies).keys().sorted_by(number_of) }
fn number_of(body: Body) -> Size { (body else -1) + 1 }
