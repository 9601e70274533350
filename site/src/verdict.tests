import random
import ./grid { Line, Square }
import ./helpers { random_frame }
import ./pegs { Peg }
import ./pose { point_of }

fn name_of(verdict: Verdict) -> Text {
  match verdict {
    :braced => "braced"
    :taut(_) => "taut"
    :loose(_) => "loose"
    :unsure => "unsure"
  }
}

fn verdict_on(shape: Str, stones: Str) -> Text { name_of(judge(helpers.linkage(shape, stones))) }

test "a triangle stands, and a rectangle doesn't" {
  expect verdict_on("A1 C3, C3 E1", "A1 E1") == "braced"
  expect verdict_on("A1 A5, A5 E5, E5 E1", "A1 E1") == "loose"
}

test "one beam that hangs or floats fails a frame that's otherwise braced" {
  expect verdict_on("A1 E5, E5 I1, {each("E5 E3", "A8 C8")}", "A1 I1") == "loose"
}

// Counting beams and pegs would say that these can't move.
test "parallel beams of one length fold together, however many there are" {
  expect verdict_on("A1 A5, C1 C5, E1 E5, A5 E5", "A1 C1 E1") == "loose"
  expect verdict_on("A1 A5, C1 C5, E1 E5, A5 E5, A3 E3, A2 E2", "A1 C1 E1") == "loose"
  expect verdict_on("A1 D4, C1 F4, E1 H4, D4 H4", "A1 C1 E1") == "loose"
}

// Velocities alone would say that these can.
test "a frame that can only begin to move stands" {
  // These are two beams in a line, and then three.
  expect verdict_on("A3 C3, C3 E3", "A3 E3") == "taut"
  expect verdict_on("A3 D3, D3 G3, G3 K3", "A3 K3") == "taut"

  // The middle post is shorter, so it would have to drop faster than the others.
  expect verdict_on("A1 A7, C2 C7, E1 E7, A7 E7", "A1 C2 E1") == "taut"

  // These three are of different lengths, but that only shows once the hinged fourth is left out.
  struts = "A3 C1, B8 B2, B5 D3, E1 I1, C1 I1, D3 F1, B6 G1, B4 E1"
  expect verdict_on(struts, "C1 E1 G1 I1") == "taut"

  // Three struts point at the same place.
  expect verdict_on("A1 C3, E1 E3, I1 G3, C3 G3", "A1 E1 I1") == "taut"
}

test "taut lines that hang from taut lines don't pass for loose" {
  expect verdict_on("A8 F8, F8 K8, F8 F4, F4 F1", "A8 K8 F1") == "taut"
  expect verdict_on("A8 F8, F8 K8, F8 F4, F4 F1, F4 H4, H4 J4", "A8 K8 F1 J4") == "taut"
}

test "a loose part is found beside a taut one" {
  expect verdict_on("A3 C3, C3 E3, C3 C6", "A3 E3") == "loose"

  // These two are only just taut, and once made the search give up on the beam that hangs from
  // them.
  expect verdict_on("F1 J5, F5 H3, B3 B1, B1 F1, B2 G2, B3 H3", "B1 F1 J1") == "loose"
  expect verdict_on("G7 G1, G4 I2, B7 G2, C1 I1, C6 C1, E4 E1", "C1 E1 G1 I1") == "loose"
}

// The search once stalled on their taut parts, and so both of these stood.
test "a part that swings on one peg is found, however nearly the rest can move" {
  expect verdict_on("H4 H1, D6 D1, F5 H3, D5 F5, D2 F2, D4 G4, F2 H2, B6 D6", "D1 H1") == "loose"

  shape = "A6 F1, K4 K1, D6 D3, G4 K4, D3 D1, A3 D3, H3 K3, B3 D1, D4 G4, E2 K2, D3 H3, D4 J4"
  expect verdict_on(shape, "A1 F1 K1") == "loose"
}

// The last line can turn a long way before any peg is out by more than its slack.
test "a long chain of taut lines isn't failed for a motion that rounding would allow" {
  shape = "A8 C8, C8 E8, C8 C6, C6 C4, C6 E6, E6 G6, E6 E4, E4 E2, E4 G4, G4 I4"
  expect verdict_on(shape, "A8 E8 C4 G6 E2 I4") == "taut"
}

test "a frame that stalls stands, until a loose beam is hung on it" {
  (shape, stones) =
    each(("A2 A1, C4 C2, D5 D1, A2 D5", "A1 C2 D1"), ("A5 A4, C5 C3, D5 D1, A5 D5", "A4 C3 D1"))
  expect verdict_on(shape, stones) == "taut"
  expect verdict_on("{shape}, D5 F5", stones) == "loose"
}

test "a frame that stalls stands, even if its last term has large numbers" {
  shape = "E7 K1, H1 K1, A7 A1, H1 K4, K4 K1, A7 E7, I2 K2, A1 F1, F2 I2, A2 G2"
  expect verdict_on(shape, "A1 F1 K1") == "taut"
}

test "a frame that stalls stands, even if the beams that follow it make its numbers too large" {
  shape = "C1 E1, C6 G6, C7 H7, C7 C1, F6 H4, E1 H4, E1 H1, B7 H1, B7 B4, B4 D4, E3 G5, C1 E3"
  expect verdict_on(shape, "E1 G6 H7") == "taut"
}

test "a frame with two separate parts that stall stands" {
  two_that_stall = "A2 A1, C4 C2, D5 D1, A2 D5, G2 G1, I4 I2, J5 J1, G2 J5"
  expect verdict_on(two_that_stall, "A1 C2 D1 G1 I2 J1") == "taut"
}

// Its pegs pull apart by only the fourth power of the lean.
test "a frame that very nearly moves stands, until a loose beam is hung on it" {
  shape = "H3 H1, B1 D1, A3 C1, C1 I7, D2 H2, F4 F2, B2 D2, H6 H3, B2 H2"
  expect verdict_on(shape, "B1 H1") == "taut"
  expect verdict_on("{shape}, C5 E3", "B1 H1") == "loose"
}

fn verdict_of(lines: [Line], stones: [Square]) -> Text { name_of(judge(Linkage.of(lines, stones))) }

// Short beams that would be pegged to the frame in one square only.
fn pendulums(lines: [Line], stones: [Square]) -> List<Line> {
  solid = grid.squares.filter(it => stones.has(it) or lines.any(line => line.covers(it)))
  grid.squares
    .filter_map(start => grid.line_between(start, try grid.square_at(start.x + 2, start.y + 2)))
    .filter(line => solid.count(it => line.covers(it)) == 1)
}

test "every taut frame turns loose when a beam is hung on it" {
  set_time_limit(120s)
  var tried = 0
  for seed in 0..1500 {
    (lines, stones) = random_frame(seed)
    if verdict_of(lines, stones) != "taut" { continue }
    for pendulum in pendulums(lines, stones) {
      expect verdict_of(lines + [pendulum], stones) == "loose"
      tried += 1
    }
  }

  expect tried > 30
}

// Each is a plate on three struts. The first is locked, and the others stall.
const stuck_plates: List<(Text, Text)> = [
  ("A1 A7, C2 C7, E1 E7, A7 E7", "A1 C2 E1"),
  ("A3 A1, C4 C2, D5 D1, A2 D5", "A1 C2 D1"),
  ("C7 C5, E7 E4, G7 G1, C7 G7", "C5 E4 G1"),
  ("F1 H1, E5 H5, D7 H7, H7 H1", "F1 E5 D7"),
  ("A7 D4, G7 G4, G1 J4, D4 J4", "A7 G7 G1"),
  ("C3 G3, F6 H4, I5 I3, G3 I5", "C3 F6 I3"),
]

// These have a joint in one strut, which any sway would stretch. The page has no proof of that.
const jointed_plates: List<(Text, Text)> = [
  ("D4 D2, F5 F2, G6 G4, G4 G2, D2 G2", "D4 F5 G6"),
  ("B3 D5, C2 F5, B3 D1, D1 G4, G4 J7", "D5 F5 J7"),
  ("F5 I2, H5 J3, B7 E4, E4 H1, H1 J3", "B7 F5 H5"),
]

// In each of these, the beams that share a stress could move alone, but the other beams stop them.
const blocked_frames: List<(Text, Text)> = [
  ("B3 B1, C5 C1, H4 H1, I5 I1, C1 I1, A2 E2, B3 G3, F2 I5", "B1 E1"),
  ("J3 J1, I5 I1, D4 D1, C5 C1, C1 I1, G2 K2, E3 J3, C5 F2", "G1 J1"),
  ("E3 H3, F6 H6, F6 F1, F4 K4, H6 H1, H5 K8, H1 K1, K8 K3, K3 K1", "A1 F1 K1"),
  ("D3 F1, E5 I1, E2 G4, F4 I4, F3 H1, F1 I1, G3 I3, H4 K1", "A1 F1 K1"),
]

// Adds two beams that each have one end on the frame, and meet at their other ends. Those go round
// two different circles, which don't share an arc. So if the frame can't move, then nor can they.
fn with_pair(
  lines: [Line],
  stones: [Square],
  seed: Int,
  may_be_straight: Bool = true,
) -> List<Line> {
  var dice = random.new(u64(seed))
  solid = grid.squares.filter(it => stones.has(it) or lines.any(line => line.covers(it)))
  newest = lines[lines.size - 1].squares()
  is_straight = dice.below(4) > 0 and may_be_straight
  for _ in 0..2000 {
    knee = grid.squares[dice.below(88)]
    (a, b) = (newest[dice.below(newest.size)], solid[dice.below(solid.size)])
    first = grid.line_between(a, knee) else continue
    second = grid.line_between(b, knee) else continue
    if (first.direction == second.direction) == is_straight
        and a != b
        and [first, second].all(line => solid.count(it => line.covers(it)) == 1) {
      return lines + [first, second]
    }
  }

  lines
}

fn rigid_frame(plates: [(Text, Text)], seed: Int) -> (List<Line>, List<Square>) {
  (shape, stone_names) = plates[seed % plates.size]
  stones = grid.squares_named(stone_names)
  var lines = helpers.lines(shape)
  for pair in 0..3 { lines = with_pair(lines, stones, 3 * seed + pair) }
  (lines, stones)
}

test "every frame that's built so that it can't move stands" {
  set_time_limit(120s)
  var wrong = Map<Text, Int>()
  for seed in 0..180 {
    (lines, stones) = rigid_frame(stuck_plates, seed)
    verdict = verdict_of(lines, stones)
    if verdict is not ("braced" | "taut") { wrong.get_or_insert(verdict, 0) += 1 }
  }

  expect wrong == Map()
}

test "a frame that stands goes on standing as triangles are added, and only a hung beam moves" {
  set_time_limit(120s)
  var wrong = Map<Text, Int>()
  for seed in 0..80 {
    (shape, stone_names) = blocked_frames[seed % blocked_frames.size]
    stones = grid.squares_named(stone_names)
    var lines = helpers.lines(shape)
    for pair in 0..3 {
      lines = with_pair(lines, stones, 3 * seed + pair, may_be_straight: seed % 3 == 0)
      verdict = judge(Linkage.in_order(lines, stones))
      if verdict is not :taut(_) { wrong.get_or_insert(name_of(verdict), 0) += 1 }
    }

    pendulum = pendulums(lines, stones).first() else continue
    moving = match judge(Linkage.of(lines + [pendulum], stones)) {
      :loose(motion) => List.filled_by(lines.size + 1, beam => motion.moves(beam))
      else => []
    }

    if moving != List.filled(lines.size, false) + [true] {
      wrong.get_or_insert("not just the hung beam", 0) += 1
    }
  }

  expect wrong == Map()
}

test "no frame that's built so that it can't move is failed, even if there's no proof" {
  set_time_limit(120s)
  var failed = 0
  for seed in 0..60 {
    (lines, stones) = rigid_frame(jointed_plates, seed)
    if verdict_of(lines, stones) == "loose" { failed += 1 }
  }

  expect failed == 0
}

test "when a beam is hung on a frame that's built so that it can't move, only that beam moves" {
  set_time_limit(120s)
  var tried = 0
  for seed in 0..90 {
    (lines, stones) = rigid_frame(stuck_plates + jointed_plates, seed)
    pendulum = pendulums(lines, stones).first() else continue
    :loose(motion) =
      judge(Linkage.of(lines + [pendulum], stones)) else panic("the hung beam swings")
    for beam in 0..=lines.size { expect motion.moves(beam) == (beam == lines.size) }
    tried += 1
  }

  expect tried > 75
}

// A pair of beams with a bend in it follows the frame along, and doesn't brace it.
test "every frame that's built so that it can sway folds, whatever follows it or hangs from it" {
  set_time_limit(120s)
  var wrong = Map<Text, Int>()
  for seed in 0..100 {
    var (lines, stones) = helpers.swaying_frame(seed)
    if seed % 3 > 0 {
      lines = with_pair(lines, stones, seed, may_be_straight: false)
    }

    if seed % 2 > 0 and pendulums(lines, stones).last() is some(hung) { lines.push(hung) }
    match judge(Linkage.of(lines, stones)) {
      :loose(motion) if motion.moves(0) and motion.moves(1) => {}
      :loose(_) => wrong.get_or_insert("the posts stay still", 0) += 1
      other => wrong.get_or_insert(name_of(other), 0) += 1
    }
  }

  expect wrong == Map()
}

fn distance(a: Square, b: Square) -> F64 { (point_of(a) - point_of(b)).length() }

// Three trusses that are pegged end to end. A short beam at one of its hinges stands in for each.
fn chain(from: Square, a: Square, b: Square, to: Square) -> Linkage {
  Linkage {
    lines: [a, b, to].map(end => Line {
      start: Square { x: end.x - 1, y: end.y },
      direction: :across,
      size: 2,
    }),
    joints: [
      Peg { square: from, beam: 0, other: none },
      Peg { square: a, beam: 1, other: 0 },
      Peg { square: b, beam: 2, other: 1 },
      Peg { square: to, beam: 2, other: none },
    ],
  }
}

test "every chain of three trusses that's only just longer than its span folds" {
  set_time_limit(120s)
  from = helpers.square("A1")
  var verdicts = Map<Text, Int>()
  for to in grid.squares {
    for b in grid.squares.filter(it => it.x < to.x) {
      for a in grid.squares.filter(it => 0 < it.x < b.x) {
        spare = distance(from, a) + distance(a, b) + distance(b, to) - distance(from, to)
        if 1e-9 < spare < 0.02 {
          verdicts.get_or_insert(name_of(judge(chain(from, a, b, to))), 0) += 1
        }
      }
    }
  }

  expect verdicts.keys() == ["loose"]
}

// The search is given no welds here, so it's a second opinion that shares nothing with the proofs.
test "every random frame gets a verdict, and no taut one gives to a plain search" {
  set_time_limit(120s)
  var taut = 0
  for seed in 0..3000 {
    (lines, stones) = random_frame(seed)
    linkage = Linkage.of(lines, stones)
    verdict = judge(linkage)
    expect verdict is not :unsure
    if verdict is :taut(_) {
      expect sway.find(linkage, linkage, :full) is none
      expect not stresses.is_free(lines.size, linkage.joints)
      taut += 1
    }
  }

  expect taut > 10
}

fn mirrored(square: Square) -> Square { Square { x: grid.columns - 1 - square.x, y: square.y } }

test "the verdict is the same in a mirror, with the beams laid in the opposite order" {
  (lines, stones) = random_frame(each(0..400))
  flipped = lines.filter_map(line => grid.line_between(mirrored(line.start), mirrored(line.end())))
  expect verdict_of(flipped.reversed(), stones.map(mirrored)) == verdict_of(lines, stones)
}
