import ./grid { Line, Square }
import ./helpers
import ./pegs { Peg }
import ./pose { point_of }
import ./shapes {
  Shape, blocked_shapes, jointed_plates, random_shape, rigid_shape, stuck_plates, swaying_shape,
}

fn name_of(verdict: Verdict) -> Text {
  match verdict {
    :braced => "braced"
    :taut(_) => "taut"
    :loose(_) => "loose"
    :unsure => "unsure"
  }
}

fn verdict_on(shape: Str, stones: Str) -> Text { name_of(judge(helpers.linkage(shape, stones))) }

test "a triangle stands, and a rectangle doesn't" {
  expect verdict_on("A1 C3, C3 E1", "A1 E1") == "braced"
  expect verdict_on("A1 A5, A5 E5, E5 E1", "A1 E1") == "loose"
}

test "one beam that hangs or floats fails a frame that's otherwise braced" {
  expect verdict_on("A1 E5, E5 I1, {each("E5 E3", "A8 C8")}", "A1 I1") == "loose"
}

// Counting beams and pegs would say that these can't move.
test "parallel beams of one length fold together, however many there are" {
  expect verdict_on("A1 A5, C1 C5, E1 E5, A5 E5", "A1 C1 E1") == "loose"
  expect verdict_on("A1 A5, C1 C5, E1 E5, A5 E5, A3 E3, A2 E2", "A1 C1 E1") == "loose"
  expect verdict_on("A1 D4, C1 F4, E1 H4, D4 H4", "A1 C1 E1") == "loose"
}

// Velocities alone would say that these can.
test "a frame that can only begin to move stands" {
  // These are two beams in a line, and then three.
  expect verdict_on("A3 C3, C3 E3", "A3 E3") == "taut"
  expect verdict_on("A3 D3, D3 G3, G3 K3", "A3 K3") == "taut"

  // The middle post is shorter, so it would have to drop faster than the others.
  expect verdict_on("A1 A7, C2 C7, E1 E7, A7 E7", "A1 C2 E1") == "taut"

  // These three are of different lengths, but that only shows once the hinged fourth is left out.
  struts = "A3 C1, B8 B2, B5 D3, E1 I1, C1 I1, D3 F1, B6 G1, B4 E1"
  expect verdict_on(struts, "C1 E1 G1 I1") == "taut"

  // Three struts point at the same place.
  expect verdict_on("A1 C3, E1 E3, I1 G3, C3 G3", "A1 E1 I1") == "taut"
}

test "taut lines that hang from taut lines don't pass for loose" {
  expect verdict_on("A8 F8, F8 K8, F8 F4, F4 F1", "A8 K8 F1") == "taut"
  expect verdict_on("A8 F8, F8 K8, F8 F4, F4 F1, F4 H4, H4 J4", "A8 K8 F1 J4") == "taut"
}

test "a loose part is found beside a taut one" {
  expect verdict_on("A3 C3, C3 E3, C3 C6", "A3 E3") == "loose"

  // These two are only just taut, and once made the search give up on the beam that hangs from
  // them.
  expect verdict_on("F1 J5, F5 H3, B3 B1, B1 F1, B2 G2, B3 H3", "B1 F1 J1") == "loose"
  expect verdict_on("G7 G1, G4 I2, B7 G2, C1 I1, C6 C1, E4 E1", "C1 E1 G1 I1") == "loose"
}

// The search once stalled on their taut parts, and so both of these stood.
test "a part that swings on one peg is found, however nearly the rest can move" {
  expect verdict_on("H4 H1, D6 D1, F5 H3, D5 F5, D2 F2, D4 G4, F2 H2, B6 D6", "D1 H1") == "loose"

  shape = "A6 F1, K4 K1, D6 D3, G4 K4, D3 D1, A3 D3, H3 K3, B3 D1, D4 G4, E2 K2, D3 H3, D4 J4"
  expect verdict_on(shape, "A1 F1 K1") == "loose"
}

// The last line can turn a long way before any peg is out by more than its slack.
test "a long chain of taut lines isn't failed for a motion that rounding would allow" {
  shape = "A8 C8, C8 E8, C8 C6, C6 C4, C6 E6, E6 G6, E6 E4, E4 E2, E4 G4, G4 I4"
  expect verdict_on(shape, "A8 E8 C4 G6 E2 I4") == "taut"
}

test "a frame that stalls stands, until a loose beam is hung on it" {
  (shape, stones) =
    each(("A2 A1, C4 C2, D5 D1, A2 D5", "A1 C2 D1"), ("A5 A4, C5 C3, D5 D1, A5 D5", "A4 C3 D1"))
  expect verdict_on(shape, stones) == "taut"
  expect verdict_on("{shape}, D5 F5", stones) == "loose"
}

test "a frame that stalls stands, even if its last term has large numbers" {
  shape = "E7 K1, H1 K1, A7 A1, H1 K4, K4 K1, A7 E7, I2 K2, A1 F1, F2 I2, A2 G2"
  expect verdict_on(shape, "A1 F1 K1") == "taut"
}

test "a frame that stalls stands, even if the beams that follow it make its numbers too large" {
  shape = "C1 E1, C6 G6, C7 H7, C7 C1, F6 H4, E1 H4, E1 H1, B7 H1, B7 B4, B4 D4, E3 G5, C1 E3"
  expect verdict_on(shape, "E1 G6 H7") == "taut"
}

test "a frame with two separate parts that stall stands" {
  two_that_stall = "A2 A1, C4 C2, D5 D1, A2 D5, G2 G1, I4 I2, J5 J1, G2 J5"
  expect verdict_on(two_that_stall, "A1 C2 D1 G1 I2 J1") == "taut"
}

// Its pegs pull apart by only the fourth power of the lean.
test "a frame that very nearly moves stands, until a loose beam is hung on it" {
  shape = "H3 H1, B1 D1, A3 C1, C1 I7, D2 H2, F4 F2, B2 D2, H6 H3, B2 H2"
  expect verdict_on(shape, "B1 H1") == "taut"
  expect verdict_on("{shape}, C5 E3", "B1 H1") == "loose"
}

fn verdict_of(shape: Shape) -> Text { name_of(judge(shape.linkage())) }

fn only_hung_beam_moves(shape: Shape, hung: Line) -> Bool {
  :loose(motion) = judge(shape.with_lines([hung]).linkage()) else return false
  count = shape.lines.size
  List.filled_by(count + 1, beam => motion.moves(beam)) == List.filled(count, false) + [true]
}

test "every taut frame turns loose when a beam is hung on it" {
  set_time_limit(120s)
  var tried = 0
  for seed in 0..1500 {
    shape = random_shape(seed)
    if verdict_of(shape) != "taut" { continue }
    for pendulum in shape.pendulums() {
      expect verdict_of(shape.with_lines([pendulum])) == "loose"
      tried += 1
    }
  }

  expect tried > 30
}

test "every frame that's built so that it can't move stands" {
  set_time_limit(120s)
  var wrong = Map<Text, Int>()
  for seed in 0..180 {
    shape = rigid_shape(stuck_plates, seed)
    verdict = verdict_of(shape)
    if verdict is not ("braced" | "taut") { wrong.get_or_insert(verdict, 0) += 1 }
  }

  expect wrong == Map()
}

test "a frame that stands goes on standing as triangles are added, and only a hung beam moves" {
  set_time_limit(120s)
  var wrong = Map<Text, Int>()
  for seed in 0..80 {
    var shape = blocked_shapes[seed % blocked_shapes.size]
    for pair in 0..3 {
      shape = shape.with_pair(3 * seed + pair, may_be_straight: seed % 3 == 0)
      verdict = judge(Linkage.in_order(shape.lines, shape.stones))
      if verdict is not :taut(_) { wrong.get_or_insert(name_of(verdict), 0) += 1 }
    }

    pendulum = shape.pendulums().first() else continue
    if not only_hung_beam_moves(shape, pendulum) {
      wrong.get_or_insert("not just the hung beam", 0) += 1
    }
  }

  expect wrong == Map()
}

test "no frame that's built so that it can't move is failed, even if there's no proof" {
  set_time_limit(120s)
  var failed = 0
  for seed in 0..60 {
    shape = rigid_shape(jointed_plates, seed)
    if verdict_of(shape) == "loose" { failed += 1 }
  }

  expect failed == 0
}

test "when a beam is hung on a frame that's built so that it can't move, only that beam moves" {
  set_time_limit(120s)
  var tried = 0
  for seed in 0..90 {
    shape = rigid_shape(stuck_plates + jointed_plates, seed)
    pendulum = shape.pendulums().first() else continue
    expect only_hung_beam_moves(shape, pendulum)
    tried += 1
  }

  expect tried > 75
}

// A pair of beams with a bend in it follows the frame along, and doesn't brace it.
test "every frame that's built so that it can sway folds, whatever follows it or hangs from it" {
  set_time_limit(120s)
  var wrong = Map<Text, Int>()
  for seed in 0..100 {
    var shape = swaying_shape(seed)
    if seed % 3 > 0 { shape = shape.with_pair(seed, may_be_straight: false) }

    if seed % 2 > 0 and shape.pendulums().last() is some(hung) { shape.lines.push(hung) }
    match judge(shape.linkage()) {
      :loose(motion) if motion.moves(0) and motion.moves(1) => {}
      :loose(_) => wrong.get_or_insert("the posts stay still", 0) += 1
      other => wrong.get_or_insert(name_of(other), 0) += 1
    }
  }

  expect wrong == Map()
}

fn distance(a: Square, b: Square) -> F64 { (point_of(a) - point_of(b)).length() }

// Three trusses that are pegged end to end. A short beam at one of its hinges stands in for each.
fn chain(from: Square, a: Square, b: Square, to: Square) -> Linkage {
  Linkage {
    lines: [a, b, to].map(end => Line {
      start: Square { x: end.x - 1, y: end.y },
      direction: :across,
      size: 2,
    }),
    joints: [
      Peg { square: from, beam: 0, other: none },
      Peg { square: a, beam: 1, other: 0 },
      Peg { square: b, beam: 2, other: 1 },
      Peg { square: to, beam: 2, other: none },
    ],
  }
}

test "every chain of three trusses that's only just longer than its span folds" {
  set_time_limit(120s)
  from = helpers.square("A1")
  var verdicts = Map<Text, Int>()
  for to in grid.squares {
    for b in grid.squares.filter(it => it.x < to.x) {
      for a in grid.squares.filter(it => 0 < it.x < b.x) {
        spare = distance(from, a) + distance(a, b) + distance(b, to) - distance(from, to)
        if 1e-9 < spare < 0.02 {
          verdicts.get_or_insert(name_of(judge(chain(from, a, b, to))), 0) += 1
        }
      }
    }
  }

  expect verdicts.keys() == ["loose"]
}

// The search is given no welds here, so it's a second opinion that shares nothing with the proofs.
test "every random frame gets a verdict, and no taut one gives to a plain search" {
  set_time_limit(120s)
  var taut = 0
  for seed in 0..3000 {
    shape = random_shape(seed)
    linkage = shape.linkage()
    verdict = judge(linkage)
    expect verdict is not :unsure
    if verdict is :taut(_) {
      expect sway.find(linkage, linkage, :full) is none
      expect not stresses.is_free(shape.lines.size, linkage.joints)
      taut += 1
    }
  }

  expect taut > 10
}

fn mirrored(square: Square) -> Square { Square { x: grid.columns - 1 - square.x, y: square.y } }

test "the verdict is the same in a mirror, with the beams laid in the opposite order" {
  shape = random_shape(each(0..400))
  flipped =
    shape.lines.filter_map(line => grid.line_between(mirrored(line.start), mirrored(line.end())))
  reflection = Shape { lines: flipped.reversed(), stones: shape.stones.map(mirrored) }
  expect verdict_of(reflection) == verdict_of(shape)
}
