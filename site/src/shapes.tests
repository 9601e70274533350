// The families of frames that the tests generate. A seed always gives the same one.
import random
import ./grid { Line, Square }
import ./helpers
import ./pose { Linkage }

// A frame without its words, and the stones that it stands on.
pub data Shape { lines: List<Line>, stones: List<Square> }

pub fn Shape.of(line_names: Str, stone_names: Str) -> Shape {
  Shape { lines: helpers.lines(line_names), stones: grid.squares_named(stone_names) }
}

pub fn Shape.linkage(self) -> Linkage { Linkage.of(@lines, @stones) }

pub fn Shape.with_lines(self, more: [Line]) -> Shape {
  Shape { lines: @lines + more, stones: @stones }
}

// The squares where another beam would get a peg.
fn Shape.solid_squares(self) -> List<Square> {
  grid.squares.filter(it => @stones.has(it) or @lines.any(line => line.covers(it)))
}

// Short beams that would be pegged to the frame in one square only.
pub fn Shape.pendulums(self) -> List<Line> {
  solid = @solid_squares()
  grid.squares
    .filter_map(start => grid.line_between(start, try grid.square_at(start.x + 2, start.y + 2)))
    .filter(line => solid.count(it => line.covers(it)) == 1)
}

// Adds two beams that each have one end on the frame, and meet at their other ends. Those go round
// two different circles, which don't share an arc. So if the frame can't move, then nor can they.
pub fn Shape.with_pair(self, seed: Int, may_be_straight: Bool = true) -> Shape {
  var dice = random.new(u64(seed))
  solid = @solid_squares()
  newest = @lines[@lines.size - 1].squares()
  is_straight = dice.below(4) > 0 and may_be_straight
  for _ in 0..2000 {
    knee = grid.squares[dice.below(88)]
    (a, b) = (newest[dice.below(newest.size)], solid[dice.below(solid.size)])
    first = grid.line_between(a, knee) else continue
    second = grid.line_between(b, knee) else continue
    if (first.direction == second.direction) == is_straight
        and a != b
        and [first, second].all(line => solid.count(it => line.covers(it)) == 1) {
      return @with_lines([first, second])
    }
  }

  self
}

// A frame that grows from its stones, with each beam starting from something that's already there.
pub fn random_shape(seed: Int) -> Shape {
  var dice = random.new(u64(seed))
  stones = grid.squares_named(["B1 F1 J1", "B1 H1", "B1 F2 J3", "C1 E1 G1 I1"][seed % 4])
  count = 4 + dice.below(8)
  var lines = List<Line>(), reached = copy stones
  while lines.size < count {
    from = reached[dice.below(reached.size)]
    is_closing = lines.size >= count / 2 and dice.below(200) > 0
    to = if is_closing { reached[dice.below(reached.size)] } else { grid.squares[dice.below(88)] }
    line = grid.line_between(from, to) else continue
    if line.size < 3 or line.size > 7 or lines.any(it => it.covers(from) and it.covers(to)) {
      continue
    }

    reached.append(line.squares())
    lines.push(line)
  }

  Shape { lines: without_danglers(lines, stones), stones }
}

// A beam with only one peg makes the verdict too easy.
fn without_danglers(lines: [Line], stones: [Square]) -> List<Line> {
  pegged = grid.squares.filter(it => stones.has(it) or lines.count(line => line.covers(it)) > 1)
  held = lines.filter(line => pegged.count(it => line.covers(it)) > 1)
  if held.size == lines.size { held } else { without_danglers(held, stones) }
}

// Two posts and two level plates make a parallelogram, so it can sway. One post stands on a stone.
// The other's foot is tied to a stone by one beam, or by two end to end, which stay pulled
// straight. The lower plate is spliced to make it longer, and a beam may stand on its end. The
// posts come first.
pub fn swaying_shape(seed: Int) -> Shape {
  var dice = random.new(u64(seed))
  left = dice.below(2)
  right = left + 1 + dice.below(3) / 2
  far = right + 4 + dice.below(2)
  knee = if dice.below(4) == 0 { far } else { right + 2 }
  (top, middle) = (1 + dice.below(2), 4 + dice.below(2))
  tip = right + 5 + dice.below(3)
  ends = [
    (left, top, left, 7),
    (right, top, right, 7),
    (left, top, right + 1 + dice.below(3), top),
    (left, middle, right + 4, middle),
    (right + 3, middle, tip, middle),
    (right, 7, knee, 7),
    (knee, 7, far, 7),
    (tip, middle, tip, if dice.below(4) == 0 { middle } else { middle - 2 }),
  ]

  is_mirrored = dice.below(2) == 0
  lines = ends.filter_map(((x, y, to_x, to_y)) => {
    grid.line_between(square_at(x, y, is_mirrored), square_at(to_x, to_y, is_mirrored))
  })

  Shape { lines, stones: [left, far].map(x => square_at(x, 7, is_mirrored)) }
}

fn square_at(x: Int, y: Int, is_mirrored: Bool) -> Square {
  Square { x: if is_mirrored { grid.columns - 1 - x } else { x }, y }
}

// Level beams that are spliced along most of their length, which are whipped round when one end
// lands.
fn spliced_shape(seed: Int) -> Shape {
  var dice = random.new(u64(seed))
  (y, count, size) = (dice.below(7), 3 + dice.below(2), 6 + dice.below(2))
  lines = List.filled_by(count, x => Line { start: Square { x, y }, direction: :across, size })
  Shape { lines, stones: grid.squares_named("C1 I1") }
}

// Each is a plate on three struts. The first is locked, and the others stall.
pub const stuck_plates: List<Shape> = [
  Shape.of("A1 A7, C2 C7, E1 E7, A7 E7", "A1 C2 E1"),
  Shape.of("A3 A1, C4 C2, D5 D1, A2 D5", "A1 C2 D1"),
  Shape.of("C7 C5, E7 E4, G7 G1, C7 G7", "C5 E4 G1"),
  Shape.of("F1 H1, E5 H5, D7 H7, H7 H1", "F1 E5 D7"),
  Shape.of("A7 D4, G7 G4, G1 J4, D4 J4", "A7 G7 G1"),
  Shape.of("C3 G3, F6 H4, I5 I3, G3 I5", "C3 F6 I3"),
]

// These have a joint in one strut, which any sway would stretch. The page has no proof of that.
pub const jointed_plates: List<Shape> = [
  Shape.of("D4 D2, F5 F2, G6 G4, G4 G2, D2 G2", "D4 F5 G6"),
  Shape.of("B3 D5, C2 F5, B3 D1, D1 G4, G4 J7", "D5 F5 J7"),
  Shape.of("F5 I2, H5 J3, B7 E4, E4 H1, H1 J3", "B7 F5 H5"),
]

// In each of these, the beams that share a stress could move alone, but the other beams stop them.
pub const blocked_shapes: List<Shape> = [
  Shape.of("B3 B1, C5 C1, H4 H1, I5 I1, C1 I1, A2 E2, B3 G3, F2 I5", "B1 E1"),
  Shape.of("J3 J1, I5 I1, D4 D1, C5 C1, C1 I1, G2 K2, E3 J3, C5 F2", "G1 J1"),
  Shape.of("E3 H3, F6 H6, F6 F1, F4 K4, H6 H1, H5 K8, H1 K1, K8 K3, K3 K1", "A1 F1 K1"),
  Shape.of("D3 F1, E5 I1, E2 G4, F4 I4, F3 H1, F1 I1, G3 I3, H4 K1", "A1 F1 K1"),
]

// Each has a joint that's pulled straight as it falls, where the next pose is hard to find.
const jamming_shapes: List<Shape> = [
  Shape.of("A2 E6, C4 E4, D5 H5, E4 H4, F1 I4, G6 K2, H8 H3", "A2 K2"),
  Shape.of("A2 D2, A2 C4, B2 E2, B2 D4, C4 F7, D4 F6, D2 F4, E6 G6, E6 E3", "A2 K2"),
  Shape.of("A2 E2, B3 G3, B3 B1, C5 C1, C1 I1, F2 I5, I5 I3, I3 I1", "B1 E1"),
]

// One of the plates, with three pairs of beams added, so it can't move.
pub fn rigid_shape(plates: [Shape], seed: Int) -> Shape {
  var shape = plates[seed % plates.size]
  for pair in 0..3 { shape = shape.with_pair(3 * seed + pair) }
  shape
}

// The last two beams go anywhere at all, so they often hang or float.
pub fn falling_shape(seed: Int) -> Shape {
  var shape = match seed % 5 {
    0 => random_shape(seed)
    1 => swaying_shape(seed)
    2 => jamming_shapes[seed % jamming_shapes.size]
    else => spliced_shape(seed)
  }

  var dice = random.new(u64(seed) + 1000)
  count = shape.lines.size + 2
  while shape.lines.size < count {
    (a, b) = (grid.squares[dice.below(88)], grid.squares[dice.below(88)])
    if grid.line_between(a, b) is some(line) and 3 <= line.size <= 4 { shape.lines.push(line) }
  }

  shape
}
