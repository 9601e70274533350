import random
import ./frame { Beam, Frame }
import ./grid { Line, Square }
import ./judgment { Judgment }
import ./plans { Plan }
import ./pose { Linkage }

pub fn square(name: Str) -> Square { grid.squares_named(name)[0] }

// A line from its two ends, as in "A1 C3".
pub fn line(ends: Str) -> Line {
  [a, b] = grid.squares_named(ends) else panic("a line has two ends")
  grid.line_between(a, b) else panic("those ends aren't in line")
}

// A beam from its word and its ends, as in "OAK A1 C3".
pub fn beam(text: Str) -> Beam { Beam.from_text(text) else panic("that isn't a beam") }

// Several beams, with commas between them.
pub fn beams(text: Str) -> List<Beam> { text.split(',').list().map(part => beam(part)) }

// Several lines, as in "A1 C3, C3 E1".
pub fn lines(text: Str) -> List<Line> { text.split(',').list().map(ends => line(ends)) }

pub fn timber(along: Line) -> Beam { Beam { word: "A".repeat(along.size), line: along } }

pub fn linkage(shape: Str, stones: Str) -> Linkage {
  Linkage.of(lines(shape), grid.squares_named(stones))
}

pub fn judged(plan: Plan, text: Str) -> Judgment {
  Judgment.of(plan, Frame.of(plans.pile_for(plan), beams(text)))
    else panic("it doesn't reach the roof")
}

// A frame that grows from its stones, with each beam starting from something that's already there.
pub fn random_frame(seed: Int) -> (List<Line>, List<Square>) {
  var dice = random.new(u64(seed))
  stones = grid.squares_named(["B1 F1 J1", "B1 H1", "B1 F2 J3", "C1 E1 G1 I1"][seed % 4])
  count = 4 + dice.below(8)
  var lines = List<Line>(), reached = copy stones
  while lines.size < count {
    from = reached[dice.below(reached.size)]
    is_closing = lines.size >= count / 2 and dice.below(200) > 0
    to = if is_closing { reached[dice.below(reached.size)] } else { grid.squares[dice.below(88)] }
    line = grid.line_between(from, to) else continue
    if line.size < 3 or line.size > 7 or lines.any(it => it.covers(from) and it.covers(to)) {
      continue
    }

    reached.append(line.squares())
    lines.push(line)
  }

  (without_danglers(lines, stones), stones)
}

// A beam with only one peg makes the verdict too easy.
fn without_danglers(lines: [Line], stones: [Square]) -> List<Line> {
  pegged = grid.squares.filter(it => stones.has(it) or lines.count(line => line.covers(it)) > 1)
  held = lines.filter(line => pegged.count(it => line.covers(it)) > 1)
  if held.size == lines.size { held } else { without_danglers(held, stones) }
}

// Two posts and two level plates make a parallelogram, so it can sway. One post stands on a stone.
// The other's foot is tied to a stone by one beam, or by two end to end, which stay pulled
// straight. The lower plate is spliced to make it longer, and a beam may stand on its end. The
// posts come first.
pub fn swaying_frame(seed: Int) -> (List<Line>, List<Square>) {
  var dice = random.new(u64(seed))
  left = dice.below(2)
  right = left + 1 + dice.below(3) / 2
  far = right + 4 + dice.below(2)
  knee = if dice.below(4) == 0 { far } else { right + 2 }
  (top, middle) = (1 + dice.below(2), 4 + dice.below(2))
  tip = right + 5 + dice.below(3)
  ends = [
    (left, top, left, 7),
    (right, top, right, 7),
    (left, top, right + 1 + dice.below(3), top),
    (left, middle, right + 4, middle),
    (right + 3, middle, tip, middle),
    (right, 7, knee, 7),
    (knee, 7, far, 7),
    (tip, middle, tip, if dice.below(4) == 0 { middle } else { middle - 2 }),
  ]

  is_mirrored = dice.below(2) == 0
  lines = ends.filter_map(((x, y, to_x, to_y)) => {
    grid.line_between(square_at(x, y, is_mirrored), square_at(to_x, to_y, is_mirrored))
  })

  (lines, [left, far].map(x => square_at(x, 7, is_mirrored)))
}

fn square_at(x: Int, y: Int, is_mirrored: Bool) -> Square {
  Square { x: if is_mirrored { grid.columns - 1 - x } else { x }, y }
}

pub table solution(plan: Plan) -> Str {
  :woodshed   => "BOARD D5 D1, STRAW H5 H1, BEAMS D5 H5, AIR F5 H3"
  :hen_coop   => "SOIL C1 F4, LOFT F4 I1"
  :goat_shed  => "EAVES D5 H1, ROPES D1 H1, PEG F1 H3"
  :corn_crib  => "LADDER E6 E1, EAVES D5 H5, ELM D5 F7, DUE E3 G1"
  :stable     => "STABLE C1 H6, ANKLES D5 I5, SEEDS I5 I1, TREE F7 I4, CART C4 F7"
  :cart_porch => "LADDER E6 E1, SEEDS B1 F5, TREE B5 E2, ASIDE E5 I5"
  :bank_barn  => "PASTURE D5 J5, PAPA B5 E5, TIARA F8 J4, EAR J5 J3, ACRE C5 F2"
  :bridge     => "TRACTOR D5 J5, ULTRA B5 F5, TEAM H5 K2, HOE I6 I4, GOAT A2 D5"
  :great_barn => "TRESTLE C7 I7, HORSES A3 F8, STABLE F8 K3, SHOD A4 A1, PEGS K4 K1, ALP I4 K4"
}
