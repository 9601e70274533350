import ./frame { Beam, Frame }
import ./grid { Line, Square }
import ./judgment { Judgment }
import ./plans { Plan }
import ./pose { Linkage }

pub fn square(name: Str) -> Square { grid.squares_named(name)[0] }

// A line from its two ends, as in "A1 C3".
pub fn line(ends: Str) -> Line {
  [a, b] = grid.squares_named(ends) else panic("a line has two ends")
  grid.line_between(a, b) else panic("those ends aren't in line")
}

// A beam from its word and its ends, as in "OAK A1 C3".
pub fn beam(text: Str) -> Beam { Beam.from_text(text) else panic("that isn't a beam") }

// Several beams, with commas between them.
pub fn beams(text: Str) -> List<Beam> { text.split(',').list().map(part => beam(part)) }

// Several lines, as in "A1 C3, C3 E1".
pub fn lines(text: Str) -> List<Line> { text.split(',').list().map(ends => line(ends)) }

pub fn timber(along: Line) -> Beam { Beam { word: "A".repeat(along.size), line: along } }

pub fn linkage(shape: Str, stones: Str) -> Linkage {
  Linkage.of(lines(shape), grid.squares_named(stones))
}

pub fn judged(plan: Plan, text: Str) -> Judgment {
  Judgment.of(plan, Frame.of(plans.letters_for(plan), beams(text)))
    else panic("it doesn't reach the roof")
}

pub table solution(plan: Plan) -> Str {
  :woodshed   => "BOARD D5 D1, STRAW H5 H1, BEAMS D5 H5, AIR F5 H3"
  :hen_coop   => "SOIL C1 F4, LOFT F4 I1"
  :goat_shed  => "EAVES D5 H1, ROPES D1 H1, PEG F1 H3"
  :corn_crib  => "LADDER E6 E1, EAVES D5 H5, ELM D5 F7, DUE E3 G1"
  :stable     => "STABLE C1 H6, ANKLES D5 I5, SEEDS I5 I1, TREE F7 I4, CART C4 F7"
  :cart_porch => "LADDER E6 E1, SEEDS B1 F5, TREE B5 E2, ASIDE E5 I5"
  :bank_barn  => "PASTURE D5 J5, PAPA B5 E5, TIARA F8 J4, EAR J5 J3, ACRE C5 F2"
  :bridge     => "TRACTOR D5 J5, ULTRA B5 F5, TEAM H5 K2, HOE I6 I4, GOAT A2 D5"
  :great_barn => "TRESTLE C7 I7, HORSES A3 F8, STABLE F8 K3, SHOD A4 A1, PEGS K4 K1, ALP I4 K4"
}
