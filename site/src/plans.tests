import ./helpers
import ./pose { Linkage }
import ./verdict { judge }

table solution(plan: Plan) -> Str {
  :woodshed   => "BOARD D5 D1, STRAW H5 H1, BEAMS D5 H5, AIR F5 H3"
  :hen_coop   => "SOIL C1 F4, LOFT F4 I1"
  :goat_shed  => "EAVES D5 H1, ROPES D1 H1, PEG F1 H3"
  :corn_crib  => "LADDER E6 E1, EAVES D5 H5, ELM D5 F7, DUE E3 G1"
  :stable     => "STABLE C1 H6, ANKLES D5 I5, SEEDS I5 I1, TREE F7 I4, CART C4 F7"
  :cart_porch => "LADDER E6 E1, SEEDS B1 F5, TREE B5 E2, ASIDE E5 I5"
  :bank_barn  => "PASTURE D5 J5, PAPA B5 E5, TIARA F8 J4, EAR J5 J3, ACRE C5 F2"
  :bridge     => "TRACTOR D5 J5, ULTRA B5 F5, TEAM H5 K2, HOE I6 I4, GOAT A2 D5"
  :great_barn => "TRESTLE C7 I7, HORSES A3 F8, STABLE F8 K3, SHOD A4 A1, PEGS K4 K1, ALP I4 K4"
}

test "every building can be raised from its pile, and within par" {
  plan = Plan.all[each(0..Plan.all.size)]
  var frame = Frame(pile_for(plan))
  for beam in helpers.beams(solution(plan)) { frame.lay(beam) }
  expect plan.is_reached_by(frame) and frame.letters_used() <= plan.par
  expect judge(Linkage.of(frame.beams, plan.stones())) is :braced
}

test "the woodshed's head start reaches the roof only with both posts, and doesn't stand" {
  var frame = Frame(pile_for(:woodshed)), reached = List<Bool>()
  for beam in Plan.woodshed.head_start() {
    frame.lay(beam)
    reached.push(Plan.woodshed.is_reached_by(frame))
  }

  expect reached == [false, true, true]
  expect judge(Linkage.of(frame.beams, Plan.woodshed.stones())) is :loose(_)
}
