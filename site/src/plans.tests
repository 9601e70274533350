import ./helpers
import ./pose { Linkage }
import ./verdict { judge }

test "every building can be raised from its pile, and within par" {
  plan = Plan.all[each(0..Plan.all.size)]
  var frame = Frame(letters_for(plan))
  for beam in helpers.beams(helpers.solution(plan)) { frame.lay(beam) }
  expect plan.is_reached_by(frame) and frame.letters_used() <= plan.par
  expect judge(Linkage.in_order(frame.lines(), plan.stones())) is :braced
}

test "the woodshed's head start reaches the roof only with both posts, and doesn't stand" {
  var frame = Frame(letters_for(:woodshed)), reached = List<Bool>()
  for beam in Plan.woodshed.head_start() {
    frame.lay(beam)
    reached.push(Plan.woodshed.is_reached_by(frame))
  }

  expect reached == [false, true, true]
  expect judge(Linkage.in_order(frame.lines(), Plan.woodshed.stones())) is :loose(_)
}
