import random
import ./helpers
import ./judgment { Judgment }

fn tried(plan: Plan, beams: [frame.Beam], open_lines: [Line]) -> Trial {
  Trial.of(plan, Frame.of(plans.letters_for(plan), beams), open_lines)
}

test "open lines are pegged to beams, to each other and to stones" {
  braced = tried(:woodshed, Plan.woodshed.head_start(), helpers.lines("F5 H3"))
  expect braced.verdict is :braced and braced.stars() == 2 and braced.letters() == 14
  taut = tried(:hen_coop, [], helpers.lines("C1 F1, F1 I1"))
  expect taut.verdict is :taut(_) and taut.stars() == 0 and taut.letters() == 7
  loose = tried(:hen_coop, [], helpers.lines("C1 F4"))
  expect loose.verdict is :loose(_) and loose.stars() == 1 and loose.letters() == 4
}

test "a frame gets its trial's verdict and letters, in whatever order it's spelled" {
  set_time_limit(120s)
  var dice = random.new(1), held = 0, folded = 0
  for plan in Plan.all {
    solution = helpers.beams(helpers.solution(plan))
    for missing in -1..solution.size {
      var beams = solution.filter(beam => solution.get(missing) != beam)
      dice.shuffle(edit beams)
      laid = dice.below(beams.size)
      trial = tried(plan, beams[..laid], beams[laid..].map(beam => beam.line))
      dice.shuffle(edit beams[laid..])
      judgment = Judgment.of(plan, Frame.of(plans.letters_for(plan), beams)) else continue
      expect trial.verdict == judgment.verdict and trial.letters() == judgment.frame.letters_used()
      if judgment.stands() { held += 1 } else { folded += 1 }
    }
  }

  expect held >= 9 and folded >= 15
}
