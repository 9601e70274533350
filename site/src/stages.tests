import ./helpers

test "a verdict goes if its frame or its building changes" {
  judgment = helpers.judged(:woodshed, helpers.solution(:woodshed))
  attempt = Attempt.judged(judgment)
  var frame = copy judgment.frame
  expect attempt.stage_for(:woodshed, frame) is :standing(false)
  expect attempt.stage_for(:goat_shed, frame) is :building
  frame.take_down(helpers.beam("AIR F5 H3"))
  expect attempt.stage_for(:woodshed, frame) is :building
}
