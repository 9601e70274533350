import ./helpers

test "a verdict goes if its frame or its building changes" {
  judgment = helpers.judged(:woodshed, helpers.solution(:woodshed))
  attempt = Attempt.judged(judgment)
  var frame = copy judgment.frame
  expect attempt.stage_for(:woodshed, frame, []) is :standing(false)
  expect attempt.stage_for(:goat_shed, frame, []) is :building
  frame.take_down(helpers.beam("AIR F5 H3"))
  expect attempt.stage_for(:woodshed, frame, []) is :building
}

test "a trial goes if its open lines, its frame or its building change" {
  (frame, open_lines) = (Frame("AIR"), helpers.lines("C1 F4"))
  attempt = Attempt.tried(Trial.of(:hen_coop, frame, open_lines))
  expect attempt.stage_for(:hen_coop, frame, open_lines) is :tried(_)
  expect attempt.stage_for(:hen_coop, frame, helpers.lines("C1 F4, F4 I1")) is :building
  expect attempt.stage_for(:stable, frame, open_lines) is :building
  expect attempt.stage_for(:hen_coop, Frame.of("AIR", helpers.beams("AIR A8 C8")), open_lines)
    is :building
}
