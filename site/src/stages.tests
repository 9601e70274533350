import ./helpers

test "a verdict goes if its frame or its building changes" {
  judgment = helpers.judged(:woodshed, helpers.solution(:woodshed))
  attempt = Attempt.judged(judgment)
  var frame = copy judgment.frame
  expect attempt.stage_for(:woodshed, frame, []) is :raised(:standing(false))
  expect attempt.stage_for(:goat_shed, frame, []) is :building
  frame.take_down(helpers.beam("AIR F5 H3"))
  expect attempt.stage_for(:woodshed, frame, []) is :building
}

test "a trial goes if its open lines, its frame or its building change" {
  (frame, open_lines) = (Frame("AIR"), helpers.lines("C1 F4"))
  attempt = Attempt.tried(Trial.of(:hen_coop, frame, open_lines))
  expect attempt.stage_for(:hen_coop, frame, open_lines)
    is :tried(:folding(_), Tally { stars: 1, letters: 4 })
  expect attempt.stage_for(:hen_coop, frame, helpers.lines("C1 F4, F4 I1")) is :building
  expect attempt.stage_for(:stable, frame, open_lines) is :building
  expect attempt.stage_for(:hen_coop, Frame.of("AIR", helpers.beams("AIR A8 C8")), open_lines)
    is :building
}

test "an attempt that's over shows nothing, but is still about its frame, and a trial about its lines" {
  judgment = helpers.judged(:woodshed, helpers.solution(:woodshed))
  (frame, open_lines) = (judgment.frame, helpers.lines("A8 C8"))
  (attempt, minds_chalk) = each(
    (Attempt.judged(judgment), false),
    (Attempt.tried(Trial.of(:woodshed, frame, open_lines)), true),
  )
  over = attempt.ended()
  expect over.stage_for(:woodshed, frame, open_lines) is :building
  expect over.is_about(:woodshed, frame, open_lines)
  expect over.is_about(:woodshed, frame, []) == not minds_chalk
  expect not over.is_about(:woodshed, Frame(frame.pile), open_lines)
  expect not over.is_about(:stable, frame, open_lines)
}
