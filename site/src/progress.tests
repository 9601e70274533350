test "the best frame decides the award" {
  var progress = Progress {}, awards = List<Award>()
  for letters in [8, 7, 12] {
    progress.record(:hen_coop, letters)
    awards.push(progress.award(:hen_coop))
  }

  expect awards == [:raised, :ribbon, :ribbon] and progress.award(:stable) == :not_yet
}

test "the next building is one that's still waiting" {
  var progress = Progress {}
  progress.record(:hen_coop, 7)
  expect progress.next_after(:woodshed) == :goat_shed
  expect progress.next_after(:great_barn) == :woodshed
  for plan in Plan.all { progress.record(plan, 30) }
  expect progress.next_after(:woodshed) is none
}

test "saved beams that break the rules are left out" {
  var progress = Progress {}
  progress.beams["hen_coop"] = ["SOIL C1 F4", "SOIL A8 D8", "TFAE A7 D7", "?", "LOFT F4 I1"]
  expect progress.frame_for(:hen_coop).beams.map(beam => beam.text())
    == ["SOIL C1 F4", "LOFT F4 I1"]
}
