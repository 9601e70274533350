import ./helpers { judged, solution }

test "the best frame decides the award" {
  var progress = Progress(), awards = List<Award>()
  for brace in ["", ", DOORS D1 H5", ", AIR F5 H3", ", DOORS D1 H5", ""] {
    progress.record(judged(:woodshed, "BOARD D5 D1, STRAW H5 H1, BEAMS D5 H5{brace}"))
    awards.push(progress.award(:woodshed))
  }

  expect awards == [:not_yet, :raised, :ribbon, :ribbon, :ribbon]
  expect progress.best.get("woodshed") == 14 and progress.award(:stable) == :not_yet
}

test "the next building is one that's still waiting" {
  var progress = Progress()
  progress.record(judged(:hen_coop, solution(:hen_coop)))
  expect progress.next_after(:woodshed) == :goat_shed
  expect progress.next_after(:great_barn) == :woodshed
  for plan in Plan.all { progress.record(judged(plan, solution(plan))) }
  expect progress.next_after(:woodshed) is none
}

test "saved beams that break the rules are left out" {
  var progress = Progress {}
  progress.beams["hen_coop"] = ["SOIL C1 F4", "SOIL A8 D8", "TFAE A7 D7", "?", "LOFT F4 I1"]
  expect progress.frame_for(:hen_coop).beams.map(beam => beam.text())
    == ["SOIL C1 F4", "LOFT F4 I1"]
}

test "any sketch comes back from a save as it was" (seed: u16) {
  sketch = Sketch.of(helpers.random_frame(seed).0)
  var progress = Progress()
  progress.keep_sketch(:stable, sketch)
  loaded = json.decode<Progress>(json.encode(progress))
  expect loaded.sketch_for(:stable) == sketch and loaded.sketch_for(:woodshed).lines.is_empty()
}

test "saved lines that break the rules are left out" {
  var progress = Progress {}
  progress.sketches["stable"] = ["A8 E8", "B8 D8", "A1 B1", "A1 K1", "A1 B3", "?", "C1 F4"]
  expect progress.sketch_for(:stable).lines == helpers.lines("A8 E8, C1 F4")
}
