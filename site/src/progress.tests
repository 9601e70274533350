import random
import ./helpers { judged, solution }
import ./shapes

test "the best frame decides the award" {
  var progress = Progress(), awards = List<Award>()
  for brace in ["", ", DOORS D1 H5", ", AIR F5 H3", ", DOORS D1 H5", ""] {
    progress.record(judged(:woodshed, "BOARD D5 D1, STRAW H5 H1, BEAMS D5 H5{brace}"))
    awards.push(progress.award(:woodshed))
  }

  expect awards == [:not_yet, :raised, :ribbon, :ribbon, :ribbon]
  expect progress.best.get("woodshed") == 14 and progress.award(:stable) == :not_yet
}

test "the next building is one that's still waiting" {
  var progress = Progress()
  progress.record(judged(:hen_coop, solution(:hen_coop)))
  expect progress.next_after(:woodshed) == :goat_shed
  expect progress.next_after(:great_barn) == :woodshed
  for plan in Plan.all { progress.record(judged(plan, solution(plan))) }
  expect progress.next_after(:woodshed) is none
}

test "saved beams that break the rules are left out" {
  var progress = Progress {}
  progress.beams["hen_coop"] = ["SOIL C1 F4", "SOIL A8 D8", "TFAE A7 D7", "?", "LOFT F4 I1"]
  expect progress.frame_for(:hen_coop).beams.map(beam => beam.text())
    == ["SOIL C1 F4", "LOFT F4 I1"]
}

test "any sketch comes back from a save as it was" (seed: u16) {
  sketch = Sketch.of(shapes.random_shape(seed).lines)
  var progress = Progress()
  progress.save_sketch(:stable, sketch)
  loaded = json.decode<Progress>(json.encode(progress))
  expect loaded.sketch_for(:stable) == sketch and loaded.sketch_for(:woodshed).lines.is_empty()
}

test "saved lines that break the rules are left out" {
  var progress = Progress {}
  progress.sketches["stable"] = ["A8 E8", "B8 D8", "A1 B1", "A1 K1", "A1 B3", "?", "C1 F4"]
  expect progress.sketch_for(:stable).lines == helpers.lines("A8 E8, C1 F4")
}

fn trade(edit progress: Progress, plan: Plan, given: Capital, got: Capital) {
  var pile = progress.pile_for(plan)
  pile.make_trade(given, got, progress.frame_for(plan))
  progress.save_pile(plan, pile)
}

test "any trade comes back from a save, and trading to and fro leaves every beam" (seed: u16) {
  var dice = random.new(seed), progress = Progress()
  plan = Plan.all[dice.below(Plan.all.size)]
  beams = helpers.beams(solution(plan))
  progress.save_beams(plan, beams)
  frame = progress.frame_for(plan)
  spare = frame.pile.bytes.filter(letter => frame.left(letter) > 0)
  given = Capital(spare[dice.below(spare.size)])
  got = Capital('A' + (Int(given - 'A') + 1 + dice.below(25)) % 26)
  trade(edit progress, plan, given, got)

  var loaded = json.decode<Progress>(json.encode(progress))
  (before, some(after)) = frame.pile.cut(given) else panic("it's in the pile")
  expect loaded.frame_for(plan).pile.bytes == "{before}{after}{Char(got)}".bytes.sorted()
  expect loaded.frame_for(plan).beams == beams

  loaded.save_pile(plan, Pile(plans.letters_for(plan)))
  expect loaded.frame_for(plan) == frame
}

test "a trade leaves the neighbors' head start" {
  var progress = Progress()
  trade(edit progress, :woodshed, 'H', 'M')
  expect progress.frame_for(:woodshed).beams == Plan.woodshed.head_start()
}

test "a saved trade that breaks the rules is left out" {
  var progress = Progress {}
  progress.trades["hen_coop"] = each("", "U", "UU", "BU", "ub", "U?", "UÉ", "UBCW")
  expect progress.pile_for(:hen_coop) == Pile("ACDEEFILNOOPRSTU")
}

test "a saved beam that was left out doesn't turn up with a trade" {
  var progress = Progress {}
  progress.beams["hen_coop"] = ["BARN C1 F4", "NEST F4 I1"]
  trade(edit progress, :hen_coop, 'U', 'B')
  expect progress.frame_for(:hen_coop).beams == helpers.beams("NEST F4 I1")
}
