import random
import ./helpers

test "the order in which beams were laid makes no difference, even to how they fall" {
  var beams = helpers.beams(helpers.solution(:great_barn))[..5].list()
  first = Judgment.of(:great_barn, Frame.of(plans.letters_for(:great_barn), beams))
  var dice = random.new(each(0..3))
  dice.shuffle(edit beams)
  second = Judgment.of(:great_barn, Frame.of(plans.letters_for(:great_barn), beams))
  expect first?.verdict is some(:loose(_)) and first?.verdict == second?.verdict
}
