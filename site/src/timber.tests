// These go by the picture and the beams' squares alone, and not by the page's own list of pegs.
import json
import test_tabs { BrowserTab, css, open_tab }
import ./frame { Frame }
import ./helpers
import ./plans { Plan }
import ./pose { Point }
import ./progress { Progress }
import ./steps { drawn_at, laid_at, meet }

with test_tabs

const slider = "Wind the fold back and forth"

fn open_on(plan: Plan, beams: [Beam]) -> BrowserTab {
  var saved = Progress()
  saved.save_beams(plan, beams)
  tab = open_tab("/")
  tab.store(:local, "barn-of-words", json.encode(saved))
  tab.click(plan.title)
  tab
}

fn expect_whole(tab: BrowserTab, beams: [Beam], stones: [Square]) {
  for index, beam in beams {
    (start, end) = (beam.line.start, beam.line.end())
    length =
      (drawn_at(tab, beam.word, end.name()) - drawn_at(tab, beam.word, start.name())).length()
    expect length.is_near((laid_at(end) - laid_at(start)).length(), 0.05)

    for stone in stones.filter(it => beam.line.covers(it)) {
      expect meet(drawn_at(tab, beam.word, stone.name()), laid_at(stone))
    }

    for other in beams[..index] {
      for shared in beam.line.squares().filter(it => other.line.covers(it)) {
        expect meet(
          drawn_at(tab, beam.word, shared.name()),
          drawn_at(tab, other.word, shared.name()),
        )
      }
    }
  }
}

test "a peg is drawn just where a beam shares a square or lies on a stone" {
  plan = Plan.all[each(0..Plan.all.size)]
  beams = helpers.beams(helpers.solution(plan))
  tab = open_on(plan, beams)
  for beam in beams {
    for square in beam.line.squares() {
      is_pegged = plan.stones().has(square) or beams.count(it => it.line.covers(square)) > 1
      place = "translate({100 * square.x}.0 {100 * square.y}.0)"
      expect (tab.count(css("[data-word={beam.word}] > .peg[transform='{place}'] > circle")) == 1)
        == is_pegged
    }
  }
}

test "every building that lacks a beam folds with its pegs together and its beams whole" {
  set_time_limit(120s)
  var tried = 0
  for plan in Plan.all {
    solution = helpers.beams(helpers.solution(plan))
    for missing in solution {
      beams = solution.filter(beam => beam != missing)
      if not plan.is_reached_by(Frame.of(plans.letters_for(plan), beams)) { continue }
      tab = open_on(plan, beams)
      expect steps.raise(tab) == "It folds!"
      last = tab.attribute(slider, "max")?.to_int() else panic("the slider has no end")
      for quarter in 0..=4 {
        tab.type(slider, "{last * quarter / 4}")
        expect_whole(tab, beams, plan.stones())
      }

      ends = beams.flat_map(beam => [(beam.word, beam.line.start), (beam.word, beam.line.end())])
      expect ends.any(
        ((word, end)) => (drawn_at(tab, word, end.name()) - laid_at(end)).length() > 10.0
      )
      tab.close()
      tried += 1
    }
  }

  expect tried >= 15
}

fn middle_of_peg(tab: BrowserTab, word: Str, place: Str) -> Point {
  box = tab.bounding_box(css("[data-word={word}] > [transform='translate({place})'] > circle"))
  Point { x: box.x + box.width / 2.0, y: box.y + box.height / 2.0 }
}

test "a real browser draws both holes of a folding peg in one place" {
  tab = open_tab("/")
  expect steps.raise(tab) == "It folds!"
  tab.type(slider, "0")
  upright = middle_of_peg(tab, "BEAMS", "300.0 300.0")
  tab.type(slider, "120")
  leaning = middle_of_peg(tab, "BEAMS", "300.0 300.0")
  expect leaning.x > upright.x + 50.0
  expect meet(leaning, middle_of_peg(tab, "BOARD", "300.0 300.0"))
}
