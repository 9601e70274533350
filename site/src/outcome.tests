import test_tabs { css, open_tab, wait }
import ./steps { chalked, chalked_at, drawn_at, keep, laid_at, meet, try_sketch }
import ./helpers { square }

with test_tabs

test "a sketch that would hold holds nothing up, and wins nothing, until it's spelled" {
  tab = open_tab("/")
  expect not tab.is_visible("Try the sketch")
  keep(tab, "F5 H3")
  saved = tab.stored(:local, "barn-of-words")
  expect try_sketch(tab)
    == ["It would hold", "2 of 2 stars, and 14 letters. That's within the ribbon's 14."]
  expect tab.count(css(".sketched .peg")) == 2 and tab.count(css(".cladding, .hauling")) == 0
  tab.click("Back to work")
  expect tab.texts(css(".left")) == ["10 of 23 left"] and tab.count(css(".silhouette.not_yet")) == 9
  expect tab.stored(:local, "barn-of-words") == saved

  expect steps.raise(tab) == "It folds!" and chalked(tab) == ""
  expect tab.is_visible("Every peg held, but BOARD, STRAW and BEAMS could still move.")
  tab.click("Back to work")
  steps.lay(tab, "AIR F5 H3")
  expect not tab.is_visible("Try the sketch") and steps.raise(tab) == "It holds!"
  tab.click("Keep tinkering")
  tab.click("Take down AIR F5 H3")
  expect chalked(tab) == "F5 H3" and tab.is_visible("Try the sketch")
}

test "a line swings on its stone, and stays marked until another braces it" {
  tab = open_tab("/")
  tab.click("Hen Coop")
  keep(tab, "C1 F4")
  expect try_sketch(tab)
    == ["It would fold", "1 of 1 stars, and 4 letters. That's within the ribbon's 7."]
  wait(8s)
  expect meet(chalked_at(tab, "C1 F4", "C1"), laid_at(square("C1")))
  expect chalked_at(tab, "C1 F4", "F4").y > 700.0
  expect tab.is_visible("Every peg would hold, but C1 F4 could still move.")
  tab.type("Wind the fold back and forth", "0")
  expect meet(chalked_at(tab, "C1 F4", "F4"), laid_at(square("F4")))

  tab.click("Back to work")
  expect tab.count(css(".sketched.loose")) == 1
  keep(tab, "F4 I1")
  expect tab.count(css(".loose")) == 0
  expect try_sketch(tab)
    == ["It would hold", "1 of 1 stars, and 7 letters. That's within the ribbon's 7."]
  tab.click("Back to work")
  expect tab.is_disabled("Raise the frame")
}

test "taut lines would hold, though they reach no star" {
  tab = open_tab("/")
  tab.click("Hen Coop")
  keep(tab, "C1 F1, F1 I1")
  expect try_sketch(tab)
    == ["It would hold", "0 of 1 stars, and 7 letters. That's within the ribbon's 7."]
  expect tab.count(css(".roof-point:not(.reached)")) == 1
}

test "beams and lines fold together, with their pegs in place" {
  tab = open_tab("/")
  keep(tab, "D3 H3")
  expect try_sketch(tab)
    == ["It would fold", "2 of 2 stars, and 16 letters. That's over the ribbon's 14."]
  for _ in 0..8 {
    wait(1s)
    expect meet(chalked_at(tab, "D3 H3", "D3"), drawn_at(tab, "BOARD", "D3"))
    expect meet(chalked_at(tab, "D3 H3", "H3"), drawn_at(tab, "STRAW", "H3"))
  }

  expect chalked_at(tab, "D3 H3", "D3").y > 700.0
  expect tab.is_visible("Every peg would hold, but BOARD, STRAW, BEAMS and D3 H3 could still move.")
}

test "only the loose line is blamed" {
  tab = open_tab("/")
  keep(tab, "H5 J7, F5 H3")
  _ = try_sketch(tab)
  expect tab.texts(css("blockquote")) == ["“H5 J7 has only one peg, and swings on it.”"]
  tab.click("Back to work")
  expect tab.count(css(".loose")) == 1 and tab.count(css(".loose[data-line='H5 J7']")) == 1
}

test "a trial says when the whole would take more than the pile" {
  (last, tally) = each(
    ("A6 D6", "0 of 1 stars, and 16 letters. That's over the ribbon's 7."),
    (
      "A6 E6",
      "0 of 1 stars, and 17 letters. That's over the ribbon's 7. It's more than the whole pile of 16.",
    ),
  )
  tab = open_tab("/")
  tab.click("Hen Coop")
  keep(tab, "A8 F8, A7 F7, {last}")
  expect try_sketch(tab) == ["It would fold", tally]
}

test "a sketch that sways beside a taut line would fold" {
  set_time_limit(120s)
  tab = open_tab("/")
  tab.click("Stable")
  keep(tab, "C7 C1, C7 G7, D7 D1, D1 F1, C4 H4, G4 I4, F1 K1, I4 I2")
  expect try_sketch(tab)[0] == "It would fold"
  wait(8s)
  expect chalked_at(tab, "C7 C1", "C7").y > 700.0
}

test "a trial's fold goes on until a line that's pegged to nothing lies on the grass" {
  set_time_limit(120s)
  tab = open_tab("/")
  tab.click("Corn Crib")
  keep(tab, "D8 J2, D1 G1, G1 J1, I3 K1, J5 J2, J3 J1, A8 C8")
  expect try_sketch(tab)[0] == "It would fold"
  wait(8s)
  for end in ["A8", "C8"] { expect chalked_at(tab, "A8 C8", end).y.is_near(760.0, 1.0) }
}

test "a sketch that would hold still would, with a triangle added to it" {
  set_time_limit(120s)
  tab = open_tab("/")
  tab.click("Cart Porch")
  keep(tab, "B3 B1, C5 C1, H4 H1, I5 I1, C1 I1, A2 E2, B3 G3, F2 I5")
  expect try_sketch(tab)[0] == "It would hold"
  tab.click("Back to work")
  keep(tab, "A5 A1")
  expect try_sketch(tab)[0] == "It would fold"
  expect tab.texts(css(".moved")) == ["Every peg would hold, but A5 A1 could still move."]
  tab.click("Back to work")
  keep(tab, "A3 D6")
  expect try_sketch(tab)[0] == "It would hold"
  expect tab.count(css(".loose")) == 0
}

test "a sketch can be too close to call" {
  set_time_limit(120s)
  tab = open_tab("/")
  tab.click("Bank Barn")
  steps.lay(tab, "SPAR C5 F2, PLEA D4 G7, PRO E1 G3, EASE F6 I3, OCEAN G3 K3, BAR F8 H6")
  keep(tab, "H6 K3, E4 H4, B4 E4, B5 D3, B5 B3, H3 J5, H5 J5")
  expect try_sketch(tab)[0] == "Too close to call"
}

test "a trial goes when another tab changes the sketch, and doesn't come back" {
  (tab, other) = (open_tab("/"), open_tab("/"))
  keep(tab, "F5 H3")
  expect try_sketch(tab)[0] == "It would hold"
  other.click("Rub out F5 H3")
  wait(100ms)
  other.click("Undo")
  wait(100ms)
  expect tab.count(css(".outcome h3")) == 0 and try_sketch(tab)[0] == "It would hold"
}

test "another tab's chalk doesn't stop a raising, or take its ribbon" {
  (tab, other) = (open_tab("/"), open_tab("/"))
  steps.lay(tab, "AIR F5 H3")
  tab.set_frame_rate(10)
  tab.click("Raise the frame")
  wait(1s)
  keep(other, "A8 C8")
  wait(4s)
  expect tab.is_visible("It holds!") and tab.is_visible("Woodshed, blue ribbon")
  expect chalked(other) == "A8 C8"
}

test "a raising's loose beams stay marked while lines are kept, until something is tried" {
  tab = open_tab("/")
  expect steps.raise(tab) == "It folds!"
  tab.click("Back to work")
  expect tab.count(css(".beam.loose")) == 3
  keep(tab, "F5 H3")
  expect tab.count(css(".beam.loose")) == 3
  expect try_sketch(tab)[0] == "It would hold"
  tab.click("Back to work")
  expect tab.count(css(".loose")) == 0
}

test "a trial's loose parts stay marked through a trade, until another line is kept" {
  tab = open_tab("/")
  keep(tab, "D3 H3")
  expect try_sketch(tab)[0] == "It would fold"
  tab.click("Back to work")
  expect tab.count(css(".beam.loose")) == 3 and tab.count(css(".sketched.loose")) == 1
  steps.trade(tab, "H", "M")
  expect tab.count(css(".beam.loose")) == 3 and tab.count(css(".sketched.loose")) == 1
  keep(tab, "A8 C8")
  expect tab.count(css(".loose")) == 0
}

test "one line between two posts would hold a frame that sways beside a taut line" {
  set_time_limit(120s)
  tab = open_tab("/")
  tab.click("Stable")
  steps.lay(tab, "PORCHES C7 C1, PYLON C7 G7, YIELDED D7 D1, DAB D1 F1, CLAUSE C4 H4, SET G4 I4")
  steps.lay(tab, "BARING F1 K1")
  keep(tab, "C7 E5")
  expect try_sketch(tab)
    == ["It would hold", "3 of 3 stars, and 30 letters. That's over the ribbon's 21."]
}

test "a trial shows the stars unless it folds, and then shows where the frame was" {
  (line, stars, outlines) = each(("F5 H3", 2, 0), ("D3 H3", 0, 4))
  tab = open_tab("/")
  keep(tab, line)
  _ = try_sketch(tab)
  expect tab.count(css(".roof-point.reached")) == stars and tab.count(css(".as-laid")) == outlines
}
