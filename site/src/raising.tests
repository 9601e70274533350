import test_tabs { css, open_tab, wait }
import ./pose { Point }
import ./steps { drawn_at, meet }

with test_tabs

test "the unbraced rectangle folds to the grass, and its pegs stay together in the picture" {
  tab = open_tab("/")
  expect steps.raise(tab) == "It folds!"
  for _ in 0..16 {
    wait(500ms)
    expect meet(drawn_at(tab, "BOARD", "D1"), Point { x: 300.0, y: 700.0 })
    expect meet(drawn_at(tab, "STRAW", "H1"), Point { x: 700.0, y: 700.0 })
    expect meet(drawn_at(tab, "BOARD", "D5"), drawn_at(tab, "BEAMS", "D5"))
    expect meet(drawn_at(tab, "STRAW", "H5"), drawn_at(tab, "BEAMS", "H5"))
  }

  expect meet(drawn_at(tab, "BEAMS", "D5"), Point { x: 695.5, y: 760.0 })
  expect tab.is_visible("Every peg held, but BOARD, STRAW and BEAMS could still move.")
  expect tab.has_text(css("blockquote"), "make a triangle")
}

test "the fold can be stopped, wound back and played again" {
  tab = open_tab("/")
  _ = steps.raise(tab)
  tab.type("Wind the fold back and forth", "0")
  wait(2s)
  expect meet(drawn_at(tab, "BEAMS", "D5"), Point { x: 300.0, y: 300.0 })
  tab.click("Watch it again")
  wait(2s)
  expect drawn_at(tab, "BEAMS", "D5").x > 350.0
}

test "the beams that moved stay marked until a brace is added, and then the frame holds" {
  tab = open_tab("/")
  _ = steps.raise(tab)
  tab.click("Back to work")
  wait(2s)
  expect tab.count(css(".loose")) == 3
  expect meet(drawn_at(tab, "BEAMS", "D5"), Point { x: 300.0, y: 300.0 })
  steps.lay(tab, "AIR F5 H3")
  expect tab.count(css(".loose")) == 0
  expect steps.raise(tab) == "It holds!"
  expect tab.is_visible("The ropes are off, and not a beam can move.")
}

test "only the loose beam is blamed" {
  (beam, advice) = each(
    ("SON H5 J7", "“SON has only one peg, and swings on it.”"),
    ("SON A8 C8", "“SON isn't pegged to anything.”"),
  )
  tab = open_tab("/")
  steps.lay(tab, "AIR F5 H3, {beam}")
  expect steps.raise(tab) == "It folds!"
  expect tab.texts(css(".loose text")).join("") == "SON"
  expect tab.texts(css(".moved, blockquote"))
    == ["Every peg held, but SON could still move.", advice]
}

test "a beam that swings from a taut frame brings it down" {
  tab = open_tab("/")
  tab.click("Goat Shed")
  steps.lay(tab, "VEND H4 H1, SABERS D6 D1, ACE F5 H3, AHA D5 F5, RUM D2 F2, BLOC D4 G4, MEN F2 H2")
  steps.lay(tab, "ITS B6 D6")
  expect steps.raise(tab) == "It folds!"
  expect tab.texts(css(".moved, blockquote"))
    == ["Every peg held, but ITS could still move.", "“ITS has only one peg, and swings on it.”"]

  tab.click("Back to work")
  tab.click("Take down ITS B6 D6")
  expect steps.raise(tab) == "It holds!"
}

test "a frame that only just holds still holds when taut lines are strung across it" {
  set_time_limit(120s)
  tab = open_tab("/")
  tab.click("Stable")
  steps.lay(tab, "SLOE C1 F4, SKIMS C5 C1, STAR C5 F8, FORCED D3 I3, TURF D6 D3, EDGY I4 I1")
  var verdicts = List<Text>()
  for pair in ["PIER F6 F3, RAP F8 F6", "AWE G6 I4, BAA E8 G6", "ATE G6 G4, ECHO G4 G1"] {
    steps.lay(tab, pair)
    verdicts.push(steps.raise(tab))
    tab.click(css(".outcome footer > :first-child"))
  }

  expect verdicts == ["It holds!", "It holds!", "It holds!"]
}

// BAR and RUIN are pulled straight, and any sway would stretch them, but only by its fourth power.
test "a frame that can't move, but can't be proved to stand, is neither failed nor recorded" {
  set_time_limit(120s)
  tab = open_tab("/")
  tab.click("Bank Barn")
  steps.lay(tab, "SPAR C5 F2, PLEA D4 G7, PRO E1 G3, EASE F6 I3, OCEAN G3 K3, BAR F8 H6")
  steps.lay(tab, "RUIN H6 K3, SITS E4 H4, LOPS B4 E4, EON B5 D3, ELM B5 B3, CRY H3 J5, GUY H5 J5")
  expect steps.raise(tab) == "Too close to call!"
  expect tab.count(css(".silhouette.not_yet")) == 9
  tab.click("Back to work")
  expect tab.count(css(".beam")) == 13 and tab.count(css(".loose")) == 0
}

// The three trusses from A1 to K4 are very nearly in line.
test "a frame that has only a little play folds" {
  set_time_limit(120s)
  tab = open_tab("/")
  tab.click("Great Barn")
  steps.lay(tab, "OWN A1 C3, SWAB A2 D2, ALSO A4 A1, BIRTHS D2 I7, RATIO E5 I5, TENSES F1 K1")
  steps.lay(tab, "LEG H3 J5, HILL H6 H3, SIR I1 K3, ERE I4 K4, AGE I6 K4, ERAS K4 K1")
  steps.lay(tab, "PURR C7 F4, ECHO F8 I5")
  expect steps.raise(tab) == "It folds!"
}

// The two beams from D1 to I1 stay pulled straight while the posts sway.
test "a frame that sways beside a taut line folds, with or without a beam hung on it" {
  set_time_limit(120s)
  tab = open_tab("/")
  tab.click("Stable")
  steps.lay(tab, "PORCHES C7 C1, PYLON C7 G7, YIELDED D7 D1, DAB D1 F1, CLAUSE C4 H4, SET G4 I4")
  steps.lay(tab, "BARING F1 K1")
  expect steps.raise(tab) == "It folds!"
  tab.click("Back to work")
  steps.lay(tab, "TSK I4 I2")
  expect steps.raise(tab) == "It folds!"
  expect tab.texts(css(".moved"))
    == ["Every peg held, but PORCHES, PYLON, YIELDED, CLAUSE, SET and TSK could still move."]
  wait(8s)
  expect drawn_at(tab, "PORCHES", "C7").y > 700.0
  expect meet(drawn_at(tab, "SET", "I4"), drawn_at(tab, "TSK", "I4"))
}

test "two posts that can sway fold, though a taut line holds one of them at its foot" {
  set_time_limit(120s)
  tab = open_tab("/")
  tab.click("Stable")
  steps.lay(tab, "PORCHES C7 C1, PONY C7 F7, OBLIGED D7 D1, CISTERN C4 I4, DIM D1 F1, FURL F6 I3")
  steps.lay(tab, "LAD I3 I1, MEAD F1 I1")
  expect steps.raise(tab) == "It folds!"
  wait(8s)
  expect drawn_at(tab, "PORCHES", "C7").x > 400.0
  expect meet(drawn_at(tab, "OBLIGED", "D1"), Point { x: 300.0, y: 700.0 })
}

// The grass is at 760. The spliced beams are whipped round as one end of them lands.
test "a fold goes on until a beam that's pegged to nothing lies on the grass" {
  tab = open_tab("/")
  tab.click("Hen Coop")
  steps.lay(tab, "REFINES B2 H2, FINEST D2 I2, COUPON F7 F2, LAD A8 C8")
  expect steps.raise(tab) == "It folds!"
  wait(8s)
  for (word, end) in [("LAD", "A8"), ("LAD", "C8"), ("COUPON", "F7"), ("COUPON", "F2")] {
    expect drawn_at(tab, word, end).y.is_near(760.0, 1.0)
  }
}

test "a slow topple is cut off after eight seconds, just short of the grass" {
  tab = open_tab("/")
  tab.click("Hen Coop")
  steps.lay(tab, "AUDIO F4 J8, INSPECT I7 I1")
  expect steps.raise(tab) == "It folds!"
  expect tab.is_visible("“A frame has to be pegged to at least two stones.”")
  slider = "Wind the fold back and forth"
  expect tab.attribute(slider, "min") == "0" and tab.attribute(slider, "max") == "479"
  tab.type(slider, "479")
  expect (760.0 - drawn_at(tab, "INSPECT", "I7").y).is_near(67.0, 5.0)
}

test "a frame can't be raised until it reaches every roof point" {
  tab = open_tab("/")
  tab.click("Take down STRAW H5 H1")
  expect tab.is_visible("2 of 2 roof points") and steps.raise(tab) == "It folds!"
  expect tab.is_visible("“A frame has to be pegged to at least two stones.”")
  tab.click("Back to work")
  tab.click("Take down BEAMS D5 H5")
  expect tab.is_visible("1 of 2 roof points") and tab.is_disabled("Raise the frame")
}

test "nothing can be laid while the neighbors haul" {
  tab = open_tab("/")
  steps.mark(tab, "A1 C3")
  expect tab.count(css("#grid, #word, .marked")) == 3
  tab.click("Raise the frame")
  expect tab.is_visible("Heave! Heave! Heave!") and tab.count(css("#grid, #word, .marked")) == 0
}

test "with reduced motion, the end of the fold is shown without the fall" {
  tab = open_tab("/")
  tab.set_reduced_motion(true)
  tab.click("Raise the frame")
  wait(1s)
  expect meet(drawn_at(tab, "BEAMS", "D5"), Point { x: 695.5, y: 760.0 })
}

test "a frame that falls off the grid stays in sight on a phone" {
  tab = open_tab("/")
  tab.resize(390, 800)
  tab.set_reduced_motion(true)
  expect steps.raise(tab) == "It folds!"
  box = tab.bounding_box(css(".frame"))
  expect box.x >= 0.0 and box.x + box.width <= 390.0
}
