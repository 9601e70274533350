import test_tabs { css, open_tab }
import ./steps { drawn, pile }

with test_tabs

test "the page opens on the woodshed's three beams, pegged to each other and to the stones" {
  tab = open_tab("/")
  expect tab.texts(css(".beam text")).join("") == "BOARDSTRAWBEAMS"
  expect tab.texts(css(".peg text")).join("") == "BDSWBS"
  expect tab.count(css(".roof-point.reached")) == 2
}

test "Undo and Redo bring back the beams and the pile together" {
  tab = open_tab("/")
  expect tab.is_disabled("Undo")
  steps.lay(tab, "AIR F5 H3")
  tab.click("Take all down")
  expect drawn(tab) == "" and pile(tab) == "AAABDEEHILMNOOORRRSSTTW"
  tab.click("Undo")
  expect drawn(tab) == "BOARDSTRAWBEAMSAIR" and pile(tab) == "EHLNOORST"
  tab.press("ctrl+z")
  expect drawn(tab) == "BOARDSTRAWBEAMS"
  tab.click("Redo")
  expect drawn(tab) == "BOARDSTRAWBEAMSAIR"
  tab.press("ctrl+shift+z")
  tab.reload()
  expect drawn(tab) == ""
}

test "Undo doesn't reach into a raised frame, or another building" {
  tab = open_tab("/")
  steps.lay(tab, "AIR F5 H3")
  expect steps.raise(tab) == "It holds!"
  tab.press("ctrl+z")
  expect drawn(tab) == "BOARDSTRAWBEAMSAIR"
  tab.click("Next: the Hen Coop")
  expect tab.is_disabled("Undo")
}

test "a frame that was taken down can be brought back after a look at another building" {
  tab = open_tab("/")
  steps.lay(tab, "AIR F5 H3")
  tab.click("Take all down")
  tab.click("Stable")
  tab.click("Woodshed")
  tab.press("ctrl+z")
  expect drawn(tab) == "BOARDSTRAWBEAMSAIR"
}

test "the rules open and close" {
  tab = open_tab("/")
  tab.click("How to play")
  expect tab.is_visible("How to raise a barn") and tab.count(css("figure .beam")) == 7
  for control in ["Keep this line", "Try the sketch", "Trade a tile"] {
    expect tab.has_text(css("dialog"), control)
  }

  tab.click("Let's build")
  expect not tab.is_visible("How to raise a barn")
}

test "clicking and typing at random breaks nothing" {
  set_time_limit(120s)
  tab = open_tab("/")
  tab.set_frame_rate(4)
  tab.run_random_steps(120)
  expect tab.texts(css("h1")) == ["Raise a Barn of Words"]
}

test "the README's first building goes just as it's told" {
  tab = open_tab("/")
  expect steps.raise(tab) == "It folds!"
  tab.click("Back to work")
  steps.mark(tab, "F5 H3")
  tab.type("Word", "AIR")
  tab.click("Lay beam")
  expect pile(tab) == "EHLNOORST" and steps.raise(tab) == "It holds!"
  expect tab.texts(css(".score")) == ["14 letters. That wins the blue ribbon!"]
}
