import test_tabs { css, open_tab, wait }
import ./steps { chalked, drawn, guidance, keep, kept, pile }

with test_tabs

test "a kept line takes no letters, is hidden by its beam, and shows again when that's taken down" {
  tab = open_tab("/")
  keep(tab, "F5 H3")
  expect chalked(tab) == "F5 H3" and kept(tab) == "F5 H3"
  expect tab.count(css(".sketched rect[transform='translate(600.0 400.0) rotate(45)']")) == 1
  expect tab.texts(css(".left, .kept")) == ["10 of 23 left", "1 of 12 lines"]
  expect tab.count(css(".marked")) == 0 and tab.is_focused(css("#grid"))
  expect tab.texts(css(".spoken")) == ["H3, letter R, chalk"]

  steps.lay(tab, "AIR F5 H3")
  expect chalked(tab) == "" and kept(tab) == "F5 H3" and tab.is_disabled("F5 H3 is spelled")
  tab.reload()
  tab.click("Take down AIR F5 H3")
  expect chalked(tab) == "F5 H3"
  tab.click("Take all down")
  expect chalked(tab) == "F5 H3" and drawn(tab) == ""
}

test "a longer line replaces a shorter one, and a sketch holds twelve" {
  set_time_limit(120s)
  tab = open_tab("/")
  tab.click("Stable")
  keep(tab, "A8 C8, A8 E8")
  expect kept(tab) == "A8 E8"
  keep(tab, "B8 D8")
  expect guidance(tab) == "The sketch already has that line, along A8 E8." and kept(tab) == "A8 E8"
  tab.click("Undo")
  expect kept(tab) == "A8 C8"

  for row in 1..=7 { keep(tab, "A{row} C{row}") }
  for row in 1..=4 { keep(tab, "E{row} G{row}") }
  twelve = kept(tab)
  keep(tab, "E5 G5")
  expect guidance(tab) == "A sketch has room for 12 lines. Rub one out first."
  expect kept(tab) == twelve and tab.count(css(".sketched")) == 12
  keep(tab, "A8 E8")
  expect kept(tab) == twelve.replace("A8 C8, ", "") + ", A8 E8"
}

test "a line along a beam is refused" {
  tab = open_tab("/")
  keep(tab, "D4 D2")
  expect guidance(tab) == "There's already a beam along that line." and kept(tab) == ""
  expect tab.is_disabled("Undo")
}

test "an open line can be marked from the list, and spelled" {
  tab = open_tab("/")
  keep(tab, "D1 H5, F5 H3")
  tab.click("Spell F5 H3")
  expect tab.is_focused("Word") and tab.attribute(css("#word"), "placeholder") == "A·R"
  tab.type("Word", "air")
  tab.press("enter")
  expect drawn(tab) == "BOARDSTRAWBEAMSAIR" and chalked(tab) == "D1 H5"
}

test "lines are rubbed out singly or all at once, in one history with the beams" {
  tab = open_tab("/")
  keep(tab, "A8 C8, F5 H3, A3 A1")
  steps.lay(tab, "AIR F5 H3")
  tab.click("Rub out F5 H3")
  tab.click("Rub out the sketch")
  expect kept(tab) == "" and pile(tab) == "EHLNOORST"

  var seen = List<(Text, Text)>()
  for step in ["Undo", "Undo", "Undo", "Undo", "Redo", "Redo"] {
    tab.click(step)
    seen.push((kept(tab), drawn(tab).replace("BOARDSTRAWBEAMS", "")))
  }

  all = "A8 C8, F5 H3, A3 A1"
  expect seen == [
    ("A8 C8, A3 A1", "AIR"),
    (all, "AIR"),
    (all, ""),
    ("A8 C8, F5 H3", ""),
    (all, ""),
    (all, "AIR"),
  ]
}

test "tabs share a sketch, and Undo doesn't erase another tab's line" {
  (tab, other) = (open_tab("/"), open_tab("/"))
  keep(tab, "A3 A1")
  wait(100ms)
  keep(other, "B3 B1")
  wait(100ms)
  expect chalked(tab) == "A3 A1, B3 B1" and tab.is_disabled("Undo")
  other.click("Undo")
  wait(100ms)
  expect chalked(tab) == "A3 A1"
}

test "keeping a line doesn't lose a beam that another tab has only just laid" {
  tab = open_tab("/")
  tab.store(:local, "barn-of-words", `{"beams":{"woodshed":["AIR F5 H3"]}}`, is_heard: false)
  keep(tab, "A3 A1")
  tab.reload()
  expect drawn(tab) == "AIR" and chalked(tab) == "A3 A1"
}

test "chalk doesn't reach a star" {
  tab = open_tab("/")
  tab.click("Hen Coop")
  keep(tab, "C1 F4, F4 I1")
  expect tab.is_visible("0 of 1 roof point") and tab.is_disabled("Raise the frame")
  expect tab.count(css(".roof-point.reached")) == 0
  tab.reload()
  expect chalked(tab) == "C1 F4, F4 I1"
  tab.click("Woodshed")
  expect chalked(tab) == "" and kept(tab) == ""
}

test "a line can be kept, marked and rubbed out by keyboard alone" {
  tab = open_tab("/")
  steps.mark(tab, "F5 H3")
  for key in ["tab", "tab", "enter"] { tab.press(key) }
  expect kept(tab) == "F5 H3" and tab.is_focused(css("#grid"))
  tab.press_in("Spell F5 H3", "enter")
  expect guidance(tab).starts_with("3 letters, sloping down.") and tab.is_focused("Word")
  tab.press_in("Rub out F5 H3", "enter")
  expect kept(tab) == ""
}

test "keeping a line drops its word, unless the line is refused" {
  tab = open_tab("/")
  steps.mark(tab, "F5 H3")
  tab.type("Word", "AIR")
  tab.click("Keep this line")
  expect kept(tab) == "F5 H3" and drawn(tab) == "BOARDSTRAWBEAMS" and tab.value("Word") == ""
  expect tab.texts(css(".left")) == ["10 of 23 left"]

  steps.mark(tab, "D4 D2")
  tab.type("Word", "OAR")
  tab.click("Keep this line")
  expect guidance(tab) == "There's already a beam along that line." and kept(tab) == "F5 H3"
  expect tab.count(css(".refused")) == 1 and tab.value("Word") == "OAR"
}
