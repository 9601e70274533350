import test_tabs { BrowserTab, css, open_tab }
import ./fingers { drag, open_on_phone, pick, slide, spot, touch }
import ./steps { drawn, guidance, mark }

with test_tabs

fn point(tab: BrowserTab, name: Str) {
  (x, y) = spot(tab, name)
  tab.point_at(css("#grid"), x, y)
}

test "a drag marks a line, and the word can be typed at once" {
  tab = open_tab("/")
  point(tab, "H5")
  tab.pointer_down()
  point(tab, "D1")
  tab.pointer_up()
  point(tab, "A8")
  expect guidance(tab).starts_with("5 letters, sloping up.") and tab.is_focused("Word")
  tab.type("Word", "doors")
  tab.press("enter")
  expect drawn(tab).ends_with("DOORS")
}

test "a click on each end marks a line" {
  tab = open_tab("/")
  for end in ["A8", "A6"] {
    point(tab, end)
    tab.pointer_down()
    tab.pointer_up()
  }

  expect guidance(tab).starts_with("3 letters, down.")
}

test "a finger marks a line on a phone, without calling up the keyboard" {
  tab = open_on_phone("Woodshed")
  drag(tab, "D5", "H1")
  expect guidance(tab).starts_with("5 letters, sloping down.") and not tab.is_focused("Word")
  expect not tab.overflows_horizontally(css("html"))
}

test "a pinch on the grid leaves the marked line and its word" {
  set_time_limit(120s)
  tab = open_on_phone("Hen Coop")
  drag(tab, "C1", "F4")
  pick(tab, "SOI")
  touch(tab, "D6")
  touch(tab, each("G5", "H6"), finger: 2)
  slide(tab, "B7")
  tab.finger_up()
  tab.finger_up(finger: 2)
  expect tab.value("Word") == "SOI" and guidance(tab).starts_with("4 letters, sloping up.")
  pick(tab, "L")
  tab.tap("Lay beam")
  expect tab.is_visible("Take down SOIL C1 F4")
}

test "a pinch leaves a line's first end, and a tap still finishes the line" {
  set_time_limit(120s)
  tab = open_on_phone("Hen Coop")
  touch(tab, "C1")
  tab.finger_up()
  touch(tab, "C4")
  touch(tab, "G5", finger: 2)
  slide(tab, "B5")
  tab.finger_up()
  tab.finger_up(finger: 2)
  expect guidance(tab) == "Now pick the beam's other end."
  touch(tab, "F4")
  tab.finger_up()
  pick(tab, "SOIL")
  tab.tap("Lay beam")
  expect tab.is_visible("Take down SOIL C1 F4")
}

// All that shows of the beam that's being marked and spelled.
fn draft_in(tab: BrowserTab) -> List<Text?> {
  marks = [".start", ".marked rect"].map(mark => {
    if tab.count(css(mark)) == 0 { none } else { tab.attribute(css(mark), "transform") }
  })

  marks + [tab.value("Word"), guidance(tab)]
}

type Pinch = on_the_grid | after_a_drag | second_finger_off | first_finger_off | three_fingers

fn pinch(tab: BrowserTab, how: Pinch) {
  match how {
    :on_the_grid | :three_fingers => {
      touch(tab, "F4")
      touch(tab, "I4", finger: 2)
    }
    :after_a_drag => {
      touch(tab, "I4")
      slide(tab, "F4")
      touch(tab, "I4", finger: 2)
    }
    :second_finger_off => {
      touch(tab, "F4")
      tab.finger_down(css("h1"), 20.0, 10.0, finger: 2)
    }
    :first_finger_off => {
      tab.finger_down(css("h1"), 20.0, 10.0, finger: 2)
      touch(tab, "F4")
    }
  }

  if how == :three_fingers { touch(tab, "I7", finger: 3) }
  slide(tab, "F2")
  if how == :three_fingers { tab.finger_up(finger: 3) }
  tab.finger_up(finger: 2)
  tab.finger_up()
}

test "no pinch changes what's marked or spelled, and one finger still marks a line after it" {
  set_time_limit(120s)
  (ends, word) = each(("", "so"), ("C1", "so"), ("C1 F4", "soi"), ("C1 F4", "soils"))
  tab = open_on_phone("Hen Coop")
  mark(tab, ends)
  tab.type("Word", word)
  tab.press("enter")
  before = draft_in(tab)
  for how in Pinch.all {
    pinch(tab, how)
    expect (how, draft_in(tab)) == (how, before)
  }

  drag(tab, "A8", "A2")
  expect guidance(tab).starts_with("7 letters, down.")
}

test "the cursor stops at the edge, and says what's in its square" {
  tab = open_tab("/")
  tab.press_in(css("#grid"), "left")
  expect tab.texts(css(".spoken")) == ["A1"]
  mark(tab, "D1")
  expect tab.texts(css(".spoken")) == ["D1, letter D, stone"]
}

test "Escape rubs out the line" {
  tab = open_tab("/")
  mark(tab, "A1 C3")
  expect tab.count(css(".marked")) == 1
  tab.press("escape")
  expect tab.count(css(".marked")) == 0
}
