import test_tabs { BrowserTab, css, open_blank_tab, open_tab, wait }
import ./helpers
import ./steps { drawn, guidance, mark }

with test_tabs

// Where a square's middle is, in pixels from the grid's corner.
fn spot(tab: BrowserTab, name: Str) -> (F64, F64) {
  square = helpers.square(name)
  size = tab.bounding_box(css("#grid")).width / 11.0
  ((F64(square.x) + 0.5) * size, (F64(square.y) + 0.5) * size)
}

fn point(tab: BrowserTab, name: Str) {
  (x, y) = spot(tab, name)
  tab.point_at(css("#grid"), x, y)
}

test "a drag marks a line, and the word can be typed at once" {
  tab = open_tab("/")
  point(tab, "H5")
  tab.pointer_down()
  point(tab, "D1")
  tab.pointer_up()
  point(tab, "A8")
  expect guidance(tab).starts_with("5 letters, sloping up.") and tab.is_focused("Word")
  tab.type("Word", "doors")
  tab.press("enter")
  expect drawn(tab).ends_with("DOORS")
}

test "a click on each end marks a line" {
  tab = open_tab("/")
  for end in ["A8", "A6"] {
    point(tab, end)
    tab.pointer_down()
    tab.pointer_up()
  }

  expect guidance(tab).starts_with("3 letters, down.")
}

test "a finger marks a line on a phone, without calling up the keyboard" {
  tab = open_blank_tab()
  tab.add_touch_screen()
  tab.resize(390, 800)
  tab.visit("/")
  (from, to) = (spot(tab, "D5"), spot(tab, "H1"))
  tab.finger_down(css("#grid"), from.0, from.1)
  tab.finger_move(css("#grid"), to.0, to.1)
  tab.finger_up()
  expect guidance(tab).starts_with("5 letters, sloping down.") and not tab.is_focused("Word")
  expect not tab.overflows_horizontally(css("html"))
}

fn open_hen_coop_on_phone() -> BrowserTab {
  tab = open_blank_tab()
  tab.add_touch_screen()
  tab.resize(390, 800)
  tab.visit("/")
  tab.tap("Hen Coop")
  tab
}

fn touch(tab: BrowserTab, name: Str, finger: Int = 1) {
  (x, y) = spot(tab, name)
  tab.finger_down(css("#grid"), x, y, finger)
}

fn slide(tab: BrowserTab, name: Str, finger: Int = 1) {
  (x, y) = spot(tab, name)
  tab.finger_move(css("#grid"), x, y, finger)
}

fn pick(tab: BrowserTab, letters: Str) {
  for letter in letters.bytes {
    tab.tap(css(".tile:nth-child({place_of(tab, "{Char(letter)}")})"))
  }
}

test "a pinch on the grid leaves the marked line and its word" {
  set_time_limit(120s)
  tab = open_hen_coop_on_phone()
  touch(tab, "C1")
  slide(tab, "F4")
  tab.finger_up()
  pick(tab, "SOI")
  touch(tab, "D6")
  touch(tab, each("G5", "H6"), finger: 2)
  slide(tab, "B7")
  tab.finger_up()
  tab.finger_up(finger: 2)
  expect tab.value("Word") == "SOI" and guidance(tab).starts_with("4 letters, sloping up.")
  pick(tab, "L")
  tab.tap("Lay beam")
  expect tab.is_visible("Take down SOIL C1 F4")
}

test "a pinch leaves a line's first end, and a tap still finishes the line" {
  set_time_limit(120s)
  tab = open_hen_coop_on_phone()
  touch(tab, "C1")
  tab.finger_up()
  touch(tab, "C4")
  touch(tab, "G5", finger: 2)
  slide(tab, "B5")
  tab.finger_up()
  tab.finger_up(finger: 2)
  expect guidance(tab) == "Now pick the beam's other end."
  touch(tab, "F4")
  tab.finger_up()
  pick(tab, "SOIL")
  tab.tap("Lay beam")
  expect tab.is_visible("Take down SOIL C1 F4")
}

// All that shows of the beam that's being marked and spelled.
fn draft_in(tab: BrowserTab) -> List<Text?> {
  marks = [".start", ".chalk rect"].map(mark => {
    if tab.count(css(mark)) == 0 { none } else { tab.attribute(css(mark), "transform") }
  })

  marks + [tab.value("Word"), guidance(tab)]
}

type Pinch = on_the_grid | after_a_drag | second_finger_off | first_finger_off | three_fingers

fn pinch(tab: BrowserTab, how: Pinch) {
  match how {
    :on_the_grid | :three_fingers => {
      touch(tab, "F4")
      touch(tab, "I4", finger: 2)
    }
    :after_a_drag => {
      touch(tab, "I4")
      slide(tab, "F4")
      touch(tab, "I4", finger: 2)
    }
    :second_finger_off => {
      touch(tab, "F4")
      tab.finger_down(css("h1"), 20.0, 10.0, finger: 2)
    }
    :first_finger_off => {
      tab.finger_down(css("h1"), 20.0, 10.0, finger: 2)
      touch(tab, "F4")
    }
  }

  if how == :three_fingers { touch(tab, "I7", finger: 3) }
  slide(tab, "F2")
  if how == :three_fingers { tab.finger_up(finger: 3) }
  tab.finger_up(finger: 2)
  tab.finger_up()
}

test "no pinch changes what's marked or spelled, and one finger still marks a line after it" {
  set_time_limit(120s)
  (ends, word) = each(("", "so"), ("C1", "so"), ("C1 F4", "soi"), ("C1 F4", "soils"))
  tab = open_hen_coop_on_phone()
  mark(tab, ends)
  tab.type("Word", word)
  tab.press("enter")
  before = draft_in(tab)
  for how in Pinch.all {
    pinch(tab, how)
    expect (how, draft_in(tab)) == (how, before)
  }

  touch(tab, "A8")
  slide(tab, "A2")
  tab.finger_up()
  expect guidance(tab).starts_with("7 letters, down.")
}

test "the cursor stops at the edge, and says what's in its square" {
  tab = open_tab("/")
  tab.press_in(css("#grid"), "left")
  expect tab.texts(css(".spoken")) == ["A1"]
  mark(tab, "D1")
  expect tab.texts(css(".spoken")) == ["D1, letter D, stone"]
}

test "Escape rubs out the line" {
  tab = open_tab("/")
  mark(tab, "A1 C3")
  expect tab.count(css(".chalk")) == 1
  tab.press("escape")
  expect tab.count(css(".chalk")) == 0
}

test "on a phone, the largest pile fits below the grid while a word is spelled" {
  tab = open_tab("/")
  tab.resize(390, 844)
  tab.click("Great Barn")
  mark(tab, "A1 A4")
  pile = tab.bounding_box(css(".pile"))
  expect pile.y + pile.height - tab.bounding_box(css("header")).y <= 844.0
}

fn expect_in_view(tab: BrowserTab) {
  var above = 0.0
  for part in ["#grid", "#word", ".pile"] {
    box = tab.bounding_box(css(part))
    expect above <= box.y and box.y + box.height <= 800.0
    above = box.y + box.height
  }

  expect not tab.overflows_horizontally(css("html"))
}

test "on a phone, a finger keeps a line and marks it again, with the grid, word and pile in view" {
  set_time_limit(120s)
  tab = open_blank_tab()
  tab.add_touch_screen()
  tab.resize(390, 800)
  tab.visit("/")
  tab.tap("Great Barn")
  grid = tab.bounding_box(css("#grid"))
  (from, to) = (spot(tab, "C7"), spot(tab, "I7"))
  tab.finger_down(css("#grid"), from.0, from.1)
  tab.finger_move(css("#grid"), to.0, to.1)
  tab.finger_up()
  expect tab.bounding_box(css("#grid")) == grid
  expect_in_view(tab)

  tab.tap("Ask a neighbor for a word")
  expect tab.count(css(".suggestion")) == 6
  expect_in_view(tab)
  tab.tap("Keep this line")
  steps.lay(tab, "HORSES A3 F8")
  tab.focus("Take all down")
  tab.tap("Spell C7 I7")
  expect not tab.is_focused("Word")
  pile = tab.bounding_box(css(".pile"))
  wait(300ms)
  expect tab.count(css(".suggestion")) == 6 and tab.bounding_box(css(".pile")) == pile
  expect_in_view(tab)

  // This gets the longest of the objections. It all fits even below the header.
  tab.type("Word", "hammock")
  expect guidance(tab).starts_with("HAMMOCK doesn't fit")
  lowest = tab.bounding_box(css(".pile"))
  expect lowest.y + lowest.height - tab.bounding_box(css("header")).y <= 800.0
}

test "on a phone, a finger trades a tile, and the grid, word and pile stay in view" {
  set_time_limit(120s)
  tab = open_blank_tab()
  tab.add_touch_screen()
  tab.resize(390, 800)
  tab.visit("/")
  tab.tap("Great Barn")
  mark(tab, "A4 A1")
  tab.tap("Ask a neighbor for a word")
  pile = tab.bounding_box(css(".pile"))
  for control in ["Trade a tile", "Give W", "Get Z", "Trade"] { tab.tap(control) }
  expect tab.is_visible("Traded W for Z") and tab.bounding_box(css(".pile")) == pile
  expect_in_view(tab)

  for letter in ["Z", "O", "N", "E"] { tab.tap(css(".tile:nth-child({place_of(tab, letter)})")) }
  tab.tap("Lay beam")
  mark(tab, "C7 I7")
  tab.tap("Trade back")
  expect drawn(tab) == "ZONE" and guidance(tab).starts_with("There's no Z left to give back.")
  expect_in_view(tab)
}

fn place_of(tab: BrowserTab, letter: Str) -> Int {
  1
    + (tab.texts(css(".tile")).find_where(tile => tile == letter)
      else panic("it isn't in the pile"))
}
