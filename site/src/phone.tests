// On a phone, the grid, the word and the pile all have to stay in view.
import test_tabs { BrowserTab, css, open_tab, wait }
import ./fingers { drag, open_on_phone, phone_height, pick }
import ./steps { drawn, guidance, mark }

with test_tabs

test "on a phone, the largest pile fits below the grid while a word is spelled" {
  tab = open_tab("/")
  tab.resize(390, 844)
  tab.click("Great Barn")
  mark(tab, "A1 A4")
  pile = tab.bounding_box(css(".pile"))
  expect pile.y + pile.height - tab.bounding_box(css("header")).y <= 844.0
}

fn expect_in_view(tab: BrowserTab) {
  var above = 0.0
  for part in ["#grid", "#word", ".pile"] {
    box = tab.bounding_box(css(part))
    expect above <= box.y and box.y + box.height <= F64(phone_height)
    above = box.y + box.height
  }

  expect not tab.overflows_horizontally(css("html"))
}

test "on a phone, a finger keeps a line and marks it again, with the grid, word and pile in view" {
  set_time_limit(120s)
  tab = open_on_phone("Great Barn")
  grid = tab.bounding_box(css("#grid"))
  drag(tab, "C7", "I7")
  expect tab.bounding_box(css("#grid")) == grid
  expect_in_view(tab)

  tab.tap("Ask a neighbor for a word")
  expect tab.count(css(".suggestion")) == 6
  expect_in_view(tab)
  tab.tap("Keep this line")
  steps.lay(tab, "HORSES A3 F8")
  tab.focus("Take all down")
  tab.tap("Spell C7 I7")
  expect not tab.is_focused("Word")
  pile = tab.bounding_box(css(".pile"))
  wait(300ms)
  expect tab.count(css(".suggestion")) == 6 and tab.bounding_box(css(".pile")) == pile
  expect_in_view(tab)

  // This gets the longest of the objections. It all fits even below the header.
  tab.type("Word", "hammock")
  expect guidance(tab).starts_with("HAMMOCK doesn't fit")
  lowest = tab.bounding_box(css(".pile"))
  expect lowest.y + lowest.height - tab.bounding_box(css("header")).y <= F64(phone_height)
}

test "on a phone, a finger trades a tile, and the grid, word and pile stay in view" {
  set_time_limit(120s)
  tab = open_on_phone("Great Barn")
  mark(tab, "A4 A1")
  tab.tap("Ask a neighbor for a word")
  pile = tab.bounding_box(css(".pile"))
  for control in ["Trade a tile", "Give W", "Get Z", "Trade"] { tab.tap(control) }
  expect tab.is_visible("Traded W for Z") and tab.bounding_box(css(".pile")) == pile
  expect_in_view(tab)

  pick(tab, "ZONE")
  tab.tap("Lay beam")
  mark(tab, "C7 I7")
  tab.tap("Trade back")
  expect drawn(tab) == "ZONE" and guidance(tab).starts_with("There's no Z left to give back.")
  expect_in_view(tab)
}
