import test_tabs { BrowserTab, css, open_tab }
import ./steps

with test_tabs

fn is_at(tab: BrowserTab, selector: Str, position: Str) -> Bool {
  tab.count(css("{selector}[transform='translate({position})']")) == 1
}

test "stones and roof points are drawn in their squares, and only those reached are ticked" {
  tab = open_tab("/")
  tab.click("Goat Shed")
  steps.lay(tab, "EAVES D5 H1")
  expect tab.count(css(".stone")) == 2 and tab.count(css(".roof-point")) == 2
  expect is_at(tab, ".stone", "300.0 700.0") and is_at(tab, ".stone", "700.0 700.0")
  expect is_at(tab, ".roof-point.reached", "300.0 300.0")
  expect is_at(tab, ".roof-point:not(.reached)", "700.0 500.0")
}

test "a plank lies under its letters, whichever way it runs" {
  (ends, degrees, first_letter) = each(
    ("A7 C7", 0, "0.0 100.0"),
    ("B8 B6", 90, "100.0 0.0"),
    ("A8 C6", 45, "0.0 0.0"),
    ("A6 C8", -45, "0.0 200.0"),
  )
  tab = open_tab("/")
  tab.click("Goat Shed")
  steps.lay(tab, "PEG {ends}")
  expect tab.attribute(css(".beam > :first-child"), "transform")
    == "translate(100.0 100.0) rotate({degrees})"
  expect tab.texts(css(".beam > [transform='translate({first_letter})']")) == ["P"]
}
