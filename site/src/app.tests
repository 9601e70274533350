import test_tabs { css, open_tab }

with test_tabs

test "the page opens on the woodshed's three beams, pegged to each other and to the stones" {
  tab = open_tab("/")
  expect tab.texts(css(".beam text")).join("") == "BOARDSTRAWBEAMS"
  expect tab.texts(css(".peg text")).join("") == "BDSWBS"
  expect tab.count(css(".roof-point.reached")) == 2
}
