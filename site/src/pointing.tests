import test_tabs { BrowserTab, css, open_blank_tab, open_tab }
import ./steps

with test_tabs

const brace = "translate(600.0 400.0) rotate(45)"
const post = "translate(300.0 500.0) rotate(90)"

fn halos(tab: BrowserTab) -> List<Text> {
  [brace, post].filter(place => tab.count(css(".halo[transform='{place}']")) > 0).map(it => "{it}")
}

test "an entry picks out its line or beam while it's pointed at or has the focus" {
  tab = open_tab("/")
  steps.keep(tab, "F5 H3")
  expect tab.count(css(".halo")) == 0
  tab.hover("Spell F5 H3")
  expect halos(tab) == [brace]
  tab.hover("Take down BOARD D5 D1")
  expect halos(tab) == [post]
  tab.focus("Rub out F5 H3")
  expect halos(tab) == [brace, post]
  tab.hover("Word")
  tab.focus("Take down BOARD D5 D1")
  expect halos(tab) == [post]
  tab.focus("Word")
  expect tab.count(css(".halo")) == 0
}

test "a spelled line can still be picked out" {
  tab = open_tab("/")
  steps.keep(tab, "F5 H3")
  steps.lay(tab, "AIR F5 H3")
  tab.focus("F5 H3 is spelled")
  tab.hover("Take down AIR F5 H3")
  tab.hover("Word")
  expect halos(tab) == [brace]
}

test "an entry that goes picks out nothing, even once it's brought back" {
  tab = open_tab("/")
  steps.keep(tab, "F5 H3")
  tab.focus("Spell F5 H3")
  tab.press("ctrl+z")
  expect tab.count(css(".halo")) == 0
  tab.press("ctrl+shift+z")
  expect steps.kept(tab) == "F5 H3" and tab.count(css(".halo")) == 0
}

test "a finger picks out a beam while it rests on its entry" {
  tab = open_blank_tab()
  tab.add_touch_screen()
  tab.visit("/")
  tab.finger_down("Take down BOARD D5 D1", 10.0, 10.0)
  expect halos(tab) == [post]
  tab.cancel_touch()
  expect tab.count(css(".halo")) == 0 and steps.drawn(tab) == "BOARDSTRAWBEAMS"
}
