// What a player does on a touch screen, for the page tests.
import test_tabs { BrowserTab, css, open_blank_tab }
import ./helpers

pub const phone_height = 800

pub fn open_on_phone(building: Str) -> BrowserTab {
  tab = open_blank_tab()
  tab.add_touch_screen()
  tab.resize(390, phone_height)
  tab.visit("/")
  tab.tap(building)
  tab
}

// Where a square's middle is, in pixels from the grid's corner.
pub fn spot(tab: BrowserTab, name: Str) -> (F64, F64) {
  square = helpers.square(name)
  size = tab.bounding_box(css("#grid")).width / 11.0
  ((F64(square.x) + 0.5) * size, (F64(square.y) + 0.5) * size)
}

pub fn touch(tab: BrowserTab, name: Str, finger: Int = 1) {
  (x, y) = spot(tab, name)
  tab.finger_down(css("#grid"), x, y, finger)
}

pub fn slide(tab: BrowserTab, name: Str, finger: Int = 1) {
  (x, y) = spot(tab, name)
  tab.finger_move(css("#grid"), x, y, finger)
}

pub fn drag(tab: BrowserTab, from: Str, to: Str) {
  touch(tab, from)
  slide(tab, to)
  tab.finger_up()
}

pub fn pick(tab: BrowserTab, letters: Str) {
  for letter in letters.bytes {
    index = tab.texts(css(".tile")).find("{Char(letter)}") else panic("it isn't in the pile")
    tab.tap(css(".tile:nth-child({index + 1})"))
  }
}
