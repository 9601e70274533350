// What a player does, and what they see, for the page tests.
import test_tabs { BrowserTab, css, wait }
import ./grid { Square }
import ./helpers
import ./pose { Point }

fn cursor(tab: BrowserTab) -> Square { helpers.square(tab.texts(css(".spoken"))[0].cut(',').0) }

// Marks the ends of a line by keyboard.
pub fn mark(tab: BrowserTab, ends: Str) {
  tab.focus(css("#grid"))
  for end in grid.squares_named(ends) {
    from = cursor(tab)
    for _ in 0..(end.x - from.x).abs() {
      tab.press(if end.x > from.x { "right" } else { "left" })
    }

    for _ in 0..(end.y - from.y).abs() {
      tab.press(if end.y > from.y { "down" } else { "up" })
    }

    tab.press("enter")
  }
}

pub fn lay(tab: BrowserTab, beams: Str) {
  for beam in helpers.beams(beams) {
    mark(tab, beam.line.name())
    tab.type("Word", beam.word.lower_ascii())
    tab.press("enter")
  }
}

pub fn keep(tab: BrowserTab, lines: Str) {
  for line in helpers.lines(lines) {
    mark(tab, line.name())
    tab.click("Keep this line")
  }
}

pub fn trade(tab: BrowserTab, given: Str, got: Str) {
  for control in ["Trade a tile", "Give {given}", "Get {got}", "Trade"] { tab.click(control) }
}

// The lines in the sketch's list.
pub fn kept(tab: BrowserTab) -> Text { tab.texts(css(".entry")).join(", ") }

// The lines that are drawn in chalk.
pub fn chalked(tab: BrowserTab) -> Text {
  List
    .filled_by(tab.count(css(".sketched")), index => {
      tab.attribute(css(".sketch > :nth-child({index + 1})"), "data-line")
        else panic("it has no name")
    })
    .join(", ")
}

// The words in the picture, read letter by letter.
pub fn drawn(tab: BrowserTab) -> Text { tab.texts(css(".beam text")).join("") }

// Where the picture puts one of a beam's squares, by its "matrix(A B C D E F)".
pub fn drawn_at(tab: BrowserTab, word: Str, square: Str) -> Point {
  placed(tab, "[data-word={word}]", square)
}

pub fn chalked_at(tab: BrowserTab, line: Str, square: Str) -> Point {
  placed(tab, "[data-line='{line}']", square)
}

fn placed(tab: BrowserTab, selector: Str, square: Str) -> Point {
  transform = tab.attribute(css(selector), "transform") else panic("it isn't drawn")
  parts = transform.replace("(", " ").replace(")", " ")
  [a, b, c, d, e, f] = parts.words().list().filter_map(part => part.to_float())
    else panic("the transform has another form")
  laid = laid_at(helpers.square(square))
  Point { x: a * laid.x + c * laid.y + e, y: b * laid.x + d * laid.y + f }
}

pub fn laid_at(square: Square) -> Point { Point { x: F64(100 * square.x), y: F64(100 * square.y) } }

pub fn meet(a: Point, b: Point) -> Bool { (a - b).length() < 0.3 }

pub fn pile(tab: BrowserTab) -> Text { tab.texts(css(".tile:not(:disabled)")).join("") }
pub fn guidance(tab: BrowserTab) -> Text { tab.texts(css(".guidance p"))[0] }

// The words that a neighbor offers, or else what he says.
pub fn heard(tab: BrowserTab) -> List<Text> { tab.texts(css(".suggestion, .hints em")) }

// The same, once he has had time to think.
pub fn answer(tab: BrowserTab) -> List<Text> {
  wait(300ms)
  heard(tab)
}

// Raises the frame, and returns the verdict's heading.
pub fn raise(tab: BrowserTab) -> Text {
  tab.set_frame_rate(10)
  tab.click("Raise the frame")
  wait(4s)
  tab.texts(css(".outcome h3"))[0]
}

// Tries the sketch, and returns the verdict's heading and the tally.
pub fn try_sketch(tab: BrowserTab) -> List<Text> {
  tab.set_frame_rate(10)
  tab.click("Try the sketch")
  wait(100ms)
  tab.texts(css(".outcome h3, .tally"))
}
