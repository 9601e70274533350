import json
import random
import test_tabs { BrowserTab, css, open_tab, wait }
import ./helpers
import ./steps { drawn }

with test_tabs

test "the whole game can be played through, for nine ribbons" {
  set_time_limit(120s)
  tab = open_tab("/")
  for building in Plan.all {
    if building != :woodshed { tab.click("Next: the {building.title}") }
    steps.lay(tab, helpers.solution(building))
    expect steps.raise(tab) == "It holds!"
    expect tab.count(css(".silhouette.ribbon")) == Int(building) + 1
    expect tab.count(css(".cladding")) == 1 and tab.count(css(".far")) == Int(building)
  }

  expect tab.texts(css(".score")) == ["23 letters. That wins the blue ribbon!"]
  expect tab.has_text(css("blockquote"), "every building in the valley")
}

test "a frame over par is raised without a ribbon, and doesn't take one away" {
  tab = open_tab("/")
  expect tab.texts(css(".par")) == ["Ribbon: 14 or fewer"]
  steps.lay(tab, "DOORS D1 H5")
  _ = steps.raise(tab)
  expect tab.texts(css(".score")) == ["16 letters. A blue ribbon takes 14 or fewer."]
  expect tab.is_visible("Woodshed, raised")

  tab.click("Keep tinkering")
  tab.click("Take down DOORS D1 H5")
  steps.lay(tab, "AIR F5 H3")
  _ = steps.raise(tab)
  expect tab.texts(css(".score")) == ["14 letters. That wins the blue ribbon!"]

  tab.click("Keep tinkering")
  steps.lay(tab, "AHA D3 F5")
  _ = steps.raise(tab)
  expect tab.has_text(css(".score"), "Your best is 14.") and tab.is_visible("Woodshed, blue ribbon")
}

test "each building keeps its own frame, even after a reload" {
  tab = open_tab("/")
  tab.click("Hen Coop")
  expect drawn(tab) == "" and tab.is_visible("None yet. A stone is a good place to start.")
  steps.lay(tab, "SOIL C1 F4")
  tab.reload()
  expect drawn(tab) == "SOIL" and steps.pile(tab) == "ACDEEFNOPRTU"
  tab.click("Woodshed")
  expect drawn(tab) == "BOARDSTRAWBEAMS"
}

test "leaving in the middle of a haul or a fold gives the next building no verdict" {
  tab = open_tab("/")
  tab.set_frame_rate(10)
  tab.click("Raise the frame")
  wait(each(1s, 5s))
  tab.click("Stable")
  wait(5s)
  expect tab.is_visible("0 of 3 roof points") and tab.count(css(".outcome h3")) == 0
  expect tab.attribute(css(".frame"), "transform") == "translate(0.0 0.0) scale(1 1.000)"
}

test "a verdict goes when another tab changes the frame" {
  (tab, other) = (open_tab("/"), open_tab("/"))
  expect steps.raise(tab) == "It folds!"
  steps.lay(other, "AIR F5 H3")
  wait(1s)
  expect drawn(tab) == "BOARDSTRAWBEAMSAIR" and steps.raise(tab) == "It holds!"
}

test "a frame that another tab changes in the middle of a haul isn't recorded" {
  (tab, other) = (open_tab("/"), open_tab("/"))
  steps.lay(tab, "AIR F5 H3")
  tab.set_frame_rate(10)
  tab.click("Raise the frame")
  wait(each(200ms, 2s))
  other.click("Take down AIR F5 H3")
  wait(5s)
  expect tab.count(css(".outcome h3")) == 0 and tab.count(css(".silhouette.not_yet")) == 9
  expect steps.raise(tab) == "It folds!" and tab.count(css(".silhouette.not_yet")) == 9
}

test "a save from the first version of the page is still read" {
  tab = open_tab("/")
  tab.store(:local, "barn-of-words", `{"beams":{"woodshed":["AIR F5 H3"]},"best":{"stable":21}}`)
  tab.reload()
  expect drawn(tab) == "AIR" and tab.is_visible("Stable, blue ribbon")
}

test "a taut frame holds, and is called a near thing" {
  tab = open_tab("/")
  tab.click("Hen Coop")
  steps.lay(tab, "SOIL C1 F4, LOFT F4 I1, SCAR C1 F1, RENT F1 I1")
  expect steps.raise(tab) == "It holds!" and tab.has_text(css(".outcome"), "It's a near thing.")
}

test "the game can still be played when nothing can be saved" {
  tab = open_tab("/")
  tab.set_storage_full(true)
  tab.click("Hen Coop")
  steps.lay(tab, helpers.solution(:hen_coop))
  expect drawn(tab) == "SOILLOFT" and steps.raise(tab) == "It holds!"
}

type Move =
  | take_down
  | rub_out
  | trade_or_trade_back
  | undo
  | redo
  | go_to_next
  | other_takes_down
  | other_rubs_out
  | other_trades
  | other_goes_to_next

// The words in the picture, the lines in the sketch's list, and the tile from a trade.
data Look { words: Text, lines: List<Text>, new_tile: Text = "" }

// What one building has looked like, as one tab can go back and forth through it.
data Versions { earlier: List<Look> = [], now: Look, later: List<Look> = [] }

fn look(tab: BrowserTab) -> Look {
  Look {
    words: drawn(tab),
    lines: tab.texts(css(".entry")),
    new_tile: tab.texts(css(".traded")).join(""),
  }
}

// Takes down the first beam or rubs out the first line, if there is one, and says what's left.
fn remove_first(tab: BrowserTab, move: Move, now: Look) -> Look? {
  if move is :rub_out | :other_rubs_out {
    tab.click("Rub out {try now.lines.first()}")
    return Look { ..now, lines: now.lines[1..] }
  }

  if now.words.is_empty() { return none }
  word = tab.texts(css(".offcut"))[0]
  tab.click(css(":first-child > .offcut"))
  Look { ..now, words: now.words[word.size..] }
}

test "every change can be undone and redone, until another tab changes that same building" {
  set_time_limit(120s)
  var dice = random.new(u64(each(0..12)))
  buildings = [Plan.woodshed, :stable]
  var start = Progress(), model = List<Versions>(), at = 0
  for building in buildings {
    beams = helpers.beams(helpers.solution(building))
    lines = [beams[0].line] + helpers.lines("A8 C8, A7 C7")
    start.save_beams(building, beams)
    start.save_sketch(building, Sketch.of(lines))
    now = Look {
      words: beams.map(beam => beam.word).join(""),
      lines: lines.map(line => line.name()),
    }

    model.push(Versions { now })
  }

  tab = open_tab("/")
  tab.store(:local, "barn-of-words", json.encode(start))
  other = open_tab("/")
  for _ in 0..38 {
    move = Move.all[dice.below(Move.all.size)]
    edit versions = model[at]
    match move {
      :take_down | :rub_out => if remove_first(tab, move, versions.now) is some(now) {
        versions = Versions { earlier: versions.earlier + [versions.now], now }
      }
      :other_takes_down | :other_rubs_out => if remove_first(other, move, versions.now)
          is some(now) {
        versions = Versions { now }
      }
      :trade_or_trade_back => {
        new_tile = if versions.now.new_tile.is_empty() { "Z" } else { "" }
        if new_tile.is_empty() { tab.click("Trade back") } else { steps.trade(tab, "H", new_tile) }
        now = Look { ..versions.now, new_tile }
        versions = Versions { earlier: versions.earlier + [versions.now], now }
      }
      :other_trades => if versions.now.new_tile.is_empty() {
        steps.trade(other, "H", "Q")
        versions = Versions { now: Look { ..versions.now, new_tile: "Q" } }
      }
      :undo => if versions.earlier.pop() is some(before) {
        tab.click("Undo")
        versions.later.push(replace(edit versions.now, before))
      }
      :redo => if versions.later.pop() is some(after) {
        tab.click("Redo")
        versions.earlier.push(replace(edit versions.now, after))
      }
      :go_to_next => tab.click(buildings[1 - at].title)
      :other_goes_to_next => other.click(buildings[1 - at].title)
    }

    if move is :go_to_next | :other_goes_to_next { at = 1 - at }
    wait(100ms)
    expect look(tab) == model[at].now and look(other) == model[at].now
    expect tab.is_disabled("Undo") == model[at].earlier.is_empty()
    expect tab.is_disabled("Redo") == model[at].later.is_empty()
  }
}
