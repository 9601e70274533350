import random
import test_tabs { css, open_tab, wait }
import ./helpers
import ./plans { Plan }
import ./steps { answer, drawn, heard, keep, mark }

with test_tabs

const bridge = "D5 J5, B5 F5, H5 K2, I6 I4, A2 D5"
const ask = "Ask a neighbor for a word"
const thinking = "“Let me think…”"

test "the only hint is the one word of thirteen that leaves a way to finish" {
  tab = open_tab("/")
  keep(tab, "D1 H5, D3 H3")
  tab.click("Spell D1 H5")
  tab.click(ask)
  expect answer(tab) == ["DOTES"]
  tab.click("DOTES")
  tab.click("Spell D3 H3")
  expect answer(tab) == ["ASTIR"]

  // The hint for one frame isn't left up for another.
  tab.click("Undo")
  expect heard(tab) == [thinking]
  steps.lay(tab, "DOLTS D1 H5")
  expect drawn(tab).ends_with("DOLTS")
  tab.click("Spell D3 H3")
  expect answer(tab) == ["“Nothing fits there. Try another line.”"]
}

test "he says when the rest can't be finished, and with no sketch he offers what fits" {
  tab = open_tab("/")
  tab.click("Covered Bridge")
  keep(tab, bridge)
  steps.lay(tab, "BOARD B5 F5")
  tab.click("Spell A2 D5")
  tab.click(ask)
  expect answer(tab) == ["“Words fit, but then the rest can't be finished.”"]

  tab.click("Take down BOARD B5 F5")
  tab.click("Rub out the sketch")
  expect heard(tab) == ["ABLE", "CUBS", "GLOB", "LOWS", "PUCK", "SUDS"]
}

test "any hints, in any order, finish a good sketch and win the ribbon" {
  set_time_limit(120s)
  (plan, lines, tally, letters) = each(
    (Plan.bridge, bridge, "3 of 3 stars, and 16 letters. That's within the ribbon's 18.", 16),
    (
      Plan.great_barn,
      "C7 I7, A3 F8, F8 K3, A4 A1, K4 K1, I4 K4",
      "5 of 5 stars, and 23 letters. That's within the ribbon's 27.",
      23,
    ),
  )
  var dice = random.new(each(0..2)), order = helpers.lines(lines)
  tab = open_tab("/")
  tab.click(plan.title)
  keep(tab, lines)
  expect steps.try_sketch(tab) == ["It would hold", tally]
  tab.click("Back to work")

  dice.shuffle(edit order)
  for index, line in order {
    tab.click("Spell {line.name()}")
    if index == 0 { tab.click(ask) }
    words = answer(tab)
    expect 1 <= tab.count(css(".suggestion")) <= 6
    tab.click(css(".suggestion", text: words[dice.below(words.size)]))
  }

  expect steps.raise(tab) == "It holds!"
  expect tab.texts(css(".score")) == ["{letters} letters. That wins the blue ribbon!"]
}

// This takes 31 of the pile's 32 letters.
const crowded = "B1 E4, C2 H7, C8 C2, E6 E4, D3 H3, C5 F5, D5 D3, F5 F1, F5 J1, C2 I2, E6 I2"

test "he gives up after two seconds, and a word can be typed while he thinks" {
  set_time_limit(120s)
  tab = open_tab("/")
  tab.click("Cart Porch")
  keep(tab, crowded)
  tab.click("Spell B1 E4")
  tab.click(ask)
  wait(1s)
  tab.type("Word", "bar")
  wait(900ms)
  expect heard(tab) == [thinking] and tab.texts(css(".marked text")).join("") == "BAR"
  wait(200ms)
  expect heard(tab) == ["“I'm not sure. I haven't found a way to finish.”"]
}

test "after two seconds he offers the good words that he has found" {
  set_time_limit(120s)
  tab = open_tab("/")
  tab.click("Cart Porch")
  keep(tab, crowded.replace("F5 J1, ", ""))
  tab.click("Spell B1 E4")
  tab.click(ask)
  wait(1900ms)
  expect heard(tab) == [thinking]
  wait(200ms)
  expect 1 <= tab.count(css(".suggestion")) < 6
}
