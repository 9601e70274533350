import test_tabs { BrowserTab, css, open_tab, wait }
import ./steps { answer, drawn, guidance, keep, kept, lay, mark, pile, trade }

with test_tabs

const as_brought = "ACDEEFILNOOPRSTU"

fn hen_coop() -> BrowserTab {
  tab = open_tab("/")
  tab.click("Hen Coop")
  tab
}

fn said(tab: BrowserTab) -> Text { tab.texts(css("dialog [role=status]"))[0] }

test "a B for the U spells BARN, which wins the ribbon" {
  tab = hen_coop()
  lay(tab, "BARN C1 F4")
  expect guidance(tab) == "There's no B in the pile." and tab.count(css(".traded")) == 0
  trade(tab, "U", "B")
  expect pile(tab) == "ABCDEEFILNOOPRST" and tab.texts(css(".traded:has(svg)")) == ["B"]
  expect tab.texts(css(".left, .deal")) == ["16 of 16 left", "Traded U for B"]
  expect tab.is_visible("Trade back") and not tab.is_visible("Trade a tile")

  // The word that was a letter short is still there.
  expect tab.value("Word") == "barn" and guidance(tab).starts_with("4 letters")
  lay(tab, "CURL C1 F4")
  expect guidance(tab) == "There's no U in the pile."
  lay(tab, "BARN C1 F4, NEST F4 I1")
  expect steps.raise(tab) == "It holds!"
  expect tab.texts(css(".score")) == ["7 letters. That wins the blue ribbon!"]

  tab.click("Keep tinkering")
  tab.click("Take all down")
  tab.click("Trade back")
  expect pile(tab) == as_brought and tab.is_visible("Hen Coop, blue ribbon")
}

test "one of two Es can be traded for a second T" {
  tab = hen_coop()
  trade(tab, "E", "T")
  expect pile(tab) == "ACDEFILNOOPRSTTU" and tab.texts(css(".traded")) == ["T"]
  lay(tab, "TREE C1 F4")
  expect guidance(tab) == "The pile has only 1 E."
  lay(tab, "TENT C1 F4")
  expect drawn(tab) == "TENT" and tab.texts(css(".left")) == ["12 of 16 left"]
}

test "asking for the same letter is refused, and backing out changes nothing" {
  tab = hen_coop()
  trade(tab, "U", "U")
  expect said(tab) == "That's U for U. Ask for a different letter."
  tab.click("Never mind")

  tab.click("Trade a tile")
  tab.click("Trade")
  expect said(tab) == "Choose a tile to give first."
  tab.click("Give C")
  tab.click("Trade")
  expect said(tab) == "Choose a letter to get first."
  if each(true, false) { tab.click("Never mind") } else { tab.press("escape") }
  expect tab.count(css("dialog")) == 0 and pile(tab) == as_brought and tab.is_disabled("Undo")
}

test "trades are steps of Undo, are saved and shared, and belong to one building" {
  tab = hen_coop()
  trade(tab, "U", "B")
  lay(tab, "BARN C1 F4")
  tab.click("Take all down")
  expect tab.is_visible("Traded U for B")
  tab.click("Trade back")
  trade(tab, "C", "W")
  expect pile(tab) == "ADEEFILNOOPRSTUW"
  tab.click("Undo")
  expect pile(tab) == as_brought
  tab.click("Undo")
  expect pile(tab) == "ABCDEEFILNOOPRST"

  tab.reload()
  expect pile(tab) == "ABCDEEFILNOOPRST"
  other = open_tab("/")
  expect pile(other) == "ABCDEEFILNOOPRST" and other.is_visible("Traded U for B")
  tab.click("Goat Shed")
  expect pile(tab) == "AABCDEEEGHILMNOPRSSTUV" and tab.is_visible("Trade a tile")
}

test "hints go by the pile as it now is, and a trade and a sketch leave each other" {
  tab = open_tab("/")
  keep(tab, "D1 H5, D3 H3")
  tab.click("Spell D1 H5")
  tab.click("Ask a neighbor for a word")
  expect answer(tab) == ["DOTES"]
  trade(tab, "H", "M")
  expect answer(tab) == ["DEMOS", "DIMES", "DOMES", "DOTES"] and kept(tab) == "D1 H5, D3 H3"
  tab.click("Rub out the sketch")
  expect tab.is_visible("Traded H for M")
}

test "a trade gets a sketch out of a dead end" {
  tab = open_tab("/")
  keep(tab, "D1 H5, D3 H3")
  lay(tab, "DOLTS D1 H5")
  tab.click("Spell D3 H3")
  tab.click("Ask a neighbor for a word")
  expect answer(tab) == ["“Nothing fits there. Try another line.”"]
  trade(tab, "H", "B")
  expect answer(tab) == ["ABLER"]
  tab.click("ABLER")
  expect pile(tab) == "INORS" and steps.raise(tab) == "It holds!"
  expect tab.texts(css(".score")) == ["18 letters. A blue ribbon takes 14 or fewer."]
}

test "a tile that's in a beam can't be given, or given back" {
  tab = open_tab("/")
  tab.click("Trade a tile")
  expect tab.texts(css("fieldset:first-of-type label")).join("") == "EHILNORST"
  tab.click("Never mind")

  tab.click("Hen Coop")
  trade(tab, "U", "B")
  mark(tab, "C1 F4")
  for letter in ["B", "A", "R", "N"] { tab.click(css(".tile", text: letter)) }
  tab.click("Lay beam")
  tab.click("Trade back")
  expect guidance(tab) == "There's no B left to give back. Take down a beam that has one."
  expect drawn(tab) == "BARN" and tab.is_disabled("B, from the trade")

  tab.click("Take down BARN C1 F4")
  expect guidance(tab).starts_with("Drag on the grid")
  tab.click("Trade back")
  expect pile(tab) == as_brought and tab.count(css(".traded, .deal")) == 0
}

test "the new tile is the last of its letter to be used, and can go back until then" {
  tab = hen_coop()
  trade(tab, "E", "T")
  lay(tab, "LOFT F4 I1")
  expect not tab.is_disabled("T, from the trade")
  tab.click("Trade back")
  expect drawn(tab) == "LOFT" and pile(tab) == "ACDEEINOPRSU"
}

test "a tile can be traded, and traded back, by keyboard alone" {
  tab = hen_coop()
  mark(tab, "C1 F4")
  tab.press_in("Trade a tile", "enter")
  tab.press("escape")
  expect tab.count(css(".marked")) == 1 and tab.is_focused("Trade a tile")

  for key in ["enter", "u", "tab", "a", "right", "enter"] { tab.press(key) }
  expect tab.is_visible("Traded U for B") and tab.is_focused("Trade back")
  tab.press("enter")
  expect pile(tab) == as_brought
  tab.press("ctrl+z")
  expect tab.is_visible("Traded U for B")
}

test "another tab's trade leaves a haul, a verdict or a trial as it is" {
  (tab, other) = (open_tab("/"), open_tab("/"))
  (button, delay, heading) = each(
    ("Raise the frame", 2s, "It holds!"),
    ("Raise the frame", 4s, "It holds!"),
    ("Try the sketch", 1s, "It would hold"),
  )
  lay(tab, "AIR F5 H3")
  keep(tab, "D1 H5")
  tab.set_frame_rate(10)
  tab.click(button)
  wait(delay)
  trade(other, "H", "M")
  wait(3s)
  expect tab.texts(css(".outcome h3")) == [heading]
}

test "of two tabs that are choosing, only the first gets the trade" {
  (tab, other) = (hen_coop(), open_tab("/"))
  for control in ["Trade a tile", "Give C", "Get W"] { tab.click(control) }
  trade(other, "U", "B")
  wait(100ms)
  expect tab.count(css("dialog")) == 0 and pile(tab) == "ABCDEEFILNOOPRST"
}

test "a choice doesn't outlast its tile or its building" {
  (tab, other) = (hen_coop(), open_tab("/"))
  for control in ["Trade a tile", "Give U", "Get B"] { tab.click(control) }
  lay(other, "CURL C1 F4")
  wait(100ms)
  tab.click("Trade")
  expect said(tab) == "There's no U in the pile." and drawn(tab) == "CURL"
  other.click("Goat Shed")
  wait(100ms)
  expect tab.count(css("dialog")) == 0 and tab.is_visible("Trade a tile")
}

test "a trade doesn't lose a beam that another tab has only just laid" {
  (given, letters) = each(("U", "ADEEFINOOPST"), ("F", "ABDEEINOOPST"))
  tab = hen_coop()
  tab.store(:local, "barn-of-words", `{"beams":{"hen_coop":["CURL C1 F4"]}}`, is_heard: false)
  trade(tab, given, "B")
  expect drawn(tab) == "CURL" and pile(tab) == letters and tab.is_disabled("Undo")
}

test "a beam doesn't lose a trade that another tab has only just made, or use its tile" {
  (word, words, letters) = each(("SOIL", "SOIL", "ABCDEEFNOPRT"), ("CURL", "", "ABCDEEFILNOOPRST"))
  tab = hen_coop()
  tab.store(:local, "barn-of-words", `{"trades":{"hen_coop":"UB"}}`, is_heard: false)
  lay(tab, "{word} C1 F4")
  expect drawn(tab) == words and pile(tab) == letters and tab.is_visible("Traded U for B")
}

test "a save from before there were trades opens with none made" {
  tab = hen_coop()
  save =
    `{"beams":{"hen_coop":["CURL C1 F4"]},"best":{"stable":21},"sketches":{"hen_coop":["F4 I1"]}}`
  tab.store(:local, "barn-of-words", save)
  tab.reload()
  expect drawn(tab) == "CURL" and kept(tab) == "F4 I1" and tab.is_visible("Stable, blue ribbon")
  expect pile(tab) == "ADEEFINOOPST" and tab.is_visible("Trade a tile")
}

test "with every tile in a beam, there's nothing to give" {
  tab = hen_coop()
  lay(tab, "PONIES A8 F8, CLOUD A7 E7, AFTER A6 E6")
  tab.click("Trade a tile")
  expect pile(tab) == "" and tab.is_visible("Every tile is in a beam. Take one down first.")
}

test "a refusal to trade back doesn't fault the line, and goes at the next thing that's done" {
  refusal = "There's no B left to give back. Take down a beam that has one."
  tab = hen_coop()
  trade(tab, "U", "B")
  lay(tab, "BARN C1 F4")
  mark(tab, "F4 I1")
  tab.type("Word", "NEST")
  tab.click("Trade back")
  expect guidance(tab) == refusal and tab.value("Word") == "NEST"
  expect tab.count(css(".refused")) == 0

  tab.click("Take back a letter")
  expect tab.value("Word") == "NES"
  expect guidance(tab) == "4 letters, sloping down. Type the word, or pick tiles."

  tab.type("Word", "NEST")
  expect guidance(tab).starts_with("4 letters")
  tab.click("Trade back")
  expect guidance(tab) == refusal
  tab.click("Lay beam")
  expect drawn(tab) == "BARNNEST" and guidance(tab).starts_with("Drag on the grid")
}

test "under a refusal to trade back, only a wrong word that fills its line is drawn as refused" {
  (word, is_refused) = each(("NESS", true), ("NES", false))
  tab = hen_coop()
  trade(tab, "U", "B")
  lay(tab, "BARN C1 F4")
  mark(tab, "F4 I1")
  tab.type("Word", word)
  tab.click("Lay beam")
  expect tab.count(css(".refused")) == 1
  tab.click("Trade back")
  expect guidance(tab).starts_with("There's no B left to give back.")
  expect (tab.count(css(".refused")) == 1) == is_refused
}
