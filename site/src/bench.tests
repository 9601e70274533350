import test_tabs { css, open_tab }
import ./steps { drawn, guidance, mark, pile }

with test_tabs

test "a beam takes only its new letters from the pile, and gives them back when it's taken down" {
  tab = open_tab("/")
  expect pile(tab) == "EHILNOORST"
  steps.lay(tab, "DOORS D1 H5")
  expect drawn(tab) == "BOARDSTRAWBEAMSDOORS" and pile(tab) == "EHILNST"
  expect tab.texts(css(".left, .used")) == ["7 of 23 left", "16 letters"]
  expect tab.value("Word") == "" and tab.count(css(".marked")) == 0

  tab.click("Take down BOARD D5 D1")
  expect drawn(tab) == "STRAWBEAMSDOORS" and pile(tab) == "AEHILNORST"
}

test "tiles spell around the letters that are already on the line" {
  tab = open_tab("/")
  mark(tab, "D5 H1")
  expect tab.attribute(css("#word"), "placeholder") == "B···W"
  for letter in ["E", "N"] { tab.click(css(".tile:not(:disabled)", text: letter)) }
  expect tab.texts(css(".marked text")).join("") == "BENW"
  expect tab.texts(css(".picked")) == ["E", "N"]
  tab.click("Take back a letter")
  expect tab.value("Word") == "BE"
}

test "taking back a letter takes just one, with no line or from a word that's too long for it" {
  tab = open_tab("/")
  tab.click("Hen Coop")
  tab.type("Word", "SOIL")
  tab.click("Take back a letter")
  expect tab.value("Word") == "SOI"
  mark(tab, "C1 F4")
  tab.type("Word", "SOILS")
  tab.click("Take back a letter")
  expect tab.value("Word") == "SOIL"
  tab.click("Lay beam")
  expect drawn(tab) == "SOIL"
}

test "taking back a letter only skips the line's own letters once the word fits" {
  tab = open_tab("/")
  mark(tab, "F5 H3")
  tab.type("Word", "AIRS")
  tab.click("Take back a letter")
  expect tab.value("Word") == "AIR"
  tab.click("Take back a letter")
  expect tab.value("Word") == "A"
}

test "whatever the line and the word, one press takes back one letter that the player gave" {
  (ends, pattern) = each(
    ("", ""),
    ("A8", ""),
    ("A8 D8", "····"),
    ("F5 H3", "A·R"),
    ("C3 E3", "·A·"),
    ("D5 H1", "B···W"),
  )
  tab = open_tab("/")
  mark(tab, ends)
  is_blank = pattern.replace("·", ".").bytes.map(square => square == '.')
  for size in 1..=12 {
    word = "ABCDEFGHIJKL".first_bytes(size)
    tab.type("Word", word)
    tab.click("Take back a letter")

    // On the line, letters that are already in a beam go along with the last one that isn't.
    var left = size - 1
    while size <= is_blank.size and left > 0 and not is_blank[left] { left -= 1 }
    expect tab.value("Word") == word.first_bytes(left)
  }
}

test "a word that's refused says why, and changes nothing" {
  (word, reason) = each(
    ("BLOW", "The line has 5 squares, and BLOW has 4 letters."),
    ("BOOOW", "BOOOW isn't in the neighbors' word list."),
    ("ELBOW", "ELBOW doesn't fit B···W. Beams can only cross at the same letter."),
  )
  tab = open_tab("/")
  mark(tab, "D5 H1")
  tab.type("Word", word)
  tab.click("Lay beam")
  expect guidance(tab) == reason
  expect drawn(tab) == "BOARDSTRAWBEAMS" and pile(tab) == "EHILNOORST"
}

test "a letter that's in a beam can't be taken again" {
  tab = open_tab("/")
  steps.lay(tab, "HEN A8 C8, HOT A7 C7")
  expect guidance(tab) == "There's no H in the pile." and pile(tab) == "ILOORST"
}

test "a word that's typed before its line waits for it, but isn't carried to another" {
  tab = open_tab("/")
  tab.type("Word", "below")
  tab.press("enter")
  expect guidance(tab) == "Mark a line on the grid first."
  mark(tab, "H1 D5")
  expect tab.texts(css(".marked text")).join("") == "BELOW"
  mark(tab, "A1")
  expect tab.value("Word") == "" and guidance(tab) == "Now pick the beam's other end."
}

test "a neighbor suggests what fits, or says that nothing does" {
  tab = open_tab("/")
  mark(tab, "D1 H1")
  tab.click("Ask a neighbor for a word")
  expect tab.is_visible("“Nothing fits there. Try another line.”")
  mark(tab, "D5 H1")
  expect tab.texts(css(".suggestion")) == ["BELOW"]
  tab.click("BELOW")
  expect drawn(tab) == "BOARDSTRAWBEAMSBELOW"
}

test "a tile needs a line, but a word can be typed and taken back without one" {
  tab = open_tab("/")
  tab.click("Hen Coop")
  tab.click(css(".tile", text: "S"))
  expect guidance(tab) == "Mark a line on the grid first." and tab.value("Word") == ""
  expect tab.texts(css(".left")) == ["16 of 16 left"]
  tab.type("Word", "so-il!")
  tab.click("Take back a letter")
  expect tab.value("Word") == "SOI"
}
