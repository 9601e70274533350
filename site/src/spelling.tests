import ./helpers { line }

// BARN stands upright, so a level line from A3 to D3 has its A second.
fn barn() -> Frame { Frame.of("BARNTLEESC", helpers.beams("BARN B4 B1")) }

expect tidy(" o-aké 1") == "OAK"
expect pattern(barn(), line("A3 D3")) == "·A··"
expect from_pile(barn(), line("A3 D3"), "TAL") == "TL".bytes

test "tiles skip over the letters that are already there, both ways" {
  across = line("A3 D3")
  expect with_tile(barn(), across, "", 'T') == "TA"
  expect with_tile(barn(), across, "TA", 'L') == "TAL"
  expect with_tile(barn(), across, "TALE", 'S') == "TALE"
  expect with_tile(barn(), line("B3 D3"), "", 'C') == "AC"
  expect without_last_letter(barn(), across, "TAL") == "TA"
  expect without_last_letter(barn(), across, "TA") == ""
}

test "a word with no line, or that overruns it, loses just its last letter" {
  expect without_last_letter(barn(), none, "TA") == "T"
  expect without_last_letter(barn(), none, "") == ""
  expect without_last_letter(barn(), line("A3 D3"), "TALES") == "TALE"
}

test "each objection says what's wrong" {
  across = line("A3 D3")
  expect objection(barn(), across, "TALE") is none
  expect objection(barn(), across, "") == "Spell a word of 4 letters first."
  expect objection(barn(), across, "CAT") == "The line has 4 squares, and CAT has 3 letters."
  expect objection(barn(), across, "LAST") is none
  expect objection(barn(), across, "LATC") == "LATC isn't in the neighbors' word list."
  expect objection(barn(), across, "SEAT")
    == "SEAT doesn't fit ·A··. Beams can only cross at the same letter."
  expect objection(barn(), across, "BALE") == "There's no B in the pile."
  expect objection(barn(), across, "TALL") == "The pile has only 1 L."
  expect objection(barn(), line("B4 B2"), "BAR") == "There's already a beam along that line."
}

test "the words that are suggested are just those that the rules accept" {
  along = line(each("A3 C3", "B4 D6", "F1 H1", "B4 B2"))
  frame = barn()
  expect fitting_words(frame, along)
    == words.all.filter(word => objection(frame, along, word) is none)
}

expect fitting_words(barn(), line("B4 D4")) == ["BEE", "BET"]
