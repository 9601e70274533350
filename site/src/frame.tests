import ./helpers { beam, square }

fn with_barn(pile: Str) -> Frame {
  var frame = Frame(pile)
  frame.lay(beam("BARN A4 D4"))
  frame
}

test "a shared letter comes out of the pile once" {
  var frame = with_barn("BARNOXEDB")
  frame.lay(beam("BOX A4 A2"))
  frame.lay(beam("BED A4 C2"))
  expect frame.letters_used() == 8
  expect frame.left('B') == 1 and frame.left('O') == 0
  expect frame.letter_at(square("B3")) == 'E' and frame.letter_at(square("B2")) is none
}

test "a beam is refused for the reason that applies" {
  var frame = with_barn("BARNOXT")
  expect frame.lay(beam("BXO A4 A2")) fails Refusal.not_a_word
  expect frame.lay(beam("BOX B4 B2")) fails Refusal.clash
  expect frame.lay(beam("BAR A4 C4")) fails Refusal.already_there
  expect frame.lay(beam("BARN A4 D4")) fails Refusal.already_there
  expect frame.lay(beam("BOOT A4 A1")) fails Refusal.short_of('O')
  expect frame.lay(beam("BOX F1 H1")) fails Refusal.short_of('B')
}

test "diagonals that cross between squares share nothing" {
  var frame = Frame("BARNPOST")
  frame.lay(beam("BARN A1 D4"))
  frame.lay(beam("POST A4 D1"))
  expect frame.letters_used() == 8
}

test "beams in one line may overlap" {
  var frame = Frame("POSTUD")
  frame.lay(beam("POST A1 D1"))
  frame.lay(beam("STUD C1 F1"))
  expect frame.letters_used() == 6
}

test "a longer beam may be laid over a shorter one, but not the other way round" {
  (short, long) = (beam("TAB B2 D4"), beam("STABLE A1 F6"))
  expect Frame.of("STABLE", [short, long]).beams == [short, long]
  expect Frame.of("STABLE", [long, short]).beams == [long]
}

test "taking a beam down gives back the letters that it alone used" {
  var frame = with_barn("BARNOX")
  frame.lay(beam("BOX A4 A2"))
  frame.take_down(beam("BARN A4 D4"))
  expect "BARNOX".bytes.map(letter => frame.left(letter)) == [0, 1, 1, 1, 0, 0]
}

test "a beam reads back from its text" (line: Line) {
  expect Beam.from_text(helpers.timber(line).text()) == helpers.timber(line)
}

test "text that doesn't describe a beam is refused" {
  expect Beam.from_text(each("", "OAK A1", "OAK A1 D4", "OAK A1 C2", "OAK A1 Z9")) is none
}
