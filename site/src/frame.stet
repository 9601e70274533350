// The rules for laying beams: which words may go where, and what they take from the pile.
import ./grid { Line, Square }
import ./words

pub data Beam { word: Text, line: Line } where word.size == line.size

// The letter that the beam has in a square, or none if it doesn't pass through there.
pub fn Beam.letter_at(self, square: Square) -> u8? {
  claim (result is not none) == @line.covers(square)
  claim every index in 0..@line.size {
    if @line.square(index) == square { result == @word[index] }
  }

  @word[try @line.index_of(square)]
}

// A beam is written as its word and its two ends, as in "OAK A1 C3".
pub fn Beam.text(self) -> Text { "{@word} {@line.name()}" }

pub fn Beam.from_text(text: Str) -> Beam? {
  [word, start, end] = text.words().list() else return none
  line = try grid.line_named("{start} {end}")
  if word.size == line.size { Beam { word, line } } else { none }
}

pub type Refusal = not_a_word | clash | already_there | short_of(letter: u8)

pub type Frame { pub readonly pile: Text, pub readonly beams: List<Beam> }
  claim every beam in @beams { words.all.has(beam.word) }
  // Beams that pass through the same square have the same letter there.
  claim every a in @beams {
    every b in @beams { agree(a, b) }
  }
  // Each square that's filled has taken a letter of its own from the pile.
  claim every letter: u8 { squares_with(@beams, letter) <= supply(@pile, letter) }
  claim every later, beam in @beams {
    every earlier in 0..later { not lies_along(beam.line, @beams[earlier]) }
  }

spec fn lies_along(line: Line, beam: Beam) -> Bool {
  every index in 0..line.size { beam.line.covers(line.square(index)) }
}

spec fn keeps_the_rules(beam: Beam, beams: [Beam], pile: Str) -> Bool {
  words.all.has(beam.word)
    and (every other in beams { agree(beam, other) and not lies_along(beam.line, other) })
    and every letter: u8 {
      squares_with(beams, letter) + drawn_for(beam, beams, letter) <= supply(pile, letter)
    }
}

// How many of a letter a beam puts in squares that were empty.
spec fn drawn_for(beam: Beam, beams: [Beam], letter: u8) -> Int {
  grid.squares.count(
    square => beam.letter_at(square) == letter and not beams.any(other => other.line.covers(square))
  )
}

spec fn agree(a: Beam, b: Beam) -> Bool {
  every square in grid.squares {
    if a.line.covers(square) and b.line.covers(square) {
      a.letter_at(square) == b.letter_at(square)
    }
  }
}

pub fn Frame.new(pile: Str) -> Frame { Frame { pile, beams: [] } }

// Lays the beams in turn, and leaves out any that the rules refuse.
pub fn Frame.of(pile: Str, beams: [Beam]) -> Frame {
  claim result.pile == pile

  var frame = Frame(pile)
  for beam in beams {
    frame.lay(beam) catch _ { continue }
  }

  frame
}

pub fn Frame.lay(edit self, beam: Beam) fails Refusal {
  claim succeeds == keeps_the_rules(beam, old @beams, @pile)
  claim @pile == old @pile
  claim if fails { @beams == old @beams } else { @beams == old @beams + [beam] }

  if grid.squares.any(square => clashes(@beams, beam, square)) { fail Refusal.clash }
  if not words.is_listed(beam.word) { fail Refusal.not_a_word }
  if @has_beam_along(beam.line) { fail Refusal.already_there }

  beams = @beams + [beam]
  prove every letter: u8 {
    squares_with(beams, letter) == squares_with(@beams, letter) + drawn_for(beam, @beams, letter)
  } by {
    counted_once(beams, @beams, beam, letter)
  }

  if beam.word.bytes.first_where(it => squares_with(beams, it) > supply(@pile, it))
      is some(letter) {
    fail Refusal.short_of(letter)
  }

  prove every letter: u8 {
    if not beam.word.bytes.has(letter) {
      squares_with(beams, letter) <= squares_with(@beams, letter)
    }
  } by {
    shown_no_more(beams, @beams, letter)
  }

  @beams = beams
}

// The beam's letters go back to the pile, apart from those that another beam shares.
pub fn Frame.take_down(edit self, beam: Beam) {
  claim @pile == old @pile
  claim @beams == (old @beams).filter(other => other != beam)

  beams = @beams.filter(other => other != beam)
  prove every letter: u8 { squares_with(beams, letter) <= squares_with(@beams, letter) } by {
    shown_no_more(beams, @beams, letter)
  }

  @beams = beams
}

pub fn Frame.lines(self) -> List<Line> { @beams.map(beam => beam.line) }

pub fn Frame.letter_at(self, square: Square) -> u8? {
  @beams.first_where(beam => beam.line.covers(square))?.letter_at(square)
}

pub fn Frame.covers(self, square: Square) -> Bool { @beams.any(beam => beam.line.covers(square)) }

// Whether one beam already covers the whole of a line, so that another there would add nothing.
pub fn Frame.has_beam_along(self, line: Line) -> Bool {
  claim result == any beam in @beams { lies_along(line, beam) }

  @beams.any(beam => line.lies_along(beam.line))
}

pub fn Frame.letters_used(self) -> Int { grid.squares.count(square => @covers(square)) }

// How many of a letter are still in the pile.
pub fn Frame.left(self, letter: u8) -> Int {
  claim result >= 0

  supply(@pile, letter) - squares_with(@beams, letter)
}

// Whether another pile would have a tile for each of the frame's squares.
pub fn Frame.can_be_spelled_from(self, pile: Str) -> Bool {
  claim result == every letter: u8 { squares_with(@beams, letter) <= supply(pile, letter) }

  @pile.bytes.all(letter => squares_with(@beams, letter) <= supply(pile, letter))
}

fn clashes(beams: [Beam], beam: Beam, square: Square) -> Bool {
  letter = beam.letter_at(square) else return false
  beams.any(other => other.letter_at(square) is some(theirs) and theirs != letter)
}

fn squares_with(beams: [Beam], letter: u8) -> Int {
  grid.squares.count(square => shows(beams, square, letter))
}

fn shows(beams: [Beam], square: Square, letter: u8) -> Bool {
  beams.any(beam => beam.letter_at(square) == letter)
}

fn supply(pile: Str, letter: u8) -> Int { pile.bytes.count(other => other == letter) }

pub proof fn has_one_letter_in(frame: Frame, square: Square) {
  claim every a in frame.beams {
    every b in frame.beams {
      if a.line.covers(square) and b.line.covers(square) {
        a.letter_at(square) == b.letter_at(square)
      }
    }
  }

  grid.each_square_is_listed_once(square)
  prove grid.squares[square.y * grid.columns + square.x] == square
}

proof fn counted_once(now: [Beam], before: [Beam], beam: Beam, letter: u8) {
  require now == before + [beam], every other in before { agree(beam, other) }
  claim squares_with(now, letter) == squares_with(before, letter) + drawn_for(beam, before, letter)

  prove every square in grid.squares {
    if before.any(other => other.line.covers(square)) {
      shows(now, square, letter) == shows(before, square, letter)
    } else {
      not shows(before, square, letter)
        and shows(now, square, letter) == (beam.letter_at(square) == letter)
    }
  }
}

// If a letter shows in no new square, then no more squares have it.
proof fn shown_no_more(now: [Beam], before: [Beam], letter: u8) {
  require every square in grid.squares {
    if shows(now, square, letter) { shows(before, square, letter) }
  }

  claim squares_with(now, letter) <= squares_with(before, letter)
}
