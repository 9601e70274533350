// Help with spelling a word along the marked line.
import ./frame { Beam, Frame }
import ./grid { Line }
import ./words

// What someone typed, in capitals and without anything that isn't a letter.
pub fn tidy(typed: Str) -> Text {
  typed.upper_ascii().bytes.filter(letter => letter is 'A'..='Z').utf8_lossy()
}

// The letters that are already on a line, as in "B···W".
pub fn pattern(frame: Frame, line: Line) -> Text {
  given(frame, line).map(it => if it is some(letter) { "{Char(letter)}" } else { "·" }).join("")
}

// The letters of a word, or of the start of one, that have to come out of the pile.
pub fn from_pile(frame: Frame, line: Line, word: Str) -> List<u8> {
  blanks(frame, line).filter(index => index < word.size).map(index => word[index])
}

// Puts a tile in the next blank, and spells out the letters that are already on either side of it.
pub fn with_tile(frame: Frame, line: Line, word: Str, tile: u8) -> Text {
  start = up_to_blank(frame, line, word)
  if start.size >= line.size { start } else { up_to_blank(frame, line, "{start}{Char(tile)}") }
}

// Takes back the last letter that isn't already in a beam, and any after it. A word that has no
// line, or is longer than its line, just loses its last letter.
pub fn without_last_letter(frame: Frame, marked: Line?, word: Str) -> Text {
  if marked is some(line) and word.size <= line.size {
    word.first_bytes(blanks(frame, line).last_where(index => index < word.size) else 0)
  } else {
    word.first_bytes(max(word.size - 1, 0))
  }
}

// Every word that could be laid along a line.
pub fn fitting_words(frame: Frame, line: Line) -> List<Text> {
  if frame.has_beam_along(line) { return [] }
  (letters, gaps) = (given(frame, line), blanks(frame, line))
  left = Map.of(frame.pile.bytes, letter => (letter, frame.left(letter)))
  words.all
    .filter(word => word.size == line.size and matches(word, letters))
    .filter(
      word => gaps.all(i => gaps.count(j => word[j] == word[i]) <= (left.get(word[i]) else 0))
    )
}

// Says why a word can't be laid along a line, or returns none if it can.
pub fn objection(frame: Frame, line: Line, word: Str) -> Text? {
  if word.is_empty() { return "Spell a word of {line.size} letters first." }
  if word.size != line.size {
    return "The line has {line.size} squares, and {word} has {word.size.with_noun("letter", "letters")}."
  }

  var changed = copy frame
  changed.lay(Beam { word, line }) catch refusal {
    return match refusal {
      :not_a_word => "{word} isn't in the neighbors' word list."
      :clash =>
        "{word} doesn't fit {pattern(frame, line)}. Beams can only cross at the same letter."
      :already_there => "There's already a beam along that line."
      :short_of(letter) if frame.left(letter) == 0 => "There's no {Char(letter)} in the pile."
      :short_of(letter) => "The pile has only {frame.left(letter)} {Char(letter)}."
    }
  }

  none
}

fn given(frame: Frame, line: Line) -> List<u8?> {
  line.squares().map(square => frame.letter_at(square))
}

fn blanks(frame: Frame, line: Line) -> List<Int> {
  List
    .filled_by(line.size, index => Int(index))
    .filter(index => not frame.covers(line.square(index)))
}

fn up_to_blank(frame: Frame, line: Line, take word: Text) -> Text {
  while word.size < line.size and frame.letter_at(line.square(word.size)) is some(letter) {
    word.push_char(Char(letter))
  }

  word
}

fn matches(word: Str, letters: [u8?]) -> Bool {
  for index, letter in letters {
    if letter is some(needed) and word[index] != needed { return false }
  }

  true
}
