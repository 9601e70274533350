// The beam that's being marked out and spelled, until it's laid.
import ./chalk { Chalk }
import ./frame { Beam }
import ./grid { Square }
import ./spelling
import ./yard

pub var mark = Chalk.clear
pub var typed = ""

// A word that's only begun gets no complaint, until someone tries to lay it.
var was_tried = false

pub live line = @mark.line()
pub live word = spelling.tidy(@typed)

pub live tiles: List<u8> = if @line is some(line) {
  spelling.from_pile(yard.laid, line, @word)
} else {
  []
}

pub live objection: Text? = match @line {
  some(line) if @was_tried or @word.size >= line.size => spelling.objection(yard.laid, line, @word)
  none if @was_tried => "Mark a line on the grid first."
  else => none
}

pub fn press(square: Square) {
  // A word that was typed before there was any line is kept for the line that's coming.
  spell(if @line is none { @typed } else { "" })
  @mark = @mark.pressed(square)
}

pub fn drag(from: Square, to: Square) { @mark = @mark.dragged(from, to) }

pub fn spell(take text: Text) {
  @typed = text
  @was_tried = false
}

pub fn add_tile(letter: u8) {
  if @line is some(line) {
    spell(spelling.with_tile(yard.laid, line, @word, letter))
  } else {
    @was_tried = true
  }
}

pub fn take_back_tile() {
  spell(if @line is some(line) { spelling.without_last_tile(yard.laid, line, @word) } else { "" })
}

pub fn rub_out() {
  @mark = :clear
  spell("")
}

// Returns false if there's an objection.
pub fn lay() -> Bool {
  @was_tried = true
  if @objection is none and @line is some(line) {
    yard.lay(Beam { word: @word, line })
    rub_out()
    return true
  }

  false
}
