// The beam that's being marked out and spelled, until it's laid or its line is kept.
import ./chalk { Chalk }
import ./frame { Beam }
import ./grid { Line, Square }
import ./spelling
import ./yard

pub var mark = Chalk.clear
pub var typed = ""

type Tried = nothing | laying | keeping | trading_back

// A word that's only begun gets no complaint, until someone tries to lay it.
var tried = Tried.nothing

pub live line = @mark.line()
pub live word = spelling.tidy(@typed)

pub live tiles: List<u8> = if @line is some(line) {
  spelling.from_pile(yard.laid, line, @word)
} else {
  []
}

pub live objection: Text? = match @line {
  some(line) if @tried == :keeping => yard.kept.objection(line, yard.laid)
  some(line) if @tried == :laying or @word.size >= line.size =>
    spelling.objection(yard.laid, line, @word)
  none if @tried is :laying | :keeping => "Mark a line on the grid first."
  else => none
}

// What the bench says. A refusal to trade back is no fault of the line, so it isn't an objection.
pub live complaint: Text? = if @tried == :trading_back
    and yard.pile.objection_to_trading_back(yard.laid) is some(reason) {
  reason
} else {
  @objection
}

// The whole draft as it once was, to go back to.
pub type Snapshot { mark: Chalk, typed: Text, tried: Tried }

pub fn snapshot() -> Snapshot { Snapshot { mark: @mark, typed: @typed, tried: @tried } }

pub fn restore(earlier: Snapshot) {
  @mark = earlier.mark
  @typed = earlier.typed
  @tried = earlier.tried
}

pub fn press(square: Square) { mark_afresh(@mark.pressed(square)) }
pub fn mark_along(kept: Line) { mark_afresh(:drawn(kept.start, kept)) }

fn mark_afresh(next: Chalk) {
  // A word that was typed before there was any line is kept for the line that's coming.
  spell(if @line is none { @typed } else { "" })
  @mark = next
}

pub fn drag(from: Square, to: Square) { @mark = @mark.dragged(from, to) }

pub fn spell(take text: Text) {
  @typed = text
  @tried = :nothing
}

pub fn add_tile(letter: u8) {
  if @line is some(line) {
    spell(spelling.with_tile(yard.laid, line, @word, letter))
  } else {
    @tried = :laying
  }
}

pub fn take_back_tile() {
  if @line is some(line) and @word.size <= line.size {
    spell(spelling.without_last_tile(yard.laid, line, @word))
  } else {
    spell(@word.first_bytes(max(@word.size - 1, 0)))
  }
}

pub fn rub_out() {
  @mark = :clear
  spell("")
}

// Returns false if there's an objection.
pub fn lay() -> Bool {
  @tried = :laying
  if @objection is none and @line is some(line) {
    yard.lay(Beam { word: @word, line })
    rub_out()
    return true
  }

  false
}

// Returns false if there's an objection.
pub fn keep() -> Bool {
  @tried = :keeping
  if @objection is none and @line is some(line) {
    yard.keep(line)
    rub_out()
    return true
  }

  false
}

// The line and the word stay. A refusal is shown where the word's would be, just above the pile.
pub fn trade_back() {
  if yard.pile.objection_to_trading_back(yard.laid) is none {
    yard.trade_back()
    @tried = :nothing
  } else {
    @tried = :trading_back
  }
}
