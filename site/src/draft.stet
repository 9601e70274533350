// The beam that's being marked out and spelled, until it's laid or its line is kept.
import ./frame { Beam }
import ./grid { Line, Square }
import ./marking { Mark }
import ./spelling
import ./yard

// What the bench may refuse to do. If there are objections to two, the earlier one's is shown.
type Request = trade_back | keep | add_tile | lay

// A refusal stands until the word is changed, a line is begun or something else is asked.
pub type Draft { mark: Mark, typed: Text, refused: Request? }

const blank = Draft { mark: :clear, typed: "", refused: none }

pub var current = blank

pub live mark = @current.mark
pub live typed = @current.typed
pub live line = @mark.line()
pub live word = spelling.tidy(@typed)

pub live tiles: List<u8> = if @line is some(line) {
  spelling.from_pile(yard.laid, line, @word)
} else {
  []
}

data Objection { to: Request, reason: Text }

// These follow the frame, the sketch and the pile, so each goes as soon as its cause does.
live objections = Request.all
  .filter(request => request == @current.refused or (request == :lay and @is_word_checked))
  .filter_map(request => Objection { to: request, reason: try reason_against(request) })

// A word that fills its line is checked without being asked, unless just the line is wanted.
live is_word_checked = @line is some(line) and @word.size >= line.size and @current.refused != :keep

pub live objection: Text? = @objections.first()?.reason
pub live is_line_refused = @objections.any(it => it.to != :trade_back)

fn reason_against(request: Request) -> Text? {
  match (request, @line) {
    (:trade_back, _) => yard.pile.objection_to_trading_back(yard.laid)
    (_, none) => "Mark a line on the grid first."
    (:keep, some(line)) => yard.kept.objection(line, yard.laid)
    (:add_tile | :lay, some(line)) => spelling.objection(yard.laid, line, @word)
  }
}

// Returns false if it's refused.
fn ask(request: Request) -> Bool {
  is_granted = reason_against(request) is none
  @current.refused = if is_granted { none } else { request }
  is_granted
}

pub fn restore(earlier: Draft) { @current = earlier }
pub fn rub_out() { @current = blank }

pub fn press(square: Square) { mark_afresh(@mark.pressed(square)) }
pub fn mark_along(kept: Line) { mark_afresh(:drawn(kept.start, kept)) }

fn mark_afresh(next: Mark) {
  // A word that was typed before there was any line waits for the line that's coming.
  spell(if @line is none { @typed } else { "" })
  @current.mark = next
}

pub fn drag(from: Square, to: Square) { @current.mark = @mark.dragged(from, to) }

pub fn spell(take text: Text) {
  @current.typed = text
  @current.refused = none
}

pub fn add_tile(letter: u8) {
  if @line is some(line) {
    spell(spelling.with_tile(yard.laid, line, @word, letter))
  } else {
    @current.refused = :add_tile
  }
}

pub fn take_back_letter() { spell(spelling.without_last_letter(yard.laid, @line, @word)) }

pub fn lay() -> Bool { finish(:lay, line => yard.lay(Beam { word: @word, line })) }
pub fn keep() -> Bool { finish(:keep, line => yard.keep(line)) }

// Puts the marked line to use, and clears the draft. Returns false if that's refused.
fn finish<E>(request: Request, put_to_use: fn(Line) fails E) -> Bool {
  if not ask(request) { return false }
  put_to_use(@line else panic("it's refused if there's no line"))
  rub_out()
  true
}

// The line and the word stay.
pub fn trade_back() {
  if ask(:trade_back) { yard.trade_back() }
}
