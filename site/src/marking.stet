// The line that the player marks on the grid, to spell a beam along or to keep in the sketch.
import ./grid { Line, Square }
import ./words

pub type Mark = clear | started(Square) | drawn(from: Square, line: Line)

pub fn Mark.line(self) -> Line? {
  if self is :drawn(_, line) { line } else { none }
}

// A press finishes a line if it can, and otherwise starts a new one.
pub fn Mark.pressed(self, square: Square) -> Mark {
  if self is :started(from) and beam_line(from, square) is some(line) { return :drawn(from, line) }
  :started(square)
}

// A drag draws a line of its own, which snaps to the nearest square where a beam could end.
pub fn Mark.dragged(self, from: Square, to: Square) -> Mark {
  if distance_squared(from, to) <= 2 {
    // A finger that slips a little, as it presses a line's second end, shouldn't lose that line.
    return if self is :drawn(start, _) and start != from { self } else { :started(from) }
  }

  end = ends_from(from).min_by(it => distance_squared(it, to)) else return self
  Mark.started(from).pressed(end)
}

pub fn ends_from(from: Square) -> List<Square> {
  grid.squares.filter(square => beam_line(from, square) is not none)
}

fn beam_line(from: Square, to: Square) -> Line? {
  line = try grid.line_between(from, to)
  if words.shortest <= line.size <= words.longest { line } else { none }
}

fn distance_squared(a: Square, b: Square) -> Int { (a.x - b.x).pow(2) + (a.y - b.y).pow(2) }
