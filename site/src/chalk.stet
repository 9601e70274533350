// The chalk line that marks where the next beam will go.
import ./grid { Line, Square }
import ./words

pub type Chalk = clear | started(Square) | drawn(from: Square, line: Line)

pub fn Chalk.line(self) -> Line? {
  if self is :drawn(_, line) { line } else { none }
}

// A press finishes a line if it can, and otherwise starts a new one.
pub fn Chalk.pressed(self, square: Square) -> Chalk {
  if self is :started(from) and beam_line(from, square) is some(line) { return :drawn(from, line) }
  :started(square)
}

// A drag snaps to the nearest square where a beam could end.
pub fn Chalk.dragged(self, square: Square) -> Chalk {
  from = match self {
    :clear => return :clear
    :started(start) | :drawn(start, _) => start
  }

  if distance_squared(from, square) <= 2 { return :started(from) }
  end = ends_from(from).min_by(it => distance_squared(it, square)) else return self
  Chalk.started(from).pressed(end)
}

pub fn ends_from(from: Square) -> List<Square> {
  grid.squares.filter(square => beam_line(from, square) is not none)
}

fn beam_line(from: Square, to: Square) -> Line? {
  line = try grid.line_between(from, to)
  if words.shortest <= line.size <= words.longest { line } else { none }
}

fn distance_squared(a: Square, b: Square) -> Int { (a.x - b.x).pow(2) + (a.y - b.y).pow(2) }
