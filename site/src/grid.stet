// The squares of the board, and the straight lines that beams lie along.

pub const columns = 11
pub const rows = 8

pub type Column = Int where 0 <= it < columns
pub type Row = Int where 0 <= it < rows

// Row 0 is at the top, as it is on the screen.
pub data Square { x: Column, y: Row }

pub const squares: List<Square> =
  List.filled_by(columns * rows, i => Square { x: i % columns, y: i / columns })

// The rules about letters go through this list, so it mustn't miss a square or count one twice.
pub proof fn each_square_is_listed_once(square: Square) {
  claim squares.size == columns * rows
  claim every i, listed in squares { (listed == square) == (i == square.y * columns + square.x) }
}

// Returns none for a place that's off the board.
pub fn square_at(x: Int, y: Int) -> Square? { Square { x: try Column.of(x), y: try Row.of(y) } }

// Squares are named as on a chessboard, with A1 at the bottom left.
pub fn Square.name(self) -> Text { "{Char('A' + u8(@x))}{rows - @y}" }

pub fn square_named(name: Str) -> Square? { squares.first_where(square => square.name() == name) }

// The squares in a list of names that's written in the source, such as "A1 C3".
pub fn squares_named(names: Str) -> List<Square> {
  names.words().list().map(name => square_named(name) else panic("there's no such square"))
}

// A word always reads from left to right, or else straight down.
pub table Direction | dx: Int | dy: Int | label: Str {
  across            | 1       | 0       | "across"
  down              | 0       | 1       | "down"
  rising            | 1       | -1      | "sloping up"
  falling           | 1       | 1       | "sloping down"
}

pub type LineSize = Int where 2 <= it <= columns

pub data Line { start: Square, direction: Direction, size: LineSize }
  where start.x + direction.dx * (size - 1) < columns
    and 0 <= start.y + direction.dy * (size - 1) < rows

// The line that has these two ends, given in either order, if they're level, upright or diagonal.
pub fn line_between(a: Square, b: Square) -> Line? {
  (start, end) = if (a.x, a.y) < (b.x, b.y) { (a, b) } else { (b, a) }
  (dx, dy) = (end.x - start.x, end.y - start.y)
  steps = max(dx, dy.abs())
  direction = try Direction.all.first_where(it => it.dx * steps == dx and it.dy * steps == dy)
  Line { start, direction, size: try LineSize.of(steps + 1) }
}

pub fn Line.square(self, index: Int) -> Square {
  require 0 <= index < @size

  Square { x: @start.x + @direction.dx * index, y: @start.y + @direction.dy * index }
}

pub fn Line.end(self) -> Square { @square(@size - 1) }

pub fn Line.squares(self) -> List<Square> {
  claim every square: Square { result.has(square) == @covers(square) }

  List.filled_by(@size, index => @square(index))
}

// How far along the line a square is, or none if the line misses it.
pub fn Line.index_of(self, square: Square) -> Int? {
  claim if result is some(index) { 0 <= index < @size and @square(index) == square }
  claim if result is none {
    every index in 0..@size { @square(index) != square }
  }

  index = if @direction == :down { square.y - @start.y } else { square.x - @start.x }
  if 0 <= index < @size and @square(index) == square { index } else { none }
}

pub fn Line.covers(self, square: Square) -> Bool { @index_of(square) is not none }

pub fn Line.lies_along(self, other: Line) -> Bool {
  claim result == every index in 0..@size { other.covers(@square(index)) }

  other.covers(@start) and other.covers(@end())
}

// A line is named by its two ends, as in "A1 C3".
pub fn Line.name(self) -> Text { "{@start.name()} {@end().name()}" }

pub fn line_named(name: Str) -> Line? {
  [start, end] = name.words().list() else return none
  line_between(try square_named(start), try square_named(end))
}

pub fn in_order(lines: [Line]) -> List<Line> {
  claim is_permutation(result, lines) and is_in_order(result)

  lines.sorted_by(line => line.rank())
}

pub spec fn is_in_order(lines: [Line]) -> Bool {
  every i in 1..lines.size { lines[i - 1].rank() <= lines[i].rank() }
}

pub proof fn only_one_order(a: [Line], b: [Line]) {
  require is_permutation(a, b), is_in_order(a), is_in_order(b)
  claim a == b

  permutation_sorted(a, b, (x, y) => x.rank() < y.rank())
}

// No two lines have the same rank.
fn Line.rank(self) -> Int {
  ((@start.x * rows + @start.y) * 4 + Int(@direction)) * (columns + 1) + @size
}
