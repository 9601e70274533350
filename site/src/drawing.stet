// Converts squares to the units of the picture, in which a square is 100 wide.
import ./grid { Line, Square }
import ./pose { Point, middle_of, point_of }
import ./transform { Transform }

pub const unit = 100.0

// A beam that has fallen lies with its lower edge on this line.
pub const grass_top = 788.0

pub fn position(point: Point) -> Text {
  "{(point.x * unit).to_fixed(1)} {(point.y * unit).to_fixed(1)}"
}

pub fn to_square(square: Square) -> Text { "translate({position(point_of(square))})" }

pub fn matrix(placed: Transform) -> Text {
  turn = [placed.cos, placed.sin, -placed.sin, placed.cos].map(it => it.to_fixed(5))
  "matrix({turn.join(" ")} {position(placed.shift)})"
}

pub fn path_through(squares: [Square]) -> Text {
  "M {squares.map(square => position(point_of(square))).join(" L ")}"
}

// After this transform, a line lies along the x axis with its middle at the origin.
pub fn along(line: Line) -> Text {
  degrees = F64(line.direction.dy).atan2(F64(line.direction.dx)).to_degrees()
  "translate({position(middle_of(line))}) rotate({degrees.to_fixed(0)})"
}

// From the middle of a beam to either tip, which sticks out past the last letter.
pub fn reach(line: Line) -> F64 {
  (point_of(line.end()) - middle_of(line)).length() * unit + 40.0
}

const bottom_row: F64 = F64(grid.rows - 1)

// A frame is hauled up about its bottom row. Until it's upright, it looks only `height` as tall.
pub fn foreshortened(point: Point, height: F64) -> Point {
  Point { x: point.x, y: bottom_row + (point.y - bottom_row) * height }
}

pub fn foreshortening(height: F64) -> Text {
  "translate({position(foreshortened(Point {}, height))}) scale(1 {height.to_fixed(3)})"
}
