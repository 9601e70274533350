// Where the picture puts a placed beam. A motion is checked with the very numbers that are drawn.
//
// pose.stet works out the same thing for the search. Don't merge the two, or one slip would fool
// both the search and its check.
import ./grid { Line, Square }
import ./pose { Placement, Point }

// A turn about the grid's top left square, and then a shift.
pub data Transform { cos: F64 = 1.0, sin: F64 = 0.0, shift: Point = Point {} }

pub fn Transform.of(line: Line, placement: Placement) -> Transform {
  (cos, sin) = (placement.turn.cos(), placement.turn.sin())
  half = F64(line.size - 1) / 2.0
  x = F64(line.start.x) + half * F64(line.direction.dx)
  y = F64(line.start.y) + half * F64(line.direction.dy)

  // This brings the beam's middle back from where the turn took it.
  back = Point { x: x - (cos * x - sin * y), y: y - (sin * x + cos * y) }
  Transform { cos, sin, shift: back + placement.shift }
}

// How far apart two transforms put a square.
pub fn Transform.distance_at(self, other: Transform, square: Square) -> F64 {
  (cos, sin, shift) = (@cos - other.cos, @sin - other.sin, @shift - other.shift)
  across = cos * F64(square.x) - sin * F64(square.y) + shift.x
  down = sin * F64(square.x) + cos * F64(square.y) + shift.y
  (across * across + down * down).sqrt()
}

// This is zero if the transform keeps every length.
pub fn Transform.stretch(self) -> F64 { (@cos * @cos + @sin * @sin - 1.0).abs() }
