import math { pi }
import ./helpers { line, square }

// Whether it takes one square to another, which a plain shift would do too.
fn takes(transform: Transform, from: Str, to: Str) -> Bool {
  shift = Point { x: F64(square(to).x - square(from).x), y: F64(square(to).y - square(from).y) }
  transform.distance_at(Transform { shift }, square(from)) < 1e-12
}

test "a beam turns clockwise about its middle, and then shifts" {
  placed =
    Transform.of(line("C2 G6"), Placement { shift: Point { x: 2.0, y: -1.0 }, turn: pi / 2.0 })
  expect takes(placed, "E4", "G5") and takes(placed, "C2", "E7") and takes(placed, "G6", "I3")
  expect not takes(placed, "G6", "E7")
}

test "distances go by Pythagoras" {
  shifted = Transform { shift: Point { x: 3.0, y: -4.0 } }
  expect shifted.distance_at(Transform {}, square("F2")) == 5.0
  expect shifted.stretch() == 0.0 and Transform { sin: 1.0 }.stretch() == 1.0
}
