import ./helpers

fn braced(shape: Str, stones: Str) -> Bool {
  lines = helpers.lines(shape)
  is_braced(lines.size, pegs.find(lines, grid.squares_named(stones)))
}

test "two rafters on two stones are braced" { expect braced("A1 C3, C3 E1", "A1 E1") }

test "a triangle needs a second stone" {
  expect not braced("A1 C3, C3 E1, A1 E1", each("", "A1", "C1"))
  expect braced("A1 C3, C3 E1, A1 E1", "B1 C1")
}

test "a rectangle needs a diagonal, and a short one across a corner will do" {
  rectangle = "A1 A5, A5 E5, E5 E1"
  expect not braced(rectangle, "A1 E1")
  expect not braced("{rectangle}, A3 E3, A1 E1, C1 C5", "A1 E1")
  expect braced("{rectangle}, A1 E5", "A1 E1")
  expect braced("{rectangle}, A3 C5", "A1 E1")
}

test "one shared square is a hinge, and two are a splice" {
  expect not braced("A1 C3, C3 E1, C3 F6", "A1 E1")
  expect braced("A1 C3, C3 E1, B2 F6", "A1 E1")
}
