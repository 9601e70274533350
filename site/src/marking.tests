import ./helpers { line, square }

fn from_corner() -> Mark { Mark.clear.pressed(square("A1")) }

test "two presses draw a line, and a third starts another" {
  drawn = from_corner().pressed(square("D4"))
  expect drawn.line() == line("A1 D4")
  expect drawn.pressed(square("A4")) == :started(square("A4"))
}

test "a second press that's too near, too far or askew starts again" {
  second = square(each("A1", "B1", "H1", "B3"))
  expect from_corner().pressed(second) == :started(second)
}

test "a drag snaps to a beam's angle and length" {
  expect from_corner().dragged(square("A1"), square("F2")).line() == line("A1 F1")
  expect from_corner().dragged(square("A1"), square("K1")).line() == line("A1 G1")
}

test "dragging back to the start takes the line away" {
  expect from_corner().dragged(square("A1"), square("D4")).dragged(square("A1"), square("B2"))
    == from_corner()
}

test "a drag starts where it was pressed, even if that's in line with an earlier press" {
  pressed = from_corner().pressed(square("D4"))
  expect pressed.dragged(square("D4"), square("E4")).line() == line("A1 D4")
  expect pressed.dragged(square("D4"), square("G4")).line() == line("D4 G4")
}
