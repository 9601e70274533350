import ./helpers
import ./pose { Point }

fn rectangle() -> Linkage { helpers.linkage("A1 A5, E1 E5, A5 E5", "A1 E1") }

// The rectangle's posts, which are four squares long, lean to the right and carry the plate along.
fn leaning(turn: F64) -> Pose {
  top = Point { x: 4.0 * turn.sin(), y: 4.0 - 4.0 * turn.cos() }
  post = Placement { shift: top * 0.5, turn }
  [post, post, Placement { shift: top }]
}

fn is_allowed(turns: [F64]) -> Bool { Motion.checked(rectangle(), turns.map(leaning)) is not none }

test "a rectangle may lean into a diamond" { expect is_allowed([0.0, 0.05, 0.1]) }

test "a motion starts as the frame was laid, goes somewhere, and doesn't jump" {
  expect not is_allowed([])
  expect not is_allowed([0.05, 0.1])
  expect not is_allowed([0.0, 0.01])
  expect not is_allowed([0.0, 0.1])
}

test "a pose may not pull a peg apart, even by a hundred-billionth of a square" {
  var strained = leaning(0.05)
  strained[each(0..3)].shift.y += each(1e-6, 1e-11, F64.nan())
  expect Motion.checked(rectangle(), [leaning(0.0), strained]) is none
}

test "a frame may not slide off its stones" {
  slid = List.filled(3, Placement { shift: Point { x: 0.2 } })
  expect Motion.checked(rectangle(), [leaning(0.0), slid]) is none
}

test "a pose has to place every beam, even one that has no pegs" {
  adrift = helpers.linkage("A8 C8, A6 C6", "A1")
  (dropped, lost) = (Placement { shift: Point { y: 0.2 } }, Placement { turn: F64.nan() })
  expect Motion.checked(adrift, [adrift.as_laid(), [dropped, dropped]]) is not none
  expect Motion.checked(adrift, [adrift.as_laid(), [dropped, lost]]) is none
  expect Motion.checked(adrift, [adrift.as_laid(), [dropped]]) is none
}
