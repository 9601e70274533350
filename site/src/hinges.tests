import ./helpers

// The ground is written as "-".
fn suspects_in(shape: Str, stones: Str) -> List<Text> {
  linkage = helpers.linkage(shape, stones)
  count = linkage.lines.size
  suspects(count, linkage.joints, ways_to_begin(count, linkage.joints))
    .keys()
    .map(piece => piece.map(body => body.map(beam => "{beam}") else "-").join(""))
}

const posts = "A3 A1, C4 C2, D5 D1, A2 D5"

test "a plain rectangle has no stress, so nothing in it can stall" {
  expect suspects_in("A1 A5, A5 E5, E5 E1", "A1 E1").is_empty()
}

test "a plate on three posts is a suspect, without the beam that hangs from it" {
  expect suspects_in("{posts}, D5 F5", "A1 C2 D1") == ["-0123"]
}

test "beams that only follow a plate are left out at first" {
  expect suspects_in("{posts}, D5 G5, G5 I3", "A1 C2 D1 I3") == ["-0123", "-012345"]
}

test "plates that go their own ways are separate suspects" {
  expect suspects_in("{posts}, G3 G1, I4 I2, J5 J1, G2 J5", "A1 C2 D1 G1 I2 J1")
    == ["-0123", "-4567"]
}

test "a plate that a taut line holds still is a suspect by itself" {
  expect suspects_in("{posts}, D5 F5, F5 H5", "A1 C2 D1 H5").first() == "-0123"
}

test "a stress is widened by the beams that stop it, and not by those that follow it" {
  blocked = "B3 B1, C5 C1, C1 I1, A2 E2, B3 G3, F2 I5, H4 H1, I5 I1"
  linkage = helpers.linkage("{each("A5 A1, A3 D6", "B5 B3, B5 C5")}, {blocked}", "B1 E1")
  beams = wider_stresses(10, linkage.joints).map(pieces => pieces.flatten().filter_map(it => it))
  expect beams == [[2, 3, 4, 5, 6, 7, 8, 9]]
}

test "a frame that can begin to move is free if it has no stress, apart from in its stiff pieces" {
  (shape, stones, expected) = each(
    ("A1 A5, A5 E5, E5 E1", "A1 E1", true),
    ("A1 A5, A5 D5, B5 E5, E5 E1, A1 E1, E5 G7", "A1 E1", true),
    ("A1 C3, C3 E5, E5 E1", "A1 E1", true),
    ("A1 C3, C3 E1", "A1 E1", false),
    ("A3 C3, C3 E3", "A3 E3", false),
    (posts, "A1 C2 D1", false),
  )
  linkage = helpers.linkage(shape, stones)
  expect is_free(linkage.lines.size, linkage.joints) == expected
}
