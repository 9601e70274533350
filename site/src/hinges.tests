import ./bracing { ways_to_begin }
import ./helpers
import ./stresses { Stress, Stresses }

// The ground is written as "-".
fn suspects_in(shape: Str, stones: Str) -> List<Text> {
  linkage = helpers.linkage(shape, stones)
  count = linkage.lines.size
  stressed = Stresses.of(count, linkage.joints).basic.map(Stress.part)
  suspects(linkage.joints, ways_to_begin(count, linkage.joints), stressed)
    .keys()
    .map(part => part.bodies().map(body => body.map(beam => "{beam}") else "-").join(""))
}

const posts = "A3 A1, C4 C2, D5 D1, A2 D5"

test "a plain rectangle has no stress, so nothing in it can stall" {
  expect suspects_in("A1 A5, A5 E5, E5 E1", "A1 E1").is_empty()
}

test "a plate on three posts is a suspect, without the beam that hangs from it" {
  expect suspects_in("{posts}, D5 F5", "A1 C2 D1") == ["-0123"]
}

test "beams that only follow a plate are left out at first" {
  expect suspects_in("{posts}, D5 G5, G5 I3", "A1 C2 D1 I3") == ["-0123", "-012345"]
}

test "plates that go their own ways are separate suspects" {
  expect suspects_in("{posts}, G3 G1, I4 I2, J5 J1, G2 J5", "A1 C2 D1 G1 I2 J1")
    == ["-0123", "-4567"]
}

test "a plate that a taut line holds still is a suspect by itself" {
  expect suspects_in("{posts}, D5 F5, F5 H5", "A1 C2 D1 H5").first() == "-0123"
}
