import ./helpers

fn stuck_in(shape: Str, stones: Str) -> List<Part> {
  Welded.of(helpers.linkage(shape, stones)).stuck.map(pegged => pegged.part)
}

test "nothing is welded in a frame that's braced, or plainly loose" {
  expect stuck_in(each("A1 C3, C3 E1", "A1 A5, A5 E5, E5 E1"), "A1 E1").is_empty()
}

test "a taut line is welded, and the beam that hangs from it isn't" {
  expect stuck_in("A3 C3, C3 C6, C3 E3", "A3 E3") == [Part { base: none, beams: [0, 2] }]
}

test "a line that hangs from a taut one is welded after it" {
  expect stuck_in("F8 F4, F4 F1, A8 F8, F8 K8", "A8 K8 F1")
    == [Part { base: none, beams: [2, 3] }, Part { base: none, beams: [0, 1, 2, 3] }]
}

test "a line that's taut across a swinging truss is welded to that, and not to the ground" {
  expect stuck_in("A3 C5, C5 E3, B4 D4, A3 C3, C3 E3", "C5")
    == [Part { base: 0, beams: [1, 2, 3, 4] }]
}

test "a frame that stalls is welded too, and one that moves isn't" {
  (shape, count) = each(("A2 A1, C4 C2, D5 D1, A2 D5", 1), ("A2 A1, D5 D1, A2 D5", 0))
  expect stuck_in(shape, "A1 C2 D1") == List.filled(count, Part { base: none, beams: [0, 1, 2, 3] })
}
