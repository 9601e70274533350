import ./helpers

test "a stress is widened by the beams that stop it, and not by those that follow it" {
  blocked = "B3 B1, C5 C1, C1 I1, A2 E2, B3 G3, F2 I5, H4 H1, I5 I1"
  linkage = helpers.linkage("{each("A5 A1, A3 D6", "B5 B3, B5 C5")}, {blocked}", "B1 E1")
  expect Stresses.of(10, linkage.joints).wider().map(Stress.part)
    == [Part { base: none, beams: [2, 3, 4, 5, 6, 7, 8, 9] }]
}

test "a frame that can begin to move is free if it has no stress, apart from in its stiff pieces" {
  (shape, stones, expected) = each(
    ("A1 A5, A5 E5, E5 E1", "A1 E1", true),
    ("A1 A5, A5 D5, B5 E5, E5 E1, A1 E1, E5 G7", "A1 E1", true),
    ("A1 C3, C3 E5, E5 E1", "A1 E1", true),
    ("A1 C3, C3 E1", "A1 E1", false),
    ("A3 C3, C3 E3", "A3 E3", false),
    ("A3 A1, C4 C2, D5 D1, A2 D5", "A1 C2 D1", false),
  )
  linkage = helpers.linkage(shape, stones)
  expect is_free(linkage.lines.size, linkage.joints) == expected
}
