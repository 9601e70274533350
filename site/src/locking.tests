import ./helpers

fn locked(shape: Str, stones: Str) -> Bool {
  linkage = helpers.linkage(shape, stones)
  is_locked(linkage.lines.size, linkage.joints)
}

test "beams that are pulled straight between stones are locked" {
  expect locked("A3 C3, C3 E3", "A3 E3")
  expect locked("A3 D3, D3 G3, G3 K3", "A3 K3")
}

test "three posts lock a plate, unless they're of one length" {
  expect locked("A1 A7, C2 C7, E1 E7, A7 E7", "A1 C2 E1")
  expect not locked("A1 A7, C1 C7, E1 E7, A7 E7", "A1 C1 E1")
}

test "a beam that hangs from a locked line is all that's left to move" {
  linkage = helpers.linkage("A3 C3, C3 E3, C3 C6", "A3 E3")
  expect not is_locked(3, linkage.joints)

  // It turns about C3, which is 2 squares across and 5 down.
  expect open_ways(3, linkage.joints).map(way => way.map(rate => rate * way[8]))
    == [[0, 0, 0, 0, 0, 0, 5, -2, 1]]
}
