import ./bracing
import ./helpers

fn doubt_in(shape: Str, stones: Str) -> Doubt? { find_doubt(helpers.linkage(shape, stones)) }

test "a stuck part is in doubt, but not a beam that hangs from one of its pegs" {
  shape = "G2 J2, D4 D2, F5 F2, G6 G4, G4 G2, D2 G2"
  expect doubt_in(shape, "D4 F5 G6") == Doubt.stuck(Part { base: none, beams: [1, 2, 3, 4, 5] })
}

test "parallel posts share a stress, but they give, and so aren't in doubt" {
  expect doubt_in("A1 A5, C1 C5, E1 E5, A5 E5", "A1 C1 E1") is none
}

test "a line that stays straight while the posts sway is in doubt, but the posts aren't" {
  expect doubt_in("D1 F1, F1 I1, C7 C1, D7 D1, C7 E7, C4 E4", "C1 I1")
    == Doubt.tight([Hinge { beam: 1, on: none }, Hinge { beam: 1, on: 0 }])
}

test "a part doesn't give just by swinging as a whole" {
  expect doubt_in("A1 A5, C1 C5, E1 E5, A5 E5, A1 E1", "B1") is none
  expect doubt_in("A1 A7, C3 C7, E5 E7, A7 E7, A1 E5", "B2")
    == Doubt.stuck(Part { base: 0, beams: [1, 2, 3, 4] })
}

// The other beams are two taut lines that are strung across the stuck part.
test "a stuck part is leaned on by itself, apart from the other stresses that pass through it" {
  shape = "E2 K2, A7 E7, E7 E1, E6 G4, G4 I2, E1 G1, G1 I1, F6 J2, D8 F6"
  linkage = helpers.linkage(shape, "I1 K2 A7")
  stuck = Stresses.of(9, linkage.joints)
    .all()
    .filter(stress => stress.part() == Part { base: none, beams: [0, 1, 2, 5, 6] })
  expect stuck.map(stress => gives(stress, linkage)) == [false]
  expect bracing.is_braced(9, held_still(linkage).joints)
}
