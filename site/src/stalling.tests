import ./helpers

fn stalled(shape: Str, stones: Str) -> Bool {
  linkage = helpers.linkage(shape, stones)
  stalls(linkage.lines.size, linkage.joints)
}

// The posts' tops would drop by 1, 1/2 and 1/4 of the same amount, which the plate can follow by
// tilting. But a tilted plate moves their tops sideways by different amounts too.
const posts = "A2 A1, C4 C2, D5 D1, A2 D5"

test "three unequal posts can stall under a plate that they don't lock" {
  linkage = helpers.linkage(posts, "A1 C2 D1")
  expect not locking.is_locked(4, linkage.joints) and stalled(posts, "A1 C2 D1")
}

test "under a level plate, those posts only stall at the fourth power" {
  linkage = helpers.linkage("A5 A4, C5 C3, D5 D1, A5 D5", "A4 C3 D1")
  expect follow(4, linkage.joints)?.size == 3 and stalls(4, linkage.joints)
}

test "a frame that really moves doesn't stall" {
  expect not stalled(each("A1 A5", "A1 A5, A5 E5, E5 E1", "A1 A4, A4 H4, E1 H4"), "A1 E1")
}

test "terms that are wrong in any place aren't confirmed" {
  joints = helpers.linkage(posts, "A1 C2 D1").joints
  var terms = follow(4, joints) else panic("those posts stall")
  terms[each(0..2)].rates[each(0..12)] += 1
  expect not confirms(terms, 4, joints)
}
