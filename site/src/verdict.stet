// Whether a frame stands when the ropes are let go.
import ./bracing
import ./doubts
import ./fold
import ./motion { Motion }
import ./pose { Linkage }
import ./stresses
import ./sway { Lean }
import ./welding { Welded }

pub type Verdict =
  | braced
  // It can begin to move, but its pegs stop it at once, like two beams end to end between stones.
  | taut(Welded)
  | loose(Motion)
  // It couldn't be shown to stand, and no motion was found either.
  | unsure

// A frame only stands if it can't begin to move, once any parts that are stuck have been welded. It
// only fails with a motion of its own to show.
pub spec fn Verdict.is_true_of(self, linkage: Linkage) -> Bool {
  match self {
    :braced => bracing.cannot_begin(linkage.lines.size, linkage.joints)
    :taut(welded) =>
      welded.laid == linkage and bracing.cannot_begin(linkage.lines.size, welded.joints)
    :loose(motion) => motion.linkage == linkage
    :unsure => true
  }
}

pub fn judge(linkage: Linkage) -> Verdict {
  claim result.is_true_of(linkage)
  claim (result is :braced) == bracing.is_braced(linkage.lines.size, linkage.joints)

  if bracing.is_braced(linkage.lines.size, linkage.joints) { return :braced }
  welded = Welded.of(linkage)
  if bracing.is_braced(linkage.lines.size, welded.joints) { return :taut(welded) }

  steadied = doubts.held_still(welded.linkage())
  for lean in Lean.all {
    if lean != :full and not stresses.is_free(linkage.lines.size, steadied.joints) { continue }
    if sway.find(linkage, steadied, lean) is some(first_give) {
      return :loose(fold.fall(first_give, steadied))
    }
  }

  :unsure
}
