// Whether a frame stands when the ropes are let go.
import ./bracing
import ./fold
import ./motion { Motion }
import ./pose { Linkage }
import ./sway
import ./welding { Welded }

pub type Verdict =
  | braced
  // It can begin to move, but its pegs stop it at once, like two beams end to end between stones.
  | taut(Welded)
  | loose(Motion)
  // It couldn't be shown to stand, and no motion was found either.
  | unsure

pub fn judge(linkage: Linkage) -> Verdict {
  // A frame only fails with a motion of its own to show.
  claim if result is :loose(motion) { identical(motion.linkage, linkage) }
  claim (result is :braced) == bracing.is_braced(linkage.lines.size, linkage.joints)

  // A frame only stands if it can't begin to move, once any parts that are stuck have been welded.
  claim if result is :braced { bracing.cannot_begin(linkage.lines.size, linkage.joints) }
  claim if result is :taut(welded) {
    welded.laid == linkage and bracing.cannot_begin(linkage.lines.size, welded.joints)
  }

  if bracing.is_braced(linkage.lines.size, linkage.joints) { return :braced }
  welded = Welded.of(linkage)
  if bracing.is_braced(linkage.lines.size, welded.joints) { return :taut(welded) }
  first_give = sway.find(linkage, welded.linkage()) else return :unsure
  :loose(fold.fall(first_give, welded.linkage()))
}
