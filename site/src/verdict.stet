// Whether a frame stands when the ropes are let go.
import ./bracing
import ./fold
import ./motion { Motion }
import ./pose { Linkage }
import ./sway
import ./welding { Welded }

pub type Verdict =
  | braced
  // It can begin to move, but its pegs stop it at once, like two beams end to end between stones.
  | taut
  | loose(Motion)

pub fn judge(linkage: Linkage) -> Verdict {
  // A frame only fails with a motion of its own to show.
  claim if result is :loose(motion) { identical(motion.linkage, linkage) }
  claim (result is :braced) == bracing.is_braced(linkage.lines.size, linkage.joints)

  if bracing.is_braced(linkage.lines.size, linkage.joints) { return :braced }
  welded = Welded.of(linkage)
  first_give = sway.find(welded) else return :taut
  :loose(fold.fall(first_give, welded.linkage()))
}
