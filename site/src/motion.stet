// A motion that a frame really allows. Anything may propose a list of poses, but only one that
// passes the check here becomes a Motion, and only a Motion can fail a frame or be shown.
import ./pose { Linkage, Placement, Pose }

// The two holes of a peg may be this many squares apart, which allows for rounding and no more.
pub const slack = 1e-9

// No beam moves farther than this from one pose to the next, so a frame can't jump to another
// shape.
pub const longest_step = 0.25

// A beam has moved once it's this far from where it was laid.
const visible_travel = 0.1

pub type Motion { pub readonly linkage: Linkage, pub readonly poses: List<Pose> }
  claim @poses.size > 0 and is_as_laid(@poses[0])
  claim every pose in @poses {
    every peg in @linkage.joints { @linkage.gap(pose, peg).length() <= slack }
  }
  claim every i in 1..@poses.size {
    @linkage.most_travel(@poses[i - 1], @poses[i]) <= longest_step
  }
  claim any pose in @poses { @linkage.most_travel(@poses[0], pose) >= visible_travel }

pub fn Motion.checked(linkage: Linkage, take poses: List<Pose>) -> Motion? {
  claim if result is some(motion) { identical(motion.linkage, linkage) }

  if not is_as_laid(try poses.first()) { return none }
  if not poses.all(pose => keeps_pegs(linkage, pose)) { return none }
  for i in 1..poses.size {
    if not (linkage.most_travel(poses[i - 1], poses[i]) <= longest_step) { return none }
  }

  if not poses.any(pose => linkage.most_travel(poses[0], pose) >= visible_travel) { return none }
  Motion { linkage, poses }
}

pub fn Motion.moves(self, beam: Int) -> Bool {
  @poses.any(pose => @linkage.travel(@poses[0], pose, beam) >= visible_travel)
}

fn is_as_laid(pose: [Placement]) -> Bool { pose.all(placement => placement == Placement {}) }

fn keeps_pegs(linkage: Linkage, pose: [Placement]) -> Bool {
  linkage.joints.all(peg => linkage.gap(pose, peg).length() <= slack)
}
