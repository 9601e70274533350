// A motion that a frame really allows. Anything may propose a list of poses, but only one that
// passes the check here becomes a Motion, and only a Motion can fail a frame or be shown.
import ./pegs { Peg }
import ./pose { Linkage, Placement, Point, Pose, point_of }
import ./transform { Transform }

// The two holes of a peg may be this many squares apart, which allows for rounding and no more.
pub const slack = 1e-12

// No beam moves farther than this from one pose to the next, so a frame can't jump to another
// shape.
pub const longest_step = 0.25

// A beam has moved once it's this far from where it was laid.
const visible_travel = 0.1

pub type Motion { pub readonly linkage: Linkage, pub readonly poses: List<Pose> }
  claim @poses.size > 0 and is_as_laid(@poses[0])
  claim every pose in @poses {
    pose.size == @linkage.lines.size
      and (every beam in 0..pose.size { drawn(@linkage, pose, beam).stretch() <= slack })
      and every peg in @linkage.joints { gap(@linkage, pose, peg) <= slack }
  }
  claim every i in 1..@poses.size { is_small_step(@linkage, @poses[i - 1], @poses[i]) }
  claim any beam in 0..@linkage.lines.size { is_moved(@linkage, @poses, beam) }

pub fn Motion.checked(linkage: Linkage, take poses: List<Pose>) -> Motion? {
  claim if result is some(motion) { identical(motion.linkage, linkage) }

  // All of the search's geometry goes through one of these two.
  claim never uses point_of
  claim never uses Point.length

  if not is_as_laid(try poses.first()) { return none }
  if not poses.all(pose => fits(linkage, pose)) { return none }
  for i in 1..poses.size {
    if not is_small_step(linkage, poses[i - 1], poses[i]) { return none }
  }

  for beam in 0..linkage.lines.size {
    if is_moved(linkage, poses, beam) { return Motion { linkage, poses } }
  }

  none
}

pub fn Motion.moves(self, beam: Int) -> Bool { is_moved(@linkage, @poses, beam) }

fn is_as_laid(pose: [Placement]) -> Bool { pose.all(placement => placement == Placement {}) }

// Every beam keeps its length, and the two holes of every peg are together.
fn fits(linkage: Linkage, pose: [Placement]) -> Bool {
  if pose.size != linkage.lines.size { return false }
  for beam in 0..pose.size {
    if not (drawn(linkage, pose, beam).stretch() <= slack) { return false }
  }

  linkage.joints.all(peg => gap(linkage, pose, peg) <= slack)
}

fn is_small_step(linkage: Linkage, from: [Placement], to: [Placement]) -> Bool {
  for beam in 0..linkage.lines.size {
    if not travel(linkage, from, to, beam).all(distance => distance <= longest_step) {
      return false
    }
  }

  true
}

fn is_moved(linkage: Linkage, poses: [Pose], beam: Int) -> Bool {
  poses.any(
    pose => travel(linkage, poses[0], pose, beam).any(distance => distance >= visible_travel)
  )
}

fn gap(linkage: Linkage, pose: [Placement], peg: Peg) -> F64 {
  drawn(linkage, pose, peg.beam).distance_at(drawn(linkage, pose, peg.other), peg.square)
}

// How far each of a beam's ends goes. No square between them goes farther than both.
fn travel(linkage: Linkage, from: [Placement], to: [Placement], beam: Int) -> [F64; 2] {
  (before, after, line) =
    (drawn(linkage, from, beam), drawn(linkage, to, beam), linkage.lines[beam])
  [before.distance_at(after, line.start), before.distance_at(after, line.end())]
}

// With no beam, it's the ground, which stays where it is.
fn drawn(linkage: Linkage, pose: [Placement], beam: Int?) -> Transform {
  if beam is some(index) { Transform.of(linkage.lines[index], pose[index]) } else { Transform {} }
}
