// Looks for a way in which a frame can move, by leaning on each of its beams in turn.
//
// Any motion turns some beam, unless a part is pegged to no stone at all, and that can turn too.
import math { pi }
import random
import ./motion { Motion, longest_step }
import ./pose { Linkage, Placement, Point, Pose }
import ./settle { Demand, settle }

// A beam is leaned on until it has turned by this many radians.
const full_lean = 0.15
const steps = 30

// A beam in a stuck part gives a hair, within the slack that pegs have for rounding. So a lean that
// stops short only counts in a frame that's known to be free.
pub type Lean = full | as_far_as_it_goes

// Some frames only give if another part gets out of the way at the same moment, and it could go
// either way. So each lean is tried a few times, with a different shake to break the tie.
const shakes = 3

// The search moves the `steadied` frame, in which the stuck parts and the doubtful ones are held
// still. Its answer is checked against the frame as it was laid.
pub fn find(linkage: Linkage, steadied: Linkage, lean: Lean) -> Motion? {
  claim if result is some(motion) { identical(motion.linkage, linkage) }

  for shake in 0..=shakes {
    for beam in 0..linkage.lines.size {
      for turn in [full_lean, -full_lean] {
        if lean_on(linkage, steadied, beam, turn, shake, lean) is some(motion) { return motion }
      }
    }
  }

  none
}

// Turns one beam a little at a time, and lets the rest of the frame follow.
fn lean_on(
  linkage: Linkage,
  steadied: Linkage,
  beam: Int,
  turn: F64,
  shake: Int,
  lean: Lean,
) -> Motion? {
  claim if result is some(motion) { identical(motion.linkage, linkage) }

  var poses: List<Pose> = [linkage.as_laid()]
  for step in 1..=steps {
    guess = if step == 1 and shake > 0 { shaken(linkage, shake) } else { poses[step - 1] }
    eased = (F64(step) / F64(steps) * pi / 2.0).sin()
    pose = settle(steadied, guess, Demand { turns: [(beam, turn * eased)] }) else break
    if linkage.most_travel(poses[step - 1], pose) > longest_step { break }
    poses.push(pose)
  }

  if lean == :full and poses.size <= steps { return none }
  Motion.checked(linkage, poses)
}

// The seed is fixed, so that a frame always gets the same verdict.
fn shaken(linkage: Linkage, seed: Int) -> Pose {
  var dice = random.new(u64(seed))
  List.filled_by(linkage.lines.size, _ => Placement {
    shift: Point { x: dice.float() - 0.5, y: dice.float() - 0.5 } * 0.05,
    turn: (dice.float() - 0.5) * 0.05,
  })
}
