// Lets a loose frame fall under its own weight, with a pose for each sixtieth of a second.
import ./motion { Motion }
import ./pose { Linkage, Placement, Point, Pose, ground }
import ./settle { Demand, settle }

pub const poses_a_second = 60
const most_poses = 8 * poses_a_second

// These are for each pose, and are chosen so that a frame takes a few seconds to come down.
const gravity = 0.002
const speed_kept = 0.96
const top_speed = 0.12
const resting_speed = 0.001

// Most jams pass, so wedged beams are let go this often.
const poses_between_releases = 10

// A frame that's perfectly balanced would stand for ever, so a gust blows for the first second.
const gust = Placement { shift: Point { x: 0.0006 }, turn: 0.0001 }

// Given one way in which a frame can move, returns the way that it falls. `steadied` is that frame
// with its stuck parts and its doubtful ones held still.
pub fn fall(sway: Motion, steadied: Linkage) -> Motion {
  claim identical(result.linkage, sway.linkage)

  // If the gust doesn't find the way down, the start of the sway may.
  for head_start in [1, min(4, sway.poses.size)] {
    poses = tumble(steadied, sway.poses[..head_start])
    if Motion.checked(sway.linkage, poses) is some(motion) { return motion }
  }

  sway
}

// A step can jam, if a beam is whipped round too fast or a joint is pulled quite straight. The
// beams that are in the way are then wedged, so that they can't turn, and everything goes on
// falling.
fn tumble(linkage: Linkage, take poses: List<Pose>) -> List<Pose> {
  has_head_start = poses.size > 1
  var still_poses = 0, wedged = List<Int>()
  while poses.size < most_poses and still_poses < poses_a_second / 3 {
    if poses.size % poses_between_releases == 0 { wedged = [] }
    next = next_pose(linkage, poses, wedged) else {
      // A frame that jams before it has moved may do better with a head start.
      if not has_head_start and Motion.checked(linkage, copy poses) is none { break }
      wedged = beams_in_the_way(linkage, poses)
      next_pose(linkage, poses, wedged) else break
    }

    travel = linkage.most_travel(poses[poses.size - 1], next)
    still_poses = if travel < resting_speed { still_poses + 1 } else { 0 }
    poses.push(next)
  }

  poses
}

fn next_pose(linkage: Linkage, poses: [Pose], wedged: [Int]) -> Pose? {
  now = poses[poses.size - 1]
  demand = Demand { turns: wedged.map(beam => (beam, now[beam].turn)), is_above_ground: true }
  next = try settle(linkage, coasted(linkage, poses), demand)
  if linkage.most_travel(now, next) <= motion.longest_step { next } else { none }
}

// With every beam wedged, each part just stays put or slides, which is easy to work out. This
// starts from there, and lets go of each beam that the next step can do without.
fn beams_in_the_way(linkage: Linkage, poses: [Pose]) -> List<Int> {
  var wedged = List.filled_by(linkage.lines.size, beam => Int(beam))
  for beam in 0..linkage.lines.size {
    others = wedged.filter(other => other != beam)
    if next_pose(linkage, poses, others) is not none { wedged = others }
  }

  wedged
}

// Where the beams would go next, if there were no pegs and no ground.
fn coasted(linkage: Linkage, poses: [Pose]) -> Pose {
  (before, now) = (poses[max(poses.size - 2, 0)], poses[poses.size - 1])
  kept = min(speed_kept, top_speed / linkage.most_travel(before, now))
  wind = if poses.size < poses_a_second { gust } else { Placement {} }
  List.filled_by(now.size, beam => Placement {
    shift: now[beam].shift
      + (now[beam].shift - before[beam].shift) * kept
      + wind.shift
      + Point { y: gravity },
    turn: now[beam].turn + (now[beam].turn - before[beam].turn) * kept + wind.turn,
  })
}
