// Takes a rough guess at a pose, and finds one close by in which every peg fits.
import ./grid { Square }
import ./least_squares { Condition }
import ./motion
import ./pose { Linkage, Placement, Point, Pose, ground }
import ./transform { Transform }

// What has to hold as well as the pegs. `turns` has some beams, and the turn that each must have.
pub data Demand { turns: List<(Int, F64)>, is_above_ground: Bool = false }

// A pose, and how far it is from fitting.
data Fit { pose: Pose, conditions: List<Condition>, strain: F64 }

// The search gives up after this many rounds in a row that don't halve the strain.
const patience = 18

// This is the Levenberg-Marquardt method. It takes bolder steps while they help, and more timid
// ones when they don't.
pub fn settle(linkage: Linkage, take guess: Pose, demand: Demand) -> Pose? {
  // That's the geometry of the check, which has to be a second opinion.
  claim never uses Transform.of

  var best = measure(linkage, guess, demand)
  var damping = 1e-4, strain_to_beat = best.strain / 2.0, idle_rounds = 0

  // This goes by the whole strain, since evening it out between the pegs can make one gap wider.
  while not (best.strain.sqrt() < 0.9 * motion.slack) {
    if idle_rounds == patience { return none }
    idle_rounds += 1

    if improve(linkage, best, demand, damping) is some(better) {
      best = better
      damping = max(damping / 10.0, 1e-15)
    } else {
      damping *= 10.0
    }

    if best.strain < strain_to_beat { (strain_to_beat, idle_rounds) = (best.strain / 2.0, 0) }
  }

  best.pose
}

// A bold step goes straight where the beams have to swing round, so it can look worse than it is.
// It gets two timid steps to tidy up, before it's turned down.
fn improve(linkage: Linkage, from: Fit, demand: Demand, damping: F64) -> Fit? {
  var candidate = from
  for each_damping in [damping, max(damping, 1e-6), max(damping, 1e-6)] {
    change = least_squares.step(candidate.conditions, 3 * candidate.pose.size, each_damping)
    candidate = measure(linkage, changed(candidate.pose, change), demand)

    // A step that's too timid to make any difference has to pass, so that the next one is bolder.
    if candidate.strain < from.strain * 1.001 { return candidate }
  }

  none
}

fn measure(linkage: Linkage, take pose: Pose, demand: Demand) -> Fit {
  conditions = conditions_at(linkage, pose, demand)
  strain = conditions.sum(condition => condition.error * condition.error)
  Fit { pose, conditions, strain }
}

// The unknowns are each beam's shift across, its shift down and its turn, in that order.
fn changed(pose: [Placement], change: [F64]) -> Pose {
  List.filled_by(pose.size, beam => Placement {
    shift: pose[beam].shift + Point { x: change[3 * beam], y: change[3 * beam + 1] },
    turn: pose[beam].turn + change[3 * beam + 2],
  })
}

fn conditions_at(linkage: Linkage, pose: [Placement], demand: Demand) -> List<Condition> {
  var conditions = List<Condition>()
  for peg in linkage.joints {
    var (across, down) = slopes(linkage, pose, peg.beam, peg.square, 1.0)
    if peg.other is some(other) {
      (other_across, other_down) = slopes(linkage, pose, other, peg.square, -1.0)
      across.append(other_across)
      down.append(other_down)
    }

    gap = linkage.gap(pose, peg)
    conditions.push(Condition { error: gap.x, slopes: across })
    conditions.push(Condition { error: gap.y, slopes: down })
  }

  for (beam, turn) in demand.turns {
    conditions.push(Condition { error: pose[beam].turn - turn, slopes: [(3 * beam + 2, 1.0)] })
  }

  if demand.is_above_ground { conditions.append(buried_ends(linkage, pose)) }
  conditions
}

fn buried_ends(linkage: Linkage, pose: [Placement]) -> List<Condition> {
  var conditions = List<Condition>()
  for beam, line in linkage.lines {
    for end in [line.start, line.end()] {
      depth = linkage.locate(pose, beam, end).y - ground
      if depth > 0.0 {
        conditions.push(Condition { error: depth, slopes: slopes(linkage, pose, beam, end, 1.0).1 })
      }
    }
  }

  conditions
}

// How a square of a beam moves across, and how it moves down, with each of the beam's unknowns.
fn slopes(
  linkage: Linkage,
  pose: [Placement],
  beam: Int,
  square: Square,
  sign: F64,
) -> (List<(Int, F64)>, List<(Int, F64)>) {
  arm = pose[beam].arm(linkage.lines[beam], square) * sign
  ([(3 * beam, sign), (3 * beam + 2, -arm.y)], [(3 * beam + 1, sign), (3 * beam + 2, arm.x)])
}
