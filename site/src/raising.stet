// The neighbors haul the frame up, let go, and watch what it does.
import math { pi }
import ./draft
import ./fold { poses_a_second }
import ./frame { Beam }
import ./judgment { Judgment }
import ./pose { Linkage, Pose }
import ./stages { Attempt }
import ./yard

// A frame that's lying on the grass looks this much of its height.
const lying_flat = 0.08

var attempt = Attempt.not_begun
pub var height = 1.0
pub var pose_index = 0

// The beams of the last frame that failed, and those of them that moved.
var failed: List<Beam> = []
var moved: List<Beam> = []

pub live stage = @attempt.stage_for(yard.plan, yard.laid)
pub live linkage = Linkage.in_order(yard.laid.lines(), yard.plan.stones())
pub live is_building = @stage is :building

// These stay marked until the frame is changed, to show where it needs work.
pub live loose_beams: List<Beam> = if @failed == yard.laid.beams { @moved } else { [] }

// Only a Motion's own poses are shown. A blend of two of them would pull the pegs apart a little.
pub live shown: Pose = if @stage is :folding(motion) {
  motion.poses[@pose_index]
} else {
  @linkage.as_laid()
}

pub action raise() {
  skip if running

  if not @is_building or not yard.plan.is_reached_by(yard.laid) { return }
  draft.rub_out()
  @moved = []
  @attempt = :hauling
  await animate(0.5, part => @height = 1.0 - (1.0 - lying_flat) * part * part)
  await sleep(300ms)

  // A large frame takes a moment to judge, which doesn't show while it's lying still.
  judgment = Judgment.of(yard.plan, yard.laid) else return back_to_work()
  await animate(2.1, part => @height = lying_flat + (1.0 - lying_flat) * in_three_heaves(part))
  await sleep(500ms)
  let_go(judgment)
}

fn let_go(judgment: Judgment) {
  @attempt = :judged(judgment)
  if judgment.stands() { yard.record(judgment) }
  :loose(motion) = judgment.verdict else return
  @failed = judgment.frame.beams
  @moved = judgment.frame.beams.filter(beam => motion.moves(motion.linkage.place_of(beam.line)))
  play_fold()
}

pub action play_fold() {
  restart if running

  last = if @stage is :folding(motion) { motion.poses.size - 1 } else { return }
  @pose_index = 0
  await animate(
    F64(last) / F64(poses_a_second),
    part => @pose_index = (part * F64(last)).round().to_int_clamped(0, last),
  )
}

pub fn show_pose(index: Int) {
  play_fold.stop()
  @pose_index = index
}

pub fn back_to_work() {
  raise.stop()
  play_fold.stop()
  @attempt = :not_begun
  @height = 1.0
}

// Calls `show` on each frame with the part of the time that has passed, which ends at exactly 1.
fn animate(seconds: F64, show: fn(F64)) {
  if Window.matches_media("(prefers-reduced-motion: reduce)") { return show(1.0) }
  var part = 0.0, last_frame = await Window.next_frame()
  while part < 1.0 {
    now = await Window.next_frame()

    // A hidden tab gets no frames, so a long gap counts as a short one.
    part = min(part + min(now - last_frame, 250.0) / 1000.0 / seconds, 1.0)
    last_frame = now
    show(part)
  }
}

fn in_three_heaves(part: F64) -> F64 { part - (6.0 * pi * part).sin() / (6.0 * pi) }
