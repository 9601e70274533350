// The neighbors haul the frame up, let go, and watch what it does. Or they try the sketch.
import math { pi }
import worker
import ./draft
import ./fold { poses_a_second }
import ./grid { Line }
import ./judgment { Judgment }
import ./motion { Motion }
import ./pose { Linkage, Pose }
import ./stages { Attempt, Subject }
import ./trial { Trial }
import ./yard

// A frame that's lying on the grass looks this much of its height.
const lying_flat = 0.08

var attempt = Attempt.not_begun
pub var height = 1.0
pub var pose_index = 0

// The lines that moved in the latest attempt.
var moved: List<Line> = []

live is_unchanged = @attempt.is_about(yard.plan, yard.laid, yard.open_lines)
pub live stage = @attempt.stage_for(yard.plan, yard.laid, yard.open_lines)
pub live is_building = @stage is :building
pub live falling: Motion? = @stage.fold()

// The open lines that are pegged into the frame, for as long as they're on trial.
pub live on_trial: List<Line> = if @stage.is_trial() { yard.open_lines } else { [] }
pub live linkage = Linkage.in_order(yard.laid.lines() + @on_trial, yard.plan.stones())

// These stay marked until the frame is changed, to show where it needs work.
pub live loose_lines: List<Line> = if @is_unchanged { @moved } else { [] }

// Only a Motion's own poses are shown. A blend of two of them would pull the pegs apart a little.
pub live shown: Pose = if @falling is some(motion) {
  motion.poses[@pose_index]
} else {
  @linkage.as_laid()
}

pub action raise() {
  skip if running

  if not @is_building or not yard.plan.is_reached_by(yard.laid) { return }
  begin(:hauling(Subject { plan: yard.plan, beams: yard.laid.beams }))
  await animate(0.5, part => @height = 1.0 - (1.0 - lying_flat) * part * part)
  await sleep(300ms)

  // A large frame takes a moment to judge, which doesn't show while it's lying still.
  judgment = Judgment.of(yard.plan, yard.laid) else return back_to_work()
  await animate(2.1, part => @height = lying_flat + (1.0 - lying_flat) * in_three_heaves(part))
  await sleep(500ms)
  let_go(judgment)
}

fn let_go(judgment: Judgment) {
  @attempt = :judged(judgment)
  if judgment.stands() { yard.record(judgment) }
  show_any_fold()
}

pub action try_sketch() {
  skip if running

  claim never uses Storage

  (plan, frame, open_lines) = (yard.plan, yard.laid, yard.open_lines)
  if not @is_building or open_lines.is_empty() { return }
  begin(:trying(Subject { plan, beams: frame.beams, open_lines }))

  // There's no hauling to hide the wait, so a worker judges it, if one can be had.
  trial =
    await worker.run(() => Trial.of(plan, frame, open_lines)) else Trial.of(plan, frame, open_lines)
  @attempt = :tried(trial)
  show_any_fold()
}

fn begin(first_step: Attempt) {
  draft.rub_out()
  @moved = []
  @attempt = first_step
}

fn show_any_fold() {
  motion = @falling else return
  @moved = motion.linkage.lines.filter(line => motion.moves(motion.linkage.place_of(line)))
  play_fold()
}

pub action play_fold() {
  restart if running

  last = if @falling is some(motion) { motion.poses.size - 1 } else { return }
  @pose_index = 0
  await animate(
    F64(last) / F64(poses_a_second),
    part => @pose_index = (part * F64(last)).round().to_int_clamped(0, last),
  )
}

pub fn show_pose(index: Int) {
  play_fold.stop()
  @pose_index = index
}

pub fn back_to_work() {
  raise.stop()
  try_sketch.stop()
  play_fold.stop()
  @attempt = @attempt.ended()
  @height = 1.0
}

// Another tab has saved something. If that was only chalk, it doesn't stop a raising.
pub fn drop_if_changed() {
  if not @is_unchanged { back_to_work() }
}

// Calls `show` on each frame with the part of the time that has passed, which ends at exactly 1.
fn animate(seconds: F64, show: fn(F64)) {
  if Window.matches_media("(prefers-reduced-motion: reduce)") { return show(1.0) }
  var part = 0.0, last_frame = await Window.next_frame()
  while part < 1.0 {
    now = await Window.next_frame()

    // A hidden tab gets no frames, so a long gap counts as a short one.
    part = min(part + min(now - last_frame, 250.0) / 1000.0 / seconds, 1.0)
    last_frame = now
    show(part)
  }
}

fn in_three_heaves(part: F64) -> F64 { part - (6.0 * pi * part).sin() / (6.0 * pi) }
