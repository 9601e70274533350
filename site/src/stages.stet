// What the page shows of an attempt to raise a frame, or to try a sketch.
import ./frame { Beam, Frame }
import ./grid { Line }
import ./judgment { Judgment }
import ./motion { Motion }
import ./plans { Plan }
import ./trial { Trial }

// What an attempt is about. Only a trial has open lines, since chalk has no part in a raising.
pub data Subject { plan: Plan, beams: List<Beam>, open_lines: List<Line>? = none }

pub type Attempt =
  | not_begun
  | hauling(Subject)
  | judged(Judgment)
  | trying(Subject)
  | tried(Trial)
  // The player has gone back to work.
  | over(Subject)

fn Attempt.subject(self) -> Subject? {
  match self {
    :not_begun => none
    :hauling(subject) | :trying(subject) | :over(subject) => subject
    :judged(judgment) => Subject { plan: judgment.plan, beams: judgment.frame.beams }
    :tried(trial) => Subject {
      plan: trial.plan,
      beams: trial.frame.beams,
      open_lines: trial.open_lines,
    }
  }
}

// Whether this is still the frame that was attempted. The tiles that are left in the pile have no
// part in that.
pub fn Attempt.is_about(self, plan: Plan, frame: Frame, open_lines: [Line]) -> Bool {
  @subject() is some(subject)
    and subject.plan == plan
    and subject.beams == frame.beams
    and (subject.open_lines is none or subject.open_lines == open_lines)
}

pub fn Attempt.ended(self) -> Attempt {
  if @subject() is some(subject) { :over(subject) } else { :not_begun }
}

pub type Stage =
  | building
  | hauling
  | standing(is_taut: Bool)
  | folding(Motion)
  | in_doubt
  | trying
  | tried(Trial)

// A verdict is only shown with the beams and the building that it's about. If anything changes
// either of those, the verdict goes.
pub fn Attempt.stage_for(self, plan: Plan, frame: Frame, open_lines: [Line]) -> Stage {
  claim (result is :standing(_) | :folding(_) | :in_doubt)
    == (self is :judged(judgment) and judgment.plan == plan and judgment.frame.beams == frame.beams)
  claim if result is :standing(_) {
    self is :judged(judgment) and judgment.verdict is :braced | :taut(_)
  }

  claim if result is :folding(motion) {
    motion.linkage.is_of(frame.beams.map(beam => beam.line), plan.stones())
      and motion.linkage.joins_like_letters(frame.beams)
  }

  // The same goes for a trial, which is about the open lines too.
  claim if result is :tried(trial) {
    trial.plan == plan and trial.frame.beams == frame.beams and trial.open_lines == open_lines
  }

  if not @is_about(plan, frame, open_lines) { return :building }
  match self {
    :not_begun | :over(_) => :building
    :hauling(_) => :hauling
    :trying(_) => :trying
    :tried(trial) => :tried(trial)
    :judged(judgment) => match judgment.verdict {
      :braced => :standing(false)
      :taut(_) => :standing(true)
      :loose(motion) => :folding(motion)
      :unsure => :in_doubt
    }
  }
}

pub fn Stage.is_trial(self) -> Bool { self is :trying | :tried(_) }

pub fn Stage.fold(self) -> Motion? {
  match self {
    :folding(motion) => motion
    :tried(trial) if trial.verdict is :loose(motion) => motion
    else => none
  }
}
