// What the page shows of an attempt to raise a frame, or to try a sketch.
import ./frame { Frame }
import ./grid { Line }
import ./judgment { Judgment }
import ./motion { Motion }
import ./plans { Plan }
import ./trial { Trial }

pub type Attempt = not_begun | hauling | judged(Judgment) | trying | tried(Trial)

pub type Stage =
  | building
  | hauling
  | standing(is_taut: Bool)
  | folding(Motion)
  | in_doubt
  | trying
  | tried(Trial)

// A verdict is only shown with the beams and the building that it's about. If anything changes
// either of those, the verdict goes. The tiles that are left in the pile have no part in it.
pub fn Attempt.stage_for(self, plan: Plan, frame: Frame, open_lines: [Line]) -> Stage {
  claim (result is :standing(_) | :folding(_) | :in_doubt)
    == (self is :judged(judgment) and judgment.plan == plan and judgment.frame.beams == frame.beams)
  claim if result is :standing(_) {
    self is :judged(judgment) and judgment.verdict is :braced | :taut(_)
  }

  claim if result is :folding(motion) {
    motion.linkage.is_of(frame.beams.map(beam => beam.line), plan.stones())
      and motion.linkage.joins_like_letters(frame.beams)
  }

  // The same goes for a trial, which is about the open lines too.
  claim if result is :tried(trial) {
    trial.plan == plan and trial.frame.beams == frame.beams and trial.open_lines == open_lines
  }

  match self {
    :hauling => :hauling
    :trying => :trying
    :tried(trial)
      if trial.plan == plan
        and trial.frame.beams == frame.beams
        and trial.open_lines == open_lines => :tried(trial)
    :judged(judgment)
      if judgment.plan == plan and judgment.frame.beams == frame.beams => match judgment.verdict {
        :braced => :standing(false)
        :taut(_) => :standing(true)
        :loose(motion) => :folding(motion)
        :unsure => :in_doubt
      }
    else => :building
  }
}

pub fn Stage.is_trial(self) -> Bool { self is :trying | :tried(_) }

pub fn Stage.fold(self) -> Motion? {
  match self {
    :folding(motion) => motion
    :tried(trial) if trial.verdict is :loose(motion) => motion
    else => none
  }
}
