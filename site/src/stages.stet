// What the page shows of an attempt to raise a frame, or to try a sketch.
import ./frame { Beam, Frame }
import ./grid { Line }
import ./judgment { Judgment }
import ./motion { Motion }
import ./plans { Plan }
import ./trial { Tally, Trial }
import ./verdict { Verdict }

// What an attempt is about. Only a trial has open lines, since chalk has no part in a raising.
pub data Subject { plan: Plan, beams: List<Beam>, open_lines: List<Line>? = none }

pub type Attempt =
  | not_begun
  | hauling(Subject)
  | judged(Judgment)
  | trying(Subject)
  | tried(Trial)
  // The player has gone back to work.
  | over(Subject)

fn Attempt.subject(self) -> Subject? {
  match self {
    :not_begun => none
    :hauling(subject) | :trying(subject) | :over(subject) => subject
    :judged(judgment) => Subject { plan: judgment.plan, beams: judgment.frame.beams }
    :tried(trial) => Subject {
      plan: trial.plan,
      beams: trial.frame.beams,
      open_lines: trial.open_lines,
    }
  }
}

// Whether this is still the frame that was attempted. The tiles that are left in the pile have no
// part in that.
pub fn Attempt.is_about(self, plan: Plan, frame: Frame, open_lines: [Line]) -> Bool {
  @subject() is some(subject)
    and subject.plan == plan
    and subject.beams == frame.beams
    and (subject.open_lines is none or subject.open_lines == open_lines)
}

pub fn Attempt.ended(self) -> Attempt {
  if @subject() is some(subject) { :over(subject) } else { :not_begun }
}

// A verdict as it's shown, whether the frame was raised or only tried.
pub type Ending = standing(is_taut: Bool) | folding(Motion) | in_doubt

fn Ending.of(verdict: Verdict) -> Ending {
  match verdict {
    :braced => :standing(false)
    :taut(_) => :standing(true)
    :loose(motion) => :folding(motion)
    :unsure => :in_doubt
  }
}

pub type Stage = building | hauling | raised(Ending) | trying | tried(Ending, Tally)

// A verdict is only shown with the beams and the building that it's about. If anything changes
// either of those, the verdict goes.
pub fn Attempt.stage_for(self, plan: Plan, frame: Frame, open_lines: [Line]) -> Stage {
  claim (result is :raised(_))
    == (self is :judged(judgment) and judgment.plan == plan and judgment.frame.beams == frame.beams)
  claim if result is :raised(:standing(_)) {
    self is :judged(judgment) and judgment.verdict is :braced | :taut(_)
  }

  claim if result is :raised(:folding(motion)) {
    motion.linkage.is_of(frame.beams.map(beam => beam.line), plan.stones())
      and motion.linkage.joins_like_letters(frame.beams)
  }

  // The same goes for a trial, which is about the open lines too.
  claim if result is :tried(ending, tally) {
    self is :tried(trial)
      and trial.plan == plan
      and trial.frame.beams == frame.beams
      and trial.open_lines == open_lines
      and tally == trial.tally()
      and match ending {
        :standing(_) => trial.verdict is :braced | :taut(_)
        :folding(motion) => trial.verdict is :loose(found) and identical(motion, found)
        :in_doubt => trial.verdict is :unsure
      }
  }

  if not @is_about(plan, frame, open_lines) { return :building }
  match self {
    :not_begun | :over(_) => :building
    :hauling(_) => :hauling
    :trying(_) => :trying
    :judged(judgment) => :raised(Ending.of(judgment.verdict))
    :tried(trial) => :tried(Ending.of(trial.verdict), trial.tally())
  }
}

pub fn Stage.is_trial(self) -> Bool { self is :trying | :tried(_, _) }

pub fn Stage.fold(self) -> Motion? {
  if self is :raised(:folding(motion)) | :tried(:folding(motion), _) { motion } else { none }
}
