// What the page shows of an attempt to raise a frame.
import ./frame { Frame }
import ./judgment { Judgment }
import ./motion { Motion }
import ./plans { Plan }

pub type Attempt = not_begun | hauling | judged(Judgment)
pub type Stage = building | hauling | standing(is_taut: Bool) | folding(Motion) | in_doubt

// A verdict is only shown with the frame and the building that it's about. If anything changes
// either of those, the verdict goes.
pub fn Attempt.stage_for(self, plan: Plan, frame: Frame) -> Stage {
  claim (result is :standing(_) | :folding(_) | :in_doubt)
    == (self is :judged(judgment) and judgment.plan == plan and judgment.frame == frame)
  claim if result is :standing(_) {
    self is :judged(judgment) and judgment.verdict is :braced | :taut(_)
  }

  claim if result is :folding(motion) {
    motion.linkage.is_of(frame.beams.map(beam => beam.line), plan.stones())
      and motion.linkage.joins_like_letters(frame.beams)
  }

  match self {
    :hauling => :hauling
    :judged(judgment)
      if judgment.plan == plan and judgment.frame == frame => match judgment.verdict {
        :braced => :standing(false)
        :taut(_) => :standing(true)
        :loose(motion) => :folding(motion)
        :unsure => :in_doubt
      }
    else => :building
  }
}
