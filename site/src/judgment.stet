// A verdict, bound to the frame and the building that it's about.
import ./frame { Frame }
import ./plans { Plan }
import ./pose { Linkage }
import ./verdict { Verdict, judge }

pub type Judgment {
  pub readonly plan: Plan,
  pub readonly frame: Frame,
  pub readonly linkage: Linkage,
  pub readonly verdict: Verdict,
}
  claim reaches_the_roof(@frame, @plan)
  claim @linkage.is_of(@frame.beams.map(beam => beam.line), @plan.stones())
  claim @linkage.joins_like_letters(@frame.beams)
  claim @verdict.is_true_of(@linkage)

spec fn reaches_the_roof(frame: Frame, plan: Plan) -> Bool {
  every point in plan.roof_points() {
    any beam in frame.beams { beam.line.covers(point) }
  }
}

pub fn Judgment.of(plan: Plan, frame: Frame) -> Judgment? {
  claim (result is not none) == reaches_the_roof(frame, plan)
  claim if result is some(judgment) { judgment.plan == plan and judgment.frame == frame }

  if not plan.is_reached_by(frame) { return none }
  linkage = Linkage.in_order(frame.lines(), plan.stones())
  Judgment { plan, frame, linkage, verdict: judge(linkage) }
}

pub fn Judgment.stands(self) -> Bool { @verdict is :braced | :taut(_) }
