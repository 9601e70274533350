// A verdict, bound to the frame and the building that it's about.
import ./frame { Frame, has_one_letter_in }
import ./grid { Square }
import ./pegs
import ./plans { Plan }
import ./pose { Linkage }
import ./verdict { Verdict, judge }

pub type Judgment {
  pub readonly plan: Plan,
  pub readonly frame: Frame,
  pub readonly linkage: Linkage,
  pub readonly verdict: Verdict,
}
  claim reaches_the_roof(@frame, @plan)
  claim @linkage.is_of(@frame.beams.map(beam => beam.line), @plan.stones())
  claim @linkage.joins_like_letters(@frame.beams)
  claim @verdict.is_true_of(@linkage)
  claim @linkage.is_in_order(@plan.stones()) and identical(@verdict, judge(@linkage))

spec fn reaches_the_roof(frame: Frame, plan: Plan) -> Bool {
  every point in plan.roof_points() {
    any beam in frame.beams { beam.line.covers(point) }
  }
}

pub fn Judgment.of(plan: Plan, frame: Frame) -> Judgment? {
  claim (result is not none) == reaches_the_roof(frame, plan)
  claim if result is some(judgment) { judgment.plan == plan and judgment.frame == frame }

  if not plan.is_reached_by(frame) { return none }
  linkage = Linkage.in_order(frame.lines(), plan.stones())
  proof pegs_join_like_letters(frame, linkage, plan.stones())
  Judgment { plan, frame, linkage, verdict: judge(linkage) }
}

pub fn Judgment.stands(self) -> Bool { @verdict is :braced | :taut(_) }

proof fn pegs_join_like_letters(frame: Frame, linkage: Linkage, stones: [Square]) {
  require every peg in linkage.joints { pegs.belongs(peg, linkage.lines, stones) }
  claim linkage.joins_like_letters(frame.beams)

  prove every peg in linkage.joints {
    every a in frame.beams {
      every b in frame.beams {
        if a.line.covers(peg.square) and b.line.covers(peg.square) {
          a.letter_at(peg.square) == b.letter_at(peg.square)
        }
      }
    }
  } by {
    has_one_letter_in(frame, peg.square)
  }
}
