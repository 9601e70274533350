// The verdict that a frame would get, if its open lines were spelled. It isn't a Judgment, so
// nothing can record it.
import ./frame { Frame }
import ./grid { Line, Square }
import ./plans { Plan }
import ./pose { Linkage }
import ./verdict { Verdict, judge }

pub type Trial {
  pub readonly plan: Plan,
  pub readonly frame: Frame,
  pub readonly open_lines: List<Line>,
  pub readonly linkage: Linkage,
  pub readonly verdict: Verdict,
}
  claim @linkage.is_of(@frame.beams.map(beam => beam.line) + @open_lines, @plan.stones())
  claim @verdict.is_true_of(@linkage)

pub fn Trial.of(plan: Plan, frame: Frame, open_lines: [Line]) -> Trial {
  claim result.plan == plan and result.frame == frame and result.open_lines == open_lines

  linkage = Linkage.in_order(frame.lines() + open_lines, plan.stones())
  Trial { plan, frame, open_lines, linkage, verdict: judge(linkage) }
}

pub fn Trial.covers(self, square: Square) -> Bool {
  @frame.covers(square) or @open_lines.any(line => line.covers(square))
}

pub fn Trial.stars(self) -> Int { @plan.roof_points().count(point => @covers(point)) }
pub fn Trial.letters(self) -> Int { grid.squares.count(square => @covers(square)) }
