// The verdict that a frame would get, if its open lines were spelled. It isn't a Judgment, so
// nothing can record it.
import ./frame { Frame }
import ./grid { Line, Square }
import ./judgment { Judgment }
import ./plans { Plan }
import ./pose { Linkage }
import ./verdict { Verdict, judge }

pub type Trial {
  pub readonly plan: Plan,
  pub readonly frame: Frame,
  pub readonly open_lines: List<Line>,
  pub readonly linkage: Linkage,
  pub readonly verdict: Verdict,
}
  claim @linkage.is_of(@frame.beams.map(beam => beam.line) + @open_lines, @plan.stones())
  claim @verdict.is_true_of(@linkage)
  claim @linkage.is_in_order(@plan.stones()) and identical(@verdict, judge(@linkage))

pub fn Trial.of(plan: Plan, frame: Frame, open_lines: [Line]) -> Trial {
  claim result.plan == plan and result.frame == frame and result.open_lines == open_lines

  linkage = Linkage.in_order(frame.lines() + open_lines, plan.stones())
  Trial { plan, frame, open_lines, linkage, verdict: judge(linkage) }
}

fn Trial.covers(self, square: Square) -> Bool {
  @frame.covers(square) or @open_lines.any(line => line.covers(square))
}

// The stars that the beams and the open lines reach, and the letters that they'd take.
pub data Tally { stars: Int, letters: Int }

pub fn Trial.tally(self) -> Tally { Tally { stars: @stars(), letters: @letters() } }

fn Trial.stars(self) -> Int { @plan.roof_points().count(point => @covers(point)) }
fn Trial.letters(self) -> Int { grid.squares.count(square => @covers(square)) }

// A frame with just the lines that were tried gets the trial's verdict, on the trial's letters,
// whatever its words are and in whatever order they were laid.
pub proof fn tells_the_truth(trial: Trial, raised: Judgment) {
  require raised.plan == trial.plan
  require is_permutation(
    raised.frame.beams.map(beam => beam.line),
    trial.frame.beams.map(beam => beam.line) + trial.open_lines,
  )
  claim identical(raised.verdict, trial.verdict)
  claim raised.frame.letters_used() == trial.letters()

  grid.only_one_order(raised.linkage.lines, trial.linkage.lines)
  prove every square in grid.squares {
    raised.frame.covers(square) == raised.linkage.lines.any(line => line.covers(square))
  }

  prove every beam in trial.frame.beams { trial.linkage.lines.has(beam.line) }
  prove every line in trial.linkage.lines {
    trial.open_lines.has(line) or trial.frame.beams.map(beam => beam.line).has(line)
  }

  prove every square in grid.squares {
    trial.covers(square) == trial.linkage.lines.any(line => line.covers(square))
  }
}
