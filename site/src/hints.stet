// A word that's known to leave a way to finish. Anything may propose one, but it's only a Hint once
// the whole ending has been laid by the frame's own rules.
import ./frame { Beam, Frame }
import ./grid { Line }

pub const most_hints = 6

// What a neighbor is asked for: a word for `line`.
pub data Question { frame: Frame, open_lines: List<Line>, line: Line }

pub type Hint { pub readonly question: Question, pub readonly beam: Beam, ending: Frame }
  claim @beam.line == @question.line and @ending.pile == @question.frame.pile
  claim finishes(@ending.beams, @question, @beam)

// The beams are the frame's, then the hint, and then one on each line that the hint leaves open.
spec fn finishes(beams: [Beam], question: Question, hint: Beam) -> Bool {
  laid = question.frame.beams.size
  beams.size > laid
    and beams[..laid] == question.frame.beams
    and beams[laid] == hint
    and beams[laid + 1..].map(beam => beam.line)
      == question.open_lines.filter(line => not line.lies_along(hint.line))
}

// The lines that would still be open, once the marked one had a word.
pub fn Question.rest(self) -> List<Line> { @open_lines.filter(line => not line.lies_along(@line)) }

pub fn Hint.checked(question: Question, beam: Beam, rest: [Beam]) -> Hint? {
  claim if result is some(hint) { hint.question == question and hint.beam == beam }

  if beam.line != question.line or rest.map(it => it.line) != question.rest() { return none }
  var ending = copy question.frame
  ending.lay(beam) catch _ { return none }
  for next in rest {
    ending.lay(next) catch _ { return none }
  }

  Hint { question, beam, ending }
}
