// The lines that are kept in chalk, to be spelled later.
import ./frame { Frame }
import ./grid { Line }
import ./words

pub const most_lines = 12

pub type Refusal = wrong_size | along_a_beam | along_a_line(Line) | too_many

pub type Sketch { pub readonly lines: List<Line> }
  claim @lines.size <= most_lines
  claim every line in @lines { words.shortest <= line.size <= words.longest }
  // So spelling one line never hides another, or gets it refused.
  claim every i, a in @lines {
    every j, b in @lines { i == j or not a.lies_along(b) }
  }

pub fn Sketch.new() -> Sketch { Sketch { lines: [] } }

// Keeps the lines in turn, and leaves out any that the rules refuse. Beams have no say in that,
// since a line stays in the sketch once it has been spelled.
pub fn Sketch.of(lines: [Line]) -> Sketch {
  var sketch = Sketch()
  for line in lines {
    sketch.keep(line, Frame("")) catch _ { continue }
  }

  sketch
}

pub fn Sketch.keep(edit self, line: Line, frame: Frame) fails Refusal {
  spec uncovered = (old @lines).filter(kept => not kept.lies_along(line))
  claim succeeds
    == (3 <= line.size <= 7
      and (every kept in old @lines { not line.lies_along(kept) })
      and (every beam in frame.beams { not line.lies_along(beam.line) })
      and uncovered.size < 12)
  claim if fails { @lines == old @lines } else { @lines == uncovered + [line] }

  if not (words.shortest <= line.size <= words.longest) { fail Refusal.wrong_size }
  if frame.has_beam_along(line) { fail Refusal.along_a_beam }
  if @lines.first_where(kept => line.lies_along(kept)) is some(kept) {
    fail Refusal.along_a_line(kept)
  }

  others = @lines.filter(kept => not kept.lies_along(line))
  if others.size >= most_lines { fail Refusal.too_many }
  @lines = others + [line]
}

pub fn Sketch.rub_out(edit self, line: Line) {
  claim @lines == (old @lines).filter(kept => kept != line)

  @lines.retain(kept => kept != line)
}

// The lines that are still to be spelled.
pub fn Sketch.open_lines(self, frame: Frame) -> List<Line> {
  claim every line: Line {
    result.has(line)
      == (@lines.has(line) and every beam in frame.beams { not line.lies_along(beam.line) })
  }

  @lines.filter(line => not frame.has_beam_along(line))
}

// Says why a line can't be kept, or returns none if it can.
pub fn Sketch.objection(self, line: Line, frame: Frame) -> Text? {
  var changed = copy self
  changed.keep(line, frame) catch refusal {
    return match refusal {
      :wrong_size => "No word is {line.size} letters long."
      :along_a_beam => "There's already a beam along that line."
      :along_a_line(kept) => "The sketch already has that line, along {kept.name()}."
      :too_many => "A sketch has room for {most_lines} lines. Rub one out first."
    }
  }

  none
}
