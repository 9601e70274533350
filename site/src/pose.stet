// Where a frame's beams are, once they've moved off their squares. Distances are in squares.
import ./frame { Beam }
import ./grid { Line, Square }
import ./pegs { Peg }

// The middle of a beam that lies on the grass is this far down. The stones hold row 1 above it.
pub const ground: F64 = F64(grid.rows) - 0.4

pub data Point { x: F64 = 0.0, y: F64 = 0.0 }
pub Point is vector

pub fn point_of(square: Square) -> Point { Point { x: F64(square.x), y: F64(square.y) } }
pub fn middle_of(line: Line) -> Point { (point_of(line.start) + point_of(line.end())) * 0.5 }
pub fn Point.length(self) -> F64 { (@x * @x + @y * @y).sqrt() }

// A beam turns clockwise about its middle by `turn` radians, and then shifts. That's all that it
// can do, so no pose can bend or stretch one.
pub data Placement { shift: Point = Point {}, turn: F64 = 0.0 }

// The way from the middle of a placed beam to one of its squares.
pub fn Placement.arm(self, line: Line, square: Square) -> Point {
  arm = point_of(square) - middle_of(line)
  (cos, sin) = (@turn.cos(), @turn.sin())
  Point { x: arm.x * cos - arm.y * sin, y: arm.x * sin + arm.y * cos }
}

pub fn Placement.locate(self, line: Line, square: Square) -> Point {
  middle_of(line) + @shift + @arm(line, square)
}

// A placement for each beam.
pub type Pose = List<Placement>

// A frame as a mechanism, without its letters.
pub data Linkage { lines: List<Line>, joints: List<Peg> }

// It has just these lines, in any order, and all of their pegs and no others.
pub spec fn Linkage.is_of(self, lines: [Line], stones: [Square]) -> Bool {
  is_permutation(@lines, lines)
    and every peg: Peg { @joints.has(peg) == pegs.belongs(peg, @lines, stones) }
}

// Each peg between two beams goes through the same letter in both.
pub spec fn Linkage.joins_like_letters(self, beams: [Beam]) -> Bool {
  every peg in @joints {
    every a in beams {
      every b in beams {
        if @lines.get(peg.beam) == a.line
            and peg.other is some(other)
            and @lines.get(other) == b.line {
          a.letter_at(peg.square) == b.letter_at(peg.square)
        }
      }
    }
  }
}

pub fn Linkage.of(lines: [Line], stones: [Square]) -> Linkage {
  claim result.lines == lines and result.is_of(lines, stones)

  Linkage { lines, joints: pegs.find(lines, stones) }
}

// The searches take beams in turn, so a close verdict could hang on their order. This one doesn't
// depend on how they were laid.
pub fn Linkage.in_order(lines: [Line], stones: [Square]) -> Linkage {
  claim result.is_of(lines, stones) and result.is_in_order(stones)

  Linkage.of(grid.in_order(lines), stones)
}

pub spec fn Linkage.is_in_order(self, stones: [Square]) -> Bool {
  grid.is_in_order(@lines) and @joints == pegs.find(@lines, stones)
}

pub fn Linkage.place_of(self, line: Line) -> Int {
  @lines.find(line) else panic("that line isn't in the frame")
}

pub fn Linkage.as_laid(self) -> Pose { List.filled(@lines.size, Placement {}) }

pub fn Linkage.locate(self, pose: [Placement], beam: Int, square: Square) -> Point {
  pose[beam].locate(@lines[beam], square)
}

// How far apart a pose pulls the two holes that a peg goes through.
pub fn Linkage.gap(self, pose: [Placement], peg: Peg) -> Point {
  hole = if peg.other is some(other) {
    @locate(pose, other, peg.square)
  } else {
    point_of(peg.square)
  }

  @locate(pose, peg.beam, peg.square) - hole
}

// The farthest that any of a beam's squares moves between two poses, which is at one of its ends.
fn Linkage.travel(self, from: [Placement], to: [Placement], beam: Int) -> F64 {
  (start, end) = (@lines[beam].start, @lines[beam].end())
  max(
    (@locate(to, beam, start) - @locate(from, beam, start)).length(),
    (@locate(to, beam, end) - @locate(from, beam, end)).length(),
  )
}

pub fn Linkage.most_travel(self, from: [Placement], to: [Placement]) -> F64 {
  List.filled_by(@lines.size, beam => @travel(from, to, beam)).max() else 0.0
}
