import ./frame { Beam }
import ./grid { Line, Square }
import ./pose { Linkage }

pub fn square(name: Str) -> Square { grid.squares_named(name)[0] }

// A line from its two ends, as in "A1 C3".
pub fn line(ends: Str) -> Line {
  [a, b] = grid.squares_named(ends) else panic("a line has two ends")
  grid.line_between(a, b) else panic("those ends aren't in line")
}

// A beam from its word and its ends, as in "OAK A1 C3".
pub fn beam(text: Str) -> Beam {
  (word, some(ends)) = text.trim().cut(' ') else panic("a beam has a word and two ends")
  Beam { word, line: line(ends) }
}

// Several beams, with commas between them.
pub fn beams(text: Str) -> List<Beam> { text.split(',').list().map(part => beam(part)) }

// Beams whose letters are all alike, for tests of shape alone. They're given as "A1 C3, C3 E1".
pub fn timbers(text: Str) -> List<Beam> { text.split(',').list().map(ends => timber(line(ends))) }

pub fn timber(along: Line) -> Beam { Beam { word: "A".repeat(along.size), line: along } }

pub fn linkage(shape: Str, stones: Str) -> Linkage {
  Linkage.of(timbers(shape), grid.squares_named(stones))
}
