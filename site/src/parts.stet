// Sets of beams, for the searches that look for what's stuck in a frame.
import graph { UnionFind }
import ./pegs { Peg }
import ./pose { Linkage }

// A beam's place in the list of beams, or none for the ground.
pub type Body = Int?

// Some beams, as seen from another beam, or from the ground if there's no `base`.
pub data Part { base: Body, beams: List<Int> } where not (base is some(beam) and beams.has(beam))

// The first body is the base. So if the ground is among them, it has to come first.
pub fn Part.of(bodies: [Body]) -> Part {
  Part { base: bodies[0], beams: bodies[1..].filter_map(body => body) }
}

pub fn all_of(linkage: Linkage) -> Part {
  Part { base: none, beams: List.filled_by(linkage.lines.size, beam => Int(beam)) }
}

// The parts that some pegs hold together.
pub fn joined_by(joints: [Peg]) -> List<Part> {
  var groups = UnionFind()
  for peg in joints { _ = groups.union(number_of(peg.beam), number_of(peg.other)) }
  bodies_in(joints).group_by(body => groups.find(number_of(body))).values().map(Part.of)
}

pub fn Part.bodies(self) -> List<Body> { [@base] + @beams.map(beam => some(beam)) }

pub fn Part.has(self, body: Body) -> Bool {
  body == @base or (body is some(beam) and @beams.has(beam))
}

// A peg is the part's own if both of the things that it joins are in the part.
pub fn Part.owns(self, peg: Peg) -> Bool { @has(peg.beam) and @has(peg.other) }

// The part's own pegs, and others that keep the rest of the frame still and out of its way.
pub fn Part.alone(self, linkage: Linkage) -> List<Peg> {
  claim every peg in result {
    (linkage.joints.has(peg) and @has(peg.beam) and @has(peg.other))
      or (not @beams.has(peg.beam) and peg.other is none)
  }

  others = all_of(linkage).beams.filter(beam => not @beams.has(beam))
  linkage.joints.filter(peg => @owns(peg)) + Part { base: none, beams: others }.welds(linkage)
}

// Pegs that hold each beam still on the base.
pub fn Part.welds(self, linkage: Linkage) -> List<Peg> {
  claim every peg in result { @beams.has(peg.beam) and peg.other == @base }

  @beams.flat_map(beam => weld(beam, @base, linkage))
}

// Pegs that hold both ends of a beam to another body.
pub fn weld(beam: Int, other: Body, linkage: Linkage) -> List<Peg> {
  line = linkage.lines[beam]
  [Peg { square: line.start, beam, other }, Peg { square: line.end(), beam, other }]
}

pub fn bodies_in(joints: [Peg]) -> List<Body> {
  in_order(joints.flat_map(peg => [some(peg.beam), peg.other]))
}

// Each body once, with the ground first.
pub fn in_order(bodies: [Body]) -> List<Body> { Set.of(bodies).keys().sorted_by(number_of) }

// The ground has no place among the beams. So to sort bodies or index a list by them, it's counted
// as 0, and the beams from 1.
pub fn number_of(body: Body) -> Size {
  if body is some(beam) { beam + 1 } else { 0 }
}
