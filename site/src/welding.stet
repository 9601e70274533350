// Finds the parts of a frame that are stuck, and welds each into one piece with extra pegs.
//
// A taut line that hangs from another only shows as stuck once the first is welded. The welds also
// keep a search for a motion away from the taut parts, where it would stall.
import ./bracing
import ./equations { TooLarge }
import ./hinges
import ./locking
import ./parts { Part, all_of }
import ./pegs { Peg }
import ./pose { Linkage }
import ./stalling
import ./stresses { Stress, Stresses }

// A part, and the pegs that it was tested with.
pub data PeggedPart { part: Part, joints: List<Peg> }

pub type Welded {
  pub readonly laid: Linkage,
  pub readonly joints: List<Peg>,
  stuck: List<PeggedPart>,
}
  claim every peg in @joints { is_sound(peg, @laid, @stuck) }
  // Each part is stuck by its own pegs and by earlier welds, with no help from the other beams.
  claim every i, pegged in @stuck {
    is_fair(pegged, @laid, @stuck[..i]) and is_stuck(@laid.lines.size, pegged.joints)
  }

spec fn is_stuck(beam_count: Int, joints: [Peg]) -> Bool {
  (locking.cannot_go_on(beam_count, joints) and locking.pulls_tight(beam_count, joints))
    or stalling.comes_to_a_stop(beam_count, joints)
}

// The peg is one of the frame's own, or else it holds a stuck part to its base.
spec fn is_sound(peg: Peg, laid: Linkage, stuck: [PeggedPart]) -> Bool {
  laid.joints.has(peg) or any pegged in stuck {
    pegged.part.beams.has(peg.beam) and peg.other == pegged.part.base
  }
}

// Any peg in one of the part's beams is sound, and joins it to another of them or to their base.
spec fn is_fair(pegged: PeggedPart, laid: Linkage, earlier: [PeggedPart]) -> Bool {
  every peg in pegged.joints {
    if pegged.part.beams.has(peg.beam)
        or (peg.other is some(other) and pegged.part.beams.has(other)) {
      is_sound(peg, laid, earlier) and pegged.part.has(peg.beam) and pegged.part.has(peg.other)
    }
  }
}

pub fn Welded.of(laid: Linkage) -> Welded {
  claim result.laid == laid

  var welded = Welded { laid, joints: laid.joints, stuck: [] }
  while find_stuck(welded.linkage()) is some(part) {
    if not welded.weld(part) { break }
  }

  welded
}

pub fn Welded.linkage(self) -> Linkage { Linkage { lines: @laid.lines, joints: @joints } }

// The search only proposes a part, and this decides.
fn Welded.weld(edit self, part: Part) -> Bool {
  claim @laid == old @laid

  pegged = PeggedPart { part, joints: part.alone(@linkage()) }
  count = @laid.lines.size
  is_locked = locking.is_locked(count, pegged.joints) catch _ { false }
  if not (is_locked or stalling.stalls(count, pegged.joints)) { return false }

  @joints.append(part.welds(@laid))
  @stuck.push(pegged)
  true
}

// A search whose numbers grow too large finds nothing.
fn find_stuck(linkage: Linkage) -> Part? {
  if (find_locked(all_of(linkage), linkage) catch _ { none }) is some(part) { return part }
  find_stalled(all_of(linkage), linkage) catch _ { none }
}

// Looks within a part for one that's locked. One that's braced as well doesn't need a weld.
fn find_locked(part: Part, linkage: Linkage) -> Part? fails TooLarge {
  (beam_count, joints) = (linkage.lines.size, part.alone(linkage))
  if part.beams.size < 2 or bracing.is_braced(beam_count, joints) { return none }
  ways = locking.open_ways(beam_count, joints)
  if ways.is_empty() { return part }

  // Beams can only be stuck to each other if they have the same rates, whichever way they go.
  for rates, beams in part.beams.group_by(
    beam => ways.flat_map(way => way[3 * beam..3 * beam + 3].list())
  ) {
    is_still = rates.all(rate => rate == 0)
    smaller = if is_still {
      Part { base: part.base, beams }
    } else {
      Part { base: beams[0], beams: beams[1..] }
    }

    if find_locked(smaller, linkage) is some(stuck) { return stuck }
  }

  none
}

// Looks within a part for one that stalls.
fn find_stalled(part: Part, linkage: Linkage) -> Part? fails TooLarge {
  (beam_count, joints) = (linkage.lines.size, part.alone(linkage))
  ways = bracing.ways_to_begin(beam_count, joints)
  if ways.is_empty() { return none }

  own = joints.filter(peg => part.owns(peg))
  carried = Stresses.of(beam_count, own)
  for suspect in hinges.suspects(own, ways, carried.basic.map(Stress.part)) {
    if suspect.beams.size < part.beams.size {
      if find_stalled(suspect, linkage) is some(stuck) { return stuck }
    } else if stalling.stalls(beam_count, joints) {
      return part
    } else if ways.size == 1 {
      // Beams that just follow a part along can make its numbers too large, so it's tried without
      // them.
      for core in carried.wider().map(Stress.part) {
        if core != part and stalling.stalls(beam_count, core.alone(linkage)) { return core }
      }
    }
  }

  none
}
