import random
import ./grid { Line, Square }
import ./helpers { square }
import ./verdict { judge }

fn fall_of(shape: Str, stones: Str) -> Motion {
  :loose(motion) = judge(helpers.linkage(shape, stones)) else panic("that frame stands")
  motion
}

test "a rectangle sags into a diamond, and comes to rest on the grass" {
  motion = fall_of("A5 E5, A1 A5, E1 E5{each("", ", C1 C5")}", "A1 C1 E1")
  for pose in motion.poses {
    // The plate stays level, and the posts stay parallel.
    expect pose[0].turn.abs() < 1e-3 and (pose[1].turn - pose[2].turn).abs() < 1e-3
  }

  corner = motion.linkage.locate(motion.poses[motion.poses.size - 1], 0, square("A5"))
  expect corner.y.is_near(7.6, 0.01) and corner.x.is_near(3.955, 0.01)
  expect motion.poses.size > 2 * poses_a_second
}

test "only the loose parts fold" {
  motion = fall_of("A1 E5, E5 I1, E5 E8, B2 B4", "A1 I1")
  expect [0, 1, 2, 3].map(beam => motion.moves(beam)) == [false, false, true, true]
}

test "a beam that already hangs straight down is shown to swing" {
  motion = fall_of("A1 E5, E5 I1, E5 E3", "A1 I1")
  expect [0, 1, 2].map(beam => motion.moves(beam)) == [false, false, true]
}

test "a beam that's pegged to nothing drops to the grass" {
  motion = fall_of("A8 C8", "A1")
  expect motion.poses[motion.poses.size - 1][0].shift.y.is_near(7.6, 0.01)
}

test "every loose frame moves plainly, and stays out of the ground" {
  set_time_limit(120s)
  var tried = 0
  for seed in 0..400 {
    (lines, stones) = helpers.random_frame(seed)
    :loose(motion) = judge(Linkage.of(lines, stones)) else continue
    tried += 1
    expect motion.poses.any(pose => motion.linkage.most_travel(motion.poses[0], pose) > 0.25)
    for pose in motion.poses {
      for beam, line in lines {
        expect line.squares().all(it => motion.linkage.locate(pose, beam, it).y < 7.601)
      }
    }
  }

  expect tried > 30
}

// Level beams that are spliced along most of their length, which are whipped round when one end
// lands.
fn spliced_frame(seed: Int) -> (List<Line>, List<Square>) {
  var dice = random.new(u64(seed))
  (y, count, size) = (dice.below(7), 3 + dice.below(2), 6 + dice.below(2))
  lines = List.filled_by(count, x => Line { start: Square { x, y }, direction: :across, size })
  (lines, grid.squares_named("C1 I1"))
}

// Each has a joint that's pulled straight as it falls, where the next pose is hard to find.
const jamming_frames: List<(Text, Text)> = [
  ("A2 E6, C4 E4, D5 H5, E4 H4, F1 I4, G6 K2, H8 H3", "A2 K2"),
  ("A2 D2, A2 C4, B2 E2, B2 D4, C4 F7, D4 F6, D2 F4, E6 G6, E6 E3", "A2 K2"),
  ("A2 E2, B3 G3, B3 B1, C5 C1, C1 I1, F2 I5, I5 I3, I3 I1", "B1 E1"),
]

// The last two beams go anywhere at all, so they often hang or float.
fn falling_frame(seed: Int) -> Linkage {
  (shape, stone_names) = jamming_frames[seed % jamming_frames.size]
  var (lines, stones) = match seed % 5 {
    0 => helpers.random_frame(seed)
    1 => helpers.swaying_frame(seed)
    2 => (helpers.lines(shape), grid.squares_named(stone_names))
    else => spliced_frame(seed)
  }

  var dice = random.new(u64(seed) + 1000)
  count = lines.size + 2
  while lines.size < count {
    (a, b) = (grid.squares[dice.below(88)], grid.squares[dice.below(88)])
    if grid.line_between(a, b) is some(line) and 3 <= line.size <= 4 { lines.push(line) }
  }

  Linkage.in_order(lines, stones)
}

// The beams that are pegged to this one, or to those, and so on.
fn group_of(linkage: Linkage, beam: Int) -> Set<Int> {
  var group = Set.of([beam])
  for _ in linkage.lines {
    for peg in linkage.joints {
      other = peg.other else continue
      if group.has(peg.beam) or group.has(other) {
        group.add(peg.beam)
        group.add(other)
      }
    }
  }

  group
}

fn is_held_up(linkage: Linkage, pose: Pose, beam: Int) -> Bool {
  group_of(linkage, beam).keys().any(member => {
    line = linkage.lines[member]
    linkage.joints.any(peg => peg.beam == member and peg.other is none)
      or [line.start, line.end()].any(end => linkage.locate(pose, member, end).y > 7.59)
  })
}

test "every fold ends at rest or after eight seconds, and with every beam held up by something" {
  set_time_limit(120s)
  var wrong = Map<Text, Int>(), tried = 0
  for seed in 0..250 {
    :loose(motion) = judge(falling_frame(seed)) else continue
    tried += 1
    (linkage, poses) = (motion.linkage, motion.poses)
    last = poses[poses.size - 1]
    is_at_rest = poses.size > 10 and linkage.most_travel(poses[poses.size - 11], last) < 0.01
    if not is_at_rest and poses.size != 8 * 60 { wrong.get_or_insert("stops early", 0) += 1 }
    for beam in 0..last.size {
      if not is_held_up(linkage, last, beam) { wrong.get_or_insert("in midair", 0) += 1 }
    }
  }

  expect wrong == Map()
  expect tried > 200
}
