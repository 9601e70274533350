import ./helpers { square }
import ./shapes { falling_shape, random_shape }
import ./verdict { judge }

fn fall_of(shape: Str, stones: Str) -> Motion {
  :loose(motion) = judge(helpers.linkage(shape, stones)) else panic("that frame stands")
  motion
}

test "a rectangle sags into a diamond, and comes to rest on the grass" {
  motion = fall_of("A5 E5, A1 A5, E1 E5{each("", ", C1 C5")}", "A1 C1 E1")
  for pose in motion.poses {
    // The plate stays level, and the posts stay parallel.
    expect pose[0].turn.abs() < 1e-3 and (pose[1].turn - pose[2].turn).abs() < 1e-3
  }

  corner = motion.linkage.locate(motion.poses[motion.poses.size - 1], 0, square("A5"))
  expect corner.y.is_near(7.6, 0.01) and corner.x.is_near(3.955, 0.01)
  expect motion.poses.size > 2 * poses_a_second
}

test "only the loose parts fold" {
  motion = fall_of("A1 E5, E5 I1, E5 E8, B2 B4", "A1 I1")
  expect [0, 1, 2, 3].map(beam => motion.moves(beam)) == [false, false, true, true]
}

test "a beam that already hangs straight down is shown to swing" {
  motion = fall_of("A1 E5, E5 I1, E5 E3", "A1 I1")
  expect [0, 1, 2].map(beam => motion.moves(beam)) == [false, false, true]
}

test "a beam that's pegged to nothing drops to the grass" {
  motion = fall_of("A8 C8", "A1")
  expect motion.poses[motion.poses.size - 1][0].shift.y.is_near(7.6, 0.01)
}

test "every loose frame moves plainly, and stays out of the ground" {
  set_time_limit(120s)
  var tried = 0
  for seed in 0..400 {
    shape = random_shape(seed)
    :loose(motion) = judge(shape.linkage()) else continue
    tried += 1
    expect motion.poses.any(pose => motion.linkage.most_travel(motion.poses[0], pose) > 0.25)
    for pose in motion.poses {
      for beam, line in shape.lines {
        expect line.squares().all(it => motion.linkage.locate(pose, beam, it).y < 7.601)
      }
    }
  }

  expect tried > 30
}

// The beams that are pegged to this one, or to those, and so on.
fn group_of(linkage: Linkage, beam: Int) -> Set<Int> {
  var group = Set.of([beam])
  for _ in linkage.lines {
    for peg in linkage.joints {
      other = peg.other else continue
      if group.has(peg.beam) or group.has(other) {
        group.add(peg.beam)
        group.add(other)
      }
    }
  }

  group
}

fn is_held_up(linkage: Linkage, pose: Pose, beam: Int) -> Bool {
  group_of(linkage, beam).keys().any(member => {
    line = linkage.lines[member]
    linkage.joints.any(peg => peg.beam == member and peg.other is none)
      or [line.start, line.end()].any(end => linkage.locate(pose, member, end).y > 7.59)
  })
}

test "every fold ends at rest or after eight seconds, and with every beam held up by something" {
  set_time_limit(120s)
  var wrong = Map<Text, Int>(), tried = 0
  for seed in 0..250 {
    shape = falling_shape(seed)
    :loose(motion) = judge(Linkage.in_order(shape.lines, shape.stones)) else continue
    tried += 1
    (linkage, poses) = (motion.linkage, motion.poses)
    last = poses[poses.size - 1]
    is_at_rest = poses.size > 10 and linkage.most_travel(poses[poses.size - 11], last) < 0.01
    if not is_at_rest and poses.size != 8 * 60 { wrong.get_or_insert("stops early", 0) += 1 }
    for beam in 0..last.size {
      if not is_held_up(linkage, last, beam) { wrong.get_or_insert("in midair", 0) += 1 }
    }
  }

  expect wrong == Map()
  expect tried > 200
}
