import ./helpers { square }
import ./verdict { judge }

fn fall_of(shape: Str, stones: Str) -> Motion {
  :loose(motion) = judge(helpers.linkage(shape, stones)) else panic("that frame stands")
  motion
}

test "a rectangle sags into a diamond, and comes to rest on the grass" {
  motion = fall_of("A5 E5, A1 A5, E1 E5{each("", ", C1 C5")}", "A1 C1 E1")
  for pose in motion.poses {
    // The plate stays level, and the posts stay parallel.
    expect pose[0].turn.abs() < 1e-3 and (pose[1].turn - pose[2].turn).abs() < 1e-3
  }

  corner = motion.linkage.locate(motion.poses[motion.poses.size - 1], 0, square("A5"))
  expect corner.y.is_near(7.6, 0.01) and corner.x.is_near(3.955, 0.01)
  expect motion.poses.size > 2 * poses_a_second
}

test "only the loose parts fold" {
  motion = fall_of("A1 E5, E5 I1, E5 E8, B2 B4", "A1 I1")
  expect [0, 1, 2, 3].map(beam => motion.moves(beam)) == [false, false, true, true]
}

test "a beam that already hangs straight down is shown to swing" {
  motion = fall_of("A1 E5, E5 I1, E5 E3", "A1 I1")
  expect [0, 1, 2].map(beam => motion.moves(beam)) == [false, false, true]
}

test "a beam that's pegged to nothing drops to the grass" {
  motion = fall_of("A8 C8", "A1")
  expect motion.poses[motion.poses.size - 1][0].shift.y.is_near(7.6, 0.01)
}

test "every loose frame moves plainly, and stays out of the ground" {
  set_time_limit(120s)
  var tried = 0
  for seed in 0..400 {
    (lines, stones) = helpers.random_frame(seed)
    :loose(motion) = judge(Linkage.of(lines, stones)) else continue
    tried += 1
    expect motion.poses.any(pose => motion.linkage.most_travel(motion.poses[0], pose) > 0.25)
    for pose in motion.poses {
      for beam, line in lines {
        expect line.squares().all(it => motion.linkage.locate(pose, beam, it).y < 7.601)
      }
    }
  }

  expect tried > 30
}
