// Parts of a rig that can't affect each other.
import reach { Options, solve }
import ./helpers/basics { free, rope, target }

test "links that lead to no target keep their angles" {
  var rig = rope(5)
  tail = rig.add(free(1.0), parent: 0)
  solution = solve(rig, [0.1, 0.2, 0.3, 0.4, 0.5, 0.6], [target(2, 1.0, 2.0)])
  expect solution.is_reached()
  expect solution.angles[3..=tail] == [0.4, 0.5, 0.6]
}

test "on a locked spine, one arm's hopeless target doesn't disturb the other arm" {
  var rig = rope(4), hand = 0
  for _ in 0..3 { hand = rig.add(free(1.0), parent: hand) }

  pose = List.filled(7, 0.5)
  options = Options { locked: [0] }
  alone = solve(rig, pose, [target(3, 2.0, 2.0)], options)
  both = solve(rig, pose, [target(hand, 1e12, 0.0), target(3, 2.0, 2.0)], options)
  expect both.gaps.map(gap => gap.is_reached) == [false, true]
  expect both.angles[..4] == alone.angles[..4]
}

test "a target that no joint can move toward is still measured" {
  solution = solve(rope(2), [0.0, 0.5], [target(0, 4.0, 4.0)], Options { locked: [0] })
  expect solution.angles == [0.0, 0.5] and solution.gaps[0].distance == 5.0
}

test "a limb that's within tolerance doesn't move, even while another does" {
  size = each(1, 2, 3)
  var rig = rope(size)
  other = rig.add(free(1.0))
  pose = List.filled(size + 1, 0.5)
  tip = rig.positions(List.filled(size + 1, 0.51))[size - 1].tip
  targets = [target(size - 1, tip.x, tip.y), target(other, 0.0, -1.0)]
  gap = solve(rig, pose, targets, Options { tolerance: F64.infinity() }).gaps[0].distance
  expect 0.005 < gap < 0.1

  still = solve(rig, pose, targets, Options { tolerance: gap })
  expect still.is_reached() and still.angles[..size] == pose[..size]

  moved = solve(rig, pose, targets, Options { tolerance: gap.nextafter(0.0) })
  expect moved.is_reached() and moved.angles[..size] != pose[..size]
}

test "each limb is solved as it would be alone, whatever the order of links and targets" {
  var rig = rope(1)
  for parent in [0, 0, 1, 2, 3] { _ = rig.add(free(1.0), parent) }

  pose = List.filled(6, 0.5)
  options = Options { locked: [0] }
  (fixed, long, short) = (target(0, 9.0, 9.0), target(5, 2.0, -1.0), target(4, 0.0, 1.5))
  together = solve(rig, pose, each([fixed, long, short], [short, fixed, long]), options)
  long_alone = solve(rig, pose, [long], options)
  short_alone = solve(rig, pose, [short], options)
  expect long_alone.is_reached() and short_alone.is_reached()
  expect [1, 3, 5].all(joint => together.angles[joint] == long_alone.angles[joint])
  expect [2, 4].all(joint => together.angles[joint] == short_alone.angles[joint])
  expect together.sweeps == long_alone.sweeps
}
