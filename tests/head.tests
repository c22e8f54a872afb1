// A limb whose only target is a heading.
import math { tau }
import random
import reach { Options, Rig, Target, solve }
import ./helpers/basics { free, hinge, rope }

fn spine() -> Rig { Rig.chain([free(1.0), free(1.0), hinge(1.0, -0.5, 0.5)]) }

test "a head turns at the neck, whatever the options" {
  options = Options { tolerance: each(0.0, 1e-6, 0.1), max_sweeps: each(0, 2000) }
  angles = solve(spine(), [1.0, 0.2, 0.0], [Target.facing(2, 1.5)], options).angles
  expect angles[..2] == [1.0, 0.2] and angles[2].is_near(0.3, 1e-14)
  expect solve(spine(), [1.0, 0.2, 0.0], [Target.facing(2, 1.5)]).is_reached()
}

test "the rest of the limb helps if the neck can't meet the heading" {
  expect solve(spine(), [1.0, 0.2, 0.0], [Target.facing(2, 2.5)]).is_reached()
}

test "a neck that has no help ends on its limit" {
  solution = solve(spine(), [1.0, 0.2, 0.0], [Target.facing(2, 2.5)], Options { locked: [0, 1] })
  gap = solution.gaps[0]
  expect not gap.is_reached and solution.at_limit == [2] and solution.angles[2] == 0.5
  expect gap.distance == 0.0 and gap.error.is_near(0.8, 1e-3) and gap.length().is_near(0.7788, 1e-3)
}

test "a neck that its limit stops within tolerance needs no help" {
  solution = solve(spine(), [1.0, 0.2, 0.0], [Target.facing(2, 1.75)], Options { tolerance: 0.1 })
  expect solution.is_reached() and solution.angles == [1.0, 0.2, 0.5]
}

test "the neck is the last joint that can turn before the link's tip" {
  pose = [0.1, 0.2, 0.3, 0.4, 0.5]
  angles = solve(rope(5), pose, [Target.facing(3, 2.0)], Options { locked: [2, 3] }).angles
  expect angles[0] == 0.1 and angles[1].is_near(1.2, 1e-14) and angles[2..] == pose[2..]
}

test "no other joint moves for any heading that a neck can meet" (seed: u32) {
  var rng = random.new(seed)
  var pose = List.filled_by(rng.between(1, 6), _ => 3.0 * rng.normal())
  neck = pose.size - 1
  pose[neck] += tau * [0.0, 1e3][rng.below(2)]
  (low, high) = (pose[neck] - 6.0 * rng.float(), pose[neck] + 6.0 * rng.float())
  rig = Rig.chain(rope(pose.size - 1).links + [hinge([0.0, 1.0][rng.below(2)], low, high)])
  angle = [low, high, low + (high - low) * rng.float()][rng.below(3)]
  goal = Target.facing(neck, pose[..neck].sum() + angle, lever: [1.0, 1e50][rng.below(2)])
  solution = solve(rig, pose, [goal], Options { tolerance: [0.0, 1e-10][rng.below(2)] })
  expect solution.angles[..neck] == pose[..neck] and solution.gaps[0].error.abs() <= 1e-10
}
