// Longer limbs, which are solved one joint at a time.
import math { pi }
import reach { Options, Rig, solve }
import ./helpers { hinge, rope, target }

test "a straight chain is stuck without a nudge" {
  solution = solve(rope(3), [0.0, 0.0, 0.0], [target(2, 2.5, 0.0)], Options { max_nudges: 0 })
  expect solution.gaps[0].distance == 0.5
}

test "a straight chain reaches a target on its own line" {
  size = each(3, 4, 10)
  heading = each(0.0, pi / 2.0, 1.0)
  along = F64(size) * each(0.9, 0.5, 0.0, -0.4)
  var pose = List.filled(size, 0.0)
  pose[0] = heading
  goal = target(size - 1, along * heading.cos(), along * heading.sin())
  expect solve(rope(size), pose, [goal]).is_reached()
}

test "a straight finger that bends only one way is nudged that way" {
  knuckle = each(hinge(1.0, 0.0, 1.5), hinge(1.0, -1.5, 0.0))
  rig = Rig.chain([hinge(1.0, -1.5, 1.5), knuckle, knuckle])
  expect solve(rig, [0.0, 0.0, 0.0], [target(2, 2.5, 0.0)]).is_reached()
}

test "a chain that's folded flat unfolds" {
  expect solve(rope(3), [0.0, pi, pi], [target(2, 2.5, 0.0)]).is_reached()
}

test "a chain that's curled against its limits goes round the other way" {
  rig = Rig.chain(List.filled(4, hinge(1.0, -1.0, 1.0)))
  expect solve(rig, [1.0, 1.0, 1.0, 1.0], [target(3, -1.0, -2.5)]).is_reached()
}

test "nudges that don't help leave no trace" {
  expect solve(rope(3), [0.0, 0.0, 0.0], [target(2, 5.0, 0.0)]).angles == [0.0, 0.0, 0.0]
}

test "another sweep never makes the total squared gap grow, even across nudges" {
  rig = Rig.chain(List.filled(4, hinge(1.0, -1.0, 1.0)))
  targets = [target(3, 1.0, 0.0), target(1, 3.0, 0.0)]
  var last = 10.0
  for max_sweeps in 0..150 {
    solution = solve(rig, [0.0, 0.0, 0.0, 0.0], targets, Options { max_sweeps })
    expect solution.total_squared_gap <= last and solution.sweeps <= max_sweeps
    last = solution.total_squared_gap
  }

  expect last < 5.0
}
