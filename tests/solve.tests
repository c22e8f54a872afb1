// What a caller gets back, and what's refused.
import reach { Gap, Options, Rig, solve }
import vectors { vec2 }
import ./helpers/basics { free, hinge, rope, target }

test "a chain reaches a target" {
  solution = solve(rope(4), [0.1, 0.2, 0.3, 0.4], [target(3, 1.0, 2.0)])
  expect solution.is_reached() and solution.at_limit.is_empty()
  expect (solution.positions[3].tip - vec2(1.0, 2.0)).length() <= 1e-6
}

test "two arms on one spine each reach their own target" {
  var rig = rope(3)
  upper = rig.add(free(1.0), parent: 0)
  hand = rig.add(free(1.0), parent: upper)
  targets = [target(2, -1.0, 2.0), target(hand, 1.0, 2.0)]
  expect solve(rig, [0.0, 0.5, 0.5, -0.5, -0.5], targets).is_reached()
}

test "a tip with two targets goes halfway between them" {
  solution = solve(rope(3), [0.0, 0.5, 0.5], [target(2, 1.0, 0.0), target(2, 1.0, 2.0)])
  expect solution.gaps.all(gap => not gap.is_reached and gap.distance.is_near(1.0, 1e-3))
  expect solution.total_squared_gap.is_near(2.0, 1e-6)
}

test "joints that are stopped by a limit are listed, and those that can't turn aren't" {
  stiff = hinge(1.0, -0.1, 0.1)
  rig = Rig.chain([stiff, hinge(1.0, 0.0, 0.0), stiff, stiff, stiff])
  solution = solve(rig, [0.0, 0.0, 0.1, 0.0, 0.0], [target(4, 2.0, 5.0)], Options { locked: [2] })
  expect solution.angles == [0.1, 0.0, 0.1, 0.1, 0.1]
  expect solution.at_limit == [0, 3, 4] and not solution.is_reached()
}

test "a locked joint keeps every bit, and the others make up for it" {
  angle = each(-0.0, 0.1 + 0.2, 100.0)
  solution = solve(rope(4), [0.0, angle, 0.5, 0.5], [target(3, 0.0, 2.5)], Options { locked: [1] })
  expect solution.is_reached() and solution.angles[1].bits() == angle.bits()
}

test "a gap that equals the tolerance is reached, and any more isn't" {
  targets = [target(0, 1.5, 0.0)]
  expect solve(rope(1), [0.0], targets, Options { tolerance: 0.5 }).is_reached()
  expect not solve(rope(1), [0.0], targets, Options { tolerance: 0.5.nextafter(0.0) }).is_reached()
}

test "the options have the defaults that the README gives" {
  expect Options {} == Options { tolerance: 1e-6, locked: [], max_sweeps: 2000, max_nudges: 24 }
  expect Options {}.max_turn == F64.infinity()
}

test "a solution isn't reached if any one of its targets is missed" {
  missed = each(0..3)
  targets =
    List.filled_by(3, link => target(link, F64(link + 1), if link == missed { 1.0 } else { 0.0 }))
  solution = solve(rope(3), [0.0, 0.0, 0.0], targets, Options { locked: [0, 1, 2] })
  expect (every index, gap in solution.gaps { gap.is_reached == (index != missed) })
  expect not solution.is_reached()
}

test "a gap that's too small to square is still a gap" {
  options = Options { tolerance: 0.0, locked: [0] }
  solution = solve(rope(1), [0.0], [target(0, 1.0, 1e-200)], options)
  expect solution.gaps == [Gap { distance: 1e-200, is_reached: false }]
}

// Beside 1e16, a squared gap just under 1 rounds to nothing, and one just over 1 rounds to 2.
test "a gain isn't taken if rounding would report it as a loss" {
  rig = Rig.chain([free(0.0), free(1e3)])
  near = [target(1, 1e3 + 0.99, 0.0), target(1, 1e3, 0.99)]
  options = Options { locked: [0] }
  expect solve(rig, [0.0, 0.0], near, options).gaps[0].distance > 1.0

  solution = solve(rig, [0.0, 0.0], [target(0, 1e8, 0.0)] + near, options)
  expect solution.total_squared_gap == 1e16 and solution.angles == [0.0, 0.0]
}

test "a pose with nothing to gain is left alone" {
  pose: List<F64> = [0.0, 0.0, 0.0]
  expect solve(rope(3), pose, []).angles == pose
  expect solve(rope(3), pose, [target(2, 3.0, 1e-7)]).angles == pose
  expect solve(Rig.new(), [], []).is_reached()
}

test "bad input is refused" {
  rig = Rig.chain([hinge(1.0, -1.0, 1.0)])
  expect solve(rig, [], []) fails :wrong_pose_size
  expect solve(rig, [F64.nan()], []) fails :angle_not_finite(0)
  expect solve(rig, [1.5], [], Options { locked: [0] }) fails :outside_limits(0)
  expect solve(rig, [0.0], [target(1, 0.0, 0.0)]) fails :no_such_link(1)
  expect solve(rig, [0.0], [target(0, each(F64.nan(), 1e101), 0.0)]) fails :bad_target(0)
  expect solve(rig, [0.0], [], Options { locked: [-1] }) fails :no_such_link(-1)
  expect solve(rig, [0.0], [], Options { tolerance: each(-1.0, F64.nan()) }) fails :bad_tolerance
}
