// The cap on how far a joint turns in one solve, where cutting each turn down is enough.
import reach { Options, Problem, Rig, Solution, Target, solve }
import ../helpers/basics { arm, free, has_angles, hinge, leg, planted, rope, target }

fn has_gap(solution: Solution, gap: F64) -> Bool { solution.gaps[0].length().is_near(gap, 1e-3) }

fn solve_arm(pose: [F64], options: Options) -> Solution {
  solve(arm(), pose, [target(1, 5.0, 0.0)], options)
}

test "a cap spreads an arm's move over three solves" {
  options = Options { max_turn: 0.25 }
  first = solve_arm([0.8, -0.9], options)
  expect has_angles(first, [0.9273, -1.15]) and has_gap(first, 1.6708)
  expect not first.is_reached() and first.at_limit.is_empty()

  second = solve_arm(first.angles, options)
  expect has_angles(second, [0.9273, -1.4]) and has_gap(second, 0.6824)

  third = solve_arm(second.angles, options)
  expect has_angles(third, [0.9273, -1.5708]) and third.is_reached()
}

test "a cap that no joint comes to changes nothing" {
  solution = solve_arm([0.8, -0.9], Options { max_turn: each(1.0, F64.infinity()) })
  expect solution.is_reached() and solution == solve_arm([0.8, -0.9], Options {})
}

test "a cap of 0 moves nothing" {
  options = Options { max_turn: each(0.0, -0.0) }
  solution = solve_arm([0.8, -0.9], options)
  expect solution.angles == [0.8, -0.9] and has_gap(solution, 2.0536)
  expect solution.at_limit.is_empty()
  expect solve_arm([-0.0, -0.0], options).angles.all(angle => angle.bits() == (-0.0).bits())
}

test "a capped leg's gap is that of its capped pose" {
  solution = solve(leg(), [1.0, -1.0, 0.0], [planted(2, 6.0, 0.0, 0.0)], Options { max_turn: 0.2 })
  expect has_angles(solution, [0.9273, -1.2, 0.2]) and has_gap(solution, 1.4106)
  gap = solution.gaps[0]
  expect gap.distance.is_near(1.4087, 1e-3) and gap.error.is_near(0.0727, 1e-3)
}

test "a joint is listed when its limit stops it, and not when the cap does" {
  rig = Rig.chain([hinge(1.0, -0.5, 0.5)])
  (targets, options) = ([Target.facing(0, 1.0)], Options { max_turn: 0.3 })
  first = solve(rig, [0.0], targets, options)
  expect first.angles == [0.3] and first.gaps[0].error.is_near(0.7, 1e-3)
  expect first.at_limit.is_empty()

  second = solve(rig, first.angles, targets, options)
  expect second.angles == [0.5] and second.gaps[0].error.is_near(0.5, 1e-3)
  expect second.at_limit == [0]
}

test "a capped joint goes the short way round" {
  solution = solve(rope(1), [3.0], [Target.facing(0, -3.0)], Options { max_turn: 0.2 })
  expect has_angles(solution, [3.2]) and solution.gaps[0].error.is_near(0.0832, 1e-3)
}

test "a head reaches while the cap holds an arm back" {
  var rig = Rig.chain([free(1.0), free(3.0), free(4.0)])
  head = rig.add(free(1.0), parent: 0)
  targets = [target(2, 6.0, 0.0), Target.facing(head, 1.2)]
  solution = solve(rig, [0.0, 0.8, -0.9, 1.0], targets, Options { locked: [0], max_turn: 0.25 })
  expect has_angles(solution, [0.0, 0.9273, -1.15, 1.2])
  expect solution.gaps[1].is_reached and has_gap(solution, 1.6708)
}

test "a capped finger is listed at its limits only once it's straight" {
  rig = Rig.chain(List.filled(3, hinge(1.0, 0.0, 1.5)))
  var pose: List<F64> = [1.0, 1.0, 1.0]
  for (bend, gap) in [(0.6, 7.9544), (0.2, 7.1232), (0.0, 7.0)] {
    solution = solve(rig, pose, [target(2, 6.0, 8.0)], Options { max_turn: 0.4 })
    expect has_angles(solution, [0.9273, bend, bend]) and has_gap(solution, gap)
    expect if bend == 0.0 { solution.at_limit == [1, 2] } else { solution.at_limit.is_empty() }
    pose = solution.angles
  }
}

test "a cap that's negative or a NaN is refused, even with no targets" {
  options = Options { max_turn: each(-0.1, -F64.infinity(), F64.nan()) }
  expect solve_arm([0.8, -0.9], options) fails :bad_max_turn
  expect solve(arm(), [0.8, -0.9], [], options) fails :bad_max_turn
  expect "{Problem.bad_max_turn}" == "the cap on turning, max_turn, must be 0 or more"
}

test "rounding leaves a turn short of the cap by as little as it can, and never over" {
  (from, max_turn, way) = (each(0.1, -0.7, 3.0, 1e9), each(1e-20, 0.05, 0.2), each(-1.0, 1.0))
  angle = solve(rope(1), [from], [Target.facing(0, from + way)], Options { max_turn }).angles[0]
  expect 0.0 <= (angle - from) * way <= max_turn
  expect (angle.nextafter(from + way) - from) * way >= max_turn
}
