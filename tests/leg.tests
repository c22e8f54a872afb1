// A limb with three joints, whose only target has a point and a heading.
import math { pi, tau }
import reach { Link, Options, Rig, Target, solve }
import ./helpers { free, hinge, planted }

const no_search = Options { max_sweeps: 0, max_nudges: 0 }

fn leg(foot: Link = free(1.0)) -> Rig { Rig.chain([free(3.0), free(4.0), foot]) }

fn are_near(angles: [F64], expected: [F64]) -> Bool {
  angles.size == expected.size and every at, angle in angles { angle.is_near(expected[at], 1e-3) }
}

test "a leg is solved with no search, and takes the nearer knee" {
  goal = planted(2, 6.0, 0.0, each(0.0, 4.0 * pi))
  solution = solve(leg(), [1.0, -1.0, 0.0], [goal], each(Options {}, no_search))
  expect solution.is_reached() and are_near(solution.angles, [0.9273, -1.5708, 0.6435])
  expect solution.sweeps == 0 and solution.gaps[0].length() <= 1e-14
}

test "a leg takes the farther knee if its wrist's limits rule out the nearer" {
  solution = solve(leg(hinge(1.0, -1.0, 0.5)), [1.0, -1.0, 0.0], [planted(2, 6.0, 0.0, 0.0)])
  expect solution.is_reached() and are_near(solution.angles, [-0.9273, 1.5708, -0.6435])
}

test "a hand rolls about a point that its tip is on already" {
  pose = solve(leg(), [1.0, -1.0, 0.0], [planted(2, 6.0, 0.0, 0.0)]).angles
  solution = solve(leg(), pose, [planted(2, 6.0, 0.0, -pi / 2.0)])
  expect solution.is_reached() and are_near(solution.angles, [0.7710, -1.0472, -1.2946])
}

test "a walking leg keeps its foot flat, and doesn't drift" {
  rig = Rig.chain([hinge(0.45, -2.3, 0.4), hinge(0.43, -2.6, 0.0), hinge(0.18, 0.7, 2.6)])
  var pose: List<F64> = [-1.2, -0.5, 1.7]
  for frame in 0..=600 {
    t = tau * F64(frame) / 60.0
    goal = planted(2, 0.18 + 0.3 * t.cos(), -0.8 + max(0.0, -0.12 * t.sin()), 0.0)
    solution = solve(rig, pose, [goal])
    expect solution.is_reached()
    pose = solution.angles
    if frame % 600 == 0 { expect are_near(pose, [-0.9758, -0.4837, 1.4595]) }
  }
}

test "a leg that's only just too short still reaches with no search" {
  solution = solve(leg(), [1.0, -1.0, 0.0], [planted(2, 8.0 + 5e-7, 0.0, 0.0)], no_search)
  expect solution.is_reached() and are_near(solution.angles, [0.0, 0.0, 0.0])
}

test "a leg that's within tolerance doesn't move" {
  pose: List<F64> = [1e-3, -1e-3, 1e-3]
  expect solve(leg(), pose, [planted(2, 8.0, 0.0, 0.0)], Options { tolerance: 0.1 }).angles == pose
}

test "a lever that magnifies the rounding doesn't make the total grow" {
  goal = Target { ..planted(2, 6.0, F64(each(0..20)) * 0.1, 0.0), lever: 1e100 }
  expect solve(leg(), [0.0, 0.0, 0.0], [goal]).total_squared_gap <= 4.0 + goal.at.y.powi(2) + 1e-12
}
