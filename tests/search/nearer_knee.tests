// An arm of a searched limb whose hand has a heading takes the nearer knee.
import math { pi }
import random
import reach { Link, Rig, Target, solve }
import ../helpers/basics { free, has_tip_at, hinge, planted, target }
import ../helpers/elbow_model { has_nearer_elbows }
import ../helpers/figures { random_figure, with_headings }

test "two arms and a head on one spine all reach, with the nearer elbows" {
  var rig = Rig.chain([hinge(1.0, -0.01, 0.01)])
  chains: List<List<F64>> = [[3.0, 4.0, 0.0], [3.0, 4.0, 1.0], [1.0]]
  for lengths in chains {
    var tip = 0
    for length in lengths { tip = rig.add(free(length), parent: tip) }
  }

  pose = [0.0, 1.0, 1.0, 0.0, 2.0, 2.0, 0.0, 1.0]
  var targets: List<Target> = [
    planted(3, 6.0, 0.0, pi / 2.0),
    planted(6, 2.0, 5.0, 0.0),
    Target.facing(7, pi / 2.0),
  ]
  expect solve(rig, pose, targets) fails :no_lever(0)

  targets[0].lever = 1.0
  solution = solve(rig, pose, targets)
  expect solution.is_reached()
  expect has_tip_at(solution, 1, 2.8, 2.4) and has_tip_at(solution, 4, -1.4, 1.8)
}

// With its hand flat at (7, 0), this limb has its knee at (2.8, 2.4) or (2.8, -2.4).
fn stiff_leg(wrist: Link) -> Rig {
  Rig.chain([hinge(1.0, -1e-3, 1e-3), free(3.0), free(4.0), wrist])
}

test "a knee goes to the nearer side from any pose, with its target in one part or two" {
  targets: List<Target> = each(
    [planted(3, 7.0, 0.0, 0.0)],
    [target(3, 7.0, 0.0), Target.facing(3, 0.0)],
    [Target.facing(3, 0.0), target(3, 7.0, 0.0)],
  )
  pose = [0.0, each(-3.0, -1.0, -0.1, 0.1, 1.0, 3.0), each(-2.0, 0.0, 2.0), 1.0]
  solution = solve(stiff_leg(free(1.0)), pose, targets)
  expect solution.is_reached() and has_tip_at(solution, 1, 2.8, 2.4 * pose[1].sign())
}

test "a wrist's limit can rule out the nearer knee" {
  rig = stiff_leg(hinge(1.0, -1.0, 0.5))
  solution = solve(rig, [0.0, 0.1, 1.0, 0.0], [planted(3, 7.0, 0.0, 0.0)])
  expect solution.is_reached() and has_tip_at(solution, 1, 2.8, -2.4)
}

test "every arm of a random figure with headings has its nearer elbow" (seed: u32) {
  var rng = random.new(seed)
  for _ in 0..10 {
    puzzle = with_headings(random_figure(edit rng), edit rng)
    expect has_nearer_elbows(puzzle, puzzle.solve().angles)
  }
}
