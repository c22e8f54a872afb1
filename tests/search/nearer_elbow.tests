// Each arm of a searched limb takes the nearer elbow.
import math { tau }
import random
import reach { Link, Options, Rig, Solution, solve }
import vectors { vec2 }
import ../helpers/basics { free, has_tip_at, hinge, target }
import ../helpers/elbow_model { has_nearer_elbows }
import ../helpers/figures { random_figure }

// With a target at (6, 0), its elbow can be at about (2.8, 2.4) or (2.8, -2.4).
fn arm_on_spine(forearm: Link = free(4.0)) -> Rig {
  Rig.chain([hinge(1.0, -0.01, 0.01), free(3.0), forearm])
}

test "an arm on a spine takes the nearer elbow" {
  solution = solve(arm_on_spine(), [0.0, 1.0, 1.0], [target(2, 6.0, 0.0)])
  expect solution.is_reached() and has_tip_at(solution, 1, 2.8, 2.4)
}

test "an arm on a spine takes the farther elbow if a limit rules out the nearer" {
  solution = solve(arm_on_spine(hinge(4.0, 0.0, 2.5)), [0.0, 1.0, 1.0], [target(2, 6.0, 0.0)])
  expect solution.is_reached() and has_tip_at(solution, 1, 2.8, -2.4)
}

fn solve_two_arms(height: F64) -> Solution {
  var rig = arm_on_spine()
  hand = rig.add(free(4.0), parent: rig.add(free(3.0), parent: 0))
  solve(rig, [0.0, 1.0, 1.0, 2.0, 2.0], [target(2, 6.0, 0.0), target(hand, 1.0, height)])
}

test "both arms on a spine take their nearer elbows" {
  solution = solve_two_arms(5.0)
  expect solution.is_reached()
  expect has_tip_at(solution, 1, 2.8, 2.4) and has_tip_at(solution, 3, -1.4, 1.8)
}

test "an arm takes the nearer elbow while the other arm can't reach" {
  solution = solve_two_arms(50.0)
  expect solution.gaps[0].is_reached and solution.gaps[1].distance.is_near(42.99, 1e-4)
  expect has_tip_at(solution, 1, 2.8, 2.4)
}

test "a wrist with no length doesn't hide the elbow" {
  rig = Rig.chain([free(3.0), free(4.0), free(0.0)])
  solution = solve(rig, [1.0, 1.0, 0.0], [target(2, 5.0, 0.0)])
  expect solution.is_reached() and has_tip_at(solution, 0, 1.8, 2.4)
}

test "an elbow that's on one limit can take a nearer place on the other" {
  turns = tau * each(0.0, 1e3)
  var rig = arm_on_spine(hinge(4.0, turns - 1.0, turns + 1.0))
  rig.move_base(vec2(each(0.0, 1e6), 0.0))
  solution = solve(rig, [0.0, 1.0, turns + 1.0], [target(2, rig.base.x + F64(each(3..=6)), 0.0)])
  expect solution.angles[2].is_near(turns - 1.0, 1e-9)
}

test "the rounding from choosing an elbow doesn't lose a target with a fine tolerance" {
  goal = target(2, 4.0 + F64(each(0..100)) / 40.0, 0.0)
  solution = solve(arm_on_spine(), [0.0, 1.0, 1.0], [goal], Options { tolerance: 1e-14 })
  expect solution.is_reached() and solution.positions[1].tip.y > 0.0
}

test "every arm of a random figure takes the nearer elbow, whatever the options" (seed: u32) {
  var rng = random.new(seed)
  for _ in 0..10 {
    puzzle = random_figure(edit rng)
    expect has_nearer_elbows(puzzle, puzzle.solve().angles)
  }
}
