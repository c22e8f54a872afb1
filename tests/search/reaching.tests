// How close a searched limb comes to its targets, by turning one joint at a time.
import math { pi }
import random
import reach { Link, Options, Rig, Solution, Target, solve }
import ../helpers/basics { arm, free, has_angles, hinge, rope, target }

test "a straight chain is stuck without a nudge" {
  solution = solve(rope(3), [0.0, 0.0, 0.0], [target(2, 2.5, 0.0)], Options { max_nudges: 0 })
  expect solution.gaps[0].distance == 0.5
}

test "a straight chain reaches a target on its own line" {
  size = each(3, 4, 10)
  heading = each(0.0, pi / 2.0, 1.0)
  along = F64(size) * each(0.9, 0.5, 0.0, -0.4)
  var pose = List.filled(size, 0.0)
  pose[0] = heading
  goal = target(size - 1, along * heading.cos(), along * heading.sin())
  expect solve(rope(size), pose, [goal]).is_reached()
}

test "a straight finger that bends only one way is nudged that way" {
  knuckle = each(hinge(1.0, 0.0, 1.5), hinge(1.0, -1.5, 0.0))
  rig = Rig.chain([hinge(1.0, -1.5, 1.5), knuckle, knuckle])
  expect solve(rig, [0.0, 0.0, 0.0], [target(2, 2.5, 0.0)]).is_reached()
}

test "a chain that's folded flat unfolds" {
  expect solve(rope(3), [0.0, pi, pi], [target(2, 2.5, 0.0)]).is_reached()
}

test "a chain that's curled against its limits goes round the other way" {
  rig = Rig.chain(List.filled(4, hinge(1.0, -1.0, 1.0)))
  expect solve(rig, [1.0, 1.0, 1.0, 1.0], [target(3, -1.0, -2.5)]).is_reached()
}

test "nudges that don't help leave no trace" {
  expect solve(rope(3), [0.0, 0.0, 0.0], [target(2, 5.0, 0.0)]).angles == [0.0, 0.0, 0.0]

  // This target is too near, and the mirror image of the pose is just as good.
  rig = Rig.chain([Link { length: 1.0 }, hinge(1.0, -0.5, 0.5), hinge(1.0, -0.5, 0.5)])
  bend = each(0.5, -0.5)
  expect solve(rig, [0.0, bend, bend], [target(2, 1.0, 0.0)]).angles[1..] == [bend, bend]
}

test "a chain that's stretched toward a far target isn't nudged" {
  expect solve(rope(10), List.filled(10, 0.1), [target(9, 0.0, 12.0)]).sweeps < 50
}

test "another sweep never makes the total squared gap grow, even across nudges" {
  rig = Rig.chain(List.filled(4, hinge(1.0, -1.0, 1.0)))
  targets = [target(3, 1.0, 0.0), target(1, 3.0, 0.0)]
  var last = 10.0
  for max_sweeps in 0..150 {
    solution = solve(rig, [0.0, 0.0, 0.0, 0.0], targets, Options { max_sweeps })
    expect solution.total_squared_gap <= last and solution.sweeps <= max_sweeps
    last = solution.total_squared_gap
  }

  expect last < 5.0
}

test "a long limb stops sweeping as soon as it's within tolerance" {
  (pose, targets) = (List.filled(4, 0.3), [target(3, 1.0, 2.0)])
  tolerance = each(0.1, 1e-3, 1e-9)
  solution = solve(rope(4), pose, targets, Options { tolerance })
  sooner = solve(rope(4), pose, targets, Options { tolerance, max_sweeps: solution.sweeps - 1 })
  expect solution.is_reached() and not sooner.is_reached()
}

test "a straight chain reaches a target just short of its tip" {
  size = each(3, 10, 100)
  goal = target(size - 1, F64(size) - each(0.1, 1e-3, 1e-5), 0.0)
  expect solve(rope(size), List.filled(size, 0.0), [goal]).is_reached()
}

test "a curved chain straightens for a target at or past its full length" {
  size = each(3, 10, 100)
  beyond = each(0.0, 0.1, 5.0)
  pose = List.filled(size, 2.0 / F64(size))
  solution = solve(rope(size), pose, [target(size - 1, 0.0, -F64(size) - beyond)])
  expect solution.gaps[0].distance.is_near(beyond, 1e-6)
}

// The search isn't certain to find a pose, so this is a rate. Plain sweeps manage about 60%.
test "a stiff tree reaches at least 98% of the targets that some pose reaches" {
  link = hinge(1.0, -0.5, 0.5)
  var rig = Rig.chain(List.filled(6, link)), hand = 2
  for _ in 0..3 { hand = rig.add(link, parent: hand) }

  var rng = random.new(3), reached = 0
  for _ in 0..200 {
    known = rig.positions(List.filled_by(9, _ => rng.float() - 0.5))
    targets = [5, hand].map(tip => Target { link: tip, at: known[tip].tip })
    if solve(rig, List.filled(9, 0.0), targets).is_reached() { reached += 1 }
  }

  expect reached >= 196
}

test "a long chain bends in a smooth curve" {
  solution = solve(rope(20), List.filled(20, 0.0), [target(19, 10.0, 10.0)])
  expect solution.is_reached()
  expect (every i in 1..20 { solution.angles[i].is_near(solution.angles[i - 1], 0.1) })
}

test "no joint jumps while a target moves a little in each frame" {
  var pose = solve(rope(10), List.filled(10, 0.1), [target(9, 7.5, 0.0)]).angles
  for frame in 1..=400 {
    angle = pi * F64(frame) / 100.0
    solution = solve(rope(10), pose, [target(9, 5.0 + 2.5 * angle.cos(), 2.5 * angle.sin())])
    expect solution.is_reached()
    expect (every i in 0..10 { solution.angles[i].is_near(pose[i], 0.05) })
    pose = solution.angles
  }
}

test "the first nudge bends a very long chain without coiling it" {
  solution = solve(rope(3000), List.filled(3000, 0.0), [target(2999, 2400.0, 0.0)])
  expect solution.is_reached() and solution.sweeps < 200
}

test "damping doesn't freeze a tree with very many arms" {
  var rig = rope(1)
  targets =
    List.filled_by(100_000, i => target(rig.add(free(1.0), 0), 1.0 + F64(i).cos(), F64(i).sin()))
  expect solve(rig, List.filled(100_001, 0.0), targets, Options { tolerance: 1e-3 }).is_reached()
}

test "two joints are searched if each of their links has a target" {
  targets = [target(0, 1.8, -2.4), target(1, 5.0, 0.0)]
  solution = solve(arm(), [1.0, -1.0], targets)
  expect solution.sweeps > 0 and solution.is_reached() and has_angles(solution, [-0.9273, 1.5708])
}

// Solves a straight rope that has a target on every link, along an even curve.
fn fit_to_curve(size: Size) -> Solution {
  curve = rope(size).positions(List.filled(size, 0.1))
  targets = List.filled_by(size, link => Target { link, at: curve[link].tip })
  solve(rope(size), List.filled(size, 0.0), targets)
}

test "a long chain with a target on every link runs out of sweeps" {
  expect fit_to_curve(20).is_reached()

  long = fit_to_curve(100)
  expect not long.is_reached() and long.sweeps == 2_000
  expect long.gaps.map(gap => gap.length()).max_by(gap => gap) is some(largest)
    and largest.is_near(0.104, 1e-3)
}

test "a searched limb doesn't move for an extremely far target, but a two-link limb does" {
  expect has_angles(solve(rope(1), [0.0], [target(0, 0.0, 1e9)]), [1.5708])
  expect solve(rope(1), [0.0], [target(0, 0.0, 1e14)]).angles == [0.0]
  expect solve(rope(3), [0.0, 0.0, 0.0], [target(2, 0.0, 1e14)]).angles == [0.0, 0.0, 0.0]

  direct = solve(rope(2), [0.0, 0.0], [target(1, 0.0, 1e14)])
  expect direct.sweeps == 0 and has_angles(direct, [1.5708, 0.0])
}

// Returns a target that's at least 90% of a rope's length away, so that a stretch may be tried.
fn far_target(edit rng: random.Rng, size: Int) -> Target {
  span = F64(size) * (1.0 - 0.1 * rng.float().powi(3))
  heading = pi * rng.normal()
  target(size - 1, span * heading.cos(), span * heading.sin())
}

fn expect_short_turns(seed: u32) {
  var rng = random.new(seed)
  for _ in 0..10 {
    pose = List.filled_by(rng.between(2, 6), _ => 10.0 * rng.normal())
    options = Options { tolerance: 1e-9, max_sweeps: rng.below(200) }
    solution = solve(rope(pose.size), pose, [far_target(edit rng, pose.size)], options)
    expect (every joint, angle in solution.angles { angle.is_near(pose[joint], pi + 1e-12) })
  }
}

test "a free joint never goes the long way round" (seed: u32) { expect_short_turns(seed) }

test "a stretch doesn't send a free joint the long way round" { expect_short_turns(10) }
