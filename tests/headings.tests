// Targets that say which way a link points: how they're measured, searched for and refused.
import math { pi, tau }
import random
import reach { Gap, Options, Problem, Rig, Target, solve }
import vectors { vec2 }
import ./helpers/basics { free, hinge, leg, planted, rope, target }

// Returns the gap of a locked link of length 2, which lies along the x axis.
fn gap_of(goal: Target, tolerance: F64 = 1e-6) -> Gap {
  solve(Rig.chain([free(2.0)]), [0.0], [goal], Options { tolerance, locked: [0] }).gaps[0]
}

test "the error is the turn that's still needed, whatever the whole turns" {
  (error, turns) = (each(-3.0, -0.5, 0.5, 3.0), each(-2.0, 0.0, 1.0))
  gap = gap_of(Target.facing(0, error + turns * tau))
  expect gap.error.is_near(error, 1e-14) and gap.distance == 0.0 and gap.length() == gap.miss
}

test "the lever is the link's own length unless another is given" {
  expect gap_of(Target.facing(0, pi / 3.0)).miss.is_near(2.0, 1e-14)
  expect gap_of(Target.facing(0, pi / 3.0, lever: 5.0)).miss.is_near(5.0, 1e-14)
  expect gap_of(Target { ..target(0, 2.0, 1.0), lever: 5.0 }) == gap_of(target(0, 2.0, 1.0))
}

test "a target isn't reached just because each part is within tolerance" {
  goal = planted(0, 2.0, 1.5, pi / 3.0)
  expect gap_of(goal).length().is_near(2.5, 1e-14)
  expect gap_of(goal, 2.51).is_reached and not gap_of(goal, 2.49).is_reached
}

test "a point and a heading that conflict settle for the least total" {
  solution = solve(leg(), [0.0, 0.0, 0.0], [planted(2, 10.0, 0.0, pi / 2.0)])
  gap = solution.gaps[0]
  expect not gap.is_reached and solution.total_squared_gap.is_near(5.5777, 1e-3)
  expect gap.length().is_near(2.3617, 1e-3) and gap.distance.is_near(2.0916, 1e-3)
  expect gap.error.is_near(1.1608, 1e-3)
}

test "a longer lever favors the heading" {
  goal = Target { ..planted(2, 10.0, 0.0, pi / 2.0), lever: 10.0 }
  gap = solve(leg(), [0.0, 0.0, 0.0], [goal]).gaps[0]
  expect gap.length().is_near(3.0348, 1e-3) and gap.distance.is_near(3.0199, 1e-3)
  expect gap.error.is_near(0.0301, 1e-3)
}

test "a huge lever gets its heading, and then the point comes as near as it can" {
  goal = Target { ..planted(2, 10.0, 0.0, pi / 2.0), lever: each(1e3, 1e6) }
  gap = solve(leg(), [0.0, 0.0, 0.0], [goal]).gaps[0]
  expect gap.length().is_near(101.0.sqrt() - 7.0, 1e-5) and gap.error.abs() < 1e-5
}

// Returns how many of 50 targets a chain reaches. Each is from a pose that bends up to this far.
fn reach_count(size: Size, bend: F64, lever: F64) -> Int {
  rig = Rig.chain(List.filled(size, hinge(1.0, -2.0, 2.0)))
  var rng = random.new(1), reached = 0
  for _ in 0..50 {
    known = List.filled_by(size, _ => bend * (2.0 * rng.float() - 1.0))
    goal = Target {
      link: size - 1,
      at: rig.positions(known)[size - 1].tip,
      heading: known.sum(),
      lever,
    }

    pose = List.filled_by(size, _ => 2.0 * rng.float() - 1.0)
    if solve(rig, pose, [goal]).is_reached() { reached += 1 }
  }

  reached
}

test "a chain reaches its targets however long or short the lever is" {
  expect reach_count(each(4, 10), 1.0, each(1e-4, 0.01, 1.0, 100.0, 1e6)) == 50
}

test "a chain reaches targets that need it almost straight" {
  expect reach_count(each(4, 10), 0.01, 1.0) == 50
}

test "links turn right round for their headings with no nudges" {
  targets = [Target.facing(1, pi), Target.facing(2, pi)]
  expect solve(rope(3), [0.0, 0.0, 0.0], targets, Options { max_nudges: 0 }).is_reached()
}

test "a long chain meets a heading at its tip, and another on the way" {
  targets = [planted(7, 3.0, 2.0, -1.0), Target.facing(2, 2.0)]
  expect solve(rope(8), List.filled(8, 0.0), targets).is_reached()
}

test "a link with two headings points between them, nearer the one with the longer lever" {
  targets = [Target.facing(1, 0.0), Target.facing(1, pi / 2.0, lever: 2.0)]
  solution = solve(rope(3), [0.0, 0.0, 0.7], targets)
  expect solution.gaps[0].error.is_near(-(4.0.atan()), 1e-5) and solution.angles[2] == 0.7
}

test "a limb with two joints takes the farther elbow if its heading needs that" {
  solution = solve(rope(2), [1.5, -1.5], [planted(1, 1.0, 1.0, pi / 2.0)])
  expect solution.is_reached() and solution.angles[0].is_near(0.0, 1e-5)
}

test "a heading that has a joint of its own is met beside a hopeless point" {
  var rig = rope(3)
  (length, parent, hand) = each((1.0, 0, 2), (0.0, 2, 2), (0.0, 2, 3))
  head = rig.add(free(length), parent)
  targets = [
    target(hand, each(10.0, 1e3, 1e6), 5.0),
    Target.facing(head, each(-2.0, 1.0, 3.0), lever: 1.0),
  ]
  expect solve(rig, [1.0, 0.5, 0.5, 0.0], targets).gaps[1].is_reached
}

test "a target that has no point ignores its coordinates" {
  goal = Target.facing(1, 1.0)
  targets = [target(2, 1.0, 2.0), Target { ..goal, at: vec2(F64.nan(), 1e200) }]
  pose = [0.1, 0.2, 0.3]
  expect solve(rope(3), pose, targets) == solve(rope(3), pose, [targets[0], goal])
}

test "a bad heading or lever is refused, and the problem names the target" {
  (pose, good) = ([1.0, -1.0, 0.0], planted(2, 6.0, 0.0, 0.0))
  heading = each(F64.nan(), F64.infinity(), -F64.infinity())
  lever = each(0.0, -1.0, F64.nan(), 1e101)
  expect solve(leg(), pose, [Target { ..good, heading }]) fails :bad_heading(0)
  expect solve(leg(), pose, [Target { ..good, lever }]) fails :bad_lever(0)
  expect solve(leg(), pose, [good, Target.facing(0, heading)]) fails :bad_heading(1)
  expect solve(leg(), pose, [good, Target { ..target(0, 0.0, 0.0), lever }]) fails :bad_lever(1)
  expect solve(leg(), pose, [
    Target { ..good, heading: none, has_point: false },
  ]) fails :bad_heading(0)
  expect solve(leg(), pose, [Target { ..good, lever: 1e100 }]).total_squared_gap.is_finite()
}

test "a heading on a link of no length needs a lever" {
  rig = Rig.chain([free(0.0)])
  expect solve(rig, [0.0], [target(0, 0.0, 0.0), Target.facing(0, 1.0)]) fails :no_lever(1)
  expect solve(rig, [0.0], [Target.facing(0, 1.0, lever: 1.0)]).is_reached()
  expect "{Problem.no_lever(1)}" == "target 1 needs a lever, since its link has no length"
}
