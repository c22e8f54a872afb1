// How close a two-link limb comes to its target. It's solved directly.
import math { pi, tau }
import random
import reach { Options, Rig, Target, solve }
import vectors { vec2 }
import ../helpers/basics { arm, free, hinge, pose_at, rope, target }

test "a crossing that's right on the limits counts" {
  rig = Rig.chain([hinge(3.0, -2.0, 2.4.atan2(1.8)), hinge(4.0, -pi / 2.0, 2.0)])
  solution = solve(rig, [0.5, 0.0], [target(1, 5.0, 0.0)])
  expect solution.is_reached() and solution.at_limit == [0, 1]
}

test "a gain that's as small as rounding is taken if it reaches the target" {
  pose = solve(arm(), [0.8, -1.4], [target(1, 5.0, 0.0)]).angles
  expect solve(arm(), pose, [target(1, 5.0, 4e-14)], Options { tolerance: 1e-14 }).is_reached()
}

test "an elbow that makes no difference doesn't turn" {
  rig = Rig.chain([free(3.0), hinge(0.0, -1.0, 1.0)])
  expect solve(rig, [F64(each(-3..=3)), 0.3], [target(1, F64(each(-3..=3)), 1.0)]).angles[1] == 0.3
}

test "an arm stretches toward a target that's too far" {
  rig = Rig.chain([free(3.0), hinge(4.0, 0.0, 3.0)])
  solution = solve(rig, [F64(each(-3..=3)), 1.0], [target(1, 6.0, 8.0)])
  expect solution.gaps[0].distance.is_near(3.0, 1e-14) and solution.at_limit == [1]
}

test "a straightened elbow is at its limit, even if the arm is far from the origin" {
  var rig = Rig.chain([free(0.3), hinge(0.25, 0.0, 2.5)])
  rig.move_base(vec2(100.0, 100.0))
  expect solve(rig, [0.0, 1.0], [target(1, 102.0, 100.0 + F64(each(-9..=9)))]).at_limit == [1]
}

test "an arm folds toward a target that's too near" {
  rig = Rig.chain(each([free(1.0), free(4.0)], [free(4.0), free(1.0)]))
  expect solve(rig, [0.3, 0.3], [target(1, 0.0, 1.0)]).gaps[0].distance.is_near(2.0, 1e-14)
}

test "an arm that's folded onto its shoulder doesn't swing for a gain that's only rounding" {
  rig = Rig.chain([hinge(3.0, 0.0, pi), hinge(3.0, 0.0, pi)])
  pose: List<F64> = [0.75 * pi, pi]
  expect solve(rig, pose, [target(1, 1.0, 0.0)]).angles == pose
}

test "a link may be very short, or have no length" {
  length = each(0.0, 1e-9)
  rig = Rig.chain(each([free(length), free(1.0)], [free(1.0), free(length)]))
  expect solve(rig, [0.3, 0.3], [target(1, 0.0, 1.0)], Options { tolerance: 1e-14 }).is_reached()
}

test "locked links before, between and after the two joints are rigid parts" {
  options = Options { locked: [0, 2, 4], max_sweeps: 0 }
  solution = solve(rope(5), [1.0, 0.2, 0.9, 0.3, -0.6], [target(4, 2.0, -1.0)], options)
  expect solution.gaps[0].distance < 1e-14
}

fn random_arm(edit rng: random.Rng) -> Rig {
  Rig.chain(List.filled_by(2, _ => {
    low = 10.0 * rng.float() - 7.0
    hinge(0.1 + 3.0 * rng.float(), low, low + 8.0 * rng.float())
  }))
}

test "no pose on a grid over the limits comes closer" (seed: u32) {
  var rng = random.new(seed)
  rig = random_arm(edit rng)
  goal = target(1, 3.0 * rng.normal(), 3.0 * rng.normal())
  solution = solve(rig, pose_at(rig, [rng.float(), rng.float()]), [goal])
  for row in 0..=40 {
    for column in 0..=40 {
      hand = rig.positions(pose_at(rig, [F64(row) / 40.0, F64(column) / 40.0]))[1].tip
      expect solution.gaps[0].distance <= (hand - goal.at).length() + 1e-12
    }
  }
}

test "a target that some pose reaches is reached, with an elbow at least as near" (seed: u32) {
  var rng = random.new(seed)
  for _ in 0..100 {
    rig = random_arm(edit rng)
    known = rig.positions(pose_at(rig, [rng.float(), rng.float()]))[1]
    pose = pose_at(rig, [rng.float(), rng.float()])
    elbow = rig.positions(pose)[1].start
    solution = solve(rig, pose, [Target { link: 1, at: known.tip }], Options { tolerance: 1e-12 })
    expect solution.is_reached()
    expect (solution.positions[1].start - elbow).length() <= (known.start - elbow).length() + 1e-6
  }
}

// Targets that are spread evenly around a point have their least total with the hand on that point.
test "a hand with several targets goes to their middle, with an elbow at least as near" (
  seed: u32,
) {
  var rng = random.new(seed)
  for _ in 0..20 {
    rig = random_arm(edit rng)
    known = rig.positions(pose_at(rig, [rng.float(), rng.float()]))[1]
    (count, spread) = (rng.between(2, 4), if rng.chance(0.3) { 0.0 } else { rng.float() })
    targets = List.filled_by(count, index => {
      angle = tau * F64(index) / F64(count)
      Target { link: 1, at: known.tip + vec2(angle.cos(), angle.sin()) * spread }
    })

    pose = pose_at(rig, [rng.float(), rng.float()])
    elbow = rig.positions(pose)[1].start
    forearm = solve(rig, pose, targets, Options { tolerance: 1e-12 }).positions[1]
    expect (forearm.start - elbow).length() <= (known.start - elbow).length() + 1e-4
    expect (forearm.tip - known.tip).length() <= 1e-12
  }
}
