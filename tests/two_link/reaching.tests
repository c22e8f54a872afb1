// How close a two-link limb comes to its target. It's solved directly.
import math { pi, tau }
import random
import reach { Options, Rig, Target, solve }
import vectors { vec2 }
import ../helpers/basics { arm, free, hinge, pose_at, rope, target }

test "the elbow goes to the nearer crossing, whichever way it's bent now" {
  side = each(1.0, -1.0)
  solution =
    solve(arm(), [side * each(1e-9, 1.0, 3.0), each(-2.0, 0.0, 2.0)], [target(1, 5.0, 0.0)])
  expect solution.sweeps == 0 and solution.gaps[0].distance < 1e-14
  expect (solution.positions[1].start - vec2(1.8, side * 2.4)).length() < 1e-14
}

test "a tie goes to the least turning, and then to a counterclockwise elbow" {
  targets = [target(1, 5.0, 0.0)]
  expect solve(arm(), [0.0, -0.1], targets).angles[1].is_near(-pi / 2.0, 1e-14)
  expect solve(arm(), [0.0, each(0.0, 0.1)], targets).angles[1].is_near(pi / 2.0, 1e-14)
}

test "a straight arm bends counterclockwise for a target on its line, whichever way it faces" {
  heading = F64(each(0..360)).to_radians()
  goal = target(1, 5.0 * heading.cos(), 5.0 * heading.sin())
  expect solve(arm(), [heading, 0.0], [goal]).angles[1].is_near(1.5708, 1e-4)
}

test "rounding doesn't decide a straight arm's bend, but 1e-9 of a radian does" {
  (heading, shoulder, elbow) = each((0.7, -0.2273, 1.5708), (0.700000001, 1.6273, -1.5708))
  angles = solve(arm(), [heading, 0.0], [target(1, 5.0 * 0.7.cos(), 5.0 * 0.7.sin())]).angles
  expect angles[0].is_near(shoulder, 1e-4) and angles[1].is_near(elbow, 1e-4)
}

test "a straight arm that's stopped by a limit, or folds flat, does so counterclockwise" {
  (limit, heading) = (each(1.0, pi, F64.infinity()), F64(each(0..7)))
  rig = Rig.chain([free(4.0), hinge(3.0, -limit, limit)])
  goal = target(1, 0.5 * heading.cos(), 0.5 * heading.sin())
  expect solve(rig, [heading, 0.0], [goal]).angles[1].is_near(min(limit, pi), 1e-9)
}

test "an elbow doesn't cross to its other limit if that's only as good" {
  heading = F64(each(0..360)).to_radians()
  rig = Rig.chain([hinge(1.0, heading + 0.25 * pi, heading + pi), hinge(1.0, 0.0, 0.75 * pi)])
  goal = target(1, heading.cos(), heading.sin())
  expect solve(rig, [heading + 0.5 * pi, 0.75 * pi], [goal]).angles[1] == 0.75 * pi
}

test "the turning that breaks a tie includes the shoulder's" {
  rig = Rig.chain([free(0.0), hinge(1.0, -1.5, 1.5)])
  angles = solve(rig, [0.0, 0.0], [target(1, 0.3, 0.3)]).angles
  expect (angles[0].abs() + angles[1].abs()).is_near(pi / 4.0, 1e-14)

  // Here the elbow would turn less by bending clockwise, but the shoulder would go the long way.
  blocked = Rig.chain([hinge(3.0, -7.0, 0.0), free(4.0)])
  expect solve(blocked, [0.0, -0.1], [target(1, 5.0, 0.0)]).angles[1].is_near(pi / 2.0, 1e-14)
}

test "the farther crossing is used if a limit rules out the nearer" {
  links = each([free(3.0), hinge(4.0, 0.0, 3.0)], [hinge(3.0, -1.0, 0.6), free(4.0)])
  solution = solve(Rig.chain(links), [0.5, 0.0], [target(1, 5.0, 0.0)])
  expect solution.is_reached() and solution.positions[1].start.y.is_near(-2.4, 1e-14)
}

test "a crossing that's right on the limits counts" {
  rig = Rig.chain([hinge(3.0, -2.0, 2.4.atan2(1.8)), hinge(4.0, -pi / 2.0, 2.0)])
  solution = solve(rig, [0.5, 0.0], [target(1, 5.0, 0.0)])
  expect solution.is_reached() and solution.at_limit == [0, 1]
}

test "a near elbow that a limit stops within tolerance is kept, and comes as close as it can" {
  (limit, shoulder, gap) = each((-1.569, 0.92615, 0.0043), (-1.568, 0.92551, 0.0067))
  rig = Rig.chain([free(3.0), hinge(4.0, limit, 3.0)])
  solution = solve(rig, [0.8, -1.4], [target(1, 5.0, 0.0)], Options { tolerance: 0.01 })
  expect solution.angles[0].is_near(shoulder, 1e-5) and solution.angles[1] == limit
  expect solution.is_reached() and solution.gaps[0].distance.is_near(gap, 1e-4)
}

test "a near elbow that a limit stops outside tolerance flips" {
  rig = Rig.chain([free(3.0), hinge(4.0, -1.568, 3.0)])
  targets = [target(1, 5.0, 0.0)]
  gap = solve(rig, [0.8, -1.4], targets, Options { tolerance: 0.01 }).gaps[0].distance
  expect solve(rig, [0.8, -1.4], targets, Options { tolerance: gap }).angles[1] == -1.568

  flipped = solve(rig, [0.8, -1.4], targets, Options { tolerance: gap.nextafter(0.0) })
  expect flipped.angles[1].is_near(pi / 2.0, 1e-14)
}

test "a loose tolerance doesn't stop an elbow short of a crossing on its own side" {
  rig = Rig.chain([free(3.0), hinge(4.0, each(0.0, 0.1), 3.0)])
  solution = solve(rig, [1.0, 1.0], [target(1, 6.9, 0.0)], Options { tolerance: each(0.2, 2.0) })
  expect solution.gaps[0].distance < 1e-14
}

test "a near elbow that misses by very little still loses to one that reaches" {
  rig = Rig.chain([free(3.0), hinge(4.0, -pi / 2.0 + 1e-11, 3.0)])
  expect solve(rig, [0.8, -1.4], [target(1, 5.0, 0.0)], Options { tolerance: 1e-12 }).is_reached()
}

test "a straight elbow bends, even if staying on its limit would be within tolerance" {
  rig = Rig.chain([free(3.0), each(hinge(4.0, 0.0, 3.0), hinge(4.0, -3.0, 0.0))])
  pose = [each(1.0, -1.0), 0.0]
  solution = solve(rig, pose, [target(1, 6.9, 0.0)], Options { tolerance: 0.2 })
  expect solution.gaps[0].distance < 1e-14
}

test "a gain that's as small as rounding is taken if it reaches the target" {
  pose = solve(arm(), [0.8, -1.4], [target(1, 5.0, 0.0)]).angles
  expect solve(arm(), pose, [target(1, 5.0, 4e-14)], Options { tolerance: 1e-14 }).is_reached()
}

test "rounding doesn't flip the elbow of an arm that's far from the origin" {
  var rig = arm()
  rig.move_base(vec2(1e6, 1e6))
  goal = target(1, 1e6 + 4.0, 1e6 + F64(each(1..=20)) / 7.0)
  expect solve(rig, [1.5, -1.0], [goal], Options { tolerance: 0.0 }).angles[1] < 0.0
}

test "a limit that's many turns from 0 still stops a near elbow" {
  turns = tau * F64(each(1..=200))
  rig = Rig.chain([free(3.0), hinge(4.0, turns - 1.568, turns + 3.0)])
  solution =
    solve(rig, [0.8, turns + each(2.1, 2.9)], [target(1, 5.0, 0.0)], Options { tolerance: 0.01 })
  expect solution.angles[0].is_near(0.92551, 1e-5) and solution.at_limit == [1]
}

test "rounding doesn't flip the elbow of an arm that has made many turns" {
  turns = tau * each(100.0, -1e6)
  shoulder = F64(each(1..=20)) / 7.0
  pose = each([turns + shoulder, 1.0], [shoulder, turns + 1.0])
  solution = solve(arm(), pose, [target(1, each(4.0, 5.0, 6.0), 0.0)], Options { tolerance: 0.0 })
  expect solution.positions[1].start.y > 0.0 and solution.gaps[0].distance < 1e-8
}

test "of two elbows that miss equally, the nearer is chosen" {
  side = each(1.0, -1.0)
  rig = Rig.chain([free(3.0), hinge(4.0, -1.0, 1.0)])
  expect solve(rig, [side, each(-0.5, 0.5)], [target(1, 5.0, 0.0)]).angles[1] == -side
}

test "an arm doesn't swing to its other limit for a far target that's straight behind it" {
  heading = F64(each(100..130)).to_radians()
  rig = Rig.chain([hinge(0.3, heading - 0.85, heading + 0.85), hinge(0.25, -1.0, 1.0)])
  side = each(1.0, -1.0)
  pose: List<F64> = [heading + side * 0.85, side]
  goal = target(1, -100.0 * heading.cos(), -100.0 * heading.sin())
  expect solve(rig, pose, [goal]).angles == pose
}

test "an arm that folds onto its shoulder leaves its elbow where it is" {
  rig = Rig.chain([hinge(3.0, -1.25 * pi, -pi), hinge(3.0, 0.0, pi)])
  expect solve(rig, [-pi, 0.0], [target(1, 0.0, 4.0)]).angles == [-pi, pi]
}

test "an elbow that makes no difference doesn't turn" {
  rig = Rig.chain([free(3.0), hinge(0.0, -1.0, 1.0)])
  expect solve(rig, [F64(each(-3..=3)), 0.3], [target(1, F64(each(-3..=3)), 1.0)]).angles[1] == 0.3
}

test "two joints in one place turn no more than they have to" {
  rig = Rig.chain([free(0.0), hinge(1.0, -1.5, -0.2)])
  expect solve(rig, [1.0, -0.3], [target(1, 0.0, 3.0)]).angles[1] == -0.2
}

test "an arm stretches toward a target that's too far" {
  rig = Rig.chain([free(3.0), hinge(4.0, 0.0, 3.0)])
  solution = solve(rig, [F64(each(-3..=3)), 1.0], [target(1, 6.0, 8.0)])
  expect solution.gaps[0].distance.is_near(3.0, 1e-14) and solution.at_limit == [1]
}

test "a straightened elbow is at its limit, even if the arm is far from the origin" {
  var rig = Rig.chain([free(0.3), hinge(0.25, 0.0, 2.5)])
  rig.move_base(vec2(100.0, 100.0))
  expect solve(rig, [0.0, 1.0], [target(1, 102.0, 100.0 + F64(each(-9..=9)))]).at_limit == [1]
}

test "an arm folds toward a target that's too near" {
  rig = Rig.chain(each([free(1.0), free(4.0)], [free(4.0), free(1.0)]))
  expect solve(rig, [0.3, 0.3], [target(1, 0.0, 1.0)]).gaps[0].distance.is_near(2.0, 1e-14)
}

test "the elbow stays put when the hand goes to the shoulder" {
  solution = solve(rope(2), [0.7, 0.2], [target(1, 0.0, 0.0)])
  expect solution.is_reached() and solution.angles[0] == 0.7
}

test "an arm that's folded onto its shoulder doesn't swing for a gain that's only rounding" {
  rig = Rig.chain([hinge(3.0, 0.0, pi), hinge(3.0, 0.0, pi)])
  pose: List<F64> = [0.75 * pi, pi]
  expect solve(rig, pose, [target(1, 1.0, 0.0)]).angles == pose
}

test "a link may be very short, or have no length" {
  length = each(0.0, 1e-9)
  rig = Rig.chain(each([free(length), free(1.0)], [free(1.0), free(length)]))
  expect solve(rig, [0.3, 0.3], [target(1, 0.0, 1.0)], Options { tolerance: 1e-14 }).is_reached()
}

test "locked links before, between and after the two joints are rigid parts" {
  options = Options { locked: [0, 2, 4], max_sweeps: 0 }
  solution = solve(rope(5), [1.0, 0.2, 0.9, 0.3, -0.6], [target(4, 2.0, -1.0)], options)
  expect solution.gaps[0].distance < 1e-14
}

// If the first link has no length, the locked joint never moves, so it can't stand in for the
// elbow.
test "the elbow is the joint that turns, and not a locked one before it" {
  rig = Rig.chain([free(each(0.0, 0.5, 2.0)), free(3.0), free(4.0)])
  pose = [F64(each(-3..=3)) + 0.1, each(2.0, -2.0), each(-2.0, 0.0, 2.0)]
  side = rig.positions(pose)[2].start.y.sign()
  solution = solve(rig, pose, [target(2, 5.0, 0.0)], Options { locked: [1] })
  expect solution.is_reached() and solution.positions[2].start.y.sign() == side
}

test "a target that's given twice doesn't flip the elbow" {
  goal = target(1, 5.0, 0.0)
  solution = solve(arm(), [each(0.1, 1.0, 3.0), each(-2.0, 0.0, 2.0)], [goal, goal])
  expect solution.is_reached() and solution.positions[1].start.y.is_near(2.4, 1e-5)
}

test "a near elbow that a limit stops is only kept if all the hand's targets are reached" {
  rig = Rig.chain([free(3.0), hinge(4.0, -1.568, 3.0)])
  (spread, side) = each((0.002, 1.0), (0.005, -1.0))
  targets = [target(1, 5.0 - spread, 0.0), target(1, 5.0 + spread, 0.0)]
  solution = solve(rig, [0.8, -1.4], targets, Options { tolerance: 0.01 })
  expect solution.is_reached() and solution.positions[1].start.y.sign() == side
}

test "the elbow doesn't flip, and no angle jumps, as the target goes round twice" {
  var pose = solve(arm(), [1.0, -1.0], [target(1, 5.0, 0.0)]).angles
  for step in 1..=200 {
    angle = tau * F64(step) / 100.0
    next = solve(arm(), pose, [target(1, 5.0 * angle.cos(), 5.0 * angle.sin())]).angles
    expect (next[0] - pose[0]).is_near(tau / 100.0, 1e-9) and next[1].is_near(pose[1], 1e-9)
    pose = next
  }
}

fn random_arm(edit rng: random.Rng) -> Rig {
  Rig.chain(List.filled_by(2, _ => {
    low = 10.0 * rng.float() - 7.0
    hinge(0.1 + 3.0 * rng.float(), low, low + 8.0 * rng.float())
  }))
}

test "no pose on a grid over the limits comes closer" (seed: u32) {
  var rng = random.new(seed)
  rig = random_arm(edit rng)
  goal = target(1, 3.0 * rng.normal(), 3.0 * rng.normal())
  solution = solve(rig, pose_at(rig, [rng.float(), rng.float()]), [goal])
  for row in 0..=40 {
    for column in 0..=40 {
      hand = rig.positions(pose_at(rig, [F64(row) / 40.0, F64(column) / 40.0]))[1].tip
      expect solution.gaps[0].distance <= (hand - goal.at).length() + 1e-12
    }
  }
}

test "a target that some pose reaches is reached, with an elbow at least as near" (seed: u32) {
  var rng = random.new(seed)
  for _ in 0..100 {
    rig = random_arm(edit rng)
    known = rig.positions(pose_at(rig, [rng.float(), rng.float()]))[1]
    pose = pose_at(rig, [rng.float(), rng.float()])
    elbow = rig.positions(pose)[1].start
    solution = solve(rig, pose, [Target { link: 1, at: known.tip }], Options { tolerance: 1e-12 })
    expect solution.is_reached()
    expect (solution.positions[1].start - elbow).length() <= (known.start - elbow).length() + 1e-6
  }
}

// Targets that are spread evenly around a point have their least total with the hand on that point.
test "a hand with several targets goes to their middle, with an elbow at least as near" (
  seed: u32,
) {
  var rng = random.new(seed)
  for _ in 0..20 {
    rig = random_arm(edit rng)
    known = rig.positions(pose_at(rig, [rng.float(), rng.float()]))[1]
    (count, spread) = (rng.between(2, 4), if rng.chance(0.3) { 0.0 } else { rng.float() })
    targets = List.filled_by(count, index => {
      angle = tau * F64(index) / F64(count)
      Target { link: 1, at: known.tip + vec2(angle.cos(), angle.sin()) * spread }
    })

    pose = pose_at(rig, [rng.float(), rng.float()])
    elbow = rig.positions(pose)[1].start
    forearm = solve(rig, pose, targets, Options { tolerance: 1e-12 }).positions[1]
    expect (forearm.start - elbow).length() <= (known.start - elbow).length() + 1e-4
    expect (forearm.tip - known.tip).length() <= 1e-12
  }
}
