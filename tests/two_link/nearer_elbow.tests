// A two-link limb takes the nearer elbow. How it breaks a tie is in ties.tests.
import math { pi, tau }
import random { Rng }
import reach { Options, Point, Rig, Target, solve }
import vectors { vec2 }
import ../helpers/basics { arm, free, hinge, pose_at, rope, target, turn }

test "the elbow goes to the nearer crossing, whichever way it's bent now" {
  side = each(1.0, -1.0)
  solution =
    solve(arm(), [side * each(1e-9, 1.0, 3.0), each(-2.0, 0.0, 2.0)], [target(1, 5.0, 0.0)])
  expect solution.sweeps == 0 and solution.gaps[0].distance < 1e-14
  expect (solution.positions[1].start - vec2(1.8, side * 2.4)).length() < 1e-14
}

test "the farther crossing is used if a limit rules out the nearer" {
  links = each([free(3.0), hinge(4.0, 0.0, 3.0)], [hinge(3.0, -1.0, 0.6), free(4.0)])
  solution = solve(Rig.chain(links), [0.5, 0.0], [target(1, 5.0, 0.0)])
  expect solution.is_reached() and solution.positions[1].start.y.is_near(-2.4, 1e-14)
}

test "a near elbow that a limit stops within tolerance is kept, and comes as close as it can" {
  (limit, angle, gap) = each((-1.569, 0.92615, 0.0043), (-1.568, 0.92551, 0.0067))
  rig = Rig.chain([free(3.0), hinge(4.0, limit, 3.0)])
  solution = solve(rig, [0.8, -1.4], [target(1, 5.0, 0.0)], Options { tolerance: 0.01 })
  expect solution.angles[0].is_near(angle, 1e-5) and solution.angles[1] == limit
  expect solution.is_reached() and solution.gaps[0].distance.is_near(gap, 1e-4)
}

test "a near elbow that a limit stops outside tolerance flips" {
  rig = Rig.chain([free(3.0), hinge(4.0, -1.568, 3.0)])
  targets = [target(1, 5.0, 0.0)]
  gap = solve(rig, [0.8, -1.4], targets, Options { tolerance: 0.01 }).gaps[0].distance
  expect solve(rig, [0.8, -1.4], targets, Options { tolerance: gap }).angles[1] == -1.568

  flipped = solve(rig, [0.8, -1.4], targets, Options { tolerance: gap.nextafter(0.0) })
  expect flipped.angles[1].is_near(pi / 2.0, 1e-14)
}

test "a loose tolerance doesn't stop an elbow short of a crossing on its own side" {
  rig = Rig.chain([free(3.0), hinge(4.0, each(0.0, 0.1), 3.0)])
  solution = solve(rig, [1.0, 1.0], [target(1, 6.9, 0.0)], Options { tolerance: each(0.2, 2.0) })
  expect solution.gaps[0].distance < 1e-14
}

test "a near elbow that misses by very little still loses to one that reaches" {
  rig = Rig.chain([free(3.0), hinge(4.0, -pi / 2.0 + 1e-11, 3.0)])
  expect solve(rig, [0.8, -1.4], [target(1, 5.0, 0.0)], Options { tolerance: 1e-12 }).is_reached()
}

test "a straight elbow bends, even if staying on its limit would be within tolerance" {
  rig = Rig.chain([free(3.0), each(hinge(4.0, 0.0, 3.0), hinge(4.0, -3.0, 0.0))])
  pose = [each(1.0, -1.0), 0.0]
  solution = solve(rig, pose, [target(1, 6.9, 0.0)], Options { tolerance: 0.2 })
  expect solution.gaps[0].distance < 1e-14
}

test "rounding doesn't flip the elbow of an arm that's far from the origin" {
  var rig = arm()
  rig.move_base(vec2(1e6, 1e6))
  goal = target(1, 1e6 + 4.0, 1e6 + F64(each(1..=20)) / 7.0)
  expect solve(rig, [1.5, -1.0], [goal], Options { tolerance: 0.0 }).angles[1] < 0.0
}

test "a limit that's many turns from 0 still stops a near elbow" {
  turns = tau * F64(each(1..=200))
  rig = Rig.chain([free(3.0), hinge(4.0, turns - 1.568, turns + 3.0)])
  solution =
    solve(rig, [0.8, turns + each(2.1, 2.9)], [target(1, 5.0, 0.0)], Options { tolerance: 0.01 })
  expect solution.angles[0].is_near(0.92551, 1e-5) and solution.at_limit == [1]
}

test "rounding doesn't flip the elbow of an arm that has made many turns" {
  turns = tau * each(100.0, -1e6)
  angle = F64(each(1..=20)) / 7.0
  pose = each([turns + angle, 1.0], [angle, turns + 1.0])
  solution = solve(arm(), pose, [target(1, each(4.0, 5.0, 6.0), 0.0)], Options { tolerance: 0.0 })
  expect solution.positions[1].start.y > 0.0 and solution.gaps[0].distance < 1e-8
}

test "of two elbows that miss equally, the nearer is chosen" {
  side = each(1.0, -1.0)
  rig = Rig.chain([free(3.0), hinge(4.0, -1.0, 1.0)])
  expect solve(rig, [side, each(-0.5, 0.5)], [target(1, 5.0, 0.0)]).angles[1] == -side
}

test "an arm doesn't swing to its other limit for a far target that's straight behind it" {
  heading = F64(each(100..130)).to_radians()
  rig = Rig.chain([hinge(0.3, heading - 0.85, heading + 0.85), hinge(0.25, -1.0, 1.0)])
  side = each(1.0, -1.0)
  pose: List<F64> = [heading + side * 0.85, side]
  goal = target(1, -100.0 * heading.cos(), -100.0 * heading.sin())
  expect solve(rig, pose, [goal]).angles == pose
}

test "an arm that folds onto its shoulder leaves its elbow where it is" {
  rig = Rig.chain([hinge(3.0, -1.25 * pi, -pi), hinge(3.0, 0.0, pi)])
  expect solve(rig, [-pi, 0.0], [target(1, 0.0, 4.0)]).angles == [-pi, pi]
}

test "the elbow stays put when the hand goes to the shoulder" {
  solution = solve(rope(2), [0.7, 0.2], [target(1, 0.0, 0.0)])
  expect solution.is_reached() and solution.angles[0] == 0.7
}

// If the first link has no length, the locked joint never moves, so it can't stand in for the
// elbow.
test "the elbow is the joint that turns, and not a locked one before it" {
  rig = Rig.chain([free(each(0.0, 0.5, 2.0)), free(3.0), free(4.0)])
  pose = [F64(each(-3..=3)) + 0.1, each(2.0, -2.0), each(-2.0, 0.0, 2.0)]
  side = rig.positions(pose)[2].start.y.sign()
  solution = solve(rig, pose, [target(2, 5.0, 0.0)], Options { locked: [1] })
  expect solution.is_reached() and solution.positions[2].start.y.sign() == side
}

test "a target that's given twice doesn't flip the elbow" {
  goal = target(1, 5.0, 0.0)
  solution = solve(arm(), [each(0.1, 1.0, 3.0), each(-2.0, 0.0, 2.0)], [goal, goal])
  expect solution.is_reached() and solution.positions[1].start.y.is_near(2.4, 1e-5)
}

test "a near elbow that a limit stops is only kept if all the hand's targets are reached" {
  rig = Rig.chain([free(3.0), hinge(4.0, -1.568, 3.0)])
  (spread, side) = each((0.002, 1.0), (0.005, -1.0))
  targets = [target(1, 5.0 - spread, 0.0), target(1, 5.0 + spread, 0.0)]
  solution = solve(rig, [0.8, -1.4], targets, Options { tolerance: 0.01 })
  expect solution.is_reached() and solution.positions[1].start.y.sign() == side
}

test "the elbow doesn't flip, and no angle jumps, as the target goes round twice" {
  var pose = solve(arm(), [1.0, -1.0], [target(1, 5.0, 0.0)]).angles
  for step in 1..=200 {
    angle = tau * F64(step) / 100.0
    next = solve(arm(), pose, [target(1, 5.0 * angle.cos(), 5.0 * angle.sin())]).angles
    expect (next[0] - pose[0]).is_near(tau / 100.0, 1e-9) and next[1].is_near(pose[1], 1e-9)
    pose = next
  }
}

// The rest compares random arms with a model that just tries many poses. Each has a locked link
// before the shoulder, another before the elbow, and a third after it.
const shoulder = 1
const elbow = 3
const hand = 4

const steps = 600

// How a pose does. Its bend is the sine of the turn from the upper arm to the forearm.
data Outcome { gap: F64, bend: F64, elbow_at: Point, elbow_share: F64 = 0.0 }

fn random_arm_with_locks(edit rng: Rng) -> Rig {
  Rig.chain(List.filled_by(5, link => {
    length = if link == shoulder and rng.chance(0.5) { 0.0 } else { 0.5 + rng.float() }
    if link != shoulder and link != elbow { return free(length) }

    hinge(length, -pi * rng.float(), pi * rng.float())
  }))
}

fn outcome(rig: Rig, pose: [F64], goal: Point) -> Outcome {
  positions = rig.positions(pose)
  elbow_at = positions[elbow].start
  bend = turn(elbow_at - positions[shoulder].start, positions[hand].tip - elbow_at).sin()
  Outcome { gap: (positions[hand].tip - goal).length(), bend, elbow_at }
}

// Steps the elbow through its range, or some share of it, with the shoulder at its best for each
// step.
fn scan(rig: Rig, pose: [F64], goal: Point, low: F64 = 0.0, high: F64 = 1.0) -> List<Outcome> {
  link = rig.links[shoulder]
  List.filled_by(steps + 1, step => {
    elbow_share = (low + (high - low) * F64(step) / F64(steps)).clamp(0.0, 1.0)
    var angles = pose_at(rig, [0.0, elbow_share], from: pose)
    angles[shoulder] = 0.0
    positions = rig.positions(angles)
    pivot = positions[shoulder].start
    aimed = turn(positions[hand].tip - pivot, goal - pivot).clamp(link.min_angle, link.max_angle)
    tries = [aimed, link.min_angle, link.max_angle].map(angle => {
      angles[shoulder] = angle
      Outcome { ..outcome(rig, angles, goal), elbow_share }
    })

    tries.min_by(each => each.gap) else panic("there are three tries")
  })
}

fn best_bent(tried: [Outcome], way: F64) -> Outcome? {
  tried.filter(each => each.bend * way > 0.0).min_by(each => each.gap)
}

// Returns the least gap that a small turn of each joint can leave.
fn least_gap_nearby(rig: Rig, pose: [F64], goal: Point) -> F64 {
  var least = F64.infinity()
  for shoulder_turn in [-1e-4, 0.0, 1e-4] {
    for elbow_turn in [-1e-4, 0.0, 1e-4] {
      var angles = copy pose
      angles[shoulder] += shoulder_turn
      angles[elbow] += elbow_turn
      least = min(least, outcome(rig, rig.clamp(angles), goal).gap)
    }
  }

  least
}

fn expect_nearer_elbows(seed: u32) {
  var rng = random.new(seed)
  for _ in 0..4 {
    rig = random_arm_with_locks(edit rng)
    locked_angles = List.filled_by(5, _ => rng.normal())
    pose = pose_at(rig, [rng.float(), rng.float()], from: locked_angles)
    beyond = pose_at(rig, [1.2 * rng.float() - 0.1, 1.2 * rng.float() - 0.1], from: pose)
    goal = rig.positions(beyond)[hand].tip
    start = outcome(rig, pose, goal)
    options = Options { tolerance: start.gap * rng.float(), locked: [0, 2, hand] }
    solution = solve(rig, pose, [Target { link: hand, at: goal }], options)
    chosen = outcome(rig, solution.angles, goal)

    // No pose nearby comes closer, and one further off only does if this one reaches.
    tried = scan(rig, pose, goal)
    expect chosen.gap <= least_gap_nearby(rig, solution.angles, goal) + 1e-12
    if tried.any(each => each.gap < chosen.gap - 1e-12) {
      expect solution.is_reached() and not solution.at_limit.is_empty()
    }

    // Neither bend has a nearer elbow that reaches. The margins allow for the size of a step.
    for way in [1.0, -1.0] {
      // One step swings the elbow a long way if the hand is near the shoulder, so it's subdivided.
      share = best_bent(tried, way)?.elbow_share else continue
      finer = scan(rig, pose, goal, share - 1.0 / F64(steps), share + 1.0 / F64(steps))
      best = best_bent(finer, way) else continue
      if best.gap <= options.tolerance and best.bend.abs() > 0.02 {
        travel = (chosen.elbow_at - start.elbow_at).length()
        expect travel <= (best.elbow_at - start.elbow_at).length() + 0.1
      }
    }
  }
}

test "the elbow takes the best pose of the nearer bend that reaches" (seed: u32) {
  expect_nearer_elbows(seed)
}

test "a folded pose at the shoulder's far limit doesn't rule out a near elbow" {
  expect_nearer_elbows(4_160_713_611)
}

test "the model finds the elbow for a target that's close to the shoulder" {
  expect_nearer_elbows(6_774)
}
