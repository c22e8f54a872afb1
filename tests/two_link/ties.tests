// How a two-link limb chooses among poses that tie, or that only rounding tells apart.
import math { pi, tau }
import random { Rng }
import reach { Link, Point, Rig, Target, solve }
import vectors { vec2 }
import ../helpers/basics { arm, free, hinge, target }
import ../helpers/figures { round_arm }

test "a tie goes to the least turning, and then to a counterclockwise elbow" {
  targets = [target(1, 5.0, 0.0)]
  expect solve(arm(), [0.0, -0.1], targets).angles[1].is_near(-pi / 2.0, 1e-14)
  expect solve(arm(), [0.0, each(0.0, 0.1)], targets).angles[1].is_near(pi / 2.0, 1e-14)
}

test "a straight arm bends counterclockwise for a target on its line, whichever way it faces" {
  heading = F64(each(0..360)).to_radians()
  goal = target(1, 5.0 * heading.cos(), 5.0 * heading.sin())
  expect solve(arm(), [heading, 0.0], [goal]).angles[1].is_near(1.5708, 1e-4)
}

test "rounding doesn't decide a straight arm's bend, but 1e-9 of a radian does" {
  (heading, shoulder, elbow) = each((0.7, -0.2273, 1.5708), (0.700000001, 1.6273, -1.5708))
  angles = solve(arm(), [heading, 0.0], [target(1, 5.0 * 0.7.cos(), 5.0 * 0.7.sin())]).angles
  expect angles[0].is_near(shoulder, 1e-4) and angles[1].is_near(elbow, 1e-4)
}

test "a straight arm that's stopped by a limit, or folds flat, does so counterclockwise" {
  (limit, heading) = (each(1.0, pi, F64.infinity()), F64(each(0..7)))
  rig = Rig.chain([free(4.0), hinge(3.0, -limit, limit)])
  goal = target(1, 0.5 * heading.cos(), 0.5 * heading.sin())
  expect solve(rig, [heading, 0.0], [goal]).angles[1].is_near(min(limit, pi), 1e-9)
}

test "an elbow doesn't cross to its other limit if that's only as good" {
  heading = F64(each(0..360)).to_radians()
  rig = Rig.chain([hinge(1.0, heading + 0.25 * pi, heading + pi), hinge(1.0, 0.0, 0.75 * pi)])
  goal = target(1, heading.cos(), heading.sin())
  expect solve(rig, [heading + 0.5 * pi, 0.75 * pi], [goal]).angles[1] == 0.75 * pi
}

test "the turning that breaks a tie includes the shoulder's" {
  rig = Rig.chain([free(0.0), hinge(1.0, -1.5, 1.5)])
  angles = solve(rig, [0.0, 0.0], [target(1, 0.3, 0.3)]).angles
  expect (angles[0].abs() + angles[1].abs()).is_near(pi / 4.0, 1e-14)

  // Here the elbow would turn less by bending clockwise, but the shoulder would go the long way.
  blocked = Rig.chain([hinge(3.0, -7.0, 0.0), free(4.0)])
  expect solve(blocked, [0.0, -0.1], [target(1, 5.0, 0.0)]).angles[1].is_near(pi / 2.0, 1e-14)
}

test "two joints in one place turn no more than they have to" {
  rig = Rig.chain([free(0.0), hinge(1.0, -1.5, -0.2)])
  expect solve(rig, [1.0, -0.3], [target(1, 0.0, 3.0)]).angles[1] == -0.2
}

fn expect_nearest_of_equals(seed: u32) {
  var rng = random.new(seed)
  for _ in 0..30 {
    heading = F64(rng.below(360)).to_radians()
    (rig, pose) = round_arm(edit rng, heading)
    bearing = heading + F64(rng.below(8)) * pi / 4.0
    goal = vec2(bearing.cos(), bearing.sin()) * [0.0, 1.0, 2.0, 4.0, 1e3, 3e3][rng.below(6)]
    solution = solve(rig, pose, [Target { link: 1, at: goal }])
    elbow = rig.positions(pose)[1].start
    travel = (solution.positions[1].start - elbow).length()
    as_good = solution.gaps[0].distance * (1.0 + 1e-15) + 1e-14
    for shoulder_turn in -4..=4 {
      for elbow_turn in -8..=8 {
        angles = [pose[0] + F64(shoulder_turn) * pi / 4.0, pose[1] + F64(elbow_turn) * pi / 4.0]
        forearm = rig.positions(rig.clamp(angles))[1]
        if (forearm.tip - goal).length() <= as_good {
          expect travel <= (forearm.start - elbow).length() + 1e-4
        }
      }
    }
  }
}

test "no pose that's as good has a nearer elbow" (seed: u32) { expect_nearest_of_equals(seed) }

test "a crossing that ties by chance doesn't rule out a nearer elbow that rests on a limit" {
  expect_nearest_of_equals(1_304_623_942)
}

// Returns the same rig, moved away from the origin, and with whole turns added to every limit.
fn displaced(rig: Rig, distance: F64, turns: F64) -> Rig {
  var moved = Rig.chain(rig.links.map(link => {
    Link { ..link, min_angle: link.min_angle + turns, max_angle: link.max_angle + turns }
  }))

  moved.move_base(vec2(distance, -distance))
  moved
}

// The limits are often straight or folded, where a joint comes to rest with no pull on it.
fn expect_same_limits_anywhere(seed: u32) {
  var rng = random.new(seed)
  for _ in 0..30 {
    heading = pi * rng.normal()
    bend = [0.5 * pi, pi][rng.below(2)]
    shoulder = hinge(0.1 + rng.float(), heading - 0.5 * pi, heading + 0.5 * pi)
    rig = Rig.chain([shoulder, hinge(0.1 + rng.float(), 0.0, bend)])
    pose = [heading + rng.float(), bend * rng.float()]
    bearing = heading + F64(rng.between(-2, 2)) * pi / 4.0
    goal = vec2(bearing.cos(), bearing.sin()) * (0.05 + 3.0 * rng.float())
    here = solve(rig, pose, [Target { link: 1, at: goal }])

    turns = tau * [0.0, 1e3][rng.below(2)]
    moved = displaced(rig, [0.0, 1e2, 1e4][rng.below(3)], turns)
    targets = [Target { link: 1, at: moved.base + goal }]
    expect solve(moved, pose.map(angle => angle + turns), targets).at_limit == here.at_limit
  }
}

test "the joints at their limits are the same wherever the arm is" (seed: u32) {
  expect_same_limits_anywhere(seed)
}

// Solves a random straight arm that's the same on both sides, for a target that's on its line until
// the arm is tilted. Returns how far the elbow turns.
fn straight_arm_bend(edit rng: Rng, tilt: F64, along: F64) -> F64 {
  turns = tau * [0.0, 0.0, 10.0][rng.below(3)]
  pose = [turns + pi * rng.normal(), turns]
  size = [1e-3, 1.0, 1e3][rng.below(3)]
  var rig = Rig.chain(pose.map(angle => {
    bend = [F64.infinity(), F64.infinity(), 4.0, pi, 0.1 + 3.0 * rng.float()][rng.below(5)]
    hinge(size * if rng.chance(0.5) { 1.0 } else { 1.0 + rng.float() }, angle - bend, angle + bend)
  }))

  rig.move_base(vec2(rng.normal(), rng.normal()) * size * [0.0, 1.0, 100.0][rng.below(3)])
  at = rig.base + vec2(pose[0].cos(), pose[0].sin()) * size * along
  solve(rig, [pose[0] + tilt, turns], [Target { link: 1, at }]).angles[1] - turns
}

test "any straight arm bends counterclockwise for a target on its line" (seed: u32) {
  var rng = random.new(seed)
  for _ in 0..30 {
    along = [1.9, -0.5][rng.below(2)] * 1e-3.pow(rng.float())
    expect straight_arm_bend(edit rng, 0.0, along) > 0.0
  }
}

test "any straight arm that's tilted by 1e-9 takes the elbow on that side" (seed: u32) {
  var rng = random.new(seed)
  for _ in 0..30 {
    (tilt, along) = ([1e-9, -1e-9][rng.below(2)], 1.1 + 0.8 * rng.float())
    expect straight_arm_bend(edit rng, tilt, along) * tilt < 0.0
  }
}

// Solves the arm that a seed gives, and returns its links' directions, measured from the heading.
fn round_arm_shape(seed: u32, heading: F64) -> List<Point> {
  var rng = random.new(seed)
  (rig, pose) = round_arm(edit rng, heading)
  bearing = heading + F64(rng.below(8)) * pi / 4.0
  at = vec2(bearing.cos(), bearing.sin()) * F64(rng.below(5))
  solution = solve(rig, pose, [Target { link: 1, at }])
  solution.positions.map(each => each.direction.rotate(vec2(heading.cos(), -heading.sin())))
}

test "two copies of an arm take the same shape, whichever way they face" (seed: u32) {
  var rng = random.new(seed)
  for _ in 0..30 {
    arm = u32(rng.below(1 << 32))
    (first, second) = (round_arm_shape(arm, 0.0), round_arm_shape(arm, tau * rng.float()))
    expect (every link in 0..2 { (first[link] - second[link]).length() < 1e-4 })
  }
}
